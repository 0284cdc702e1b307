# Notes

## Rules that must always hold
1. After I make a draw's uploads, the device's bytes are exactly my current parameters, with every material's and object's values at its own offset. That's so after going back too.
2. A value that the device already has causes no upload, whether I set it again, change it and change it back between two draws, or go back to it. It's only resent in a gap that's joined, or in a buffer that's due whole.
3. Two changed ranges in a buffer are joined whenever the gap costs less than another upload.
4. Every parameter is where the device expects it: in its frequency's block, aligned and padded. An empty array never moves another parameter or changes a block's size.
5. Setting one parameter never changes another. Setting, adding or removing a material or object never moves another, or changes its values.
6. Every refusal changes nothing.
7. A handle never sets a parameter whose name, frequency or kind of item differs from the one that it was made for, and a layout never refuses its own handle as unknown.
8. Blocks never again accept an id that they've removed, so going back never undoes a removal.
9. Among related blocks, an id never stands for anything but the material or object that it was given for, so going back never mistakes one for a removed one.
10. No id or snapshot crashes the program, whichever blocks it came from.
11. No layout has a block of more than 2^48 bytes.

## Other rules

### Declaring
- The device's alignments, which README.md lists, are those of OpenGL's std140.
- A name is unique across all three blocks, and so is a field's full name, such as "lights.color".
- A record needs a field. Records don't nest, and a field can't be an array.
- An empty array is accepted even in a block that's full.

### Setting
- A record that mixes floats and ints is set by its fields, or by `set_bytes`.
- Blocks keep the layout as it was when they were made. So they refuse a handle that was declared later.
- A handle for no items, such as `items(5, 0)`, is refused by an array that ends before it starts.
- A set that names an id is checked for its id, its handle, its frequency, its kind of numbers and its size, in that order.

### Buffers and places
- The frame buffer reports room for 1, with 1 in use.
- Only a buffer's bytes limit its room, so places of no bytes can have any room. A buffer that has no bytes is never uploaded.
- A value that was set just before its place was freed, by removing or by going back, is still uploaded by the next draw.
- Adding, setting, drawing and removing a million objects takes seconds at most, in any order.

### Going back
- It checks the declarations, and then the materials' and the objects' spacing, room and ids, in that order.
- Two layouts have the same declarations if they have the same names, frequencies, kinds of item, lengths and placements, in the same order. So a `vec4` and an array of one `vec4` are the same, but a `float` and an array of one `float` aren't.
- It compares the spacing and not the alignment, so two alignments that space the places alike are the same to it.
