# Notes

## Open questions about the spec
**May memory grow with the number of snapshots that were added to?** Repeatedly adding and removing mustn't grow memory, and doesn't. But going back has to be refused for exactly the ids that count as removed, and any snapshot that holds one may still be alive. So blocks keep about 60 bytes for each related blocks whose adds they've inherited. A loop that adds to a new snapshot, goes back to it and removes what it added grows by that much each time. Only refusing some snapshots wrongly, or accepting them wrongly, would avoid it.

## Rules that must always hold
1. After I make a draw's uploads, the device's bytes are exactly my current parameters.
2. Setting a parameter to the value it has causes no upload, and nor does changing it and changing it back between two draws.
3. Two changed ranges in a buffer are joined whenever the gap costs less than another upload. No other unchanged words are resent.
4. Every parameter is where the device expects it: in its frequency's block, aligned and padded.
5. Setting one parameter never changes another.
6. Every refusal changes nothing.
7. A handle never sets a parameter whose name, frequency or kind of item differs from the one that it was made for.
8. A layout never refuses its own handle as unknown.
9. Declaring an empty array never moves another parameter or changes a block's size.
10. Setting, adding or removing a material or object never moves another, or changes its values.
11. Blocks never again accept an id that they've removed, so going back never undoes a removal.
12. After a draw's uploads, the device holds every material's and object's current values at its own offset.
13. No id crashes the program, whichever blocks gave it.
14. Going back uploads nothing for values that the device already has, unless a gap is joined or the buffer is due whole.
15. After going back and making a draw's uploads, the device's bytes are exactly my current parameters.
16. No snapshot crashes the program, whichever blocks it came from.
17. Among related blocks, an id never stands for anything but the material or object that it was given for.
18. Going back never mistakes a related snapshot's material or object for a removed one.
19. No layout has a block of more than 2^48 bytes.

## Other rules
- The device's alignments, which README.md lists, are those of OpenGL's std140.
- The frame buffer isn't padded to the binding alignment. It reports room for 1, with 1 in use.
- Only a buffer's bytes limit its room, so places of no bytes can have any room.
- Removing changes no bytes, so a value that was set just before is still uploaded by the next draw.
- A set that names an id is checked for its id, its handle, its frequency, its kind of numbers and its size, in that order.
- Adding, setting, drawing and removing a million objects takes seconds at most, in any order.
- A gap that costs exactly as much as another upload isn't sent, so the two changes stay apart.
- Values are compared by their bits, so a change from 0 to -0 is uploaded, and setting a NaN again isn't. `set` stores every NaN as the same bits, and `set_bytes` keeps the bits that it's given.
- Changed words that touch are one upload, even if the upload cost is 0.
- A buffer that has no bytes is never uploaded.
- A name is unique across all three blocks, and so is a field's full name, such as "lights.color".
- An empty array is accepted even in a block that's full.
- A record needs a field. Records don't nest, and a field can't be an array.
- A record that mixes floats and ints is set by its fields, or by `set_bytes`.
- Blocks keep the layout as it was when they were made. So they refuse a handle that was declared later.
- A handle for no items, such as `items(5, 0)`, is refused by an array that ends before it starts.
- A NaN that `set_bytes` stored with other bits is uploaded again if `set` then stores a NaN there.
- After a failed `send`, the next draw uploads that buffer whole, and the other buffers' changes as usual.
- A place that going back leaves free keeps its bytes, so a value that was set there just before is still uploaded by the next draw.
- Going back compares the spacing and not the alignment, so two alignments that space the places alike are the same to it.
- Two layouts have the same declarations if they have the same names, frequencies, kinds of item, lengths and placements, in the same order. So a `vec4` and an array of one `vec4` are the same.
- Going back checks the declarations, and then the materials' and the objects' spacing, room and ids, in that order.
