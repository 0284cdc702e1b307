# Reviews

## 2027-01-07, at 547887d
Two bugs, both minor, and four limits for the owner to decide on. Nothing wrong was found in the layouts, the conversions or the choice of uploads.

### What was tried
All of it was from a separate program that adds the package with `stet add`.
- 5,000 random shaders and scenes, of about 600,000 calls, were compared with a model written afresh from the spec and the tickets. They had empty arrays, records, fields, parts of arrays, all six setters, costs from 0 to 2^56 with many ties, failed sends, lost devices, enlargements and going back, with adds to the blocks and to one snapshot. Every offset, upload and refusal matched.
- Extreme rooms, alignments and item numbers, empty and dotted names, and NaNs. The README's two examples print what it says.
- 200,000 parameters, a record of 200,000 fields, and a million objects that were added, set, removed and undone. Times grew with the size, and each of those took under half a second.

### Bugs
**1. Going back before a draw's list is copied can leave the device wrong, with no warning.**
- Input: a frame float "time" is 0, and has been drawn. Take a snapshot S, set "time" to 1, and call `list = blocks.draw()`. Call `go_back(S)`, and then copy `list` from `blocks.bytes(:frame)`. Set "time" to 1, and draw.
- Right answer: the device has 1. README.md and the comment on `draw` only ask for the copy "before the next set or add", which this does, and README.md calls the match proved on that condition.
- Seen: the last draw lists no uploads, and the device has 0 while the blocks have 1.
- This review corrects README.md to ask for the copy before going back too. The comment on `draw` still gives the old condition.

**2. A buffer that's too large to address isn't always refused.** No real shader is this large, so it takes a bad count.
- Input: `layout.add_array("x", :frame, :vec4, 1 << 45)`, which is 2^49 bytes, and then `Blocks.with_room(layout, 64, 1, 1, 16)`.
- Right answer: a refusal by one of the two calls. README.md says "A buffer of more than 2^48 bytes is refused as too large to address", and `with_room` does refuse the same array in the object block.
- Seen: the declaration is accepted, and `with_room` ends the program with "The program ran out of memory". So does `Blocks.new`, with the array in the object block.

### For the owner to decide
README.md or NOTES.md names each of these, and each could hurt a user.
1. **Going back can't undo a removal.** Add object A, take a snapshot, remove A, and go back. It's refused with `removed_id`, and so is every other snapshot that has A. So one removal blocks the editor's undo history back to when A was added, until it replaces the blocks. This is the open question in NOTES.md.
2. **Two snapshots of the same blocks give the same ids.** The ticket only lets off snapshots of other blocks, so this falls short of it.
   - Take S1 and S2, add object P to S1 and Q to S2, and go back to S1 and then S2. P should be unknown by then. But setting P changes Q, and removing P removes Q, with no error.
   - Take S1, add an object to the blocks, and take S2. Add an object to each snapshot, and go back to S2 and then S1. That's refused, because "the snapshot's object at 16 has an id that the blocks have removed", though the blocks never had it.
3. **Replacing the blocks, which is the way around 1, gives old ids out again.** Take S, add A, remove A, replace the blocks with `S.snapshot()`, and add B. A's id is accepted again, and removing A removes B. An editor that kept A's id, as in a selection, would change the wrong object.
4. **A room that can be addressed but doesn't fit in memory ends the program.** Room for 2^44 objects of 16 bytes does that in both `with_room` and `enlarge`. A caller that reads the room from a scene file has to limit it first.

## 2027-01-07, second review, at 6ddaede
One minor bug, and four more limits for the owner. The code hasn't changed since the review above, so its findings stand. Nothing wrong was found in the bytes or the uploads.

### What was tried
This looked where the review above didn't: other builds, undo histories, misuse and memory.
- 2,000 random editor sessions of 80 steps, which jump around an undo history and replace the blocks when going back is refused. They had blocks of up to 24 KB, alignments up to 8,192, costs around 56 and 4,096, and failed sends. Uploads, offsets and the device's values matched a plain model in development, optimized, release, JavaScript and Wasm builds of a caller.
- Copying a `Blocks` in six ways, forging an id or a handle, changing a layout's placements or the blocks' bytes, using the blocks inside `send`, and going back to the blocks themselves. None of those compiles. A `send` that waits and times out is made up for by the next draw.
- The benchmarks, against the commit before going back was added. The other calls are about as fast as they were. Adding, setting, undoing and removing a million objects takes 1.2 s in Wasm and 3.7 s in JavaScript. Memory doesn't grow over 50 million rounds of add, set, draw and remove.
- `stet release` passes, for the package and for a program that adds it.

### Bugs
**1. Going back can mix up two objects, or be wrongly refused, when only one snapshot has been added to.** It's close to limit 2 above, but that needs adds to two snapshots, and going back to both.
- Input: make blocks with an object float "x", room for 4 objects and alignment 16. Take `saved = blocks.snapshot()`, and a copy to work on, `draft = saved.snapshot()`. Add object A to the blocks and P to the draft, and set P's "x" to 7. Go back to the draft, and set A's "x" to 3.
- Right answer: the set is refused with `unknown_id`, and P keeps its 7. README.md says that the blocks get the snapshot's objects "and any others are removed", and that "you can go back to a snapshot that you've added to, if it's the only one that you've added to". It does warn that a snapshot and other blocks may number their ids alike, but gives the harm only for going back "to one and then the other".
- Seen: the set is accepted, and P's "x" is 3.
- If A is removed before going back, that should succeed. It's refused with "the snapshot's object at 16 has an id that the blocks have removed", though the blocks never had P.
- The equal ids and the refusal also come with no copy. Take `draft = blocks.snapshot()`, replace the blocks with a later snapshot, as in `blocks = later`, and go on from adding A.

### For the owner to decide
README.md or NOTES.md names each of these, at least in part, and each could hurt a user.
1. **A redo that swaps the blocks back leaves the device wrong, with no warning.** Draw with a frame float "time" at 0, take a snapshot, set "time" to 1, and draw. Undo by swapping the blocks with the snapshot, and draw. Redo by swapping again, and draw. That draw uploads nothing, and the device has 0 while the blocks have 1. An editor is likely to try this, since going back can't undo a removal or redo an add. README.md asks for `forget_device` here under "What's proved", but not under "Undo".
2. **Each snapshot takes twice its buffers' size, however few places are in use.** With room for 100,000 mat4 objects at alignment 256, and 500 in use, one takes 51 MB and 14 ms, for 32 KB of values. With room for a million, it takes 512 MB and 140 ms, so ten steps of undo took 5 GB. The ticket's editor takes one before each edit. README.md says that each buffer is held twice, but gives no cost for a snapshot.
3. **`set` changes a color that's packed into a float, if its bits are a NaN.** The bits 0xffff0000 and 0xff808080, which are opaque blue and gray as RGBA bytes, are both stored as 0x7fc00000, with no error. Such a caller has to use `set_bytes`.
4. **One shader's object id works on another shader's blocks.** Make two `Blocks`, and add A to one and B to the other. Removing A from the second removes B, with no error. The ticket on places allows this, but a renderer has a `Blocks` for each shader, so the slip is easy to make.
