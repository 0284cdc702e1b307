# Reviews

## 2027-01-07, at 547887d
Two bugs, both minor, and four limits for the owner to decide on. Nothing wrong was found in the layouts, the conversions or the choice of uploads.

### What was tried
All of it was from a separate program that adds the package with `stet add`.
- 5,000 random shaders and scenes, of about 600,000 calls, were compared with a model written afresh from the spec and the tickets. They had empty arrays, records, fields, parts of arrays, all six setters, costs from 0 to 2^56 with many ties, failed sends, lost devices, enlargements and going back, with adds to the blocks and to one snapshot. Every offset, upload and refusal matched.
- Extreme rooms, alignments and item numbers, empty and dotted names, and NaNs. The README's two examples print what it says.
- 200,000 parameters, a record of 200,000 fields, and a million objects that were added, set, removed and undone. Times grew with the size, and each of those took under half a second.

### Bugs
**1. Going back before a draw's list is copied can leave the device wrong, with no warning.**
- Input: a frame float "time" is 0, and has been drawn. Take a snapshot S, set "time" to 1, and call `list = blocks.draw()`. Call `go_back(S)`, and then copy `list` from `blocks.bytes(:frame)`. Set "time" to 1, and draw.
- Right answer: the device has 1. README.md and the comment on `draw` only ask for the copy "before the next set or add", which this does, and README.md calls the match proved on that condition.
- Seen: the last draw lists no uploads, and the device has 0 while the blocks have 1.
- This review corrects README.md to ask for the copy before going back too. The comment on `draw` still gives the old condition.

**2. A buffer that's too large to address isn't always refused.** No real shader is this large, so it takes a bad count.
- Input: `layout.add_array("x", :frame, :vec4, 1 << 45)`, which is 2^49 bytes, and then `Blocks.with_room(layout, 64, 1, 1, 16)`.
- Right answer: a refusal by one of the two calls. README.md says "A buffer of more than 2^48 bytes is refused as too large to address", and `with_room` does refuse the same array in the object block.
- Seen: the declaration is accepted, and `with_room` ends the program with "The program ran out of memory". So does `Blocks.new`, with the array in the object block.

### For the owner to decide
README.md or NOTES.md names each of these, and each could hurt a user.
1. **Going back can't undo a removal.** Add object A, take a snapshot, remove A, and go back. It's refused with `removed_id`, and so is every other snapshot that has A. So one removal blocks the editor's undo history back to when A was added, until it replaces the blocks. This is the open question in NOTES.md.
2. **Two snapshots of the same blocks give the same ids.** The ticket only lets off snapshots of other blocks, so this falls short of it.
   - Take S1 and S2, add object P to S1 and Q to S2, and go back to S1 and then S2. P should be unknown by then. But setting P changes Q, and removing P removes Q, with no error.
   - Take S1, add an object to the blocks, and take S2. Add an object to each snapshot, and go back to S2 and then S1. That's refused, because "the snapshot's object at 16 has an id that the blocks have removed", though the blocks never had it.
3. **Replacing the blocks, which is the way around 1, gives old ids out again.** Take S, add A, remove A, replace the blocks with `S.snapshot()`, and add B. A's id is accepted again, and removing A removes B. An editor that kept A's id, as in a selection, would change the wrong object.
4. **A room that can be addressed but doesn't fit in memory ends the program.** Room for 2^44 objects of 16 bytes does that in both `with_room` and `enlarge`. A caller that reads the room from a scene file has to limit it first.
