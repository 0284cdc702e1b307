# shaderblocks
A package that places drawing parameters in padded blocks by how often they change, and lists the byte ranges to upload at each draw. You set tightly packed values as often as you like. It sends only what really changed, and joins two changes when resending the bytes between them costs less than another upload. Each material and object can have its own place on the device, so drawing one that hasn't changed needs no upload.

Add it with `stet add DIR gfx/shaderblocks`, where DIR is this folder.

```stet
import gfx/shaderblocks { Blocks, Layout }

// Your device's upload call goes here.
fn draw(edit blocks: Blocks) {
  blocks.draw_with((upload, bytes) => {
    Console.print("{upload.frequency.name}: {bytes.size} bytes at {upload.offset}")
  })
}

fn main() {
  var layout = Layout.new()
  lights = layout.add_records("lights", :frame, [("position", :vec3), ("radius", :float)], 8)
  tint = layout.add("tint", :material, :vec3)
  position = layout.add("position", :object, :vec3)

  // On this device, starting an upload takes as long as sending 64 bytes, and an offset that's
  // bound has to be a multiple of 256. Make its buffers in the sizes that `buffer_size` gives.
  var blocks = Blocks.with_room(layout, 64, materials: 2, objects: 4, alignment: 256)
  orange = blocks.add(:material)
  (crate, barrel) = (blocks.add(:object), blocks.add(:object))
  blocks.set_for(orange, tint, [1, 0.5, 0])
  blocks.set_for(crate, position, [1, 0, 0])
  blocks.set_for(barrel, position, [4, 0, 0])
  draw(edit blocks)  // frame: 128 bytes at 0, material: 512 bytes at 0, and object: 1024 bytes at 0

  // The next frame sends only what has changed.
  blocks.set(lights.item(1), [1, 2, 3, 10])
  blocks.set(lights.item(3), [4, 5, 6, 10])
  blocks.set_for(crate, position, [1, 0, 0])
  blocks.set_for(barrel, position, [5, 0, 0])
  draw(edit blocks)  // frame: 48 bytes at 16, and object: 4 bytes at 512

  // Draw each object with its own offset and its material's.
  for object in [crate, barrel] {
    Console.print("bind material at {blocks.offset(orange)} and object at {blocks.offset(object)}")
  }
}
```

demo/main.stet is a small renderer. Build it with `stet build demo/main.stet -o tmp/demo`, and run `tmp/demo`.

| Call | What it does |
|-|-|
| `layout.add(name, frequency, shape)` | Declares a value, and returns its handle. The frequency is `:frame`, `:material` or `:object`. |
| `layout.add_array(name, frequency, shape, count)` | Declares an array. |
| `layout.add_records(name, frequency, fields, count)` | Declares an array of records. |
| `layout.find(name)` | Returns a handle. `"lights.radius"` finds that field of every light, as an array. |
| `layout.block_size(frequency)`, `layout.placements` | Say how large a block is, and where a shader finds each parameter in it. |
| `parameter.item(index)`, `parameter.items(first, count)` | Return a handle for part of an array. |
| `Blocks.with_room(layout, upload_cost, materials, objects, alignment)` | Makes the three buffers, filled with zeros. The cost is in bytes. Each room is at least 1, and the alignment is a power of two that's at least 16. |
| `Blocks.new(layout, upload_cost)` | The same, with room for one material and one object, at alignment 16. |
| `blocks.buffer_size(frequency)`, `room`, `in_use` | Say how large the device's buffer is, how many places it has, and how many are in use. |
| `blocks.first(kind)` | Returns the id of the material or object that blocks start with. The kind is `:material` or `:object`. |
| `blocks.add(kind)` | Returns the id of a new one, which takes the lowest free place and starts as zeros. It fails with `Full` if there's none. |
| `blocks.offset(id)` | Returns the offset to bind. It never changes. |
| `blocks.remove(id)` | Frees its place, and causes no upload. The first ones can't be removed. |
| `blocks.enlarge(kind, room)` | Makes room for that many in all. If the room grew, make a new buffer on the device, which the next draw sends whole. |
| `blocks.set(parameter, floats)`, `set_ints`, `set_bytes` | Set a tightly packed value. One of the wrong size or kind is refused. A material or object parameter is set for the first one. |
| `blocks.set_for(id, parameter, floats)`, `set_ints_for`, `set_bytes_for` | Set it for one material or object. A parameter of another frequency is refused with `wrong_frequency`. |
| `blocks.draw_with(send)` | Calls `send` with each upload and its bytes, for every material and object at once. If `send` fails, the next draw makes up for it. |
| `blocks.draw()` | Returns the uploads as a list, to copy from `blocks.bytes(frequency)` before you set, add or go back. If one fails, call `forget_device`. |
| `blocks.forget_device()` | Makes the next draw upload everything, as the first one does. |
| `blocks.snapshot()` | Returns blocks with the same room, ids and values, to go back to later or to draw on another device. Their first draw uploads everything. It needs the grant under "Undo". There's no other way to copy a `Blocks`. |
| `blocks.go_back(snapshot)` | Takes the snapshot's frame values, materials and objects. The next draw sends only what differs from the device. |

## Undo
A program that takes snapshots has to grant the package randomness, which keeps their ids apart. Add the second line below the package's entry in your package.stet. A function of yours that has a `uses` list, and takes a snapshot, also has to list `Random.bytes`.

```text
package gfx/shaderblocks sha384:…
  may use Random
```

Take a snapshot before an edit, and go back to it to undo. This carries on from the example above.

```stet
  before = blocks.snapshot()
  blocks.set_for(barrel, position, [9, 0, 0])
  draw(edit blocks)  // object: 4 bytes at 512

  blocks.go_back(before)
  draw(edit blocks)  // object: 4 bytes at 512
```

The blocks get the snapshot's materials and objects as it has them now, with their ids, offsets and values, and any others are removed. A place that ends up free keeps its bytes. The blocks keep their own room and upload cost, and a buffer that was due to be sent whole still is. The snapshot is left as it was, so you can go back to it again.

A refusal is a `GoBackError`, and changes nothing.

| Error | The snapshot has |
|-|-|
| `different_declarations` | A layout with different declarations |
| `different_spacing` | Places that are spaced differently |
| `more_room` | More room for materials or objects than the blocks have |
| `removed_id` | A material or object that the blocks count as removed |

Blocks count as removed whatever they've removed, by `remove` or by going back. They also count what their original counted when they were taken, and what a snapshot counted when they went back to it.

So **going back can't undo a removal, or redo an add,** since a removed id is never accepted again. For those, switch to other blocks, by `blocks = before.snapshot()` or by a swap, and upload everything.

**Whenever you switch to blocks that have drawn before, call `forget_device`.** They can't know that others wrote to their device, and would leave it wrong.

```stet
  var other = blocks.snapshot()
  blocks.remove(crate)
  blocks.set_for(barrel, position, [9, 0, 0])
  draw(edit blocks)  // object: 4 bytes at 512

  // Undo, by switching to blocks that have never drawn.
  swap(edit blocks, edit other)
  draw(edit blocks)  // frame: 128 bytes at 0, material: 512 bytes at 0, and object: 1024 bytes at 0

  // Redo, by switching back to those that have.
  swap(edit blocks, edit other)
  blocks.forget_device()
  draw(edit blocks)  // frame: 128 bytes at 0, material: 512 bytes at 0, and object: 1024 bytes at 0
```

## Which ids blocks know
An original and all that descend from it by snapshots are *related*. Two adds among related blocks never give equal ids, however they're branched, replaced or gone back to. Blocks refuse a related id with `unknown_id`, in every call, unless they have the material or object that it was given for. So a removed id is refused even after its place is reused.

**That rests on chance.** Each snapshot draws 128 random bits, which are in every id that it gives. The chance that two ids are mixed up is at most 1 in 2^128. Even among ten billion snapshots, the chance of any mix-up is less than 1 in 2^60. A test's fake `Random` mustn't repeat itself.

A snapshot goes its own way, so it still accepts an id that the original removed later. If you replace the blocks with one after an `enlarge`, it has its old room.

Ids and snapshots of unrelated blocks, such as another shader's, aren't always told apart from the blocks' own. Such an id is either refused or taken for one of theirs, which is then the one that's set or removed. Going back to such a snapshot brings in its ids and removals, which may then be taken for related ones. Neither crashes the program.

## Sharing handles
Shaders can share a handle. Blocks accept one exactly when their layout's parameter at the same position has the handle's items, and has the same name, frequency and kind of item. Any other is refused with `unknown_parameter`.
- A position is an index in `layout.placements`, where a record's fields follow it.
- The same kind of item is the same shape, or for records the same field names and shapes in the same order. A record never matches a plain shape, even if it has only one field.
- Lengths needn't match, and a single value counts as one item.
- A field's handle is judged as an array of that field's shape, whatever the other fields are.

## The device
It has a buffer for each frequency, and takes uploads of whole four-byte words. Numbers are 32 bits and little-endian. Parameters stay in the order that they were declared.

The frame buffer is one block. The material and object buffers are each a row of places, which are spaced by the block's size rounded up to the binding alignment. Each place is laid out as its block is. An upload's offset counts from the buffer's start, and padding and free places are gaps like any other.

A declaration that would make its block larger than 2^48 bytes is refused as `too_large`, and so is a room that would make its buffer larger than that. **A buffer within that limit that doesn't fit in memory may still end the program,** so limit any count or room that comes from a file.

| Shape | Alignment | Size |
|-|-|-|
| `float`, `int` | 4 | 4 |
| `vec2`, `ivec2` | 8 | 8 |
| `vec3`, `ivec3` | 16 | 12 |
| `vec4`, `ivec4` | 16 | 16 |
| `mat2`, `mat3`, `mat4`, given column by column | 16 | 16 for each column |

A record's fields are aligned in the same way. Each record and each item of an array starts at a multiple of 16 bytes and is padded to one, and so is each block.

An array with no items, of values or of records, takes no room and causes no padding. Every other offset and each block's size is what it would be without it, so a shader can leave it out. It still holds its name and position, can be found along with its fields, and can be set to no values. Its offset is reported as 0, and its fields' as their offsets within a record, though they have no bytes.

## Speed
A set marks the 64-byte lines from its first number to its last, and a draw compares just those with a copy of the device's bytes. So once blocks have drawn, each buffer is held twice, including its free places. These times are from bench/main.stet on one core of a Xeon server, and each includes the draw.

| Work | Time |
|-|-|
| Nothing was set | 6 ns |
| An object's color and two matrices are set | 80 ns |
| 1,024 lights all move | 10 µs |
| 1,024 matrices are set, and one has changed | 4 µs |

A draw's time doesn't depend on the room, unless it sends a buffer whole. Adding, setting, drawing or removing a million objects takes about 0.5 s at most in each of the orders that test/million.stet tries. Going back compares every place that the snapshot uses, and with a million objects takes about 0.1 s, including the draw.

A handle holds its parameter's name and any field names as one run of bytes, which a set compares. That adds about 5 ns for a record of 12 fields. `find`, `item` and `items` copy those bytes, which takes up to about 15 ns, so keep the handles that a hot loop uses.

## Memory
Until it's drawn, **a snapshot takes little more than its buffers' size,** including their free places. With room for 100,000 `mat4` objects at alignment 256, the buffer is 25.6 MB, and a snapshot takes 25.7 MB and about 6 ms. Its first draw doubles that. Beside its buffers, it has:
- A copy of the layout, which is about 1 KB, and 320 bytes for each parameter.
- Half a byte for each place up to the highest that has been used. The ids take 32 bytes a place, but it shares them with its original, in pages of 16. An add or a removal in either gives that one its own copy of one page.
- About 60 bytes for each of the related blocks whose adds it has inherited, and twice that if they added both materials and objects.

Adding and removing doesn't grow memory, however often you do it. But that last cost grows each time that you add to a new snapshot, and then carry on from it or go back to it. It's how blocks know what they count as removed.

## What's proved
These hold for every layout, room, alignment, value and upload cost. Rules about several calls are in proved.stet, which makes the real calls. There `draw_with` is given a `send` that copies each upload to a buffer, or else fails and leaves junk in it.

**Drawing**
- After a draw's uploads, the device's bytes exactly match the current parameters, in all of each buffer, so it has every material's and object's values at its own offset. That holds for `draw_with` and `draw`, whatever the device started with, and after any sets, adds, removals, enlargements, going back, switching blocks, failed uploads and lost devices. It relies on you to:
  - Copy each upload before you next set, add or go back.
  - Call `forget_device` if the device loses its memory, an upload from `draw`'s list fails, or anything else writes to its buffers, such as another `Blocks`.
  - Call `forget_device` whenever you switch to blocks that have drawn before.
- A draw sends each changed word, and joins two changes exactly when they touch or the gap costs less than an upload. It sends no other words, unless the device may hold anything, and then it sends the whole buffer.
- Setting a parameter to its existing value, bit for bit, causes no upload, and nor does changing it and changing it back between two draws. The exception is a NaN that `set_bytes` stored, which `set` may store again with other bits.

**Setting**
- A value is accepted exactly when the layout knows its handle, and it has the size and the kind of numbers that the layout recorded. If the set names an id, the blocks also have to know it, and the parameter has to be of its frequency.
- A layout knows a handle exactly when its parameter at that position has the handle's items, and was declared with the same name, frequency and kind of item as the handle's. That holds for any names, and for narrowed handles. So a layout always knows its own handles, whatever it declares later.
- Each number's bits are stored where the layout puts it, counting from the id's offset, and no other byte of any buffer changes. `set_bytes` and `set_ints` keep every bit.
- Setting one parameter never changes another, nor other items of its array, nor other fields of its record. A record and its own fields are the same numbers, so setting one does set the other.

**Materials and objects**
- Setting, adding or removing a material or object never moves another, or changes its values. Nor does enlarging a room. Each is inside its buffer, and no two share a byte.
- Blocks never again accept an id that they've removed, whichever snapshots they go back to, and nor does a snapshot that's taken later. If you replace the blocks with an earlier snapshot, it may still have that material or object.
- `with_room` succeeds exactly when each room and the alignment are allowed, and gives the spacing and sizes above. No buffer has more than 2^48 bytes.
- Adding succeeds exactly when fewer places are in use than there's room for. It takes the lowest free place, and its block starts as zeros.
- Removing succeeds exactly for a known id that isn't a first one, and changes no bytes.
- Enlarging succeeds exactly for the same room, which changes nothing, or a larger one that can be addressed. The new places are zeros, and that buffer alone is then sent whole.
- A snapshot has the same room, places, ids and values, and counts the same ids as removed.

**Related blocks**

These hold for blocks from `with_room` and all that descend from them, so long as they go back only to each other, and no two have the same 128 random bits.
- Two adds never give equal ids, and blocks accept no id but the first ones and those that adds gave. So an id never stands for anything but the material or object that it was given for.
- No blocks count a new id as removed. They come to count it only by removing it, by going back to a snapshot that drops it or counts it, or by being taken of blocks that count it. So going back never mistakes a material or object for a removed one.

**Going back**
- The blocks then have just the snapshot's ids, at its offsets. Each place that the snapshot uses has its bytes, and so does the frame's block. No other byte changes, and nor does the room, the upload cost or what the device is taken to hold.
- After the next draw, the device has the snapshot's frame values and each of its materials' and objects'. No word that the device already had is sent, unless a gap is joined or the buffer is due whole.
- It's refused exactly when the snapshot has different declarations, different spacing, more room, or an id that the blocks count as removed.
- So going back to the blocks' own unchanged snapshot always succeeds if they've only been set, added to, enlarged or drawn since.

**Declaring**
- No layout has a block of more than 2^48 bytes.
- Each parameter that has items is in its frequency's block, at the next offset that's aligned for it. An array's stride and a block's size are the least multiple of 16 that fits. The room that's reserved for one never overlaps another's or passes the end of the block, and a later declaration never moves it.
- An empty array takes no room and causes no padding, so it moves no other parameter and changes no block's size.
- A parameter's numbers fit its room, with a register for each column. A record's fields are inside it and apart, each at the next offset that's aligned for it.
- `find` knows every declared name and each field's full name, and returns a handle for the whole of a parameter or field with that name. `item` and `items` succeed exactly when the items are inside the array, and stand for just those.

A declaration, a value, an add, a removal, an enlargement or a going back that's refused changes nothing. None of those calls panics, whichever blocks an id or a snapshot came from, and nor does drawing, unless memory runs out, your `send` panics, or a buffer has had 2^63 adds. An array's count and the upload cost are each a `Size`, so passing one that's negative or over 2^56 panics in your own code. The compiler still keeps some guards, which `stet add` counts, but those calls are proved not to fail them.

## What's only tested
- That the shapes' sizes and alignments are those in the table above, since the proofs read the package's own table. Also whether a parameter is recorded as floats, ints or both.
- Which declarations are refused, such as a name that's used twice, and which error a refusal gives. Also that a block can be filled right up to its limit.
- Which offset is reported for an empty array.
- That `set` stores every NaN as the same bits, which comes from `F32.bits`.
- That the three buffers are sent in order, and that a failed upload makes only its own buffer be sent whole.
- That each snapshot draws different random bits, which comes from `Random.bytes`.
- That new blocks have just their first places in use, how long any call takes, and how much memory a snapshot takes.

Random shaders and edits, with materials and objects that come and go and snapshots to go back to, are compared with a plain model, upload for upload, at costs from 0 to some thousands of bytes. Their handles are tried on variants of them, with awkward names. Random families of related blocks are compared with a model that keeps a set of what each has removed. Scripts run this page's examples, a block of a million lights, and a million objects.
