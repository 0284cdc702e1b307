# shaderblocks
This package keeps a renderer's drawing parameters, such as colors, matrices and lights, in the padded form that its graphics device demands. At each draw, it lists the few byte ranges that have to be uploaded.

You declare each parameter once, and say whether it changes per frame, per material or per object. Then you set tightly packed values as often as you like. The package sends only what really changed. Each material and object can have its own place on the device, so drawing one that hasn't changed needs no upload.

## A first program
In your project, run `stet add DIR gfx/shaderblocks`, where DIR is this folder. Put this in src/main.stet, and run it with `stet run`. The comments show the uploads that it prints.

```stet
import gfx/shaderblocks { Blocks, Layout }

// Your device's upload call goes here.
fn draw(edit blocks: Blocks) {
  blocks.draw_with((upload, bytes) => {
    Console.print("{upload.frequency.name}: {bytes.size} bytes at {upload.offset}")
  })
}

fn main() {
  var layout = Layout.new()
  lights = layout.add_records("lights", :frame, [("position", :vec3), ("radius", :float)], 8)
  tint = layout.add("tint", :material, :vec3)
  position = layout.add("position", :object, :vec3)

  // On this device, starting an upload takes as long as sending 64 bytes, and an offset that's
  // bound has to be a multiple of 256. Make its buffers in the sizes that `buffer_size` gives.
  var blocks = Blocks.with_room(layout, 64, materials: 2, objects: 4, alignment: 256)
  orange = blocks.add(:material)
  (crate, barrel) = (blocks.add(:object), blocks.add(:object))
  blocks.set_for(orange, tint, [1, 0.5, 0])
  blocks.set_for(crate, position, [1, 0, 0])
  blocks.set_for(barrel, position, [4, 0, 0])
  draw(edit blocks)  // frame: 128 bytes at 0, material: 512 bytes at 0, and object: 1024 bytes at 0

  // The next frame sends only what has changed.
  blocks.set(lights.item(1), [1, 2, 3, 10])
  blocks.set(lights.item(3), [4, 5, 6, 10])
  blocks.set_for(crate, position, [1, 0, 0])
  blocks.set_for(barrel, position, [5, 0, 0])
  draw(edit blocks)  // frame: 48 bytes at 16, and object: 4 bytes at 512

  // Draw each object with its own offset and its material's.
  for object in [crate, barrel] {
    Console.print("bind material at {blocks.offset(orange)} and object at {blocks.offset(object)}")
  }
}
```

There's a small renderer in demo/main.stet. To see it, run `stet run demo/main.stet` in this folder.

## The words that this page uses
- A *frequency* is `:frame`, `:material` or `:object`. A *kind* is one of the last two.
- A *block* holds the parameters of the frame, of one material or of one object.
- A *buffer* holds all the blocks of one frequency. It's a row of *places*, each of which can hold a block, and its *room* is how many places it has.
- A *handle* stands for a parameter, and an *id* stands for a material or an object.
- *The blocks* are a value of the type `Blocks`, which has one shader's three buffers and knows what one device holds of them.

## The calls
| Call | What it does |
|-|-|
| `layout.add(name, frequency, shape)` | Declares a value, and returns its handle. |
| `layout.add_array(name, frequency, shape, count)` | Declares an array. |
| `layout.add_records(name, frequency, fields, count)` | Declares an array of records. |
| `layout.find(name)` | Returns a handle for the whole parameter. `"lights.radius"` finds that field of every light, as an array. |
| `layout.block_size(frequency)`, `layout.placements` | Say how large a block is, and where a shader finds each parameter in it. |
| `parameter.item(index)`, `parameter.items(first, count)` | Return a handle for part of an array, and refuse items that are outside it. |
| `Blocks.with_room(layout, upload_cost, materials, objects, alignment)` | Makes the three buffers, filled with zeros. The cost is in bytes. Each room is at least 1, and the alignment is a power of two that's at least 16. |
| `Blocks.new(layout, upload_cost)` | Does the same, with room for one material and one object, at alignment 16. |
| `blocks.buffer_size(frequency)`, `room`, `in_use` | Say how large the device's buffer is, how many places it has, and how many are in use. |
| `blocks.first(kind)` | Returns the id of the material or object that blocks start with. |
| `blocks.add(kind)` | Returns the id of a new one, which takes the lowest free place and starts as zeros. It fails with `Full` if there's none. |
| `blocks.offset(id)` | Returns the offset to bind. It never changes. |
| `blocks.remove(id)` | Frees its place, and changes no bytes, so it causes no upload. The first ones can't be removed. |
| `blocks.enlarge(kind, room)` | Makes room for that many in all, and refuses to shrink it. The new places are zeros. If the room grew, make a new buffer on the device, which the next draw sends whole. |
| `blocks.set(parameter, floats)`, `set_ints`, `set_bytes` | Set a tightly packed value. One of the wrong size or kind of numbers is refused. A material or object parameter is set for the first one. |
| `blocks.set_for(id, parameter, floats)`, `set_ints_for`, `set_bytes_for` | Set it for one material or object. A parameter of another frequency is refused with `wrong_frequency`. |
| `blocks.draw_with(send)` | Calls `send` with each upload and its bytes, for every material and object at once. If `send` fails, the draw stops, and the next one makes up for it by sending that buffer whole. |
| `blocks.draw()` | Returns the uploads as a list, to copy from `blocks.bytes(frequency)`. |
| `blocks.forget_device()` | Makes the next draw upload everything, as the first one does. |
| `blocks.snapshot()` | Returns blocks with the same room, ids and values, to go back to later or to draw on another device. Their first draw uploads everything. It needs the grant under "Undo". There's no other way to copy a `Blocks`. |
| `blocks.go_back(snapshot)` | Takes the snapshot's frame values, materials and objects. The next draw sends only what differs from the device. |

A call that's refused changes nothing. Setting a record sets its fields too, and the other way around, since they're the same numbers.

## Drawing
A draw sends each word that differs from the device. It joins two changes in a buffer just when they touch, or the gap between them has fewer bytes than the upload cost. It sends no other words, unless a buffer is due to be sent whole. So setting a parameter to the value that it has causes no upload, and nor does changing it and changing it back between two draws.

To keep the device right, you have to:
- Copy each upload before you next set, add or go back.
- Call `forget_device` if the device loses its memory, an upload from `draw`'s list fails, or anything else writes to its buffers, such as another `Blocks`.
- Call `forget_device` whenever you switch to blocks that have drawn before, as "Undo" shows.

Values are compared by their bits, so a change from 0 to -0 is uploaded. `set_bytes` and `set_ints` keep every bit that they're given, but `set` stores every NaN as the same bits. So **set a color that's packed into a float by `set_bytes`,** or by `set_bytes_for`. Opaque blue is the bytes 0, 0, 255, 255, which are a NaN, and `set` would store 0, 0, 192, 127. If the device had the blue, that's a change, and is uploaded.

## Undo
A program that takes snapshots has to grant the package randomness, which keeps their ids apart. Add the second line below the package's entry in your package.stet. A function of yours that has a `uses` list, and takes a snapshot, also has to list `Random.bytes`.

```text
package gfx/shaderblocks sha384:…
  may use Random
```

Take a snapshot before an edit, and go back to it to undo. This carries on from the example above.

```stet
  before = blocks.snapshot()
  blocks.set_for(barrel, position, [9, 0, 0])
  draw(edit blocks)  // object: 4 bytes at 512

  blocks.go_back(before)
  draw(edit blocks)  // object: 4 bytes at 512
```

The blocks get the snapshot's materials and objects as it has them now, with their ids, offsets and values, and any others are removed. A place that ends up free keeps its bytes. The blocks keep their own room and upload cost, and a buffer that was due to be sent whole still is. The snapshot is left as it was, so you can go back to it again.

A refusal is a `GoBackError`, and changes nothing.

| Error | The snapshot has |
|-|-|
| `different_declarations` | A layout with different declarations |
| `different_spacing` | Places that are spaced differently |
| `more_room` | More room for materials or objects than the blocks have |
| `removed_id` | A material or object that the blocks count as removed |

Blocks *count as removed* whatever they've removed, by `remove` or by going back. They also count what their original counted when they were taken, and what a snapshot counted when they went back to it.

They never again accept such an id, so **going back can't undo a removal, or redo an add.** For those, switch to other blocks, by `blocks = before.snapshot()` or by a swap, and upload everything.

**Whenever you switch to blocks that have drawn before, call `forget_device`.** They can't know that others wrote to their device, and would leave it wrong.

```stet
  var other = blocks.snapshot()
  blocks.remove(crate)
  blocks.set_for(barrel, position, [9, 0, 0])
  draw(edit blocks)  // object: 4 bytes at 512

  // Undo, by switching to blocks that have never drawn.
  swap(edit blocks, edit other)
  draw(edit blocks)  // frame: 128 bytes at 0, material: 512 bytes at 0, and object: 1024 bytes at 0

  // Redo, by switching back to those that have.
  swap(edit blocks, edit other)
  blocks.forget_device()
  draw(edit blocks)  // frame: 128 bytes at 0, material: 512 bytes at 0, and object: 1024 bytes at 0
```

## Which ids blocks know
An original and all that descend from it by snapshots are *related*. Two adds among related blocks never give equal ids, however they're branched, replaced or gone back to. Blocks refuse a related id with `unknown_id`, in every call, unless they have the material or object that it was given for. So a removed id is refused even after its place is reused.

**That rests on chance.** Each snapshot draws 128 random bits, which are in every id that it gives. The chance that two ids are mixed up is at most 1 in 2^128. Even among ten billion snapshots, the chance of any mix-up is less than 1 in 2^60. A test's fake `Random` mustn't repeat itself.

A snapshot goes its own way, so it still accepts an id that the original removed later. If you replace the blocks with one after an `enlarge`, it has its old room.

Ids and snapshots of unrelated blocks, such as another shader's, aren't always told apart from the blocks' own. Such an id is either refused or taken for one of theirs, which is then the one that's set or removed. Going back to such a snapshot brings in its ids and removals, which may then be taken for related ones. Neither crashes the program.

## Sharing handles
Shaders can share a handle. Blocks accept one exactly when their layout's parameter at the same position has the handle's items, and has the same name, frequency and kind of item. Any other is refused with `unknown_parameter`.
- A position is an index in `layout.placements`, where a record's fields follow it.
- The same kind of item is the same shape, or for records the same field names and shapes in the same order. A record never matches a plain shape, even if it has only one field.
- Lengths needn't match, and a single value counts as one item.
- A field's handle is judged as an array of that field's shape, whatever the other fields are.

## The device
It has a buffer for each frequency, and takes uploads of whole four-byte words. Numbers are 32 bits and little-endian. Parameters stay in the order that they were declared, each at the next offset that's aligned for it.

The frame buffer has one place, which is the size of its block. The places of the material and object buffers are spaced by the block's size rounded up to the binding alignment. An upload's offset counts from the buffer's start, and padding and free places are gaps like any other.

| Shape | Alignment | Size |
|-|-|-|
| `float`, `int` | 4 | 4 |
| `vec2`, `ivec2` | 8 | 8 |
| `vec3`, `ivec3` | 16 | 12 |
| `vec4`, `ivec4` | 16 | 16 |
| `mat2`, `mat3`, `mat4`, given column by column | 16 | 16 for each column |

A record's fields are aligned in the same way. Each record and each item of an array starts at a multiple of 16 bytes and is padded to one, and so is each block.

An array with no items, of values or of records, takes no room and causes no padding. Every other offset and each block's size is what it would be without it, so a shader can leave it out. It still holds its name and position, can be found along with its fields, and can be set to no values. Its offset is reported as 0, and its fields' as their offsets within a record, though they have no bytes.

## Limits
A declaration that would make its block larger than 2^48 bytes is refused as `too_large`, and so is a room that would make its buffer larger than that. **A buffer within that limit that doesn't fit in memory may still end the program,** so limit any count or room that comes from a file.

An array's count and the upload cost are each a `Size`, so passing one that's negative or over 2^56 panics in your own code. Declaring, setting, adding, removing, enlarging, going back and drawing panic only if memory runs out, your `send` panics, or a buffer has had 2^63 adds.

## Speed
A set marks the 64-byte lines from its first number to its last, and a draw compares just those with a copy of the device's bytes. So once blocks have drawn, each buffer is held twice, including its free places. These times are from bench/main.stet on one core of a Xeon server, and each includes the draw.

| Work | Time |
|-|-|
| Nothing was set | 6 ns |
| An object's color and two matrices are set | 80 ns |
| 1,024 lights all move | 10 µs |
| 1,024 matrices are set, and one has changed | 4 µs |

A draw's time doesn't depend on the room, unless it sends a buffer whole. Adding, setting, drawing or removing a million objects takes about 0.5 s at most in each of the orders that test/million.stet tries. Going back compares every place that the snapshot uses, and with a million objects takes about 0.1 s, including the draw.

A handle holds its parameter's name and any field names as one run of bytes, which a set compares. That adds about 5 ns for a record of 12 fields. `find`, `item` and `items` copy those bytes, which takes up to about 15 ns, so keep the handles that a hot loop uses.

## Memory
Until it's drawn, **a snapshot takes little more than its buffers' size,** including their free places. With room for 100,000 `mat4` objects at alignment 256, the buffer is 25.6 MB, and a snapshot takes 25.7 MB and about 6 ms. Its first draw doubles that. Beside its buffers, it has:
- A copy of the layout, which is about 1 KB, and 320 bytes for each parameter.
- Half a byte for each place up to the highest that has been used. The ids take 32 bytes a place, but it shares them with its original, in pages of 16. An add or a removal in either gives that one its own copy of one page.
- About 60 bytes for each of the related blocks whose adds it has inherited, and twice that if they added both materials and objects.

Adding and removing doesn't grow memory, however often you do it. But that last cost grows each time that you add to a new snapshot, and then carry on from it or go back to it. It's how blocks know what they count as removed.

## What's proved
These hold for every layout, room, alignment, value and upload cost, so long as you do what "Drawing" asks. Each row names its proof. A call's own claims are at the top of that call, in shaderblocks.stet or src/layout.stet. A rule about several calls is a function in proved/ that makes the real calls. There `draw_with` is given a `send` that copies each upload to a device, or else fails and leaves junk in it.

| What's proved | Where |
|-|-|
| After a draw's uploads, the device's bytes are exactly the current ones, in all of each buffer. That's so whatever the device started with, and after any sets, adds, removals, enlargements, going back, switching blocks, failed uploads and lost devices. | `matches_after` in proved/drawing.stet |
| A draw sends just the words that "Drawing" says, and joins just those gaps. | `draw_to` in proved/drawing.stet, and `Blocks.draw` |
| Setting a parameter to the bits that it has, or changing it and changing it back, causes no upload. | `redraw_same_value` in proved/setting.stet |
| A value is accepted exactly when its handle, id, frequency, size and kind of numbers suit the blocks. Each number is stored where the layout puts it, and no other byte changes. | `Blocks.set` and the five other setters |
| Setting one parameter never changes another, nor other items of its array, nor other fields of its record. | `set_beside` in proved/setting.stet |
| A handle is accepted exactly as "Sharing handles" says, whatever the names are. A layout always accepts its own, whatever it declares later. | `Layout.placement`, the claims on `Layout`, and proved/handles.stet |
| `find` knows every declared name and each field's full name, and `item` and `items` stand for just the items that they're asked for. | Those calls |
| Parameters and fields are aligned, padded and kept apart as "The device" says. An empty array takes no room, and a later declaration never moves an earlier one. | `Layout.add`, `add_array`, `add_records`, and the claims on `Layout` |
| No block or buffer has more than 2^48 bytes. | The claims on `Layout`, and on `Places` in src/places.stet |
| `with_room`, `add`, `remove` and `enlarge` are refused exactly when this page says, and otherwise give the places and bytes that it says. | Those calls |
| Setting, adding or removing a material or object never moves another or changes its values, and nor does enlarging a room. No two share a byte. | `call_beside` and `blocks_are_apart` in proved/places.stet |
| Blocks never again accept an id that they've removed, whichever snapshots they go back to, and nor does a snapshot that's taken later. | `remove_for_good` in proved/ids.stet |
| Related blocks never give equal ids, accept none but the first ones and those that adds gave, and count one as removed only as "Undo" says. This assumes that they go back only to each other, and that no two draw the same random bits. | `Family` in proved/ids.stet, with the claims of `add`, `remove`, `snapshot` and `go_back` |
| A snapshot has the same room, places, ids and values, and counts the same ids as removed. | `Blocks.snapshot` |
| Going back is refused exactly for the four reasons under "Undo". Otherwise the blocks get the snapshot's ids and the bytes of the places that it uses, and no other byte changes. | `Blocks.go_back` |
| After going back, the next draw leaves the device with the snapshot's values, and sends just the words that "Drawing" says. | `go_back_on` in proved/going_back.stet |
| Blocks can go back to their own unchanged snapshot if they've only been set, added to, enlarged or drawn since. | `undo` in proved/going_back.stet, and the claims on `Blocks` for a draw |
| A refusal changes nothing. The calls under "Limits" panic only as it says, whichever blocks an id or a snapshot came from. The compiler still keeps some guards, which `stet add` counts, but those calls are proved not to fail them. | Those calls, and `draw_to` for `draw_with` |

## What's only tested
These are checked by tests, and aren't proved.
- The shapes' sizes and alignments are those under "The device", and a parameter is rightly recorded as floats, ints or both. The proofs read the package's own table.
- The right declarations are refused, such as a name that's used twice, and a block can be filled right up to its limit.
- Each refusal gives the right error.
- An empty array's offset is reported as 0.
- `set` stores every NaN as the same bits, which comes from `F32.bits`.
- The three buffers are sent in order, and a failed upload makes only its own buffer be sent whole.
- Each snapshot draws different random bits, which come from `Random.bytes`.
- New blocks have just their first places in use.
- A million objects take seconds at most, and a snapshot takes little more memory than its buffers. The other figures under "Speed" and "Memory" were measured by hand.

Random shaders and edits, with materials and objects that come and go and snapshots to go back to, are compared with a plain model, upload for upload, at costs from 0 to some thousands of bytes. Their handles are tried on variants of them, with awkward names. Random families of related blocks are compared with a model that keeps a set of what each has removed. Scripts run this page's examples and its grant, a block of a million lights, and a million objects.

## Working on the package
The calls of `Blocks` are in shaderblocks.stet, and their helpers are in src/blocks/. The rest of src/ has the private modules, with their tests beside them. The tests of the public calls are in tests/, with a file for each subject, and the scripts are in test/. NOTES.md has the rules that must always hold, and a few finer ones.

To check a change, run `stet prove --thorough`, and then `stet test --thorough --scripts`.
