# shaderblocks
A package that places drawing parameters in padded blocks by how often they change, and lists the byte ranges to upload at each draw. You set tightly packed values as often as you like. It sends only what really changed, and joins two changes when resending the bytes between them costs less than another upload.

Add it with `stet add DIR gfx/shaderblocks`, where DIR is this folder.

```stet
import gfx/shaderblocks { Blocks, Layout }

// Your device's upload call goes here.
fn draw(edit blocks: Blocks) {
  blocks.draw_with((upload, bytes) => {
    Console.print("{upload.frequency.name}: {bytes.size} bytes at {upload.offset}")
  })
}

fn main() {
  var layout = Layout.new()
  lights = layout.add_records("lights", :frame, [("position", :vec3), ("radius", :float)], 8)
  tint = layout.add("tint", :material, :vec3)

  // On this device, starting an upload takes as long as sending 64 bytes.
  var blocks = Blocks.new(layout, 64)
  blocks.set(tint, [1, 0.5, 0])
  draw(edit blocks)  // frame: 128 bytes at 0, and material: 16 bytes at 0

  blocks.set(tint, [1, 0.5, 0])
  blocks.set(lights.item(1), [1, 2, 3, 10])
  blocks.set(lights.item(3), [4, 5, 6, 10])
  draw(edit blocks)  // frame: 48 bytes at 16
}
```

demo/main.stet is a small renderer. Build it with `stet build demo/main.stet -o tmp/demo`, and run `tmp/demo`.

| Call | What it does |
|-|-|
| `layout.add(name, frequency, shape)` | Declares a value, and returns its handle. The frequency is `:frame`, `:material` or `:object`. |
| `layout.add_array(name, frequency, shape, count)` | Declares an array. |
| `layout.add_records(name, frequency, fields, count)` | Declares an array of records. |
| `layout.find(name)` | Returns a handle. `"lights.radius"` finds that field of every light, as an array. |
| `layout.block_size(frequency)`, `layout.placements` | Say how large the device's buffers are, and where a shader finds each parameter. |
| `parameter.item(index)`, `parameter.items(first, count)` | Return a handle for part of an array. |
| `Blocks.new(layout, upload_cost)` | Makes the three blocks, filled with zeros. The cost is in bytes. |
| `blocks.set(parameter, floats)`, `set_ints`, `set_bytes` | Set a tightly packed value. One of the wrong size or kind is refused. |
| `blocks.draw_with(send)` | Calls `send` with each upload and its bytes. If `send` fails, the next draw makes up for it. |
| `blocks.draw()` | Returns the uploads as a list, to copy from `blocks.bytes(frequency)` before you set anything else. If one fails, call `forget_device`. |
| `blocks.forget_device()` | Makes the next draw upload everything, as the first one does. |
| `blocks.snapshot()` | Returns blocks with the same values, to put back later or to draw on another device. Their first draw uploads everything. There's no other way to copy a `Blocks`. |

## Sharing handles
Shaders can share a handle. Blocks accept one exactly when their layout's parameter at the same position has the handle's items, and has the same name, frequency and kind of item. Any other is refused with `unknown_parameter`.
- A position is an index in `layout.placements`, where a record's fields follow it.
- The same kind of item is the same shape, or for records the same field names and shapes in the same order. A record never matches a plain shape, even if it has only one field.
- Lengths needn't match, and a single value counts as one item.
- A field's handle is judged as an array of that field's shape, whatever the other fields are.

## The device
It has a buffer for each frequency, and takes uploads of whole four-byte words. Numbers are 32 bits and little-endian. Parameters stay in the order that they were declared.

| Shape | Alignment | Size |
|-|-|-|
| `float`, `int` | 4 | 4 |
| `vec2`, `ivec2` | 8 | 8 |
| `vec3`, `ivec3` | 16 | 12 |
| `vec4`, `ivec4` | 16 | 16 |
| `mat2`, `mat3`, `mat4`, given column by column | 16 | 16 for each column |

A record's fields are aligned in the same way. Each record and each item of an array starts at a multiple of 16 bytes and is padded to one, and so is each block.

An array with no items, of values or of records, takes no room and causes no padding. Every other offset and each block's size is what it would be without it, so a shader can leave it out. It still holds its name and position, can be found along with its fields, and can be set to no values. Its offset is reported as 0, and its fields' as their offsets within a record, though they have no bytes.

## Speed
A set marks the 64-byte lines from its first number to its last, and a draw compares just those with a copy of the device's bytes. So each block is held twice. These times are from bench/main.stet on one core of a Xeon server, and each includes the draw.

| Work | Time |
|-|-|
| Nothing was set | 7 ns |
| An object's color and two matrices are set | 100 ns |
| 1,024 lights all move | 10 µs |
| 1,024 matrices are set, and one has changed | 4 µs |

A handle holds its parameter's name and any field names as one run of bytes, which a set compares. That adds about 5 ns for a record of 12 fields. `find`, `item` and `items` copy those bytes, which takes up to about 15 ns, so keep the handles that a hot loop uses.

## What's proved
These hold for every layout, value and upload cost. Rules about several calls are in proved.stet, which makes the real calls. There `draw_with` is given a `send` that copies each upload to a buffer, or else fails and leaves junk in it.

**Drawing**
- After a draw's uploads, the device's bytes exactly match the current parameters. That holds for `draw_with` and `draw`, whatever the device started with, and after any sets, failed uploads, lost devices and restored snapshots. It relies on your copying each upload before the next set. You also have to call `forget_device` if the device loses its memory, an upload from `draw`'s list fails, or anything else writes to its buffers, such as another `Blocks`.
- A draw sends each changed word, and joins two changes exactly when they touch or the gap costs less than an upload. It sends no other words, unless the device may hold anything, and then it sends the whole block.
- Setting a parameter to its existing value, bit for bit, causes no upload, and nor does changing it and changing it back between two draws.

**Setting**
- A value is accepted exactly when the layout knows its handle, and it has the size and the kind of numbers that the layout recorded.
- A layout knows a handle exactly when its parameter at that position has the handle's items, and was declared with the same name, frequency and kind of item as the handle's. That holds for any names, and for narrowed handles. So a layout always knows its own handles, whatever it declares later.
- Each number's bits are stored at the place that the layout gives it, and no other byte of any block changes. `set_bytes` and `set_ints` keep every bit.
- Setting one parameter never changes another, nor other items of its array, nor other fields of its record. A record and its own fields are the same numbers, so setting one does set the other.

**Declaring**
- Each parameter that has items is in its frequency's block, at the next offset that's aligned for it. An array's stride and a block's size are the least multiple of 16 that fits. The room that's reserved for one never overlaps another's or passes the end of the block, and a later declaration never moves it.
- An empty array takes no room and causes no padding, so it moves no other parameter and changes no block's size.
- A parameter's numbers fit its room, with a register for each column. A record's fields are inside it and apart, each at the next offset that's aligned for it.
- `find` knows every declared name and each field's full name, and returns a handle for the whole of a parameter or field with that name. `item` and `items` succeed exactly when the items are inside the array, and stand for just those.

A declaration or a value that's refused changes nothing. Declaring, setting and drawing never panic, unless memory runs out or your `send` panics. The compiler still keeps some guards, which `stet add` counts, but those calls are proved not to fail them.

## What's only tested
- That the shapes' sizes and alignments are those in the table above, since the proofs read the package's own table. Also whether a parameter is recorded as floats, ints or both.
- Which declarations are refused, such as a name that's used twice, and which error a refusal gives.
- Which offset is reported for an empty array.
- That `set` stores every NaN as the same bits, which comes from `F32.bits`.
- That the three blocks are sent in order, and that a failed upload makes only its own block be sent whole.

Random shaders and edits are compared with a plain model, upload for upload, at costs from 0 to some thousands of bytes. Their handles are tried on variants of them, with awkward names. A script runs a block of a million lights.
