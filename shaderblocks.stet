// Places drawing parameters in padded blocks by how often they change, and lists the byte ranges
// to upload at each draw.
//
// This file has the calls of Blocks, and src/layout.stet has those of Layout and Parameter. The
// parts below have the errors, the terms that the claims use, and the calls' helpers.

pub module

part src/blocks/errors, src/blocks/terms, src/blocks/writing, src/blocks/going_back

import ./src/buffer { Buffer }
import ./src/change { are_right_uploads }
import ./src/device { word_size }
import ./src/layout { are_declared_alike }
import ./src/limits { promised_max_bytes }
import ./src/offset_lemmas { numbers_are_in_items }
import ./src/offsets {
  extent, fits_its_stride, holds_word, keeps_other_bytes, numbers_in, padded_offset, reach,
  start_of,
}
import ./src/padding
import ./src/places { Occupant, Places, first_occupant, is_allowed_room, spacing_of }
import ./src/ranges { Range }
import ./src/stamps { Author, Stamp, original_author, out_of_serials }

pub type Alignment = device.Alignment
pub type Extent = device.Extent
pub type Frequency = device.Frequency
pub type Numbers = device.Numbers
pub type Piece = device.Piece
pub type Shape = device.Shape

pub type DeclarationError = layout.DeclarationError
pub type Field = layout.Field
pub type Layout = layout.Layout
pub type NoSuchItems = layout.NoSuchItems
pub type Parameter = layout.Parameter
pub type Placement = layout.Placement

pub type RoomError = places.RoomError

// The two things that can be added, and the buffer that each is in.
pub table Kind | frequency: Frequency {
  material     | :material
  object       | :object
}

// Stands for one material or object. It's only meaningful among related blocks, which are an
// original and all that descend from it by snapshots. Those that don't have it refuse it.
pub type Id { pub readonly kind: Kind, occupant: Occupant }

pub Id is Equal

// A range of bytes to copy to the same offset in the device's buffer for `frequency`.
pub data Upload { frequency: Frequency, offset: Size, size: Size }

// The current values of one shader's parameters, and what one device has of them. It can't be
// copied, since the copy would be wrong about the device as soon as the original drew.
//
// A block is the parameters of the frame, of one material or of one object. Each frequency has a
// buffer, which is a row of places that can each hold a block.
pub unique type Blocks {
  pub readonly layout: Layout,
  buffers: [Buffer; 3],
  rows: [Places; 3],

  // It's in each id that they give, and no related blocks share it.
  internal readonly author: Author = original_author,
}
  claim every frequency: Frequency {
    (buffer, row) = (@buffers[Int(frequency)], @rows[Int(frequency)])
    buffer.bytes().size == row.room * row.spacing
      and @layout.block_size(frequency) <= row.spacing
      and buffer.upload_cost() == @buffers[0].upload_cost()
  }
  claim every pub method {
    identical(@layout, old @layout) and @upload_cost() == (old self).upload_cost()
  }
  claim every pub method { @author == old @author }

  // Only a draw, a lost device or a new buffer changes what the device is taken to hold.
  claim every pub method except [draw, draw_with, forget_device, enlarge] {
    every frequency: Frequency { @on_device(frequency) == (old self).on_device(frequency) }
  }

  // Only these four change the places, or who is in them.
  claim every pub method except [add, remove, enlarge, go_back] { @has_places_of(old self) }

// ## Making blocks

// Makes blocks with room for one material and one object. Every parameter starts as zeros.
// `upload_cost` is the fixed cost of one upload, as the number of bytes that the device could be
// sent instead.
pub fn Blocks.new(take layout: Layout, upload_cost: Size) -> Blocks {
  claim never panics
  claim identical(result.layout, layout) and result.upload_cost() == upload_cost
  claim result.is_new()
  claim every frequency: Frequency {
    result.room(frequency) == 1 and result.buffer_size(frequency) == layout.block_size(frequency)
  }

  frame = Places.single(layout.block_size(:frame))
  material = Places.single(layout.block_size(:material))
  object = Places.single(layout.block_size(:object))
  Blocks.of_rows(layout, upload_cost, [frame, material, object])
}

// Makes blocks with room for this many materials and objects, counting the first of each.
// `alignment` is the device's, for an offset that's bound: a power of two that's at least 16.
pub fn Blocks.with_room(
  take layout: Layout,
  upload_cost: Size,
  materials: Int,
  objects: Int,
  alignment: Int,
) -> Blocks fails RoomError {
  claim never panics
  claim succeeds
    == (is_allowed_room(materials, layout.block_size(:material), alignment)
      and is_allowed_room(objects, layout.block_size(:object), alignment))
  claim if succeeds {
    identical(result.layout, layout) and result.upload_cost() == upload_cost and result.is_new()
  }

  claim if succeeds {
    result.room(:frame) == 1
      and result.spacing(:frame) == layout.block_size(:frame)
      and result.room(:material) == materials
      and result.spacing(:material) == spacing_of(layout.block_size(:material), alignment)
      and result.room(:object) == objects
      and result.spacing(:object) == spacing_of(layout.block_size(:object), alignment)
  }

  frame = Places.single(layout.block_size(:frame))
  material = Places.new(materials, layout.block_size(:material), alignment)
  object = Places.new(objects, layout.block_size(:object), alignment)
  Blocks.of_rows(layout, upload_cost, [frame, material, object])
}

fn Blocks.of_rows(take layout: Layout, upload_cost: Size, take rows: [Places; 3]) -> Blocks {
  proved require every frequency: Frequency {
    layout.block_size(frequency) <= rows[Int(frequency)].spacing
  }

  frame = Buffer.new(rows[0].buffer_size(), upload_cost)
  material = Buffer.new(rows[1].buffer_size(), upload_cost)
  object = Buffer.new(rows[2].buffer_size(), upload_cost)
  Blocks { layout, buffers: [frame, material, object], rows }
}

// ## Reading a buffer

// The size of the buffer that the device needs.
pub fn Blocks.buffer_size(self, frequency: Frequency) -> Size {
  claim never panics
  claim result == @bytes(frequency).size and result == @room(frequency) * @spacing(frequency)

  @rows[Int(frequency)].buffer_size()
}

// How many places a buffer has. The frame's has one.
pub fn Blocks.room(self, frequency: Frequency) -> Int { @rows[Int(frequency)].room }

// How many of a buffer's places are in use, counting the first.
pub fn Blocks.in_use(self, frequency: Frequency) -> Size { @rows[Int(frequency)].in_use() }

// A whole buffer's current bytes, in the device's arrangement. Its padding is zeros.
pub fn Blocks.bytes(self, frequency: Frequency) -> [u8] {
  claim never panics

  @buffers[Int(frequency)].bytes()
}

// ## Materials and objects

// The material or object that blocks start with. It's at offset 0, and is the one that `set`,
// `set_ints` and `set_bytes` change.
pub fn Blocks.first(self, kind: Kind) -> Id {
  claim result.kind == kind and @has(result) and @offset_of(result) == 0

  Id { kind, occupant: first_occupant }
}

// Where a material or object is in its buffer, which is the offset to bind to draw it.
pub fn Blocks.offset(self, id: Id) -> Size fails IdError {
  claim never panics
  claim succeeds == @has(id)
  claim if succeeds {
    result == @offset_of(id)
      and result + @layout.block_size(id.kind.frequency) <= @bytes(id.kind.frequency).size
  }

  @rows[Int(id.kind.frequency)].offset(id.occupant) else fail :unknown_id
}

// Adds a material or an object in the lowest free place. Its parameters start as zeros.
pub fn Blocks.add(edit self, kind: Kind) -> Id fails Full {
  claim never panics except [out_of_serials]
  claim fails == ((old self).in_use(kind.frequency) == (old self).room(kind.frequency))
  claim if fails { identical(self, old self) }
  claim if succeeds {
    result.kind == kind
      and @has(result)
      and not (old self).has(result)
      and not (old self).counts_as_removed(result)
      and @in_use(kind.frequency) == (old self).in_use(kind.frequency) + 1
  }

  claim if succeeds {
    not (old self).is_taken(kind, result.occupant.place)
      and every place in 0..result.occupant.place { (old self).is_taken(kind, place) }
  }

  claim if succeeds {
    @differs_only_for(result, old self) and every at in 0..@layout.block_size(kind.frequency) {
      @bytes(kind.frequency)[@offset_of(result) + at] == 0
    }
  }

  claim every other: Id {
    (succeeds and other == result) or @keeps_offset(other, old self)
  }

  // The same ids count as removed, and so does any with the new stamp and another place. `Family`
  // in proved/ids.stet shows that this never affects an id that related blocks gave.
  claim if succeeds {
    result.stamp().author == @author and every other: Id {
      is_misplaced = other.kind == kind and other.stamp() == result.stamp() and other != result
      @counts_as_removed(other) == ((old self).counts_as_removed(other) or is_misplaced)
    }
  }

  frequency = kind.frequency
  occupant = @rows[Int(frequency)].add(@author) else fail Full { kind, room: @room(frequency) }
  id = Id { kind, occupant }
  start = @offset(id) catch _ { panic("it was just added") }
  size = @layout.block_size(frequency)
  if size > 0 {
    @buffers[Int(frequency)].edit_bytes(start, start + size, (edit bytes) => bytes.fill(0))
  }

  id
}

// Frees a material's or an object's place, and changes no bytes. Its id is refused from then on.
pub fn Blocks.remove(edit self, id: Id) fails IdError {
  claim never panics
  claim succeeds == ((old self).has(id) and id != (old self).first(id.kind))
  claim if fails { identical(self, old self) }
  claim if succeeds {
    @counts_as_removed(id)
      and @in_use(id.kind.frequency) == (old self).in_use(id.kind.frequency) - 1
  }

  claim every other: Id { (succeeds and other == id) or @keeps_offset(other, old self) }
  claim every other: Id {
    other == id or @counts_as_removed(other) == (old self).counts_as_removed(other)
  }

  claim every frequency: Frequency { @bytes(frequency) == (old self).bytes(frequency) }

  edit row = @rows[Int(id.kind.frequency)]
  if not row.has(id.occupant) { fail :unknown_id }
  if id.occupant == first_occupant { fail :is_first(id.kind) }
  row.remove(id.occupant)
}

// Makes room for this many materials or objects in all. Ids, offsets and values stay. If the room
// grows, make a new buffer of `buffer_size` bytes on the device, which the next draw sends whole.
pub fn Blocks.enlarge(edit self, kind: Kind, room: Int) fails RoomError {
  spec grows = succeeds and room != (old self).room(kind.frequency)

  claim never panics
  claim succeeds
    == (room == (old self).room(kind.frequency)
      or (room > (old self).room(kind.frequency)
        and room * @spacing(kind.frequency) <= promised_max_bytes()))
  claim if succeeds { @room(kind.frequency) == room }
  claim if not grows { identical(self, old self) }
  claim every id: Id {
    @keeps_offset(id, old self) and @counts_as_removed(id) == (old self).counts_as_removed(id)
  }

  claim every frequency: Frequency {
    (now, was) = (@bytes(frequency), (old self).bytes(frequency))
    if grows and frequency == kind.frequency {
      @on_device(frequency) is none
        and was.is_prefix_of(now)
        and every at in was.size..now.size { now[at] == 0 }
    } else {
      now == was and @on_device(frequency) == (old self).on_device(frequency)
    }
  }

  edit row = @rows[Int(kind.frequency)]
  if room == row.room { return }
  row.enlarge(room)
  @buffers[Int(kind.frequency)].enlarge(row.buffer_size())
}

// ## Setting values

// Sets a parameter from tightly packed floats, such as 9 for a mat3 or 6 for an array of two vec3s.
// A material or object parameter is set for the first one.
pub fn Blocks.set(edit self, parameter: Parameter, values: [F32]) fails SetError {
  claim never panics
  claim if fails { identical(self, old self) }
  claim succeeds == (old self).accepts(parameter, :floats, 4 * values.size)
  claim if succeeds { @holds(parameter, values.map(value => value.bits())) }
  claim if succeeds { @differs_only_in(parameter, old self) }

  @write(0, parameter, :floats, values.size * word_size, at => values[at].bits())
}

// The same as `set`, for a parameter that holds ints.
pub fn Blocks.set_ints(edit self, parameter: Parameter, values: [i32]) fails SetError {
  claim never panics
  claim if fails { identical(self, old self) }
  claim succeeds == (old self).accepts(parameter, :ints, 4 * values.size)
  claim if succeeds { @holds(parameter, values.map(value => u32.wrap(value))) }
  claim if succeeds { @differs_only_in(parameter, old self) }

  @write(0, parameter, :ints, values.size * word_size, at => u32.wrap(values[at]))
}

// Sets a parameter of any kind from tightly packed little-endian words.
pub fn Blocks.set_bytes(edit self, parameter: Parameter, bytes: [u8]) fails SetError {
  claim never panics
  claim if fails { identical(self, old self) }
  claim succeeds == (old self).accepts(parameter, none, bytes.size)
  claim if succeeds { @holds(parameter, words_in(bytes)) }
  claim if succeeds { @differs_only_in(parameter, old self) }

  @write(0, parameter, none, bytes.size, at => bytes.load_le32(at * word_size))
}

// Sets a parameter of one material or object, as `set` does for the first.
pub fn Blocks.set_for(edit self, id: Id, parameter: Parameter, values: [F32])
    fails SetError | IdError {
  claim never panics
  claim if fails { identical(self, old self) }
  claim succeeds
    == ((old self).suits(id, parameter) and (old self).accepts(parameter, :floats, 4 * values.size))
  claim if succeeds {
    @holds_at(@offset_of(id), parameter, values.map(value => value.bits()))
  }

  claim if succeeds { @differs_only_at(@offset_of(id), parameter, old self) }

  base = @base_for(id, parameter)
  @write(base, parameter, :floats, values.size * word_size, at => values[at].bits())
}

// The same as `set_for`, for a parameter that holds ints.
pub fn Blocks.set_ints_for(edit self, id: Id, parameter: Parameter, values: [i32])
    fails SetError | IdError {
  claim never panics
  claim if fails { identical(self, old self) }
  claim succeeds
    == ((old self).suits(id, parameter) and (old self).accepts(parameter, :ints, 4 * values.size))
  claim if succeeds {
    @holds_at(@offset_of(id), parameter, values.map(value => u32.wrap(value)))
  }

  claim if succeeds { @differs_only_at(@offset_of(id), parameter, old self) }

  base = @base_for(id, parameter)
  @write(base, parameter, :ints, values.size * word_size, at => u32.wrap(values[at]))
}

// The same as `set_for`, from the words that `set_bytes` takes.
pub fn Blocks.set_bytes_for(edit self, id: Id, parameter: Parameter, bytes: [u8])
    fails SetError | IdError {
  claim never panics
  claim if fails { identical(self, old self) }
  claim succeeds
    == ((old self).suits(id, parameter) and (old self).accepts(parameter, none, bytes.size))
  claim if succeeds { @holds_at(@offset_of(id), parameter, words_in(bytes)) }
  claim if succeeds { @differs_only_at(@offset_of(id), parameter, old self) }

  base = @base_for(id, parameter)
  @write(base, parameter, none, bytes.size, at => bytes.load_le32(at * word_size))
}

// ## Drawing

// Calls `send` with each upload that a draw needs and its bytes, in order of buffer and offset. The
// first draw sends each buffer whole. If `send` fails, the draw stops, and the next one sends that
// buffer whole, since the device may have got any part of the upload.
pub fn Blocks.draw_with<E>(edit self, send: fn(Upload, [u8]) fails E) fails E {
  claim every frequency: Frequency { @bytes(frequency) == (old self).bytes(frequency) }

  // `draw_to` in proved/drawing.stet says what this means for a device.
  claim every frequency: Frequency {
    (buffer, before) = (@buffer(frequency), (old self).buffer(frequency))
    buffer.is_drawn_from(before)
      or (fails and (buffer.on_device() is none or identical(buffer, before)))
  }

  for done, frequency in Frequency.all {
    invariant every at, buffer in @buffers {
      before = (old @buffers)[at]
      buffer.has_values_of(before)
        and if at < done { buffer.is_drawn_from(before) } else { identical(buffer, before) }
    }

    prove Int(frequency) == done and identical(@buffers[done], (old @buffers)[done])
    @buffers[Int(frequency)].send_changes((offset, bytes) => {
      send(Upload { frequency, offset, size: bytes.size }, bytes)
    })

    // Without this step, the invariant's proof only just fits the prover's longest search.
    prove @buffers[done].is_drawn_from((old @buffers)[done])
  }
}

// Returns a draw's uploads as a list, for a device that takes them in a batch. Copy them from
// `bytes` before you next set, add or go back. They count as made, so if one fails, call
// `forget_device`.
pub inline fn Blocks.draw(edit self) -> List<Upload> {
  claim terminates
  claim never panics

  // Each buffer gets just the uploads that its changes need, and then counts as up to date.
  claim every upload in result { upload.offset + upload.size <= @bytes(upload.frequency).size }
  claim every frequency: Frequency { @bytes(frequency) == (old self).bytes(frequency) }
  claim every frequency: Frequency { @on_device(frequency) == some(@bytes(frequency)) }
  claim every frequency: Frequency {
    ranges = ranges_in(result, frequency)
    are_right_uploads(ranges, (old self).on_device(frequency), @bytes(frequency), @upload_cost())
  }

  // The prover only follows this closure through the three buffers if `draw` is inline.
  var uploads = List<Upload>()
  @draw_with((upload, _) => {
    // Each upload so far is inside its buffer.
    invariant every made in uploads {
      made.offset + made.size <= (old self).bytes(made.frequency).size
    }

    invariant every frequency: Frequency {
      @buffer(frequency).history
        == (old self).buffer(frequency).history + ranges_in(uploads, frequency)
    }

    uploads.push(upload)
  })

  uploads
}

// Makes the next draw upload everything, as is needed when the device has lost its memory, or
// something else has written to its buffers. So call it on switching to blocks that have drawn.
pub fn Blocks.forget_device(edit self) {
  claim never panics
  claim every frequency: Frequency {
    @on_device(frequency) is none and @bytes(frequency) == (old self).bytes(frequency)
  }

  for edit buffer in @buffers { buffer.forget_device() }
}

// ## Snapshots

// Returns blocks with the same room, ids and values, to go back to later or to draw on another
// device. Their first draw uploads everything. Random bytes keep the ids that they give apart from
// those of any related blocks.
pub fn Blocks.snapshot(self) -> Blocks uses Random.bytes {
  claim never panics
  claim identical(result.layout, @layout) and result.upload_cost() == @upload_cost()
  claim result.has_places_like(self)
  claim every frequency: Frequency {
    result.on_device(frequency) is none and result.bytes(frequency) == @bytes(frequency)
  }

  buffers = [@buffers[0].snapshot(), @buffers[1].snapshot(), @buffers[2].snapshot()]
  rows = [@rows[0].snapshot(), @rows[1].snapshot(), @rows[2].snapshot()]
  Blocks { layout: @layout, buffers, rows, author: Author.draw() }
}

// Takes a snapshot's frame values, materials and objects, and removes any others. The next draw
// sends only what differs from the device. A snapshot is refused if it has an id that the blocks
// count as removed. What the snapshot counts as removed is then counted here too.
pub fn Blocks.go_back(edit self, snapshot: Blocks) fails GoBackError {
  claim never panics
  claim succeeds == (old self).can_go_back_to(snapshot)
  claim if fails { identical(self, old self) }
  claim if succeeds {
    every frequency: Frequency {
      @room(frequency) == (old self).room(frequency)
        and @spacing(frequency) == (old self).spacing(frequency)
        and @in_use(frequency) == snapshot.in_use(frequency)
    }
  }

  // The blocks have just the snapshot's ids, and any other that they had is removed for good.
  claim if succeeds {
    every id: Id {
      @has(id) == snapshot.has(id) and @offset_of(id) == snapshot.offset_of(id)
    }
  }

  // They count as removed just those, and what they or the snapshot counted already.
  claim if succeeds {
    every id: Id {
      is_dropped = (old self).has(id) and not @has(id)
      @counts_as_removed(id)
        == (is_dropped or (old self).counts_as_removed(id) or snapshot.counts_as_removed(id))
    }
  }

  claim if succeeds {
    every frequency: Frequency { @has_gone_back(frequency, snapshot, old self) }
  }

  if not are_declared_alike(@layout, snapshot.layout) { fail :different_declarations }
  for frequency in Frequency.all { @check_row(frequency, snapshot) }

  for at in 0..3 {
    @rows[at].go_back(snapshot.rows[at])
    copy_places(edit @buffers[at], snapshot.buffers[at].bytes(), snapshot.rows[at])
  }
}
