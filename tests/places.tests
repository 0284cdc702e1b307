// Materials and objects that each have their own place on the device.
import shaderblocks { Blocks, Frequency, Full, Id, IdError, Kind, Layout, RoomError }

// Its blocks have 64, 32 and 64 bytes.
fn shader() -> Layout {
  var layout = Layout.new()
  _ = layout.add("camera", :frame, :mat4)
  _ = layout.add("tint", :material, :vec4)
  _ = layout.add("gloss", :material, :float)
  _ = layout.add("model", :object, :mat4)
  layout
}

// Draws, and returns each upload's buffer, offset and size.
fn drawn(edit blocks: Blocks) -> List<(Frequency, Int, Int)> {
  blocks.draw().map(upload => (upload.frequency, Int(upload.offset), Int(upload.size)))
}

fn buffer_sizes(blocks: Blocks) -> List<Int> {
  Frequency.all.map(frequency => Int(blocks.buffer_size(frequency)))
}

test "places are spaced by the alignment, and the first draw uploads each buffer whole" {
  var blocks = Blocks.with_room(shader(), 64, materials: 3, objects: 4, alignment: 256)
  expect buffer_sizes(blocks) == [64, 768, 1024]
  expect Frequency.all.map(frequency => blocks.room(frequency)) == [1, 3, 4]
  expect drawn(edit blocks) == [(:frame, 0, 64), (:material, 0, 768), (:object, 0, 1024)]
}

test "blocks that are made without a room have one place in each buffer" {
  blocks = Blocks.new(shader(), 64)
  expect buffer_sizes(blocks) == [64, 32, 64]
  expect Frequency.all.all(frequency => blocks.room(frequency) == 1)
}

test "an alignment has to be a power of two that's at least 16" {
  alignment = each(8, 48, 1, 0, -16, 17, Int.min_value(), Int.max_value())
  expect Blocks.with_room(shader(), 64, 3, 4, alignment) fails :bad_alignment(alignment)
}

test "a room has to be at least 1" {
  room = each(0, -1, Int.min_value())
  expect Blocks.with_room(shader(), 64, 3, room, 16) fails :too_small(room, 1)
  expect Blocks.with_room(shader(), 64, room, 4, 16) fails :too_small(room, 1)
}

test "a buffer that's too large to address is refused" {
  room = each((1 << 43) + 1, 1 << 56, 1 << 59, Int.max_value())
  expect Blocks.with_room(shader(), 64, room, 1, 16) fails :too_large(room)
  expect Blocks.with_room(shader(), 64, 1, room, 16) fails :too_large(room)
  expect Blocks.with_room(shader(), 64, 1, 1, 1 << 62) fails :too_large(1)
}

test "places of no bytes can have any room and alignment" {
  room = each(1, 1 << 56, Int.max_value())
  var blocks = Blocks.with_room(Layout.new(), 64, room, room, each(16, 1 << 62))
  expect buffer_sizes(blocks) == [0, 0, 0] and blocks.room(:object) == room
  expect drawn(edit blocks) == []
}

test "each refusal of a room says what was wrong" {
  expect "{RoomError.bad_alignment(48)}"
    == "the alignment 48 isn't a power of two that's at least 16"
  expect "{RoomError.too_small(0, 1)}" == "the room has to be at least 1, but is 0"
  expect "{RoomError.too_large(9)}"
    == "room for 9 would make a buffer larger than memory can address"
}

test "each object that's added takes the next place, until they're all in use" {
  var blocks = Blocks.with_room(shader(), 64, materials: 3, objects: 4, alignment: 256)
  expect Frequency.all.all(frequency => blocks.in_use(frequency) == 1)
  expect blocks.offset(blocks.first(each(Kind.all))) == 0
  objects = List.filled_by(3, _ => blocks.add(:object))
  expect objects.map(id => Int(blocks.offset(id))) == [256, 512, 768]
  expect blocks.add(:object) fails Full { kind: :object, room: 4 }
  expect Frequency.all.map(frequency => Int(blocks.in_use(frequency))) == [1, 1, 4]
  expect drawn(edit blocks) == [(:frame, 0, 64), (:material, 0, 768), (:object, 0, 1024)]
}

test "blocks that are made without a room are full" {
  var blocks = Blocks.new(shader(), 64)
  kind = each(Kind.all)
  expect blocks.add(kind) fails Full { kind, room: 1 }
}

test "an id can be a key" {
  var blocks = Blocks.with_room(shader(), 64, materials: 2, objects: 2, alignment: 16)
  ids = [blocks.first(:object), blocks.first(:object), blocks.add(:object), blocks.add(:material)]
  expect Set<Id>.of(ids).size == 3
}

test "an id for a place that other blocks have is refused" {
  var other = Blocks.with_room(shader(), 64, materials: 1, objects: 2, alignment: 16)
  expect Blocks.new(shader(), 64).offset(other.add(:object)) fails :unknown_id
}

test "each refusal of an id says what was wrong" {
  expect "{Full { kind: :object, room: 4 }}" == "all 4 object places are in use"
  expect "{IdError.unknown_id}" == "the id isn't that of a material or object in these blocks"
}
