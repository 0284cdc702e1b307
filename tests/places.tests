// Materials and objects that each have their own place on the device.
import random
import shaderblocks { Blocks, Frequency, Full, Id, IdError, Kind, Layout, RoomError }
import ./helpers {
  drawn, expect_unknown, glossy_shader, handle, ones, ones_at, small_blocks, twos, with_scene,
}

fn buffer_sizes(blocks: Blocks) -> List<Int> {
  Frequency.all.map(frequency => Int(blocks.buffer_size(frequency)))
}

test "places are spaced by the alignment, and the first draw uploads each buffer whole" {
  var blocks = Blocks.with_room(glossy_shader(), 64, materials: 3, objects: 4, alignment: 256)
  expect buffer_sizes(blocks) == [64, 768, 1024]
  expect Frequency.all.map(frequency => blocks.room(frequency)) == [1, 3, 4]
  expect drawn(edit blocks) == [(:frame, 0, 64), (:material, 0, 768), (:object, 0, 1024)]
}

test "blocks that are made without a room have one place in each buffer" {
  blocks = Blocks.new(glossy_shader(), 64)
  expect buffer_sizes(blocks) == [64, 32, 64]
  expect Frequency.all.all(frequency => blocks.room(frequency) == 1)
}

test "an alignment has to be a power of two that's at least 16" {
  alignment = each(8, 48, 1, 0, -16, 17, Int.min_value(), Int.max_value())
  expect Blocks.with_room(glossy_shader(), 64, 3, 4, alignment) fails :bad_alignment(alignment)
}

test "a room has to be at least 1" {
  room = each(0, -1, Int.min_value())
  expect Blocks.with_room(glossy_shader(), 64, 3, room, 16) fails :too_small(room, 1)
  expect Blocks.with_room(glossy_shader(), 64, room, 4, 16) fails :too_small(room, 1)
}

test "a buffer that's too large to address is refused" {
  room = each((1 << 43) + 1, 1 << 56, 1 << 59, Int.max_value())
  expect Blocks.with_room(glossy_shader(), 64, room, 1, 16) fails :too_large(room)
  expect Blocks.with_room(glossy_shader(), 64, 1, room, 16) fails :too_large(room)
  expect Blocks.with_room(glossy_shader(), 64, 1, 1, 1 << 62) fails :too_large(1)
}

test "places of no bytes can have any room and alignment" {
  room = each(1, 1 << 56, Int.max_value())
  var blocks = Blocks.with_room(Layout.new(), 64, room, room, each(16, 1 << 62))
  expect buffer_sizes(blocks) == [0, 0, 0] and blocks.room(:object) == room
  expect drawn(edit blocks) == []
}

test "each refusal of a room says what was wrong" {
  expect "{RoomError.bad_alignment(48)}"
    == "the alignment 48 isn't a power of two that's at least 16"
  expect "{RoomError.too_small(0, 1)}" == "the room has to be at least 1, but is 0"
  expect "{RoomError.too_large(9)}"
    == "room for 9 would make a buffer larger than memory can address"
}

test "each object that's added takes the next place, until they're all in use" {
  var blocks = Blocks.with_room(glossy_shader(), 64, materials: 3, objects: 4, alignment: 256)
  expect Frequency.all.all(frequency => blocks.in_use(frequency) == 1)
  expect blocks.offset(blocks.first(each(Kind.all))) == 0
  objects = List.filled_by(3, _ => blocks.add(:object))
  expect objects.map(id => Int(blocks.offset(id))) == [256, 512, 768]
  expect blocks.add(:object) fails Full { kind: :object, room: 4 }
  expect Frequency.all.map(frequency => Int(blocks.in_use(frequency))) == [1, 1, 4]
  expect drawn(edit blocks) == [(:frame, 0, 64), (:material, 0, 768), (:object, 0, 1024)]
}

test "blocks that are made without a room are full" {
  var blocks = Blocks.new(glossy_shader(), 64)
  kind = each(Kind.all)
  expect blocks.add(kind) fails Full { kind, room: 1 }
}

test "an id can be a key" {
  var blocks = Blocks.with_room(glossy_shader(), 64, materials: 2, objects: 2, alignment: 16)
  ids = [blocks.first(:object), blocks.first(:object), blocks.add(:object), blocks.add(:material)]
  expect Set<Id>.of(ids).size == 3
}

test "an id for a place that other blocks have is refused" {
  var other = Blocks.with_room(glossy_shader(), 64, materials: 1, objects: 2, alignment: 16)
  expect Blocks.new(glossy_shader(), 64).offset(other.add(:object)) fails :unknown_id
}

test "each refusal of an id says what was wrong" {
  expect "{Full { kind: :object, room: 4 }}" == "all 4 object places are in use"
  expect "{IdError.unknown_id}" == "the id isn't that of a material or object in these blocks"
  expect "{IdError.is_first(:material)}" == "the first material can't be removed"
  expect "{IdError.wrong_frequency("tint", :material, :object)}"
    == "tint is set for each material, not for each object"
}

test "changes to neighboring objects are joined like any others" {
  upload_cost: Size = each(64, 65)
  var (blocks, scene) = with_scene(upload_cost)
  model = handle("model")
  expect drawn(edit blocks) == []
  for id in [scene.a, scene.b] { blocks.set_for(id, model, ones) }
  expect drawn(edit blocks) == [(:object, 64, 128)]

  for id in [scene.a, scene.c] { blocks.set_for(id, model, twos) }
  expect drawn(edit blocks)
    == if upload_cost == 65 {
      [(:object, 64, 192)]
    } else {
      [(:object, 64, 64), (:object, 192, 64)]
    }

  blocks.set_for(scene.a, model, ones)
  blocks.set_for(scene.a, model, twos)
  expect drawn(edit blocks) == []
}

test "the padding between places is a gap, and a set with no id is for the first material" {
  alignment = each(16, 256)
  var (blocks, scene) = with_scene(alignment: alignment)
  gloss = handle("gloss")
  expect [scene.m, scene.n].map(id => Int(blocks.offset(id)))
    == if alignment == 16 { [32, 64] } else { [256, 512] }

  for id in [scene.m, scene.n] { blocks.set_for(id, gloss, [1]) }
  expect drawn(edit blocks)
    == if alignment == 16 {
      [(:material, 48, 36)]
    } else {
      [(:material, 272, 4), (:material, 528, 4)]
    }

  blocks.set(gloss, [1])
  expect drawn(edit blocks) == [(:material, 16, 4)]
  blocks.set_for(blocks.first(:material), gloss, [1])
  expect drawn(edit blocks) == []
}

test "a parameter of another frequency, or a value that doesn't suit it, is refused" {
  var (blocks, scene) = with_scene()
  (camera, tint, model) = (handle("camera"), handle("tint"), handle("model"))
  expect blocks.set_for(scene.a, tint, ones[..4]) fails :wrong_frequency("tint", :material, :object)
  expect blocks.set_for(scene.a, camera, ones) fails :wrong_frequency("camera", :frame, :object)
  expect blocks.set_for(scene.m, model, ones) fails :wrong_frequency("model", :object, :material)
  expect blocks.set_ints_for(scene.m, model, [1]) fails :wrong_frequency(_, _, _)
  expect blocks.set_bytes_for(scene.m, model, [1; 64]) fails :wrong_frequency(_, _, _)
  expect blocks.set_for(scene.a, model, ones[..15]) fails :wrong_size("model", 64, 60)
  expect blocks.set_ints_for(scene.a, model, [1; 16]) fails :wrong_numbers("model", :floats)

  var other = Layout.new()
  stranger = other.add("glow", each(Frequency.all), :float)
  expect blocks.set_for(scene.a, stranger, [1]) fails :unknown_parameter
  expect drawn(edit blocks) == [] and blocks.in_use(:object) == 4
}

test "a set is checked for its id, handle, frequency, kind of numbers and size, in that order" {
  var blocks = small_blocks(), other = Layout.new()
  (a, b) = (blocks.add(:object), blocks.add(:object))
  blocks.remove(a)
  glow = other.add("glow", :material, :float)
  expect blocks.set_ints_for(a, glow, [1, 2]) fails :unknown_id
  expect blocks.set_ints_for(b, glow, [1, 2]) fails :unknown_parameter
  expect blocks.set_ints_for(b, handle("tint"), [1, 2]) fails :wrong_frequency(_, _, _)
  expect blocks.set_ints_for(b, handle("x"), [1, 2]) fails :wrong_numbers("x", :floats)
  expect blocks.set_for(b, handle("x"), [1, 2]) fails :wrong_size("x", 4, 8)
  expect drawn(edit blocks) == []
}

test "each setter takes an id with a field, some items or an empty array" {
  var layout = Layout.new()
  decals = layout.add_records("decals", :object, [("kind", :int), ("size", :float)], 2)
  bones = layout.add_array("bones", :object, :mat4, 0)
  var blocks = Blocks.with_room(layout, 0, materials: 1, objects: 2, alignment: 64)
  id = blocks.add(:object)
  blocks.set_bytes_for(id, decals.item(0), [1, 0, 0, 0, 2, 0, 0, 0])
  blocks.set_ints_for(id, (try layout.find("decals.kind")).item(1), [3])
  blocks.set_for(id, (try layout.find("decals.size")).item(1), [F32.from_bits(4)])
  blocks.set_for(id, bones, [])
  expect blocks.set_for(blocks.first(:material), bones, []) fails :wrong_frequency(_, _, _)
  expect blocks.bytes(:object)[64..96].load_le32s(word => word) == [1, 2, 0, 0, 3, 4, 0, 0]
  expect blocks.bytes(:object).count(byte => byte != 0) == 4
}

fn translation(x: F32) -> [F32; 16] { [1, 0, 0, 0, 0, 1, 0, 0, 0, 0, 1, 0, x, 0, 0, 1] }

test "a still scene costs one upload of 4 bytes when the camera moves, in any order" {
  var blocks = Blocks.with_room(glossy_shader(), 64, materials: 20, objects: 500, alignment: 16)
  materials = [blocks.first(:material)] + List.filled_by(19, _ => blocks.add(:material))
  objects = [blocks.first(:object)] + List.filled_by(499, _ => blocks.add(:object))
  (tint, gloss, model) = (handle("tint"), handle("gloss"), handle("model"))
  var order = List.filled_by(500, at => at), rng = random.new(1)
  for frame in 1..=4 {
    var uploads = List<(Frequency, Int, Int)>()
    blocks.set(handle("camera"), translation(F32(frame)))
    for at in order {
      material = at % 20
      blocks.set_for(objects[at], model, translation(F32(at)))
      blocks.set_for(materials[material], tint, [F32(material), 0, 0, 1])
      blocks.set_for(materials[material], gloss, [F32(material)])
      uploads += drawn(edit blocks)
    }

    if frame > 1 { expect uploads == [(:frame, 48, 4)] }
    rng.shuffle(edit order)
  }
}

test "a new object takes the lowest free place and starts as zeros, and the old id stays unknown" {
  var (blocks, scene) = with_scene()
  blocks.set_for(scene.a, handle("model"), ones)
  _ = blocks.draw()
  blocks.remove(scene.a)
  blocks.remove(scene.c)
  expect_unknown(edit blocks, scene.a)
  expect drawn(edit blocks) == [] and blocks.in_use(:object) == 2

  d = blocks.add(:object)
  expect blocks.offset(d) == 64 and d != scene.a
  expect_unknown(edit blocks, scene.a)
  if each(true, false) {
    blocks.set_for(d, handle("model"), ones)
    expect drawn(edit blocks) == []
  } else {
    expect drawn(edit blocks) == [(:object, 64, 64)]
    expect blocks.bytes(:object).all(byte => byte == 0)
  }

  expect blocks.offset(blocks.add(:object)) == 192
}

test "the first material and object can't be removed" {
  var (blocks, _) = with_scene()
  kind = each(Kind.all)
  expect blocks.remove(blocks.first(kind)) fails :is_first(kind)
  expect drawn(edit blocks) == [] and blocks.in_use(:material) == 3 and blocks.in_use(:object) == 4
}

test "a value that was set just before its object is removed is still uploaded" {
  var (blocks, scene) = with_scene()
  blocks.set_for(scene.b, handle("model"), ones)
  blocks.remove(scene.b)
  expect drawn(edit blocks) == [(:object, 128, 64)]
}

test "places of no bytes can be added, removed and filled" {
  var blocks = Blocks.with_room(Layout.new(), 64, materials: 2, objects: 1 << 60, alignment: 16)
  kind = each(Kind.all)
  removed = blocks.add(kind)
  blocks.remove(removed)
  expect blocks.offset(blocks.add(kind)) == 0
  expect blocks.offset(removed) fails :unknown_id
  expect (blocks.add(kind) succeeds) == (kind == :object)
}

test "an enlarged buffer keeps its ids and values, and is sent whole" {
  var (blocks, scene) = with_scene()
  blocks.set_for(scene.a, handle("model"), ones)
  _ = blocks.draw()
  blocks.enlarge(:object, 8)
  blocks.set_for(scene.m, handle("gloss"), [1])
  expect drawn(edit blocks) == [(:material, 48, 4), (:object, 0, 512)]
  expect blocks.bytes(:object) == ones_at(64, 512) and blocks.offset(scene.a) == 64
  expect blocks.offset(blocks.add(:object)) == 256

  blocks.enlarge(:object, 8)
  expect blocks.enlarge(:object, 7) fails :too_small(7, 8)
  too_many = each((1 << 42) + 1, 1 << 56, Int.max_value())
  expect blocks.enlarge(:object, too_many) fails :too_large(too_many)
  expect drawn(edit blocks) == [] and blocks.room(:object) == 8
}

test "blocks that are made without a room can be enlarged, with changes still to draw" {
  var blocks = Blocks.new(glossy_shader(), 64)
  _ = blocks.draw()
  blocks.set(handle("gloss"), [1])
  blocks.enlarge(:material, 2)
  added = blocks.add(:material)
  expect drawn(edit blocks) == [(:material, 0, 64)]

  blocks.set(handle("gloss"), [1])
  blocks.set_for(added, handle("gloss"), [1])
  expect drawn(edit blocks) == [(:material, 48, 4)]
}

test "a room whose places have no bytes can be enlarged to any size" {
  var blocks = Blocks.new(Layout.new(), 64)
  kind = each(Kind.all)
  blocks.enlarge(kind, Int.max_value())
  expect blocks.offset(blocks.add(kind)) == 0 and drawn(edit blocks) == []
}
