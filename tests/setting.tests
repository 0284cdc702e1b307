// How values are converted and stored, and which are refused.
import shaderblocks { Blocks, Layout, NoSuchItems, SetError, Shape }
import ./helpers { drawn, floats_in, handle, small_blocks }

test "a matrix's columns and an array's items are padded with zeros" {
  var layout = Layout.new()
  normals = layout.add("normals", :object, :mat3)
  corners = layout.add_array("corners", :material, :vec2, 2)
  var blocks = Blocks.new(layout, 64)
  blocks.set(normals, [1, 2, 3, 4, 5, 6, 7, 8, 9])
  blocks.set(corners, [1, 2, 3, 4])
  expect floats_in(blocks.bytes(:object)) == [1, 2, 3, 0, 4, 5, 6, 0, 7, 8, 9, 0]
  expect floats_in(blocks.bytes(:material)) == [1, 2, 0, 0, 3, 4, 0, 0]
}

test "a vec3 leaves alone the float that shares its register" {
  var layout = Layout.new()
  tint = layout.add("tint", :material, :vec3)
  gloss = layout.add("gloss", :material, :float)
  var blocks = Blocks.new(layout, 64)
  blocks.set(gloss, [4])
  blocks.set(tint, [1, 2, 3])
  expect floats_in(blocks.bytes(:material)) == [1, 2, 3, 4]
}

test "a field can be set in every record at once" {
  var layout = Layout.new()
  lights = layout.add_records("lights", :frame, [("radius", :float), ("color", :vec3)], 2)
  var blocks = Blocks.new(layout, 64)
  blocks.set(lights, [1, 2, 3, 4, 5, 6, 7, 8])
  blocks.set(try layout.find("lights.radius"), [10, 50])
  expect floats_in(blocks.bytes(:frame)) == [10, 0, 0, 0, 2, 3, 4, 0, 50, 0, 0, 0, 6, 7, 8, 0]
}

test "ints are little-endian, and bytes can set a record that mixes numbers" {
  var layout = Layout.new()
  lights = layout.add_records("lights", :frame, [("kind", :int), ("cone", :vec2)], 1)
  var blocks = Blocks.new(layout, 64)
  blocks.set_bytes(lights, [1, 2, 3, 4, 5, 6, 7, 8, 9, 10, 11, 12])
  blocks.set_ints(try layout.find("lights.kind"), [-2])
  expect blocks.bytes(:frame) == [254, 255, 255, 255, 0, 0, 0, 0, 5, 6, 7, 8, 9, 10, 11, 12]
  expect blocks.set(lights, [1, 2, 3]) fails :wrong_numbers("lights", :mixed)
}

test "a value of the wrong size or kind is refused" {
  var layout = Layout.new()
  tint = layout.add("tint", :material, :vec3)
  mode = layout.add("mode", :material, :int)
  var blocks = Blocks.new(layout, 64)
  expect blocks.set(tint, [1, 2, 3, 4]) fails :wrong_size("tint", 12, 16)
  expect blocks.set(tint, []) fails :wrong_size("tint", 12, 0)
  expect blocks.set_bytes(mode, [1, 2, 3, 4, 5]) fails :wrong_size("mode", 4, 5)
  expect blocks.set_ints(tint, [1, 2, 3]) fails :wrong_numbers("tint", :floats)
  expect blocks.set(mode, [1]) fails :wrong_numbers("mode", :ints)
}

test "a record that mixes numbers refuses ints too" {
  var layout = Layout.new()
  lights = layout.add_records("lights", :frame, [("radius", :float), ("kind", :int)], 1)
  var blocks = Blocks.new(layout, 64)
  expect blocks.set_ints(lights, [1, 2]) fails :wrong_numbers("lights", :mixed)
}

// Quiet and signaling, with either sign. The last is also the int -1.
const nans: [u32; 5] = [0x7fc0_0000, 0x7fc0_1234, 0x7f80_0001, 0xffc0_0000, 0xffff_ffff]

test "set_bytes keeps a NaN's bits, so a change from one NaN to another is uploaded" {
  (before, after) = (each(nans), each(nans))
  var layout = Layout.new()
  value = layout.add("value", :frame, each(Shape.float, :int))
  var blocks = Blocks.new(layout, 64)
  blocks.set_bytes(value, before.le_bytes())
  _ = blocks.draw()
  blocks.set_bytes(value, after.le_bytes())
  expect blocks.bytes(:frame).le32(0) == after
  expect drawn(edit blocks) == if before == after { [] } else { [(:frame, 0, 4)] }
}

test "set stores every NaN as the same bits" {
  var layout = Layout.new()
  time = layout.add("time", :frame, :float)
  var blocks = Blocks.new(layout, 64)
  blocks.set(time, [F32.nan()])
  _ = blocks.draw()

  // A NaN that arithmetic makes has its sign set on some processors.
  made = each(nans.map(bits => F32.from_bits(bits)) + [-F32.nan(), F32.infinity() * 0])
  blocks.set(time, [made])
  expect blocks.bytes(:frame).le32(0) == 0x7fc0_0000
  expect drawn(edit blocks) == []
}

test "a color that's packed into a float is kept by set_bytes, and not by set if it's a NaN" {
  var blocks = small_blocks()
  blue: [u8; 4] = [0, 0, 255, 255]
  blocks.set_bytes(handle("time"), blue)
  expect drawn(edit blocks) == [(:frame, 0, 4)] and blocks.bytes(:frame)[..4] == blue
  blocks.set(handle("time"), floats_in(blue))
  expect drawn(edit blocks) == [(:frame, 0, 4)] and blocks.bytes(:frame)[..4] == [0, 0, 192, 127]
}

test "set_ints keeps an int whose bits would be a NaN" {
  bits = each(nans)
  var layout = Layout.new()
  mode = layout.add("mode", :frame, :int)
  var blocks = Blocks.new(layout, 64)
  blocks.set_ints(mode, [i32.wrap(bits)])
  expect blocks.bytes(:frame).le32(0) == bits
}

test "some items of an array, or one field of one record, can be set by themselves" {
  var layout = Layout.new()
  lights = layout.add_records("lights", :frame, [("color", :vec3), ("radius", :float)], 4)
  radii = try layout.find("lights.radius")
  var blocks = Blocks.new(layout, 0)
  _ = blocks.draw()
  blocks.set(lights.items(1, 2), [1, 2, 3, 4, 5, 6, 7, 8])
  expect drawn(edit blocks) == [(:frame, 16, 32)]
  blocks.set(radii.items(1, 3).item(2), [9])
  expect drawn(edit blocks) == [(:frame, 60, 4)]
  expect floats_in(blocks.bytes(:frame)) == [0, 0, 0, 0, 1, 2, 3, 4, 5, 6, 7, 8, 0, 0, 0, 9]
}

test "items outside an array are refused" {
  var layout = Layout.new()
  bones = layout.add_array("bones", :object, :mat4, 4)
  expect bones.item(each(-1, 4, Int.max_value(), Int.min_value())) fails NoSuchItems { .. }
  expect bones.items(2, 3) fails NoSuchItems { first: 2, count: 3, available: 4 }
  expect bones.items(4, 0) succeeds
}

test "each refusal of a value or of some items says what was wrong" {
  expect "{SetError.wrong_size("tint", 12, 16)}" == "tint takes 12 packed bytes, but got 16"
  expect "{SetError.wrong_numbers("mode", :ints)}" == "mode holds ints"
  expect "{SetError.wrong_numbers("tint", :floats)}" == "tint holds floats"
  expect "{SetError.wrong_numbers("sun", :mixed)}"
    == "sun holds floats and ints, so set its fields or its bytes"
  expect "{SetError.unknown_parameter}"
    == "the parameter isn't in the layout that these blocks were made from"
  expect "{NoSuchItems { first: 2, count: 3, available: 4 }}"
    == "can't take 3 from item 2 of an array of 4"
}
