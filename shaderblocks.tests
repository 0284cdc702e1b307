import ./tests/helpers { DeviceBusy, drawn, drawn_blocks, floats_in }

test "a matrix's columns and an array's items are padded with zeros" {
  var layout = Layout.new()
  normals = layout.add("normals", :object, :mat3)
  corners = layout.add_array("corners", :material, :vec2, 2)
  var blocks = Blocks.new(layout, 64)
  blocks.set(normals, [1, 2, 3, 4, 5, 6, 7, 8, 9])
  blocks.set(corners, [1, 2, 3, 4])
  expect floats_in(blocks.bytes(:object)) == [1, 2, 3, 0, 4, 5, 6, 0, 7, 8, 9, 0]
  expect floats_in(blocks.bytes(:material)) == [1, 2, 0, 0, 3, 4, 0, 0]
}

test "a vec3 leaves alone the float that shares its register" {
  var layout = Layout.new()
  tint = layout.add("tint", :material, :vec3)
  gloss = layout.add("gloss", :material, :float)
  var blocks = Blocks.new(layout, 64)
  blocks.set(gloss, [4])
  blocks.set(tint, [1, 2, 3])
  expect floats_in(blocks.bytes(:material)) == [1, 2, 3, 4]
}

test "a field can be set in every record at once" {
  var layout = Layout.new()
  lights = layout.add_records("lights", :frame, [("radius", :float), ("color", :vec3)], 2)
  var blocks = Blocks.new(layout, 64)
  blocks.set(lights, [1, 2, 3, 4, 5, 6, 7, 8])
  blocks.set(try layout.find("lights.radius"), [10, 50])
  expect floats_in(blocks.bytes(:frame)) == [10, 0, 0, 0, 2, 3, 4, 0, 50, 0, 0, 0, 6, 7, 8, 0]
}

test "ints are little-endian, and bytes can set a record that mixes numbers" {
  var layout = Layout.new()
  lights = layout.add_records("lights", :frame, [("kind", :int), ("cone", :vec2)], 1)
  var blocks = Blocks.new(layout, 64)
  blocks.set_bytes(lights, [1, 2, 3, 4, 5, 6, 7, 8, 9, 10, 11, 12])
  blocks.set_ints(try layout.find("lights.kind"), [-2])
  expect blocks.bytes(:frame) == [254, 255, 255, 255, 0, 0, 0, 0, 5, 6, 7, 8, 9, 10, 11, 12]
  expect blocks.set(lights, [1, 2, 3]) fails :wrong_numbers("lights", :mixed)
}

test "a value of the wrong size or kind is refused" {
  var layout = Layout.new()
  tint = layout.add("tint", :material, :vec3)
  mode = layout.add("mode", :material, :int)
  var blocks = Blocks.new(layout, 64)
  expect blocks.set(tint, [1, 2, 3, 4]) fails :wrong_size("tint", 12, 16)
  expect blocks.set(tint, []) fails :wrong_size("tint", 12, 0)
  expect blocks.set_bytes(mode, [1, 2, 3, 4, 5]) fails :wrong_size("mode", 4, 5)
  expect blocks.set_ints(tint, [1, 2, 3]) fails :wrong_numbers("tint", :floats)
  expect blocks.set(mode, [1]) fails :wrong_numbers("mode", :ints)
}

test "a record that mixes numbers refuses ints too" {
  var layout = Layout.new()
  lights = layout.add_records("lights", :frame, [("radius", :float), ("kind", :int)], 1)
  var blocks = Blocks.new(layout, 64)
  expect blocks.set_ints(lights, [1, 2]) fails :wrong_numbers("lights", :mixed)
}

test "an empty array takes an empty value" {
  var layout = Layout.new()
  bones = layout.add_array("bones", :object, :mat4, 0)
  var blocks = Blocks.new(layout, 64)
  expect blocks.set(bones, []) succeeds
}

test "the first draw uploads every block that has parameters, and so does one after a lost device" {
  var layout = Layout.new()
  _ = layout.add("model", :object, :mat4)
  _ = layout.add("time", :frame, :float)
  var blocks = Blocks.new(layout, 64)
  expect drawn(edit blocks) == [(:frame, 0, 16), (:object, 0, 64)]
  expect drawn(edit blocks) == []
  blocks.forget_device()
  expect drawn(edit blocks) == [(:frame, 0, 16), (:object, 0, 64)]
}

test "setting a parameter to its existing value causes no upload" {
  var layout = Layout.new()
  tint = layout.add("tint", :material, :vec3)
  var blocks = Blocks.new(layout, 64)
  value = [each(0.0, 0.5, F32.nan(), F32.infinity()), F32(1), F32(2)]
  blocks.set(tint, value)
  _ = blocks.draw()
  blocks.set(tint, value)
  expect drawn(edit blocks) == []
  blocks.set(tint, [7, 8, 9])
  blocks.set(tint, value)
  expect drawn(edit blocks) == []
}

test "a change from 0 to -0 is uploaded, since a shader can tell them apart" {
  var layout = Layout.new()
  time = layout.add("time", :frame, :float)
  var blocks = Blocks.new(layout, 64)
  _ = blocks.draw()
  blocks.set(time, [-0.0])
  expect drawn(edit blocks) == [(:frame, 0, 4)]
}

// Quiet and signaling, with either sign. The last is also the int -1.
const nans: [u32; 5] = [0x7fc0_0000, 0x7fc0_1234, 0x7f80_0001, 0xffc0_0000, 0xffff_ffff]

test "set_bytes keeps a NaN's bits, so a change from one NaN to another is uploaded" {
  (before, after) = (each(nans), each(nans))
  var layout = Layout.new()
  value = layout.add("value", :frame, each(Shape.float, :int))
  var blocks = Blocks.new(layout, 64)
  blocks.set_bytes(value, before.le_bytes())
  _ = blocks.draw()
  blocks.set_bytes(value, after.le_bytes())
  expect blocks.bytes(:frame).le32(0) == after
  expect drawn(edit blocks) == if before == after { [] } else { [(:frame, 0, 4)] }
}

test "set stores every NaN as the same bits" {
  var layout = Layout.new()
  time = layout.add("time", :frame, :float)
  var blocks = Blocks.new(layout, 64)
  blocks.set(time, [F32.nan()])
  _ = blocks.draw()

  // A NaN that arithmetic makes has its sign set on some processors.
  made = each(nans.map(bits => F32.from_bits(bits)) + [-F32.nan(), F32.infinity() * 0])
  blocks.set(time, [made])
  expect blocks.bytes(:frame).le32(0) == 0x7fc0_0000
  expect drawn(edit blocks) == []
}

test "set_ints keeps an int whose bits would be a NaN" {
  bits = each(nans)
  var layout = Layout.new()
  mode = layout.add("mode", :frame, :int)
  var blocks = Blocks.new(layout, 64)
  blocks.set_ints(mode, [i32.wrap(bits)])
  expect blocks.bytes(:frame).le32(0) == bits
}

test "changes are joined across a cheap gap, but never across blocks" {
  var layout = Layout.new()
  time = layout.add("time", :frame, :float)
  _ = layout.add("camera", :frame, :mat4)
  fog = layout.add("fog", :frame, :float)
  gloss = layout.add("gloss", :material, :float)
  upload_cost: Size = each(76, 77)
  var blocks = Blocks.new(layout, upload_cost)
  _ = blocks.draw()
  for parameter in [gloss, fog, time] { blocks.set(parameter, [1]) }
  expect drawn(edit blocks)
    == if upload_cost == 77 {
      [(:frame, 0, 84), (:material, 0, 4)]
    } else {
      [(:frame, 0, 4), (:frame, 80, 4), (:material, 0, 4)]
    }
}

test "a wide gap is weighed to the byte, in every block" {
  frequency = each(Frequency.all)
  gap: Size = each(256, 4096, 65_536, 1 << 20)
  upload_cost: Size = each(Int(gap), gap + 1, 1 << 32, 1 << 56)
  var layout = Layout.new()
  first = layout.add("first", frequency, :vec4)
  _ = layout.add_array("between", frequency, :vec4, gap / 16)
  last = layout.add("last", frequency, :float)
  var blocks = Blocks.new(layout, upload_cost)
  _ = blocks.draw()
  blocks.set(first, [1, 1, 1, 1])
  blocks.set(last, [1])
  expect drawn(edit blocks)
    == if upload_cost == gap {
      [(frequency, 0, 16), (frequency, 16 + gap, 4)]
    } else {
      [(frequency, 0, 20 + gap)]
    }
}

test "a draw that fails loses no change" {
  var layout = Layout.new()
  parameters = Frequency.all.map(frequency => layout.add(frequency.name, frequency, :float))
  var blocks = Blocks.new(layout, 64)
  _ = blocks.draw()
  for parameter in parameters { blocks.set(parameter, [1]) }
  expect blocks.draw_with((upload, _) => if upload.frequency == :material {
    fail DeviceBusy {}
  }) fails DeviceBusy {}

  expect drawn(edit blocks) == [(:material, 0, 16), (:object, 0, 4)]
}

test "a block is sent whole after any of its uploads fails, even the last or a whole one" {
  var layout = Layout.new()
  weights = layout.add_array("weights", :frame, :float, 3)
  var blocks = Blocks.new(layout, 0)
  _ = blocks.draw()
  blocks.set(weights, [1, 2, 3])
  offset = each(0, 16, 32)
  expect blocks.draw_with((upload, _) => if upload.offset == offset {
    fail DeviceBusy {}
  }) fails DeviceBusy {}

  expect blocks.draw_with((_, _) => fail DeviceBusy {}) fails DeviceBusy {}
  expect drawn(edit blocks) == [(:frame, 0, 48)]
  expect drawn(edit blocks) == []
}

// Draws on a device that has only one block.
fn Blocks.draw_on(edit self, edit device: [u8]) {
  @draw_with((upload, bytes) => device[upload.offset..upload.offset + upload.size].copy_from(bytes))
}

test "the device matches after blocks that were saved are put back" {
  var layout = Layout.new()
  tint = layout.add("tint", :material, :vec3)
  var blocks = Blocks.new(layout, 64), saved = List<Blocks>(), device = List.filled(16, u8(0xcd))
  blocks.set(tint, [1, 2, 3])
  blocks.draw_on(edit device)

  saved.push(blocks.snapshot())
  blocks.set(tint, [7, 8, 9])
  blocks.draw_on(edit device)

  blocks = try saved.pop()
  blocks.draw_on(edit device)
  expect floats_in(blocks.bytes(:material)) == [1, 2, 3, 0]
  expect device == blocks.bytes(:material)
}

test "a new device matches blocks that start from another's values" {
  var layout = Layout.new()
  tint = layout.add("tint", :material, :vec3)
  var original = Blocks.new(layout, 64), device = List.filled(16, u8(0xcd))
  original.set(tint, [1, 2, 3])
  _ = original.draw()

  var other = original.snapshot()
  other.draw_on(edit device)
  expect device == original.bytes(:material)
  expect drawn(edit original) == []
}

test "some items of an array, or one field of one record, can be set by themselves" {
  var layout = Layout.new()
  lights = layout.add_records("lights", :frame, [("color", :vec3), ("radius", :float)], 4)
  radii = try layout.find("lights.radius")
  var blocks = Blocks.new(layout, 0)
  _ = blocks.draw()
  blocks.set(lights.items(1, 2), [1, 2, 3, 4, 5, 6, 7, 8])
  expect drawn(edit blocks) == [(:frame, 16, 32)]
  blocks.set(radii.items(1, 3).item(2), [9])
  expect drawn(edit blocks) == [(:frame, 60, 4)]
  expect floats_in(blocks.bytes(:frame)) == [0, 0, 0, 0, 1, 2, 3, 4, 5, 6, 7, 8, 0, 0, 0, 9]
}

test "items outside an array are refused" {
  var layout = Layout.new()
  bones = layout.add_array("bones", :object, :mat4, 4)
  expect bones.item(each(-1, 4, Int.max_value(), Int.min_value())) fails NoSuchItems { .. }
  expect bones.items(2, 3) fails NoSuchItems { first: 2, count: 3, available: 4 }
  expect bones.items(4, 0) succeeds
}

// A float, an array of lights and another float.
fn lit_layout(has_records: Bool, count: Size) -> Layout {
  var layout = Layout.new()
  _ = layout.add("time", :frame, :float)
  _ = if has_records {
    layout.add_records("lights", :frame, [("color", :vec3)], count)
  } else {
    layout.add_array("lights", :frame, :vec4, count)
  }

  _ = layout.add("fog", :frame, :float)
  layout
}

fn offset_of(layout: Layout, name: Str) -> Size? {
  (try layout.placement(try layout.find(name))).offset
}

test "an empty array doesn't move the float after it" {
  layout = lit_layout(each(false, true), 0)
  expect offset_of(layout, "fog") == 4 and layout.block_size(:frame) == 16
  var blocks = drawn_blocks(layout)
  blocks.set(try layout.find("fog"), [1])
  expect drawn(edit blocks) == [(:frame, 4, 4)]
}

test "an empty array keeps its name and position, and can be set to no values" {
  has_records = each(false, true)
  var layout = lit_layout(has_records, 0), blocks = drawn_blocks(layout)
  lights = try layout.find("lights")
  blocks.set(lights, [])
  if has_records { blocks.set(try layout.find("lights.color"), []) }
  expect drawn(edit blocks) == []
  expect lights.item(0) fails NoSuchItems { .. }
  expect layout.add("lights", :object, :float) fails :duplicate_name("lights")
  expect blocks.set(try lit_layout(has_records, 1).find("fog"), [1]) succeeds
}

test "an array of one item is still aligned and padded" {
  layout = lit_layout(each(false, true), 1)
  expect offset_of(layout, "lights") == 16 and offset_of(layout, "fog") == 32
  expect layout.block_size(:frame) == 48
}

test "each refusal says what was wrong" {
  expect "{SetError.wrong_size("tint", 12, 16)}" == "tint takes 12 packed bytes, but got 16"
  expect "{SetError.wrong_numbers("mode", :ints)}" == "mode holds ints"
  expect "{SetError.wrong_numbers("tint", :floats)}" == "tint holds floats"
  expect "{SetError.wrong_numbers("sun", :mixed)}"
    == "sun holds floats and ints, so set its fields or its bytes"
  expect "{SetError.unknown_parameter}"
    == "the parameter isn't in the layout that these blocks were made from"
  expect "{DeclarationError.no_fields("sun")}" == "sun is a record with no fields"
  expect "{DeclarationError.too_large("bones")}"
    == "bones would make its block larger than memory can address"
  expect "{DeclarationError.duplicate_name("tint")}" == "tint is declared twice"
  expect "{NoSuchItems { first: 2, count: 3, available: 4 }}"
    == "can't take 3 from item 2 of an array of 4"
}
