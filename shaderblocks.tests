fn Blocks.floats(self, frequency: Frequency) -> List<F32> {
  @bytes(frequency).load_le32s(word => F32.from_bits(word))
}

test "a matrix's columns and an array's items are padded with zeros" {
  var layout = Layout.new()
  normals = layout.add("normals", :object, :mat3)
  corners = layout.add_array("corners", :material, :vec2, 2)
  var blocks = Blocks.new(layout, 64)
  blocks.set(normals, [1, 2, 3, 4, 5, 6, 7, 8, 9])
  blocks.set(corners, [1, 2, 3, 4])
  expect blocks.floats(:object) == [1, 2, 3, 0, 4, 5, 6, 0, 7, 8, 9, 0]
  expect blocks.floats(:material) == [1, 2, 0, 0, 3, 4, 0, 0]
}

test "a vec3 leaves alone the float that shares its register" {
  var layout = Layout.new()
  tint = layout.add("tint", :material, :vec3)
  gloss = layout.add("gloss", :material, :float)
  var blocks = Blocks.new(layout, 64)
  blocks.set(gloss, [4])
  blocks.set(tint, [1, 2, 3])
  expect blocks.floats(:material) == [1, 2, 3, 4]
}

test "a field can be set in every record at once" {
  var layout = Layout.new()
  lights = layout.add_records("lights", :frame, [("radius", :float), ("color", :vec3)], 2)
  var blocks = Blocks.new(layout, 64)
  blocks.set(lights, [1, 2, 3, 4, 5, 6, 7, 8])
  blocks.set(try layout.find("lights.radius"), [10, 50])
  expect blocks.floats(:frame) == [10, 0, 0, 0, 2, 3, 4, 0, 50, 0, 0, 0, 6, 7, 8, 0]
}

test "ints are little-endian, and bytes can set a record that mixes numbers" {
  var layout = Layout.new()
  lights = layout.add_records("lights", :frame, [("kind", :int), ("cone", :vec2)], 1)
  var blocks = Blocks.new(layout, 64)
  blocks.set_bytes(lights, [1, 2, 3, 4, 5, 6, 7, 8, 9, 10, 11, 12])
  blocks.set_ints(try layout.find("lights.kind"), [-2])
  expect blocks.bytes(:frame) == [254, 255, 255, 255, 0, 0, 0, 0, 5, 6, 7, 8, 9, 10, 11, 12]
  expect blocks.set(lights, [1, 2, 3]) fails :wrong_numbers("lights", :mixed)
}

test "a value of the wrong size or kind is refused" {
  var layout = Layout.new()
  tint = layout.add("tint", :material, :vec3)
  mode = layout.add("mode", :material, :int)
  var blocks = Blocks.new(layout, 64)
  expect blocks.set(tint, [1, 2, 3, 4]) fails :wrong_size("tint", 12, 16)
  expect blocks.set(tint, []) fails :wrong_size("tint", 12, 0)
  expect blocks.set_bytes(mode, [1, 2, 3, 4, 5]) fails :wrong_size("mode", 4, 5)
  expect blocks.set_ints(tint, [1, 2, 3]) fails :wrong_numbers("tint", :floats)
  expect blocks.set(mode, [1]) fails :wrong_numbers("mode", :ints)
}

test "a parameter of another shader, or one that was declared too late, is refused" {
  var layout = Layout.new(), other = Layout.new()
  _ = layout.add("tint", :material, :vec3)
  glow = other.add("glow", :material, :vec3)
  var blocks = Blocks.new(layout, 64)
  late = layout.add("late", :material, :vec3)
  expect blocks.set(each(glow, late), [1, 2, 3]) fails :unknown_parameter
}

test "an empty array takes an empty value" {
  var layout = Layout.new()
  bones = layout.add_array("bones", :object, :mat4, 0)
  var blocks = Blocks.new(layout, 64)
  expect blocks.set(bones, []) succeeds
}
