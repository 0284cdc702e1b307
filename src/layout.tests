fn Layout.offsets(self) -> List<Size> { @placements.map(placement => placement.offset) }

test "each value starts at the next offset that's aligned for it" {
  var layout = Layout.new()
  for at, shape in [Shape.float, :vec2, :int, :vec3, :float, :mat3, :float] {
    _ = layout.add("value{at}", :frame, shape)
  }

  expect layout.offsets() == [0, 8, 16, 32, 44, 48, 96]
  expect layout.block_size(:frame) == 112
}

test "each frequency has a block of its own" {
  var layout = Layout.new()
  _ = layout.add("camera", :frame, :mat4)
  _ = layout.add("tint", :material, :vec3)
  _ = layout.add("time", :frame, :float)
  expect layout.offsets() == [0, 0, 64]
  expect Frequency.all.map(frequency => layout.block_size(frequency)) == [80, 16, 0]
}

test "each item of an array takes whole registers" {
  var layout = Layout.new()
  _ = layout.add("before", :object, :float)
  weights = layout.add_array("weights", :object, :float, 3)
  _ = layout.add("after", :object, :float)
  expect layout.offsets() == [0, 16, 64]
  expect layout.placements[weights.index].stride == 16
}

test "a parameter can be found by its name" {
  var layout = Layout.new()
  tint = layout.add("tint", :material, :vec3)
  expect layout.find("tint") == tint and layout.find("time") is none
}

test "a name can't be used twice, even in another block" {
  var layout = Layout.new()
  _ = layout.add("tint", :material, :vec3)
  expect layout.add("tint", :object, :vec4) fails :duplicate_name("tint")
  expect layout.add_array("tint", :object, :vec4, 2) fails :duplicate_name("tint")
}

test "an array that no memory could hold is refused" {
  var layout = Layout.new()
  expect layout.add_array("bones", :object, :mat4, 1 << 56) fails :too_large("bones")
}
