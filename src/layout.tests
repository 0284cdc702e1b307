import ../tests/helpers { Form }

fn Layout.offsets(self) -> List<Size> { @placements.map(placement => placement.offset) }

test "each value starts at the next offset that's aligned for it" {
  var layout = Layout.new()
  for at, shape in [Shape.float, :vec2, :int, :vec3, :float, :mat3, :float] {
    _ = layout.add("value{at}", :frame, shape)
  }

  expect layout.offsets() == [0, 8, 16, 32, 44, 48, 96]
  expect layout.block_size(:frame) == 112
}

test "each frequency has a block of its own" {
  var layout = Layout.new()
  _ = layout.add("camera", :frame, :mat4)
  _ = layout.add("tint", :material, :vec3)
  _ = layout.add("time", :frame, :float)
  expect layout.offsets() == [0, 0, 64]
  expect Frequency.all.map(frequency => layout.block_size(frequency)) == [80, 16, 0]
}

test "each item of an array takes whole registers" {
  var layout = Layout.new()
  _ = layout.add("before", :object, :float)
  weights = layout.add_array("weights", :object, :float, 3)
  _ = layout.add("after", :object, :float)
  expect layout.offsets() == [0, 16, 64]
  expect layout.placements[weights.index].stride == 16
}

test "a parameter can be found by its name" {
  var layout = Layout.new()
  tint = layout.add("tint", :material, :vec3)
  expect layout.find("tint") == tint and layout.find("time") is none
}

test "a name can't be used twice, even in another block" {
  var layout = Layout.new()
  _ = layout.add("tint", :material, :vec3)
  expect layout.add("tint", :object, :vec4) fails :duplicate_name("tint")
  expect layout.add_array("tint", :object, :vec4, 2) fails :duplicate_name("tint")
}

test "a field's full name can't be used by a later declaration" {
  var layout = Layout.new()
  _ = layout.add_records("sun", :frame, [("beam.color", :vec3)], 1)
  expect layout.add("sun.beam.color", :object, :vec3) fails :duplicate_name("sun.beam.color")
  expect layout.add_records("sun", :object, [("size", :float)], 1) fails :duplicate_name("sun")
  expect layout.add_records("sun.beam", :object, [("color", :vec3)], 1) fails :duplicate_name(
    "sun.beam.color"
  )
}

test "a field's short name is free for other records and parameters" {
  var layout = Layout.new()
  _ = layout.add("color", :frame, :vec3)
  _ = layout.add_records("sun", :frame, [("color", :vec3)], 1)
  expect layout.add_records("moon", :frame, [("color", :vec3)], 1) succeeds
}

test "a block can be filled to the last byte that can be addressed, and no further" {
  var layout = Layout.new()
  _ = layout.add_array("most", :frame, :vec4, (1 << 44) - 1)
  _ = layout.add("nearly", :frame, :vec3)
  expect layout.add("pair", :frame, :vec2) fails :too_large("pair")
  expect layout.add("last", :frame, :float) succeeds
  expect layout.add("extra", :frame, :float) fails :too_large("extra")
  expect layout.add("extra", :object, :float) succeeds
}

test "an array that no memory could hold is refused" {
  var layout = Layout.new()
  expect layout.add_array("bones", :object, :mat4, 1 << 56) fails :too_large("bones")
}

test "a declaration that would make its block larger than 2^48 bytes is refused" {
  var layout = Layout.new()
  for frequency in Frequency.all {
    expect layout.add_array("big", frequency, :vec4, 1 << 45) fails :too_large("big")
    expect layout.add_records("big", frequency, [("x", :float)], 1 << 45) fails :too_large("big")
  }

  _ = layout.add_array("big", :frame, :vec4, 1 << 44)
  expect layout.block_size(:frame) == 1 << 48
  expect layout.add("time", :frame, :float) fails :too_large("time")
  expect layout.add_array("empty", :frame, :vec4, 0) succeeds
  expect layout.add("gloss", :material, :float) succeeds
}

test "a declaration is refused just when it would pass 2^48 bytes, and then changes nothing" (
  frequency: Frequency,
  shape: Shape,
  bytes_left: u8,
  count: u8,
) {
  // The same declarations, without the array that nearly fills the block, show what's needed.
  var full = Layout.new(), sparse = Layout.new()
  filled = (1 << 48) - bytes_left.ceil_div(16) * Int(16)
  _ = full.add_array("most", frequency, :vec4, filled / 16)
  form = each(Form.all)
  for name in ["a", "b", "c"] {
    var grown = copy sparse
    grown.declare(name, frequency, shape, form, count % 4)
    if filled + grown.block_size(frequency) <= 1 << 48 {
      full.declare(name, frequency, shape, form, count % 4)
      sparse = grown
    } else {
      expect full.declare(name, frequency, shape, form, count % 4) fails :too_large(name)
      expect full.find(name) is none
    }

    expect full.block_size(frequency) == filled + sparse.block_size(frequency)
  }
}

fn Layout.declare(
  edit self,
  name: Str,
  frequency: Frequency,
  shape: Shape,
  form: Form,
  count: Size,
) {
  _ = match form {
    :value => @add(name, frequency, shape)
    :array => @add_array(name, frequency, shape, count)
    :records => @add_records(name, frequency, [("x", :float), ("y", shape)], count)
  }
}

test "a record's fields are aligned like values, and the record is padded to whole registers" {
  var layout = Layout.new()
  _ = layout.add("time", :frame, :float)
  fields: List<Field> = [
    ("position", :vec3),
    ("radius", :float),
    ("kind", :int),
    ("cone", :vec2),
    ("fade", :float),
  ]
  lights = layout.add_records("lights", :frame, fields, 2)
  _ = layout.add("after", :frame, :float)
  expect layout.offsets() == [0, 16, 16, 28, 32, 40, 48, 112]

  placed = layout.placements[lights.index]
  expect placed.stride == 48 and placed.numbers == :mixed
  expect placed.packed_size == 32
  expect placed.pieces.map(piece => (Int(piece.offset), Int(piece.words)))
    == [(0, 4), (16, 1), (24, 2), (32, 1)]
}

test "a field is an array with its record's stride" {
  var layout = Layout.new()
  _ = layout.add_records("lights", :frame, [("position", :vec3), ("kind", :ivec2)], 5)
  kind = try layout.find("lights.kind")
  placed = layout.placements[kind.index]
  expect (placed.offset, placed.stride, placed.count) == (16, 32, 5) and placed.numbers == :ints
}

test "a record needs fields, with names that nothing else has" {
  var layout = Layout.new()
  _ = layout.add("sun.color", :frame, :vec3)
  expect layout.add_records("lights", :frame, [], 2) fails :no_fields("lights")
  expect layout.add_records("lights", :frame, [("a", :int), ("a", :vec2)], 2) fails :duplicate_name(
    "lights.a"
  )
  expect layout.add_records("sun", :frame, [("color", :vec3)], 1) fails :duplicate_name("sun.color")
}

test "each refusal of a declaration says what was wrong" {
  expect "{DeclarationError.no_fields("sun")}" == "sun is a record with no fields"
  expect "{DeclarationError.too_large("bones")}"
    == "bones would make its block larger than memory can address"
  expect "{DeclarationError.duplicate_name("tint")}" == "tint is declared twice"
}
