// Arrays with no items, which take no room but keep their names and positions.
import shaderblocks { Blocks, Layout, NoSuchItems }
import ./helpers { drawn, drawn_blocks }

// A float, an array of lights and another float.
fn lit_layout(has_records: Bool, count: Size) -> Layout {
  var layout = Layout.new()
  _ = layout.add("time", :frame, :float)
  _ = if has_records {
    layout.add_records("lights", :frame, [("color", :vec3)], count)
  } else {
    layout.add_array("lights", :frame, :vec4, count)
  }

  _ = layout.add("fog", :frame, :float)
  layout
}

fn offset_of(layout: Layout, name: Str) -> Size? {
  (try layout.placement(try layout.find(name))).offset
}

test "an empty array takes an empty value" {
  var layout = Layout.new()
  bones = layout.add_array("bones", :object, :mat4, 0)
  var blocks = Blocks.new(layout, 64)
  expect blocks.set(bones, []) succeeds
}

test "an empty array doesn't move the float after it" {
  layout = lit_layout(each(false, true), 0)
  expect offset_of(layout, "fog") == 4 and layout.block_size(:frame) == 16
  var blocks = drawn_blocks(layout)
  blocks.set(try layout.find("fog"), [1])
  expect drawn(edit blocks) == [(:frame, 4, 4)]
}

test "an empty array keeps its name and position, and can be set to no values" {
  has_records = each(false, true)
  var layout = lit_layout(has_records, 0), blocks = drawn_blocks(layout)
  lights = try layout.find("lights")
  blocks.set(lights, [])
  if has_records { blocks.set(try layout.find("lights.color"), []) }
  expect drawn(edit blocks) == []
  expect lights.item(0) fails NoSuchItems { .. }
  expect layout.add("lights", :object, :float) fails :duplicate_name("lights")
  expect blocks.set(try lit_layout(has_records, 1).find("fog"), [1]) succeeds
}

test "an array of one item is still aligned and padded" {
  layout = lit_layout(each(false, true), 1)
  expect offset_of(layout, "lights") == 16 and offset_of(layout, "fog") == 32
  expect layout.block_size(:frame) == 48
}

test "an empty array is accepted, for a shader that's built with no lights" {
  var layout = Layout.new()
  _ = layout.add_records("lights", :frame, [("position", :vec3), ("color", :vec3)], 0)
  expect layout.block_size(:frame) == 0
}

test "an empty array fits even in a block that's full" {
  var layout = Layout.new()
  _ = layout.add_array("all", :frame, :vec4, 1 << 44)
  _ = layout.add_records("lights", :frame, [("a", :vec3), ("b", :vec3)], 0)
  _ = layout.add_array("bones", :frame, :mat4, 0)
  expect layout.placements.map(placed => placed.offset) == [0, 0, 0, 16, 0]
  expect layout.block_size(:frame) == 1 << 48
  expect layout.add_array("one", :frame, :float, 1) fails :too_large("one")
}
