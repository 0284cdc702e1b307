// Which handles blocks accept, whichever layout they came from.
import random
import shaderblocks { Blocks, Field, Frequency, Layout, Parameter, Shape }
import ./helpers { drawn, drawn_blocks, drawn_with_room, floats_in }

test "a parameter of another shader, or one that was declared too late, is refused" {
  var layout = Layout.new(), other = Layout.new()
  _ = layout.add("tint", :material, :vec3)
  glow = other.add("glow", :material, :vec3)
  var blocks = Blocks.new(layout, 64)
  late = layout.add("late", :material, :vec3)
  expect blocks.set(each(glow, late), [1, 2, 3]) fails :unknown_parameter
}

test "a handle from another layout works only if its position is the same here" {
  var layout = Layout.new(), other = Layout.new()
  for name in ["tint", "glow", "fog"] { _ = layout.add(name, :material, :float) }
  tint = other.add("tint", :material, :float)
  fog = other.add("fog", :material, :float)
  var blocks = Blocks.new(layout, 64)
  expect blocks.set(fog, [2]) fails :unknown_parameter
  blocks.set(tint, [1])
  expect floats_in(blocks.bytes(:material)) == [1, 0, 0, 0]
}

test "a handle from another layout is refused even if the two names have the same hash" {
  // These names collide under 64-bit FNV-1a.
  var layout = Layout.new(), other = Layout.new()
  _ = layout.add("hsgAsfhcDjyjp", :frame, :float)
  stranger = other.add("EmsjoswzjCema", :frame, :float)
  var blocks = Blocks.new(layout, 64)
  expect blocks.set(each(stranger, stranger.item(0)), [1]) fails :unknown_parameter
  expect floats_in(blocks.bytes(:frame)) == [0, 0, 0, 0]
}

test "a handle for a longer array of the same name can't write past this one" {
  var layout = Layout.new(), other = Layout.new()
  _ = layout.add_array("weights", :object, :float, 2)
  _ = layout.add("after", :object, :float)
  longer = other.add_array("weights", :object, :float, 3)
  var blocks = Blocks.new(layout, 64)
  expect blocks.set(longer.item(2), [1]) fails :unknown_parameter
}

test "a handle for no items is refused only by an array that ends before it starts" {
  var long = Layout.new(), four = Layout.new(), five = Layout.new()
  no_items = long.add_array("weights", :frame, :float, 8).items(5, 0)
  _ = four.add_array("weights", :frame, :float, 4)
  _ = five.add_array("weights", :frame, :float, 5)
  var of_four = drawn_with_room(four), of_five = drawn_with_room(five)
  expect of_four.set(no_items, []) fails :unknown_parameter
  of_five.set(no_items, [])
  expect drawn(edit of_five) == []
}

test "a handle for records whose fields were reordered is refused, and changes nothing" {
  var layout = Layout.new(), other = Layout.new()
  lights = other.add_records("lights", :frame, [("radius", :float), ("color", :vec3)], 2)
  _ = layout.add_records("lights", :frame, [("color", :vec3), ("radius", :float)], 2)
  var blocks = drawn_blocks(layout)
  expect blocks.set(lights.item(0), [10, 1, 0.5, 0]) fails :unknown_parameter
  expect blocks.set_bytes(lights.item(0), [1; 16]) fails :unknown_parameter
  expect drawn(edit blocks) == []
}

test "a handle for reordered fields is refused even if their shapes are the same" {
  var layout = Layout.new(), other = Layout.new()
  lights = other.add_records("lights", :frame, [("position", :vec3), ("color", :vec3)], 2)
  _ = layout.add_records("lights", :frame, [("color", :vec3), ("position", :vec3)], 2)
  var blocks = drawn_blocks(layout)
  expect blocks.set(lights.item(0), [1, 2, 3, 4, 5, 6]) fails :unknown_parameter
}

test "a handle for another shape, another frequency or a record of one field is refused" {
  var layout = Layout.new(), other = Layout.new()
  _ = layout.add("tint", :material, :vec4)
  tint = match each(0..4) {
    0 => other.add("tint", :material, :mat2)
    1 => other.add("tint", :material, :ivec4)
    2 => other.add("tint", :object, :vec4)
    else => other.add_records("tint", :material, [(each("value", "tint", ""), :vec4)], 1)
  }

  var blocks = drawn_blocks(layout)
  expect blocks.set_bytes(tint, [1; 16]) fails :unknown_parameter
  expect blocks.set(tint, [1, 2, 3, 4]) fails :unknown_parameter
  expect blocks.set_ints(tint, [1, 2, 3, 4]) fails :unknown_parameter
  expect drawn(edit blocks) == []
}

test "a handle for the same value, or for an array of one, is accepted" {
  var layout = Layout.new(), other = Layout.new()
  _ = layout.add("tint", :material, :vec4)
  tint = if each(true, false) {
    other.add("tint", :material, :vec4)
  } else {
    other.add_array("tint", :material, :vec4, 1)
  }

  var blocks = drawn_blocks(layout)
  blocks.set(tint, [1, 2, 3, 4])
  expect drawn(edit blocks) == [(:material, 0, 16)]
}

test "shaders with different counts share handles for the items that both have" {
  var short = Layout.new(), long = Layout.new()
  few = short.add_array("bones", :object, :mat4, 4)
  many = long.add_array("bones", :object, :mat4, 8)
  var short_blocks = drawn_blocks(short), long_blocks = drawn_blocks(long)
  long_blocks.set(few.item(3), [1; 16])
  expect drawn(edit long_blocks) == [(:object, 192, 64)]
  expect short_blocks.set(many.item(5), [1; 16]) fails :unknown_parameter
}

test "a field's handle is accepted whatever the other fields are" {
  var layout = Layout.new(), other = Layout.new()
  lights = other.add_records("lights", :frame, [("color", :vec3), ("radius", :float)], 2)
  _ = layout.add_records("lights", :frame, [("color", :vec3), ("kind", :int)], 2)
  var blocks = drawn_blocks(layout)
  expect blocks.set_bytes(lights, [1; 32]) fails :unknown_parameter
  blocks.set(try other.find("lights.color"), [1, 1, 1, 2, 2, 2])
  expect drawn(edit blocks) == [(:frame, 0, 28)]
}

test "a field's handle and an array's are shared if they have the same name and position" {
  var with_field = Layout.new(), with_array = Layout.new()
  _ = with_field.add_records("lights", :frame, [("color", :vec3)], 2)
  field = try with_field.find("lights.color")
  _ = with_array.add("time", :frame, :float)
  array = with_array.add_array("lights.color", :frame, :vec3, 2)
  var field_blocks = drawn_blocks(with_field), array_blocks = drawn_blocks(with_array)
  field_blocks.set(array.item(1), [1, 2, 3])
  array_blocks.set(field.item(1), [1, 2, 3])
  expect drawn(edit field_blocks) == [(:frame, 16, 12)]
  expect drawn(edit array_blocks) == [(:frame, 32, 12)]
}

test "records whose field names only run together in the same way don't share handles" {
  between = each("", ".", ":", " ", ":float ", "\0", "ÿ\0")
  var layout = Layout.new(), other = Layout.new()
  _ = layout.add_records("sun", :frame, [("a{between}b", :float), ("c", :float)], 1)
  sun = other.add_records("sun", :frame, [("a", :float), ("b{between}c", :float)], 1)
  var blocks = drawn_blocks(layout)
  expect blocks.set(sun, [1, 2]) fails :unknown_parameter
}

fn fog_layout() -> Layout {
  var layout = Layout.new()
  _ = layout.add("fog", :frame, :float) catch _ { panic("the layout is empty") }
  _ = layout.add_records("sun", :object, [("size", :float)], 1) catch _ { panic("the name is new") }
  layout
}

const fog_shader: Layout = fog_layout()
const fog_density: Parameter = fog_shader.find("fog") else panic("it was declared")
const fog_sun: Parameter = fog_shader.find("sun") else panic("it was declared")

test "a layout and its handles can be constants" {
  var blocks = Blocks.new(fog_shader, 64)
  blocks.set(fog_density, [2])
  blocks.set(fog_sun, [3])
  expect floats_in(blocks.bytes(:frame)) == [2, 0, 0, 0]
  expect floats_in(blocks.bytes(:object)) == [3, 0, 0, 0]
}

// The rest of this file tries every handle of a random shader on a variant of that shader, and
// compares the answers with the rule for sharing handles.

type Item = plain(Shape) | record(List<(Text, Shape)>)

// A single value has no count.
data Declared { name: Text, frequency: Frequency, item: Item, count: Size? }

// Pieces that could be taken for a separator, a shape or a length, if names were joined carelessly.
const name_parts: List<Text> = ["a", "b", ".", ":", " ", ",", "vec4", "1", "\0", "\u{1}", "ÿ"]

fn any_name(edit rng: random.Rng) -> Text {
  List.filled_by(rng.below(4), _ => name_parts[rng.below(name_parts.size)]).join("")
}

fn any_shape(edit rng: random.Rng) -> Shape { Shape.all[rng.below(Shape.all.size)] }

fn any_item(edit rng: random.Rng) -> Item {
  if rng.below(2) == 0 { return :plain(any_shape(edit rng)) }
  :record(List.filled_by(1 + rng.below(3), _ => (any_name(edit rng), any_shape(edit rng))))
}

fn any_declaration(edit rng: random.Rng) -> Declared {
  name = any_name(edit rng)
  frequency = Frequency.all[rng.below(3)]
  Declared { name, frequency, item: any_item(edit rng), count: any_count(edit rng) }
}

fn any_count(edit rng: random.Rng) -> Size? {
  if rng.below(3) == 0 { none } else { Size.of(rng.below(4)) }
}

// Makes one change of the sort that a programmer might, or none.
fn vary(edit rng: random.Rng, edit declared: Declared) {
  match rng.below(8) {
    0 => declared.name = any_name(edit rng)
    1 => declared.frequency = Frequency.all[rng.below(3)]
    2 => declared.count = any_count(edit rng)
    3..=6 => declared.item = varied_item(edit rng, declared.item)
    else => {}
  }
}

fn varied_item(edit rng: random.Rng, item: Item) -> Item {
  match item {
    :plain(shape) if rng.below(2) == 0 => :record([(any_name(edit rng), shape)])
    :plain(_) => :plain(any_shape(edit rng))
    :record(original) => {
      var fields = copy original
      at = rng.below(fields.size)
      match rng.below(6) {
        0 => return :plain(fields[at].1)
        1 => fields[at].0 = any_name(edit rng)
        2 => fields[at].1 = any_shape(edit rng)
        3 => fields.swap(0, at)
        4 => fields.push((any_name(edit rng), any_shape(edit rng)))
        else => _ = fields.remove(at)
      }

      :record(fields)
    }
  }
}

// Declares what it can, and returns the layout's parameters by position.
fn declare_all(edit layout: Layout, shader: [Declared]) -> List<Declared> {
  var parameters = List<Declared>()
  for declared in shader {
    _ = declare(edit layout, declared) catch _ { continue }
    parameters.push(declared)
    :record(fields) = declared.item else continue
    for (field, shape) in fields {
      parameters.push(Declared { ..declared, name: "{declared.name}.{field}", item: :plain(shape) })
    }
  }

  parameters
}

fn declare(edit layout: Layout, declared: Declared) -> Parameter {
  Declared { name, frequency, item, count } = declared
  match item {
    :plain(shape) if count is some(items) => layout.add_array(name, frequency, shape, items)
    :plain(shape) => layout.add(name, frequency, shape)
    :record(owned) => {
      fields: List<Field> = List.filled_by(owned.size, at => (owned[at].0[..], owned[at].1))
      layout.add_records(name, frequency, fields, count else 1)
    }
  }
}

fn should_accept(parameters: [Declared], position: Int, made_for: Declared, end: Int) -> Bool {
  here = parameters.get(position) else return false
  here.name == made_for.name
    and here.frequency == made_for.frequency
    and here.item == made_for.item
    and end <= (here.count else 1)
}

// Gives each setter a value of the handle's own size.
fn check_setters(layout: Layout, handle: Parameter, size: Size, is_known: Bool) {
  var blocks = Blocks.new(layout, 64), unknown = 0
  _ = blocks.draw()
  blocks.set_bytes(handle, List.filled(size, u8(1))) catch :unknown_parameter { unknown += 1 }
  blocks.set(handle, List.filled(size / 4, F32(1))) catch e {
    if e is :unknown_parameter { unknown += 1 }
  }

  blocks.set_ints(handle, List.filled(size / 4, i32(1))) catch e {
    if e is :unknown_parameter { unknown += 1 }
  }

  expect unknown == if is_known { 0 } else { 3 }
  expect blocks.draw().is_empty() == (not is_known or size == 0)
}

test "a handle is accepted just where its position has the same name, frequency and kind of item" (
  seed: u32,
) {
  var rng = random.new(seed), original = Layout.new(), variant = Layout.new()
  var shader = List.filled_by(1 + rng.below(4), _ => any_declaration(edit rng))
  originals = declare_all(edit original, shader)
  for edit declared in shader { vary(edit rng, edit declared) }
  variants = declare_all(edit variant, shader)

  for position, made_for in originals {
    whole = try original.find(made_for.name)
    for end in 0..=whole.count {
      handle = whole.items(end / 2, end - end / 2)
      size = handle.count * original.placements[position].packed_size
      check_setters(original, handle, size, true)
      check_setters(variant, handle, size, should_accept(variants, position, made_for, end))
    }
  }
}
