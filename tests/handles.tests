// Tries every handle of a random shader on a variant of that shader, and compares the answers with
// the rule for sharing handles.
import random
import shaderblocks { Blocks, Field, Frequency, Layout, Parameter, Shape }

type Item = plain(Shape) | record(List<(Text, Shape)>)

// A single value has no count.
data Declared { name: Text, frequency: Frequency, item: Item, count: Size? }

// Pieces that could be taken for a separator, a shape or a length, if names were joined carelessly.
const name_parts: List<Text> = ["a", "b", ".", ":", " ", ",", "vec4", "1", "\0", "\u{1}", "ÿ"]

fn any_name(edit rng: random.Rng) -> Text {
  List.filled_by(rng.below(4), _ => name_parts[rng.below(name_parts.size)]).join("")
}

fn any_shape(edit rng: random.Rng) -> Shape { Shape.all[rng.below(Shape.all.size)] }

fn any_item(edit rng: random.Rng) -> Item {
  if rng.below(2) == 0 { return :plain(any_shape(edit rng)) }
  :record(List.filled_by(1 + rng.below(3), _ => (any_name(edit rng), any_shape(edit rng))))
}

fn any_declaration(edit rng: random.Rng) -> Declared {
  name = any_name(edit rng)
  frequency = Frequency.all[rng.below(3)]
  Declared { name, frequency, item: any_item(edit rng), count: any_count(edit rng) }
}

fn any_count(edit rng: random.Rng) -> Size? {
  if rng.below(3) == 0 { none } else { Size.of(rng.below(4)) }
}

// Makes one change of the sort that a programmer might, or none.
fn vary(edit rng: random.Rng, edit declared: Declared) {
  match rng.below(8) {
    0 => declared.name = any_name(edit rng)
    1 => declared.frequency = Frequency.all[rng.below(3)]
    2 => declared.count = any_count(edit rng)
    3..=6 => declared.item = varied_item(edit rng, declared.item)
    else => {}
  }
}

fn varied_item(edit rng: random.Rng, item: Item) -> Item {
  match item {
    :plain(shape) if rng.below(2) == 0 => :record([(any_name(edit rng), shape)])
    :plain(_) => :plain(any_shape(edit rng))
    :record(original) => {
      var fields = copy original
      at = rng.below(fields.size)
      match rng.below(6) {
        0 => return :plain(fields[at].1)
        1 => fields[at].0 = any_name(edit rng)
        2 => fields[at].1 = any_shape(edit rng)
        3 => fields.swap(0, at)
        4 => fields.push((any_name(edit rng), any_shape(edit rng)))
        else => _ = fields.remove(at)
      }

      :record(fields)
    }
  }
}

// Declares what it can, and returns the layout's parameters by position.
fn declare_all(edit layout: Layout, shader: [Declared]) -> List<Declared> {
  var parameters = List<Declared>()
  for declared in shader {
    _ = declare(edit layout, declared) catch _ { continue }
    parameters.push(declared)
    :record(fields) = declared.item else continue
    for (field, shape) in fields {
      parameters.push(Declared { ..declared, name: "{declared.name}.{field}", item: :plain(shape) })
    }
  }

  parameters
}

fn declare(edit layout: Layout, declared: Declared) -> Parameter {
  Declared { name, frequency, item, count } = declared
  match item {
    :plain(shape) if count is some(items) => layout.add_array(name, frequency, shape, items)
    :plain(shape) => layout.add(name, frequency, shape)
    :record(owned) => {
      fields: List<Field> = List.filled_by(owned.size, at => (owned[at].0[..], owned[at].1))
      layout.add_records(name, frequency, fields, count else 1)
    }
  }
}

fn should_accept(parameters: [Declared], position: Int, made_for: Declared, end: Int) -> Bool {
  here = parameters.get(position) else return false
  here.name == made_for.name
    and here.frequency == made_for.frequency
    and here.item == made_for.item
    and end <= (here.count else 1)
}

// Gives each setter a value of the handle's own size.
fn check_setters(layout: Layout, handle: Parameter, size: Size, is_known: Bool) {
  var blocks = Blocks.new(layout, 64), unknown = 0
  _ = blocks.draw()
  blocks.set_bytes(handle, List.filled(size, u8(1))) catch :unknown_parameter { unknown += 1 }
  blocks.set(handle, List.filled(size / 4, F32(1))) catch e {
    if e is :unknown_parameter { unknown += 1 }
  }

  blocks.set_ints(handle, List.filled(size / 4, i32(1))) catch e {
    if e is :unknown_parameter { unknown += 1 }
  }

  expect unknown == if is_known { 0 } else { 3 }
  expect blocks.draw().is_empty() == (not is_known or size == 0)
}

test "a handle is accepted just where its position has the same name, frequency and kind of item" (
  seed: u32,
) {
  var rng = random.new(seed), original = Layout.new(), variant = Layout.new()
  var shader = List.filled_by(1 + rng.below(4), _ => any_declaration(edit rng))
  originals = declare_all(edit original, shader)
  for edit declared in shader { vary(edit rng, edit declared) }
  variants = declare_all(edit variant, shader)

  for position, made_for in originals {
    whole = try original.find(made_for.name)
    for end in 0..=whole.count {
      handle = whole.items(end / 2, end - end / 2)
      size = handle.count * original.placements[position].packed_size
      check_setters(original, handle, size, true)
      check_setters(variant, handle, size, should_accept(variants, position, made_for, end))
    }
  }
}
