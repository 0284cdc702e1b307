// Runs random shaders and edits through the package, a fake device and a plain model. The model
// keeps each parameter tightly packed, and lays out a whole block from nothing at every draw.
import random
import shaderblocks { Blocks, Field, Frequency, Full, Id, Kind, Layout, Parameter, Shape, Upload }
import ../src/plain
import ./helpers { DeviceBusy, Form }

data Declared {
  name: Text,
  frequency: Frequency,
  form: Form,
  shapes: List<Shape>,           // One shape, or one for each field.
  words: List<List<List<u32>>>,  // By item, and then by field.
}

// The device's rules for a shape, which are written out again so that a slip isn't shared.
table rules(shape: Shape) -> (Int, Int, Int) {  // The alignment, rows and columns.
  :float or :int  => (4, 1, 1)
  :vec2 or :ivec2 => (8, 2, 1)
  :vec3 or :ivec3 => (16, 3, 1)
  :vec4 or :ivec4 => (16, 4, 1)
  :mat2           => (16, 2, 2)
  :mat3           => (16, 3, 3)
  :mat4           => (16, 4, 4)
}

fn pad(edit bytes: List<u8>, alignment: Int) {
  while bytes.size % alignment != 0 { bytes.push(0) }
}

fn put_value(edit bytes: List<u8>, shape: Shape, words: [u32]) {
  (alignment, rows, columns) = rules(shape)
  pad(edit bytes, alignment)
  for column in words.chunks(rows) {
    for word in column { bytes.put_le32(word) }
    if columns > 1 { pad(edit bytes, 16) }
  }
}

fn plain_block(model: [Declared], frequency: Frequency) -> List<u8> {
  var bytes = List<u8>()
  for declared in model {
    // A shader leaves out an array that has no items.
    if declared.frequency != frequency or declared.words.is_empty() { continue }
    if declared.form != :value { pad(edit bytes, 16) }
    for item in declared.words {
      for field, words in item { put_value(edit bytes, declared.shapes[field], words) }
      if declared.form != :value { pad(edit bytes, 16) }
    }
  }

  pad(edit bytes, 16)
  bytes
}

fn plain_blocks(model: [Declared]) -> List<List<u8>> {
  Frequency.all.map(frequency => plain_block(model, frequency))
}

fn any_declaration(edit rng: random.Rng, name: Str) -> Declared {
  form = Form.all[rng.below(3)]
  fields = if form == :records { 1 + rng.below(4) } else { 1 }
  shapes = List.filled_by(fields, _ => Shape.all[rng.below(Shape.all.size)])
  count = if form == :value { 1 } else if rng.below(12) == 0 { 70 } else { rng.below(5) }
  zeros = shapes.map(shape => List.filled(rules(shape).1 * rules(shape).2, u32(0)))
  Declared {
    name,
    frequency: Frequency.all[rng.below(3)],
    form,
    shapes,
    words: List.filled(count, zeros),
  }
}

const field_names: List<Text> = ["a", "b", "c", "d"]

fn declare(edit layout: Layout, declared: Declared) -> Parameter {
  Declared { name, frequency, form, shapes, words } = declared
  match form {
    :value => layout.add(name, frequency, shapes[0])
    :array => layout.add_array(name, frequency, shapes[0], words.size)
    :records => {
      fields: List<Field> = List.filled_by(shapes.size, at => (field_names[at][..], shapes[at]))
      layout.add_records(name, frequency, fields, words.size)
    }
  }
}

// Few words, so that a write often repeats or undoes another. As floats, they're 0, -0, 1, 1.5, the
// least number above 0, and three NaNs. The last is also the int -1.
const some_words: [u32; 8] = [
  0,
  0x8000_0000,
  0x3f80_0000,
  0x3fc0_0000,
  1,
  standard_nan,
  0x7f80_0001,
  0xffff_ffff,
]

const standard_nan: u32 = 0x7fc0_0000

fn is_nan(word: u32) -> Bool { word & 0x7fff_ffff > 0x7f80_0000 }

// Which call sets a value.
type Setter = floats | ints | bytes

fn setter_for(shapes: [Shape]) -> Setter {
  ints = shapes.count(shape => shape is :int | :ivec2 | :ivec3 | :ivec4)
  if ints == 0 { :floats } else if ints == shapes.size { :ints } else { :bytes }
}

// Sets some items of a parameter or of one of its fields, and leaves some of their words the same.
fn edit_both(edit rng: random.Rng, edit blocks: Blocks, edit declared: Declared, id: Id? = none) {
  first = rng.below(declared.words.size + 1)
  count = if rng.below(2) == 0 {
    declared.words.size - first
  } else {
    rng.below(declared.words.size - first + 1)
  }

  only_field: Int? = if declared.form == :records and rng.below(2) == 0 {
    rng.below(declared.shapes.size)
  } else {
    none
  }

  shapes = if only_field is some(at) { declared.shapes[at..=at] } else { declared.shapes[..] }
  setter = if rng.below(3) == 0 { Setter.bytes } else { setter_for(shapes) }
  rarity = 1 + rng.below(8)

  var packed = List<u32>()
  for edit item in declared.words[first..first + count] {
    for field in 0..item.size {
      if only_field is some(only) and only != field { continue }
      for edit word in item[field] {
        if rng.below(rarity) == 0 { word = some_words[rng.below(some_words.size)] }
        packed.push(word)
        if setter == :floats and is_nan(word) { word = standard_nan }
      }
    }
  }

  name = if only_field is some(at) { "{declared.name}.{field_names[at]}" } else { declared.name }
  whole = blocks.layout.find(name) else panic("it was declared")
  set_words(edit blocks, whole.items(first, count), packed, setter, id)
}

fn set_words(edit blocks: Blocks, parameter: Parameter, words: [u32], setter: Setter, id: Id?) {
  floats = words.map(word => F32.from_bits(word))
  ints = words.map(word => i32.wrap(word))
  bytes = words.flat_map(word => word.le_bytes().list())
  match (setter, id) {
    (:floats, none) => blocks.set(parameter, floats)
    (:ints, none) => blocks.set_ints(parameter, ints)
    (:bytes, none) => blocks.set_bytes(parameter, bytes)
    (:floats, some(named)) => blocks.set_for(named, parameter, floats)
    (:ints, some(named)) => blocks.set_ints_for(named, parameter, ints)
    (:bytes, some(named)) => blocks.set_bytes_for(named, parameter, bytes)
  }
}

// The device starts full of junk, and `is_known` says which buffers have been written since.
data Device { memory: List<List<u8>>, is_known: [Bool; 3] = [false; 3] }

fn lost_device(blocks: Blocks) -> Device {
  Device {
    memory: Frequency.all.map(frequency => List.filled(blocks.buffer_size(frequency), u8(0xcd))),
  }
}

// `buffers` is what the model says that the device should hold.
fn check_draw(edit blocks: Blocks, edit device: Device, buffers: [List<u8>], upload_cost: Int) {
  var expected = List<Upload>()
  for at, frequency in Frequency.all {
    wanted = buffers[at]
    whole: List<(Int, Int)> = if wanted.is_empty() { [] } else { [(0, wanted.size)] }
    ranges = if device.is_known[at] {
      plain.uploads(device.memory[at], wanted, upload_cost)
    } else {
      whole
    }

    for (start, end) in ranges {
      expected.push(Upload { frequency, offset: start, size: end - start })
    }
  }

  var made = List<Upload>()
  blocks.draw_with((upload, bytes) => {
    made.push(upload)
    device.memory[Int(upload.frequency)][upload.offset..upload.offset + upload.size].copy_from(
      bytes
    )
  })

  device.is_known = [true; 3]
  expect made == expected
  for at, frequency in Frequency.all {
    expect device.memory[at] == buffers[at]
    expect device.memory[at] == blocks.bytes(frequency)
  }
}

// Draws on a device that garbles and fails the upload after the first `good` ones.
fn draw_badly(edit blocks: Blocks, edit device: Device, good: Int) {
  var left = good
  blocks.draw_with((upload, bytes) => {
    at = Int(upload.frequency)
    edit target = device.memory[at][upload.offset..upload.offset + upload.size]
    if left == 0 {
      target.fill(0xee)
      device.is_known[at] = false
      fail DeviceBusy {}
    }

    target.copy_from(bytes)
    device.is_known[at] = true
    left -= 1
  }) catch DeviceBusy(_) {}
}

test "after each draw the device has the current parameters, by the cheapest uploads" (
  seed: u32,
  small_cost: u8,
) {
  var rng = random.new(seed), layout = Layout.new()
  upload_cost: Size = each(Int(small_cost), 256 + rng.below(4000))
  var model = List.filled_by(1 + rng.below(9), at => any_declaration(edit rng, "p{at}"))
  for declared in model { _ = declare(edit layout, declared) }

  var blocks = Blocks.new(layout, upload_cost), device = lost_device(blocks)
  for _ in 0..40 {
    match rng.below(20) {
      0 => {
        device = lost_device(blocks)
        blocks.forget_device()
      }
      1..=2 => draw_badly(edit blocks, edit device, rng.below(4))
      3..=6 => check_draw(edit blocks, edit device, plain_blocks(model), upload_cost)
      else => {
        at = rng.below(model.size)
        edit_both(edit rng, edit blocks, edit model[at])
      }
    }
  }

  check_draw(edit blocks, edit device, plain_blocks(model), upload_cost)
}

test "a layout is the same with or without its empty arrays, wherever they're declared" (
  seed: u32,
) {
  var rng = random.new(seed), sparse = Layout.new(), dense = Layout.new()
  for at in 0..40 {
    var declared = any_declaration(edit rng, "p{at}")
    if declared.form != :value and rng.below(4) > 0 { declared.words.clear() }
    _ = declare(edit sparse, declared)
    if not declared.words.is_empty() { _ = declare(edit dense, declared) }

    for frequency in Frequency.all {
      expect sparse.block_size(frequency) == dense.block_size(frequency)
    }
  }

  expect sparse.placements.filter(placed => placed.count > 0) == dense.placements
}

// A free place has no id, and keeps the values that were last there.
data Place { id: Id?, values: List<Declared> }

// The model of many materials and objects has a row of places for each frequency.
data Scene {
  zeros: List<Declared>,
  alignment: Int,
  rows: List<List<Place>>,
  removed: List<Id> = [],
}

fn Scene.buffers(self) -> List<List<u8>> {
  Frequency.all.map(frequency => {
    var bytes = List<u8>()
    for place in @rows[Int(frequency)] {
      bytes += plain_block(place.values, frequency)
      if frequency != :frame { pad(edit bytes, @alignment) }
    }

    bytes
  })
}

fn any_scene(edit rng: random.Rng, upload_cost: Size) -> (Blocks, Scene) {
  var layout = Layout.new()
  zeros = List.filled_by(1 + rng.below(6), at => any_declaration(edit rng, "p{at}"))
  for declared in zeros { _ = declare(edit layout, declared) }

  (materials, objects, alignment) = (1 + rng.below(4), 1 + rng.below(8), 16 << rng.below(7))
  blocks = Blocks.with_room(layout, upload_cost, materials, objects, alignment)
  var rows =
    [1, materials, objects].map(room => List.filled(room, Place { id: none, values: zeros }))
  for kind in Kind.all { rows[Int(kind.frequency)][0].id = blocks.first(kind) }
  (blocks, Scene { zeros, alignment, rows })
}

fn Scene.add(edit self, edit blocks: Blocks, kind: Kind) {
  edit row = @rows[Int(kind.frequency)]
  if row.find_where(place => place.id is none) is some(lowest) {
    row[lowest] = Place { id: blocks.add(kind), values: @zeros }
  } else {
    expect blocks.add(kind) fails Full { .. }
  }
}

fn Scene.remove(edit self, edit rng: random.Rng, edit blocks: Blocks, kind: Kind) {
  edit row = @rows[Int(kind.frequency)]
  at = rng.below(row.size)
  id = row[at].id else return
  if at == 0 {
    expect blocks.remove(id) fails :is_first(kind)
  } else {
    blocks.remove(id)
    row[at].id = none
    @removed.push(id)
  }
}

fn Scene.enlarge(edit self, edit blocks: Blocks, edit device: Device, kind: Kind, more: Int) {
  at = Int(kind.frequency)
  room = @rows[at].size + more
  if more < 0 {
    expect blocks.enlarge(kind, room) fails :too_small(_, _)
    return
  }

  blocks.enlarge(kind, room)
  if more == 0 { return }
  @rows[at].grow_to(room, Place { id: none, values: @zeros })
  device.memory[at] = List.filled(blocks.buffer_size(kind.frequency), u8(0xcd))
  device.is_known[at] = false
}

fn Scene.set(edit self, edit rng: random.Rng, edit blocks: Blocks) {
  parameter = rng.below(@zeros.size)
  edit row = @rows[Int(@zeros[parameter].frequency)]
  at = rng.below(row.size)
  if at > 0 and row[at].id is none { return }
  id = if at == 0 and rng.below(2) == 0 { none } else { row[at].id }
  edit_both(edit rng, edit blocks, edit row[at].values[parameter], id)
}

fn Scene.check_ids(self, blocks: Blocks) {
  for id in @removed { expect blocks.offset(id) fails :unknown_id }
  for kind in Kind.all {
    row = @rows[Int(kind.frequency)]
    expect blocks.room(kind.frequency) == row.size
    expect blocks.in_use(kind.frequency) == row.count(place => place.id is not none)

    spacing = plain_block(@zeros, kind.frequency).size.round_up(@alignment)
    for at, place in row {
      if place.id is some(id) { expect blocks.offset(id) == at * spacing }
    }
  }
}

test "after each draw the device has every material and object at its own offset" (
  seed: u32,
  small_cost: u8,
) {
  var rng = random.new(seed)
  upload_cost: Size = if rng.below(4) == 0 { 256 + rng.below(4000) } else { Int(small_cost) }
  var (blocks, scene) = any_scene(edit rng, upload_cost)
  var device = lost_device(blocks)
  for _ in 0..80 {
    kind = Kind.all[rng.below(2)]
    match rng.below(32) {
      0 => {
        if rng.below(2) == 0 { blocks = blocks.snapshot() } else { blocks.forget_device() }
        device = lost_device(blocks)
      }
      1..=2 => scene.enlarge(edit blocks, edit device, kind, rng.below(5) - 1)
      3..=4 => draw_badly(edit blocks, edit device, rng.below(4))
      5..=8 => check_draw(edit blocks, edit device, scene.buffers(), upload_cost)
      9..=14 => scene.add(edit blocks, kind)
      15..=19 => scene.remove(edit rng, edit blocks, kind)
      else => scene.set(edit rng, edit blocks)
    }

    scene.check_ids(blocks)
  }

  check_draw(edit blocks, edit device, scene.buffers(), upload_cost)
}

// A snapshot, and the model of it.
type Saved { blocks: Blocks, scene: Scene }

fn Scene.ids(self) -> List<Id> { @rows.flat_map(row => row.filter_map(place => place.id)) }

fn Scene.go_back(edit self, edit blocks: Blocks, saved: Saved) {
  wanted = saved.scene.ids()
  has_more_room = [0, 1, 2].any(at => saved.scene.rows[at].size > @rows[at].size)
  has_removed_id = wanted.any(id => @removed.has(id))
  if has_more_room or has_removed_id {
    blocks.go_back(saved.blocks) catch error {
      expect if error is :more_room(_, _, _) { has_more_room } else { has_removed_id }
      expect error is :more_room(_, _, _) | :removed_id(_, _)
      return
    }

    panic("going back should have been refused")
  }

  blocks.go_back(saved.blocks)
  @removed += @ids().filter(id => not wanted.has(id))
  for id in saved.scene.removed { @removed.push_unique(id) }
  for frequency, row in saved.scene.rows {
    for at in 0..@rows[frequency].size {
      if at == 0 or (at < row.size and row[at].id is not none) {
        @rows[frequency][at] = row[at]
      } else {
        @rows[frequency][at].id = none
      }
    }
  }
}

test "after going back, a draw sends just what differs from the device" (
  seed: u32,
  small_cost: u8,
) {
  var rng = random.new(seed)
  upload_cost: Size = if rng.below(4) == 0 { 256 + rng.below(4000) } else { Int(small_cost) }
  var (blocks, scene) = any_scene(edit rng, upload_cost)
  var device = lost_device(blocks), unused_device = lost_device(blocks)
  var history = List.filled_by(3, _ => Saved { blocks: blocks.snapshot(), scene })
  for _ in 0..80 {
    kind = Kind.all[rng.below(2)]
    edit saved = history[rng.below(history.size)]
    match rng.below(48) {
      0 => {
        blocks.forget_device()
        device = lost_device(blocks)
      }
      1 => scene.enlarge(edit blocks, edit device, kind, rng.below(4))
      2 => draw_badly(edit blocks, edit device, rng.below(4))
      3..=9 => check_draw(edit blocks, edit device, scene.buffers(), upload_cost)
      10..=14 => scene.add(edit blocks, kind)
      15..=17 => scene.remove(edit rng, edit blocks, kind)
      18..=22 => saved = Saved { blocks: blocks.snapshot(), scene }
      23..=30 => {
        scene.go_back(edit blocks, saved)
        saved.scene.check_ids(saved.blocks)
      }
      31..=32 => saved.scene.add(edit saved.blocks, kind)
      33..=34 => saved.scene.remove(edit rng, edit saved.blocks, kind)
      35 => saved.scene.enlarge(edit saved.blocks, edit unused_device, kind, rng.below(2))
      36..=38 => saved.scene.set(edit rng, edit saved.blocks)
      else => scene.set(edit rng, edit blocks)
    }

    scene.check_ids(blocks)
  }

  check_draw(edit blocks, edit device, scene.buffers(), upload_cost)
}
