// Gives each declared parameter a place in its frequency's block.
//
// Parameters stay in the order they were declared. A shader can then list them in the same order,
// and a programmer can keep those that change together next to each other.
import ./device { Alignment, Frequency, Numbers, Piece, Shape, register_size, word_size }
import ./limits { max_bytes, promised_max_bytes }
import ./offset_lemmas { items_are_apart, number_is_in_its_item }
import ./offsets {
  are_in_order, end_of_fields, extent, fits_its_stride, is_clear_of, is_field_of, is_within,
  item_of, numbers_in, offsets_in, offsets_of_record, offsets_of_shape, padded_offset, reach,
  start_after, start_of,
}
import ./signature { Item, Meaning, Signature }

pub type DeclarationError = duplicate_name(Text) | no_fields(Text) | too_large(Text)

pub DeclarationError is Shown {
  fn text(self) -> Text {
    match self {
      :duplicate_name(name) => "{name} is declared twice"
      :no_fields(name) => "{name} is a record with no fields"
      :too_large(name) => "{name} would make its block larger than memory can address"
    }
  }
}

// A record's field: its name and its shape.
pub type Field = (Str, Shape)

// Where a parameter is. It has `count` items, or one if it isn't an array. Item i starts at byte
// `offset + i * stride` of its block, and `pieces` says where its numbers are from there.
pub data Placement {
  name: Text,
  frequency: Frequency,
  numbers: Numbers,
  offset: Size,
  stride: Size,
  count: Size,
  packed_size: Size,  // The bytes of one item without its padding.
  pieces: List<Piece>,
  is_field: Bool = false,  // A field shares the bytes of the records that it's in.
}

// A handle for setting a parameter without looking up its name. It holds a signature, so that a
// handle from another shader's layout isn't taken for a different parameter at the same index.
pub type Parameter {
  index: Size,
  signature: Signature,

  // The items of the array that it stands for, which are all of them until `items` narrows it.
  // Their end fits in a Size, so narrowing can't overflow.
  pub readonly first: Size,
  pub readonly count: Size,
} where first + count <= Size.largest()

// What the handle was made for.
spec fn Parameter.meaning(self) -> Meaning { @signature.meaning }

pub data NoSuchItems { first: Int, count: Int, available: Int }

pub NoSuchItems is Shown {
  fn text(self) -> Text {
    "can't take {@count} from item {@first} of an array of {@available}"
  }
}

// Returns a handle for part of an array, such as the lights that are in use.
pub inline fn Parameter.items(self, first: Int, count: Int) -> Parameter fails NoSuchItems {
  claim never panics
  claim succeeds == (first >= 0 and count >= 0 and first + count <= @count)
  claim if succeeds { result.first == @first + first and result.count == count }
  claim if succeeds { result.index == @index and result.meaning() == @meaning() }

  if first < 0 or count < 0 or count > @count - first {
    fail NoSuchItems { first, count, available: @count }
  }

  Parameter { ..self, first: @first + first, count }
}

pub inline fn Parameter.item(self, index: Int) -> Parameter fails NoSuchItems {
  claim never panics
  claim succeeds == (0 <= index < @count)
  claim if succeeds { result.first == @first + index and result.count == 1 }
  claim if succeeds { result.index == @index and result.meaning() == @meaning() }

  @items(index, 1)
}

pub type Layout {
  pub readonly placements: List<Placement> = [],
  signatures: List<Signature> = [],  // One for each placement.
  by_name: Map<Text, Parameter> = Map(),
  used: [Size; 3] = [0; 3],  // The bytes taken so far in each frequency's block.
}
  // No block is too large to address.
  claim every used in @used { used <= promised_max_bytes() }

  // Every declared parameter is inside its block, and no two share a byte.
  claim every placement in @placements { is_inside(placement, @used) }
  claim every i, later in @placements {
    every earlier in @placements[..i] { are_apart(earlier, later) }
  }

  // Each placement's numbers fit its room. None are shared, except by a record and its own fields.
  claim every placement in @placements {
    fits_its_stride(placement) and reach(placement) <= @used[Int(placement.frequency)]
  }
  claim every i, later in @placements {
    every j, earlier in @placements[..i] {
      if is_field_of(@placements, i, j) {
        is_within(later, earlier)
      } else {
        is_clear_of(later, earlier)
      }
    }
  }

  // Each signature is its placement's.
  claim @signatures.size == @placements.size
    and every i, placement in @placements { is_signature_of(placement, @signatures[i]) }

  // Each name finds the whole of the parameter that has it.
  claim every placement in @placements { @by_name.has(placement.name) }
  claim every name, parameter in @by_name {
    parameter.index < @placements.size
      and @placements[parameter.index].name == name
      and parameter.meaning() == @signatures[parameter.index].meaning
      and parameter.first == 0
      and parameter.count == @placements[parameter.index].count
  }

  // A later declaration never moves an earlier one, or spoils its handle.
  claim every pub method { (old @placements).is_prefix_of(@placements) }
  claim every pub method {
    every parameter: Parameter {
      (old self).placement(parameter) is none or @placement(parameter) is not none
    }
  }

// The kind of item that was declared at a position.
spec fn Layout.item_at(self, index: Int) -> Item {
  require 0 <= index < @placements.size

  @signatures[index].meaning.item
}

// The kind of item that a layout would take a handle's value for.
pub spec fn item_for(layout: Layout, parameter: Parameter) -> Item? {
  if layout.placement(parameter) is none { none } else { layout.item_at(parameter.index) }
}

spec fn is_signature_of(placement: Placement, signature: Signature) -> Bool {
  signature.meaning.name == placement.name and signature.meaning.frequency == placement.frequency
}

spec fn is_inside(placement: Placement, used: [Size; 3]) -> Bool {
  placement.is_field or end_of(placement) <= used[Int(placement.frequency)]
}

spec fn are_apart(earlier: Placement, later: Placement) -> Bool {
  earlier.is_field
    or later.is_field
    or later.count == 0
    or earlier.frequency != later.frequency
    or end_of(earlier) <= later.offset
}

spec fn end_of(placement: Placement) -> Int {
  placement.offset + placement.stride * placement.count
}

// The handle is for all of a parameter with this name and count, whose numbers are at these offsets
// in each item.
spec fn Layout.declares(
  self,
  parameter: Parameter,
  name: Str,
  count: Int,
  expected: [Int],
) -> Bool {
  @placement(parameter) is some(placed)
    and parameter.first == 0
    and parameter.count == count
    and placed.name == name
    and placed.count == count
    and offsets_in(placed.pieces) == expected
}

// `placed` begins less than one alignment after the room that `before` had taken in its block, and
// takes no room but its own. So a shader that lists the parameters in order agrees on each offset.
spec fn Layout.appends(self, placed: Placement, alignment: Int, before: Layout) -> Bool {
  0 <= placed.offset - before.used[Int(placed.frequency)] < alignment
    and every block, used in @used {
      used == if block == Int(placed.frequency) { end_of(placed) } else { before.used[block] }
    }
}

// Each block has the size that it had in `before`, and ends at the same byte. That's all that a
// later declaration's offset depends on, so it goes where it would have gone there.
spec fn Layout.has_room_of(self, before: Layout) -> Bool {
  @used == before.used
    and every frequency: Frequency { @block_size(frequency) == before.block_size(frequency) }
}

// `field` has the full name of `fields[at]`, is where the device expects it, and is inside its
// record.
spec fn is_placed_in(record: Placement, fields: [Field], at: Int, field: Placement) -> Bool {
  require 0 <= at < fields.size

  shape = fields[at].1
  field.is_field
    and field.name.bytes == record.name.bytes + ['.'] + fields[at].0.bytes
    and field.frequency == record.frequency
    and field.stride == record.stride
    and field.count == record.count
    and field.offset == record.offset + start_after(fields[..at], shape)
    and field.offset + device.size_of(shape) <= record.offset + record.stride
    and offsets_in(field.pieces) == offsets_of_shape(shape, 0)
}

// Two handles stand for some of the same numbers only if they have an item in common, and are for
// one parameter, or for a record and one of its own fields.
pub spec fn Layout.may_overlap(self, a: Parameter, b: Parameter) -> Bool {
  max(a.first, b.first) < min(a.first + a.count, b.first + b.count)
    and (a.index == b.index
      or is_field_of(@placements, a.index, b.index)
      or is_field_of(@placements, b.index, a.index))
}

pub fn Layout.new() -> Layout {
  claim result.placements.is_empty() and every used in result.used { used == 0 }

  Layout {}
}

// Declares a single value, such as a color or a matrix.
pub fn Layout.add(edit self, name: Str, frequency: Frequency, shape: Shape) -> Parameter
    fails DeclarationError {
  claim never panics
  claim if fails { identical(self, old self) }
  claim if succeeds {
    placed = @placements[result.index]
    not placed.is_field and placed.frequency == frequency and placed.offset % shape.alignment == 0
  }

  claim if succeeds { @declares(result, name, 1, offsets_of_shape(shape, 0)) }
  claim if succeeds {
    result.meaning() == Meaning { name, frequency, item: :plain(shape) }
  }

  claim if succeeds {
    placed = @placements[result.index]
    @appends(placed, shape.alignment, old self) and placed.stride == device.size_of(shape)
  }

  @check_name(name)
  size = device.size_of(shape)
  offset = @reserve(name, frequency, shape.alignment, size, 1)
  signature = Signature.of_shape(name, frequency, shape)
  @register(place(name, frequency, shape, offset, size, 1), signature)
}

// Declares an array, such as a skeleton's matrices.
pub fn Layout.add_array(
  edit self,
  name: Str,
  frequency: Frequency,
  shape: Shape,
  count: Size,
) -> Parameter fails DeclarationError {
  claim never panics
  claim if fails { identical(self, old self) }
  claim if succeeds {
    placed = @placements[result.index]
    not placed.is_field
      and placed.frequency == frequency
      and placed.offset % 16 == 0
      and placed.stride % 16 == 0
  }

  claim if succeeds { @declares(result, name, count, offsets_of_shape(shape, 0)) }
  claim if succeeds {
    result.meaning() == Meaning { name, frequency, item: :plain(shape) }
  }

  claim if succeeds {
    placed = @placements[result.index]
    (count == 0 or @appends(placed, 16, old self))
      and 0 <= placed.stride - device.size_of(shape) < 16
  }

  claim if count == 0 { @has_room_of(old self) }

  @check_name(name)
  stride = device.size_of(shape).round_up(register_size)
  offset = @reserve(name, frequency, register_size, stride, count)
  signature = Signature.of_shape(name, frequency, shape)
  @register(place(name, frequency, shape, offset, stride, count), signature)
}

// Declares an array of records, such as lights. Each field is also an array that can be set by
// itself, which `find` knows by a name such as "lights.color".
pub fn Layout.add_records(
  edit self,
  name: Str,
  frequency: Frequency,
  fields: [Field],
  count: Size,
) -> Parameter fails DeclarationError {
  claim never panics
  claim if fails { identical(self, old self) }
  claim if succeeds {
    placed = @placements[result.index]
    not placed.is_field
      and placed.frequency == frequency
      and placed.offset % 16 == 0
      and placed.stride % 16 == 0
  }

  claim if succeeds { @declares(result, name, count, offsets_of_record(fields)) }
  claim if succeeds {
    result.meaning() == Meaning { name, frequency, item: :record(fields) }
  }

  claim if succeeds {
    placed = @placements[result.index]
    (count == 0 or @appends(placed, 16, old self))
      and 0 <= placed.stride - end_of_fields(fields) < 16
  }

  claim if count == 0 { @has_room_of(old self) }

  // Each field is inside its record, where the device expects it, and is an array of its shape.
  claim if succeeds {
    @placements.size == result.index + 1 + fields.size and every at in 0..fields.size {
      is_placed_in(@placements[result.index], fields, at, @placements[result.index + 1 + at])
        and @item_at(result.index + 1 + at) == :plain(fields[at].1)
    }
  }

  @check_name(name)
  @check_fields(name, fields)
  Record { numbers, field_offsets, pieces, packed_size, size } = arrange(fields)
  stride = size.round_up(register_size)
  offset = @reserve(name, frequency, register_size, stride, count)
  records = @register(
    Placement { name, frequency, numbers, offset, stride, count, packed_size, pieces },
    Signature.of_record(name, frequency, fields),
  )
  spec record = @placements[records.index]
  for at, (field, shape) in fields {
    invariant @placements.size == records.index + 1 + at
    invariant identical(@placements[..records.index], old @placements)
    invariant identical(@placements[records.index], record)
    invariant @used[Int(frequency)] >= offset + stride * count
    invariant if count == 0 { @used == old @used } else { @appends(record, 16, old self) }
    invariant every done in 0..at {
      is_placed_in(record, fields, done, @placements[records.index + 1 + done])
        and @item_at(records.index + 1 + done) == :plain(fields[done].1)
    }

    invariant every done in records.index + 1..@placements.size {
      sibling = @placements[done]
      sibling.is_field
        and sibling.stride == stride
        and offset <= sibling.offset
        and sibling.offset + extent(sibling.pieces) <= offset + end_of_fields(fields[..at])
    }

    placed =
      place(field_name(name, field), frequency, shape, offset + field_offsets[at], stride, count)
    prove end_of_fields(fields[..at]) <= field_offsets[at]
    signature = Signature.of_shape(placed.name, frequency, shape)
    _ = @register(Placement { ..placed, is_field: true }, signature)
  }

  records
}

pub fn Layout.find(self, name: Str) -> Parameter? {
  claim (result is none) == every placed in @placements { placed.name != name }
  claim if result is some(found) {
    @placement(found) is some(placed)
      and placed.name == name
      and found.first == 0
      and found.count == placed.count
  }

  @by_name.get(name)
}

// Returns none unless the parameter at the handle's position has the name, frequency and kind of
// item that the handle was made for, and has the handle's items.
pub inline fn Layout.placement(self, parameter: Parameter) -> read Placement? {
  from self
  claim (result is not none)
    == (@placements.get(parameter.index) is some(here)
      and here.name == parameter.meaning().name
      and here.frequency == parameter.meaning().frequency
      and @item_at(parameter.index) == parameter.meaning().item
      and parameter.first + parameter.count <= here.count)

  placed = try @placements.get(parameter.index)
  if @signatures[parameter.index] != parameter.signature { return none }
  if parameter.first + parameter.count > placed.count { return none }
  placed
}

// The size of one block, before any padding to the device's binding alignment.
pub fn Layout.block_size(self, frequency: Frequency) -> Size {
  claim result % 16 == 0 and @used[Int(frequency)] <= result < @used[Int(frequency)] + 16
  claim result <= promised_max_bytes()

  @used[Int(frequency)].round_up(register_size)
}

// Whether both layouts have the same parameters in the same order.
pub fn are_declared_alike(a: Layout, b: Layout) -> Bool {
  claim result
    == (a.placements == b.placements
      and every at in 0..a.placements.size { a.item_at(at) == b.item_at(at) })

  a.placements == b.placements and a.signatures == b.signatures
}

fn Layout.check_name(self, name: Str) {
  if @by_name.has(name) { fail DeclarationError.duplicate_name(name) }
}

fn Layout.check_fields(self, name: Str, fields: [Field]) {
  if fields.is_empty() { fail DeclarationError.no_fields(name) }

  var seen = Set<Text>()
  for (field, _) in fields {
    full_name = field_name(name, field)
    @check_name(full_name)
    if seen.has(field) { fail DeclarationError.duplicate_name(full_name) }
    seen.add(field)
  }
}

fn field_name(record: Str, field: Str) -> Text { "{record}.{field}" }

// Takes room for `count` items at the end of a block, and returns where it starts. An empty array
// takes none, and is said to be at 0, which is aligned and leaves its fields' offsets addressable.
fn Layout.reserve(
  edit self,
  name: Str,
  frequency: Frequency,
  alignment: Alignment,
  stride: Size,
  count: Size,
) -> Size {
  if count == 0 { return 0 }

  offset = @used[Int(frequency)].round_up(alignment)
  end = i128(offset) + i128(stride) * count
  if end > max_bytes { fail DeclarationError.too_large(name) }
  @used[Int(frequency)] = offset + stride * count
  offset
}

fn Layout.register(edit self, take placement: Placement, take signature: Signature) -> Parameter {
  proved require is_signature_of(placement, signature)
  proved require is_inside(placement, @used)
  proved require every earlier in @placements { are_apart(earlier, placement) }
  proved require fits_its_stride(placement), reach(placement) <= @used[Int(placement.frequency)]
  proved require every j, earlier in @placements {
    if is_field_of(@placements + [placement], @placements.size, j) {
      is_within(placement, earlier)
    } else {
      is_clear_of(placement, earlier)
    }
  }

  parameter = Parameter { index: @placements.size, signature, first: 0, count: placement.count }
  @by_name[placement.name] = parameter
  @placements.push(placement)
  @signatures.push(signature)
  parameter
}

fn place(
  name: Str,
  frequency: Frequency,
  shape: Shape,
  offset: Size,
  stride: Size,
  count: Size,
) -> Placement {
  claim are_in_order(result.pieces), 0 < extent(result.pieces) <= device.size_of(shape)
  claim offsets_in(result.pieces) == offsets_of_shape(shape, 0)
  claim result.packed_size == 4 * offsets_in(result.pieces).size

  packed_size = device.packed_size(shape)
  pieces = device.pieces(shape)
  Placement { name, frequency, numbers: shape.numbers, offset, stride, count, packed_size, pieces }
}

// How one record is arranged, in bytes from its start. The size leaves out the padding at its end.
type Record {
  numbers: Numbers,
  field_offsets: List<Size>,
  pieces: List<Piece>,
  packed_size: Size,
  size: Size,
}

fn arrange(fields: [Field]) -> Record {
  claim result.field_offsets.size == fields.size and every at, (_, shape) in fields {
    result.field_offsets[at] == start_after(fields[..at], shape)
      and result.field_offsets[at] + device.size_of(shape) <= result.size
  }

  claim result.size == end_of_fields(fields)
  claim are_in_order(result.pieces), extent(result.pieces) <= result.size
  claim offsets_in(result.pieces) == offsets_of_record(fields)
  claim result.packed_size == 4 * offsets_in(result.pieces).size

  // A field takes at most 64 bytes, after less than 16 of padding. So no size here overflows.
  claim fields.size <= result.packed_size, result.size <= 80 * fields.size

  var field_offsets = List<Size>(), pieces = List<Piece>(), packed_size: Size = 0, size: Size = 0
  for done, (_, shape) in fields {
    invariant size == end_of_fields(fields[..done])
    invariant done <= packed_size <= 64 * done and size <= 80 * done
    invariant field_offsets.size == done and every at in 0..done {
      field_offsets[at] == start_after(fields[..at], fields[at].1)
        and field_offsets[at] + device.size_of(fields[at].1) <= size
    }

    invariant offsets_in(pieces) == offsets_of_record(fields[..done])

    start: Size = size.round_up(shape.alignment)
    field_offsets.push(start)
    add_pieces(edit pieces, shape, start)
    packed_size += device.packed_size(shape)
    size = start + device.size_of(shape)
  }

  Record { numbers: kind_of_numbers(fields), field_offsets, pieces, packed_size, size }
}

// Adds the pieces of a field that begins at `start`.
fn add_pieces(edit pieces: List<Piece>, shape: Shape, start: Size) {
  proved require are_in_order(pieces), extent(pieces) <= start, start % shape.alignment == 0

  // No shape has more than 64 bytes, so each piece's offset fits in a Size.
  proved require start + 64 <= Size.largest()
  claim are_in_order(pieces), extent(pieces) <= start + device.size_of(shape)
  claim offsets_in(pieces) == offsets_in(old pieces) + offsets_of_shape(shape, start)
  claim offsets_in(pieces).size == offsets_in(old pieces).size + shape.rows * shape.columns

  for column, piece in device.pieces(shape) {
    invariant extent(pieces)
      <= if column == 0 { start } else { start + 16 * (column - 1) + 4 * shape.rows }
    invariant offsets_in(pieces)
      == offsets_in(old pieces) + offsets.offsets_of_columns(start, shape.rows, column)
    invariant offsets_in(pieces).size == offsets_in(old pieces).size + shape.rows * column

    add_piece(edit pieces, start + piece.offset, piece.words)
  }
}

// Fields that touch in one register, such as a vec3 and a float, are copied as one piece.
fn add_piece(edit pieces: List<Piece>, offset: Size, words: device.Extent) {
  proved require are_in_order(pieces), extent(pieces) <= offset
  proved require offset % 4 == 0, offset % 16 + 4 * words <= 16
  claim are_in_order(pieces), extent(pieces) == offset + 4 * words
  claim offsets_in(pieces) == offsets_in(old pieces) + offsets.run_of_words(offset, words)

  if offset % register_size != 0
      and pieces.last() is some(last)
      and last.offset + last.words * word_size == offset {
    pieces[pieces.size - 1].words += words
  } else {
    pieces.push(Piece { offset, words })
  }
}

fn kind_of_numbers(fields: [Field]) -> Numbers {
  if fields.all(((_, shape)) => shape.numbers == :floats) { return :floats }
  if fields.all(((_, shape)) => shape.numbers == :ints) { :ints } else { :mixed }
}

// Two handles that may not overlap have no byte in common.
pub proof fn numbers_are_apart(
  layout: Layout,
  a: Parameter,
  a_number: Int,
  b: Parameter,
  b_number: Int,
) {
  require layout.placement(a) is some(placed) and 0 <= a_number < numbers_in(placed, a.count)
  require layout.placement(b) is some(placed) and 0 <= b_number < numbers_in(placed, b.count)
  require not layout.may_overlap(a, b)
  claim if layout.placement(a) is some(x)
      and layout.placement(b) is some(y)
      and x.frequency == y.frequency {
    distance = start_of(x, a.first)
      + padded_offset(x, a_number)
      - start_of(y, b.first)
      - padded_offset(y, b_number)
    distance >= 4 or distance <= -4
  }

  (x, y) = (layout.placements[a.index], layout.placements[b.index])
  (i, j) = (a.first + item_of(x, a_number), b.first + item_of(y, b_number))
  number_is_in_its_item(x, a.first, a.count, a_number)
  number_is_in_its_item(y, b.first, b.count, b_number)
  if x.frequency != y.frequency { return }
  items_are_apart(x, i, y, j)
  items_are_apart(y, j, x, i)
}
