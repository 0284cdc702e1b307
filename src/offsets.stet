// Where a parameter's numbers are, in words that only claims use. Nothing here is compiled.
import ./device { Piece, Shape }
import ./layout { Field, Placement }

// The offset of each number that some pieces hold, in packed order.
pub spec fn offsets_in(pieces: [Piece]) -> [Int] {
  last = pieces.last() else return []
  offsets_in(pieces[..pieces.size - 1]) + run_of_words(last.offset, last.words)
}

pub spec fn run_of_words(start: Int, count: Int) -> [Int] {
  range_list(0, count).map(word => start + 4 * word)
}

// Where the device expects each number of a value that begins at `start`.
pub spec fn offsets_of_shape(shape: Shape, start: Int) -> [Int] {
  offsets_of_columns(start, shape.rows, shape.columns)
}

pub spec fn offsets_of_columns(start: Int, rows: Int, columns: Int) -> [Int] {
  if columns <= 0 { return [] }
  offsets_of_columns(start, rows, columns - 1) + run_of_words(start + 16 * (columns - 1), rows)
}

// The pieces are in order, and none overlaps the next or crosses into another register.
pub spec fn are_in_order(pieces: [Piece]) -> Bool {
  every i, piece in pieces {
    piece.offset % 4 == 0
      and piece.offset % 16 + 4 * piece.words <= 16
      and (i == 0 or pieces[i - 1].offset + 4 * pieces[i - 1].words <= piece.offset)
  }
}

// Where the last number of some pieces ends.
pub spec fn extent(pieces: [Piece]) -> Int {
  if pieces.last() is some(last) { last.offset + 4 * last.words } else { 0 }
}

// An item has as many numbers as its packed size says, and they end before the next item begins.
pub spec fn fits_its_stride(placed: Placement) -> Bool {
  placed.pieces.size > 0
    and are_in_order(placed.pieces)
    and placed.packed_size == 4 * offsets_in(placed.pieces).size
    and extent(placed.pieces) <= placed.stride
}

// Where the last number of the last item ends.
pub spec fn reach(placed: Placement) -> Int {
  placed.offset + placed.stride * placed.count - placed.stride + extent(placed.pieces)
}

// `later` has no items, or comes after all of `earlier`, or else each of its items is between two
// of `earlier`'s.
pub spec fn is_clear_of(later: Placement, earlier: Placement) -> Bool {
  later.frequency != earlier.frequency
    or later.count == 0
    or reach(earlier) <= later.offset
    or (later.stride == earlier.stride
      and earlier.offset + extent(earlier.pieces) <= later.offset
      and later.offset + extent(later.pieces) <= earlier.offset + earlier.stride)
}

// Each item of `field` is inside the same item of `record`.
pub spec fn is_within(field: Placement, record: Placement) -> Bool {
  field.stride == record.stride
    and record.offset <= field.offset
    and field.offset + extent(field.pieces) <= record.offset + record.stride
}

// A record's fields are the placements that directly follow it.
pub spec fn is_field_of(placements: [Placement], field: Int, record: Int) -> Bool {
  0 <= record < field < placements.size
    and not placements[record].is_field
    and every at in record + 1..=field { placements[at].is_field }
}

// Where the device expects a field to begin, after these others in its record.
pub spec fn start_after(earlier: [Field], shape: Shape) -> Int {
  aligned(end_of_fields(earlier), shape)
}

pub spec fn end_of_fields(fields: [Field]) -> Int {
  (_, shape) = fields.last() else return 0
  aligned(end_of_fields(fields[..fields.size - 1]), shape) + device.size_of(shape)
}

// The first offset from this one on where the shape may begin.
pub spec fn aligned(offset: Int, shape: Shape) -> Int {
  match shape.alignment {
    4 => (offset + 3) / 4 * 4
    8 => (offset + 7) / 8 * 8
    else => (offset + 15) / 16 * 16
  }
}

// A record's numbers are those of its fields, one field after another.
pub spec fn offsets_of_record(fields: [Field]) -> [Int] {
  (_, shape) = fields.last() else return []
  earlier = fields[..fields.size - 1]
  offsets_of_record(earlier) + offsets_of_shape(shape, start_after(earlier, shape))
}

// Where an item begins in its block.
pub spec fn start_of(placed: Placement, item: Int) -> Int { placed.offset + item * placed.stride }

// How many numbers there are in this many items.
pub spec fn numbers_in(placed: Placement, items: Int) -> Int {
  items * offsets_in(placed.pieces).size
}

// Which item has the number with this index in the packed array.
pub spec fn item_of(placed: Placement, number: Int) -> Int {
  number / max(offsets_in(placed.pieces).size, 1)
}

// Where the number with this index in the packed array is, from the array's start.
pub spec fn padded_offset(placed: Placement, number: Int) -> Int {
  opaque

  in_item = offsets_in(placed.pieces)
  if in_item.size == 0 or number < 0 { return 0 }
  number / in_item.size * placed.stride + in_item[number % in_item.size]
}

// Only the first `count` numbers of the items at `start` may differ.
pub spec fn keeps_other_bytes(
  before: [u8],
  after: [u8],
  placed: Placement,
  start: Int,
  count: Int,
) -> Bool {
  after.size == before.size and every at in 0..after.size {
    after[at] == before[at]
      or any number in 0..count { 0 <= at - start - padded_offset(placed, number) < 4 }
  }
}

pub spec fn holds_word(bytes: [u8], at: Int, word: u32) -> Bool {
  0 <= at <= bytes.size - 4 and bytes.load_le32(at) == word
}
