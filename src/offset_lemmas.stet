// What follows from a placement that fits its stride.
import ./device { Piece }
import ./layout { Placement }
import ./offsets {
  are_in_order, extent, fits_its_stride, numbers_in, offsets_in, padded_offset, is_clear_of,
  is_within, item_of, start_of,
}

// An item's numbers are in order, at least a word apart, and end where its pieces do.
pub proof fn item_is_in_order(pieces: [Piece]) {
  spec in_item = offsets_in(pieces)

  require are_in_order(pieces)

  claim in_item.size >= pieces.size
  claim if pieces.size > 0 { in_item[in_item.size - 1] + 4 == extent(pieces) }
  claim every i in 0..in_item.size {
    4 * i <= in_item[i] <= extent(pieces) - 4 * (in_item.size - i)
  }

  claim every j in 0..in_item.size {
    every i in 0..j { in_item[j] - in_item[i] >= 4 * (j - i) }
  }

  if pieces.size > 0 { item_is_in_order(pieces[..pieces.size - 1]) }
}

// The padded offset of a number, from its item and its index within that.
pub proof fn number_of_item(placed: Placement, item: Int, within: Int) {
  spec in_item = offsets_in(placed.pieces)

  require item >= 0, 0 <= within < in_item.size

  claim padded_offset(placed, numbers_in(placed, item) + within)
    == item * placed.stride + in_item[within]
}

// Padding never brings two numbers closer than they are when they're packed.
pub proof fn padding_only_spreads(placed: Placement, first: Int, second: Int) {
  require fits_its_stride(placed), 0 <= first <= second
  claim padded_offset(placed, second) - padded_offset(placed, first) >= 4 * (second - first)

  item_is_in_order(placed.pieces)
  each_item = offsets_in(placed.pieces).size
  (a, b) = (first / each_item, second / each_item)
  if a < b { mul_monotonic(4 * each_item, placed.stride, b - a - 1) }
}

// The numbers of some items lie between the start of the first and the end of the last.
pub proof fn numbers_are_in_items(placed: Placement, items: Int) {
  spec count = numbers_in(placed, items)
  spec end = (items - 1) * placed.stride + extent(placed.pieces)

  require fits_its_stride(placed), items >= 0

  claim count >= items
  claim every number in 0..count {
    4 * number <= padded_offset(placed, number) <= end - 4 * (count - number)
  }

  item_is_in_order(placed.pieces)
  if items == 0 { return }

  // Each number is at least as far from the first and the last as it is when they're packed.
  prove every number in 0..count {
    4 * number <= padded_offset(placed, number) <= end - 4 * (count - number)
  } by {
    padding_only_spreads(placed, 0, number)          // From the first.
    padding_only_spreads(placed, number, count - 1)  // To the last.
  }
}

// The numbers of one piece are next to each other.
pub proof fn numbers_of_piece(placed: Placement, item: Int, at: Int) {
  spec earlier = offsets_in(placed.pieces[..at]).size
  spec piece = placed.pieces[at]

  require item >= 0, 0 <= at < placed.pieces.size

  claim offsets_in(placed.pieces[..at + 1]).size == earlier + piece.words
  claim earlier + piece.words <= offsets_in(placed.pieces).size
  claim every word in 0..piece.words {
    padded_offset(placed, numbers_in(placed, item) + earlier + word)
      == item * placed.stride + piece.offset + 4 * word
  }

  offsets_grow(placed.pieces, at + 1)
}

proof fn offsets_grow(pieces: [Piece], count: Int) {
  require 0 <= count <= pieces.size
  claim offsets_in(pieces[..count]).is_prefix_of(offsets_in(pieces))

  if count < pieces.size { offsets_grow(pieces[..pieces.size - 1], count) }
}

// A number of the items `first..first + count` lies inside one of them.
pub proof fn number_is_in_its_item(placed: Placement, first: Int, count: Int, number: Int) {
  spec item = item_of(placed, number)
  spec within =
    start_of(placed, first) + padded_offset(placed, number) - start_of(placed, first + item)

  require fits_its_stride(placed), 0 <= number < numbers_in(placed, count)

  claim 0 <= item < count, 0 <= within <= extent(placed.pieces) - 4

  item_is_in_order(placed.pieces)
}

// Items of placements that are clear of each other share no byte, and nor do different items of a
// record and its field.
pub proof fn items_are_apart(a: Placement, a_item: Int, b: Placement, b_item: Int) {
  spec a_start = start_of(a, a_item)
  spec b_start = start_of(b, b_item)

  require fits_its_stride(a), fits_its_stride(b), a.frequency == b.frequency
  require 0 <= a_item < a.count, 0 <= b_item < b.count

  claim if is_clear_of(a, b) or (is_within(a, b) and a_item != b_item) {
    a_start + extent(a.pieces) <= b_start or b_start + extent(b.pieces) <= a_start
  }
}
