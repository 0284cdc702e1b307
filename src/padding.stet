// Converts tightly packed values to the device's arrangement.
import ./device { word_size }
import ./layout { Placement }
import ./offset_lemmas { numbers_are_in_items, numbers_of_piece, padding_only_spreads }
import ./offsets {
  extent, fits_its_stride, holds_word, keeps_other_bytes, numbers_in, offsets_in, padded_offset,
}

// The bytes from the first number of `count` items to the end of their last. The caller has to show
// that they fit in a Size, which they do if the items are inside a block.
pub inline fn padded_size(placed: Placement, count: Size) -> Size {
  require count > 0
  proved require placed.pieces.size > 0,
    (count - 1) * placed.stride + extent(placed.pieces) <= Size.largest()

  last = placed.pieces[placed.pieces.size - 1]
  (count - 1) * placed.stride + last.offset + last.words * word_size
}

// Stores `count` items in `bytes`, which has their padded size. The bytes between their numbers
// are left alone, since a record's other fields may be there.
pub inline fn spread(
  edit bytes: [u8],
  placed: Placement,
  count: Size,
  packed_size: Size,
  word_at: fn(Size) -> u32,
) {
  proved require fits_its_stride(placed), count > 0, packed_size == 4 * numbers_in(placed, count)
  proved require bytes.size == (count - 1) * placed.stride + extent(placed.pieces)
  claim keeps_other_bytes(old bytes, bytes, placed, 0, numbers_in(placed, count))
  claim every number in 0..numbers_in(placed, count) {
    holds_word(bytes, padded_offset(placed, number), word_at(number))
  }

  proof numbers_are_in_items(placed, count)

  // With no padding to skip, as in a mat4 or an array of vec4s, this is a plain copy.
  if bytes.size == packed_size {
    for at in 0..packed_size / word_size {
      invariant keeps_other_bytes(old bytes, bytes, placed, 0, at)
      invariant every number in 0..at {
        holds_word(bytes, padded_offset(placed, number), word_at(number))
      }

      prove padded_offset(placed, at) == 4 * at
      bytes.store_le32(at * word_size, word_at(at))
    }

    return
  }

  var from: Size = 0
  for item in 0..count {
    invariant from == numbers_in(placed, item)
    invariant keeps_other_bytes(old bytes, bytes, placed, 0, from)
    invariant every number in 0..from {
      holds_word(bytes, padded_offset(placed, number), word_at(number))
    }

    proof mul_monotonic(item + 1, count, offsets_in(placed.pieces).size)
    for at, piece in placed.pieces {
      invariant from == numbers_in(placed, item) + offsets_in(placed.pieces[..at]).size
      invariant keeps_other_bytes(old bytes, bytes, placed, 0, from)
      invariant every number in 0..from {
        holds_word(bytes, padded_offset(placed, number), word_at(number))
      }

      proof numbers_of_piece(placed, item, at)
      to: Size = item * placed.stride + piece.offset

      // The piece's numbers go at `to`, which is after every earlier number and inside `bytes`.
      prove padded_offset(placed, from) == to
      prove every number in from..from + piece.words {
        padded_offset(placed, number) == to + 4 * (number - from)
      }

      prove every number in 0..from { padded_offset(placed, number) + 4 <= to } by {
        padding_only_spreads(placed, number, from)
      }

      prove from + piece.words <= numbers_in(placed, count)
      prove padded_offset(placed, from + piece.words - 1) + 4 <= bytes.size
      prove 0 <= to and to + 4 * piece.words <= bytes.size
      spec before = bytes
      match piece.words {
        4 => store_words<4>(edit bytes, to, from, word_at)
        3 => store_words<3>(edit bytes, to, from, word_at)
        2 => store_words<2>(edit bytes, to, from, word_at)
        else => store_words<1>(edit bytes, to, from, word_at)
      }

      // Only those words were written.
      prove every other in 0..bytes.size {
        to <= other < to + 4 * piece.words or bytes[other] == before[other]
      }

      prove every number in from..from + piece.words {
        holds_word(bytes, to + 4 * (number - from), word_at(number))
      }

      prove every other in to..to + 4 * piece.words {
        0 <= other - padded_offset(placed, from + (other - to) / 4) < 4
      }

      from += piece.words
    }
  }
}

// With its count known to the compiler, this is a few instructions and no loop.
inline fn store_words<n>(edit bytes: [u8], to: Size, from: Size, word_at: fn(Size) -> u32) {
  edit target = bytes[to..to + n * word_size]
  for word in 0..n { target.store_le32(word * word_size, word_at(from + word)) }
}
