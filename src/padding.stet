// Converts tightly packed values to the device's arrangement.
import ./device { word_size }
import ./layout { Placement }

// The bytes from the first number of `count` items to the end of their last.
pub inline fn padded_size(placed: Placement, count: Size) -> Size {
  require count > 0

  last = placed.pieces[placed.pieces.size - 1]
  (count - 1) * placed.stride + last.offset + last.words * word_size
}

// Stores `count` items in `bytes`, which has their padded size. The bytes between their numbers
// are left alone, since a record's other fields may be there.
pub inline fn spread(
  edit bytes: [u8],
  placed: Placement,
  count: Size,
  packed_size: Size,
  word_at: fn(Size) -> u32,
) {
  // With no padding to skip, as in a mat4 or an array of vec4s, this is a plain copy.
  if bytes.size == packed_size {
    for at in 0..packed_size / word_size { bytes.store_le32(at * word_size, word_at(at)) }
    return
  }

  var from: Size = 0
  for item in 0..count {
    for piece in placed.pieces {
      to: Size = item * placed.stride + piece.offset
      match piece.words {
        4 => store_words<4>(edit bytes, to, from, word_at)
        3 => store_words<3>(edit bytes, to, from, word_at)
        2 => store_words<2>(edit bytes, to, from, word_at)
        else => store_words<1>(edit bytes, to, from, word_at)
      }

      from += piece.words
    }
  }
}

// With its count known to the compiler, this is a few instructions and no loop.
inline fn store_words<n>(edit bytes: [u8], to: Size, from: Size, word_at: fn(Size) -> u32) {
  edit target = bytes[to..to + n * word_size]
  for word in 0..n { target.store_le32(word * word_size, word_at(from + word)) }
}
