// Converts tightly packed values to the device's arrangement.
import ./device { word_size }
import ./layout { Placement }

// The bytes from the first number of `count` items to the end of their last.
pub inline fn padded_size(placed: Placement, count: Size) -> Size {
  require count > 0

  (count - 1) * placed.stride + placed.word_offsets[placed.word_offsets.size - 1] + word_size
}

// Stores `count` items in `bytes`, which has their padded size. The bytes between their numbers
// are left alone, since a record's other fields may be there.
pub inline fn spread(
  edit bytes: [u8],
  placed: Placement,
  count: Size,
  packed_size: Size,
  word_at: fn(Size) -> u32,
) {
  // With no padding to skip, as in a mat4 or an array of vec4s, this is a plain copy.
  if bytes.size == packed_size {
    for at in 0..packed_size / word_size { bytes.store_le32(at * word_size, word_at(at)) }
    return
  }

  words = placed.word_offsets.size
  for item in 0..count {
    for word, offset in placed.word_offsets {
      bytes.store_le32(item * placed.stride + offset, word_at(item * words + word))
    }
  }
}
