// One block's bytes, and how they differ from the device's.
//
// A write only notes which 64-byte lines it touched. A draw then compares those lines with a copy
// of what the device has. So the work follows the size of the edits and not of the block, and a
// value that's changed and changed back costs no upload.
import masks
import ./device { word_size }
import ./ranges { Ranges }

const line_size = 64
const lines_per_group = 64

pub type Block {
  size: Size,

  // Both of these are padded with zeros to whole lines, so that a comparison has no ragged end.
  current: List<u8>,
  sent: List<u8>,

  // While this is false, the device may hold anything, and `sent` means nothing.
  is_device_known: Bool = false,

  // A bit for each line that was written since the last draw, in groups of 64. Only the groups in
  // `first_group..end_group` can have any bits set.
  touched: List<u64>,
  first_group: Size,
  end_group: Size = 0,

  // Kept between draws so that its memory is reused.
  uploads: Ranges,
}

// Makes a block of zeros, which the first draw uploads whole.
pub fn Block.new(size: Size, upload_cost: Size) -> Block {
  lines = size.ceil_div(line_size)
  groups = lines.ceil_div(lines_per_group)
  Block {
    size,
    current: List.filled(lines * line_size, u8(0)),
    sent: List.filled(lines * line_size, u8(0)),
    touched: List.filled(groups, u64(0)),
    first_group: groups,
    uploads: Ranges.new(upload_cost),
  }
}

pub fn Block.bytes(self) -> [u8] { @current[..@size] }

// Lets `write` change the bytes in `start..end`, which the next draw will look at.
pub inline fn Block.edit_bytes(edit self, start: Size, end: Size, write: fn(edit [u8])) {
  require start < end <= @size

  @touch(start / line_size, (end - 1) / line_size)
  write(edit @current[start..end])
}

inline fn Block.touch(edit self, first_line: Size, last_line: Size) {
  first = first_line / lines_per_group
  last = last_line / lines_per_group
  from_first_line = u64.max_value() <<% (first_line % lines_per_group)
  to_last_line = u64.max_value() >> (63 - last_line % lines_per_group)
  if first == last {
    @touched[first] |= from_first_line & to_last_line
  } else {
    @touched[first] |= from_first_line
    @touched[first + 1..last].fill(u64.max_value())
    @touched[last] |= to_last_line
  }

  @first_group = min(@first_group, first)
  @end_group = max(@end_group, last + 1)
}

pub fn Block.forget_device(edit self) { @is_device_known = false }

// Calls `send` with the offset and bytes of each range that brings the device up to date.
pub inline fn Block.send_changes<E>(edit self, send: fn(Size, [u8]) fails E) fails E {
  if @is_device_known and @first_group >= @end_group { return }

  @uploads.clear()
  if not @is_device_known { @plan_whole_upload() }
  @plan_touched_lines()

  // If an upload fails, this is left false, and the next draw starts over.
  @is_device_known = false
  for range in @uploads.list { send(range.start, @current[range.start..range.end]) }
  @is_device_known = true
}

fn Block.plan_whole_upload(edit self) {
  @sent.copy_from(@current)
  if @size > 0 { @uploads.add(0, @size) }
}

simd fn Block.plan_touched_lines(edit self) {
  for group in @first_group..@end_group {
    var lines = replace(edit @touched[group], 0)
    while lines != 0 {
      decreases lines

      start: Size = (group * lines_per_group + masks.first_set_bit(lines)) * line_size
      lines = masks.clear_first_set_bit(lines)
      changed = sync_line(@current[start..start + line_size], edit @sent[start..start + line_size])
      if changed != 0 { add_changed_words(edit @uploads, start, changed) }
    }
  }

  @first_group = @touched.size
  @end_group = 0
}

// Copies a line to `sent`, and returns a bit for each of its 16 words that was different.
inline fn sync_line(current: [u8], edit sent: [u8]) -> u16 {
  require current.size == line_size, sent.size == line_size

  changed = masks.bitmask_x16(word => {
    current.load_le32(word * word_size) != sent.load_le32(word * word_size)
  })

  if changed != 0 { sent.copy_from(current) }
  changed
}

// Adds each run of set bits in `changed` as a range of the line that begins at `start`.
inline fn add_changed_words(edit uploads: Ranges, start: Size, changed: u16) {
  require changed != 0

  // With a usual upload cost, even the widest gap inside a line is sent, so only its ends matter.
  if uploads.joins(line_size - 2 * word_size) {
    uploads.add(
      start + changed.trailing_zeros() * word_size,
      start + changed.bit_width() * word_size,
    )
    return
  }

  // Each run gives two edges: its first word, and the word after its last.
  var edges = u64(changed) ^ (u64(changed) << 1)
  while edges != 0 {
    decreases edges

    first = masks.first_set_bit(edges)
    edges = masks.clear_first_set_bit(edges)
    uploads.add(start + first * word_size, start + masks.first_set_bit(edges) * word_size)
    edges = masks.clear_first_set_bit(edges)
  }
}
