// One buffer's bytes, and how they differ from the device's. It may hold a row of blocks.
//
// A write only notes which 64-byte lines it touched. A draw then compares those lines with a copy
// of what the device has. So a value that's changed and changed back costs no upload, and the bytes
// between two writes cost nothing, however far apart they are.
import masks
import ./change { Change, are_right_uploads }
import ./device { word_size }
import ./ranges { Range, Ranges }

const line_size = 64
const lines_per_group = 64
const group_size = lines_per_group * line_size

pub type Buffer {
  size: Size,

  // Both of these are padded with zeros to whole lines, so that a comparison has no ragged end.
  current: List<u8>,
  sent: List<u8> = [],

  // While this is false, the device may hold anything, and `sent` means nothing. It's empty until
  // the first draw, so that a snapshot holds its bytes only once.
  is_device_known: Bool = false,

  // A bit for each line that was written since the last draw, in groups of 64.
  touched: List<u64>,

  // The groups that have any bits set, in the order that they were first written.
  touched_groups: List<Size> = [],

  // Kept between draws so that its memory is reused.
  uploads: Ranges,

  // Each range that a `send` has accepted. proved/drawing.stet shows that these are the real calls.
  pub readonly history: ProofOnly<List<Range>> = proof_only([]),
}
  where sent.size == current.size or (sent.is_empty() and not is_device_known),
    size <= current.size <= touched.size * group_size
  claim @size % word_size == 0 and @current.size % line_size == 0
  claim every at in @size..@current.size { @current[at] == 0 }
  claim every at in @size..@sent.size { @sent[at] == 0 }

  // No change can be missed: each is in a line that the next draw looks at.
  claim every at in 0..@sent.size {
    @current[at] == @sent[at] or is_touched(@touched, at / line_size)
  }
  claim every line in 0..@touched.size * lines_per_group {
    if is_touched(@touched, line) { line * line_size < @current.size }
  }
  claim lists_each_once(@touched_groups, @touched)

spec fn lists_each_once(groups: [Size], touched: [u64]) -> Bool {
  every group: Size {
    groups.count_of(group) == Int(group < touched.size and touched[group] != 0)
  }
}

spec fn is_touched(touched: [u64], line: Int) -> Bool {
  0 <= line < touched.size * lines_per_group
    and has_bit(touched[line / lines_per_group], line % lines_per_group)
}

// What the device is taken to hold, or none if it may hold anything.
pub spec fn Buffer.on_device(self) -> [u8]? {
  if @is_device_known { @sent[..@size] } else { none }
}

pub spec fn Buffer.upload_cost(self) -> Int { @uploads.upload_cost }

// Nothing that a caller gave it differs from `before`.
pub spec fn Buffer.has_values_of(self, before: Buffer) -> Bool {
  @size == before.size and @current == before.current and @upload_cost() == before.upload_cost()
}

// A draw that began at `before` has sent just the right ranges, and the device is up to date.
pub spec fn Buffer.is_drawn_from(self, before: Buffer) -> Bool {
  opaque

  before.history.is_prefix_of(@history)
    and are_right_uploads(
      @history[before.history.size..],
      before.on_device(),
      before.bytes(),
      before.upload_cost(),
    )
    and @on_device() == some(before.bytes())
}

// With no group to look at, the device is up to date already.
proof fn untouched_is_drawn(buffer: Buffer) {
  require buffer.is_device_known, buffer.touched_groups.is_empty()
  claim buffer.is_drawn_from(buffer)
}

// Makes a buffer of zeros, which the first draw uploads whole.
pub fn Buffer.new(size: Size, upload_cost: Size) -> Buffer {
  require size % word_size == 0

  lines = size.ceil_div(line_size)
  groups = lines.ceil_div(lines_per_group)
  Buffer {
    size,
    current: List.filled(lines * line_size, u8(0)),
    touched: List.filled(groups, u64(0)),
    uploads: Ranges.new(upload_cost),
  }
}

// Returns a buffer with the same bytes, which knows nothing of any device.
pub fn Buffer.snapshot(self) -> Buffer {
  claim never panics
  claim result.has_values_of(self) and result.on_device() is none

  Buffer {
    size: @size,
    current: @current,
    touched: List.filled(@touched.size, u64(0)),
    uploads: Ranges.new(@uploads.upload_cost),
  }
}

// Adds zeros at the end. The device needs a new buffer for them, so the next draw uploads it whole.
pub fn Buffer.enlarge(edit self, size: Size) {
  require size % word_size == 0, size >= @size
  claim never panics
  claim @on_device() is none and @upload_cost() == (old self).upload_cost()
  claim @bytes().size == size and (old self).bytes().is_prefix_of(@bytes())
  claim every at in (old self).bytes().size..size { @bytes()[at] == 0 }

  lines = size.ceil_div(line_size)
  @touched.grow_to(lines.ceil_div(lines_per_group), 0)
  @current.grow_to(lines * line_size, 0)
  @sent.clear()
  @size = size
  @is_device_known = false
}

pub fn Buffer.bytes(self) -> [u8] { @current[..@size] }

// Lets `write` change the bytes in `start..end`, which the next draw will look at.
pub inline fn Buffer.edit_bytes(edit self, start: Size, end: Size, write: fn(edit [u8])) {
  require start < end <= @size

  @touch(start / line_size, (end - 1) / line_size)
  write(edit @current[start..end])
}

inline fn Buffer.touch(edit self, first_line: Size, last_line: Size) {
  proved require first_line <= last_line, last_line * line_size < @current.size
  claim every line in 0..@touched.size * lines_per_group {
    is_touched(@touched, line)
      == (is_touched(old @touched, line) or first_line <= line <= last_line)
  }

  first = first_line / lines_per_group
  last = last_line / lines_per_group
  from_first_line = u64.max_value() <<% (first_line % lines_per_group)
  to_last_line = u64.max_value() >> (63 - last_line % lines_per_group)
  if first == last {
    @touch_group(first, from_first_line & to_last_line)
  } else {
    @touch_group(first, from_first_line)
    for group in first + 1..last { @touch_group(group, u64.max_value()) }
    @touch_group(last, to_last_line)
  }
}

inline fn Buffer.touch_group(edit self, group: Size, lines: u64) {
  proved require lines != 0,
    every k in 0..lines_per_group {
      if has_bit(lines, k) { (group * lines_per_group + k) * line_size < @current.size }
    }

  if @touched[group] == 0 { @touched_groups.push(group) }
  @touched[group] |= lines
}

pub fn Buffer.forget_device(edit self) { @is_device_known = false }

// Calls `send` with the offset and bytes of each range that brings the device up to date.
pub inline fn Buffer.send_changes<E>(edit self, send: fn(Size, [u8]) fails E) fails E {
  claim @has_values_of(old self)
  claim if succeeds { @is_drawn_from(old self) } else { @on_device() is none }

  if @is_device_known and @touched_groups.is_empty() {
    proof untouched_is_drawn(self)
    return
  }

  @uploads.clear()
  if @is_device_known { @plan_touched_lines() } else { @plan_whole_upload() }

  // If an upload fails, this is left false, and the next draw starts over.
  @is_device_known = false
  for done, range in @uploads.list {
    // The ranges that were sent are just those that were planned.
    invariant @history == old @history + @uploads.list[..done]

    send(range.start, @bytes_in(range))
    @history = proof_only(@history + [range])
  }

  @is_device_known = true
}

fn Buffer.bytes_in(self, range: Range) -> [u8] {
  proved require range.start <= range.end <= @size
  claim never panics

  @current[range.start..range.end]
}

fn Buffer.plan_whole_upload(edit self) {
  proved require @uploads.list.is_empty()

  @sent.clear()
  @sent.extend(@current)
  @touched.fill(0)
  @touched_groups.clear()
  if @size > 0 { @uploads.add(0, @size) }
}

simd fn Buffer.plan_touched_lines(edit self) {
  spec change = Change { before: (old @sent)[..old @size], after: (old self).bytes() }

  require @is_device_known
  proved require @uploads.list.is_empty()
  claim never panics
  claim @sent == @current
  claim change.is_planned(@uploads.list, @uploads.upload_cost, @size)

  sort_groups(edit @touched_groups, proof_only(@touched))

  // The groups before `next` are done.
  spec var next = 0
  for done, group in @touched_groups {
    invariant next == group_after(@touched_groups, done)
    invariant every at, bits in @touched {
      bits == if at < next { 0 } else { (old @touched)[at] }
    }

    // `sent` has caught up in the earlier groups, and is as it was in the rest.
    invariant every at in 0..@sent.size {
      @sent[at] == if at < next * group_size { @current[at] } else { (old @sent)[at] }
    }

    invariant change.is_planned(@uploads.list, @uploads.upload_cost, next * group_size)

    // Nothing has changed in the groups that are skipped.
    prove every skipped in next..group { (old @touched)[skipped] == 0 }

    var lines = replace(edit @touched[group], 0)

    // The lines before `from` are done.
    spec var from = group * lines_per_group
    while lines != 0 {
      invariant group * lines_per_group <= from <= (group + 1) * lines_per_group
      invariant every k in 0..64 {
        has_bit(lines, k)
          == (group * lines_per_group + k >= from and has_bit((old @touched)[group], k))
      }

      invariant every at in 0..@sent.size {
        @sent[at] == if at < from * line_size { @current[at] } else { (old @sent)[at] }
      }

      invariant change.is_planned(@uploads.list, @uploads.upload_cost, from * line_size)
      decreases lines

      line = group * lines_per_group + masks.first_set_bit(lines)
      prove is_touched(old @touched, line)
      prove every at in from * line_size..line * line_size { @current[at] == (old @sent)[at] }
      start: Size = line * line_size
      lines = masks.clear_first_set_bit(lines)
      changed = sync_line(@current[start..start + line_size], edit @sent[start..start + line_size])
      prove every word in 0..16 { has_bit(changed, word) == change.alters(start / 4 + word) }
      if changed != 0 {
        add_changed_words(edit @uploads, start, changed, proof_only(change))
      }

      spec from = line + 1
    }

    spec next = group + 1
  }

  @touched_groups.clear()
}

// Once they're in order, a draw that goes from each group to the next skips no touched line.
inline fn sort_groups(edit groups: List<Size>, touched: ProofOnly<List<u64>>) {
  // Every real list is this short, but one that's only for proofs needn't be.
  proved require touched.size <= Size.max_items(), lists_each_once(groups, touched)
  claim never panics
  claim every group in groups { group < touched.size }
  claim every i in 1..groups.size { groups[i - 1] < groups[i] }
  claim every i, group in groups {
    every skipped in group_after(groups, i)..group { touched[skipped] == 0 }
  }

  claim every skipped in group_after(groups, groups.size)..touched.size { touched[skipped] == 0 }

  if groups.size > 1 { groups.sort() }
}

// The group just past the first `done` of these.
spec fn group_after(groups: [Size], done: Int) -> Int {
  if groups.get(done - 1) is some(last) { last + 1 } else { 0 }
}

// Copies a line to `sent`, and returns a bit for each of its 16 words that was different.
inline fn sync_line(current: [u8], edit sent: [u8]) -> u16 {
  require current.size == line_size, sent.size == line_size
  claim sent == current
  claim every word in 0..16 {
    has_bit(result, word) == Change { before: old sent, after: current }.alters(word)
  }

  changed = masks.bitmask_x16(word => {
    current.load_le32(word * word_size) != sent.load_le32(word * word_size)
  })

  if changed != 0 { sent.copy_from(current) }
  changed
}

// Adds each run of set bits in `changed` as a range of the line that begins at `start`. The line's
// end has to fit in a Size, since a range may end there.
inline fn add_changed_words(
  edit uploads: Ranges,
  start: Size,
  changed: u16,
  change: ProofOnly<Change>,
) {
  require changed != 0
  proved require start % line_size == 0, start + line_size <= Size.largest()
  proved require every word in 0..16 { has_bit(changed, word) == change.alters(start / 4 + word) }
  proved require change.is_planned(uploads.list, uploads.upload_cost, start)
  claim never panics
  claim change.is_planned(uploads.list, uploads.upload_cost, start + line_size)
  claim uploads.upload_cost == old uploads.upload_cost

  // With a usual upload cost, even the widest gap inside a line is sent, so only its ends matter.
  if uploads.joins(line_size - 2 * word_size) {
    add_words(edit uploads, start, changed.trailing_zeros(), changed.bit_width(), change)
    return
  }

  // Each run gives two edges: its first word, and the word after its last.
  var edges = u64(changed) ^ (u64(changed) << 1)

  // The words before `from` are done, and the last of them is unchanged.
  spec var from = 0
  while edges != 0 {
    invariant 0 <= from <= 17 and not has_bit(changed, from - 1)
    invariant every k in 0..64 {
      has_bit(edges, k) == (k >= from and has_bit(changed, k) != has_bit(changed, k - 1))
    }

    invariant change.is_planned(uploads.list, uploads.upload_cost, start + 4 * min(from, 16))
    decreases edges

    first = masks.first_set_bit(edges)
    edges = masks.clear_first_set_bit(edges)
    end = masks.first_set_bit(edges)
    edges = masks.clear_first_set_bit(edges)
    prove every k in from..first { not has_bit(changed, k) }
    prove has_bit(changed, first)
    prove every k in first..end { has_bit(changed, k) }
    prove not has_bit(changed, 16) and first < 16
    add_words(edit uploads, start, first, end, change)
    spec from = end + 1
  }

  prove every k in from..16 { not has_bit(changed, k) }
}

// Adds the words `first..end` of the line that begins at `start`, whose end has to fit in a Size.
inline fn add_words(
  edit uploads: Ranges,
  start: Size,
  first: Int,
  end: Int,
  change: ProofOnly<Change>,
) {
  proved require start % line_size == 0, start + line_size <= Size.largest(), 0 <= first < end <= 16
  proved require change.is_planned(uploads.list, uploads.upload_cost, start + 4 * first)
  proved require change.is_worth_sending(start + 4 * first, start + 4 * end, uploads.upload_cost)
  claim never panics
  claim change.is_planned(uploads.list, uploads.upload_cost, start + 4 * end)
  claim uploads.upload_cost == old uploads.upload_cost

  uploads.add(start + first * word_size, start + end * word_size)
}
