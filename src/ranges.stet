// The byte ranges of one buffer that a draw uploads, and the rule for joining them.

pub data Range { start: Size, end: Size }

// `upload_cost` is the fixed cost of an upload, as the number of bytes that could be sent instead.
pub type Ranges { pub readonly upload_cost: Size, pub readonly list: List<Range> = [] }
  claim every range in @list { range.start < range.end }

  // The ranges are in order, and no gap that's left would be cheaper to send than to skip.
  claim every i in 1..@list.size {
    gap = @list[i].start - @list[i - 1].end
    gap > 0 and gap >= @upload_cost
  }

pub fn Ranges.new(upload_cost: Size) -> Ranges { Ranges { upload_cost } }

pub fn Ranges.clear(edit self) { @list.clear() }

// Whether to send the unchanged bytes between two changes. Changes that touch are one range, even
// if uploads are free.
pub fn Ranges.joins(self, gap: Int) -> Bool { gap == 0 or gap < @upload_cost }

// Adds a range of changed bytes, which has to come after those that were added before.
pub inline fn Ranges.add(edit self, start: Size, end: Size) {
  require start < end, @list.is_empty() or @list[@list.size - 1].end <= start

  // No change is dropped.
  claim every byte in start..end { @covers(byte) }
  claim every byte: Int {
    if (old self).covers(byte) { @covers(byte) }
  }

  // The only other bytes that are added are those of a gap that's cheaper than an upload.
  claim every byte: Int {
    if @covers(byte) and not (old self).covers(byte) and not start <= byte < end {
      (old @list).last() is some(last)
        and last.end <= byte < start
        and start - last.end < @upload_cost
    }
  }

  if @list.last() is some(last) and @joins(start - last.end) {
    @list[@list.size - 1].end = end
  } else {
    @list.push(Range { start, end })
  }
}

spec fn Ranges.covers(self, byte: Int) -> Bool {
  any range in @list { range.start <= byte < range.end }
}
