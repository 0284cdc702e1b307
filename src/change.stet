// What a draw has to upload, in words that only claims use. Nothing here is compiled, and it calls
// none of the code that it judges.
import ./ranges { Range }

// A buffer's bytes as the device has them, and as they should be.
pub spec data Change { before: List<u8>, after: List<u8> }

// Whether the four-byte word with this index is different.
pub spec fn Change.alters(self, word: Int) -> Bool {
  at = 4 * word
  0 <= at <= min(@before.size, @after.size) - 4
    and (@before[at] != @after[at]
      or @before[at + 1] != @after[at + 1]
      or @before[at + 2] != @after[at + 2]
      or @before[at + 3] != @after[at + 3])
}

// The bytes `start..end` are whole words, of which the first and the last have changed. Each run of
// unchanged words among them costs less to send than an upload.
pub spec fn Change.is_worth_sending(self, start: Int, end: Int, upload_cost: Int) -> Bool {
  start % 4 == 0
    and end % 4 == 0
    and start < end
    and @alters(start / 4)
    and @alters(end / 4 - 1)
    and every word in start / 4..end / 4 {
      @alters(word)
        or any next in word..end / 4 { @alters(next) and 4 * (next - word) < upload_cost }
    }
}

// The ranges have each changed word before the byte `end`, and no others but those of cheap gaps.
pub spec fn Change.is_planned(self, ranges: [Range], upload_cost: Int, end: Int) -> Bool {
  has_every_change = every word in 0..end / 4 {
    not @alters(word) or any range in ranges { range.start <= 4 * word < range.end }
  }

  has_every_change and every range in ranges {
    range.end <= end and @is_worth_sending(range.start, range.end, upload_cost)
  }
}

// The ranges are in order, and each gap between them costs at least as much to send as an upload.
pub spec fn has_no_cheap_gap(ranges: [Range], upload_cost: Int) -> Bool {
  every i in 1..ranges.size { ranges[i].start - ranges[i - 1].end >= max(upload_cost, 1) }
}

// The whole rule for one buffer. `on_device` is none if the device may hold anything.
pub spec fn are_right_uploads(
  ranges: [Range],
  on_device: [u8]?,
  wanted: [u8],
  upload_cost: Int,
) -> Bool {
  opaque

  if on_device is some(before) {
    Change { before, after: wanted }.is_planned(ranges, upload_cost, wanted.size)
      and has_no_cheap_gap(ranges, upload_cost)
  } else {
    ranges.size == min(wanted.size, 1)
      and every range in ranges { range.start == 0 and range.end == wanted.size }
  }
}

// `after` is `before`, with these ranges copied into it from `source`.
pub spec fn is_copied(ranges: [Range], source: [u8], before: [u8], after: [u8]) -> Bool {
  source.size == before.size == after.size and every at in 0..after.size {
    after[at]
      == if any range in ranges { range.start <= at < range.end } { source[at] } else { before[at] }
  }
}

// The right uploads leave the device with exactly the wanted bytes.
pub proof fn uploads_suffice(
  ranges: [Range],
  on_device: [u8]?,
  wanted: [u8],
  upload_cost: Int,
  before: [u8],
  after: [u8],
) {
  require wanted.size % 4 == 0, on_device is none or on_device == some(before)
  require are_right_uploads(ranges, on_device, wanted, upload_cost)
  require is_copied(ranges, wanted, before, after)
  claim after == wanted

  // A byte that differs is in a changed word, and each of those was copied.
  prove every at in 0..wanted.size {
    before[at] == wanted[at] or Change { before, after: wanted }.alters(at / 4)
  }
}

// A device that already has the wanted bytes is sent nothing.
pub proof fn no_change_is_no_upload(ranges: [Range], wanted: [u8], upload_cost: Int) {
  require are_right_uploads(ranges, some(wanted), wanted, upload_cost)
  claim ranges.size == 0
}
