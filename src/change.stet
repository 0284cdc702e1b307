// What a draw has to upload, in words that only claims use. Nothing here is compiled, and it calls
// none of the code that it judges.
import ./ranges { Range }

// A block's bytes as the device has them, and as they should be.
pub spec data Change { before: List<u8>, after: List<u8> }

// Whether the four-byte word with this index is different.
pub spec fn Change.alters(self, word: Int) -> Bool {
  at = 4 * word
  0 <= at <= min(@before.size, @after.size) - 4
    and (@before[at] != @after[at]
      or @before[at + 1] != @after[at + 1]
      or @before[at + 2] != @after[at + 2]
      or @before[at + 3] != @after[at + 3])
}

// The bytes `start..end` are whole words, of which the first and the last have changed. Each run of
// unchanged words among them costs less to send than an upload.
pub spec fn Change.is_worth_sending(self, start: Int, end: Int, upload_cost: Int) -> Bool {
  start % 4 == 0
    and end % 4 == 0
    and start < end
    and @alters(start / 4)
    and @alters(end / 4 - 1)
    and every word in start / 4..end / 4 {
      @alters(word)
        or any next in word..end / 4 { @alters(next) and 4 * (next - word) < upload_cost }
    }
}

// The ranges have each changed word before the byte `end`, and no others but those of cheap gaps.
pub spec fn Change.is_planned(self, ranges: [Range], upload_cost: Int, end: Int) -> Bool {
  has_every_change = every word in 0..end / 4 {
    not @alters(word) or any range in ranges { range.start <= 4 * word < range.end }
  }

  has_every_change and every range in ranges {
    range.end <= end and @is_worth_sending(range.start, range.end, upload_cost)
  }
}
