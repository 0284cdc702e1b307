// Slow and obvious versions of the spec's rules, which call nothing of the package.

// The ranges that turn `before` into `after`: each word that differs, and each gap between two of
// those that costs less than an upload.
pub fn uploads(before: [u8], after: [u8], upload_cost: Int) -> List<(Int, Int)> {
  var ranges = List<(Int, Int)>()
  for at in 0..after.size by 4 {
    if before[at..at + 4] == after[at..at + 4] { continue }
    if ranges.last() is some((start, end)) and (end == at or at - end < upload_cost) {
      ranges[ranges.size - 1] = (start, at + 4)
    } else {
      ranges.push((at, at + 4))
    }
  }

  ranges
}
