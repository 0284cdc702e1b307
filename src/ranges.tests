fn joined(upload_cost: Size, changes: [(Size, Size)]) -> List<(Size, Size)> {
  var ranges = Ranges.new(upload_cost)
  for (start, end) in changes { ranges.add(start, end) }
  ranges.list.map(range => (range.start, range.end))
}

test "a gap is sent only if it costs less than an upload" {
  expect joined(17, [(0, 4), (20, 24)]) == [(0, 24)]
  expect joined(16, [(0, 4), (20, 24)]) == [(0, 4), (20, 24)]
  expect joined(15, [(0, 4), (20, 24)]) == [(0, 4), (20, 24)]
}

test "each gap is weighed by itself" {
  expect joined(16, [(0, 4), (16, 20), (32, 36), (64, 68), (72, 76)]) == [(0, 36), (64, 76)]
}

test "changes that touch are one range, even if uploads are free" {
  expect joined(0, [(0, 4), (4, 8), (12, 16)]) == [(0, 8), (12, 16)]
}

test "the bytes before the first change aren't a gap" {
  expect joined(1000, [(8, 12)]) == [(8, 12)]
}
