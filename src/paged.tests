import random

test "each copy has what a plain list would, whichever of them is changed" (seed: u32) {
  var rng = random.new(seed)
  var paged = List.filled(3, PagedList.of(0)), plain = List.filled(3, List.filled(1, 0))
  for step in 1..300 {
    (to, from) = (rng.below(3), rng.below(3))
    match rng.below(12) {
      0 => {
        paged[to] = paged[from]
        plain[to] = plain[from]
      }
      1..=3 => {
        at: Size = rng.below(plain[to].size)
        paged[to].set(at, step)
        plain[to][at] = step
      }
      else => {
        paged[to].push(step)
        plain[to].push(step)
      }
    }
  }

  expect paged.map(list => List.filled_by(list.size, at => list.get(at))) == plain
}
