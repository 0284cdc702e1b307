// Related blocks, which are an original and all that descend from it by snapshots.
import shaderblocks { Blocks, Id }
import ./helpers { drawn_floats, expect_unknown, handle, small_blocks }

fn add_object(edit blocks: Blocks, x: F32) -> Id {
  id = blocks.add(:object)
  blocks.set_for(id, handle("x"), [x])
  id
}

test "a removed id isn't given again after the blocks are replaced with an earlier snapshot" {
  var blocks = small_blocks()
  s = blocks.snapshot()
  a = blocks.add(:object)
  blocks.remove(a)
  blocks = s.snapshot()
  expect blocks.offset(blocks.add(:object)) == 16
  expect_unknown(edit blocks, a)
  expect blocks.in_use(:object) == 2
}

test "blocks that were replaced can go back to an object that they never had" {
  var blocks = small_blocks()
  s0 = blocks.snapshot()
  a = add_object(edit blocks, 5)
  s1 = blocks.snapshot()
  blocks = s0.snapshot()
  b = add_object(edit blocks, 7)
  _ = blocks.draw()
  blocks.go_back(s1)
  expect blocks.offset(a) == 16
  expect_unknown(edit blocks, b)
  expect drawn_floats(edit blocks) == [(:object, 16, [5])]
}

test "objects that are added to two snapshots are told apart" {
  var blocks = small_blocks(), s1 = blocks.snapshot(), s2 = blocks.snapshot()
  (p, q) = (add_object(edit s1, 5), add_object(edit s2, 7))
  expect s1.offset(p) == 16 and s2.offset(q) == 16 and p != q
  blocks.go_back(s1)
  expect drawn_floats(edit blocks) == [(:object, 16, [5])]
  blocks.go_back(s2)
  expect_unknown(edit blocks, p)
  expect drawn_floats(edit blocks) == [(:object, 16, [7])]
  expect blocks.go_back(s1) fails :removed_id(:object, 16)
}

test "so are materials" {
  var blocks = small_blocks(), s1 = blocks.snapshot(), s2 = blocks.snapshot()
  (p, q) = (s1.add(:material), s2.add(:material))
  blocks.go_back(s1)
  blocks.go_back(s2)
  expect_unknown(edit blocks, p)
  expect blocks.offset(q) == 16
}

test "an object that's added to a snapshot's snapshot, or beside one, is told from the blocks'" {
  var blocks = small_blocks(), d = blocks.snapshot()
  if each(true, false) {
    d = d.snapshot()
  } else {
    blocks = blocks.snapshot()
    _ = blocks.draw()
  }

  a = blocks.add(:object)
  _ = add_object(edit d, 7)
  if each(false, true) { blocks.remove(a) }
  blocks.go_back(d)
  expect_unknown(edit blocks, a)
  expect drawn_floats(edit blocks) == [(:object, 16, [7])]
}

test "going back isn't refused for an object that the blocks never had" {
  var blocks = small_blocks(), s1 = blocks.snapshot()
  a = blocks.add(:object)
  var s2 = blocks.snapshot()
  (p, q) = (s1.add(:object), s2.add(:object))
  expect blocks.offset(a) == 16 and s1.offset(p) == 16 and s2.offset(q) == 32
  blocks.go_back(s2)
  blocks.go_back(s1)
  expect blocks.offset(p) == 16 and blocks.in_use(:object) == 2
  for id in [a, q] { expect_unknown(edit blocks, id) }
}

test "nor for one that takes the place of an object that they removed by going back" {
  var blocks = small_blocks()
  s = blocks.snapshot()
  for _ in 0..2 {
    var draft = s.snapshot()
    id = draft.add(:object)
    blocks.go_back(draft)
    expect blocks.offset(id) == 16
    blocks.go_back(s)
  }
}

test "going back never undoes a removal, even once the place is reused" {
  var blocks = small_blocks()
  a = blocks.add(:object)
  s = blocks.snapshot()
  blocks.remove(a)
  expect blocks.go_back(s) fails :removed_id(:object, 16)
  expect blocks.offset(blocks.add(:object)) == 16
  expect blocks.go_back(s) fails :removed_id(:object, 16)
}

test "blocks count as removed what a snapshot counted when they went back to it" {
  var blocks = small_blocks(), d = blocks.snapshot()
  p = d.add(:object)
  t = d.snapshot()
  d.remove(p)
  blocks.go_back(d)
  expect blocks.go_back(t) fails :removed_id(:object, 16)
}
