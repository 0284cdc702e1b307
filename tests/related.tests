// The ids of related blocks, which are an original and all that descend from it by snapshots.
// related_model.tests tries the same rules at random.
import shaderblocks { Blocks, Full, Id }
import ./helpers {
  drawn_floats, expect_unknown, handle, ones, small_blocks, twos, with_scene, with_snapshot,
}

fn add_object(edit blocks: Blocks, x: F32) -> Id {
  id = blocks.add(:object)
  blocks.set_for(id, handle("x"), [x])
  id
}

test "a snapshot and its original never give the same id" {
  var (original, scene) = with_scene()
  original.remove(scene.b)
  for _ in 0..each(0..3) { original = original.snapshot() }
  var snapshot = original.snapshot()
  (ours, theirs) = (original.add(:object), snapshot.add(:object))
  expect original.offset(ours) == 128 and snapshot.offset(theirs) == 128
  expect_unknown(edit original, theirs)
  expect_unknown(edit snapshot, ours)
}

test "an id that the original gave after a snapshot can't free a place twice" {
  var (original, scene) = with_scene()
  original.remove(scene.b)
  var snapshot = original.snapshot()
  expect_unknown(edit snapshot, original.add(:object))
  expect snapshot.offset(snapshot.add(:object)) == 128
  expect snapshot.add(:object) fails Full { .. }
}

test "a removed id isn't given again after the blocks are replaced with an earlier snapshot" {
  var blocks = small_blocks()
  s = blocks.snapshot()
  a = blocks.add(:object)
  blocks.remove(a)
  blocks = s.snapshot()
  expect blocks.offset(blocks.add(:object)) == 16
  expect_unknown(edit blocks, a)
  expect blocks.in_use(:object) == 2
}

test "blocks that were replaced can go back to an object that they never had" {
  var blocks = small_blocks()
  s0 = blocks.snapshot()
  a = add_object(edit blocks, 5)
  s1 = blocks.snapshot()
  blocks = s0.snapshot()
  b = add_object(edit blocks, 7)
  _ = blocks.draw()
  blocks.go_back(s1)
  expect blocks.offset(a) == 16
  expect_unknown(edit blocks, b)
  expect drawn_floats(edit blocks) == [(:object, 16, [5])]
}

test "objects that are added to two snapshots are told apart" {
  var blocks = small_blocks(), s1 = blocks.snapshot(), s2 = blocks.snapshot()
  (p, q) = (add_object(edit s1, 5), add_object(edit s2, 7))
  expect s1.offset(p) == 16 and s2.offset(q) == 16 and p != q
  blocks.go_back(s1)
  expect drawn_floats(edit blocks) == [(:object, 16, [5])]
  blocks.go_back(s2)
  expect_unknown(edit blocks, p)
  expect drawn_floats(edit blocks) == [(:object, 16, [7])]
  expect blocks.go_back(s1) fails :removed_id(:object, 16)
}

test "materials that are added to two snapshots are told apart" {
  var blocks = small_blocks(), s1 = blocks.snapshot(), s2 = blocks.snapshot()
  (p, q) = (s1.add(:material), s2.add(:material))
  blocks.go_back(s1)
  blocks.go_back(s2)
  expect_unknown(edit blocks, p)
  expect blocks.offset(q) == 16
}

test "an object that's added to a snapshot's snapshot, or beside one, is told from the blocks'" {
  var blocks = small_blocks(), d = blocks.snapshot()
  if each(true, false) {
    d = d.snapshot()
  } else {
    blocks = blocks.snapshot()
    _ = blocks.draw()
  }

  a = blocks.add(:object)
  _ = add_object(edit d, 7)
  if each(false, true) { blocks.remove(a) }
  blocks.go_back(d)
  expect_unknown(edit blocks, a)
  expect drawn_floats(edit blocks) == [(:object, 16, [7])]
}

test "what's added to a snapshot takes the place of what the blocks added" {
  var (blocks, _, snapshot) = with_snapshot()
  ours = blocks.add(:object)
  if each(false, true) { blocks.remove(ours) }
  theirs = snapshot.add(:object)
  snapshot.set_for(theirs, handle("model"), twos)
  blocks.go_back(snapshot)
  expect blocks.offset(theirs) == 128
  expect blocks.offset(ours) fails :unknown_id
  expect drawn_floats(edit blocks) == [(:object, 128, twos.list())]

  blocks.remove(theirs)
  expect blocks.go_back(snapshot) fails :removed_id(:object, 128)
}

test "going back isn't refused for an object that the blocks never had" {
  var blocks = small_blocks(), s1 = blocks.snapshot()
  a = blocks.add(:object)
  var s2 = blocks.snapshot()
  (p, q) = (s1.add(:object), s2.add(:object))
  expect blocks.offset(a) == 16 and s1.offset(p) == 16 and s2.offset(q) == 32
  blocks.go_back(s2)
  blocks.go_back(s1)
  expect blocks.offset(p) == 16 and blocks.in_use(:object) == 2
  for id in [a, q] { expect_unknown(edit blocks, id) }
}

test "going back isn't refused for a new object in the place of one that going back removed" {
  var blocks = small_blocks()
  s = blocks.snapshot()
  for _ in 0..2 {
    var draft = s.snapshot()
    id = draft.add(:object)
    blocks.go_back(draft)
    expect blocks.offset(id) == 16
    blocks.go_back(s)
  }
}

test "a snapshot with an object that the blocks have removed is refused" {
  var (blocks, a, snapshot) = with_snapshot()
  blocks.remove(a)
  is_place_reused = each(false, true)
  if is_place_reused { _ = blocks.add(:object) }
  _ = blocks.draw()
  blocks.set(handle("tint"), ones[..4])
  expect blocks.go_back(snapshot) fails :removed_id(:object, 64)
  expect blocks.offset(a) fails :unknown_id
  expect blocks.in_use(:object) == if is_place_reused { 2 } else { 1 }
  expect drawn_floats(edit blocks) == [(:material, 0, [1, 1, 1, 1])]

  // Without that object, the snapshot will do.
  snapshot.remove(a)
  blocks.go_back(snapshot)
  expect drawn_floats(edit blocks) == [(:material, 0, [0, 0, 0, 0])]
}

test "a snapshot with a material that the blocks removed by going back is refused" {
  var (blocks, _, earlier) = with_snapshot()
  added = blocks.add(:material)
  later = blocks.snapshot()
  blocks.go_back(earlier)
  expect blocks.go_back(later) fails :removed_id(:material, 16)
  expect blocks.offset(added) fails :unknown_id
}

test "going back never undoes a removal, even once the place is reused" {
  var blocks = small_blocks()
  a = blocks.add(:object)
  s = blocks.snapshot()
  blocks.remove(a)
  expect blocks.go_back(s) fails :removed_id(:object, 16)
  expect blocks.offset(blocks.add(:object)) == 16
  expect blocks.go_back(s) fails :removed_id(:object, 16)
}

test "a removed id isn't brought back by another snapshot that added in the same place" {
  var (blocks, _, one) = with_snapshot()
  var other = blocks.snapshot()
  id = one.add(:object)
  expect other.add(:object) != id
  blocks.go_back(one)
  blocks.remove(id)
  blocks.go_back(other)
  expect blocks.offset(id) fails :unknown_id
}

test "blocks count as removed what a snapshot counted when they went back to it" {
  var blocks = small_blocks(), d = blocks.snapshot()
  p = d.add(:object)
  t = d.snapshot()
  d.remove(p)
  blocks.go_back(d)
  expect blocks.go_back(t) fails :removed_id(:object, 16)
}
