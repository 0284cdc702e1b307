// What a snapshot has, and what the device gets when a program switches to one.
import shaderblocks { Blocks, Frequency, Layout }
import ./helpers {
  DeviceBusy, drawn, drawn_floats, expect_unknown, floats_in, handle, ones, ones_at, small_blocks,
  small_shader, with_scene,
}

test "a snapshot has the same places and ids, and then goes its own way" {
  var (original, scene) = with_scene()
  original.set_for(scene.a, handle("model"), ones)
  original.remove(scene.b)
  var snapshot = original.snapshot()
  original.remove(scene.a)
  expect snapshot.offset(scene.a) == 64
  expect_unknown(edit snapshot, scene.b)
  expect snapshot.offset(snapshot.add(:object)) == 128
  expect drawn(edit snapshot) == [(:frame, 0, 64), (:material, 0, 128), (:object, 0, 256)]
  expect snapshot.bytes(:object) == ones_at(64, 256)

  snapshot.set_for(scene.c, handle("model"), ones)
  expect snapshot.draw_with((_, _) => fail DeviceBusy {}) fails DeviceBusy {}
  expect drawn(edit snapshot) == [(:object, 0, 256)]
  expect original.in_use(:object) == 2 and original.bytes(:object) == ones_at(64, 256)
}

test "a snapshot fills its free places from the lowest, and so do blocks that go back to it" {
  var blocks = Blocks.with_room(small_shader(), 64, materials: 2, objects: 40, alignment: 16)
  _ = blocks.draw()
  objects = [blocks.first(:object)] + List.filled_by(34, _ => blocks.add(:object))
  for offset in [528, 48, 272] { blocks.remove(objects[offset / 16]) }

  var snapshot = blocks.snapshot()
  for offset in [48, 272, 528, 560] { expect snapshot.offset(snapshot.add(:object)) == offset }
  expect blocks.in_use(:object) == 32
  expect blocks.offset(blocks.add(:object)) == 48

  blocks.go_back(snapshot)
  expect blocks.in_use(:object) == 36
  expect blocks.offset(blocks.add(:object)) == 576
  expect drawn(edit blocks) == []
}

// Draws on a device that has only one buffer.
fn draw_on(edit blocks: Blocks, edit device: [u8]) {
  blocks.draw_with(
    (upload, bytes) => device[upload.offset..upload.offset + upload.size].copy_from(bytes)
  )
}

test "the device matches after blocks that were saved are put back" {
  var layout = Layout.new()
  tint = layout.add("tint", :material, :vec3)
  var blocks = Blocks.new(layout, 64), saved = List<Blocks>(), device = List.filled(16, u8(0xcd))
  blocks.set(tint, [1, 2, 3])
  draw_on(edit blocks, edit device)

  saved.push(blocks.snapshot())
  blocks.set(tint, [7, 8, 9])
  draw_on(edit blocks, edit device)

  blocks = try saved.pop()
  draw_on(edit blocks, edit device)
  expect floats_in(blocks.bytes(:material)) == [1, 2, 3, 0]
  expect device == blocks.bytes(:material)
}

test "a new device matches blocks that start from another's values" {
  var layout = Layout.new()
  tint = layout.add("tint", :material, :vec3)
  var original = Blocks.new(layout, 64), device = List.filled(16, u8(0xcd))
  original.set(tint, [1, 2, 3])
  _ = original.draw()

  var other = original.snapshot()
  draw_on(edit other, edit device)
  expect device == original.bytes(:material)
  expect drawn(edit original) == []
}

test "a redo that swaps the blocks back and forgets the device uploads everything" {
  var blocks = small_blocks(), s = blocks.snapshot()
  blocks.set(handle("time"), [1])
  _ = blocks.draw()
  swap(edit blocks, edit s)
  expect drawn_floats(edit blocks) == whole_at(0)
  swap(edit blocks, edit s)
  blocks.forget_device()
  expect drawn_floats(edit blocks) == whole_at(1)
}

// All three buffers, which are zeros but for the time.
fn whole_at(time: F32) -> List<(Frequency, Int, List<F32>)> {
  [
    (:frame, 0, [time, 0, 0, 0]),
    (:material, 0, List.filled(8, F32(0))),
    (:object, 0, List.filled(16, F32(0))),
  ]
}
