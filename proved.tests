// The laws hold for any arguments that meet their conditions. These show that real ones do.

fn scene() -> Layout {
  var layout = Layout.new()
  _ = layout.add_records("lights", :frame, [("color", :vec3), ("kind", :int), ("cone", :vec2)], 3)
  _ = layout.add("time", :frame, :float)
  layout
}

test "a device catches up after a failed upload and a lost memory" {
  layout = scene()
  (time, kinds) = (try layout.find("time"), try layout.find("lights.kind"))
  var blocks = Blocks.new(layout, 0), memory = List.filled(112, u8(0xcd))
  steps: List<Step> = [
    :draw,
    :call(:set(none, time, :floats([1]))),
    :call(:set(none, kinds, :ints([-1, 0, 7]))),
    :draw_with(Fault { upload: 1, junk: List.filled(112, u8(0xee)) }),
    each(Step.draw_with(none), :lose_memory(9)),
  ]

  expect matches_after(edit blocks, :frame, edit memory, [], steps)
  expect memory.le32(12) == 0xffff_ffff and memory.le32(76) == 7 and memory.le32(96) == 0x3f80_0000
}

test "a device catches up after an undo and a redo that swap the blocks" {
  layout = scene()
  var blocks = Blocks.new(layout, 0), memory = List.filled(112, u8(0xcd))
  set_time = Step.call(:set(none, try layout.find("time"), :floats([1])))
  steps: List<Step> = [:draw, :save, set_time, :draw, :swap, :draw, :swap]
  expect matches_after(edit blocks, :frame, edit memory, [], steps)
  expect memory.le32(96) == 0x3f80_0000
}

test "a value that's set again after some detours is accepted, and isn't uploaded" {
  var blocks = Blocks.new(scene(), 64)
  cone = (try blocks.layout.find("lights.cone")).item(1)
  detours: List<Value> = [:floats([3, 4]), :bytes([1, 2, 3, 4, 5, 6, 7, 8])]
  expect redraw_same_value(edit blocks, none, cone, detours, :floats([1, 2])).is_empty()
}

test "a value that's set again for an added object isn't uploaded" {
  var layout = scene()
  size = layout.add("size", :object, :float)
  var blocks = Blocks.with_room(layout, 64, materials: 1, objects: 2, alignment: 16)
  id = blocks.add(:object)
  expect redraw_same_value(edit blocks, id, size, [:floats([2])], :floats([1])).is_empty()
}

test "a call leaves the objects that it isn't aimed at as they were" {
  var layout = scene()
  size = layout.add("size", :object, :float)
  var blocks = Blocks.with_room(layout, 64, materials: 1, objects: 4, alignment: 16)
  (kept, other) = (blocks.add(:object), blocks.add(:object))
  blocks.set_for(kept, size, [1])
  call = each(
    Call.set(none, size, :floats([2])),
    :set(other, size, :floats([2])),
    :add(:object),
    :remove(other),
    :enlarge(:object, 9),
  )

  call_beside(edit blocks, call, kept)
  expect blocks.offset(kept) == 16 and blocks.bytes(:object).le32(16) == 0x3f80_0000
}

test "a removed id stays unknown after its place is reused" {
  var blocks = Blocks.with_room(scene(), 64, materials: 1, objects: 2, alignment: 16)
  id = blocks.add(:object)
  calls: List<Call> = [:add(:object), :remove(id), :enlarge(:object, 3), :add(:object)]
  _ = remove_for_good(edit blocks, id, calls)
  expect blocks.in_use(:object) == 3
  expect blocks.offset(id) fails :unknown_id
}

test "a device catches up after its buffer is enlarged, and after an older snapshot is restored" {
  var layout = scene()
  size = layout.add("size", :object, :float)
  var blocks = Blocks.with_room(layout, 64, materials: 1, objects: 2, alignment: 16)
  var memory = List.filled(32, u8(0xcd))
  var steps: List<Step> = [
    :call(:add(:object)),
    :call(:set(blocks.first(:object), size, :floats([1]))),
    :draw,
    :save,
    :call(:enlarge(:object, 3)),
    :draw_with(none),
  ]

  is_restored = each(false, true)
  if is_restored { steps.push(:restore) }
  expect matches_after(edit blocks, :object, edit memory, [0xee; 48], steps)
  expect memory.size == if is_restored { 32 } else { 48 }
  expect memory.le32(0) == 0x3f80_0000 and memory[4..].all(byte => byte == 0)
}

test "an undo is accepted, and sends the device just the number that differs" {
  var layout = scene()
  size = layout.add("size", :object, :float)
  var blocks = Blocks.with_room(layout, 64, materials: 1, objects: 2, alignment: 16)
  var memory = List.filled(32, u8(0xcd))
  undo(edit blocks, [:add(:object), :set(none, size, :floats([1]))])
  expect blocks.in_use(:object) == 1

  snapshot = blocks.snapshot()
  blocks.set(size, [2])
  draw_listed_to(edit blocks, :object, edit memory)
  expect go_back_on(edit blocks, snapshot, :object, edit memory) == [Range { start: 0, end: 4 }]
  expect memory.all(byte => byte == 0)
}

test "a removed id stays unknown after trying to go back to a snapshot that has it" {
  var blocks = Blocks.with_room(scene(), 64, materials: 1, objects: 2, alignment: 16)
  id = blocks.add(:object)
  calls: List<Call> = [:go_back(blocks.snapshot())]
  _ = remove_for_good(edit blocks, id, calls)
  expect blocks.offset(id) fails :unknown_id
}

test "a family's members add, remove and go back without mixing up their ids" {
  var family = Family.new(scene(), 64, materials: 1, objects: 2, alignment: 16)
  for _ in 0..2 { family.snapshot(0) }
  (p, q) = (family.add(1, :object), family.add(2, :object))
  family.go_back(0, 1)
  family.change(0, :remove(p))
  family.go_back(0, 2)
  expect family.given == [p, q] and family.members[0].offset(q) succeeds
  expect family.go_back(0, 1) fails :removed_id(:object, _)
}
