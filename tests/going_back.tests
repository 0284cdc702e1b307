// Going back to a snapshot, as an editor's undo does. related.tests covers what it does to ids.
import shaderblocks { Blocks, GoBackError, Kind, Layout, Shape }
import ./helpers {
  drawn, drawn_floats, drawn_with_room, handle, matrix_shader, ones, small_blocks, twos,
  with_snapshot, zeros,
}

// An object buffer that's zeros, but for A's ones.
fn only_a(room: Int) -> List<F32> {
  List.filled_by(16 * room, at => if at / 16 == 1 { 1 } else { 0 })
}

test "going back uploads nothing if nothing was drawn since the snapshot" {
  var (blocks, a, snapshot) = with_snapshot()
  if each(false, true) { blocks.set_for(a, handle("model"), twos) }
  blocks.go_back(snapshot)
  expect drawn_floats(edit blocks) == []
}

test "going back uploads just the numbers that differ, each time" {
  var (blocks, a, snapshot) = with_snapshot()
  var camera = zeros, model = ones
  camera[0] = 1
  model[12] = 2
  for _ in 0..2 {
    blocks.set(handle("camera"), camera)
    blocks.set_for(a, handle("model"), model)
    _ = blocks.draw()
    blocks.go_back(snapshot)
    expect drawn_floats(edit blocks) == [(:frame, 0, [0]), (:object, 112, [1])]
    expect blocks.offset(a) == 64
  }
}

test "going back removes an object that was added since, and its place keeps its bytes" {
  var (blocks, _, snapshot) = with_snapshot()
  b = blocks.add(:object)
  blocks.set_for(b, handle("model"), twos)
  expect drawn_floats(edit blocks) == [(:object, 128, twos.list())]
  blocks.go_back(snapshot)
  expect blocks.in_use(:object) == 2
  expect blocks.offset(b) fails :unknown_id
  expect drawn_floats(edit blocks) == []

  expect blocks.offset(blocks.add(:object)) == 128
  expect blocks.offset(b) fails :unknown_id
  expect drawn_floats(edit blocks) == [(:object, 128, zeros.list())]
}

test "a value that was set just before going back frees its place is still uploaded" {
  var (blocks, _, snapshot) = with_snapshot()
  b = blocks.add(:object)
  blocks.set_for(b, handle("model"), twos)
  blocks.go_back(snapshot)
  expect drawn_floats(edit blocks) == [(:object, 128, twos.list())]
}

test "going back keeps a larger room, and its buffer is still sent whole if that was due" {
  var (blocks, a, snapshot) = with_snapshot()
  blocks.enlarge(:object, 8)
  blocks.set_for(a, handle("model"), twos)
  is_drawn = each(true, false)
  if is_drawn { _ = blocks.draw() }
  blocks.go_back(snapshot)
  expect blocks.room(:object) == 8
  expect drawn_floats(edit blocks)
    == if is_drawn { [(:object, 64, ones.list())] } else { [(:object, 0, only_a(8))] }
}

test "a device that lost its memory is still sent everything after going back" {
  var (blocks, a, snapshot) = with_snapshot()
  blocks.set_for(a, handle("model"), twos)
  _ = blocks.draw()
  blocks.forget_device()
  blocks.go_back(snapshot)
  expect drawn_floats(edit blocks)
    == [(:frame, 0, zeros.list()), (:material, 0, copy zeros[..8]), (:object, 0, only_a(4))]
}

test "a snapshot that was changed is taken as it is now, and is left as it was" {
  var (blocks, _, snapshot) = with_snapshot()
  snapshot.set(handle("tint"), ones[..4])
  blocks.go_back(snapshot)
  expect drawn_floats(edit blocks) == [(:material, 0, [1, 1, 1, 1])]
  expect drawn_floats(edit snapshot) == [
    (:frame, 0, zeros.list()),
    (:material, 0, [1, 1, 1, 1, 0, 0, 0, 0]),
    (:object, 0, only_a(4)),
  ]
}

test "a snapshot with other declarations, other spacing or more room is refused" {
  var (blocks, a, snapshot) = with_snapshot()
  blocks.set_for(a, handle("model"), twos)
  of_ints = Blocks.with_room(matrix_shader(tint: :ivec4), 64, 2, 4, 16).snapshot()
  expect blocks.go_back(of_ints) fails :different_declarations
  wider = Blocks.with_room(matrix_shader(), 64, 2, 4, 256).snapshot()
  expect blocks.go_back(wider) fails :different_spacing(:material, 256, 16)
  snapshot.enlarge(:object, 8)
  expect blocks.go_back(snapshot) fails :more_room(:object, 8, 4)
  snapshot.enlarge(:material, 3)
  expect blocks.go_back(snapshot) fails :more_room(:material, 3, 2)
  expect drawn_floats(edit blocks) == [(:object, 64, twos.list())]
}

test "going back checks the materials' ids before the objects' room" {
  var blocks = small_blocks()
  m = blocks.add(:material)
  var snapshot = blocks.snapshot()
  blocks.remove(m)
  snapshot.enlarge(:object, 8)
  expect blocks.go_back(snapshot) fails :removed_id(:material, 16)
  snapshot.remove(m)
  expect blocks.go_back(snapshot) fails :more_room(:object, 8, 4)
  blocks.enlarge(:object, 8)
  blocks.go_back(snapshot)
  expect drawn(edit blocks) == [(:object, 0, 128)]
}

test "going back compares the spacing of the places, and not the alignment" {
  var layout = Layout.new()
  _ = layout.add("model", :object, :mat4)
  var blocks = drawn_with_room(layout)
  blocks.go_back(Blocks.with_room(layout, 64, 2, 4, alignment: 64).snapshot())
  expect drawn(edit blocks) == []
  wider = Blocks.with_room(layout, 64, 2, 4, alignment: 128).snapshot()
  expect blocks.go_back(wider) fails :different_spacing(:object, 128, 64)
}

// Each change alters one thing about the declarations, and most leave every block's size alone.
type Change = nothing | name | frequency | shape | length | field_name | order | empty_array

fn declared(change: Change) -> Layout {
  var layout = Layout.new()
  for name in if change == :order { ["y", "x"] } else { ["x", "y"] } {
    _ = layout.add(name, :frame, :float)
  }

  _ = layout.add(if change == :name { "w" } else { "z" }, :frame, :float)
  _ = layout.add("uv", :object, if change == :shape { :vec3 } else { :vec2 })
  _ = layout.add_array("bones", if change == :frequency { :frame } else { :object }, :mat4, 0)
  field = if change == :field_name { "size" } else { "radius" }
  _ = layout.add_records("lights", :material, [(field, :float)], 2 + Int(change == :length))
  if change == :empty_array { _ = layout.add_array("decals", :object, :vec4, 0) }
  layout
}

test "any difference in the declarations is refused, even if the buffers are alike" {
  change = each(Change.all)
  var ours = Blocks.with_room(declared(:nothing), 64, materials: 2, objects: 2, alignment: 256)
  var theirs = Blocks.with_room(declared(change), 64, materials: 2, objects: 2, alignment: 256)
  if each(false, true) { swap(edit ours, edit theirs) }
  if change == :nothing {
    ours.go_back(theirs.snapshot())
  } else {
    expect ours.go_back(theirs.snapshot()) fails :different_declarations
  }
}

test "going back takes a vec4 for an array of one, but not a float, which an array pads" {
  shape = each(Shape.vec4, :float)
  var single = Layout.new(), array = Layout.new()
  _ = single.add("v", :frame, shape)
  v = array.add_array("v", :frame, shape, 1)
  var blocks = drawn_with_room(single), snapshot = drawn_with_room(array).snapshot()
  if shape == :vec4 {
    snapshot.set(v, [0, 1, 0, 0])
    blocks.go_back(snapshot)
    expect drawn(edit blocks) == [(:frame, 4, 4)]
  } else {
    expect blocks.go_back(snapshot) fails :different_declarations
  }
}

test "a snapshot of other blocks gives its values, but not its room or upload cost" {
  var (blocks, _, _) = with_snapshot()
  var other = Blocks.with_room(matrix_shader(), 0, materials: 1, objects: 3, alignment: 16)
  for _ in 0..2 { _ = other.add(:object) }
  other.set(handle("tint"), [1, 0, 0, 1])
  blocks.go_back(other.snapshot())
  expect blocks.room(:material) == 2 and blocks.room(:object) == 4 and blocks.in_use(:object) == 3
  expect drawn_floats(edit blocks) == [(:material, 0, [1, 0, 0, 1]), (:object, 64, zeros.list())]
  expect blocks.offset(blocks.add(:object)) == 192
}

test "places of no bytes go back at once, whatever their room and alignment" {
  room = Int.max_value()
  var blocks = Blocks.with_room(Layout.new(), 64, room, room, alignment: 16)
  var snapshot = Blocks.with_room(Layout.new(), 64, room, room, alignment: 256).snapshot()
  kind = each(Kind.all)
  (ours, theirs) = (blocks.add(kind), snapshot.add(kind))
  blocks.go_back(snapshot)
  expect blocks.offset(theirs) == 0 and drawn_floats(edit blocks) == []
  expect blocks.offset(ours) fails :unknown_id
}

test "each refusal to go back says why" {
  expect "{GoBackError.different_declarations}"
    == "the snapshot's layout has different declarations"
  expect "{GoBackError.different_spacing(:material, 256, 16)}"
    == "the snapshot's material places are 256 bytes apart, not 16"
  expect "{GoBackError.more_room(:object, 8, 4)}"
    == "the snapshot has 8 object places, but the blocks have only 4"
  expect "{GoBackError.removed_id(:object, 64)}"
    == "the snapshot's object at 64 has an id that the blocks have removed"
}
