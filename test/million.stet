// Adds, sets, draws, removes and goes back with a million objects, in orders that would each take
// minutes if a call searched the whole buffer.
import random
import shaderblocks { Blocks, Id, Layout, Parameter }

const object_count = 1_000_000
const alignment = 256

// Each order takes about a second at most. This leaves room for a slow and busy machine.
const time_limit = 10s

// `objects` is in order of offset, and begins with the one that can't be removed.
type Scene { blocks: Blocks, model: Parameter, objects: List<Id>, device: List<u8> }

fn Scene.set(edit self, id: Id, value: Int) { @blocks.set_for(id, @model, [F32(value); 16]) }

// Makes a draw's uploads, and returns how many there were.
fn Scene.draw(edit self) -> Int {
  var uploads = 0
  edit device = @device
  @blocks.draw_with((upload, bytes) => {
    device[upload.offset..upload.offset + upload.size].copy_from(bytes)
    uploads += 1
  })

  uploads
}

// Fills every place but the first, and enlarges the room by just one whenever it's full.
fn Scene.add_all(edit self) {
  @objects.truncate(1)
  for place in 1..object_count {
    if @blocks.room(:object) == place { @blocks.enlarge(:object, place + 1) }
    id = @blocks.add(:object)
    if @blocks.offset(id) != place * alignment { panic("that isn't the lowest free place") }
    @objects.push(id)
  }

  _ = @draw()
}

fn Scene.set_both_ends(edit self) {
  for round in 1..=object_count {
    @set(@objects[object_count - 1], round)
    @set(@objects[0], round)
    if @draw() != 2 { panic("each end should be an upload of its own") }
  }
}

fn Scene.replace_both_ends(edit self) {
  ends = [1, object_count - 1]
  for round in 1..=object_count {
    for place in ends { @blocks.remove(@objects[place]) }
    for place in ends {
      @objects[place] = @blocks.add(:object)
      @set(@objects[place], round)
    }

    if @draw() != 2 { panic("each new object should be an upload of its own") }
  }
}

fn Scene.set_and_remove_at_random(edit self) {
  var order = copy @objects[1..], rng = random.new(1)
  rng.shuffle(edit order)
  for id in order { @set(id, -1) }
  if @draw() != order.size { panic("each object should be an upload of its own") }

  for id in order {
    @blocks.remove(id)
    if @draw() != 0 { panic("removing caused an upload") }
  }
}

// Goes back, and checks how many uploads that causes.
fn Scene.go_back(edit self, snapshot: Blocks, uploads: Int) {
  @blocks.go_back(snapshot)
  if @draw() != uploads { panic("only the objects that differ should be uploaded") }
  if @blocks.in_use(:object) != snapshot.in_use(:object) { panic("the objects don't match") }
}

fn Scene.time<E>(edit self, label: Str, work: fn(edit Scene) fails E) fails E {
  start = Clock.monotonic()
  work(edit self)
  took = Clock.monotonic() - start
  Console.print("{label}: {took.ms()} ms")
  if @device != @blocks.bytes(:object) { panic("the device doesn't match the objects") }
  if took > time_limit { panic("that should take seconds at most") }
}

fn main() {
  var layout = Layout.new()
  model = layout.add("model", :object, :mat4)
  blocks = Blocks.with_room(layout, 64, materials: 1, objects: 1, alignment)
  objects: List<Id> = [blocks.first(:object)]
  var scene = Scene {
    blocks,
    model,
    objects,
    device: List.filled(object_count * alignment, u8(0xcd)),
  }

  scene.time("enlarge and add", (edit it) => it.add_all())
  scene.time("set the first and last, and draw", (edit it) => it.set_both_ends())
  scene.time("replace the second and last, and draw", (edit it) => it.replace_both_ends())
  scene.time("set and remove at random", (edit it) => it.set_and_remove_at_random())
  empty = scene.blocks.snapshot()
  scene.time("add again", (edit it) => it.add_all())

  full = scene.blocks.snapshot()
  scene.set(scene.objects[object_count / 2], 1)
  _ = scene.draw()
  scene.time("go back after setting one", (edit it) => it.go_back(full, 1))
  for id in copy scene.objects { scene.set(id, 1) }
  _ = scene.draw()
  scene.time("go back after setting all", (edit it) => it.go_back(full, object_count))
  scene.time("go back to before they were added", (edit it) => it.go_back(empty, 0))
}
