// What snapshots and ids cost in memory.
import shaderblocks { Blocks, Id, Layout, Upload }
import sim

test "ten snapshots take little more than their buffers, and can still be drawn" {
  var layout = Layout.new()
  model = layout.add("model", :object, :mat4)
  var blocks = Blocks.with_room(layout, 64, materials: 1, objects: 100_000, alignment: 256)
  for _ in 1..500 { _ = blocks.add(:object) }
  _ = blocks.draw()

  var history = List<Blocks>()
  taken = sim.bytes_allocated(() => {
    for _ in 0..10 { history.push(blocks.snapshot()) }
  })

  expect taken <= 300_000_000

  edit snapshot = history[0]
  expect snapshot.draw() == [Upload { frequency: :object, offset: 0, size: 25_600_000 }]
  snapshot.set(model, List.filled_by(16, at => if at == 12 { 1 } else { 0 }))
  expect snapshot.draw() == [Upload { frequency: :object, offset: 48, size: 4 }]
}

const room = 20_000

// Blocks of the smallest places that have any bytes, beside which all else weighs the most.
fn crowd(count: Int) -> (Blocks, List<Id>) {
  var layout = Layout.new()
  x = layout.add("x", :object, :float)
  var blocks = Blocks.with_room(layout, 0, materials: 1, objects: room, alignment: 16)
  _ = blocks.draw()
  ids = List.filled_by(count, _ => blocks.add(:object))
  for id in ids { blocks.set_for(id, x, [1]) }
  (blocks, ids)
}

test "a snapshot takes little more than its buffers, whatever its blocks did and do next" {
  var (blocks, ids) = crowd(each(1, room / 2, room - 1))
  if each(false, true) { _ = blocks.draw() }
  for at in 1..ids.size by each(1, 2, room) { blocks.remove(ids[at]) }

  // The cost of what the snapshot shares falls on the edit that follows it.
  var history = List<Blocks>()
  taken = sim.bytes_allocated(() => {
    history.push(blocks.snapshot())
    blocks.remove(ids[0])
    _ = blocks.add(:object)
  })

  expect taken <= blocks.buffer_size(:object) * 11 / 10
}

test "adding and removing again and again takes no more memory" {
  var (blocks, _) = crowd(100)
  if each(false, true) { blocks = blocks.snapshot() }
  for _ in 0..2 { blocks.remove(blocks.add(:object)) }

  // In a test, each change to a page of ids replaces it with a copy. Anything that grew would make
  // some round allocate more than that.
  rounds =
    List.filled_by(10_000, _ => sim.bytes_allocated(() => blocks.remove(blocks.add(:object))))
  expect rounds.min() == rounds.max()
}
