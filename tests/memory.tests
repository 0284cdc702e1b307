// What snapshots and ids cost in memory.
import shaderblocks { Blocks, Layout, Upload }
import sim

test "ten snapshots take little more than their buffers, and can still be drawn" {
  var layout = Layout.new()
  model = layout.add("model", :object, :mat4)
  var blocks = Blocks.with_room(layout, 64, materials: 1, objects: 100_000, alignment: 256)
  for _ in 1..500 { _ = blocks.add(:object) }
  _ = blocks.draw()

  var history = List<Blocks>()
  taken = sim.bytes_allocated(() => {
    for _ in 0..10 { history.push(blocks.snapshot()) }
  })

  expect taken <= 300_000_000

  edit snapshot = history[0]
  expect snapshot.draw() == [Upload { frequency: :object, offset: 0, size: 25_600_000 }]
  snapshot.set(model, List.filled_by(16, at => if at == 12 { 1 } else { 0 }))
  expect snapshot.draw() == [Upload { frequency: :object, offset: 48, size: 4 }]
}
