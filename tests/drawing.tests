// Which uploads a draw makes, and what the next one does after an upload fails.
import shaderblocks { Blocks, Frequency, Layout }
import ./helpers { DeviceBusy, drawn }

test "the first draw uploads every buffer that has parameters, and so does one after a lost device" {
  var layout = Layout.new()
  _ = layout.add("model", :object, :mat4)
  _ = layout.add("time", :frame, :float)
  var blocks = Blocks.new(layout, 64)
  expect drawn(edit blocks) == [(:frame, 0, 16), (:object, 0, 64)]
  expect drawn(edit blocks) == []
  blocks.forget_device()
  expect drawn(edit blocks) == [(:frame, 0, 16), (:object, 0, 64)]
}

test "setting a parameter to its existing value causes no upload" {
  var layout = Layout.new()
  tint = layout.add("tint", :material, :vec3)
  var blocks = Blocks.new(layout, 64)
  value = [each(0.0, 0.5, F32.nan(), F32.infinity()), F32(1), F32(2)]
  blocks.set(tint, value)
  _ = blocks.draw()
  blocks.set(tint, value)
  expect drawn(edit blocks) == []
  blocks.set(tint, [7, 8, 9])
  blocks.set(tint, value)
  expect drawn(edit blocks) == []
}

test "a change from 0 to -0 is uploaded, since a shader can tell them apart" {
  var layout = Layout.new()
  time = layout.add("time", :frame, :float)
  var blocks = Blocks.new(layout, 64)
  _ = blocks.draw()
  blocks.set(time, [-0.0])
  expect drawn(edit blocks) == [(:frame, 0, 4)]
}

test "changes are joined across a cheap gap, but never across buffers" {
  var layout = Layout.new()
  time = layout.add("time", :frame, :float)
  _ = layout.add("camera", :frame, :mat4)
  fog = layout.add("fog", :frame, :float)
  gloss = layout.add("gloss", :material, :float)
  upload_cost: Size = each(76, 77)
  var blocks = Blocks.new(layout, upload_cost)
  _ = blocks.draw()
  for parameter in [gloss, fog, time] { blocks.set(parameter, [1]) }
  expect drawn(edit blocks)
    == if upload_cost == 77 {
      [(:frame, 0, 84), (:material, 0, 4)]
    } else {
      [(:frame, 0, 4), (:frame, 80, 4), (:material, 0, 4)]
    }
}

test "a wide gap is weighed to the byte, in every buffer" {
  frequency = each(Frequency.all)
  gap: Size = each(256, 4096, 65_536, 1 << 20)
  upload_cost: Size = each(Int(gap), gap + 1, 1 << 32, 1 << 56)
  var layout = Layout.new()
  first = layout.add("first", frequency, :vec4)
  _ = layout.add_array("between", frequency, :vec4, gap / 16)
  last = layout.add("last", frequency, :float)
  var blocks = Blocks.new(layout, upload_cost)
  _ = blocks.draw()
  blocks.set(first, [1, 1, 1, 1])
  blocks.set(last, [1])
  expect drawn(edit blocks)
    == if upload_cost == gap {
      [(frequency, 0, 16), (frequency, 16 + gap, 4)]
    } else {
      [(frequency, 0, 20 + gap)]
    }
}

test "a draw that fails loses no change" {
  var layout = Layout.new()
  parameters = Frequency.all.map(frequency => layout.add(frequency.name, frequency, :float))
  var blocks = Blocks.new(layout, 64)
  _ = blocks.draw()
  for parameter in parameters { blocks.set(parameter, [1]) }
  expect blocks.draw_with((upload, _) => if upload.frequency == :material {
    fail DeviceBusy {}
  }) fails DeviceBusy {}

  expect drawn(edit blocks) == [(:material, 0, 16), (:object, 0, 4)]
}

test "a buffer is sent whole after any of its uploads fails, even the last or a whole one" {
  var layout = Layout.new()
  weights = layout.add_array("weights", :frame, :float, 3)
  var blocks = Blocks.new(layout, 0)
  _ = blocks.draw()
  blocks.set(weights, [1, 2, 3])
  offset = each(0, 16, 32)
  expect blocks.draw_with((upload, _) => if upload.offset == offset {
    fail DeviceBusy {}
  }) fails DeviceBusy {}

  expect blocks.draw_with((_, _) => fail DeviceBusy {}) fails DeviceBusy {}
  expect drawn(edit blocks) == [(:frame, 0, 48)]
  expect drawn(edit blocks) == []
}
