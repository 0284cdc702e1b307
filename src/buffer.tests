import random
import ./plain

fn Buffer.draw(edit self) -> List<(Int, Int)> {
  var ranges = List<(Int, Int)>()
  @send_changes((start, bytes) => ranges.push((start, start + bytes.size)))
  ranges
}

fn Buffer.fill(edit self, start: Size, end: Size, byte: u8) {
  @edit_bytes(start, end, (edit bytes) => bytes.fill(byte))
}

fn drawn_buffer(size: Size, upload_cost: Size) -> Buffer {
  var buffer = Buffer.new(size, upload_cost)
  _ = buffer.draw()
  buffer
}

test "the first draw uploads the whole buffer, and the second nothing" {
  var buffer = Buffer.new(80, 0)
  buffer.fill(8, 12, 1)
  expect buffer.draw() == [(0, 80)]
  expect buffer.draw() == []
}

test "an empty buffer is never uploaded" {
  var buffer = Buffer.new(0, 64)
  expect buffer.draw() == []
}

test "a change of one byte uploads its word" {
  var buffer = drawn_buffer(80, 64)
  buffer.fill(70, 71, 1)
  expect buffer.draw() == [(68, 72)]
}

test "a change that's undone before the draw isn't uploaded" {
  var buffer = drawn_buffer(80, 64)
  buffer.fill(0, 80, 1)
  buffer.fill(0, 80, 0)
  expect buffer.draw() == []
}

test "a buffer is uploaded whole after the device is forgotten" {
  var buffer = drawn_buffer(80, 0)
  buffer.fill(8, 12, 1)
  buffer.forget_device()
  expect buffer.draw() == [(0, 80)]
  buffer.fill(8, 12, 0)
  expect buffer.draw() == [(8, 12)]
}

test "the widest gap inside a line is weighed like any other" {
  upload_cost: Size = each(55, 56, 57)
  var buffer = drawn_buffer(64, upload_cost)
  buffer.fill(0, 4, 1)
  buffer.fill(60, 64, 1)
  expect buffer.draw() == if upload_cost == 57 { [(0, 64)] } else { [(0, 4), (60, 64)] }
}

test "a write is found wherever it starts and ends among lines and groups" {
  edges: List<Size> = [0, 60, 64, 68, 4092, 4096, 4100, 8192, 12_288, 12_292, 12_304]
  var buffer = drawn_buffer(12_304, 0), byte: u8 = 0
  for start in edges {
    for end in edges.filter(end => end > start) {
      byte += 1
      buffer.fill(start, end, byte)
      expect buffer.draw() == [(Int(start), Int(end))]
    }
  }
}

test "the uploads are those of the plain version" (seed: u32, upload_cost: u8) {
  var rng = random.new(seed)
  size: Size = 16 * (1 + rng.below(if rng.below(4) == 0 { 600 } else { 20 }))
  var buffer = drawn_buffer(size, upload_cost)
  for _ in 0..6 {
    before = copy buffer.bytes()
    for _ in 0..rng.below(6) {
      start: Size = rng.below(size)
      end: Size = start + 1 + rng.below(size - start)

      // Only some of the touched bytes are written, and often with the value that they have.
      step = 1 + rng.below(90)
      buffer.edit_bytes(start, end, (edit bytes) => {
        for at in 0..bytes.size by step { bytes[at] = u8(rng.below(2)) }
      })
    }

    expect buffer.draw() == plain.uploads(before, buffer.bytes(), upload_cost)
  }
}

test "a few changes far apart are joined as the plain version joins them" (seed: u32) {
  var rng = random.new(seed)
  size: Size = 16 * (1 + rng.below(2000))
  upload_cost: Size = 256 + rng.below(8000)
  var buffer = drawn_buffer(size, upload_cost)
  for round in 1..=3 {
    before = copy buffer.bytes()
    for _ in 0..2 + rng.below(8) {
      at: Size = rng.below(size)
      buffer.fill(at, at + 1, u8(round))
    }

    expect buffer.draw() == plain.uploads(before, buffer.bytes(), upload_cost)
  }
}
