import random
import ./plain

fn Block.draw(edit self) -> List<(Int, Int)> {
  var ranges = List<(Int, Int)>()
  @send_changes((start, bytes) => ranges.push((start, start + bytes.size)))
  ranges
}

fn Block.fill(edit self, start: Size, end: Size, byte: u8) {
  @edit_bytes(start, end, (edit bytes) => bytes.fill(byte))
}

fn drawn_block(size: Size, upload_cost: Size) -> Block {
  var block = Block.new(size, upload_cost)
  _ = block.draw()
  block
}

test "the first draw uploads the whole block, and the second nothing" {
  var block = Block.new(80, 0)
  block.fill(8, 12, 1)
  expect block.draw() == [(0, 80)]
  expect block.draw() == []
}

test "an empty block is never uploaded" {
  var block = Block.new(0, 64)
  expect block.draw() == []
}

test "a change of one byte uploads its word" {
  var block = drawn_block(80, 64)
  block.fill(70, 71, 1)
  expect block.draw() == [(68, 72)]
}

test "a change that's undone before the draw isn't uploaded" {
  var block = drawn_block(80, 64)
  block.fill(0, 80, 1)
  block.fill(0, 80, 0)
  expect block.draw() == []
}

test "a block is uploaded whole after the device is forgotten" {
  var block = drawn_block(80, 0)
  block.fill(8, 12, 1)
  block.forget_device()
  expect block.draw() == [(0, 80)]
  block.fill(8, 12, 0)
  expect block.draw() == [(8, 12)]
}

test "the widest gap inside a line is weighed like any other" {
  upload_cost: Size = each(55, 56, 57)
  var block = drawn_block(64, upload_cost)
  block.fill(0, 4, 1)
  block.fill(60, 64, 1)
  expect block.draw() == if upload_cost == 57 { [(0, 64)] } else { [(0, 4), (60, 64)] }
}

test "a write is found wherever it starts and ends among lines and groups" {
  edges: List<Size> = [0, 60, 64, 68, 4092, 4096, 4100, 8192, 12_288, 12_292, 12_304]
  var block = drawn_block(12_304, 0), byte: u8 = 0
  for start in edges {
    for end in edges.filter(end => end > start) {
      byte += 1
      block.fill(start, end, byte)
      expect block.draw() == [(Int(start), Int(end))]
    }
  }
}

test "the uploads are those of the plain version" (seed: u32, upload_cost: u8) {
  var rng = random.new(seed)
  size: Size = 16 * (1 + rng.below(if rng.below(4) == 0 { 600 } else { 20 }))
  var block = drawn_block(size, upload_cost)
  for _ in 0..6 {
    before = copy block.bytes()
    for _ in 0..rng.below(6) {
      start: Size = rng.below(size)
      end: Size = start + 1 + rng.below(size - start)

      // Only some of the touched bytes are written, and often with the value that they have.
      step = 1 + rng.below(90)
      block.edit_bytes(start, end, (edit bytes) => {
        for at in 0..bytes.size by step { bytes[at] = u8(rng.below(2)) }
      })
    }

    expect block.draw() == plain.uploads(before, block.bytes(), upload_cost)
  }
}

test "a few changes far apart are joined as the plain version joins them" (seed: u32) {
  var rng = random.new(seed)
  size: Size = 16 * (1 + rng.below(2000))
  upload_cost: Size = 256 + rng.below(8000)
  var block = drawn_block(size, upload_cost)
  for round in 1..=3 {
    before = copy block.bytes()
    for _ in 0..2 + rng.below(8) {
      at: Size = rng.below(size)
      block.fill(at, at + 1, u8(round))
    }

    expect block.draw() == plain.uploads(before, block.bytes(), upload_cost)
  }
}
