// Runs the package on a block of 32 MiB, which is far more than a real shader has.
import random
import shaderblocks { Blocks, Field, Layout }

const light_count = 1 << 20
const upload_cost = 64

// Makes a draw's uploads, and returns how many there were.
fn draw(edit blocks: Blocks, edit device: [u8]) -> Int {
  uploads = blocks.draw()
  for at, upload in uploads {
    end = upload.offset + upload.size
    device[upload.offset..end].copy_from(blocks.bytes(:frame)[upload.offset..end])
    if at + 1 < uploads.size and uploads[at + 1].offset - end < upload_cost {
      panic("a cheap gap wasn't joined")
    }
  }

  if device != blocks.bytes(:frame) { panic("the device doesn't match the parameters") }
  uploads.size
}

fn main() {
  fields: List<Field> = [("position", :vec3), ("radius", :float), ("color", :vec3)]
  var layout = Layout.new(), values = List.filled_by(light_count * 7, at => F32(at))
  lights = layout.add_records("lights", :frame, fields, light_count)
  var blocks = Blocks.new(layout, upload_cost), device = List.filled(light_count * 32, u8(0xcd))
  blocks.set(lights, values)
  if draw(edit blocks, edit device) != 1 { panic("the first draw should be one upload") }

  blocks.set(lights, values)
  if draw(edit blocks, edit device) != 0 { panic("the same values were uploaded again") }

  // Every third light's radius changes, which leaves gaps of 92 bytes.
  for light in 0..light_count by 3 { values[light * 7 + 3] = -1 }
  blocks.set(lights, values)
  if draw(edit blocks, edit device) != light_count.ceil_div(3) {
    panic("each radius should be an upload of its own")
  }

  var rng = random.new(1)
  for _ in 0..100_000 {
    blocks.set(lights.item(rng.below(light_count)), [1, 2, 3, 4, 5, 6, 7])
  }

  _ = draw(edit blocks, edit device)
}
