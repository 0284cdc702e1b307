// A small renderer. It sets every parameter before every draw, as renderers do, and prints the few
// ranges that really have to be uploaded.
import shaderblocks { Blocks, Field, Frequency, Layout }

// On this device, starting an upload takes as long as sending 64 bytes.
const upload_cost = 64

data Prop { name: Text, x: F32, tint: [F32; 3] }

const props: List<Prop> = [
  Prop { name: "red crate", x: 1, tint: [1, 0.2, 0.2] },
  Prop { name: "red barrel", x: 4, tint: [1, 0.2, 0.2] },
  Prop { name: "blue crate", x: 7, tint: [0.2, 0.2, 1] },
]

fn translation(x: F32, y: F32, z: F32) -> [F32; 16] {
  [1, 0, 0, 0, 0, 1, 0, 0, 0, 0, 1, 0, x, y, z, 1]
}

fn print_layout(layout: Layout) {
  for frequency in Frequency.all {
    Console.print("{frequency.name} block, {layout.block_size(frequency)} bytes")
    for placed in layout.placements {
      if placed.frequency != frequency { continue }
      items = if placed.count > 1 {
        ", {placed.count} items {placed.stride} bytes apart"
      } else {
        ""
      }

      Console.print("  {placed.name} at {placed.offset}{items}")
    }
  }
}

// A real renderer would pass each upload's bytes to its device.
fn draw(edit blocks: Blocks, name: Str) {
  var ranges = List<Text>()
  blocks.draw_with((upload, bytes) => {
    ranges.push("{upload.frequency.name} {upload.offset}..{upload.offset + bytes.size}")
  })

  Console.print("  {name}: {ranges.join(", ")}")
}

fn main() {
  light_fields: List<Field> = [("position", :vec3), ("radius", :float), ("color", :vec3)]

  var layout = Layout.new()
  camera = layout.add("camera", :frame, :mat4)
  lights = layout.add_records("lights", :frame, light_fields, 8)
  tint = layout.add("tint", :material, :vec3)
  model = layout.add("model", :object, :mat4)
  light_colors = layout.find("lights.color") else panic("it was declared above")
  print_layout(layout)

  var blocks = Blocks.new(layout, upload_cost)
  for index in 0..lights.count {
    blocks.set(lights.item(index), [F32(index), 3, 0, 5, 1, 1, 1])
  }

  for frame in 1..=2 {
    Console.print("frame {frame}")
    blocks.set(camera, translation(0, -2, -10))

    // Three lights flicker. The first two are close enough to share an upload.
    for index in [0, 1, 7] { blocks.set(light_colors.item(index), [1, 1 / F32(frame), 1]) }

    for prop in props {
      blocks.set(tint, prop.tint)
      blocks.set(model, translation(prop.x, 0, 0))
      draw(edit blocks, prop.name)
    }
  }
}
