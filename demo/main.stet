// A small renderer. Each material and object has its own place on the device. It sets every
// parameter before every draw, as renderers do, and prints the offsets to bind and the few ranges
// that really have to be uploaded.
import shaderblocks { Blocks, Field, Frequency, Id, Layout }

// On this device, starting an upload takes as long as sending 64 bytes.
const upload_cost = 64

// It can only bind a buffer at a multiple of this many bytes.
const alignment = 256

data Material { id: Id, tint: [F32; 3] }
data Prop { name: Text, id: Id, x: F32, material: Material }

// Blocks start with one material and one object, so only the others are added.
fn add_props(edit blocks: Blocks) -> List<Prop> {
  red = Material { id: blocks.first(:material), tint: [1, 0.2, 0.2] }
  blue = Material { id: blocks.add(:material), tint: [0.2, 0.2, 1] }
  [
    Prop { name: "red crate", id: blocks.first(:object), x: 1, material: red },
    Prop { name: "red barrel", id: blocks.add(:object), x: 4, material: red },
    Prop { name: "blue crate", id: blocks.add(:object), x: 7, material: blue },
  ]
}

fn translation(x: F32, y: F32, z: F32) -> [F32; 16] {
  [1, 0, 0, 0, 0, 1, 0, 0, 0, 0, 1, 0, x, y, z, 1]
}

fn print_layout(layout: Layout) {
  for frequency in Frequency.all {
    Console.print("{frequency.name} block, {layout.block_size(frequency)} bytes")
    for placed in layout.placements {
      if placed.frequency != frequency { continue }
      items = if placed.count > 1 {
        ", {placed.count} items {placed.stride} bytes apart"
      } else {
        ""
      }

      Console.print("  {placed.name} at {placed.offset}{items}")
    }
  }
}

// A real renderer would pass each upload's bytes to its device, and then bind the two offsets.
fn draw(edit blocks: Blocks, prop: Prop) {
  var ranges = List<Text>()
  blocks.draw_with((upload, bytes) => {
    ranges.push("{upload.frequency.name} {upload.offset}..{upload.offset + bytes.size}")
  })

  (material, object) = (blocks.offset(prop.material.id), blocks.offset(prop.id))
  sent = if ranges.is_empty() { "no uploads" } else { ranges.join(", ") }
  Console.print("  {prop.name} (material at {material}, object at {object}): {sent}")
}

fn main() {
  light_fields: List<Field> = [("position", :vec3), ("radius", :float), ("color", :vec3)]

  var layout = Layout.new()
  camera = layout.add("camera", :frame, :mat4)
  lights = layout.add_records("lights", :frame, light_fields, 8)
  tint = layout.add("tint", :material, :vec3)
  model = layout.add("model", :object, :mat4)
  light_colors = layout.find("lights.color") else panic("it was declared above")
  print_layout(layout)

  var blocks = Blocks.with_room(layout, upload_cost, materials: 2, objects: 3, alignment)
  props = add_props(edit blocks)
  for index in 0..lights.count {
    blocks.set(lights.item(index), [F32(index), 3, 0, 5, 1, 1, 1])
  }

  for frame in 1..=2 {
    Console.print("frame {frame}")
    blocks.set(camera, translation(F32(frame), -2, -10))

    // Three lights flicker. The first two are close enough to share an upload.
    for index in [0, 1, 7] { blocks.set(light_colors.item(index), [1, 1 / F32(frame), 1]) }

    for prop in props {
      blocks.set_for(prop.material.id, tint, prop.material.tint)
      blocks.set_for(prop.id, model, translation(prop.x, 0, 0))
      draw(edit blocks, prop)
    }
  }
}
