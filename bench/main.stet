// Times the package on a typical scene and on very large blocks.
import shaderblocks { Blocks, Field, Layout }

// Runs `change` and a draw, `rounds` times, and prints what a round took and uploaded.
fn time(
  label: Str,
  take layout: Layout,
  upload_cost: Size,
  rounds: Int,
  change: fn(edit Blocks, F32) fails shaderblocks.SetError | shaderblocks.NoSuchItems,
) {
  var blocks = Blocks.new(layout, upload_cost), uploads = 0, sent = 0
  change(edit blocks, 0)
  _ = blocks.draw()

  start = Clock.monotonic()
  for round in 1..=rounds {
    change(edit blocks, F32(round))
    blocks.draw_with((_, bytes) => {
      uploads += 1
      sent += bytes.size
    })
  }

  nanoseconds = (Clock.monotonic() - start).float_seconds() * 1e9 / F64(rounds)
  Console.print(
    "{label}: {nanoseconds.to_fixed(1)} ns, {uploads / rounds} uploads, {sent / rounds} bytes"
  )
}

fn time_objects() {
  var layout = Layout.new()
  tint = layout.add("tint", :material, :vec3)
  model = layout.add("model", :object, :mat4)
  normals = layout.add("normals", :object, :mat3)
  time("a draw with nothing set", layout, 64, 10_000_000, (edit _, _) => {})
  time("an object's color and two matrices", layout, 64, 10_000_000, (edit blocks, x) => {
    blocks.set(tint, [1, 0.5, 0])
    blocks.set(model, [x, 0, 0, 0, 0, x, 0, 0, 0, 0, x, 0, x, x, x, 1])
    blocks.set(normals, [x, 0, 0, 0, x, 0, 0, 0, x])
  })
}

fn time_lights() {
  fields: List<Field> = [("position", :vec3), ("radius", :float), ("color", :vec3)]
  var layout = Layout.new(), values = List.filled(1024 * 7, F32(1))
  lights = layout.add_records("lights", :frame, fields, 1024)
  for upload_cost in [Size(64), 0] {
    time(
      "1,024 lights that all move, at an upload cost of {upload_cost}",
      copy layout,
      upload_cost,
      20_000,
      (edit blocks, x) => {
        for light in 0..1024 { values[light * 7] = x }
        blocks.set(lights, values)
      },
    )
  }
}

// A handle for records is checked against every field's name and shape.
fn time_one_light() {
  names = List.filled_by(12, at => "light_property_{at}")
  fields: List<Field> = List.filled_by(12, at => (names[at][..], :float))
  var layout = Layout.new(), values = List.filled(12, F32(1))
  lights = layout.add_records("lights", :frame, fields, 8)
  light = lights.item(3)
  time("a light of 12 fields, by a kept handle", layout, 64, 10_000_000, (edit blocks, x) => {
    values[0] = x
    blocks.set(light, values)
  })

  time("a light of 12 fields, by a new handle", layout, 64, 10_000_000, (edit blocks, x) => {
    values[0] = x
    blocks.set(lights.item(3), values)
  })
}

fn time_bones(count: Size, rounds: Int) {
  var layout = Layout.new(), values = List.filled(count * 16, F32(1))
  bones = layout.add_array("bones", :object, :mat4, count)
  time("{count} matrices set, with one changed", layout, 64, rounds, (edit blocks, x) => {
    values[12] = x
    blocks.set(bones, values)
  })

  time("the first and last of {count} matrices set", layout, 64, rounds * 10, (edit blocks, x) => {
    values[12] = x
    blocks.set(bones.item(0), values[..16])
    blocks.set(bones.item(count - 1), values[..16])
  })
}

fn main() {
  time_objects()
  time_lights()
  time_one_light()
  time_bones(1024, 50_000)
  time_bones(4_194_304, 10)
}
