// The shaders and helpers that tests of several subjects share.
import shaderblocks { Blocks, Frequency, Id, Layout, Parameter, Shape }

// Each of its blocks has 16 bytes.
pub fn small_shader() -> Layout {
  var layout = Layout.new()
  _ = layout.add("time", :frame, :float)
  _ = layout.add("tint", :material, :vec4)
  _ = layout.add("x", :object, :float)
  layout
}

// Its blocks have 64, 16 and 64 bytes.
pub fn matrix_shader(tint: Shape = :vec4) -> Layout {
  var layout = Layout.new()
  _ = layout.add("camera", :frame, :mat4)
  _ = layout.add("tint", :material, tint)
  _ = layout.add("model", :object, :mat4)
  layout
}

// The matrix shader with one more float, which makes its material block 32 bytes.
pub fn glossy_shader() -> Layout {
  var layout = matrix_shader()
  _ = layout.add("gloss", :material, :float)
  layout
}

// A name has the same position in each of those shaders that has it, so they all accept its handle.
pub fn handle(name: Str) -> Parameter {
  glossy_shader().find(name) else small_shader().find(name) else panic("no shader has that name")
}

pub const zeros: [F32; 16] = [0; 16]
pub const ones: [F32; 16] = [1; 16]
pub const twos: [F32; 16] = [2; 16]

// Whether a parameter is declared by `add`, `add_array` or `add_records`.
pub type Form = value | array | records

// Blocks that have been drawn once, so that the next draw shows just what was set.
pub fn drawn_blocks(take layout: Layout) -> Blocks {
  var blocks = Blocks.new(layout, 64)
  _ = blocks.draw()
  blocks
}

// The same, with room for two materials and four objects.
pub fn drawn_with_room(take layout: Layout) -> Blocks {
  var blocks = Blocks.with_room(layout, 64, materials: 2, objects: 4, alignment: 16)
  _ = blocks.draw()
  blocks
}

// Its buffers have 16, 32 and 64 bytes.
pub fn small_blocks() -> Blocks { drawn_with_room(small_shader()) }

// Blocks for the matrix shader that have been drawn with an object A at 64, whose model is ones. It
// also returns A, and a snapshot of them.
pub fn with_snapshot() -> (Blocks, Id, Blocks) {
  var blocks = Blocks.with_room(matrix_shader(), 64, materials: 2, objects: 4, alignment: 16)
  a = blocks.add(:object)
  blocks.set_for(a, handle("model"), ones)
  _ = blocks.draw()
  snapshot = blocks.snapshot()
  (blocks, a, snapshot)
}

// The materials M and N, and the objects A, B and C.
pub data Scene { m: Id, n: Id, a: Id, b: Id, c: Id }

// Blocks for the glossy shader, with room for four of each kind. They were drawn once before the
// scene was added.
pub fn with_scene(upload_cost: Size = 64, alignment: Int = 16) -> (Blocks, Scene) {
  var blocks = Blocks.with_room(glossy_shader(), upload_cost, materials: 4, objects: 4, alignment)
  _ = blocks.draw()
  (m, n) = (blocks.add(:material), blocks.add(:material))
  (a, b, c) = (blocks.add(:object), blocks.add(:object), blocks.add(:object))
  (blocks, Scene { m, n, a, b, c })
}

// Draws by `draw`, and returns each upload's buffer, offset and size.
pub fn drawn(edit blocks: Blocks) -> List<(Frequency, Int, Int)> {
  blocks.draw().map(upload => (upload.frequency, Int(upload.offset), Int(upload.size)))
}

// Draws by `draw_with`, and returns each upload's buffer, offset and numbers.
pub fn drawn_floats(edit blocks: Blocks) -> List<(Frequency, Int, List<F32>)> {
  var uploads = List<(Frequency, Int, List<F32>)>()
  blocks.draw_with((upload, bytes) => {
    uploads.push((upload.frequency, upload.offset, floats_in(bytes)))
  })

  uploads
}

pub fn floats_in(bytes: [u8]) -> List<F32> { bytes.load_le32s(word => F32.from_bits(word)) }

// What a test's `send` fails with.
pub data DeviceBusy {}

// Expects every call that takes an id to refuse this one. The blocks are for a shader above.
pub fn expect_unknown(edit blocks: Blocks, id: Id) {
  placed = blocks.layout.placements.first_where(it => it.frequency == :object)
    else panic("the blocks have no object parameter")
  (parameter, words) = (handle(placed.name), placed.packed_size / 4)
  expect blocks.set_for(id, parameter, List.filled(words, F32(2))) fails :unknown_id
  expect blocks.set_ints_for(id, parameter, List.filled(words, i32(2))) fails :unknown_id
  expect blocks.set_bytes_for(id, parameter, List.filled(4 * words, u8(2))) fails :unknown_id
  expect blocks.offset(id) fails :unknown_id
  expect blocks.remove(id) fails :unknown_id
}

// A buffer of zeros, but for one matrix of ones.
pub fn ones_at(offset: Size, size: Size) -> List<u8> {
  var bytes = List.filled(size, u8(0))
  for at in offset..offset + 64 by 4 { bytes.store_le32(at, F32(1).bits()) }
  bytes
}
