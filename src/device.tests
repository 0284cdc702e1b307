test size_of {
  :float => 4
  :ivec2 => 8
  :vec3  => 12
  :vec4  => 16
  :mat2  => 32
  :mat3  => 48
  :mat4  => 64
}

fn spots(shape: Shape) -> List<(Int, Int)> {
  pieces(shape).map(piece => (Int(piece.offset), Int(piece.words)))
}

expect spots(:vec3) == [(0, 3)]
expect spots(:mat2) == [(0, 2), (16, 2)]
expect spots(:mat3) == [(0, 3), (16, 3), (32, 3)]
