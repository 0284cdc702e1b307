test size_of {
  :float => 4
  :ivec2 => 8
  :vec3  => 12
  :vec4  => 16
  :mat2  => 32
  :mat3  => 48
  :mat4  => 64
}

expect word_offsets(:vec3) == [0, 4, 8]
expect word_offsets(:mat2) == [0, 4, 16, 20]
expect word_offsets(:mat3) == [0, 4, 8, 16, 20, 24, 32, 36, 40]
