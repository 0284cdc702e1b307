// What the invented graphics device demands. Its alignments are those of OpenGL's std140.

// Every number is one little-endian word, and an upload is a whole number of words.
pub const word_size = 4

// The device reads memory in registers of four words. Each column of a matrix and each item of an
// array starts a new register, and a block is padded to a whole number of them.
pub const register_size = 16

// How often a parameter changes. The device has one buffer for each.
pub type Frequency = frame | material | object

// The numbers that a parameter is made of. Only a record can mix the two kinds.
pub type Numbers = floats | ints | mixed

pub type Alignment = Int where it == 4 or it == 8 or it == 16
pub type Extent = Int where 1 <= it <= 4

// A matrix is given column by column.
pub table Shape | numbers: Numbers | rows: Extent | columns: Extent | alignment: Alignment {
  float         | :floats          | 1            | 1               | 4
  vec2          | :floats          | 2            | 1               | 8
  vec3          | :floats          | 3            | 1               | 16
  vec4          | :floats          | 4            | 1               | 16
  int           | :ints            | 1            | 1               | 4
  ivec2         | :ints            | 2            | 1               | 8
  ivec3         | :ints            | 3            | 1               | 16
  ivec4         | :ints            | 4            | 1               | 16
  mat2          | :floats          | 2            | 2               | 16
  mat3          | :floats          | 3            | 3               | 16
  mat4          | :floats          | 4            | 4               | 16
}

// The bytes that a value takes on the device. A matrix owns the padding after its last column,
// but a scalar can follow a vec3 in the same register.
pub fn size_of(shape: Shape) -> Size {
  if shape.columns == 1 { shape.rows * word_size } else { shape.columns * register_size }
}

// Numbers that are next to each other in one register, at `offset` bytes from their item's start.
pub data Piece { offset: Size, words: Extent }

// Where the numbers of a tightly packed value go, in order.
pub fn pieces(shape: Shape) -> List<Piece> {
  List.filled_by(shape.columns, column => Piece {
    offset: column * register_size,
    words: shape.rows,
  })
}

pub fn packed_size(shape: Shape) -> Size { shape.rows * shape.columns * word_size }
