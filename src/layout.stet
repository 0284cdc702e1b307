// Gives each declared parameter a place in its frequency's block.
//
// Parameters stay in the order they were declared. A shader can then list them in the same order,
// and a programmer can keep those that change together next to each other.
import fnv
import ./device { Alignment, Frequency, Numbers, Shape, register_size }

pub type DeclarationError = duplicate_name(Text) | too_large(Text)

pub DeclarationError is Shown {
  fn text(self) -> Text {
    match self {
      :duplicate_name(name) => "{name} is declared twice"
      :too_large(name) => "{name} would make its block larger than memory can address"
    }
  }
}

// Where a parameter is. It has `count` items, or one if it isn't an array. Item i starts at byte
// `offset + i * stride` of its block, and its numbers are at `word_offsets` from there.
pub data Placement {
  name: Text,
  frequency: Frequency,
  numbers: Numbers,
  offset: Size,
  stride: Size,
  count: Size,
  word_offsets: List<Size>,
}

// A handle for setting a parameter without looking up its name. It holds the name's hash, so that
// a handle from another shader's layout isn't taken for the parameter at the same index.
pub type Parameter { pub readonly index: Size, pub readonly name_hash: u64 }

pub type Layout {
  pub readonly placements: List<Placement> = [],
  by_name: Map<Text, Parameter> = Map(),
  used: [Size; 3] = [0; 3],  // The bytes taken so far in each frequency's block.
}
  // Every parameter is inside its block, and no two share a byte.
  claim every placement in @placements { end_of(placement) <= @used[Int(placement.frequency)] }
  claim every i, later in @placements {
    every earlier in @placements[..i] {
      earlier.frequency != later.frequency or end_of(earlier) <= later.offset
    }
  }

spec fn end_of(placement: Placement) -> Int {
  placement.offset + placement.stride * placement.count
}

pub fn Layout.new() -> Layout { Layout {} }

// Declares a single value, such as a color or a matrix.
pub fn Layout.add(edit self, name: Str, frequency: Frequency, shape: Shape) -> Parameter
    fails DeclarationError {
  claim if fails { identical(self, old self) }
  claim if succeeds {
    placed = @placements[result.index]
    placed.frequency == frequency and placed.offset % shape.alignment == 0
  }

  @check_name(name)
  size = device.size_of(shape)
  offset = @reserve(name, frequency, shape.alignment, size, 1)
  @register(place(name, frequency, shape, offset, size, 1))
}

// Declares an array, such as a skeleton's matrices.
pub fn Layout.add_array(
  edit self,
  name: Str,
  frequency: Frequency,
  shape: Shape,
  count: Size,
) -> Parameter fails DeclarationError {
  claim if fails { identical(self, old self) }
  claim if succeeds {
    placed = @placements[result.index]
    placed.frequency == frequency and placed.offset % 16 == 0 and placed.stride % 16 == 0
  }

  @check_name(name)
  stride = device.size_of(shape).round_up(register_size)
  offset = @reserve(name, frequency, register_size, stride, count)
  @register(place(name, frequency, shape, offset, stride, count))
}

pub fn Layout.find(self, name: Str) -> Parameter? { @by_name.get(name) }

// The size of the buffer that the device needs for a block.
pub fn Layout.block_size(self, frequency: Frequency) -> Size {
  claim result % 16 == 0 and @used[Int(frequency)] <= result < @used[Int(frequency)] + 16

  @used[Int(frequency)].round_up(register_size)
}

fn Layout.check_name(self, name: Str) {
  if @by_name.has(name) { fail DeclarationError.duplicate_name(name) }
}

// Takes room for `count` items at the end of a block, and returns where it starts.
fn Layout.reserve(
  edit self,
  name: Str,
  frequency: Frequency,
  alignment: Alignment,
  stride: Size,
  count: Size,
) -> Size {
  offset = @used[Int(frequency)].round_up(alignment)
  end = i128(offset) + i128(stride) * count
  @used[Int(frequency)] = Size.of(end) else fail DeclarationError.too_large(name)
  offset
}

fn Layout.register(edit self, take placement: Placement) -> Parameter {
  proved require end_of(placement) <= @used[Int(placement.frequency)]
  proved require every earlier in @placements {
    earlier.frequency != placement.frequency or end_of(earlier) <= placement.offset
  }

  parameter = Parameter { index: @placements.size, name_hash: fnv.hash_64(placement.name) }
  @by_name[placement.name] = parameter
  @placements.push(placement)
  parameter
}

fn place(
  name: Str,
  frequency: Frequency,
  shape: Shape,
  offset: Size,
  stride: Size,
  count: Size,
) -> Placement {
  word_offsets = device.word_offsets(shape)
  Placement { name, frequency, numbers: shape.numbers, offset, stride, count, word_offsets }
}
