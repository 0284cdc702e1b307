// What the six setters share: checking a value, and storing it in its block.
part of shaderblocks

// Where the id's block begins, so long as the parameter is in that kind of block.
inline fn Blocks.base_for(self, id: Id, parameter: Parameter) -> Size fails SetError | IdError {
  base = @offset(id)
  placed = @layout.placement(parameter) else fail SetError.unknown_parameter
  if placed.frequency != id.kind.frequency {
    fail IdError.wrong_frequency(placed.name, placed.frequency, id.kind)
  }

  base
}

// Writes to the block that begins at `base`. `numbers` is none for raw bytes, which suit any
// parameter.
inline fn Blocks.write(
  edit self,
  base: Size,
  parameter: Parameter,
  numbers: Numbers?,
  packed_size: Int,
  word_at: fn(Size) -> u32,
) fails SetError {
  proved require if @layout.placement(parameter) is some(placed) {
    base + @layout.block_size(placed.frequency) <= @bytes(placed.frequency).size
  }

  claim if fails { identical(self, old self) }
  claim succeeds == (old self).accepts(parameter, numbers, packed_size)
  claim if succeeds { @differs_only_at(base, parameter, old self) }

  placed = @layout.placement(parameter) else fail :unknown_parameter
  if numbers is some(given) and given != placed.numbers {
    fail :wrong_numbers(placed.name, placed.numbers)
  }

  // The items are inside the block, so each size and offset below fits in a Size.
  prove fits_its_stride(placed) and base + reach(placed) <= @bytes(placed.frequency).size
  proof numbers_are_in_items(placed, parameter.count)
  proof mul_monotonic(parameter.first + parameter.count, placed.count, placed.stride)
  proof mul_nonnegative(parameter.first, placed.stride)
  prove parameter.count * placed.packed_size == 4 * numbers_in(placed, parameter.count)
  prove 0 <= 4 * numbers_in(placed, parameter.count) <= @bytes(placed.frequency).size
  prove 0 <= parameter.count * placed.packed_size <= Size.largest()
  needed = parameter.count * placed.packed_size
  if packed_size != needed { fail :wrong_size(placed.name, needed, packed_size) }
  if packed_size == 0 { return }

  proof mul_nonnegative(parameter.count - 1, placed.stride)
  start = base + placed.offset + parameter.first * placed.stride
  end = start + padding.padded_size(placed, parameter.count)
  prove end <= base + reach(placed)
  spec before = @bytes(placed.frequency)
  @buffers[Int(placed.frequency)].edit_bytes(start, end, (edit bytes) => {
    padding.spread(edit bytes, placed, parameter.count, packed_size, word_at)
  })

  // What `spread` claims of its slice carries over to the whole buffer.
  spec after = @bytes(placed.frequency)
  prove after.size == before.size
    and every at in 0..after.size { start <= at < end or after[at] == before[at] }
  prove keeps_other_bytes(before[start..end], after[start..end], placed, 0, packed_size / 4)
  prove every number in 0..packed_size / 4 {
    holds_word(after[start..end], padded_offset(placed, number), word_at(number))
  }

  prove every number in 0..packed_size / 4 {
    holds_word(after, start + padded_offset(placed, number), word_at(number))
  }

  prove keeps_other_bytes(before, after, placed, start, packed_size / 4)
}
