// A set changes only its own numbers, and one that changes nothing causes no upload.
part of proved

// Setting one parameter never changes another. Nor does setting some items change the others, or
// one field the next.
pub fn set_beside(
  edit blocks: Blocks,
  id: Id?,
  parameter: Parameter,
  value: Value,
  other: Parameter,
  others_value: Value,
) fails SetError | IdError {
  proved require blocks.holds_at(base_of(id, blocks), other, words_of(others_value)),
    not blocks.layout.may_overlap(parameter, other)
  claim blocks.holds_at(base_of(id, blocks), other, words_of(others_value))

  set_value(edit blocks, id, parameter, value)
  proof other_is_kept(
    old blocks,
    blocks,
    base_of(id, blocks),
    parameter,
    other,
    words_of(others_value),
  )
}

// Setting a parameter to the value that it has changes no byte, even after any others in between.
pub fn set_and_restore(
  edit blocks: Blocks,
  id: Id?,
  parameter: Parameter,
  detours: [Value],
  value: Value,
) fails SetError | IdError {
  proved require blocks.holds_at(base_of(id, blocks), parameter, words_of(value))
  claim if succeeds {
    every frequency: Frequency { blocks.bytes(frequency) == (old blocks).bytes(frequency) }
  }

  claim every frequency: Frequency {
    blocks.on_device(frequency) == (old blocks).on_device(frequency)
  }

  for detour in detours {
    invariant blocks.differs_only_at(base_of(id, old blocks), parameter, old blocks)

    set_value(edit blocks, id, parameter, detour)
  }

  set_value(edit blocks, id, parameter, value)
  proof same_value_is_same_bytes(
    old blocks,
    blocks,
    base_of(id, blocks),
    parameter,
    words_of(value),
  )
}

// So a value that's set again causes no upload, and nor does one that's changed and changed back.
pub fn redraw_same_value(
  edit blocks: Blocks,
  id: Id?,
  parameter: Parameter,
  detours: [Value],
  value: Value,
) -> List<Upload> fails SetError | IdError {
  claim if succeeds { result.is_empty() }

  set_value(edit blocks, id, parameter, value)
  _ = blocks.draw()
  set_and_restore(edit blocks, id, parameter, detours, value)
  uploads = blocks.draw()
  prove every frequency: Frequency { ranges_in(uploads, frequency).size == 0 } by {
    no_change_is_no_upload(
      ranges_in(uploads, frequency),
      blocks.bytes(frequency),
      blocks.upload_cost(),
    )
  }

  prove if uploads.last() is some(last) { ranges_in(uploads, last.frequency).size > 0 }
  uploads
}

// ## Lemmas

proof fn other_is_kept(
  before: Blocks,
  after: Blocks,
  base: Int,
  set: Parameter,
  other: Parameter,
  words: [u32],
) {
  require identical(before.layout, after.layout), not after.layout.may_overlap(set, other)
  require before.holds_at(base, other, words), after.differs_only_at(base, set, before)
  claim after.holds_at(base, other, words)

  if after.layout.placement(set) is some(x)
      and after.layout.placement(other) is some(y)
      and x.frequency == y.frequency {
    prove every number, word in words {
      holds_word(
        after.bytes(y.frequency),
        base + start_of(y, other.first) + padded_offset(y, number),
        word,
      )
    } by {
      at = base + start_of(y, other.first) + padded_offset(y, number)
      prove every written in 0..numbers_in(x, set.count) {
        not -4 < base + start_of(x, set.first) + padded_offset(x, written) - at < 4
      } by {
        numbers_are_apart(after.layout, set, written, other, number)
      }
    }
  }
}

proof fn same_value_is_same_bytes(
  before: Blocks,
  after: Blocks,
  base: Int,
  parameter: Parameter,
  words: [u32],
) {
  require identical(before.layout, after.layout), after.differs_only_at(base, parameter, before)
  require before.holds_at(base, parameter, words), after.holds_at(base, parameter, words)
  claim every frequency: Frequency { after.bytes(frequency) == before.bytes(frequency) }

  if after.layout.placement(parameter) is some(placed) {
    (was, now) = (before.bytes(placed.frequency), after.bytes(placed.frequency))
    prove every number in 0..words.size {
      at = base + start_of(placed, parameter.first) + padded_offset(placed, number)
      0 <= at <= now.size - 4 and every byte in at..at + 4 { now[byte] == was[byte] }
    }
  }
}
