// Materials and objects don't disturb each other.
part of proved

// Setting, adding or removing a material or object never moves another, or changes its values. Nor
// does enlarging a room.
pub fn call_beside(edit blocks: Blocks, call: Call, other: Id) {
  proved require blocks.has(other), not is_aimed_at(call, other, blocks)
  claim is_undisturbed(other, old blocks, blocks)

  proof is_in_its_buffer(blocks, other)
  match call {
    :set(id, parameter, value) => {
      set_value(edit blocks, id, parameter, value) catch _ { return }
      spec target = id else blocks.first(other.kind)
      proof set_stays_in_its_block(old blocks, blocks, target, parameter)
      proof blocks_are_apart(blocks, target, other)
    }
    :add(kind) => {
      added = blocks.add(kind) catch _ { return }
      proof blocks_are_apart(blocks, added, other)
    }
    :remove(id) => blocks.remove(id) catch _ {}
    :enlarge(kind, room) => blocks.enlarge(kind, room) catch _ {}
    :go_back(_) => panic("it's aimed at every id")
  }
}

// The call may set or remove this material or object.
pub spec fn is_aimed_at(call: Call, id: Id, blocks: Blocks) -> Bool {
  match call {
    :set(none, parameter, _) => id == blocks.first(id.kind) and blocks.suits(id, parameter)
    :set(some(named), _, _) | :remove(named) => named == id
    :add(_) | :enlarge(_, _) => false
    :go_back(_) => true
  }
}

// It's still there, at the same offset, and no byte of its block has changed.
pub spec fn is_undisturbed(id: Id, before: Blocks, after: Blocks) -> Bool {
  (frequency, start) = (id.kind.frequency, before.offset_of(id))
  end = start + before.layout.block_size(frequency)
  after.has(id)
    and after.offset_of(id) == start
    and end <= min(before.bytes(frequency).size, after.bytes(frequency).size)
    and every at in start..end { after.bytes(frequency)[at] == before.bytes(frequency)[at] }
}

// No two materials, and no two objects, share a byte.
pub proof fn blocks_are_apart(blocks: Blocks, a: Id, b: Id) {
  claim if blocks.has(a) and blocks.has(b) and a.kind == b.kind and a != b {
    size = blocks.layout.block_size(a.kind.frequency)
    blocks.offset_of(a) + size <= blocks.offset_of(b)
      or blocks.offset_of(b) + size <= blocks.offset_of(a)
  }
}

// ## Lemmas

proof fn is_in_its_buffer(blocks: Blocks, id: Id) {
  require blocks.has(id)
  claim blocks.offset_of(id) >= 0
  claim blocks.offset_of(id) + blocks.layout.block_size(id.kind.frequency)
    <= blocks.bytes(id.kind.frequency).size
}

proof fn set_stays_in_its_block(before: Blocks, after: Blocks, id: Id, parameter: Parameter) {
  require after.differs_only_at(after.offset_of(id), parameter, before)
  claim if after.suits(id, parameter) { after.differs_only_for(id, before) }

  if after.layout.placement(parameter) is some(placed) {
    prove reach(placed) <= after.layout.block_size(placed.frequency)
    numbers_are_in_items(placed, parameter.count)
    mul_monotonic(parameter.first + parameter.count, placed.count, placed.stride)
    mul_nonnegative(parameter.first, placed.stride)
  }
}
