// Any call that changes a value or a place, as data, so that a rule can be about all of them.
part of proved

// A packed value, for any of the three setters.
pub type Value = floats(List<F32>) | ints(List<i32>) | bytes(List<u8>)

pub spec fn words_of(value: Value) -> [u32] {
  match value {
    :floats(floats) => floats.map(float => float.bits())
    :ints(ints) => ints.map(int => u32.wrap(int))
    :bytes(bytes) => words_in(bytes)
  }
}

// Where the block begins that a set writes to, whether or not it names an id.
pub spec fn base_of(id: Id?, blocks: Blocks) -> Int {
  if id is some(named) { blocks.offset_of(named) } else { 0 }
}

// Calls the setter that suits the value and the id.
pub fn set_value(edit blocks: Blocks, id: Id?, parameter: Parameter, value: Value)
    fails SetError | IdError {
  claim if fails { identical(blocks, old blocks) }
  claim if succeeds {
    blocks.holds_at(base_of(id, blocks), parameter, words_of(value))
      and blocks.differs_only_at(base_of(id, blocks), parameter, old blocks)
  }

  claim if succeeds and id is some(named) { blocks.suits(named, parameter) }
  claim identical(blocks.layout, old blocks.layout) and blocks.has_places_of(old blocks)
  claim every frequency: Frequency {
    blocks.on_device(frequency) == (old blocks).on_device(frequency)
  }

  match (id, value) {
    (none, :floats(floats)) => blocks.set(parameter, floats)
    (none, :ints(ints)) => blocks.set_ints(parameter, ints)
    (none, :bytes(bytes)) => blocks.set_bytes(parameter, bytes)
    (some(named), :floats(floats)) => blocks.set_for(named, parameter, floats)
    (some(named), :ints(ints)) => blocks.set_ints_for(named, parameter, ints)
    (some(named), :bytes(bytes)) => blocks.set_bytes_for(named, parameter, bytes)
  }
}

// Each call that can change a value or a place.
pub type Call =
  | set(Id?, Parameter, Value)
  | add(Kind)
  | remove(Id)
  | enlarge(Kind, Int)
  | go_back(Blocks)  // The snapshot may have come from any blocks.

// Makes the call, and carries on if it's refused.
pub fn make_call(edit blocks: Blocks, call: Call) {
  claim every id: Id {
    if (old blocks).counts_as_removed(id) { blocks.counts_as_removed(id) }
  }

  // The device is taken to hold what it did, unless it needs a new buffer.
  claim every frequency: Frequency {
    blocks.on_device(frequency) is none
      or (blocks.on_device(frequency) == (old blocks).on_device(frequency)
        and blocks.bytes(frequency).size == (old blocks).bytes(frequency).size)
  }

  match call {
    :set(id, parameter, value) => set_value(edit blocks, id, parameter, value) catch _ {}
    :add(kind) => _ = blocks.add(kind) catch _ { return }
    :remove(id) => blocks.remove(id) catch _ {}
    :enlarge(kind, room) => blocks.enlarge(kind, room) catch _ {}
    :go_back(snapshot) => blocks.go_back(snapshot) catch _ {}
  }
}
