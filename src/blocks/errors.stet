// Why a call of Blocks is refused. RoomError is in src/places.stet.
part of shaderblocks

pub data Full { kind: Kind, room: Int }

pub Full is Shown {
  fn text(self) -> Text { "all {@room} {@kind.name} places are in use" }
}

// These aren't cases of SetError, so that a set that names no id needn't be ready for them.
pub type IdError =
  | unknown_id
  | is_first(Kind)  // The first material and the first object can't be removed.
  // The parameter's name and frequency, and the id's kind.
  | wrong_frequency(Text, Frequency, Kind)

pub IdError is Shown {
  fn text(self) -> Text {
    match self {
      :unknown_id => "the id isn't that of a material or object in these blocks"
      :is_first(kind) => "the first {kind.name} can't be removed"
      :wrong_frequency(name, frequency, kind) =>
        "{name} is set for each {frequency.name}, not for each {kind.name}"
    }
  }
}

pub type SetError =
  | unknown_parameter
  | wrong_numbers(Text, Numbers)  // The parameter's name, and the numbers that it holds.
  | wrong_size(Text, Int, Int)    // The name, and the packed bytes that were needed and given.

pub SetError is Shown {
  fn text(self) -> Text {
    match self {
      :unknown_parameter => "the parameter isn't in the layout that these blocks were made from"
      :wrong_numbers(name, :floats) => "{name} holds floats"
      :wrong_numbers(name, :ints) => "{name} holds ints"
      :wrong_numbers(name, :mixed) => "{name} holds floats and ints, so set its fields or its bytes"
      :wrong_size(name, needed, given) => "{name} takes {needed} packed bytes, but got {given}"
    }
  }
}

pub type GoBackError =
  | different_declarations
  | different_spacing(Frequency, Int, Int)  // The buffer, the snapshot's spacing and the blocks'.
  | more_room(Frequency, Int, Int)          // The buffer, the snapshot's room and the blocks'.
  // The buffer and offset of a material or object in the snapshot that the blocks count as removed.
  | removed_id(Frequency, Int)

pub GoBackError is Shown {
  fn text(self) -> Text {
    match self {
      :different_declarations => "the snapshot's layout has different declarations"
      :different_spacing(frequency, theirs, ours) =>
        "the snapshot's {frequency.name} places are {theirs} bytes apart, not {ours}"
      :more_room(frequency, theirs, ours) =>
        "the snapshot has {theirs} {frequency.name} places, but the blocks have only {ours}"
      :removed_id(frequency, offset) =>
        "the snapshot's {frequency.name} at {offset} has an id that the blocks have removed"
    }
  }
}
