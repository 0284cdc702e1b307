// The row of places in one buffer, each of which can hold a block.

pub type RoomError =
  | bad_alignment(Int)
  | too_small(Int, Int)  // The room that was asked for, and the least that's allowed.
  | too_large(Int)       // The room that was asked for.

pub RoomError is Shown {
  fn text(self) -> Text {
    match self {
      :bad_alignment(given) => "the alignment {given} isn't a power of two that's at least 16"
      :too_small(room, least) => "the room has to be at least {least}, but is {room}"
      :too_large(room) => "room for {room} would make a buffer larger than memory can address"
    }
  }
}

// Place i begins at byte `i * spacing`.
pub type Places { pub readonly room: Int, pub readonly spacing: Size }
  claim @room >= 1 and @spacing % 16 == 0 and @room * @spacing <= 1 << 56

// Room for just one block.
pub fn Places.single(block_size: Size) -> Places {
  proved require block_size % 16 == 0

  Places { room: 1, spacing: block_size }
}

pub fn Places.new(room: Int, block_size: Size, alignment: Int) -> Places fails RoomError {
  claim never panics
  claim succeeds == is_allowed_room(room, block_size, alignment)
  claim if succeeds {
    result.room == room and result.spacing == spacing_of(block_size, alignment)
  }

  if alignment < 16 or not alignment.is_power_of_two() { fail :bad_alignment(alignment) }
  if room < 1 { fail :too_small(room, 1) }
  spacing = block_size.round_up(alignment)
  if not is_addressable(room, spacing) { fail :too_large(room) }
  Places { room, spacing }
}

pub spec fn spacing_of(block_size: Int, alignment: Int) -> Int {
  block_size.ceil_div(max(alignment, 1)) * alignment
}

pub spec fn is_allowed_room(room: Int, block_size: Int, alignment: Int) -> Bool {
  room >= 1
    and any power in 4..63 { alignment == 1 << power }
    and room * spacing_of(block_size, alignment) <= 1 << 48
}

// A buffer's bytes are held in a list, so none can be larger than a list.
fn is_addressable(room: Int, spacing: Int) -> Bool { i128(room) * spacing <= Size.max_items() }

pub fn Places.buffer_size(self) -> Size { @room * @spacing }
