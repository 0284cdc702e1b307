// The row of places in one buffer, each of which can hold a block.

pub type RoomError =
  | bad_alignment(Int)
  | too_small(Int, Int)  // The room that was asked for, and the least that's allowed.
  | too_large(Int)       // The room that was asked for.

pub RoomError is Shown {
  fn text(self) -> Text {
    match self {
      :bad_alignment(given) => "the alignment {given} isn't a power of two that's at least 16"
      :too_small(room, least) => "the room has to be at least {least}, but is {room}"
      :too_large(room) => "room for {room} would make a buffer larger than memory can address"
    }
  }
}

// A material or an object, as its buffer knows it.
pub data Occupant { place: Size }

// The first place is always in use.
pub const first_occupant = Occupant { place: 0 }

// Place i begins at byte `i * spacing`.
pub type Places { pub readonly room: Int, pub readonly spacing: Size, used: Size = 1 }
  claim @spacing % 16 == 0 and @room * @spacing <= 1 << 56
  claim 1 <= @used <= @room

// Room for just one block.
pub fn Places.single(block_size: Size) -> Places {
  proved require block_size % 16 == 0

  Places { room: 1, spacing: block_size }
}

pub fn Places.new(room: Int, block_size: Size, alignment: Int) -> Places fails RoomError {
  claim never panics
  claim succeeds == is_allowed_room(room, block_size, alignment)
  claim if succeeds {
    result.room == room and result.spacing == spacing_of(block_size, alignment)
  }

  if alignment < 16 or not alignment.is_power_of_two() { fail :bad_alignment(alignment) }
  if room < 1 { fail :too_small(room, 1) }
  spacing = block_size.round_up(alignment)
  if not is_addressable(room, spacing) { fail :too_large(room) }
  Places { room, spacing }
}

pub spec fn spacing_of(block_size: Int, alignment: Int) -> Int {
  block_size.ceil_div(max(alignment, 1)) * alignment
}

pub spec fn is_allowed_room(room: Int, block_size: Int, alignment: Int) -> Bool {
  room >= 1
    and any power in 4..63 { alignment == 1 << power }
    and room * spacing_of(block_size, alignment) <= 1 << 48
}

// A buffer's bytes are held in a list, so none can be larger than a list.
fn is_addressable(room: Int, spacing: Int) -> Bool { i128(room) * spacing <= Size.max_items() }

pub fn Places.buffer_size(self) -> Size { @room * @spacing }

pub fn Places.in_use(self) -> Size { @used }

pub fn Places.has(self, occupant: Occupant) -> Bool { occupant.place < @used }

pub fn Places.offset(self, occupant: Occupant) -> Size? {
  claim never panics
  claim (result is not none) == @has(occupant)
  claim if result is some(offset) {
    offset == occupant.place * @spacing and offset + @spacing <= @room * @spacing
  }

  if not @has(occupant) { return none }
  occupant.place * @spacing
}

// Takes the lowest free place, or returns none if they're all in use.
pub fn Places.add(edit self) -> Occupant? {
  if @used == @room { return none }
  @used += 1
  Occupant { place: @used - 1 }
}
