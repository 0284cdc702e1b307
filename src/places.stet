// The row of places in one buffer, each of which can hold a block, and who is in them.
import ./limits { max_bytes, promised_max_bytes }
import ./paged { PagedList }
import ./stamps { Author, Seen, Stamp, first_stamp, out_of_serials }

pub type RoomError =
  | bad_alignment(Int)
  | too_small(Int, Int)  // The room that was asked for, and the least that's allowed.
  | too_large(Int)       // The room that was asked for.

pub RoomError is Shown {
  fn text(self) -> Text {
    match self {
      :bad_alignment(given) => "the alignment {given} isn't a power of two that's at least 16"
      :too_small(room, least) => "the room has to be at least {least}, but is {room}"
      :too_large(room) => "room for {room} would make a buffer larger than memory can address"
    }
  }
}

// A material or an object, as its buffer knows it. No stamp is given twice among related blocks, so
// it differs from all that have its place before it, after it or in another snapshot.
pub data Occupant { place: Size, stamp: Stamp }

// The first place is always in use.
pub const first_occupant = Occupant { place: 0, stamp: first_stamp }

// Place i begins at byte `i * spacing`.
pub type Places {
  pub readonly room: Int,
  pub readonly spacing: Size,

  // The stamp of each place's occupant, up to at least the highest place that has one. It can't
  // cover the whole room, which has no limit if the places have no bytes.
  stamps: PagedList<Stamp?> = PagedList.of(some(first_stamp)),

  // The stamps that `has_seen` asks about.
  seen: Seen = Seen.new(),

  // How many places in `stamps` are empty, and those of them that are below `searched`. The rest
  // are found as they're needed, so that a snapshot needn't list any.
  empty_count: Size = 0,
  freed: Heap<Size> = Heap(),
  searched: Size = 0,
}
  claim @spacing % 16 == 0 and @room * @spacing <= promised_max_bytes()
  claim 1 <= @stamps.size <= @room and @stamps.items[0] == some(first_stamp)
  claim every entry in @stamps.items {
    entry is none or (entry is some(stamp) and @seen.includes(stamp))
  }
  claim is_heap(@freed.items(), is_lower) and @searched <= @stamps.size
  claim every place: Size {
    @freed.items().count_of(place) == Int(place < @searched and @stamps.items[place] is none)
  }
  claim @empty_count == @stamps.items.count(entry => entry is none)

fn is_lower(a: Size, b: Size) -> Bool { a < b }

pub spec fn Places.is_taken(self, place: Int) -> Bool {
  0 <= place < @stamps.size and @stamps.items[place] is not none
}

// This byte of the buffer is in a place that's in use.
pub spec fn Places.is_in_use_at(self, byte: Int) -> Bool {
  @spacing > 0 and @is_taken(byte / @spacing)
}

// Blocks have seen all that they have or ever had, all that their original had seen when they were
// taken, and all that a snapshot had seen when they went back to it.
pub spec fn Places.has_seen(self, occupant: Occupant) -> Bool { @seen.includes(occupant.stamp) }

// Whatever they've seen and don't have counts as removed, so a removal needs no record of its own.
// They never have it again, since an add takes a stamp that they haven't seen, and they refuse to
// go back to a snapshot that has it.
pub spec fn Places.counts_as_removed(self, occupant: Occupant) -> Bool {
  @has_seen(occupant) and not @has(occupant)
}

// None of `other`'s occupants counts as removed here.
pub spec fn Places.counts_none_as_removed(self, other: Places) -> Bool {
  every occupant: Occupant { not (other.has(occupant) and @counts_as_removed(occupant)) }
}

// They differ only in how far they've searched for empty places.
pub spec fn Places.is_like(self, other: Places) -> Bool {
  @room == other.room
    and @spacing == other.spacing
    and identical(@stamps, other.stamps)
    and identical(@seen, other.seen)
}

// Room for just one block.
pub fn Places.single(block_size: Size) -> Places {
  proved require block_size % 16 == 0, block_size <= promised_max_bytes()

  Places { room: 1, spacing: block_size }
}

pub fn Places.new(room: Int, block_size: Size, alignment: Int) -> Places fails RoomError {
  claim never panics
  claim succeeds == is_allowed_room(room, block_size, alignment)
  claim if succeeds {
    result.room == room and result.spacing == spacing_of(block_size, alignment)
  }

  if alignment < 16 or not alignment.is_power_of_two() { fail :bad_alignment(alignment) }
  if room < 1 { fail :too_small(room, 1) }
  spacing = block_size.round_up(alignment)
  if not is_addressable(room, spacing) { fail :too_large(room) }
  Places { room, spacing }
}

pub spec fn spacing_of(block_size: Int, alignment: Int) -> Int {
  block_size.ceil_div(max(alignment, 1)) * alignment
}

pub spec fn is_allowed_room(room: Int, block_size: Int, alignment: Int) -> Bool {
  room >= 1
    and any power in 4..63 { alignment == 1 << power }
    and room * spacing_of(block_size, alignment) <= promised_max_bytes()
}

fn is_addressable(room: Int, spacing: Int) -> Bool { i128(room) * spacing <= max_bytes }

pub fn Places.enlarge(edit self, room: Int) fails RoomError {
  if room < @room { fail :too_small(room, @room) }
  if not is_addressable(room, @spacing) { fail :too_large(room) }
  @room = room
}

pub fn Places.buffer_size(self) -> Size { @room * @spacing }

pub fn Places.in_use(self) -> Size {
  claim never panics
  claim 1 <= result <= @room

  @stamps.size - @empty_count
}

// No place from this one on is in use.
pub fn Places.end(self) -> Size { @stamps.size }

pub fn Places.is_free(self, place: Size) -> Bool { place >= @end() or @stamps.get(place) is none }

pub fn Places.has(self, occupant: Occupant) -> Bool {
  occupant.place < @stamps.size and @stamps.get(occupant.place) == some(occupant.stamp)
}

pub fn Places.offset(self, occupant: Occupant) -> Size? {
  claim never panics
  claim (result is not none) == @has(occupant)
  claim if result is some(offset) {
    offset == occupant.place * @spacing and offset + @spacing <= @room * @spacing
  }

  if not @has(occupant) { return none }
  occupant.place * @spacing
}

// Takes the lowest free place, or returns none if they're all in use.
pub fn Places.add(edit self, author: Author) -> Occupant? {
  claim never panics except [out_of_serials]
  claim @room == old @room and @spacing == old @spacing
  claim (result is none) == ((old self).in_use() == @room)
  claim if result is none { identical(self, old self) }
  claim if result is some(added) {
    @has(added)
      and @in_use() == (old self).in_use() + 1
      and not (old self).is_taken(added.place)
      and not (old self).counts_as_removed(added)
      and every place in 0..added.place { (old self).is_taken(place) }
  }

  claim every other: Occupant {
    result == some(other) or @has(other) == (old self).has(other)
  }

  claim if result is some(added) {
    added.stamp.author == author and every other: Occupant {
      is_misplaced = other.stamp == added.stamp and other != added
      @counts_as_removed(other) == ((old self).counts_as_removed(other) or is_misplaced)
    }
  }

  if @in_use() == @room { return none }

  while @freed.is_empty() and @searched < @stamps.size {
    if @stamps.get(@searched) is none { @freed.push(@searched, is_lower) }
    @searched += 1
  }

  stamp = @seen.next(author)
  if @freed.pop(is_lower) is some(place) {
    @stamps.set(place, stamp)
    @empty_count -= 1
    return Occupant { place, stamp }
  }

  @stamps.push(stamp)
  Occupant { place: @stamps.size - 1, stamp }
}

pub fn Places.remove(edit self, occupant: Occupant) {
  proved require @has(occupant), occupant != first_occupant
  claim never panics
  claim @room == old @room and @spacing == old @spacing
  claim @counts_as_removed(occupant) and @in_use() == (old self).in_use() - 1
  claim every other: Occupant {
    other == occupant
      or (@has(other) == (old self).has(other)
        and @counts_as_removed(other) == (old self).counts_as_removed(other))
  }

  @stamps.set(occupant.place, none)
  @empty_count += 1
  if occupant.place < @searched { @freed.push(occupant.place, is_lower) }
}

pub fn Places.snapshot(self) -> Places {
  claim never panics
  claim result.is_like(self)

  Places { ..self, freed: Heap(), searched: 0 }
}

// The first of the snapshot's occupants that counts as removed here.
pub fn Places.find_counted_as_removed(self, snapshot: Places) -> Occupant? {
  claim never panics
  claim if result is some(found) {
    snapshot.has(found) and @counts_as_removed(found)
  } else {
    @counts_none_as_removed(snapshot)
  }

  for place in 0..snapshot.end() {
    stamp = snapshot.stamps.get(place) else continue
    occupant = Occupant { place, stamp }
    if not @has(occupant) and @seen.has(stamp) { return occupant }
  }

  none
}

// Takes the snapshot's occupants, and removes any others. The room stays.
pub fn Places.go_back(edit self, snapshot: Places) {
  proved require snapshot.room <= @room
  claim never panics
  claim @room == old @room and @spacing == old @spacing and @in_use() == snapshot.in_use()
  claim every occupant: Occupant { @has(occupant) == snapshot.has(occupant) }

  claim every occupant: Occupant {
    @has_seen(occupant) == ((old self).has_seen(occupant) or snapshot.has_seen(occupant))
  }

  @stamps = snapshot.stamps
  @empty_count = snapshot.empty_count
  @freed.clear()
  @searched = 0
  @seen.add_all(snapshot.seen)
}
