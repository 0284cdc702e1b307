// Tells apart all that's ever added to related blocks, and remembers which of it some blocks have
// seen, without keeping anything for each add.

// The blocks that made an add. Related blocks can't ask each other which authors are taken, so each
// snapshot draws its own. 128 bits keep even billions of them from colliding.
pub data Author { high: u64, low: u64 }

// Blocks that aren't a snapshot are the only ones of their family, so they needn't draw.
pub const original_author = Author { high: 0, low: 0 }

pub fn Author.draw() -> Author uses Random.bytes {
  bytes = Random.bytes(16)
  Author { high: bytes.load_le64(0), low: bytes.load_le64(8) }
}

// An author numbers its adds from 1.
pub data Stamp { author: Author, serial: Int }

// No add gave the first material or the first object, so their number is 0.
pub const first_stamp = Stamp { author: original_author, serial: 0 }

// Of the stamps that ids have, this is true only of `first_stamp`.
pub spec fn Stamp.is_before_any_add(self) -> Bool { @serial <= 0 }

// A set of stamps, for `Places.has_seen`. Blocks only learn of an add from blocks that have seen
// all of its author's earlier ones, so it's enough to keep each author's latest serial number.
pub type Seen { latest: Map<Author, Int> = Map() }
  claim every _, serial in @latest { serial > 0 }

pub fn Seen.new() -> Seen { Seen {} }

// All blocks start with the first material and object, so even a new Seen includes their stamp.
pub spec fn Seen.includes(self, stamp: Stamp) -> Bool {
  stamp.is_before_any_add()
    or (@latest.get(stamp.author) is some(latest) and stamp.serial <= latest)
}

pub fn Seen.has(self, stamp: Stamp) -> Bool {
  claim never panics
  claim result == @includes(stamp)

  stamp.serial <= @latest_of(stamp.author)
}

fn Seen.latest_of(self, author: Author) -> Int { @latest.get(author) else 0 }

// Returns the author's next stamp, which then counts as seen.
pub fn Seen.next(edit self, author: Author) -> Stamp {
  claim never panics except [out_of_serials]
  claim result.author == author and not (old self).includes(result)
  claim every stamp: Stamp {
    @includes(stamp) == ((old self).includes(stamp) or stamp == result)
  }

  serial = @latest_of(author).checked_add(1) else out_of_serials()
  @latest[author] = serial
  Stamp { author, serial }
}

// Adding one every nanosecond would take 292 years to get here.
pub fn out_of_serials() -> never { panic("every serial number has been used") }

pub fn Seen.add_all(edit self, other: Seen) {
  claim never panics
  claim every stamp: Stamp {
    @includes(stamp) == ((old self).includes(stamp) or other.includes(stamp))
  }

  for author, serial in other.latest {
    // The authors that are done have their stamps from both sets.
    invariant every stamp: Stamp {
      @includes(stamp)
        == ((old self).includes(stamp) or (other.includes(stamp) and not _rest.has(stamp.author)))
    }

    if serial > @latest_of(author) { @latest[author] = serial }
  }
}
