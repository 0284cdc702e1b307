// The terms in which the calls of Blocks state their claims. Nothing here is compiled. A program
// that imports the package can use the `pub` ones in its own claims.
part of shaderblocks

// ## Buffers and the device

pub spec fn Blocks.upload_cost(self) -> Int { @buffers[0].upload_cost() }

// What the device is taken to hold in a buffer, or none if it may hold anything.
pub spec fn Blocks.on_device(self, frequency: Frequency) -> [u8]? {
  @buffers[Int(frequency)].on_device()
}

// Every byte is zero, and the device may hold anything.
pub spec fn Blocks.is_new(self) -> Bool {
  every frequency: Frequency {
    @on_device(frequency) is none and every byte in @bytes(frequency) { byte == 0 }
  }
}

internal spec fn Blocks.buffer(self, frequency: Frequency) -> Buffer { @buffers[Int(frequency)] }

// The ranges that some uploads give for one buffer.
internal spec fn ranges_in(uploads: [Upload], frequency: Frequency) -> [Range] {
  last = uploads.last() else return []
  earlier = ranges_in(uploads[..uploads.size - 1], frequency)
  if last.frequency == frequency and Size.of(last.offset + last.size) is some(end) {
    earlier + [Range { start: last.offset, end }]
  } else {
    earlier
  }
}

// ## Places and ids

internal spec fn Blocks.row(self, frequency: Frequency) -> Places { @rows[Int(frequency)] }

// The bytes from the start of one place in a buffer to the start of the next.
pub spec fn Blocks.spacing(self, frequency: Frequency) -> Int { @rows[Int(frequency)].spacing }

// The place with this index is in use.
pub spec fn Blocks.is_taken(self, kind: Kind, place: Int) -> Bool {
  @rows[Int(kind.frequency)].is_taken(place)
}

// Every room, place and id is as it is in `other`.
pub spec fn Blocks.has_places_of(self, other: Blocks) -> Bool { identical(@rows, other.rows) }

// The same, except that they may differ in how far they've searched for free places.
pub spec fn Blocks.has_places_like(self, other: Blocks) -> Bool {
  every frequency: Frequency { @rows[Int(frequency)].is_like(other.rows[Int(frequency)]) }
}

// The blocks accept this id.
pub spec fn Blocks.has(self, id: Id) -> Bool { @rows[Int(id.kind.frequency)].has(id.occupant) }

pub spec fn Blocks.offset_of(self, id: Id) -> Int {
  id.occupant.place * @spacing(id.kind.frequency)
}

internal spec fn Id.stamp(self) -> Stamp { @occupant.stamp }

// `Places.has_seen` and `Places.counts_as_removed`, in src/places.stet, say what these two mean.
internal spec fn Blocks.has_seen(self, id: Id) -> Bool {
  @rows[Int(id.kind.frequency)].has_seen(id.occupant)
}

pub spec fn Blocks.counts_as_removed(self, id: Id) -> Bool {
  @rows[Int(id.kind.frequency)].counts_as_removed(id.occupant)
}

// The id is accepted just if it was in `before`, at the same offset.
pub spec fn Blocks.keeps_offset(self, id: Id, before: Blocks) -> Bool {
  @has(id) == before.has(id) and @offset_of(id) == before.offset_of(id)
}

// ## Values

internal spec fn words_in(bytes: [u8]) -> [u32] {
  range_list(0, bytes.size / 4).map(word => bytes.load_le32(4 * word))
}

// The parameter is in this layout, has this many packed bytes, and is made of these numbers, which
// are none for raw bytes.
pub spec fn Blocks.accepts(self, parameter: Parameter, numbers: Numbers?, size: Int) -> Bool {
  @layout.placement(parameter) is some(placed)
    and (numbers is none or numbers == placed.numbers)
    and size == 4 * numbers_in(placed, parameter.count)
}

// The blocks know this id, and the parameter is one of its frequency.
pub spec fn Blocks.suits(self, id: Id, parameter: Parameter) -> Bool {
  @has(id)
    and @layout.placement(parameter) is some(placed)
    and placed.frequency == id.kind.frequency
}

// In the block that begins at `base`, the parameter's numbers have these bits, each where the
// layout puts it.
pub spec fn Blocks.holds_at(self, base: Int, parameter: Parameter, words: [u32]) -> Bool {
  @layout.placement(parameter) is some(placed)
    and words.size == numbers_in(placed, parameter.count)
    and every number, word in words {
      at = base + start_of(placed, parameter.first) + padded_offset(placed, number)
      holds_word(@bytes(placed.frequency), at, word)
    }
}

// No byte of any buffer differs from `before`, except those of the parameter's own numbers in the
// block that begins at `base`.
pub spec fn Blocks.differs_only_at(self, base: Int, parameter: Parameter, before: Blocks) -> Bool {
  @layout.placement(parameter) is some(placed) and every frequency: Frequency {
    if frequency == placed.frequency {
      keeps_other_bytes(
        before.bytes(frequency),
        @bytes(frequency),
        placed,
        base + start_of(placed, parameter.first),
        numbers_in(placed, parameter.count),
      )
    } else {
      @bytes(frequency) == before.bytes(frequency)
    }
  }
}

// The same two rules, for the frame and for the first material and object.
pub spec fn Blocks.holds(self, parameter: Parameter, words: [u32]) -> Bool {
  @holds_at(0, parameter, words)
}

pub spec fn Blocks.differs_only_in(self, parameter: Parameter, before: Blocks) -> Bool {
  @differs_only_at(0, parameter, before)
}

// No byte of any buffer differs from `before`, except in this id's block.
pub spec fn Blocks.differs_only_for(self, id: Id, before: Blocks) -> Bool {
  every frequency: Frequency {
    (now, was) = (@bytes(frequency), before.bytes(frequency))
    now.size == was.size and every at in 0..now.size {
      now[at] == was[at]
        or (frequency == id.kind.frequency
          and 0 <= at - @offset_of(id) < @layout.block_size(frequency))
    }
  }
}

// ## Going back

// The snapshot has the same declarations and spacing, no more room, and no id that counts as
// removed here.
pub spec fn Blocks.can_go_back_to(self, snapshot: Blocks) -> Bool {
  are_declared_alike(@layout, snapshot.layout)
    and every frequency: Frequency { @has_row_for(frequency, snapshot) }
}

spec fn Blocks.has_row_for(self, frequency: Frequency, snapshot: Blocks) -> Bool {
  snapshot.spacing(frequency) == @spacing(frequency)
    and snapshot.room(frequency) <= @room(frequency)
    and @rows[Int(frequency)].counts_none_as_removed(snapshot.rows[Int(frequency)])
}

// The places that are in use in the snapshot have its bytes, and the rest are as in `before`.
pub spec fn Blocks.has_gone_back(
  self,
  frequency: Frequency,
  snapshot: Blocks,
  before: Blocks,
) -> Bool {
  row = snapshot.rows[Int(frequency)]
  has_bytes_copied_from(@bytes(frequency), snapshot.bytes(frequency), row, before.bytes(frequency))
}

// `bytes` is `before`, except that the places that are in use in `row` are copied from `source`.
spec fn has_bytes_copied_from(bytes: [u8], source: [u8], row: Places, before: [u8]) -> Bool {
  bytes.size == before.size and every at in 0..bytes.size {
    bytes[at] == if at < source.size and row.is_in_use_at(at) { source[at] } else { before[at] }
  }
}

// ## Older names

// The package no longer uses these two. They're kept for programs whose own claims do.
pub spec fn Blocks.has_retired(self, id: Id) -> Bool { @counts_as_removed(id) }

pub spec fn Blocks.keeps_id(self, id: Id, before: Blocks) -> Bool {
  @keeps_offset(id, before) and (@counts_as_removed(id) or not before.counts_as_removed(id))
}
