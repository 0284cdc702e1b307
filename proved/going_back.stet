// Going back gives the device the snapshot's values, and an undo of sets and adds is never refused.
part of proved

// After going back and drawing, the device has the snapshot's values. It gets them by the right
// uploads for what it held before, so no word that it had is sent, except in a gap that's joined.
pub fn go_back_on(
  edit blocks: Blocks,
  snapshot: Blocks,
  frequency: Frequency,
  edit memory: [u8],
) -> List<Range> fails GoBackError {
  proved require is_in_step(blocks, frequency, memory)
  claim succeeds == (old blocks).can_go_back_to(snapshot)
  claim if succeeds {
    memory == blocks.bytes(frequency)
      and are_right_uploads(
        result,
        (old blocks).on_device(frequency),
        memory,
        (old blocks).upload_cost(),
      )
  }

  // The frame's block, or the first material's or object's.
  claim if succeeds { has_block_of(memory, snapshot, frequency, 0) }
  claim if succeeds {
    every id: Id {
      if id.kind.frequency == frequency and snapshot.has(id) {
        has_block_of(memory, snapshot, frequency, snapshot.offset_of(id))
      }
    }
  }

  blocks.go_back(snapshot)
  prove every id: Id {
    if snapshot.has(id) {
      has_block_of(
        blocks.bytes(id.kind.frequency),
        snapshot,
        id.kind.frequency,
        snapshot.offset_of(id),
      )
    }
  } by {
    if snapshot.has(id) { block_is_in_its_place(snapshot, id) }
  }

  draw_to(edit blocks, frequency, edit memory, none) catch _ { panic("there's no fault") }
}

// The block that begins at `start` is the same in `memory` as in the snapshot.
pub spec fn has_block_of(memory: [u8], snapshot: Blocks, frequency: Frequency, start: Int) -> Bool {
  (wanted, end) = (snapshot.bytes(frequency), start + snapshot.layout.block_size(frequency))
  0 <= start
    and end <= min(memory.size, wanted.size)
    and every at in start..end { memory[at] == wanted[at] }
}

// Blocks can always go back to their own snapshot, if they've only been set, added to or enlarged.
pub fn undo(edit blocks: Blocks, calls: [Call]) fails GoBackError {
  proved require every call in calls { call is :set(_, _, _) | :add(_) | :enlarge(_, _) }
  claim succeeds
  claim every id: Id { blocks.has(id) == (old blocks).has(id) }

  snapshot = blocks.snapshot()
  for call in calls {
    invariant every frequency: Frequency {
      has_grown_from(blocks.row(frequency), snapshot.row(frequency))
    }

    make_call(edit blocks, call)
  }

  blocks.go_back(snapshot)
}

spec fn has_grown_from(row: Places, earlier: Places) -> Bool {
  row.spacing == earlier.spacing
    and row.room >= earlier.room
    and every occupant: Occupant { row.has(occupant) or not earlier.has(occupant) }
}

// ## Lemmas

proof fn block_is_in_its_place(blocks: Blocks, id: Id) {
  require blocks.has(id)
  claim blocks.offset_of(id) >= 0
  claim every at in blocks.offset_of(id)
      ..blocks.offset_of(id) + blocks.layout.block_size(id.kind.frequency) {
    at < blocks.bytes(id.kind.frequency).size and blocks.row(id.kind.frequency).is_in_use_at(at)
  }

  is_in_its_buffer(blocks, id)
}
