// Rules about several calls, and about a device that takes the uploads. Each is a function that
// makes the real calls. This file is only here for its proofs, and users can't import it.

part proved/calls, proved/drawing, proved/setting, proved/handles, proved/places

import ./shaderblocks {
  Blocks, Frequency, Full, GoBackError, Id, IdError, Kind, Layout, Parameter, RoomError, SetError,
  Upload, ranges_in, words_in,
}
import ./src/buffer { Buffer }
import ./src/change { are_right_uploads, is_copied, no_change_is_no_upload, uploads_suffice }
import ./src/layout { item_for, numbers_are_apart }
import ./src/offset_lemmas { numbers_are_in_items }
import ./src/offsets { holds_word, numbers_in, padded_offset, reach, start_of }
import ./src/places { Occupant, Places }
import ./src/ranges { Range }
import ./src/stamps { Author }

// Blocks never again accept an id that they've removed, and nor does a snapshot that's taken later.
// Blocks itself claims that no other method, such as a draw, changes which ids they have.
pub fn remove_for_good(edit blocks: Blocks, id: Id, calls: [Call]) -> Blocks fails IdError {
  claim if succeeds { not blocks.has(id) and not result.has(id) }

  blocks.remove(id)
  for call in calls {
    invariant blocks.counts_as_removed(id)

    make_call(edit blocks, call)
  }

  blocks.snapshot()
}

// After going back and drawing, the device has the snapshot's values. It gets them by the right
// uploads for what it held before, so no word that it had is sent, except in a gap that's joined.
pub fn go_back_on(
  edit blocks: Blocks,
  snapshot: Blocks,
  frequency: Frequency,
  edit memory: [u8],
) -> List<Range> fails GoBackError {
  proved require is_in_step(blocks, frequency, memory)
  claim succeeds == (old blocks).can_go_back_to(snapshot)
  claim if succeeds {
    memory == blocks.bytes(frequency)
      and are_right_uploads(
        result,
        (old blocks).on_device(frequency),
        memory,
        (old blocks).upload_cost(),
      )
  }

  // The frame's block, or the first material's or object's.
  claim if succeeds { has_block_of(memory, snapshot, frequency, 0) }
  claim if succeeds {
    every id: Id {
      if id.kind.frequency == frequency and snapshot.has(id) {
        has_block_of(memory, snapshot, frequency, snapshot.offset_of(id))
      }
    }
  }

  blocks.go_back(snapshot)
  prove every id: Id {
    if snapshot.has(id) {
      has_block_of(
        blocks.bytes(id.kind.frequency),
        snapshot,
        id.kind.frequency,
        snapshot.offset_of(id),
      )
    }
  } by {
    if snapshot.has(id) { block_is_in_its_place(snapshot, id) }
  }

  draw_to(edit blocks, frequency, edit memory, none) catch _ { panic("there's no fault") }
}

proof fn block_is_in_its_place(blocks: Blocks, id: Id) {
  require blocks.has(id)
  claim blocks.offset_of(id) >= 0
  claim every at in blocks.offset_of(id)
      ..blocks.offset_of(id) + blocks.layout.block_size(id.kind.frequency) {
    at < blocks.bytes(id.kind.frequency).size and blocks.row(id.kind.frequency).is_in_use_at(at)
  }

  is_in_its_buffer(blocks, id)
}

// The block that begins at `start` is the same in `memory` as in the snapshot.
pub spec fn has_block_of(memory: [u8], snapshot: Blocks, frequency: Frequency, start: Int) -> Bool {
  (wanted, end) = (snapshot.bytes(frequency), start + snapshot.layout.block_size(frequency))
  0 <= start
    and end <= min(memory.size, wanted.size)
    and every at in start..end { memory[at] == wanted[at] }
}

// Blocks can always go back to their own snapshot, if they've only been set, added to or enlarged.
pub fn undo(edit blocks: Blocks, calls: [Call]) fails GoBackError {
  proved require every call in calls { call is :set(_, _, _) | :add(_) | :enlarge(_, _) }
  claim succeeds
  claim every id: Id { blocks.has(id) == (old blocks).has(id) }

  snapshot = blocks.snapshot()
  for call in calls {
    invariant every frequency: Frequency {
      has_grown_from(blocks.row(frequency), snapshot.row(frequency))
    }

    make_call(edit blocks, call)
  }

  blocks.go_back(snapshot)
}

spec fn has_grown_from(row: Places, earlier: Places) -> Bool {
  row.spacing == earlier.spacing
    and row.room >= earlier.room
    and every occupant: Occupant { row.has(occupant) or not earlier.has(occupant) }
}

// An original and all that descend from it by snapshots. To replace blocks is to carry on with
// another member. A draw isn't among its methods, since Blocks claims that one changes no ids.
pub type Family {
  pub readonly members: List<Blocks>,
  pub readonly given: List<Id> = [],  // The id from each add so far.
  authors: Set<Author>,
}
  // Two adds never give equal ids.
  claim every i, later in @given {
    every earlier in @given[..i] { earlier != later }
  }

  // A member has only the first ids and those that adds gave.
  claim every member in @members {
    every id: Id {
      not member.has(id) or id == member.first(id.kind) or @given.has(id)
    }
  }

  // The rest is why. Each member has an author of its own, and has seen all that it has given.
  claim every i, later in @members {
    @authors.has(later.author) and every earlier in @members[..i] { earlier.author != later.author }
  }
  claim every id in @given {
    @authors.has(id.stamp().author)
      and every member in @members { member.author != id.stamp().author or member.has_seen(id) }
  }

  // No member has seen an id that's still to be given. The first ids aren't given by any author.
  claim every member in @members {
    every id: Id {
      not member.has_seen(id) or id.stamp().is_before_any_add() or @authors.has(id.stamp().author)
    }
  }
  claim every member in @members {
    every giver in @members {
      every id: Id {
        not member.has_seen(id) or giver.author != id.stamp().author or giver.has_seen(id)
      }
    }
  }

pub fn Family.new(
  take layout: Layout,
  upload_cost: Size,
  materials: Int,
  objects: Int,
  alignment: Int,
) -> Family fails RoomError {
  original = Blocks.with_room(layout, upload_cost, materials, objects, alignment)
  authors = Set.of([original.author])
  Family { members: [original], authors }
}

// A snapshot drew the same 128 bits as another member, which is all that's left to chance.
pub data SameAuthor {}

pub fn Family.snapshot(edit self, at: Size) fails SameAuthor {
  proved require at < @members.size

  snapshot = @members[at].snapshot()
  if @authors.has(snapshot.author) { fail SameAuthor {} }
  @authors.add(snapshot.author)
  @members.push(snapshot)
}

// No member had seen the new id, so none takes it for another or counts it as removed. Nor does the
// add change whether an earlier id counts as removed.
pub fn Family.add(edit self, at: Size, kind: Kind) -> Id fails Full {
  proved require at < @members.size
  claim if succeeds { @given == old @given + [result] }
  claim if succeeds {
    every member in old @members { not member.has_seen(result) }
  }

  claim every id in old @given {
    @members[at].counts_as_removed(id) == (old @members)[at].counts_as_removed(id)
  }

  id = @members[at].add(kind)
  @given.push(id)
  id
}

pub fn Family.go_back(edit self, at: Size, to: Size) fails GoBackError {
  proved require at < @members.size, to < @members.size, at != to

  @members.edit_two(at, to, (edit blocks, edit snapshot) => blocks.go_back(snapshot))
}

pub fn Family.change(edit self, at: Size, call: Call) {
  proved require at < @members.size, call is :set(_, _, _) | :remove(_) | :enlarge(_, _)

  make_call(edit @members[at], call)
}
