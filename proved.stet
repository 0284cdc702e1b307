// Rules about several calls, and about a device that takes the uploads. Each is a function that
// makes the real calls. This file is only here for its proofs, and users can't import it.

part proved/calls, proved/drawing

import ./shaderblocks {
  Blocks, Frequency, Full, GoBackError, Id, IdError, Kind, Layout, Parameter, RoomError, SetError,
  Upload, ranges_in, words_in,
}
import ./src/buffer { Buffer }
import ./src/change { are_right_uploads, is_copied, no_change_is_no_upload, uploads_suffice }
import ./src/layout { item_for, numbers_are_apart }
import ./src/offset_lemmas { numbers_are_in_items }
import ./src/offsets { holds_word, numbers_in, padded_offset, reach, start_of }
import ./src/places { Occupant, Places }
import ./src/ranges { Range }
import ./src/stamps { Author }

// Setting one parameter never changes another. Nor does setting some items change the others, or
// one field the next.
pub fn set_beside(
  edit blocks: Blocks,
  id: Id?,
  parameter: Parameter,
  value: Value,
  other: Parameter,
  others_value: Value,
) fails SetError | IdError {
  proved require blocks.holds_at(base_of(id, blocks), other, words_of(others_value)),
    not blocks.layout.may_overlap(parameter, other)
  claim blocks.holds_at(base_of(id, blocks), other, words_of(others_value))

  set_value(edit blocks, id, parameter, value)
  proof other_is_kept(
    old blocks,
    blocks,
    base_of(id, blocks),
    parameter,
    other,
    words_of(others_value),
  )
}

proof fn other_is_kept(
  before: Blocks,
  after: Blocks,
  base: Int,
  set: Parameter,
  other: Parameter,
  words: [u32],
) {
  require identical(before.layout, after.layout), not after.layout.may_overlap(set, other)
  require before.holds_at(base, other, words), after.differs_only_at(base, set, before)
  claim after.holds_at(base, other, words)

  if after.layout.placement(set) is some(x)
      and after.layout.placement(other) is some(y)
      and x.frequency == y.frequency {
    prove every number, word in words {
      holds_word(
        after.bytes(y.frequency),
        base + start_of(y, other.first) + padded_offset(y, number),
        word,
      )
    } by {
      at = base + start_of(y, other.first) + padded_offset(y, number)
      prove every written in 0..numbers_in(x, set.count) {
        not -4 < base + start_of(x, set.first) + padded_offset(x, written) - at < 4
      } by {
        numbers_are_apart(after.layout, set, written, other, number)
      }
    }
  }
}

// Setting a parameter to the value that it has changes no byte, even after any others in between.
pub fn set_and_restore(
  edit blocks: Blocks,
  id: Id?,
  parameter: Parameter,
  detours: [Value],
  value: Value,
) fails SetError | IdError {
  proved require blocks.holds_at(base_of(id, blocks), parameter, words_of(value))
  claim if succeeds {
    every frequency: Frequency { blocks.bytes(frequency) == (old blocks).bytes(frequency) }
  }

  claim every frequency: Frequency {
    blocks.on_device(frequency) == (old blocks).on_device(frequency)
  }

  for detour in detours {
    invariant blocks.differs_only_at(base_of(id, old blocks), parameter, old blocks)

    set_value(edit blocks, id, parameter, detour)
  }

  set_value(edit blocks, id, parameter, value)
  proof same_value_is_same_bytes(
    old blocks,
    blocks,
    base_of(id, blocks),
    parameter,
    words_of(value),
  )
}

// So a value that's set again causes no upload, and nor does one that's changed and changed back.
pub fn redraw_same_value(
  edit blocks: Blocks,
  id: Id?,
  parameter: Parameter,
  detours: [Value],
  value: Value,
) -> List<Upload> fails SetError | IdError {
  claim if succeeds { result.is_empty() }

  set_value(edit blocks, id, parameter, value)
  _ = blocks.draw()
  set_and_restore(edit blocks, id, parameter, detours, value)
  uploads = blocks.draw()
  prove every frequency: Frequency { ranges_in(uploads, frequency).size == 0 } by {
    no_change_is_no_upload(
      ranges_in(uploads, frequency),
      blocks.bytes(frequency),
      blocks.upload_cost(),
    )
  }

  prove if uploads.last() is some(last) { ranges_in(uploads, last.frequency).size > 0 }
  uploads
}

proof fn same_value_is_same_bytes(
  before: Blocks,
  after: Blocks,
  base: Int,
  parameter: Parameter,
  words: [u32],
) {
  require identical(before.layout, after.layout), after.differs_only_at(base, parameter, before)
  require before.holds_at(base, parameter, words), after.holds_at(base, parameter, words)
  claim every frequency: Frequency { after.bytes(frequency) == before.bytes(frequency) }

  if after.layout.placement(parameter) is some(placed) {
    (was, now) = (before.bytes(placed.frequency), after.bytes(placed.frequency))
    prove every number in 0..words.size {
      at = base + start_of(placed, parameter.first) + padded_offset(placed, number)
      0 <= at <= now.size - 4 and every byte in at..at + 4 { now[byte] == was[byte] }
    }
  }
}

// Some items of an array are known wherever the array is, and are placed as it is.
pub proof fn items_keep_their_placement(layout: Layout, array: Parameter, first: Int, count: Int) {
  claim if layout.placement(array) is some(whole) and array.items(first, count) returns part {
    layout.placement(part) is some(placed) and identical(placed, whole)
  }
}

// Whichever layout a handle came from, no other takes it for a parameter with a different name,
// frequency or kind of item.
pub proof fn handle_keeps_its_meaning(layout: Layout, other: Layout, parameter: Parameter) {
  claim if layout.placement(parameter) is some(here) and other.placement(parameter) is some(there) {
    here.name == there.name
      and here.frequency == there.frequency
      and item_for(layout, parameter) == item_for(other, parameter)
  }
}

// Blocks never again accept an id that they've removed, and nor does a snapshot that's taken later.
// Blocks itself claims that no other method, such as a draw, changes which ids they have.
pub fn remove_for_good(edit blocks: Blocks, id: Id, calls: [Call]) -> Blocks fails IdError {
  claim if succeeds { not blocks.has(id) and not result.has(id) }

  blocks.remove(id)
  for call in calls {
    invariant blocks.counts_as_removed(id)

    make_call(edit blocks, call)
  }

  blocks.snapshot()
}

// The call may set or remove this material or object.
pub spec fn is_aimed_at(call: Call, id: Id, blocks: Blocks) -> Bool {
  match call {
    :set(none, parameter, _) => id == blocks.first(id.kind) and blocks.suits(id, parameter)
    :set(some(named), _, _) | :remove(named) => named == id
    :add(_) | :enlarge(_, _) => false
    :go_back(_) => true
  }
}

// It's still there, at the same offset, and no byte of its block has changed.
pub spec fn is_undisturbed(id: Id, before: Blocks, after: Blocks) -> Bool {
  (frequency, start) = (id.kind.frequency, before.offset_of(id))
  end = start + before.layout.block_size(frequency)
  after.has(id)
    and after.offset_of(id) == start
    and end <= min(before.bytes(frequency).size, after.bytes(frequency).size)
    and every at in start..end { after.bytes(frequency)[at] == before.bytes(frequency)[at] }
}

// Setting, adding or removing a material or object never moves another, or changes its values. Nor
// does enlarging a room.
pub fn call_beside(edit blocks: Blocks, call: Call, other: Id) {
  proved require blocks.has(other), not is_aimed_at(call, other, blocks)
  claim is_undisturbed(other, old blocks, blocks)

  proof is_in_its_buffer(blocks, other)
  match call {
    :set(id, parameter, value) => {
      set_value(edit blocks, id, parameter, value) catch _ { return }
      spec target = id else blocks.first(other.kind)
      proof set_stays_in_its_block(old blocks, blocks, target, parameter)
      proof blocks_are_apart(blocks, target, other)
    }
    :add(kind) => {
      added = blocks.add(kind) catch _ { return }
      proof blocks_are_apart(blocks, added, other)
    }
    :remove(id) => blocks.remove(id) catch _ {}
    :enlarge(kind, room) => blocks.enlarge(kind, room) catch _ {}
    :go_back(_) => panic("it's aimed at every id")
  }
}

proof fn is_in_its_buffer(blocks: Blocks, id: Id) {
  require blocks.has(id)
  claim blocks.offset_of(id) >= 0
  claim blocks.offset_of(id) + blocks.layout.block_size(id.kind.frequency)
    <= blocks.bytes(id.kind.frequency).size
}

// No two materials, and no two objects, share a byte.
pub proof fn blocks_are_apart(blocks: Blocks, a: Id, b: Id) {
  claim if blocks.has(a) and blocks.has(b) and a.kind == b.kind and a != b {
    size = blocks.layout.block_size(a.kind.frequency)
    blocks.offset_of(a) + size <= blocks.offset_of(b)
      or blocks.offset_of(b) + size <= blocks.offset_of(a)
  }
}

proof fn set_stays_in_its_block(before: Blocks, after: Blocks, id: Id, parameter: Parameter) {
  require after.differs_only_at(after.offset_of(id), parameter, before)
  claim if after.suits(id, parameter) { after.differs_only_for(id, before) }

  if after.layout.placement(parameter) is some(placed) {
    prove reach(placed) <= after.layout.block_size(placed.frequency)
    numbers_are_in_items(placed, parameter.count)
    mul_monotonic(parameter.first + parameter.count, placed.count, placed.stride)
    mul_nonnegative(parameter.first, placed.stride)
  }
}

// After going back and drawing, the device has the snapshot's values. It gets them by the right
// uploads for what it held before, so no word that it had is sent, except in a gap that's joined.
pub fn go_back_on(
  edit blocks: Blocks,
  snapshot: Blocks,
  frequency: Frequency,
  edit memory: [u8],
) -> List<Range> fails GoBackError {
  proved require is_in_step(blocks, frequency, memory)
  claim succeeds == (old blocks).can_go_back_to(snapshot)
  claim if succeeds {
    memory == blocks.bytes(frequency)
      and are_right_uploads(
        result,
        (old blocks).on_device(frequency),
        memory,
        (old blocks).upload_cost(),
      )
  }

  // The frame's block, or the first material's or object's.
  claim if succeeds { has_block_of(memory, snapshot, frequency, 0) }
  claim if succeeds {
    every id: Id {
      if id.kind.frequency == frequency and snapshot.has(id) {
        has_block_of(memory, snapshot, frequency, snapshot.offset_of(id))
      }
    }
  }

  blocks.go_back(snapshot)
  prove every id: Id {
    if snapshot.has(id) {
      has_block_of(
        blocks.bytes(id.kind.frequency),
        snapshot,
        id.kind.frequency,
        snapshot.offset_of(id),
      )
    }
  } by {
    if snapshot.has(id) { block_is_in_its_place(snapshot, id) }
  }

  draw_to(edit blocks, frequency, edit memory, none) catch _ { panic("there's no fault") }
}

proof fn block_is_in_its_place(blocks: Blocks, id: Id) {
  require blocks.has(id)
  claim blocks.offset_of(id) >= 0
  claim every at in blocks.offset_of(id)
      ..blocks.offset_of(id) + blocks.layout.block_size(id.kind.frequency) {
    at < blocks.bytes(id.kind.frequency).size and blocks.row(id.kind.frequency).is_in_use_at(at)
  }

  is_in_its_buffer(blocks, id)
}

// The block that begins at `start` is the same in `memory` as in the snapshot.
pub spec fn has_block_of(memory: [u8], snapshot: Blocks, frequency: Frequency, start: Int) -> Bool {
  (wanted, end) = (snapshot.bytes(frequency), start + snapshot.layout.block_size(frequency))
  0 <= start
    and end <= min(memory.size, wanted.size)
    and every at in start..end { memory[at] == wanted[at] }
}

// Blocks can always go back to their own snapshot, if they've only been set, added to or enlarged.
pub fn undo(edit blocks: Blocks, calls: [Call]) fails GoBackError {
  proved require every call in calls { call is :set(_, _, _) | :add(_) | :enlarge(_, _) }
  claim succeeds
  claim every id: Id { blocks.has(id) == (old blocks).has(id) }

  snapshot = blocks.snapshot()
  for call in calls {
    invariant every frequency: Frequency {
      has_grown_from(blocks.row(frequency), snapshot.row(frequency))
    }

    make_call(edit blocks, call)
  }

  blocks.go_back(snapshot)
}

spec fn has_grown_from(row: Places, earlier: Places) -> Bool {
  row.spacing == earlier.spacing
    and row.room >= earlier.room
    and every occupant: Occupant { row.has(occupant) or not earlier.has(occupant) }
}

// An original and all that descend from it by snapshots. To replace blocks is to carry on with
// another member. A draw isn't among its methods, since Blocks claims that one changes no ids.
pub type Family {
  pub readonly members: List<Blocks>,
  pub readonly given: List<Id> = [],  // The id from each add so far.
  authors: Set<Author>,
}
  // Two adds never give equal ids.
  claim every i, later in @given {
    every earlier in @given[..i] { earlier != later }
  }

  // A member has only the first ids and those that adds gave.
  claim every member in @members {
    every id: Id {
      not member.has(id) or id == member.first(id.kind) or @given.has(id)
    }
  }

  // The rest is why. Each member has an author of its own, and has seen all that it has given.
  claim every i, later in @members {
    @authors.has(later.author) and every earlier in @members[..i] { earlier.author != later.author }
  }
  claim every id in @given {
    @authors.has(id.stamp().author)
      and every member in @members { member.author != id.stamp().author or member.has_seen(id) }
  }

  // No member has seen an id that's still to be given. The first ids aren't given by any author.
  claim every member in @members {
    every id: Id {
      not member.has_seen(id) or id.stamp().is_before_any_add() or @authors.has(id.stamp().author)
    }
  }
  claim every member in @members {
    every giver in @members {
      every id: Id {
        not member.has_seen(id) or giver.author != id.stamp().author or giver.has_seen(id)
      }
    }
  }

pub fn Family.new(
  take layout: Layout,
  upload_cost: Size,
  materials: Int,
  objects: Int,
  alignment: Int,
) -> Family fails RoomError {
  original = Blocks.with_room(layout, upload_cost, materials, objects, alignment)
  authors = Set.of([original.author])
  Family { members: [original], authors }
}

// A snapshot drew the same 128 bits as another member, which is all that's left to chance.
pub data SameAuthor {}

pub fn Family.snapshot(edit self, at: Size) fails SameAuthor {
  proved require at < @members.size

  snapshot = @members[at].snapshot()
  if @authors.has(snapshot.author) { fail SameAuthor {} }
  @authors.add(snapshot.author)
  @members.push(snapshot)
}

// No member had seen the new id, so none takes it for another or counts it as removed. Nor does the
// add change whether an earlier id counts as removed.
pub fn Family.add(edit self, at: Size, kind: Kind) -> Id fails Full {
  proved require at < @members.size
  claim if succeeds { @given == old @given + [result] }
  claim if succeeds {
    every member in old @members { not member.has_seen(result) }
  }

  claim every id in old @given {
    @members[at].counts_as_removed(id) == (old @members)[at].counts_as_removed(id)
  }

  id = @members[at].add(kind)
  @given.push(id)
  id
}

pub fn Family.go_back(edit self, at: Size, to: Size) fails GoBackError {
  proved require at < @members.size, to < @members.size, at != to

  @members.edit_two(at, to, (edit blocks, edit snapshot) => blocks.go_back(snapshot))
}

pub fn Family.change(edit self, at: Size, call: Call) {
  proved require at < @members.size, call is :set(_, _, _) | :remove(_) | :enlarge(_, _)

  make_call(edit @members[at], call)
}
