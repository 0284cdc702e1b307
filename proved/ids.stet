// A removed id stays removed, and related blocks never mix up two ids. src/places.stet says what it
// means for blocks to have seen an id, and to count it as removed.
part of proved

// Blocks never again accept an id that they've removed, and nor does a snapshot that's taken later.
// Blocks itself claims that no other method, such as a draw, changes which ids they have.
pub fn remove_for_good(edit blocks: Blocks, id: Id, calls: [Call]) -> Blocks fails IdError {
  claim if succeeds { not blocks.has(id) and not result.has(id) }

  blocks.remove(id)
  for call in calls {
    invariant blocks.counts_as_removed(id)

    make_call(edit blocks, call)
  }

  blocks.snapshot()
}

// An original and all that descend from it by snapshots. To replace blocks is to carry on with
// another member. A draw isn't among its methods, since Blocks claims that one changes no ids.
pub type Family {
  pub readonly members: List<Blocks>,
  pub readonly given: List<Id> = [],  // The id from each add so far.
  authors: Set<Author>,
}
  // Two adds never give equal ids.
  claim every i, later in @given {
    every earlier in @given[..i] { earlier != later }
  }

  // A member has only the first ids and those that adds gave.
  claim every member in @members {
    every id: Id {
      not member.has(id) or id == member.first(id.kind) or @given.has(id)
    }
  }

  // The rest is why. Each member has an author of its own, and has seen all that it has given.
  claim every i, later in @members {
    @authors.has(later.author) and every earlier in @members[..i] { earlier.author != later.author }
  }
  claim every id in @given {
    @authors.has(id.stamp().author)
      and every member in @members { member.author != id.stamp().author or member.has_seen(id) }
  }

  // No member has seen an id that's still to be given. The first ids aren't given by any author.
  claim every member in @members {
    every id: Id {
      not member.has_seen(id) or id.stamp().is_before_any_add() or @authors.has(id.stamp().author)
    }
  }
  claim every member in @members {
    every giver in @members {
      every id: Id {
        not member.has_seen(id) or giver.author != id.stamp().author or giver.has_seen(id)
      }
    }
  }

pub fn Family.new(
  take layout: Layout,
  upload_cost: Size,
  materials: Int,
  objects: Int,
  alignment: Int,
) -> Family fails RoomError {
  original = Blocks.with_room(layout, upload_cost, materials, objects, alignment)
  authors = Set.of([original.author])
  Family { members: [original], authors }
}

// A snapshot drew the same 128 bits as another member, which is all that's left to chance.
pub data SameAuthor {}

pub fn Family.snapshot(edit self, at: Size) fails SameAuthor {
  proved require at < @members.size

  snapshot = @members[at].snapshot()
  if @authors.has(snapshot.author) { fail SameAuthor {} }
  @authors.add(snapshot.author)
  @members.push(snapshot)
}

// No member had seen the new id, so none takes it for another or counts it as removed. Nor does the
// add change whether an earlier id counts as removed.
pub fn Family.add(edit self, at: Size, kind: Kind) -> Id fails Full {
  proved require at < @members.size
  claim if succeeds { @given == old @given + [result] }
  claim if succeeds {
    every member in old @members { not member.has_seen(result) }
  }

  claim every id in old @given {
    @members[at].counts_as_removed(id) == (old @members)[at].counts_as_removed(id)
  }

  id = @members[at].add(kind)
  prove every other: Id {
    is_new = other.kind == kind and other.stamp() == id.stamp()
    @members[at].has_seen(other) == ((old @members)[at].has_seen(other) or is_new)
  }

  @given.push(id)
  id
}

pub fn Family.go_back(edit self, at: Size, to: Size) fails GoBackError {
  proved require at < @members.size, to < @members.size, at != to

  @members.edit_two(at, to, (edit blocks, edit snapshot) => blocks.go_back(snapshot))
  prove every id: Id {
    @members[at].has_seen(id)
      == ((old @members)[at].has_seen(id) or (old @members)[to].has_seen(id))
  }
}

pub fn Family.change(edit self, at: Size, call: Call) {
  proved require at < @members.size, call is :set(_, _, _) | :remove(_) | :enlarge(_, _)

  make_call(edit @members[at], call)
  prove every id: Id { @members[at].has_seen(id) == (old @members)[at].has_seen(id) }
}
