// Runs random families of related blocks beside a plain model. The model never looks at an id. It
// numbers the adds, and keeps a set of the numbers that each member counts as removed.
import random
import shaderblocks { Blocks, Full, Id, Kind, Layout }

// `places` has a row for each kind, with the number of the add that's in each place.
data Model { places: List<List<Int?>>, removed: Set<Int> }

fn Model.numbers(self) -> List<Int> { @places.flat_map(row => row.filter_map(entry => entry)) }

type Member { blocks: Blocks, model: Model }

fn Member.snapshot(self) -> Member { Member { blocks: @blocks.snapshot(), model: @model } }

// Each block is 16 bytes, and begins with its add's number.
fn numbered_shader() -> Layout {
  var layout = Layout.new()
  for kind in Kind.all { _ = layout.add(kind.name, kind.frequency, :int) }
  layout
}

// `given` has the id of each add so far, by its number.
fn Member.add(edit self, kind: Kind, edit given: List<Id>) {
  edit row = @model.places[Int(kind)]
  lowest = row.find_where(entry => entry is none) else {
    expect @blocks.add(kind) fails Full { .. }
    return
  }

  id = @blocks.add(kind)
  expect not given.has(id)
  parameter = @blocks.layout.find(kind.name) else panic("it was declared")
  @blocks.set_ints_for(id, parameter, [i32(given.size)])
  row[lowest] = given.size
  given.push(id)
}

fn Member.remove(edit self, kind: Kind, place: Int, given: [Id]) {
  number = @model.places[Int(kind)][place].take() else return
  @blocks.remove(given[number])
  @model.removed.add(number)
}

fn Member.go_back(edit self, snapshot: Member) {
  wanted = snapshot.model.numbers()
  if wanted.any(number => @model.removed.has(number)) {
    expect @blocks.go_back(snapshot.blocks) fails :removed_id(_, _)
    return
  }

  @blocks.go_back(snapshot.blocks)
  @model.removed.extend(@model.numbers().filter(number => not wanted.has(number)))
  @model.removed.add_all(snapshot.model.removed)
  @model.places = snapshot.model.places
}

// Every id that any member has given finds its own material or object, or else is unknown.
fn Member.check_ids(self, given: [Id]) {
  for number, id in given {
    if @model.places[Int(id.kind)].find(some(number)) is some(place) {
      expect @blocks.offset(id) == 16 * place
      expect @blocks.bytes(id.kind.frequency).le32(16 * place) == u32(number)
    } else {
      expect @blocks.offset(id) fails :unknown_id
    }
  }

  for kind in Kind.all {
    expect @blocks.in_use(kind.frequency) == @model.places[Int(kind)].count(it => it is not none)
  }
}

test "related blocks never mix up two ids, and refuse to go back just for what they've removed" (
  seed: u32,
) {
  var rng = random.new(seed)
  room = 2 + rng.below(6)
  blocks = Blocks.with_room(numbered_shader(), 64, materials: room, objects: room, alignment: 16)
  var given = Kind.all.map(kind => blocks.first(kind))
  var original = Member { blocks, model: Model { places: [], removed: Set() } }
  for number, id in given {
    parameter = try original.blocks.layout.find(id.kind.name)
    original.blocks.set_ints(parameter, [i32(number)])
    original.model.places.push(List.filled_by(room, at => if at == 0 { number } else { none }))
  }

  var family = List.filled_by(1 + rng.below(5), _ => original.snapshot())
  family.push(original)
  for _ in 0..100 {
    (at, other, kind) = (rng.below(family.size), rng.below(family.size), Kind.all[rng.below(2)])
    match rng.below(8) {
      0..=2 => family[at].add(kind, edit given)
      3 => family[at].remove(kind, 1 + rng.below(room - 1), given)
      4..=5 => family[at] = family[other].snapshot()
      else => if at != other {
        family.edit_two(at, other, (edit member, edit snapshot) => member.go_back(snapshot))
      }
    }

    family[at].check_ids(given)
  }

  for member in family { member.check_ids(given) }
}
