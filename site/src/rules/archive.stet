// The two trees, side by side. Nothing here changes once they're loaded.
import json { Json }
import ./record { Couple, Fact, Id, Marriage, Record, Role }

pub type Side = first | second

pub fn Side.other(self) -> Side {
  if self == :first { :second } else { :first }
}

// One member's research, as it was read from a file. `source_notes` are about the sources that it
// cites, and not about any one person.
pub data Tree {
  researcher: Text,
  records: List<Record>,
  marriages: Map<Couple, Marriage> = Map(),
  source_notes: List<Text> = [],
}

// One record from each tree.
pub data Pair { first: Id, second: Id }

// The two may be given in either order.
pub fn Pair.of(a: Id, b: Id) -> Pair { Pair { first: min(a, b), second: max(a, b) } }

pub fn Pair.on(self, side: Side) -> Id {
  if side == :first { @first } else { @second }
}

pub fn Pair.shares_a_record(self, other: Pair) -> Bool {
  @first == other.first or @second == other.second
}

// The first tree's records come before the second's, so an Id names one record in either.
pub type Archive {
  first_researcher: Text,
  second_researcher: Text,
  first_source_notes: List<Text> = [],
  second_source_notes: List<Text> = [],
  pub readonly records: List<Record>,
  pub readonly marriages: Map<Couple, Marriage> = Map(),
  pub readonly first_size: Size,
}
  claim @first_size <= @records.size
  // allow(slow-guard): The inner loop is over just one person's spouses.
  claim every id in 0..@records.size { has_sound_links(@records, @first_size, id) }
  claim every couple, _ in @marriages { are_spouses(@records, couple) }

pub Archive is Json

// Every link stays inside its own tree, a father is a man, and a mother is a woman.
fn has_sound_links(records: [Record], first_size: Size, id: Id) -> Bool {
  person = records.get(id) else return false
  (from, to) = if id < first_size { (0, first_size) } else { (first_size, records.size) }
  if person.father is some(father) {
    if not (from <= father < to and records.get(father)?.sex == :male) { return false }
  }

  if person.mother is some(mother) {
    if not (from <= mother < to and records.get(mother)?.sex == :female) { return false }
  }

  person.spouses.all(spouse => from <= spouse < to)
}

// A marriage is between two people, each of whom has the other as a spouse.
fn are_spouses(records: [Record], couple: Couple) -> Bool {
  0 <= couple.one < couple.other < records.size
    and records[couple.one].spouses.has(couple.other)
    and records[couple.other].spouses.has(couple.one)
}

// Returns none if either tree has a link or a marriage that isn't sound.
pub fn Archive.of(first: Tree, second: Tree) -> Archive? {
  claim (result is not none) == (is_sound(first) and is_sound(second))
  claim if result is some(both) {
    both.records.size == first.records.size + second.records.size
      and both.holds(first, :first, 0)
      and both.holds(second, :second, first.records.size)
  }

  first_size = first.records.size
  records = first.records + second.records.map(person => moved_along(person, first_size))
  if not (every id in 0..records.size { has_sound_links(records, first_size, id) }) { return none }
  if not (has_sound_marriages(first) and has_sound_marriages(second)) { return none }
  Archive {
    first_researcher: first.researcher,
    second_researcher: second.researcher,
    first_source_notes: first.source_notes,
    second_source_notes: second.source_notes,
    records,
    marriages: marriages_in(first, second),
    first_size,
  }
}

fn has_sound_marriages(tree: Tree) -> Bool {
  tree.marriages.all((couple, _) => are_spouses(tree.records, couple))
}

fn marriages_in(first: Tree, second: Tree) -> Map<Couple, Marriage> {
  proved require has_sound_marriages(first) and has_sound_marriages(second)
  spec start = first.records.size
  claim every couple: Couple {
    result.get(couple)
      == if couple.one < start {
        first.marriages.get(couple)
      } else if couple.other < start {
        none
      } else {
        second.marriages.get(Couple { one: couple.one - start, other: couple.other - start })
      }
  }

  by = first.records.size
  var marriages = copy first.marriages
  for couple, marriage in second.marriages {
    invariant every moved: Couple {
      marriages.get(moved)
        == if moved.one < by {
          first.marriages.get(moved)
        } else if moved.other < by
            or _rest.has(Couple { one: moved.one - by, other: moved.other - by }) {
              none
            } else {
              second.marriages.get(Couple { one: moved.one - by, other: moved.other - by })
            }
    }

    marriages[Couple { one: couple.one + by, other: couple.other + by }] = marriage
  }

  marriages
}

spec fn is_sound(tree: Tree) -> Bool {
  (every couple, _ in tree.marriages { are_spouses(tree.records, couple) })
    and every person in tree.records {
      (every role: Role {
        if person.parent(role) is some(parent) { tree.records.get(parent)?.sex == role.sex }
      }) and (every spouse in person.spouses { 0 <= spouse < tree.records.size })
    }
}

// Whether the tree is on this side under its researcher's name, with its records from `start` on,
// and with each marriage between just the couple that it gives.
spec fn Archive.holds(self, tree: Tree, side: Side, start: Int) -> Bool {
  @researcher(side) == tree.researcher
    and @source_notes(side) == tree.source_notes
    and (every one in 0..tree.records.size {
      every other in 0..tree.records.size {
        @marriages.get(Couple { one: start + one, other: start + other })
          == tree.marriages.get(Couple { one, other })
      }
    })
    and every at in 0..tree.records.size {
      @side_of(start + at) == side and is_copy(@records[start + at], tree.records[at], start)
    }
}

// Whether `kept` says just what `written` does, and links to the same people in their new places.
spec fn is_copy(kept: Record, written: Record, start: Int) -> Bool {
  Record { ..kept, father: written.father, mother: written.mother, spouses: written.spouses }
      == written
    and (every role: Role {
      if written.parent(role) is some(parent) {
        kept.parent(role) is some(moved) and moved == start + parent
      } else {
        kept.parent(role) is none
      }
    })
    and kept.spouses.size == written.spouses.size
    and (every at in 0..kept.spouses.size { kept.spouses[at] == start + written.spouses[at] })
}

fn moved_along(person: Record, by: Size) -> Record {
  Record {
    ..person,
    father: person.father.map(id => id + by),
    mother: person.mother.map(id => id + by),
    spouses: person.spouses.map(id => id + by),
  }
}

pub fn Archive.has(self, id: Id) -> Bool { 0 <= id < @records.size }

pub fn Archive.side_of(self, id: Id) -> Side {
  if id < @first_size { :first } else { :second }
}

// Whether the pair really has one record from each tree.
pub fn Archive.spans(self, pair: Pair) -> Bool {
  0 <= pair.first < @first_size <= pair.second < @records.size
}

// What was written of the marriage of these two records, which is empty if nothing was.
pub fn Archive.marriage_fact(self, a: Id, b: Id, fact: Fact) -> Str {
  (@marriages.get(Couple.of(a, b)) else return "").fact(fact)
}

pub fn Archive.researcher(self, side: Side) -> Str {
  if side == :first { @first_researcher } else { @second_researcher }
}

pub fn Archive.source_notes(self, side: Side) -> [Text] {
  if side == :first { @first_source_notes } else { @second_source_notes }
}
