// Places people in rows by generation, with couples together and children under their parents.
// Distances across are in slots, each of which holds one card.
import ../rules/record { Id }
import ./kin { Kin, Node }

const years_in_a_row = 29.0
const gap_between_households = 0.12
const gap_between_families = 1.4
const sweeps = 6

pub data Place { slot: F64, row: Int }

// A line that skips a row passes through the empty places in its lane, so that it never seems to
// come from someone else. A lane is found by its parent and its child.
pub data Layout { places: Map<Id, Place> = Map(), lanes: Map<(Id, Id), List<Place>> = Map() }

// The leftmost slot and the top row are 0. Families that aren't linked stand side by side.
pub fn lay_out(take nodes: Kin) -> Layout {
  families = kin.families_in_rows(nodes)
  years = families.map(rows => year_of_top_row(nodes, rows))
  earliest = years.filter_map(year => year).min() else 0
  var laid = Layout {}, left = 0.0
  for at, rows in families {
    // A family that begins later begins lower, so that contemporaries are level.
    years_later = F64((years[at] else earliest) - earliest)
    corner = Place { slot: left, row: (years_later / years_in_a_row).round().to_int_clamped(0, 12) }
    left += laid.add_family(edit nodes, copy rows, corner) + gap_between_families
  }

  laid
}

// Returns the family's width.
fn Layout.add_family(edit self, edit nodes: Kin, take rows: Map<Id, Int>, corner: Place) -> F64 {
  people = rows.keys()
  lanes = kin.add_spacers(edit nodes, edit rows)
  slots = spread_out(nodes, rows)
  (left, top) = (slots.values().min() else 0.0, rows.values().min() else 0)
  places = Map.of(
    rows.keys(),
    id => (id, Place { slot: corner.slot + slots[id] - left, row: corner.row + rows[id] - top }),
  )
  for id in people { @places[id] = places[id] }
  for link, spacers in lanes { @lanes[link] = spacers.map(id => places[id]) }
  (slots.values().max() else 0.0) - left
}

fn year_of_top_row(nodes: Kin, rows: Map<Id, Int>) -> Int? {
  top = try rows.values().min()
  guesses = rows.keys()
    .filter_map(id => nodes[id].year.map(year => F64(year) - F64(rows[id] - top) * years_in_a_row))
  (try mean(guesses)).round().to_int()
}

fn mean(numbers: [F64]) -> F64? {
  if numbers.is_empty() { none } else { numbers.sum() / F64(numbers.size) }
}

// People in one row who are linked by marriage, from left to right.
type Household = List<Id>

type Pull = parents | children

// Sweeps down and up the rows, drawing each household toward its parents and then its children.
fn spread_out(nodes: Kin, rows: Map<Id, Int>) -> Map<Id, F64> {
  var lines = households_by_row(nodes, rows), slots = Map.of(rows.keys(), id => (id, 0.0))
  for sweep in 0..sweeps {
    for edit line in lines {
      sort_line(nodes, slots, edit line, :parents)
      place_line(nodes, edit slots, line, :parents)
    }

    for at in reverse 0..lines.size {
      // The last sweep leaves the order alone, which keeps brothers and sisters in order of age.
      if sweep < sweeps - 1 { sort_line(nodes, slots, edit lines[at], :children) }
      place_line(nodes, edit slots, lines[at], :children)
    }
  }

  slots
}

fn households_by_row(nodes: Kin, rows: Map<Id, Int>) -> List<List<Household>> {
  var lines = Map<Int, List<Household>>(), housed = Set<Id>()

  // Whoever married most goes first, and so stands in the middle of their spouses.
  for id in rows.keys().sorted_by(it => (rows[it], -nodes[it].spouses.size, it)) {
    if not housed.add(id) { continue }
    spouses = nodes[id].spouses.filter(it => rows[it] == rows[id] and not housed.has(it)).sorted()
    for spouse in spouses { housed.add(spouse) }
    half = spouses.size / 2
    lines.get_or_insert(rows[id], []).push(spouses[..half] + [id] + spouses[half..])
  }

  lines.values()
}

// Where the household's first member would stand if it had the row to itself.
fn wish(nodes: Kin, slots: Map<Id, F64>, household: Household, pull: Pull) -> F64? {
  var wishes = List<F64>()
  for at, id in household {
    relatives: [Id] = if pull == :parents { nodes[id].parents } else { nodes[id].children }
    for relative in relatives { wishes.push(slots[relative] - F64(at)) }
  }

  mean(wishes)
}

fn sort_line(nodes: Kin, slots: Map<Id, F64>, edit line: List<Household>, pull: Pull) {
  line.sort_by(household => {
    relatives = household.flat_map(id => if pull == :parents {
      nodes[id].parents
    } else {
      nodes[id].children
    })

    middle = mean(relatives.map(id => slots[id])) else mean(household.map(id => slots[id])) else 0.0
    heir = household.first_where(id => not nodes[id].parents.is_empty()) else household[0]
    ((middle * 100.0).round().to_int() else 0, nodes[heir].year else 0)
  })
}

// Households that touch, and so move as one. `pull` adds up where each would have the run begin.
data Run { people: List<(Id, F64)>, width: F64, pull: F64, weight: F64 }

fn Run.left(self) -> F64 { @pull / @weight }

fn Run.followed_by(self, next: Run) -> Run {
  Run {
    people: @people + next.people.map(((id, offset)) => (id, offset + @width)),
    width: @width + next.width,
    pull: @pull + next.pull - next.weight * @width,
    weight: @weight + next.weight,
  }
}

// Puts each household as near to its wish as it can be, in order and without overlapping.
fn place_line(nodes: Kin, edit slots: Map<Id, F64>, line: [Household], pull: Pull) {
  var runs = List<Run>()
  for household in line {
    wanted = wish(nodes, slots, household, pull)

    // One that has no wish stays where it is, but gives way easily.
    weight = if wanted is none { 0.1 } else { 1.0 }
    var run = Run {
      people: List.filled_by(household.size, at => (household[at], F64(at))),
      width: F64(household.size) + gap_between_households,
      pull: (wanted else slots[household[0]]) * weight,
      weight,
    }

    while runs.last() is some(last) and last.left() + last.width > run.left() {
      run = runs.remove(runs.size - 1).followed_by(run)
    }

    runs.push(run)
  }

  for run in runs {
    for (id, offset) in run.people { slots[id] = run.left() + offset }
  }
}
