// Chooses who is on the chart, and groups them into families that are linked.
import ../evidence/profiles { Profile, is_close }
import ../rules/joined { Link, person_of, records_of }
import ../rules/merge { Merge }
import ../rules/record { Id, Role }

// A person, with those of their relatives who are on the chart.
pub data Node { year: Int?, parents: List<Id>, spouses: List<Id>, children: List<Id> = [] }

pub type Kin = Map<Id, Node>

// Everyone, or if that's more than `limit`, those most closely related to the people in `around`.
pub fn choose_people(work: Merge, known: [Profile], around: [Id], limit: Int) -> Set<Id> {
  everyone = joined.people(work)
  if everyone.size <= limit { return Set.of(everyone) }

  var chosen = Set<Id>(), waiting = Deque<Id>()
  for id in around { waiting.push_back(id) }
  while chosen.size < limit and waiting.pop_front() is some(id) {
    if not chosen.add(person_of(work, id)) { continue }
    for source in records_of(work, id) {
      parents = Role.all.filter_map(role => work.record(source).parent(role))
      for next in parents + work.record(source).spouses + known[source].children {
        waiting.push_back(next)
      }
    }
  }

  chosen
}

// The parent, or while that's in question, both of those who are named.
fn drawn_parents(work: Merge, id: Id, role: Role) -> List<Link> {
  if joined.parent(work, id, role) is some(link) {
    [link]
  } else {
    joined.unchosen_parents(work, id, role)
  }
}

pub fn kin_of(work: Merge, known: [Profile], chosen: Set<Id>) -> Kin {
  var nodes = Map<Id, Node>()
  for id in chosen {
    births = records_of(work, id).filter_map(source => known[source].birth)
    parents = Role.all.flat_map(role => drawn_parents(work, id, role))
    nodes[id] = Node {
      year: births.first_where(birth => is_close(birth))?.middle_year(),
      parents: parents.map(link => link.person).filter(other => chosen.has(other)),
      spouses: joined.spouses(work, id).map(link => link.person).filter(other => chosen.has(other)),
    }
  }

  for id in chosen {
    for parent in copy nodes[id].parents { nodes[parent].children.push(id) }
  }

  nodes
}

// Each linked family, as a map from its people to their rows. Rows count downward from any number.
pub fn families_in_rows(nodes: Kin) -> List<Map<Id, Int>> {
  var families = List<Map<Id, Int>>()
  for id in nodes.keys().sorted() {
    if families.any(rows => rows.has(id)) { continue }
    var rows = count_generations(nodes, id)
    lift_parents(nodes, edit rows)
    families.push(rows)
  }

  families
}

fn count_generations(nodes: Kin, start: Id) -> Map<Id, Int> {
  var rows = Map<Id, Int>(), waiting = Deque<(Id, Int)>()
  waiting.push_back((start, 0))
  while waiting.pop_front() is some((id, row)) {
    if rows.has(id) { continue }
    rows[id] = row
    for spouse in nodes[id].spouses { waiting.push_front((spouse, row)) }
    for parent in nodes[id].parents {
      waiting.push_back((parent, row - rows_between(nodes, parent, id)))
    }

    for child in nodes[id].children {
      waiting.push_back((child, row + rows_between(nodes, id, child)))
    }
  }

  rows
}

// A parent who's old enough to be a grandparent is drawn as high as one, so a lost generation
// shows.
fn rows_between(nodes: Kin, parent: Id, child: Id) -> Int {
  age = (nodes[child].year else return 1) - (nodes[parent].year else return 1)
  if age >= 55 { 2 } else { 1 }
}

// Where cousins of different generations marry, counting can leave a parent too low. This ends,
// since nobody is their own ancestor.
fn lift_parents(nodes: Kin, edit rows: Map<Id, Int>) {
  var waiting = rows.keys()
  while waiting.pop() is some(id) {
    for parent in nodes[id].parents {
      if rows[parent] < rows[id] { continue }
      rows[parent] = rows[id] - 1
      waiting.push(parent)
    }
  }
}

// Puts a spacer in each row between a parent and a child, and returns each such pair's spacers
// from the top down. A spacer is laid out as a person is, and has a negative id.
pub fn add_spacers(edit nodes: Kin, edit rows: Map<Id, Int>) -> Map<(Id, Id), List<Id>> {
  var lanes = Map<(Id, Id), List<Id>>()
  for child in rows.keys() {
    var by_row = Map<Int, List<Id>>()
    for parent in replace(edit nodes[child].parents, []) {
      by_row.get_or_insert(rows[parent], []).push(parent)
      nodes[parent].children.retain(other => other != child)
    }

    for top, parents in by_row {
      var above = copy parents
      for row in top + 1..rows[child] {
        spacer = -nodes.size
        nodes[spacer] = Node { year: nodes[child].year, parents: [], spouses: [] }
        rows[spacer] = row
        hang(edit nodes, spacer, replace(edit above, [spacer]))
        for parent in parents { lanes.get_or_insert((parent, child), []).push(spacer) }
      }

      hang(edit nodes, child, above)
    }
  }

  lanes
}

fn hang(edit nodes: Kin, child: Id, parents: [Id]) {
  nodes[child].parents.extend(parents)
  for parent in parents { nodes[parent].children.push(child) }
}
