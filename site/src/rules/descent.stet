// Puts people in order of descent. Such an order exists only if nobody is their own ancestor.
import graph
import ./record { Id, Record, Role }

// Each person in `line` is a child of the next, and the last is a child of the first.
pub data Loop { line: List<Id> }

// A rank for each record. Only proofs keep one, so the numbers can grow at every match.
pub spec data Order { ranks: List<Int> }

// Whether `ranks` puts a record after its parents, and level with the record it's matched to.
pub spec fn is_in_order(records: [Record], matches: [Id?], ranks: [Int], id: Id) -> Bool {
  0 <= id < records.size
    and id < ranks.size
    and (if records[id].father is some(father) {
      0 <= father < ranks.size and ranks[father] < ranks[id]
    })
    and (if records[id].mother is some(mother) {
      0 <= mother < ranks.size and ranks[mother] < ranks[id]
    })
    and (if matches.get(id) is some(some(other)) { ranks.get(other) == ranks[id] })
}

fn check_order(records: [Record], matches: [Id?], ranks: [Int], id: Id) -> Bool {
  record = records.get(id) else return false
  rank = ranks.get(id) else return false
  if record.father is some(father) and (ranks.get(father) else rank) >= rank { return false }
  if record.mother is some(mother) and (ranks.get(mother) else rank) >= rank { return false }
  if matches.get(id) is some(some(other)) { ranks.get(other) == rank } else { true }
}

// Whether each person in `line` really is a child of the next, and the last a child of the first.
pub spec fn is_loop(records: [Record], matches: [Id?], line: [Id]) -> Bool {
  line.size > 0
    and is_child(records, matches, line[line.size - 1], line[0])
    and every step in 1..line.size { is_child(records, matches, line[step - 1], line[step]) }
}

// Whether either of the child's records names either of the parent's.
spec fn is_child(records: [Record], matches: [Id?], child: Id, parent: Id) -> Bool {
  0 <= child < records.size
    and (names(records, matches, child, parent)
      or (matches.get(child) is some(some(other)) and names(records, matches, other, parent)))
}

spec fn names(records: [Record], matches: [Id?], id: Id, parent: Id) -> Bool {
  0 <= id < records.size and any role: Role {
    records[id].parent(role) is some(named)
      and (named == parent or matches.get(named) == some(some(parent)))
  }
}

fn check_loop(records: [Record], matches: [Id?], line: [Id]) -> Bool {
  claim if result { is_loop(records, matches, line) }

  last = line.last() else return false
  check_child(records, matches, last, line[0])
    and every step in 1..line.size { check_child(records, matches, line[step - 1], line[step]) }
}

fn check_child(records: [Record], matches: [Id?], child: Id, parent: Id) -> Bool {
  claim if result { is_child(records, matches, child, parent) }

  [child, matches[child] else child].any(
    id => Role.all.any(
      role => records[id].parent(role) is some(named)
        and (named == parent or matches[named] == parent)
    )
  )
}

// No order can put everyone in a loop after their parents.
pub proof fn a_loop_has_no_order(records: [Record], matches: [Id?], ranks: [Int], line: [Id]) {
  require every id in 0..records.size { is_in_order(records, matches, ranks, id) }
  require matches.size == records.size
  claim not is_loop(records, matches, line)
}

// For each record, whether `a` or `b` descends from that person, by the links of either tree.
pub fn ancestors_of(records: [Record], matches: [Id?], a: Id, b: Id) -> List<Bool> {
  claim result.size == records.size
  claim has_parents_in(records[a], result, []) and has_parents_in(records[b], result, [])
  claim every id in 0..records.size {
    if result[id] { has_links_in(records, matches, id, result, []) }
  }

  var is_ancestor = List.filled(records.size, false), waiting = List<Id>()
  push_parents(edit waiting, records[a])
  push_parents(edit waiting, records[b])
  while waiting.pop() is some(id) {
    invariant has_parents_in(records[a], is_ancestor, waiting)
      and has_parents_in(records[b], is_ancestor, waiting)
    invariant every found in 0..records.size {
      if is_ancestor[found] { has_links_in(records, matches, found, is_ancestor, waiting) }
    }

    if is_ancestor[id] { continue }
    is_ancestor[id] = true
    push_parents(edit waiting, records[id])
    if matches[id] is some(other) { waiting.push(other) }
  }

  is_ancestor
}

// Whether the record has been marked, or is waiting to be.
spec fn is_in(id: Id?, marks: [Bool], waiting: [Id]) -> Bool {
  if id is some(named) { marks.get(named) == true or waiting.has(named) } else { true }
}

spec fn has_parents_in(child: Record, marks: [Bool], waiting: [Id]) -> Bool {
  is_in(child.father, marks, waiting) and is_in(child.mother, marks, waiting)
}

spec fn has_links_in(
  records: [Record],
  matches: [Id?],
  id: Id,
  marks: [Bool],
  waiting: [Id],
) -> Bool {
  has_parents_in(records[id], marks, waiting) and is_in(matches[id], marks, waiting)
}

fn push_parents(edit ids: List<Id>, child: Record) {
  if child.father is some(father) { ids.push(father) }
  if child.mother is some(mother) { ids.push(mother) }
}

// Brings `a` and `b` level. Their ancestors stay where they are, and everyone else makes room.
pub spec fn Order.leveling(self, a: Id, b: Id, is_ancestor: [Bool]) -> Order {
  Order {
    ranks: range_list(0, is_ancestor.size).map(id => if id == a or id == b {
      max(@ranks[a], @ranks[b])
    } else if is_ancestor[id] {
      @ranks[id]
    } else {
      @ranks[id] + (@ranks[a] - @ranks[b]).abs()
    }),
  }
}

// Gives each record a rank. The links of both trees count, even one that's later set aside.
pub fn rank_by_descent(records: [Record], matches: [Id?]) -> List<Int> fails Loop {
  claim if succeeds {
    every id in 0..records.size { is_in_order(records, matches, result, id) }
  }

  claim if fails found { is_loop(records, matches, found.line) }

  ranks = sort_by_descent(records, matches) catch found {
    if not check_loop(records, matches, found.line) {
      panic("the sort found a loop that isn't there")
    }

    fail found
  }

  if not (every id in 0..records.size { check_order(records, matches, ranks, id) }) {
    panic("the sort put a child before a parent")
  }

  ranks
}

// Two matched records are one node of the graph, which has the lower of their ids.
fn sort_by_descent(records: [Record], matches: [Id?]) -> List<Int> fails Loop {
  nodes = List.filled_by(records.size, id => min(id, matches[id] else id))
  var parents = List.filled(records.size, List<Int>())
  for id, record in records {
    for role in Role.all {
      if record.parent(role) is some(parent) { parents[nodes[id]].push(nodes[parent]) }
    }
  }

  order = graph.Graph.of_lists(parents).reverse_toposort() catch cycle {
    fail Loop { line: cycle.nodes.map(node => Int(node)) }
  }

  var ranks = List.filled(records.size, 0)
  for rank, node in order { ranks[node] = rank }
  nodes.map(node => ranks[node])
}
