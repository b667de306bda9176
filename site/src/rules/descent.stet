// Puts people in order of descent. Such an order exists only if nobody is their own ancestor.
import graph
import ./record { Id, Record, Role }

// Each person in `line` is a child of the next, and the last is a child of the first.
pub data Loop { line: List<Id> }

// Whether `ranks` puts a record after its parents, and level with the record it's matched to.
pub spec fn is_in_order(records: [Record], matches: [Id?], ranks: [Int], id: Id) -> Bool {
  0 <= id < records.size
    and id < ranks.size
    and (if records[id].father is some(father) {
      0 <= father < ranks.size and ranks[father] < ranks[id]
    })
    and (if records[id].mother is some(mother) {
      0 <= mother < ranks.size and ranks[mother] < ranks[id]
    })
    and (if matches.get(id) is some(some(other)) { ranks.get(other) == ranks[id] })
}

fn check_order(records: [Record], matches: [Id?], ranks: [Int], id: Id) -> Bool {
  record = records.get(id) else return false
  rank = ranks.get(id) else return false
  if record.father is some(father) and (ranks.get(father) else rank) >= rank { return false }
  if record.mother is some(mother) and (ranks.get(mother) else rank) >= rank { return false }
  if matches.get(id) is some(some(other)) { ranks.get(other) == rank } else { true }
}

// Gives each record a rank. The links of both trees count, even one that's later set aside.
pub fn rank_by_descent(records: [Record], matches: [Id?]) -> List<Int> fails Loop {
  claim if succeeds {
    every id in 0..records.size { is_in_order(records, matches, result, id) }
  }

  ranks = sort_by_descent(records, matches)
  if not (every id in 0..records.size { check_order(records, matches, ranks, id) }) {
    panic("the sort put a child before a parent")
  }

  ranks
}

// Two matched records are one node of the graph, which has the lower of their ids.
fn sort_by_descent(records: [Record], matches: [Id?]) -> List<Int> fails Loop {
  nodes = List.filled_by(records.size, id => min(id, matches[id] else id))
  var parents = List.filled(records.size, List<Int>())
  for id, record in records {
    for role in Role.all {
      if record.parent(role) is some(parent) { parents[nodes[id]].push(nodes[parent]) }
    }
  }

  order = graph.Graph.of_lists(parents).reverse_toposort() catch cycle {
    fail Loop { line: cycle.nodes.map(node => Int(node)) }
  }

  var ranks = List.filled(records.size, 0)
  for rank, node in order { ranks[node] = rank }
  nodes.map(node => ranks[node])
}
