import ./families { archive_of, man, pair_from, three_donalds, tree_from, woman }

test "a man can't be joined to his own grandson" {
  var joined = Matching(archive_of(three_donalds(), three_donalds()))
  joined.join(Pair { first: 1, second: 4 })
  expect joined.join(Pair { first: 0, second: 5 }) fails Refusal.own_ancestor([0, 1])

  // It was the first match that ruled this one out.
  joined.separate(Pair { first: 1, second: 4 })
  joined.join(Pair { first: 0, second: 5 })
  expect joined.matches == [5, none, none, none, none, 0]
}

test "two people in one tree aren't joined, directly or through a third" {
  var joined = Matching(archive_of([man("John"), man("John")], [man("John")]))
  expect joined.join(Pair { first: 0, second: 1 }) fails Refusal.same_tree
  joined.join(Pair { first: 0, second: 2 })
  expect joined.join(Pair { first: 1, second: 2 }) fails Refusal.already_joined(2)
}

test "a man isn't joined to a woman" {
  var joined = Matching(archive_of([man("Christian")], [woman("Christian")]))
  expect joined.join(Pair { first: 0, second: 1 }) fails Refusal.different_sexes
}

test "a tree that has a loop of its own is refused" {
  expect Matching(archive_of([man("John", father: 1), man("Iain", father: 0)], [])) fails Loop {
    ..,
  }
}

// A slow and plain search, which shares nothing with the walk and the sort that the code uses.
fn descends_from(joined: Matching, start: Id, goal: Id) -> Bool {
  var seen = Set.of([start]), waiting: List<Id> = [start]
  while waiting.pop() is some(id) {
    record = joined.archive.records[id]
    for next in [record.father, record.mother, joined.matches[id]] {
      if next is some(found) and seen.add(found) { waiting.push(found) }
    }
  }

  seen.has(goal)
}

test "a match is refused as a loop only if one descends from the other" (
  first: [(u8, u8)],
  second: [(u8, u8)],
  tries: [(u8, u8)],
) {
  var joined = Matching(archive_of(tree_from(first), tree_from(second)))
  for (a, b) in tries {
    pair = pair_from(joined.archive, a, b)
    is_free = joined.matches[pair.first] is none and joined.matches[pair.second] is none
    is_same_sex = joined.archive.records[pair.first].sex == joined.archive.records[pair.second].sex
    would_loop = descends_from(joined, pair.first, pair.second)
      or descends_from(joined, pair.second, pair.first)
    var is_accepted = true
    joined.join(pair) catch _ { is_accepted = false }
    expect is_accepted == (is_free and is_same_sex and not would_loop)
  }
}
