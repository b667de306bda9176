import ./families { archive_of, man, woman }
import ./record { Record }

const fathers = Pair { first: 0, second: 3 }
const mothers = Pair { first: 1, second: 4 }
const sons = Pair { first: 2, second: 5 }

fn parents_and_son(wife: Str) -> List<Record> {
  [
    Record { ..man("Donald"), spouses: [1] },
    Record { ..woman(wife), spouses: [0] },
    man("Alexander", father: 0, mother: 1),
  ]
}

fn joined_sons() -> Merge {
  var work = Merge(archive_of(parents_and_son("Mary"), parents_and_son("Jessie")))
  work.accept(sons, Map())
  work
}

test "a child has neither of two mothers until one is chosen" {
  var work = joined_sons()
  (mary, jessie) = (Link { person: 1, credit: :first }, Link { person: 4, credit: :second })
  expect parent(work, 2, :mother) is none and unchosen_parents(work, 2, :mother) == [mary, jessie]
  work.settle(sons, :parent(:mother), :second)
  expect parent(work, 2, :mother) == jessie and unchosen_parents(work, 2, :mother) == [mary]
  work.settle(sons, :parent(:mother), :first)
  expect parent(work, 5, :mother) == mary and parent(work, 5, :father) is none
}

test "undoing the mothers' match doesn't leave their son with both" {
  var work = joined_sons()
  work.accept(mothers, Map())
  expect parent(work, 2, :mother) == Link { person: 1, credit: :both }
  expect unchosen_parents(work, 2, :mother).is_empty()
  work.undo(mothers)
  expect parent(work, 2, :mother) is none
}

test "a joined man has the wives from both trees, each once" {
  var work = joined_sons()
  work.accept(fathers, Map())
  expect spouses(work, 0)
    == [Link { person: 1, credit: :first }, Link { person: 4, credit: :second }]
  expect people(work) == [0, 1, 2, 4]
  work.accept(mothers, Map())
  expect spouses(work, 0) == [Link { person: 1, credit: :both }]
}

test "a parent whom only one tree knows is kept" {
  var work = Merge(archive_of([man("Sandy")], parents_and_son("Jessie")))
  work.accept(Pair { first: 0, second: 3 }, Map())
  expect parent(work, 0, :mother) == Link { person: 2, credit: :second }
}
