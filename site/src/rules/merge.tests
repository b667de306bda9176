import ./families { archive_of, man, three_donalds, woman }

const mothers = Pair { first: 0, second: 3 }
const sons = Pair { first: 2, second: 4 }

// Morag gives Alexander to Mary, and Calum gives him to Jessie.
fn two_wives() -> Merge {
  Merge(
    archive_of(
      [woman("Mary"), woman("Janet"), man("Alexander", mother: 0)],
      [woman("Jessie"), man("Sandy", mother: 0)],
    )
  )
}

fn keeping_mother(side: Side) -> Choices { Map.of([side], it => (Topic.parent(:mother), it)) }

test "a match whose mothers were rejected needs a choice of mother" {
  var work = two_wives()
  work.reject(mothers)
  expect work.accept(sons, Map()) fails Refusal.two_parents(:mother)
  work.accept(sons, keeping_mother(:second))
  expect work.accepted() == [sons] and work.choice(sons, :parent(:mother)) == :second
}

test "so does one whose mother has been joined to another woman" {
  var work = two_wives()
  work.accept(Pair { first: 1, second: 3 }, Map())
  expect work.accept(sons, Map()) fails Refusal.two_parents(:mother)
}

test "two fathers need a choice too, and a choice of mother won't do" {
  var work = Merge(
    archive_of(
      [man("John"), man("Neil"), man("Alexander", father: 0)],
      [man("Angus"), man("Sandy", father: 0)],
    )
  )
  work.reject(Pair { first: 0, second: 3 })
  expect work.accept(sons, keeping_mother(:first)) fails Refusal.two_parents(:father)
  work.accept(sons, Map.of([Side.second], it => (Topic.parent(:father), it)))
  expect work.accepted() == [sons]
}

test "undoing an early match keeps the later ones, and forgets its own choices" {
  var work = two_wives()
  work.accept(sons, keeping_mother(:first))
  work.accept(mothers, Map())
  work.undo(sons)
  expect work.accepted() == [mothers] and work.is_open(sons)
  work.accept(sons, Map())
  expect work.choice(sons, :parent(:mother)) is none
}

test "a choice can be changed, or opened again, and the others stay" {
  var work = two_wives()
  work.accept(sons, keeping_mother(:second))
  for side in [some(Side.second), some(Side.first), none] {
    work.settle(sons, :fact(:given), side)
    expect work.choice(sons, :fact(:given)) == side
    expect work.choice(sons, :parent(:mother)) == :second
  }
}

test "a rejection can be undone, and can't break a match" {
  var work = two_wives()
  work.reject(sons)
  expect not work.is_open(sons)
  work.undo(sons)
  expect work.is_open(sons)
  work.accept(sons, Map())
  work.reject(sons)
  expect work.accepted() == [sons]
}

fn resumed(both: Archive, accepted: [(Id, Id)]) -> Merge? {
  Merge.resume(
    both,
    Map.of(accepted, ((first, second)) => (Pair { first, second }, Verdict.same(Map()))),
    Map(),
  )
}

test "saved decisions are refused if they make a loop, or join one record to two" {
  both = archive_of(three_donalds(), three_donalds())
  expect resumed(both, [(0, 3), (2, 5)])?.matching.matches == [3, none, 5, 0, none, 2]
  expect resumed(both, [(0, 5), (2, 3)]) is none
  expect resumed(both, [(0, 3), (0, 4)]) is none
  expect resumed(both, [(0, 3), (1, 3)]) is none
}

expect undoing_leaves_no_trace(two_wives(), sons, :fact(:given), :second)
