import ../rules/archive { Side }
import ../rules/families { archive_of, man, pair_from, tree_from, woman }
import ../rules/merge { Topic }
import ../rules/record { Record }
import ./lookalikes { find_lookalikes }
import ./profiles { profiles_of }

// Each tree begins with Donald, and the two Donalds are joined.
fn donalds_joined(first: [Record], second: [Record]) -> Merge {
  donald = [man("Donald", born: "1790")]
  var work = Merge(archive_of(donald + first, donald + second))
  work.accept(Pair { first: 0, second: first.size + 1 }, Map())
  work
}

fn offered(work: Merge) -> List<(Int, Int)> {
  ids(strong_pairs(propose(work, profiles_of(work.archive()), []), []))
}

fn press(edit work: Merge, ticks: Map<Pair, Choices> = Map()) -> List<(Int, Int)> {
  known = profiles_of(work.archive())
  ids(join_strong(edit work, known, [], [], ticks))
}

fn ids(pairs: [Pair]) -> List<(Int, Int)> { pairs.map(it => (it.first, it.second)) }

const john = man("John", born: "3 MAY 1816", father: 0)
const flora = woman("Flora", born: "9 JUN 1818", father: 0)

test "of two Strong matches for one record, neither is joined, and the rest go on" {
  var work = donalds_joined([john, john, flora], [john, flora])
  expect offered(work) == [(3, 6)]
  expect press(edit work) == [(3, 6)]
  expect not work.is_joined(5) and work.decisions.size == 2
}

test "a pair that's made Strong by the others waits for the next press" {
  mary = Record { ..woman("Mary", born: "9 JUN 1793"), spouses: [0] }
  trees = ["1820", "1822"].map(born => [
    Record { ..man("Donald", born: "1790"), spouses: [1] },
    mary,
    man("Angus", born: born, father: 0, mother: 1),
  ])
  var work = Merge(archive_of(trees[0], trees[1]))
  work.accept(Pair { first: 0, second: 3 }, Map())
  expect press(edit work) == [(1, 4)]
  expect press(edit work) == [(2, 5)]
}

// Morag has Donald marrying two Marys, and John is the second one's son. Calum has just one.
test "a pair that an earlier one gives two mothers is passed over, unless one was ticked" {
  mary = Record { ..woman("Mary", born: "9 JUN 1793"), spouses: [0], died: "1 MAY 1870" }
  donald = man("Donald", born: "1790")
  var work = Merge(
    archive_of(
      [
        Record { ..donald, spouses: [1, 2] },
        mary,
        Record { ..mary, born: "1800", died: "" },
        Record { ..john, mother: 2 },
      ],
      [Record { ..donald, spouses: [1] }, mary, Record { ..john, mother: 1 }],
    )
  )
  work.accept(Pair { first: 0, second: 4 }, Map())
  expect offered(work) == [(1, 5), (3, 6)]

  johns = Pair { first: 3, second: 6 }
  var ticks = Map<Pair, Choices>()
  is_ticked = each(false, true)
  if is_ticked {
    ticks.get_or_insert(johns, Map())[:parent(:mother)] = :second
  }

  expect press(edit work, ticks: ticks).size == if is_ticked { 2 } else { 1 }
  expect work.is_open(johns) != is_ticked
}

// Morag has John as Neil's father, and Calum has Neil as John's.
test "a pair that an earlier one would make their own ancestor is passed over" {
  iain = Record { ..john, father: none, died: "1 MAY 1870" }
  neil = Record { ..iain, given: "Neil" }
  var work =
    Merge(archive_of([iain, Record { ..neil, father: 0 }], [Record { ..iain, father: 1 }, neil]))
  known = profiles_of(work.archive())
  alike = [Pair { first: 0, second: 2 }, Pair { first: 1, second: 3 }]
  expect strong_pairs(propose(work, known, alike), []) == alike
  expect join_strong(edit work, known, alike, [], Map()) == alike[..1]
}

type Seeds = List<(u8, u8)> where it.size <= 8

// Everyone is a Donald or a Mary who was born on one day, so most proposals are Strong, and many
// of them rule each other out. Each bit of `odd_ones` gives someone another date, or none.
fn namesakes(seeds: Seeds, odd_ones: u8) -> List<Record> {
  var records = tree_from([(u8(0), u8(1)), (0, 1)] + seeds)
  for id in 0..records.size {
    is_odd = id >= 4 and (odd_ones >> (id - 4)) & 1 == 1
    records[id].born = if is_odd { ["1823", "", "1809"][id % 3] } else { "3 MAY 1816" }
  }

  records
}

test "a press is Same person on each Strong proposal that has no rival and wasn't put off" (
  first: Seeds,
  second: Seeds,
  odd_ones: (u8, u8),
  rejected: (u8, u8),
  later: u8,
  tick: Side?,
) {
  var work = Merge(archive_of(namesakes(first, odd_ones.0), namesakes(second, odd_ones.1)))
  work.accept(pair_from(work.archive(), 0, 0), Map())
  work.reject(pair_from(work.archive(), rejected.0, rejected.1))
  known = profiles_of(work.archive())
  var ticked: Choices = Map()
  if tick is some(side) { ticked[:parent(:mother)] = side }

  var by_hand = copy work
  for _ in 0..3 {
    (proposed, earlier) = (propose(by_hand, known, []), by_hand.decisions.keys())
    put_off = [proposed.get(Int(later) % 8)?.pair].filter_map(it => it)
    for it in proposed {
      if it.strength != :strong or put_off.has(it.pair) { continue }
      sharing = proposed.filter(
        other => other.pair.first == it.pair.first or other.pair.second == it.pair.second
      )
      if sharing.count(other => other.strength != :doubtful) > 1 { continue }
      by_hand.accept(it.pair, ticked) catch _ { continue }
    }

    joined = join_strong(edit work, known, [], put_off, Map.of(proposed, it => (it.pair, ticked)))
    expect work.decisions == by_hand.decisions
    expect work.decisions.keys() == by_hand.decisions.keys()
    expect work.decisions.keys() == earlier + joined
  }
}

// Someone who's no kin to Donald, so that only the search of both trees finds him.
data Stranger { name: u8, has_day: Bool }
type Strangers = List<Stranger> where it.size <= 4

const forenames: List<Text> = ["John", "Neil", "Angus", "Hugh", "Malcolm", "Lachlan", "Peter"]

fn stranger(name: Int, has_day: Bool) -> Record {
  born = if has_day { "3 MAY 1816" } else { "1816" }
  Record { ..man(forenames[name % forenames.size], born: born), birthplace: "Uig", died: "1890" }
}

// The search finds more pairs than the page offers at once.
test "the button joins nobody whom the search finds twice, however far down its list" (
  anns: Strangers,
  neils: Strangers,
) {
  trees = [anns, neils].map(
    extra => List.filled_by(forenames.size, name => stranger(name, true))
      + extra.map(it => stranger(Int(it.name), it.has_day))
  )
  var work = donalds_joined(trees[0], trees[1])
  known = profiles_of(work.archive())
  alike = find_lookalikes(Merge(work.archive()), known)
  for _ in 0..3 { _ = join_strong(edit work, known, alike, [], Map()) }
  for pair in work.accepted() {
    given = work.record(pair.first).given
    expect (given, work.archive().records.count(it => it.given == given)) == (given, 2)
  }
}
