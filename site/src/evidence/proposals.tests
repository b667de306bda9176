import ../examples { Example }
import ../gedcom/reader { read_tree }
import ../rules/details
import ../rules/families { archive_of, pair_from, three_donalds, tree_from }
import ../rules/histories { History }
import ../rules/joined
import ../rules/record { Record }
import ./conflicts { Conflict, open_conflicts }
import ./lookalikes { find_lookalikes }

fn proposed(work: Merge) -> List<Proposal> {
  known = profiles.profiles_of(work.archive())
  propose(work, known, find_lookalikes(work, known))
}

fn ids(work: Merge) -> List<(Id, Id)> { proposed(work).map(it => (it.pair.first, it.pair.second)) }

test "the miller is the best place to start, and leads to his own family" {
  var work = Merge(Example.macleods.archive())
  expect ids(work)[0] == (4, 20)
  work.accept(Pair { first: 4, second: 20 }, Map())
  expect ids(work).sorted()
    == [(2, 18), (3, 19), (7, 22), (8, 23), (9, 24), (10, 24), (11, 25), (12, 26), (13, 27)]

  // His sister is reached through their father.
  work.accept(Pair { first: 2, second: 18 }, Map())
  expect proposed(work)
    .any(it => it.pair == Pair { first: 6, second: 21 } and it.route == :child_of(2))
}

test "with no dates at all, each Donald is proposed for his own generation" {
  var work = Merge(archive_of(three_donalds(), three_donalds()))
  work.accept(Pair { first: 1, second: 4 }, Map())
  expect ids(work).sorted() == [(0, 3), (2, 5)]
  work.reject(Pair { first: 0, second: 3 })
  work.reject(Pair { first: 2, second: 5 })
  expect ids(work).is_empty()
}

test "a skipped generation is a conflict, and not a match" {
  var work = Merge(Example.campbells.archive())
  colins = Pair { first: 7, second: 15 }
  work.accept(colins, Map())
  expect not ids(work).has((4, 12))
  expect open_conflicts(work, profiles.profiles_of(work.archive())).map(it => it.topic)
    == [:parent(:father), :parent(:mother)]

  // The innkeeper is still found, by his name and dates.
  while proposed(work).first() is some(next) { work.accept(next.pair, Map()) }
  expect work.matching.has(Pair { first: 2, second: 12 }) and work.accepted().size == 6
}

test "a parent who's left in doubt is always asked about" (
  first: [(u8, u8)],
  second: [(u8, u8)],
  steps: [(u8, u8, Bool)],
) {
  var work = Merge(archive_of(tree_from(first), tree_from(second)))
  for (a, b, accepts) in steps {
    pair = pair_from(work.archive(), a, b)
    if accepts {
      work.accept(pair, Map()) catch _ { continue }
    } else {
      work.reject(pair)
    }
  }

  open = open_conflicts(work, profiles.profiles_of(work.archive()))
  for pair in work.accepted() {
    for role in Role.all {
      parents = work.parents_of(pair, role) else continue
      is_asked = open.has(Conflict { pair, topic: :parent(role) })
        or ids(work).has((parents.first, parents.second))
      expect is_asked == (joined.parent(work, pair.first, role) is none)
    }
  }
}

// Whether `relative` is to `id` what the route says.
fn is_related(work: Merge, route: Route, id: Id, relative: Id) -> Bool {
  match route {
    :parent_of(_, role) => work.record(id).parent(role) == relative
    :spouse_of(_) => work.record(id).spouses.has(relative)
    :child_of(_) => work.record(relative).father == id or work.record(relative).mother == id
    :resemblance => false
  }
}

test "a proposal has one record from each tree, and was reached as it says" (history: History) {
  work = history.play()
  found = proposed(work)
  expect found.map(it => Int(it.strength)) == found.map(it => Int(it.strength)).sorted()
  for it in found {
    expect it.pair.first < work.archive().first_size <= it.pair.second
    match it.route {
      :parent_of(id, _) | :spouse_of(id) | :child_of(id) => {
        other = work.matching.matches[id] else panic("it was reached from someone who isn't joined")
        expect is_related(work, it.route, id, it.pair.first)
          and is_related(work, it.route, other, it.pair.second)
      }
      :resemblance =>
        expect it.strength is :strong | :likely and found.all(next => next.route == :resemblance)
    }
  }
}

// Everyone who can be reached from `start` through parents, spouses and children.
fn reachable_from(records: [Record], start: Id) -> List<Id> {
  var found = Set.of([start])
  for _ in records {
    for id, person in records {
      for other in person.spouses + [person.father, person.mother].filter_map(it => it) {
        if found.has(id) or found.has(other) {
          found.add(id)
          found.add(other)
        }
      }
    }
  }

  found.map(it => it).sorted()
}

test "from any one ancestor, the proposals join two copies of a whole family" (
  history: History,
  pick: u8,
) {
  both = history.play().archive()
  (records, size) = (both.records[..both.first_size], both.first_size)
  var work = Merge(archive_of(records, records))
  start = Int(pick) % size
  work.accept(Pair { first: start, second: start + size }, Map())
  while proposed(work).first_where(it => it.route != :resemblance) is some(next) {
    if next.pair.second == next.pair.first + size {
      work.accept(next.pair, Map())
    } else {
      work.reject(next.pair)
    }
  }

  expect work.accepted().map(pair => pair.first).sorted() == reachable_from(records, start)
}

test "a father is proposed though one tree gives him a title, or only an initial" {
  written = each("Rev. John", "Sir John", "J.", "Mr")
  son = families.man("Neil", father: 0)
  var work = Merge(archive_of([families.man("John"), son], [families.man(written), son]))
  work.accept(Pair { first: 1, second: 3 }, Map())
  expect ids(work) == [(0, 2)]
}

test "the search for a first ancestor finds each of two ministers" {
  ministers = [families.man("Rev. John", born: "1760"), families.man("Rev. Neil", born: "1762")]
  expect ids(Merge(archive_of(ministers, ministers))).sorted() == [(0, 2), (1, 3)]
  expect ids(Merge(archive_of(ministers, [families.man("Neil", born: "1762")]))) == [(1, 2)]
}

test "after the first match, the best five look-alikes bring the rivals that a Strong one needs" {
  men = ["John", "John", "Neil", "Hugh", "Angus", "Peter", "Donald"].map(given => Record {
    ..families.man(given, born: "3 MAY 1816"),
    birthplace: "Uig",
    died: "1890",
  })

  var work = Merge(archive_of(men, men))
  is_begun = each(false, true)
  if is_begun { work.accept(Pair { first: 6, second: 13 }, Map()) }

  // Of the last three, only (0, 8) is a rival of the first. (1, 8) is just a rival of its rival.
  found: List<(Id, Id)> = [(0, 7), (1, 7), (2, 9), (3, 10), (4, 11), (5, 12), (1, 8), (0, 8)]
  alike = found.map(((first, second)) => Pair { first, second })
  offered = propose(work, profiles.profiles_of(work.archive()), alike)
  expect offered.all(it => it.strength == :strong)
  expect offered.map(it => it.pair) == alike[..5] + if is_begun { alike[7..] } else { [] }
}

const may_1820 = "3 MAY 1820"

// Each Donald has these sons, and the members have joined him.
fn with_sons(anns: [(Str, Str)], neils: [(Str, Str)]) -> Merge {
  trees = [anns, neils].map(
    sons => [families.man("Donald", born: "12 MAR 1790")]
      + sons.map(((given, born)) => families.man(given, born: born, father: 0))
  )
  var work = Merge(archive_of(trees[0], trees[1]))
  work.accept(Pair { first: 0, second: trees[0].size }, Map()) catch _ {
    panic("nothing's against it")
  }

  work
}

test "a son who's known by his second name is a likely match, and keeps both names" {
  (anns, neils, kept) = each(
    ("John Angus", "Angus", "John Angus"),
    ("John Angus", "Aonghas", "John Angus"),
    ("John Angus", "Angus John", "John Angus"),
    ("Angus", "John Angus", "John Angus"),
    ("Aonghas", "John Angus", "John Angus"),
    ("Angus John", "John Angus", "Angus John"),
  )
  var work = with_sons([(anns, may_1820)], [(neils, may_1820)])
  expect proposed(work).map(it => (it.pair.first, it.pair.second, it.strength)) == [(1, 3, :likely)]
  work.accept(Pair { first: 1, second: 3 }, Map())
  expect joined.people(work).size == 2 and details.kept_text(work, 1, :given) == kept
  expect open_conflicts(work, profiles.profiles_of(work.archive())).is_empty()
}

test "a second name isn't enough if it's second in both, an initial, or a generation away" {
  (anns, neils, born) = each(
    ("John Angus", "Donald Angus", may_1820),
    ("John Angus", "Angus", "3 MAY 1840"),
    ("John A.", "Angus", may_1820),
    ("John A.", "A.", may_1820),
    ("John W.M.", "William", may_1820),
    ("John Angus", "A.", may_1820),
  )
  expect ids(with_sons([(anns, may_1820)], [(neils, born)])).is_empty()
}

test "of two brothers, the one who has the name first is proposed first" {
  var work = with_sons([("John Angus", ""), ("Angus", "")], [("Angus", "")])
  expect ids(work) == [(2, 4), (1, 4)]
  work.accept(Pair { first: 2, second: 4 }, Map())
  expect ids(work).is_empty() and joined.people(work).size == 3
}

table Forename | english: Str | gaelic: Str | respelled: Str {
  john         | "John"       | "Iain"      | "JOHN"
  angus        | "Angus"      | "Aonghas"   | "Anguss"
  donald       | "Donald"     | "Dòmhnall"  | "Donnald"
  neil         | "Neil"       | "Niall"     | "Neill"
}

type Spelling = english | gaelic | respelled
type LaterNames = List<(Forename, Spelling?)> where it.size <= 3

// A later name that has no spelling is written as an initial.
data GivenNames { has_title: Bool, first: (Forename, Spelling), later: LaterNames }

fn spelled(name: Forename, spelling: Spelling?) -> Text {
  match spelling else return "{name.english[..1]}." {
    :english => name.english
    :gaelic => name.gaelic
    :respelled => name.respelled
  }
}

fn GivenNames.text(self) -> Text {
  words = [spelled(@first.0, @first.1)] + @later.map(it => spelled(it.0, it.1))
  (if @has_title { "Rev. " } else { "" }) + words.join(" ")
}

fn GivenNames.has_later(self, name: Forename) -> Bool {
  @later.any(it => it.0 == name and it.1 is not none)
}

test "two sons born on one day are proposed just if either's first name is among the other's" (
  anns: GivenNames,
  neils: GivenNames,
) {
  work = with_sons([(anns.text(), may_1820)], [(neils.text(), may_1820)])
  expected: List<Strength> = if anns.first.0 == neils.first.0 {
    [:strong]
  } else if anns.has_later(neils.first.0) or neils.has_later(anns.first.0) {
    [:likely]
  } else {
    []
  }

  expect proposed(work).map(it => it.strength) == expected
}

test "a father or a wife who's known by a second name is proposed too, and isn't a conflict" {
  trees = [("John Angus", "Ann"), ("Angus", "Mary Ann")].map(((father, wife)) => [
    Record { ..families.man("Donald", father: 1), spouses: [2] },
    families.man(father),
    Record { ..families.woman(wife), spouses: [0] },
  ])
  var work = Merge(archive_of(trees[0], trees[1]))
  work.accept(Pair { first: 0, second: 3 }, Map())
  expect ids(work).sorted() == [(1, 4), (2, 5)] and work.accepted().size == 1
  expect open_conflicts(work, profiles.profiles_of(work.archive())).is_empty()
}

test "a son isn't proposed for a daughter who has his name second" {
  trees = [families.man("Christian", father: 0), families.woman("Mary Christian", father: 0)].map(
    child => [families.man("Donald"), child]
  )
  var work = Merge(archive_of(trees[0], trees[1]))
  work.accept(Pair { first: 0, second: 2 }, Map())
  expect ids(work).is_empty()
}

// The ways in which a file can say when a boy was born.
type Telling =
  | plain
  | second_birth
  | after_a_disproven_one
  | baptism
  | second_baptism
  | before_baptism
  | after_last_year
  | unreadable

fn told(telling: Telling, year: Int) -> Text {
  day = "2 DATE 4 MAY {year}\n"
  match telling {
    :plain => "1 BIRT\n{day}"
    :second_birth => "1 BIRT\n2 PLAC Kilmuir\n1 BIRT\n{day}"
    :after_a_disproven_one => "1 BIRT\n2 DATE 1816\n2 _PROOF disproven\n1 BIRT\n{day}"
    :baptism => "1 CHR\n{day}"
    :second_baptism => "1 CHR\n2 PLAC Kilmuir\n1 BAPM\n{day}"
    :before_baptism => "1 BIRT\n2 DATE BEF 4 MAY {year}\n1 CHR\n{day}"
    :after_last_year => "1 BIRT\n2 DATE AFT {year - 1}\n1 CHR\n{day}"
    :unreadable => "1 BIRT\n2 DATE 04/05/{year}\n"
  }
}

test "however the files date two Johns, those born far apart are never a Strong match" {
  (anns, neils) = (Telling.all[each(0..Telling.all.size)], Telling.all[each(0..Telling.all.size)])
  gap = each(0, 19, -19)
  trees = [told(anns, 1833), told(neils, 1833 + gap)].map(birth => {
    john = "0 @J@ INDI\n1 NAME John /MacLeod/\n{birth}1 DEAT\n2 DATE 1 MAY 1890\n"
    read_tree("0 @D@ INDI\n{john}0 @F@ FAM\n1 HUSB @D@\n1 CHIL @J@", "").tree
  })

  var work = Merge(families.archive_of_trees(trees[0], trees[1]))
  work.accept(Pair { first: 0, second: 2 }, Map())
  expected: List<Strength> = if anns == :unreadable or neils == :unreadable {
    [:likely]
  } else if gap == 0 {
    [:strong]
  } else {
    []
  }

  expect proposed(work).map(it => it.strength) == expected
}
