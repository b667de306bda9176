import ../examples { Example }
import ../rules/families { archive_of, archive_of_trees, man, with_marriages, woman }
import ../rules/record { Marriage, Record }

const millers = Pair { first: 4, second: 20 }

fn weigh(work: Merge, first: Id, second: Id) -> Assessment {
  assess(work, profiles.profiles_of(work.archive()), Pair { first, second })
}

fn lines(found: Assessment) -> List<Text> { found.clues.map(it => "{it.weight} {it.text}") }

test "names, dates and relatives all count" {
  found = weigh(Merge(Example.macleods.archive()), millers.first, millers.second)
  expect lines(found) == [
    "2 Dòmhnall is a form of Donald",
    "1 McLeod is a spelling of MacLeod",
    "3 The dates of birth fit",
    "1 The dates of death are close",
    "1 The birthplaces fit",
    "1 The occupations fit",
    "1 A similar father: John MacLeod",
    "1 A similar mother: Catherine MacDonald",
    "2 Similar spouses: Mary, Janet",
    "1 The dates of marriage are close",
    "3 Similar children: John, Alexander, Donald, Catherine",
  ]
  expect found.score == 17 and found.strength == :strong
}

test "a confirmed husband strengthens the case for a wife with no dates" {
  var work = Merge(Example.macleods.archive())
  expect weigh(work, 7, 22).strength == :doubtful
  work.accept(millers, Map())
  expect weigh(work, 7, 22).strength == :likely
}

test "a dead infant is doubtful, and the brother who got his name is strong" {
  var work = Merge(Example.macleods.archive())
  work.accept(millers, Map())
  expect weigh(work, 9, 24).strength == :doubtful and weigh(work, 10, 24).strength == :strong
  expect lines(weigh(work, 11, 25))
    .has("-2 Different mothers: Mary MacKinnon (1793–1821) and Jessie Mathieson (b. c.1800)")
  expect weigh(work, 0, 26).strength == :generations_apart
}

test "a boy who died can't be a man who had children" {
  infant = Record { ..man("John", born: "1815"), died: "1816" }
  work = Merge(
    archive_of([infant], [man("John", born: "ABT 1816"), man("Neil", born: "1840", father: 0)])
  )
  expect lines(weigh(work, 0, 1)).has("-6 One was dead (1816) before the other's child was born")
}

test "a later name is named in the evidence, and weighs less than a first name" {
  (anns, neils, line) = each(
    ("John Angus", "Angus", "1 Both are called Angus, but only one as a first name"),
    (
      "Aonghas",
      "Rev. John Angus",
      "1 Both are called Aonghas or Angus, but only one as a first name",
    ),
    ("J. Angus", "Angus", "1 Both are called Angus, but only one as a first name"),
    ("John Angus", "Iain John", "2 Iain John is a form of John Angus"),
  )
  work = Merge(archive_of([man(anns)], [man(neils)]))
  expect lines(weigh(work, 0, 1)) == [line, "1 The same surname"]
}

test "a second name doesn't make two similar sons count as one" {
  anns = [man("Donald"), man("John Angus", father: 0), man("Angus", father: 0)]
  neils = [man("Donald"), man("Angus", father: 0), man("John", father: 0)]
  expect lines(weigh(Merge(archive_of(anns, neils)), 0, 3))
    .has("2 Similar children: John Angus, Angus")
}

// What the evidence says of two Johns, apart from their names.
fn beyond_names(anns: Record, neils: Record) -> List<Text> {
  lines(weigh(Merge(archive_of([anns], [neils])), 0, 1))[2..]
}

test "someone with no readable date of death died in the month up to their burial" {
  buried = Record { ..man("John"), died: each("", "of fever"), buried: "5 MAY 1861" }
  (died, line) = each(
    ("5 MAY 1861", "2 The dates of death fit"),
    ("5 APR 1861", "2 The dates of death fit"),
    ("4 APR 1861", "1 The dates of death are close"),
    ("6 MAY 1861", "1 The dates of death are close"),
    ("1870", "-4 The deaths are at least 8 years apart"),
  )
  expect beyond_names(buried, Record { ..man("John"), died }) == [line]
  expect beyond_names(buried, buried) == ["2 The dates of death fit"]
  expect beyond_names(buried, man("John", born: "1862"))
    == ["-6 One was dead (buried 5 May 1861) before the other was born"]
}

test "a date of death outranks a burial, and the places of a baptism and a burial say nothing" {
  anns = Record { ..man("John"), died: "3 MAY 1861", baptism_place: "Uig", burial_place: "Uig" }
  place = each("Uig", "Oban")
  neils = Record { ..anns, buried: "1890", baptism_place: place, burial_place: place }
  expect beyond_names(anns, neils) == ["4 The very same day of death"]
}

// In each tree, Donald is the first record, and has these wives with these dates of marriage.
fn with_wives(anns: [(Str, Str)], neils: [(Str, Str)]) -> Merge {
  trees = [anns, neils].map(
    wives => with_marriages(
      "",
      [man("Donald", born: "12 MAR 1790")] + wives.map(it => woman(it.0)),
      List.filled_by(wives.size, at => (0, at + 1, Marriage { date: wives[at].1, place: "Uig" })),
    )
  )
  Merge(archive_of_trees(trees[0], trees[1]))
}

fn on_marriage(found: Assessment) -> List<Text> {
  lines(found).filter(it => it.contains("marriage"))
}

test "a marriage to a joined or similar spouse counts in favor as a death does" {
  (date, line) = each(
    ("3 FEB 1814", "4 The very same day of marriage"),
    ("1814", "2 The dates of marriage fit"),
    ("ABT 1816", "2 The dates of marriage fit"),
    ("2 FEB 1818", "1 The dates of marriage are close"),
    ("BEF 1820", ""),
    ("Martinmas", ""),
    ("", ""),
  )
  var work = with_wives([("Mary", "3 FEB 1814")], [("Màiri", date)])
  if each(true, false) { work.accept(Pair { first: 1, second: 3 }, Map()) }
  expect on_marriage(weigh(work, 0, 2)).join(", ") == line
}

test "a marriage says nothing if the spouses are different, or were rejected" {
  wife = each("Flora", "Mary")
  var work = with_wives([("Mary", "1814")], [(wife, "1814")])
  if wife == "Mary" { work.reject(Pair { first: 1, second: 3 }) }
  expect on_marriage(weigh(work, 0, 2)) == []
}

test "marriages over three whole years apart object only once the spouses are joined" {
  var work = with_wives([("Mary", "3 FEB 1814")], [("Mary", "3 FEB 1818")])
  expect on_marriage(weigh(work, 0, 2)) == []
  work.accept(Pair { first: 1, second: 3 }, Map())
  expect on_marriage(weigh(work, 0, 2)) == ["-2 The marriages are at least 4 years apart"]
  expect weigh(work, 0, 2).strength == :likely
}

test "only the best marriage counts in favor, and it can't outweigh one that's far apart" {
  var work = with_wives(
    [("Ann", "1812"), ("Mary", "3 FEB 1814"), ("Flora", "1830")],
    [("Ann", "1812"), ("Mary", "3 FEB 1814"), ("Flora", "1840")],
  )
  expect on_marriage(weigh(work, 0, 4)) == ["4 The very same day of marriage"]
  expect weigh(work, 0, 4).strength == :strong
  work.accept(Pair { first: 3, second: 7 }, Map())
  found = weigh(work, 0, 4)
  expect on_marriage(found)
    == ["4 The very same day of marriage", "-2 The marriages are at least 9 years apart"]
  expect found.score >= strong_score and found.strength == :likely
}

test "someone who was dead before the other's marriage can't be them, by even a day" {
  (died, is_too_early) = each(("2 FEB 1843", true), ("3 FEB 1843", false), ("1843", false))
  dead = with_marriages("", [Record { ..man("John"), died }], [])
  wed = with_marriages("", [man("John"), woman("Kate")], [(0, 1, Marriage { date: "3 FEB 1843" })])
  expected: List<Text> = if is_too_early {
    ["-6 One was dead (2 February 1843) before the other's marriage"]
  } else {
    []
  }

  expect on_marriage(weigh(Merge(archive_of_trees(dead, wed)), 0, 1)) == expected
  expect on_marriage(weigh(Merge(archive_of_trees(wed, dead)), 0, 2)) == expected
}

// Two sons of one Donald, who's been joined. They agree in enough else to be a Strong match.
fn weigh_sons(anns: Record, neils: Record) -> Assessment {
  trees = [anns, neils].map(son => [
    man("Donald"),
    Record { ..son, died: "1 MAY 1890", birthplace: "Uig", father: 0 },
  ])
  var work = Merge(archive_of(trees[0], trees[1]))
  work.accept(Pair { first: 0, second: 2 }, Map()) catch _ { panic("nothing's against it") }
  weigh(work, 1, 3)
}

type StandIn = living | private | unknown | nn
type Brackets = bare | square | round | angle

// Each bit of `capitals` is for one letter.
data Hidden { word: StandIn, capitals: u8, brackets: Brackets }

fn Hidden.text(self) -> Text {
  var word = ""
  for at in 0..@word.name.size {
    letter = @word.name[at..at + 1]
    word += if (@capitals >> at) & 1 == 1 { letter.upper_ascii() } else { letter }
  }

  match @brackets {
    :bare => word
    :square => "[{word}]"
    :round => "({word})"
    :angle => "<{word}>"
  }
}

test "a stand-in weighs what a blank does, and without a given name no match is Strong" (
  hidden: Hidden,
  other: Hidden?,
) {
  named = man("Angus", born: "3 MAY 1816")
  expect weigh_sons(named, named).strength == :strong

  (is_given, is_anns) = (each(true, false), each(true, false))
  [with_stand_in, with_blank] = [hidden.text(), ""].map(text => {
    (one, another) = if is_given {
      (Record { ..named, given: text }, Record { ..named, given: other?.text() else "Angus" })
    } else {
      (Record { ..named, surname: text }, Record { ..named, surname: other?.text() else "Ross" })
    }

    if is_anns { weigh_sons(one, another) } else { weigh_sons(another, one) }
  }) else panic("there are two")

  expect with_stand_in == with_blank
  expect with_blank.strength == if is_given { Strength.likely } else { :strong }
}

test "a bare title isn't a given name, though an initial is" {
  (given, strength) = each(("Mr", Strength.likely), ("?", Strength.likely), ("A.", Strength.strong))
  expect weigh_sons(man(given, born: "1816"), man("Angus", born: "1816")).strength == strength
}

test "one date of birth that can't be read is enough, even with a baptism to go by" {
  readable = Record { ..man("John", born: "1816"), baptized: "4 MAY 1816" }
  unread = Record { ..readable, born: "Whitsun" }
  found = if each(true, false) {
    weigh_sons(unread, readable)
  } else {
    weigh_sons(readable, unread)
  }

  expect lines(found)[2..4] == ["3 The dates of birth fit", "0 One date of birth can't be read"]
  expect found.score >= strong_score and found.strength == :likely
}
