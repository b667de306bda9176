import ../examples { Example }
import ../rules/families { archive_of, man }
import ../rules/record { Record }

const millers = Pair { first: 4, second: 20 }

fn weigh(work: Merge, first: Id, second: Id) -> Assessment {
  assess(work, profiles.profiles_of(work.archive()), Pair { first, second })
}

fn lines(found: Assessment) -> List<Text> { found.clues.map(it => "{it.weight} {it.text}") }

test "names, dates and relatives all count" {
  found = weigh(Merge(Example.macleods.archive()), millers.first, millers.second)
  expect lines(found) == [
    "2 Dòmhnall is a form of Donald",
    "1 McLeod is a spelling of MacLeod",
    "3 The dates of birth fit",
    "1 The dates of death are close",
    "1 The birthplaces fit",
    "1 The occupations fit",
    "1 A similar father: John MacLeod",
    "1 A similar mother: Catherine MacDonald",
    "2 Similar spouses: Mary, Janet",
    "3 Similar children: John, Alexander, Donald, Catherine",
  ]
  expect found.score == 16 and found.strength == :strong
}

test "a confirmed husband strengthens the case for a wife with no dates" {
  var work = Merge(Example.macleods.archive())
  expect weigh(work, 7, 22).strength == :doubtful
  work.accept(millers, Map())
  expect weigh(work, 7, 22).strength == :likely
}

test "a dead infant is doubtful, and the brother who got his name is strong" {
  var work = Merge(Example.macleods.archive())
  work.accept(millers, Map())
  expect weigh(work, 9, 24).strength == :doubtful and weigh(work, 10, 24).strength == :strong
  expect lines(weigh(work, 11, 25))
    .has("-2 Different mothers: Mary MacKinnon (1793–1821) and Jessie Mathieson (b. c.1800)")
  expect weigh(work, 0, 26).strength == :generations_apart
}

test "a boy who died can't be a man who had children" {
  infant = Record { ..man("John", born: "1815"), died: "1816" }
  work = Merge(
    archive_of([infant], [man("John", born: "ABT 1816"), man("Neil", born: "1840", father: 0)])
  )
  expect lines(weigh(work, 0, 1)).has("-6 One was dead (1816) before the other's child was born")
}

test "a later name is named in the evidence, and weighs less than a first name" {
  (anns, neils, line) = each(
    ("John Angus", "Angus", "1 Both are called Angus, but only one as a first name"),
    (
      "Aonghas",
      "Rev. John Angus",
      "1 Both are called Aonghas or Angus, but only one as a first name",
    ),
    ("J. Angus", "Angus", "1 Both are called Angus, but only one as a first name"),
    ("John Angus", "Iain John", "2 Iain John is a form of John Angus"),
  )
  work = Merge(archive_of([man(anns)], [man(neils)]))
  expect lines(weigh(work, 0, 1)) == [line, "1 The same surname"]
}

test "a second name doesn't make two similar sons count as one" {
  anns = [man("Donald"), man("John Angus", father: 0), man("Angus", father: 0)]
  neils = [man("Donald"), man("Angus", father: 0), man("John", father: 0)]
  expect lines(weigh(Merge(archive_of(anns, neils)), 0, 3))
    .has("2 Similar children: John Angus, Angus")
}

// What the evidence says of two Johns, apart from their names.
fn beyond_names(anns: Record, neils: Record) -> List<Text> {
  lines(weigh(Merge(archive_of([anns], [neils])), 0, 1))[2..]
}

test "someone with no readable date of death died in the month up to their burial" {
  buried = Record { ..man("John"), died: each("", "of fever"), buried: "5 MAY 1861" }
  (died, line) = each(
    ("5 MAY 1861", "2 The dates of death fit"),
    ("5 APR 1861", "2 The dates of death fit"),
    ("4 APR 1861", "1 The dates of death are close"),
    ("6 MAY 1861", "1 The dates of death are close"),
    ("1870", "-4 The deaths are at least 8 years apart"),
  )
  expect beyond_names(buried, Record { ..man("John"), died }) == [line]
  expect beyond_names(buried, buried) == ["2 The dates of death fit"]
  expect beyond_names(buried, man("John", born: "1862"))
    == ["-6 One was dead (buried 5 May 1861) before the other was born"]
}

test "a date of death outranks a burial, and the places of a baptism and a burial say nothing" {
  anns = Record { ..man("John"), died: "3 MAY 1861", baptism_place: "Uig", burial_place: "Uig" }
  place = each("Uig", "Oban")
  neils = Record { ..anns, buried: "1890", baptism_place: place, burial_place: place }
  expect beyond_names(anns, neils) == ["4 The very same day of death"]
}
