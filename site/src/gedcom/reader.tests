import ../helpers/files { disproven, family, person, three_people }

test "a person's facts are read, and the rest becomes notes" {
  file = """
    0 HEAD
    0 @U@ SUBM
    1 NAME Morag
    0 @I1@ INDI
    1 NAME Donald /MacLeod/ Og
    1 NAME Dòmhnall /MacLeòid/
    1 SEX M
    1 BIRT
    2 DATE ABT 1790
    2 PLAC Kilmuir
    2 SOUR @S1@
    3 PAGE folio 12
    1 BURI
    2 DATE 3 MAY 1861
    1 NOTE A pi
    2 CONC per
    2 CONT and a bard
    0 @S1@ SOUR
    1 TITL Parish register
    """
  tree = read_tree(file.replace("\n", each("\n", "\r\n", "\r")), "nobody").tree
  notes: List<Text> = [
    "Name: Dòmhnall MacLeòid",
    "Source: Parish register, folio 12 (birth)",
    "A piper\nand a bard",
  ]
  expect tree.researcher == "Morag"
  expect tree.records == [
    Record {
      given: "Donald Og",
      surname: "MacLeod",
      sex: :male,
      born: "ABT 1790",
      birthplace: "Kilmuir",
      buried: "3 MAY 1861",
      notes,
    },
  ]
}

test "a family links its members, and implies the parents' sexes" {
  reading = read_tree(three_people + family("F", "D", "M", ["J"]) + "1 MARR\n2 DATE 1814", "Calum")
  [donald, mary, janet] = reading.tree.records else panic("three people were listed")
  expect janet.father == 0 and janet.mother == 1 and donald.spouses == [1] and mary.spouses == [0]
  expect mary.sex == :female and mary.notes == []
  expect reading.tree.marriages.into_list() == [(Couple.of(0, 1), Marriage { date: "1814" })]
  expect reading.tree.researcher == "Calum" and reading.warnings.is_empty()
}

test "a file can't give someone two birth mothers" {
  file = three_people
    + person("A", "Sandy")
    + family("F", "D", "M", ["A"])
    + family("G", "D", "J", ["A"])
  reading = read_tree(file, "")
  expect reading.tree.records[3].mother == 1
  expect reading.warnings == [
    "Janet is listed as birth mother of Sandy, but Mary is listed first. That link is kept only as a note.",
  ]
}

test "a man who's listed as a wife isn't made a mother" {
  reading = read_tree(
    person("N", "Neil", rest: "1 SEX M") + three_people + family("F", "X", "N", ["J"]),
    "",
  )
  expect reading.tree.records[3].mother is none and reading.warnings.size == 1
}

test "a record with no label isn't taken for a parent or a note that's missing" {
  strays = "0 INDI\n1 NAME Stray\n0 NOTE Stray\n"
  file = strays + three_people + "1 NOTE\n0 @F@ FAM\n1 WIFE @M@\n1 CHIL @J@"
  expect read_tree(file, "").tree.records[3] == Record { given: "Janet", mother: 2 }
}

test "a name can have a slash of its own" {
  (written, given, surname) = each(
    ("John/Iain /MacLeod/", "John/Iain", "MacLeod"),
    ("John /MacLeod/McLeod/ Og", "John Og", "MacLeod/McLeod"),
    ("John/Iain //", "John/Iain", ""),
    ("John/MacLeod/", "John", "MacLeod"),
    ("John/MacLeod /", "John", "MacLeod"),
    ("/MacLeod", "", "MacLeod"),
  )
  expect read_tree(person("J", written), "").tree.records == [Record { given, surname }]
}

test "a file with a loop, or with nobody in it, is refused" {
  expect read_tree(three_people + family("F", "D", "M", ["D"]), "") fails Problem.own_ancestor(
    "Donald"
  )
  expect read_tree("name,born\nDonald,1790", "") fails Problem.nobody
}

const lines: List<Text> = [
  "0 @A@ INDI", "0 @B@ INDI", "0 @F@ FAM", "1 SEX F", "1 SEX M", "1 HUSB @A@", "1 WIFE @A@",
  "1 WIFE @B@", "1 CHIL @B@", "1 CHIL @D@", "1 NAME /", "3 CONC x", "0 CONT", "1 @", "-1 X",
  "1 MARR\n2 DATE 1814", "1 FAMS @F@",
]

test "whatever is read can be put in an archive" (picks: [u8]) {
  jumble = picks.map(pick => lines[Int(pick) % lines.size]).join("\n")
  reading = read_tree(three_people + jumble, "") catch _ { return }
  expect archive.Archive.of(reading.tree, reading.tree) is not none
}

test "the researcher is the submitter whom the header names" {
  submitters = "0 @A@ SUBM\n1 NAME A cousin\n0 @B@ SUBM\n1 NAME Morag\n"
  expect read_tree("0 HEAD\n1 SUBM @B@\n" + submitters + three_people, "").tree.researcher
    == "Morag"
}

test "a sex is read however it's spelled" {
  (written, sex) =
    each(("f", record.Sex.female), ("Male", record.Sex.male), ("U", record.Sex.unknown))
  expect read_tree(person("D", "Nicol", rest: "1 SEX {written}"), "").tree.records[0].sex == sex
}

type Listing = absent | in_family | in_own_record | at_both_ends | twice | disproven

// X is a label that the file has no record for.
test "any two children of a family stay connected, by a parent or else by a note" (
  children: [Listing],
) {
  heads = each("", "1 HUSB @X@\n", "1 HUSB @D@\n", "1 WIFE @M@\n")
  var own = "", joint = "0 @F@ FAM\n{heads}"
  for at, listing in children {
    own += person("C{at}", "Child{at} /Ross/")
    if listing is :in_own_record | :at_both_ends { own += "1 FAMC @F@\n" }
    if listing == :disproven { own += "1 FAMC @F@\n2 STAT disproven\n" }
    if listing is :in_family | :at_both_ends | :twice { joint += "1 CHIL @C{at}@\n" }
    if listing == :twice { joint += "1 CHIL @C{at}@\n" }
  }

  records = read_tree(own + three_people + joint, "").tree.records
  expect records.size == children.size + 3
  has_parent = heads.contains("@D@") or heads.contains("@M@")
  members =
    List.filled_by(children.size, at => at).filter(at => children[at] is not (:absent | :disproven))
  for at, child in records[..children.size] {
    expect (child.father is not none or child.mother is not none)
      == (has_parent and members.has(at))
    notes = child.notes.filter_map(
      note => note.strip_prefix("Brothers and sisters: ").map(it => Text(it))
    )
    named = notes.flat_map(note => note.split_text(", ").list().map(it => Text(it)))
    owed = members.filter(other => other != at and members.has(at) and not has_parent)
    expect notes.size <= 1 and named.sorted() == owed.map(other => "Child{other} Ross").sorted()
  }
}
