fn person(label: Str, name: Str, rest: Str = "") -> Text {
  "0 @{label}@ INDI\n1 NAME {name}\n{rest}\n"
}

fn family(label: Str, husband: Str, wife: Str, child: Str) -> Text {
  "0 @{label}@ FAM\n1 HUSB @{husband}@\n1 WIFE @{wife}@\n1 CHIL @{child}@\n"
}

const household = person("D", "Donald") + person("M", "Mary") + person("J", "Janet")

test "a person's facts are read, and the rest becomes notes" {
  file = """
    0 HEAD
    0 @U@ SUBM
    1 NAME Morag
    0 @I1@ INDI
    1 NAME Donald /MacLeod/ Og
    1 NAME Dòmhnall /MacLeòid/
    1 SEX M
    1 BIRT
    2 DATE ABT 1790
    2 PLAC Kilmuir
    2 SOUR @S1@
    3 PAGE folio 12
    1 BURI
    2 DATE 3 MAY 1861
    1 NOTE A pi
    2 CONC per
    2 CONT and a bard
    0 @S1@ SOUR
    1 TITL Parish register
    """
  tree = read_tree(file.replace("\n", each("\n", "\r\n", "\r")), "nobody").tree
  notes: List<Text> = [
    "Name: Dòmhnall MacLeòid",
    "Source: Parish register, folio 12 (birth)",
    "Burial: 3 May 1861",
    "A piper\nand a bard",
  ]
  expect tree.researcher == "Morag"
  expect tree.records == [
    Record {
      given: "Donald Og",
      surname: "MacLeod",
      sex: :male,
      born: "ABT 1790",
      birthplace: "Kilmuir",
      notes,
    },
  ]
}

test "a family links its members, and implies the parents' sexes" {
  reading = read_tree(household + family("F", "D", "M", "J") + "1 MARR\n2 DATE 1814", "Calum")
  [donald, mary, janet] = reading.tree.records else panic("three people were listed")
  expect janet.father == 0 and janet.mother == 1 and donald.spouses == [1] and mary.spouses == [0]
  expect mary.sex == :female and mary.notes == ["Married Donald: 1814"]
  expect reading.tree.researcher == "Calum" and reading.warnings.is_empty()
}

test "a file can't give someone two birth mothers" {
  file = household + person("A", "Sandy") + family("F", "D", "M", "A") + family("G", "D", "J", "A")
  reading = read_tree(file, "")
  expect reading.tree.records[3].mother == 1
  expect reading.warnings == [
    "Janet is listed as birth mother of Sandy, but Mary is listed first. That link is kept only as a note.",
  ]
}

test "a foster mother isn't a birth mother" {
  sandy = person("A", "Sandy", rest: "1 FAMC @F@\n2 PEDI foster")
  reading =
    read_tree(household + sandy + family("F", "X", "M", "A") + family("G", "D", "J", "A"), "")
  expect reading.tree.records[3].mother == 2 and reading.warnings.is_empty()
  expect reading.tree.records[3].notes == ["Brought up by Mary"]
}

test "a file with a loop, or with nobody in it, is refused" {
  expect read_tree(household + family("F", "D", "M", "D"), "") fails Problem.own_ancestor("Donald")
  expect read_tree("name,born\nDonald,1790", "") fails Problem.nobody
}

test "each usual encoding is read" {
  expect entries.decode([0xEF, 0xBB, 0xBF, 0xC3, 0xB2]) == "ò" and entries.decode([0xF2]) == "ò"
  expect entries.decode([0xFF, 0xFE, 0xF2, 0]) == "ò"
    and entries.decode([0xFE, 0xFF, 0, 0xF2]) == "ò"
}

const lines: List<Text> = [
  "0 @A@ INDI", "0 @B@ INDI", "0 @F@ FAM", "1 SEX F", "1 SEX M", "1 HUSB @A@", "1 WIFE @A@",
  "1 WIFE @B@", "1 CHIL @B@", "1 CHIL @D@", "1 NAME /", "3 CONC x", "0 CONT", "1 @", "-1 X",
]

test "whatever is read can be put in an archive" (picks: [u8]) {
  jumble = picks.map(pick => lines[Int(pick) % lines.size]).join("\n")
  reading = read_tree(household + jumble, "") catch _ { return }
  expect archive.Archive.of(reading.tree, reading.tree) is not none
}
