import ../examples { Example }
import ../rules/archive { Pair }
import ../rules/families { archive_of, man, pair_from, tree_from }
import ../rules/histories { History }
import ../rules/merge { Choices, Topic }
import ../rules/record { Couple, Marriage, Record }
import ./reader { read_tree }

test "each version of a detail cites its researcher" {
  var work = Merge(Example.macleods.archive())
  (millers, sons) = (Pair { first: 4, second: 20 }, Pair { first: 11, second: 25 })
  work.accept(millers, Map())
  work.accept(sons, Map())
  work.settle(millers, :fact(:died), :second)
  file = write_tree(work)
  death = """
    1 DEAT
    2 DATE 1863
    2 PLAC Kilmuir, Skye
    2 SOUR @S2@
    3 PAGE Died: 1863
    2 SOUR @S1@
    3 PAGE Died (set aside): 2 FEB 1861
    """
  expect file.contains(death) and file.contains("0 @S2@ SOUR\n1 TITL Research of Calum\n")
  expect file.contains("1 SOUR @S2@\n2 PAGE Mother (in question): Jessie Mathieson (b. c.1800)\n")
  father = "2 PAGE Father: Donald MacLeod (1790–1863)\n"
  expect file.contains("1 SOUR @S1@\n{father}1 SOUR @S2@\n{father}")
  expect read_tree(file, "").tree.records[11].mother is none
}

test "a long note is folded, and can't pass for lines of the file" {
  note = "{"ò ".repeat(300)}\n\n0 @X@ INDI"
  file = write_tree(Merge(archive_of([Record { ..man("John"), notes: [note] }], [])))
  expect file.lines().all(it => it.size <= 255)
  [john] = read_tree(file, "").tree.records else panic("there's one person")
  expect john.notes.has("Morag: {note}")
}

test "no text of a researcher's can pass for lines of the file" (pieces: [(Text, u8)]) {
  breaks = ["", " ", "\n", "\r", "\r\n", "\n0 @X@ INDI", "\r0 @X@ INDI"]
  text = pieces.map(((words, pick)) => words + breaks[Int(pick) % breaks.size]).join("")
  [entry] = entries.parse(entries.format([line("NOTE", text)])).parts else panic("one was written")
  expect entry == line("NOTE", text.replace("\r\n", "\n").replace("\r", "\n"))
}

test "with nobody joined, every record reads back as it was" {
  both = Example.macleods.archive()
  again = read_tree(write_tree(Merge(both)), "").tree.records
  expect again.map(it => Record { ..it, notes: [] })
    == both.records.map(it => Record { ..it, notes: [] })
}

// The reader refuses a loop and warns of a second mother, so it checks the file for both.
test "any joined tree reads back with the same parents" (
  first: [(u8, u8)],
  second: [(u8, u8)],
  tries: [(u8, u8, Side)],
) {
  var work = Merge(archive_of(tree_from(first), tree_from(second)))
  for (a, b, side) in tries {
    choices = Map.of([side], it => (Topic.parent(:mother), it))
    work.accept(pair_from(work.archive(), a, b), choices) catch _ { continue }
  }

  (ids, reading) = (joined.people(work), read_tree(write_tree(work), ""))
  expect reading.warnings.is_empty() and reading.tree.records.size == ids.size
  for at, person in reading.tree.records {
    for role in Role.all {
      expect person.parent(role).map(it => ids[it]) == joined.parent(work, ids[at], role)?.person
    }
  }
}

// Each of a person's records, with its researcher.
fn sources(work: Merge, id: Id) -> List<(Text, Record)> {
  ids = [some(id), work.matching.matches[id]].filter_map(it => it)
  ids.map(
    it => (Text(if it < work.archive().first_size { "Morag" } else { "Calum" }), work.record(it))
  )
}

// What the file should say of a person, going only by what each researcher wrote.
fn owed(work: Merge, id: Id) -> List<Text> {
  var lines = Set<Text>()
  for (who, own) in sources(work, id) {
    facts = [
      ("NAME", "Given name", own.given),
      ("NAME", "Surname", own.surname),
      ("BIRT", "Born", own.born),
      ("BIRT", "Birthplace", own.birthplace),
      ("CHR", "Baptized", own.baptized),
      ("CHR", "Place of baptism", own.baptism_place),
      ("DEAT", "Died", own.died),
      ("DEAT", "Place of death", own.deathplace),
      ("BURI", "Buried", own.buried),
      ("BURI", "Place of burial", own.burial_place),
      ("OCCU", "Occupation", own.occupation),
    ]
    for (tag, label, text) in facts {
      if not text.is_empty() { lines.add("{who}, {tag}, {label}: {text}") }
    }

    if own.sex == :male { lines.add("{who}, INDI, Sex: Male") }
    if own.sex == :female { lines.add("{who}, INDI, Sex: Female") }
    for note in own.notes { lines.add("{who}, NOTE, {note}") }
    spouses = own.spouses.map(spouse => ("Spouse", some(spouse)))
    for (label, named) in spouses + [("Father", own.father), ("Mother", own.mother)] {
      relative = named else continue
      person = min(relative, work.matching.matches[relative] else relative)
      lines.add("{who}, INDI, {label}: {wording.name_and_years(work, person)}")
    }
  }

  lines.map(it => it).sorted()
}

// What the file does say, read as another program would: by the title of each source that's cited.
fn credited(file: Entry, person: Entry) -> List<Text> {
  var lines = List<Text>()
  for holder in [person] + person.parts {
    for citation in holder.parts.filter(it => it.tag == "SOUR") {
      title =
        file.parts.first_where(it => it.label == citation.value)?.value_of("TITL") else "nobody"
      (label, text) = citation.value_of("PAGE").cut(':')
      lines.push(
        "{title.trim_prefix("Research of ")}, {holder.tag}, {label.cut_text(" (").0}:{text else ""}"
      )
    }
  }

  for note in person.parts.filter(it => it.tag == "NOTE") {
    (authors, text) = note.value.cut_text(": ")
    for who in authors.split_text(" and ") { lines.push("{who}, NOTE, {text else ""}") }
  }

  lines
}

// Two relatives can have the same name and years, so this leaves out repeats.
test "the download credits every detail to those who recorded it, and nobody else" (
  history: History,
) {
  work = history.play()
  file = entries.parse(write_tree(work))
  written = file.parts.filter(it => it.tag == "INDI")
  ids = List
    .filled_by(work.matching.matches.size, id => id)
    .filter(id => (work.matching.matches[id] else id) >= id)
  expect written.map(it => it.label) == ids.map(id => "@I{id + 1}@")
  for at, id in ids {
    expect Set.of(credited(file, written[at])).map(it => it).sorted() == owed(work, id)
  }
}

test "the download reads back with the facts, parents and spouses that were kept" (
  history: History,
) {
  work = history.play()
  (ids, reading) = (joined.people(work), read_tree(write_tree(work), ""))
  expect reading.warnings.is_empty() and reading.tree.records.size == ids.size
  for at, person in reading.tree.records {
    id = ids[at]
    sexes = sources(work, id).map(it => it.1.sex)
    expect person.sex == (sexes.first_where(sex => sex != :unknown) else :unknown)
    for fact in Fact.all { expect person.fact(fact) == kept_text(work, id, fact) }
    for role in Role.all {
      expect person.parent(role).map(it => ids[it]) == joined.parent(work, id, role)?.person
    }

    // GEDCOM has no way to name two parents but as a couple.
    partners = reading.tree.records.filter_map(child => if child.father == at {
      child.mother
    } else if child.mother == at {
      child.father
    } else {
      none
    })

    expect Set.of(person.spouses.map(it => ids[it]))
      == Set.of(joined.spouses(work, id).map(link => link.person) + partners.map(it => ids[it]))
  }
}

// The labels of two people, in the same order whichever is the husband.
fn both_labels(a: Str, b: Str) -> Text { [a, b].sorted().join(" ") }

test "each marriage is downloaded once, in its couple's family, for just those who recorded it" (
  history: History,
) {
  work = history.play()
  var expected = List<Text>(), couples = Set<Text>()
  for couple, marriage in work.archive().marriages {
    who = if couple.one < work.archive().first_size { "@S1@" } else { "@S2@" }
    [one, other] = [couple.one, couple.other].map(
      id => "@I{min(id, work.matching.matches[id] else id) + 1}@"
    ) else panic("there are two")
    whose = both_labels(one, other)
    couples.add(whose)
    if marriage.date != "" { expected.push("{whose} {who} Married: {marriage.date}") }
    if marriage.place != "" {
      expected.push("{whose} {who} Place of marriage: {marriage.place}")
    }
  }

  var written = List<Text>(), events = List<Text>()
  for family in entries.parse(write_tree(work)).parts {
    whose = both_labels(family.value_of("HUSB"), family.value_of("WIFE"))
    for marriage in family.parts.filter(it => it.tag == "MARR") {
      events.push(whose)
      for citation in marriage.parts.filter(it => it.tag == "SOUR") {
        (label, text) = citation.value_of("PAGE").cut(':')
        written.push("{whose} {citation.value} {label.cut_text(" (").0}:{text else ""}")
      }
    }
  }

  expect written.sorted() == expected.sorted() and events.sorted() == couples.map(it => it).sorted()
}

test "the download reads back with the marriages that were kept" (history: History) {
  work = history.play()
  (ids, again) = (joined.people(work), read_tree(write_tree(work), "").tree)
  for at, id in ids {
    for other_at, other in ids {
      marriage = again.marriages.get(Couple.of(at, other_at)) else Marriage {}
      for fact in Fact.all {
        expect marriage.fact(fact)
          == (marriages.marriage_detail(work, id, other, fact)?.kept.text else "")
      }
    }
  }
}

test "undoing a match gives the very same download as before it" (
  history: History,
  a: u8,
  b: u8,
  choices: Choices,
) {
  var work = history.play()
  pair = pair_from(work.archive(), a, b)
  work.undo(pair)
  before = write_tree(work)
  work.accept(pair, choices) catch _ { return }
  expect write_tree(work) != before
  work.undo(pair)
  expect write_tree(work) == before
}

// Other programs go by either end of a link.
test "each person and each of their families point to each other" (history: History) {
  file = entries.parse(write_tree(history.play()))
  var from_people = List<Text>(), from_families = List<Text>()
  for entry in file.parts {
    for part in entry.parts {
      match part.tag {
        "FAMS" | "FAMC" => from_people.push("{entry.label} {part.tag} {part.value}")
        "HUSB" | "WIFE" => from_families.push("{part.value} FAMS {entry.label}")
        "CHIL" => from_families.push("{part.value} FAMC {entry.label}")
        else => {}
      }
    }
  }

  expect not from_people.is_empty() and from_people.sorted() == from_families.sorted()
}

test "the download says which of two mothers was set aside" {
  var work = Merge(Example.macleods.archive())
  sons = Pair { first: 11, second: 25 }
  (side, mary, jessie) = each((Side.first, "", " (set aside)"), (Side.second, " (set aside)", ""))
  work.accept(sons, Map.of([side], it => (Topic.parent(:mother), it)))
  [alexander] = entries.parse(write_tree(work)).parts.filter(it => it.label == "@I12@")
    else panic("he's listed once")
  pages = alexander.parts.map(it => it.value_of("PAGE")).filter(it => it.starts_with("Mother"))
  expect Set.of(pages) == Set.of([
    "Mother{mary}: Mary MacKinnon (1793–1821)",
    "Mother{jessie}: Jessie Mathieson (b. c.1800)",
  ])
}

test "a sex that only one researcher knew is credited to them" {
  var work = Merge(archive_of([Record { given: "Nicol" }], [man("Nicol")]))
  work.accept(Pair { first: 0, second: 1 }, Map())
  file = write_tree(work)
  expect file.contains("1 SEX M\n") and file.contains("1 SOUR @S2@\n2 PAGE Sex: Male\n")
  expect not file.contains("1 SOUR @S1@\n2 PAGE Sex")
}

test "a father from one tree and a mother from the other don't pass for a couple" {
  var work = Merge(
    archive_of(
      [man("Donald"), man("John", father: 0)],
      [families.woman("Mary"), man("John", mother: 0)],
    )
  )
  work.accept(Pair { first: 1, second: 3 }, Map())
  family = """
    0 @F1@ FAM
    1 HUSB @I1@
    1 WIFE @I3@
    1 CHIL @I2@
    1 NOTE Neither researcher records these two as a couple.
    """
  expect write_tree(work).contains(family)
}

test "each couple in the download was recorded by a researcher, or else says that it wasn't" (
  history: History,
) {
  work = history.play()
  for family in entries.parse(write_tree(work)).parts.filter(it => it.tag == "FAM") {
    partners = ["HUSB", "WIFE"].filter_map(
      tag => family.value_of(tag).replace("@", "").trim_prefix("I").to_int()
    )
    is_made_up = partners is [one, other]
      and not sources(work, one - 1)
        .any(it => it.1.spouses.any(spouse => person_of(work, spouse) == other - 1))
    expect family.value_of("NOTE").starts_with("Neither researcher") == is_made_up
  }
}

test "a long note isn't folded at a space" {
  note = "{"x".repeat(199)} piper"
  expect entries.format([line("NOTE", note)]) == "0 NOTE {"x".repeat(198)}\n1 CONC x piper\n"
}

test "any words come through a program that trims each line" (lengths: [u8]) {
  text = lengths.map(it => "{"ò".repeat(Int(it) % 9)}ab").join(" ").repeat(20)
  lines = entries.format([line("NOTE", text)]).lines()
  expect lines.all(it => it.size <= 255)
  expect lines.map(it => it.trim_prefix("0 NOTE").trim_prefix("1 CONC").trim()).join("") == text
}

table Piece | text: Str {
  at        | "@"
  word      | "ann"
  spaced    | "@ @"
  label     | "@S1@"
  new_line  | "@\n@"
  long_run  | "@@@@@@@@@@@@@@@@@@@@@@@@@@@@@@@@@@@@@@@@@@@@@@@@@@@@@@@@@@@@@@@@@@@@@@@@@@@@@@@@@"
}

// The lines that have a single at sign, other than in a label or a pointer.
fn lines_with_single_at(file: Str) -> List<Text> {
  file.lines().map(it => Text(it)).filter(it => {
    words = it.split(' ').list()
    is_pointer = words is [_, tag, value]
      and tag is "SUBM" | "SOUR" | "NOTE" | "FAMC" | "FAMS" | "HUSB" | "WIFE" | "CHIL"
      and file.contains("\n0 {value} ")
    not is_pointer and words[2..].join(" ").replace("@@", "").has('@')
  })
}

test "every at sign in any text is doubled on its own line, and reads back as it was" (
  first: Piece,
  rest: [Piece],
) {
  text = first.text + rest.map(it => it.text).join("")
  john = Record { ..man("John", born: text), birthplace: text, occupation: text, notes: [text] }
  tree = archive.Tree { researcher: text, records: [john], source_notes: [text] }
  file = write_tree(Merge(families.archive_of_trees(tree, archive.Tree {
    researcher: "Calum",
    records: [],
  })))

  expect lines_with_single_at(file) == [] and file.lines().all(it => it.size <= 255)

  again = read_tree(file, "").tree
  expect Record { ..again.records[0], notes: john.notes } == john
  expect again.records[0].notes.has("{text}: {text}") and again.researcher == "{text} and Calum"
}

test "a date's calendar isn't text, and keeps its single at signs" {
  (born, written) = each(
    ("@#DJULIAN@ 12 MAR 1730", "@#DJULIAN@ 12 MAR 1730"),
    ("ABT @#DFRENCH R@ 12", "ABT @#DFRENCH R@ 12"),
    ("BET @#DJULIAN@ 1730 AND @#DJULIAN@ 1731", "BET @#DJULIAN@ 1730 AND @#DJULIAN@ 1731"),
    ("INT @#DJULIAN@ 1730 (ann@example.org)", "INT @#DJULIAN@ 1730 (ann@@example.org)"),
  )
  file = write_tree(Merge(archive_of([man("John", born: born)], [])))
  expect file.contains("\n2 DATE {written}\n") and read_tree(file, "").tree.records[0].born == born
}
