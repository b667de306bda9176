import ../helpers/files { disproven, family, person, three_people }
import ./encodings

test "a person's facts are read, and the rest becomes notes" {
  file = """
    0 HEAD
    0 @U@ SUBM
    1 NAME Morag
    0 @I1@ INDI
    1 NAME Donald /MacLeod/ Og
    1 NAME Dòmhnall /MacLeòid/
    1 SEX M
    1 BIRT
    2 DATE ABT 1790
    2 PLAC Kilmuir
    2 SOUR @S1@
    3 PAGE folio 12
    1 BURI
    2 DATE 3 MAY 1861
    1 NOTE A pi
    2 CONC per
    2 CONT and a bard
    0 @S1@ SOUR
    1 TITL Parish register
    """
  tree = read_tree(file.replace("\n", each("\n", "\r\n", "\r")), "nobody").tree
  notes: List<Text> = [
    "Name: Dòmhnall MacLeòid",
    "Source: Parish register, folio 12 (birth)",
    "A piper\nand a bard",
  ]
  expect tree.researcher == "Morag"
  expect tree.records == [
    Record {
      given: "Donald Og",
      surname: "MacLeod",
      sex: :male,
      born: "ABT 1790",
      birthplace: "Kilmuir",
      buried: "3 MAY 1861",
      notes,
    },
  ]
}

test "a family links its members, and implies the parents' sexes" {
  reading = read_tree(three_people + family("F", "D", "M", ["J"]) + "1 MARR\n2 DATE 1814", "Calum")
  [donald, mary, janet] = reading.tree.records else panic("three people were listed")
  expect janet.father == 0 and janet.mother == 1 and donald.spouses == [1] and mary.spouses == [0]
  expect mary.sex == :female and mary.notes == []
  expect reading.tree.marriages.into_list() == [(Couple.of(0, 1), Marriage { date: "1814" })]
  expect reading.tree.researcher == "Calum" and reading.warnings.is_empty()
}

test "a file can't give someone two birth mothers" {
  file = three_people
    + person("A", "Sandy")
    + family("F", "D", "M", ["A"])
    + family("G", "D", "J", ["A"])
  reading = read_tree(file, "")
  expect reading.tree.records[3].mother == 1
  expect reading.warnings == [
    "Janet is listed as birth mother of Sandy, but Mary is listed first. That link is kept only as a note.",
  ]
}

test "a foster mother isn't a birth mother" {
  sandy = person("A", "Sandy", rest: "1 FAMC @F@\n2 PEDI foster")
  reading = read_tree(
    three_people + sandy + family("F", "X", "M", ["A"]) + family("G", "D", "J", ["A"]),
    "",
  )
  expect reading.tree.records[3].mother == 2 and reading.warnings.is_empty()
  expect reading.tree.records[3].notes == ["Brought up by Mary"]
}

test "nor is an adoptive one, though her husband may be the birth father" {
  (who, father, mother) =
    each(("", none, none), ("3 ADOP WIFE", some(0), none), ("3 ADOP HUSB", none, some(1)))
  sandy = person("A", "Sandy", rest: "1 FAMC @F@\n1 ADOP\n2 FAMC @F@\n{who}")
  child = read_tree(three_people + sandy + family("F", "D", "M", ["A"]), "").tree.records[3]
  expect child.father == father and child.mother == mother
}

test "nor is a step-mother" {
  child = read_tree(
    three_people + family("F", "D", "M", ["J"]) + "2 _FREL Natural\n2 _MREL Step",
    "",
  ).tree.records[2]
  expect child.father == 0 and child.mother is none and child.notes == ["Brought up by Mary"]
}

test "nor is one who's been disproven" {
  sandy = person("A", "Sandy", rest: "1 FAMC @F@\n2 STAT disproven")
  reading = read_tree(
    three_people + sandy + family("F", "X", "M", ["A"]) + family("G", "D", "J", ["A"]),
    "",
  )
  expect reading.tree.records[3].mother == 2 and reading.warnings.is_empty()
  expect reading.tree.records[3].notes == ["Not the child of Mary, which was disproven"]
}

test "a biological mother is a birth mother" {
  file = three_people + family("F", "D", "M", ["J"]) + "2 _MREL Biological"
  expect read_tree(file, "").tree.records[2] == Record { given: "Janet", father: 0, mother: 1 }
}

test "a link is kept even if only the person's own record has it" {
  file = person("D", "Donald", rest: "1 SEX M\n1 FAMS @F@")
    + person("M", "Mary")
    + person("J", "Janet", rest: "1 FAMC @F@")
    + "0 @F@ FAM\n1 WIFE @M@"
  [donald, _, janet] = read_tree(file, "").tree.records else panic("three people were listed")
  expect janet.father == 0 and janet.mother == 1 and donald.spouses == [1]
}

test "even if that's a man whose sex is known only from an earlier family" {
  file = three_people + person("N", "Neil", rest: "1 FAMS @G@")
  (earlier, later) = (family("F", "N", "", ["D"]), family("G", "", "M", ["J"]))
  expect read_tree(file + earlier + later, "").tree.records[2].father == 3
  expect read_tree(file + later + earlier, "").tree.records[2].father is none
}

// What a file can say of a child's link to a family, in the child's record or in the family's.
table Marking      | in_child: Str       | in_family: Str       | is_birth: Bool {
  plain            | ""                  | ""                   | true
  birth            | "2 PEDI Birth"      | ""                   | true
  biological       | "2 PEDI biological" | ""                   | true
  natural          | ""                  | "2 _MREL Natural"    | true
  by_blood         | ""                  | "2 _MREL Biological" | true
  proven           | "2 STAT proven"     | ""                   | true
  disproven        | "2 STAT DISPROVEN"  | ""                   | false
  foster           | "2 PEDI foster"     | ""                   | false
  foster_in_family | ""                  | "2 PEDI foster"      | false
  step             | ""                  | "2 _MREL Step"       | false
}

type Ends = both | person | family

test "the mother is the first who bore the child, however that's written, and no other is lost" (
  links: [(Marking, Ends, Ends)],
) {
  var child = person("C", "Sandy"), others = ""
  for at, (marking, childs, mothers) in links {
    if childs != :family or not marking.in_child.is_empty() {
      child += "1 FAMC @F{at}@\n{marking.in_child}\n"
    }

    others += person("M{at}", "Woman{at}.", rest: "1 SEX F")
    if mothers != :family { others += "1 FAMS @F{at}@\n" }
    others += "0 @F{at}@ FAM\n"
    if mothers != :person { others += "1 WIFE @M{at}@\n" }
    if childs != :person or not marking.in_family.is_empty() {
      others += "1 CHIL @C@\n{marking.in_family}\n"
    }
  }

  sandy = read_tree(child + others, "").tree.records[0]
  bore = links.find_where(link => link.0.is_birth)
  expect sandy.father is none and sandy.mother == bore.map(at => at + 1)
  for at in 0..links.size {
    expect sandy.notes.count(note => note.cut_text(", but").0.contains("Woman{at}."))
      == if bore == at { 0 } else { 1 }
  }
}

table Relation | word: Str {
  birth        | "birth"
  natural      | "Natural"
  unknown      | "Unknown"
  adopted      | "Adopted"
  step         | "Step"
  stepchild    | "stepchild"
}

// With no `parent`, it's about both. Each is under a FAMC or a CHIL of its own if it `is_apart`.
data Marked { parent: Role?, relation: Relation, is_in_child: Bool, is_apart: Bool }

// Donald and Mary are the family F, and Sandy is the fourth record.
fn with_sandy(marks: [Marked]) -> Text {
  var own = "1 FAMC @F@\n", joint = ""
  for it in marks {
    tag = if it.parent is none { "PEDI" } else if it.parent == :father { "_FREL" } else { "_MREL" }
    link = if not it.is_apart {
      ""
    } else if it.is_in_child {
      "1 FAMC @F@\n"
    } else {
      "1 CHIL @A@\n"
    }

    line = "{link}2 {tag} {it.relation.word}\n"
    if it.is_in_child { own += line } else { joint += line }
  }

  three_people + person("A", "Sandy", rest: own) + family("F", "D", "M", ["A"]) + joint
}

test "a mark counts at either end of the link, and one about one parent outranks one about both" (
  marks: [Marked],
) {
  reading = read_tree(with_sandy(marks), "")
  sandy = reading.tree.records[3]
  expect reading.warnings == []
  for (role, id, name) in [(Role.father, 0, "Donald"), (Role.mother, 1, "Mary")] {
    own = marks.filter(it => it.parent == role and it.relation != :unknown)
    deciding = if own.is_empty() { marks.filter(it => it.parent is none) } else { own }
    is_by_birth = deciding.all(it => it.relation is :birth | :natural | :unknown)
    expect sandy.parent(role) == if is_by_birth { some(id) } else { none }
    expect sandy.notes.has("Brought up by {name}") == not is_by_birth
  }
}

test "whatever else a file says, whoever it marks as a step-parent isn't a birth parent" (
  marks: [Marked],
  step: Marked,
  role: Role,
  other_partner: u8,
  is_listed_first: Bool,
) {
  marked = with_sandy(marks + [Marked { ..step, parent: role, relation: :stepchild }])

  // Another family has the step-parent and the child, with no mark or with the opposite one.
  partner = ["D", "M", "X"][Int(other_partner) % 3]
  again = (if role == :father {
    family("G", "D", partner, ["A"])
  } else {
    family("G", partner, "M", ["A"])
  }) + each("", "2 _FREL Natural\n2 _MREL Natural\n")

  file = if is_listed_first { again + marked } else { marked + again }
  expect read_tree(file, "").tree.records[3].parent(role) is none
}

test "a step mark on a couple holds for that couple, and not for one of them with someone else" {
  (again, father, mother) = each<(Text, Id?, Id?)>(
    (family("G", "D", "M", ["A"]), none, none),
    (person("N", "Norman") + family("G", "N", "M", ["A"]), some(4), some(1)),
  )
  marks = [Marked { parent: none, relation: :step, is_in_child: true, is_apart: false }]
  sandy = read_tree(with_sandy(marks) + again, "").tree.records[3]
  expect sandy.father == father and sandy.mother == mother
}

test "a father who adopts his own child in another family is still the father" {
  file =
    three_people + family("F", "D", "M", ["J"]) + "2 _FREL Adopted\n" + family("G", "D", "X", ["J"])
  expect read_tree(file, "").tree.records[2].father == 0
}

test "a natural mother outranks an adoption by both, but not a link that's been disproven" {
  (rest, mother) = each(("1 ADOP\n2 FAMC @F@", some(1)), ("1 FAMC @F@\n2 STAT disproven", none))
  file = three_people + rest + "\n" + family("F", "D", "M", ["J"]) + "2 _MREL Natural"
  janet = read_tree(file, "").tree.records[2]
  expect janet.father is none and janet.mother == mother
}

test "a man who's listed as a wife isn't made a mother" {
  reading = read_tree(
    person("N", "Neil", rest: "1 SEX M") + three_people + family("F", "X", "N", ["J"]),
    "",
  )
  expect reading.tree.records[3].mother is none and reading.warnings.size == 1
}

test "a record with no label isn't taken for a parent or a note that's missing" {
  strays = "0 INDI\n1 NAME Stray\n0 NOTE Stray\n"
  file = strays + three_people + "1 NOTE\n0 @F@ FAM\n1 WIFE @M@\n1 CHIL @J@"
  expect read_tree(file, "").tree.records[3] == Record { given: "Janet", mother: 2 }
}

test "a name can have a slash of its own" {
  (written, given, surname) = each(
    ("John/Iain /MacLeod/", "John/Iain", "MacLeod"),
    ("John /MacLeod/McLeod/ Og", "John Og", "MacLeod/McLeod"),
    ("John/Iain //", "John/Iain", ""),
    ("John/MacLeod/", "John", "MacLeod"),
    ("John/MacLeod /", "John", "MacLeod"),
    ("/MacLeod", "", "MacLeod"),
  )
  expect read_tree(person("J", written), "").tree.records == [Record { given, surname }]
}

test "a file with a loop, or with nobody in it, is refused" {
  expect read_tree(three_people + family("F", "D", "M", ["D"]), "") fails Problem.own_ancestor(
    "Donald"
  )
  expect read_tree("name,born\nDonald,1790", "") fails Problem.nobody
}

test "each usual encoding is read" {
  expect encodings.decode([0xEF, 0xBB, 0xBF, 0xC3, 0xB2]) == "ò" and encodings.decode([0xF2]) == "ò"
  expect encodings.decode([0xFF, 0xFE, 0xF2, 0]) == "ò"
    and encodings.decode([0xFE, 0xFF, 0, 0xF2]) == "ò"
}

const lines: List<Text> = [
  "0 @A@ INDI", "0 @B@ INDI", "0 @F@ FAM", "1 SEX F", "1 SEX M", "1 HUSB @A@", "1 WIFE @A@",
  "1 WIFE @B@", "1 CHIL @B@", "1 CHIL @D@", "1 NAME /", "3 CONC x", "0 CONT", "1 @", "-1 X",
  "1 MARR\n2 DATE 1814", "1 FAMS @F@",
]

test "whatever is read can be put in an archive" (picks: [u8]) {
  jumble = picks.map(pick => lines[Int(pick) % lines.size]).join("\n")
  reading = read_tree(three_people + jumble, "") catch _ { return }
  expect archive.Archive.of(reading.tree, reading.tree) is not none
}

// Every kind of line that can be written of Donald, or of his family with Mary.
const own_lines: List<Text> = [
  "NAME", "SEX", "BIRT", "CHR", "BAPM", "DEAT", "BURI", "CREM", "OCCU", "RESI", "CENS", "EMIG",
  "IMMI", "NATU", "EDUC", "RELI", "TITL", "WILL", "PROB", "ADOP", "EVEN", "FACT", "FAMS", "NOTE",
  "SOUR", "_OWN",
]

const family_lines: List<Text> = [
  "MARR", "DIV", "ENGA", "MARB", "MARC", "MARL", "ANUL", "RESI", "CENS", "EVEN", "NOTE", "SOUR",
  "_OWN",
]

// The ways in which a file can write a note or cite a source.
type Form = note | shared_note | source | titled_source | untitled_source | page | transcript

// The lines for a remark that says `words`, and any record that they point to.
fn remark(form: Form, level: Int, words: Str) -> (Text, Text) {
  pointer = "{level} SOUR @{words.size}{words.replace(" ", "")}@\n"
  label = "0 @{words.size}{words.replace(" ", "")}@"
  match form {
    :note => ("{level} NOTE {words}\n", "")
    :shared_note => (pointer.replace("SOUR", "NOTE"), "{label} NOTE {words}\n")
    :source => ("{level} SOUR {words}\n", "")
    :titled_source => (pointer, "{label} SOUR\n1 TITL {words}\n")
    :untitled_source => (pointer, "{label} SOUR\n1 ABBR {words}\n")
    :page => ("{level} SOUR Register\n{level + 1} PAGE {words}\n", "")
    :transcript => ("{level} SOUR Register\n{level + 1} DATA\n{level + 2} TEXT {words}\n", "")
  }
}

type Depth = Int where 1 <= it <= 3

test "every note and source reaches just the people it's about" (
  placed: [(Bool, u8, Depth, Form)],
  has_wife: Bool,
) {
  var own = "", joint = "", shared = ""
  for at, (is_own, pick, depth, form) in placed {
    tags = if is_own { own_lines } else { family_lines }
    above = ["1 {tags[Int(pick) % tags.size]}\n", "2 PLAC Skye\n"][..depth - 1].join("")
    (text, pointed_to) = remark(form, depth, "remark {at} here")
    if is_own { own += above + text } else { joint += above + text }
    shared += pointed_to
  }

  couple = family("F", "D", if has_wife { "M" } else { "X" }, ["J"]) + joint
  file =
    person("D", "Donald", rest: own) + person("M", "Mary") + person("J", "Janet") + couple + shared
  people_read = read_tree(file, "").tree.records
  for at, (is_own, _, _, _) in placed {
    counts = people_read.map(it => it.notes.count(note => note.contains("remark {at} here")))
    expect counts == [1, if has_wife and not is_own { 1 } else { 0 }, 0]
  }
}

fn notes_in(file: Str) -> List<List<Text>> { read_tree(file, "").tree.records.map(it => it.notes) }

test "every event arrives with its date and place, however often it happened" {
  (is_own, wife) = (each(true, false), each("M", "X"))
  tags = if is_own { own_lines } else { family_lines }
  for tag in tags.filter(it => it is not ("NAME" | "SEX" | "FAMS" | "NOTE" | "SOUR" | "_OWN")) {
    twice = "1 {tag}\n2 DATE 1801\n2 PLAC Uig\n1 {tag}\n2 DATE 1802\n2 PLAC Oban\n"
    (own, joint) = if is_own { (twice, "") } else { ("", twice) }
    file = person("D", "Donald", rest: own) + person("M", "Mary") + family("F", "D", wife, ["X"])
    tree = read_tree(file + joint, "").tree
    donald = tree.records[0]
    known = donald.notes + tree.marriages.map((_, it) => "{it.date}, {it.place}") + [
      "{donald.born}, {donald.birthplace}",
      "{donald.baptized}, {donald.baptism_place}",
      "{donald.died}, {donald.deathplace}",
      "{donald.buried}, {donald.burial_place}",
    ]
    expect known.count(it => it.ends_with("1801, Uig")) == 1
    expect known.count(it => it.ends_with("1802, Oban")) == 1
  }
}

test "a burial or a baptism is a note as well only if it says more than its date and place" {
  (tag, title) = each(("BURI", "Burial"), ("CHR", "Baptism"), ("BAPM", "Baptism"))
  bare = "1 {tag}\n2 DATE 1861\n2 PLAC Uig\n"
  expect notes_in(person("D", "Donald", rest: bare)) == [[]]
  expect notes_in(person("D", "Donald", rest: bare + "2 AGE 71"))
    == [["{title}: 1861, Uig, aged 71"]]
  expect notes_in(person("D", "Donald", rest: bare + "2 SOUR Register"))
    == [["Source: Register ({title.lower_ascii()})"]]
}

test "a family's notes say which marriage they're about" {
  rest =
    "1 MARB\n2 DATE 1813\n1 MARR\n2 DATE 1814\n2 SOUR Parish register\n1 NOTE They were cousins."
  expect notes_in(three_people + family("F", "D", "M", ["J"]) + rest)[0] == [
    "Banns with Mary: 1813",
    "Source: Parish register (married Mary)",
    "They were cousins. (family with Mary)",
  ]
  expect notes_in(three_people + family("F", "X", "M", ["J"]) + rest)[1] == [
    "Banns: 1813",
    "Married: 1814",
    "Source: Parish register (married)",
    "They were cousins. (family)",
  ]
}

test "a note on a child's line is the child's, as are those of a family with no parents" {
  expect notes_in(three_people + family("F", "D", "M", ["J"]) + "2 NOTE The eldest")
    == [[], [], ["The eldest"]]
  expect notes_in(three_people + family("F", "X", "X", ["J"]) + "1 NOTE Orphans")
    == [[], [], ["Of the parents: Orphans (family)"]]
}

type Listing = absent | in_family | in_own_record | at_both_ends | twice | disproven

// X is a label that the file has no record for.
test "any two children of a family stay connected, by a parent or else by a note" (
  children: [Listing],
) {
  heads = each("", "1 HUSB @X@\n", "1 HUSB @D@\n", "1 WIFE @M@\n")
  var own = "", joint = "0 @F@ FAM\n{heads}"
  for at, listing in children {
    own += person("C{at}", "Child{at} /Ross/")
    if listing is :in_own_record | :at_both_ends { own += "1 FAMC @F@\n" }
    if listing == :disproven { own += "1 FAMC @F@\n2 STAT disproven\n" }
    if listing is :in_family | :at_both_ends | :twice { joint += "1 CHIL @C{at}@\n" }
    if listing == :twice { joint += "1 CHIL @C{at}@\n" }
  }

  records = read_tree(own + three_people + joint, "").tree.records
  expect records.size == children.size + 3
  has_parent = heads.contains("@D@") or heads.contains("@M@")
  members =
    List.filled_by(children.size, at => at).filter(at => children[at] is not (:absent | :disproven))
  for at, child in records[..children.size] {
    expect (child.father is not none or child.mother is not none)
      == (has_parent and members.has(at))
    notes = child.notes.filter_map(
      note => note.strip_prefix("Brothers and sisters: ").map(it => Text(it))
    )
    named = notes.flat_map(note => note.split_text(", ").list().map(it => Text(it)))
    owed = members.filter(other => other != at and members.has(at) and not has_parent)
    expect notes.size <= 1 and named.sorted() == owed.map(other => "Child{other} Ross").sorted()
  }
}

test "what an event was, and what caused it, are kept" {
  rest = each(
    ("1 EVEN\n2 TYPE Enlisted\n2 DATE 1803", "Event: Enlisted, 1803"),
    ("1 DEAT\n2 DATE 1830\n2 CAUS Drowned", "Death: 1830, Drowned"),
    ("1 DEAT In childbed", "Death: In childbed"),
    ("1 DEAT Y", "Death"),
    ("1 NAME\n2 GIVN Sandy\n2 SURN Og", "Name: Sandy Og"),
  )
  expect notes_in(person("D", "Donald", rest: rest.0)) == [[rest.1]]
  expect notes_in(person("D", "Donald", rest: "1 BIRT\n1 DEAT Y\n2 DATE 1830")) == [[]]
}

test "a by-name, an age, an address and a regiment are kept" {
  (rest, note) = each(
    ("2 NICK Dòmhnall Bàn", "Name: Donald, known as Dòmhnall Bàn"),
    ("1 DEAT\n2 DATE 1861\n2 AGE 71", "Death: 1861, aged 71"),
    ("1 RESI\n2 ADDR 3 Bornesketaig", "Residence: 3 Bornesketaig"),
    ("1 _MILT 42nd Foot\n2 DATE 1815", "Military service: 42nd Foot, 1815"),
    ("1 GRAD\n2 PLAC Aberdeen", "Graduation: Aberdeen"),
    ("1 ASSO @M@\n2 RELA godmother", "Associate: Mary, godmother"),
    ("1 FAMC @F@\n2 STAT challenged", "Parentage challenged"),
    ("1 _CLAN Siol Tormoid", "CLAN: Siol Tormoid"),
  )
  expect notes_in(person("D", "Donald", rest: rest) + person("M", "Mary"))[0] == [note]
}

test "a doubled at sign is read as one, wherever it's written" {
  (rest, note) = each(
    ("1 RESI\n2 EMAIL ann@@example.org", "Residence: ann@example.org"),
    ("1 SOUR Letter\n2 PAGE ann@@example.org", "Source: Letter, ann@example.org"),
    ("1 NOTE ann@\n2 CONC @example.org", "ann@example.org"),
    ("1 NOTE @@N@@\n0 @N@ NOTE Another note", "@N@"),
    ("1 NOTE @N@\n0 @N@ NOTE @@@@ ann@example.org", "@@ ann@example.org"),
  )
  expect notes_in(person("D", "Donald", rest: rest)) == [[note]]
}

test "a sex is read however it's spelled" {
  (written, sex) =
    each(("f", record.Sex.female), ("Male", record.Sex.male), ("U", record.Sex.unknown))
  expect read_tree(person("D", "Nicol", rest: "1 SEX {written}"), "").tree.records[0].sex == sex
}

// Tags from the standard, and some that no program has used yet.
const any_events: List<Text> = [
  "BIRT", "CHR", "DEAT", "BURI", "OCCU", "NAME", "MARR", "CONF", "DSCR", "PROP", "_NEW", "NEW",
]

const any_details: List<Text> = [
  "TYPE", "DATE", "PLAC", "AGE", "ADDR", "CITY", "NICK", "NSFX", "AGNC", "_NEW",
]

test "whatever is written of a person or a family arrives, under any tag" (
  events: [(Bool, u8, List<(u8, Bool)>)],
) {
  var own = "", joint = "", written = List<Text>()
  for (is_own, pick, details) in events {
    var event = "1 {any_events[Int(pick) % any_events.size]} <{written.size}>\n"
    written.push("<{written.size}>")
    for at, (detail, is_deeper) in details {
      level = if is_deeper and at > 0 { 3 } else { 2 }
      event += "{level} {any_details[Int(detail) % any_details.size]} <{written.size}>\n"
      written.push("<{written.size}>")
    }

    if is_own { own += event } else { joint += event }
  }

  file = "0 @D@ INDI\n{own}" + person("M", "Mary") + family("F", "D", "M", ["X"]) + joint
  tree = read_tree(file, "").tree
  donald = tree.records[0]
  marriages = tree.marriages.map((_, it) => "{it.date} {it.place}")
  known =
    (donald.notes + marriages + record.Fact.all.map(fact => Text(donald.fact(fact)))).join(" ")
  expect written.filter(words => not known.contains(words)) == []
}

test "a program's own bookkeeping isn't taken for research" {
  rest = """
    2 GIVN Donald
    2 SURN MacLeod
    1 BIRT
    2 PLAC Uig
    3 MAP
    4 LATI N57.6
    2 _PRIM Y
    1 _UID 5C2F
    1 RIN 12
    1 OBJE
    2 FILE donald.jpg
    1 CHAN
    2 DATE 1 JAN 2020
    """
  expect notes_in(person("D", "Donald /MacLeod/", rest: rest)) == [[]]
}

test "the researcher is the submitter whom the header names" {
  submitters = "0 @A@ SUBM\n1 NAME A cousin\n0 @B@ SUBM\n1 NAME Morag\n"
  expect read_tree("0 HEAD\n1 SUBM @B@\n" + submitters + three_people, "").tree.researcher
    == "Morag"
}

fn name_in(charset: Str, name: [u8], rest: [u8] = []) -> Text {
  bytes = concat(["0 HEAD\n1 CHAR {charset}\n0 @I@ INDI\n1 NAME ", name, "\n", rest])
  read_tree(encodings.decode(bytes), "").tree.records[0].given
}

test "a Gaelic name arrives in the encoding that the file declares" {
  expect name_in("ANSEL", concat(["D", [0xE1], "omhnall"])) == "Dòmhnall"
  expect name_in("ANSI", concat(["M", [0x92], "Le", [0xF2], "id"])) == "M’Leòid"
  expect name_in("MACINTOSH", concat(["M", [0x88], "iri"])) == "Màiri"
  expect name_in("IBMPC", concat(["M", [0x85], "iri"])) == "Màiri"
}

test "a name in ANSEL arrives with its own letters" {
  (written, name) = each(
    (concat(["M", [0xE8], "uller"]), "Müller"),
    (concat(["Fran", [0xF0], "coise"]), "Françoise"),
    (concat(["C", [0xE3], "ot", [0xE2], "e"]), "Côté"),
    (concat(["Mu", [0xE4], "noz"]), "Muñoz"),
    (concat(["S", [0xB2], "ren"]), "Søren"),
    (concat(["Dvo", [0xE9], "r", [0xE2], "ak"]), "Dvořák"),
    (concat([[0xEA], "Asa"]), "Åsa"),
    (concat(["B", [0xE5], "erzi", [0xF0], "n", [0xE9], "s"]), "Bērziņš"),
    (concat(["Erdo", [0xE6], "gan"]), "Erdoğan"),
    (concat([[0xE7], "Zaneta"]), "Żaneta"),
    (concat(["Erd", [0xEE], "os"]), "Erdős"),
    (concat(["Wa", [0xB1], [0xF1], "esa"]), "Wałęsa"),
    (concat(["Nguy", [0xE3], [0xE4], "en Th", [0xF2], "i H", [0xE0], "ai"]), "Nguyễn Thị Hải"),
  )
  expect name_in("ANSEL", written) == name
}

test "a note that's folded inside a letter doesn't garble the whole file" {
  expect name_in("UTF-8", "Dòmhnall", rest: concat(["1 NOTE ", [0xC3], "\n2 CONC ", [0xB2]]))
    == "Dòmhnall"
}

type Letter = a | a_grave | e_acute | o_grave

// The bytes are from each encoding's own table.
table bytes_for(charset: Str, letter: Letter) -> List<u8> {
  _           | :a       => [0x61]
  "ANSEL"     | :a_grave => [0xE1, 0x61]
  "ANSEL"     | :e_acute => [0xE2, 0x65]
  "ANSEL"     | :o_grave => [0xE1, 0x6F]
  "MACINTOSH" | :a_grave => [0x88]
  "MACINTOSH" | :e_acute => [0x8E]
  "MACINTOSH" | :o_grave => [0x98]
  "IBMPC"     | :a_grave => [0x85]
  "IBMPC"     | :e_acute => [0x82]
  "IBMPC"     | :o_grave => [0x95]
  "UTF-8"     | :a_grave => [0xC3, 0xA0]
  "UTF-8"     | :e_acute => [0xC3, 0xA9]
  "UTF-8"     | :o_grave => [0xC3, 0xB2]
  _           | :a_grave => [0xE0]
  _           | :e_acute => [0xE9]
  _           | :o_grave => [0xF2]
}

test "any name arrives as it was written, in any encoding, wherever it's folded" (
  letters: [Letter],
  fold: u8,
) {
  (charset, newline) =
    (each("UTF-8", "ANSEL", "ANSI", "MACINTOSH", "IBMPC"), each("\n", "\r\n", "\r"))
  name = letters.flat_map(letter => bytes_for(charset, letter))
  at = Int(fold) % (name.size + 1)
  folded = concat([name[..at], "{newline}2 CONC ", name[at..]])
  expect name_in(charset, folded)
    == letters.map(letter => ["a", "à", "é", "ò"][Int(letter)]).join("")
}
