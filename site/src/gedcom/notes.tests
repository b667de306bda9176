import ../helpers/files { family, person, three_people }
import ../rules/record
import ./reader { read_tree }

// Every kind of line that can be written of Donald, or of his family with Mary.
const own_lines: List<Text> = [
  "NAME", "SEX", "BIRT", "CHR", "BAPM", "DEAT", "BURI", "CREM", "OCCU", "RESI", "CENS", "EMIG",
  "IMMI", "NATU", "EDUC", "RELI", "TITL", "WILL", "PROB", "ADOP", "EVEN", "FACT", "FAMS", "NOTE",
  "SOUR", "_OWN",
]

const family_lines: List<Text> = [
  "MARR", "DIV", "ENGA", "MARB", "MARC", "MARL", "ANUL", "RESI", "CENS", "EVEN", "NOTE", "SOUR",
  "_OWN",
]

// The ways in which a file can write a note or cite a source.
type Form = note | shared_note | source | titled_source | untitled_source | page | transcript

// The lines for a remark that says `words`, and any record that they point to.
fn remark(form: Form, level: Int, words: Str) -> (Text, Text) {
  pointer = "{level} SOUR @{words.size}{words.replace(" ", "")}@\n"
  label = "0 @{words.size}{words.replace(" ", "")}@"
  match form {
    :note => ("{level} NOTE {words}\n", "")
    :shared_note => (pointer.replace("SOUR", "NOTE"), "{label} NOTE {words}\n")
    :source => ("{level} SOUR {words}\n", "")
    :titled_source => (pointer, "{label} SOUR\n1 TITL {words}\n")
    :untitled_source => (pointer, "{label} SOUR\n1 ABBR {words}\n")
    :page => ("{level} SOUR Register\n{level + 1} PAGE {words}\n", "")
    :transcript => ("{level} SOUR Register\n{level + 1} DATA\n{level + 2} TEXT {words}\n", "")
  }
}

type Depth = Int where 1 <= it <= 3

test "every note and source reaches just the people it's about" (
  placed: [(Bool, u8, Depth, Form)],
  has_wife: Bool,
) {
  var own = "", joint = "", shared = ""
  for at, (is_own, pick, depth, form) in placed {
    tags = if is_own { own_lines } else { family_lines }
    above = ["1 {tags[Int(pick) % tags.size]}\n", "2 PLAC Skye\n"][..depth - 1].join("")
    (text, pointed_to) = remark(form, depth, "remark {at} here")
    if is_own { own += above + text } else { joint += above + text }
    shared += pointed_to
  }

  couple = family("F", "D", if has_wife { "M" } else { "X" }, ["J"]) + joint
  file =
    person("D", "Donald", rest: own) + person("M", "Mary") + person("J", "Janet") + couple + shared
  people_read = read_tree(file, "").tree.records
  for at, (is_own, _, _, _) in placed {
    counts = people_read.map(it => it.notes.count(note => note.contains("remark {at} here")))
    expect counts == [1, if has_wife and not is_own { 1 } else { 0 }, 0]
  }
}

fn notes_in(file: Str) -> List<List<Text>> { read_tree(file, "").tree.records.map(it => it.notes) }

test "every event arrives with its date and place, however often it happened" {
  (is_own, wife) = (each(true, false), each("M", "X"))
  tags = if is_own { own_lines } else { family_lines }
  for tag in tags.filter(it => it is not ("NAME" | "SEX" | "FAMS" | "NOTE" | "SOUR" | "_OWN")) {
    twice = "1 {tag}\n2 DATE 1801\n2 PLAC Uig\n1 {tag}\n2 DATE 1802\n2 PLAC Oban\n"
    (own, joint) = if is_own { (twice, "") } else { ("", twice) }
    file = person("D", "Donald", rest: own) + person("M", "Mary") + family("F", "D", wife, ["X"])
    tree = read_tree(file + joint, "").tree
    donald = tree.records[0]
    known = donald.notes + tree.marriages.map((_, it) => "{it.date}, {it.place}") + [
      "{donald.born}, {donald.birthplace}",
      "{donald.baptized}, {donald.baptism_place}",
      "{donald.died}, {donald.deathplace}",
      "{donald.buried}, {donald.burial_place}",
    ]
    expect known.count(it => it.ends_with("1801, Uig")) == 1
    expect known.count(it => it.ends_with("1802, Oban")) == 1
  }
}

test "a burial or a baptism is a note as well only if it says more than its date and place" {
  (tag, title) = each(("BURI", "Burial"), ("CHR", "Baptism"), ("BAPM", "Baptism"))
  bare = "1 {tag}\n2 DATE 1861\n2 PLAC Uig\n"
  expect notes_in(person("D", "Donald", rest: bare)) == [[]]
  expect notes_in(person("D", "Donald", rest: bare + "2 AGE 71"))
    == [["{title}: 1861, Uig, aged 71"]]
  expect notes_in(person("D", "Donald", rest: bare + "2 SOUR Register"))
    == [["Source: Register ({title.lower_ascii()})"]]
}

test "a family's notes say which marriage they're about" {
  rest =
    "1 MARB\n2 DATE 1813\n1 MARR\n2 DATE 1814\n2 SOUR Parish register\n1 NOTE They were cousins."
  expect notes_in(three_people + family("F", "D", "M", ["J"]) + rest)[0] == [
    "Banns with Mary: 1813",
    "Source: Parish register (married Mary)",
    "They were cousins. (family with Mary)",
  ]
  expect notes_in(three_people + family("F", "X", "M", ["J"]) + rest)[1] == [
    "Banns: 1813",
    "Married: 1814",
    "Source: Parish register (married)",
    "They were cousins. (family)",
  ]
}

test "a note on a child's line is the child's, as are those of a family with no parents" {
  expect notes_in(three_people + family("F", "D", "M", ["J"]) + "2 NOTE The eldest")
    == [[], [], ["The eldest"]]
  expect notes_in(three_people + family("F", "X", "X", ["J"]) + "1 NOTE Orphans")
    == [[], [], ["Of the parents: Orphans (family)"]]
}

test "what an event was, and what caused it, are kept" {
  rest = each(
    ("1 EVEN\n2 TYPE Enlisted\n2 DATE 1803", "Event: Enlisted, 1803"),
    ("1 DEAT\n2 DATE 1830\n2 CAUS Drowned", "Death: 1830, Drowned"),
    ("1 DEAT In childbed", "Death: In childbed"),
    ("1 DEAT Y", "Death"),
    ("1 NAME\n2 GIVN Sandy\n2 SURN Og", "Name: Sandy Og"),
  )
  expect notes_in(person("D", "Donald", rest: rest.0)) == [[rest.1]]
  expect notes_in(person("D", "Donald", rest: "1 BIRT\n1 DEAT Y\n2 DATE 1830")) == [[]]
}

test "a by-name, an age, an address and a regiment are kept" {
  (rest, note) = each(
    ("2 NICK Dòmhnall Bàn", "Name: Donald, known as Dòmhnall Bàn"),
    ("1 DEAT\n2 DATE 1861\n2 AGE 71", "Death: 1861, aged 71"),
    ("1 RESI\n2 ADDR 3 Bornesketaig", "Residence: 3 Bornesketaig"),
    ("1 _MILT 42nd Foot\n2 DATE 1815", "Military service: 42nd Foot, 1815"),
    ("1 GRAD\n2 PLAC Aberdeen", "Graduation: Aberdeen"),
    ("1 ASSO @M@\n2 RELA godmother", "Associate: Mary, godmother"),
    ("1 FAMC @F@\n2 STAT challenged", "Parentage challenged"),
    ("1 _CLAN Siol Tormoid", "CLAN: Siol Tormoid"),
  )
  expect notes_in(person("D", "Donald", rest: rest) + person("M", "Mary"))[0] == [note]
}

test "a doubled at sign is read as one, wherever it's written" {
  (rest, note) = each(
    ("1 RESI\n2 EMAIL ann@@example.org", "Residence: ann@example.org"),
    ("1 SOUR Letter\n2 PAGE ann@@example.org", "Source: Letter, ann@example.org"),
    ("1 NOTE ann@\n2 CONC @example.org", "ann@example.org"),
    ("1 NOTE @@N@@\n0 @N@ NOTE Another note", "@N@"),
    ("1 NOTE @N@\n0 @N@ NOTE @@@@ ann@example.org", "@@ ann@example.org"),
  )
  expect notes_in(person("D", "Donald", rest: rest)) == [[note]]
}

// Tags from the standard, and some that no program has used yet.
const any_events: List<Text> = [
  "BIRT", "CHR", "DEAT", "BURI", "OCCU", "NAME", "MARR", "CONF", "DSCR", "PROP", "_NEW", "NEW",
]

const any_details: List<Text> = [
  "TYPE", "DATE", "PLAC", "AGE", "ADDR", "CITY", "NICK", "NSFX", "AGNC", "_NEW",
]

test "whatever is written of a person or a family arrives, under any tag" (
  events: [(Bool, u8, List<(u8, Bool)>)],
) {
  var own = "", joint = "", written = List<Text>()
  for (is_own, pick, details) in events {
    var event = "1 {any_events[Int(pick) % any_events.size]} <{written.size}>\n"
    written.push("<{written.size}>")
    for at, (detail, is_deeper) in details {
      level = if is_deeper and at > 0 { 3 } else { 2 }
      event += "{level} {any_details[Int(detail) % any_details.size]} <{written.size}>\n"
      written.push("<{written.size}>")
    }

    if is_own { own += event } else { joint += event }
  }

  file = "0 @D@ INDI\n{own}" + person("M", "Mary") + family("F", "D", "M", ["X"]) + joint
  tree = read_tree(file, "").tree
  donald = tree.records[0]
  marriages = tree.marriages.map((_, it) => "{it.date} {it.place}")
  known =
    (donald.notes + marriages + record.Fact.all.map(fact => Text(donald.fact(fact)))).join(" ")
  expect written.filter(words => not known.contains(words)) == []
}

test "a program's own bookkeeping isn't taken for research" {
  rest = """
    2 GIVN Donald
    2 SURN MacLeod
    1 BIRT
    2 PLAC Uig
    3 MAP
    4 LATI N57.6
    2 _PRIM Y
    1 _UID 5C2F
    1 RIN 12
    1 OBJE
    2 FILE donald.jpg
    1 CHAN
    2 DATE 1 JAN 2020
    """
  expect notes_in(person("D", "Donald /MacLeod/", rest: rest)) == [[]]
}
