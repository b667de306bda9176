// The pieces of GEDCOM from which tests build their files. Each ends with a newline, so that more
// lines can be added to its last record.

// It's left out if it has neither a date nor a place.
pub fn event(tag: Str, date: Str, place: Str = "") -> Text {
  details = line_if_known("2 DATE", date) + line_if_known("2 PLAC", place)
  if details.is_empty() { "" } else { "1 {tag}\n{details}" }
}

fn line_if_known(start: Str, value: Str) -> Text {
  if value.is_empty() { "" } else { "{start} {value}\n" }
}

pub fn born(date: Str, place: Str = "") -> Text { event("BIRT", date, place: place) }

pub fn died(date: Str) -> Text { event("DEAT", date) }

pub fn married(date: Str, place: Str = "") -> Text { event("MARR", date, place: place) }

// This marks the event before it.
pub const disproven = "2 _PROOF disproven\n"

pub fn person(label: Str, name: Str, rest: Str = "") -> Text {
  "0 @{label}@ INDI\n1 NAME {name}\n{rest}\n"
}

pub fn man(label: Str, name: Str, rest: Str = "") -> Text {
  person(label, name, rest: "1 SEX M\n{rest}")
}

pub fn woman(label: Str, name: Str, rest: Str = "") -> Text {
  person(label, name, rest: "1 SEX F\n{rest}")
}

// Everyone goes by their label, and a blank partner is left out.
pub fn family(label: Str, husband: Str, wife: Str, children: [Str]) -> Text {
  links = [("HUSB", husband), ("WIFE", wife)] + children.map(child => ("CHIL", child))
  lines = links.filter(it => not it.1.is_empty()).map(it => "1 {it.0} @{it.1}@\n")
  "0 @{label}@ FAM\n{lines.join("")}"
}

// These have no facts but their names, for tests of reading a file.
pub const three_people = person("D", "Donald") + person("M", "Mary") + person("J", "Janet")

// The ancestor whom Ann and Neil have in common.
pub fn donald(rest: Str = "") -> Text {
  man("D", "Donald /MacLeod/", rest: born("12 MAR 1790") + rest)
}

pub fn mary(rest: Str = "") -> Text {
  woman("M", "Mary /MacKinnon/", rest: born("9 JUN 1793") + rest)
}

// Donald is the first record, and his wife Mary is the second. `theirs` goes in their family, F.
pub fn couple(his: Str = "", hers: Str = "", theirs: Str = "", children: [Str] = []) -> Text {
  donald(rest: his) + mary(rest: hers) + family("F", "D", "M", children) + theirs
}

pub data Son { given: Text, rest: Text }

pub fn son(given: Str, rest: Str = "") -> Son { Son { given, rest } }

// The couple, their daughter Flora, and then these sons, who are labeled S0, S1 and so on.
pub fn household(sons: [Son], theirs: Str = "") -> Text {
  var file =
    couple(theirs: theirs, children: ["G"]) + woman("G", "Flora /MacLeod/", rest: born("1818"))
  for at, it in sons {
    file += man("S{at}", "{it.given} /MacLeod/", rest: "{it.rest}1 FAMC @F@")
  }

  file
}
