// Decides which lines of a person's or a family's record supply its facts, since a file may give
// any event several times.
import ./entries { Entry }

// With `first_of_each`, the date is from the first line that has a date, and the place from the
// first that has a place, leaving out those that are disproven. With `first_line`, both are from
// the first line that has either, even if it's disproven.
type Rule = first_of_each | first_line

// The kinds of line that give facts. A name or an occupation has no field for its date or place.
pub table Kind   | rule: Rule     | is_event: Bool {
  personal_name  | :first_of_each | false
  occupation     | :first_of_each | false
  birth          | :first_of_each | true
  baptism        | :first_of_each | true
  death          | :first_of_each | true
  burial         | :first_line    | true
  marriage       | :first_line    | true
  stray_marriage | :first_of_each | true
}

pub table kind_of(record_tag: Str, line_tag: Str) -> Kind? {
  "INDI" | "NAME"          => :personal_name
  "INDI" | "OCCU"          => :occupation
  "INDI" | "BIRT"          => :birth
  "INDI" | "CHR" or "BAPM" => :baptism
  "INDI" | "DEAT"          => :death
  "INDI" | "BURI"          => :burial
  "FAM"  | "MARR"          => :marriage
  // This is taken like an event, but no field holds it. README.md lists that as a known limit.
  "INDI" | "MARR"          => :stray_marriage
  _      | _               => none
}

table Part | tag: Str {
  date     | "DATE"
  place    | "PLAC"
}

// A date or a place, and which of the record's lines it's from.
data Supplied { kind: Kind, part: Part, text: Text, at: Int }

// The dates and places that count, of those in one record.
pub type Events { supplied: List<Supplied> = [] }

// For a record that's all kept as notes.
pub const no_events = Events {}

pub fn Events.of(record: Entry) -> Events {
  var found = Events {}
  for at, line in record.parts {
    kind = kind_of(record.tag, line.tag) else continue
    for part in Part.all {
      if found.find(kind, part) is none and can_supply(line, kind.rule, part) {
        found.supplied.push(Supplied { kind, part, text: line.value_of(part.tag), at })
      }
    }
  }

  found
}

fn can_supply(line: Entry, rule: Rule, part: Part) -> Bool {
  match rule {
    :first_of_each => gives(line, part) and not is_disproven(line)
    :first_line => has_date_or_place(line)
  }
}

fn gives(line: Entry, part: Part) -> Bool { not line.value_of(part.tag).is_empty() }

fn has_date_or_place(line: Entry) -> Bool { Part.all.any(part => gives(line, part)) }

fn is_disproven(line: Entry) -> Bool {
  ["_PROOF", "STAT"].any(tag => line.value_of(tag).lower_ascii() == "disproven")
}

fn Events.find(self, kind: Kind, part: Part) -> read Supplied? {
  @supplied.first_where(it => it.kind == kind and it.part == part)
}

pub fn Events.date(self, kind: Kind) -> Text { @find(kind, :date)?.text else "" }

pub fn Events.place(self, kind: Kind) -> Text { @find(kind, :place)?.text else "" }

// Whether the facts are from this line, which is the record's line `at`. One with neither a date
// nor a place is taken only if it `is_first` under its title, and its rule doesn't need either.
pub fn Events.are_from(self, line: Entry, kind: Kind, at: Int, is_first: Bool) -> Bool {
  if not has_date_or_place(line) { return is_first and kind.rule == :first_of_each }
  Part.all.all(part => not gives(line, part) or @find(kind, part)?.at == at)
}
