// Reads what a GEDCOM file says of one person, apart from their relatives.
import ../rules/dates
import ../rules/record { Record }
import ./entries { Entry }

// The text of each shared note and the title of each source, by its label.
pub type Shared = Map<Text, Text>

pub fn shared_texts(file: Entry) -> Shared {
  var texts = Map<Text, Text>()
  for entry in file.parts {
    if entry.tag is "NOTE" | "SNOTE" { texts[entry.label] = entry.value }
    if entry.tag == "SOUR" { texts[entry.label] = entry.value_of("TITL") }
  }

  texts
}

pub fn read_person(entry: Entry, shared: Shared) -> Record {
  (given, surname) = read_name(entry.part("NAME") else Entry { tag: "NAME" })
  baptism: read Entry? = entry.parts.first_where(part => part.tag is "CHR" | "BAPM")
  Record {
    given,
    surname,
    sex: match entry.value_of("SEX") {
      "M" => :male
      "F" => :female
      else => :unknown
    },
    born: entry.part("BIRT")?.value_of("DATE") else "",
    baptized: baptism?.value_of("DATE") else "",
    birthplace: entry.part("BIRT")?.value_of("PLAC") else "",
    died: entry.part("DEAT")?.value_of("DATE") else "",
    deathplace: entry.part("DEAT")?.value_of("PLAC") else "",
    occupation: entry.value_of("OCCU"),
    notes: read_notes(entry, shared),
  }
}

// The surname is between slashes, as in "Donald /MacLeod/ Og".
fn read_name(name: Entry) -> (Text, Text) {
  if name.value.is_blank() { return (name.value_of("GIVN"), name.value_of("SURN")) }
  (before, rest) = name.value.cut('/')
  (surname, after) = (rest else "").cut('/')
  given = "{before} {after else ""}"
  (given.words().list().join(" "), surname.trim())
}

// Whatever has no field of its own becomes a note, so that it reaches the joined tree too.
fn read_notes(entry: Entry, shared: Shared) -> List<Text> {
  var notes = List<Text>(), seen = Set<Text>()
  for part in entry.parts {
    if read_remark(part, shared) is some(remark) { notes.push(remark) }
    title = event_title(part.tag) else continue
    is_first = seen.add(title)
    if not (is_first and fits_a_field(part)) { notes.push(describe(title, part)) }
    for inner in part.parts {
      if read_remark(inner, shared) is some(remark) {
        notes.push("{remark} ({title.lower_ascii()})")
      }
    }
  }

  notes
}

fn fits_a_field(event: Entry) -> Bool {
  match event.tag {
    "NAME" | "BIRT" | "DEAT" => true
    "CHR" | "BAPM" => event.part("PLAC") is none
    "OCCU" => event.part("PLAC") is none and event.part("DATE") is none
    else => false
  }
}

fn read_remark(entry: Entry, shared: Shared) -> Text? {
  if entry.tag is not ("NOTE" | "SNOTE" | "SOUR") { return none }
  own = entry.value.trim()
  text = join_known([(shared.get(own) else own).replace("@@", "@"), entry.value_of("PAGE")])
  if text.is_empty() { return none }
  if entry.tag == "SOUR" { "Source: {text}" } else { text }
}

// Gives a line such as "Burial: 3 May 1861, Kilmuir". A value of Y only says that it happened.
pub fn describe(title: Str, event: Entry) -> Text {
  value: Text = if event.tag == "NAME" {
    event.value.replace("/", "")
  } else if event.value == "Y" {
    ""
  } else {
    event.value
  }

  text = join_known([value, dates.in_words(event.value_of("DATE")), event.value_of("PLAC")])
  if text.is_empty() { title } else { "{title}: {text}" }
}

fn join_known(parts: [Text]) -> Text { parts.filter(part => not part.is_blank()).join(", ") }

table event_title(tag: Str) -> Str? {
  "NAME"           => "Name"
  "BIRT"           => "Birth"
  "CHR" or "BAPM"  => "Baptism"
  "DEAT"           => "Death"
  "BURI"           => "Burial"
  "OCCU"           => "Occupation"
  "RESI"           => "Residence"
  "CENS"           => "Census"
  "EMIG"           => "Emigration"
  "IMMI"           => "Immigration"
  "EDUC"           => "Education"
  "RELI"           => "Religion"
  "TITL"           => "Title"
  "WILL" or "PROB" => "Will"
  "EVEN" or "FACT" => "Event"
  else             => none
}
