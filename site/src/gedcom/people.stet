// Reads what a GEDCOM file says of one person, apart from their relatives.
import ../rules/dates
import ../rules/record { Record }
import ./entries { Entry }

// The text of each shared note and the title of each source, by its label.
pub type Shared = Map<Text, Text>

pub fn shared_texts(file: Entry) -> Shared {
  var texts = Map<Text, Text>()
  for entry in file.parts {
    if entry.label.is_empty() { continue }
    if entry.tag is "NOTE" | "SNOTE" { texts[entry.label] = entry.value }
    if entry.tag == "SOUR" { texts[entry.label] = source_title(entry) }
  }

  texts
}

// A source needn't have a title, so it may have to go by something else.
fn source_title(source: Entry) -> Text {
  names = ["TITL", "ABBR", "AUTH", "PUBL", "TEXT"].map(tag => source.value_of(tag)) + [source.value]
  names.first_where(name => not name.is_blank()) else source.label
}

pub fn read_person(entry: Entry, shared: Shared) -> Record {
  (given, surname) = read_name(entry.part("NAME") else Entry { tag: "NAME" })
  baptism: read Entry? = entry.parts.first_where(part => part.tag is "CHR" | "BAPM")
  Record {
    given,
    surname,
    sex: match entry.value_of("SEX") {
      "M" => :male
      "F" => :female
      else => :unknown
    },
    born: entry.part("BIRT")?.value_of("DATE") else "",
    baptized: baptism?.value_of("DATE") else "",
    birthplace: entry.part("BIRT")?.value_of("PLAC") else "",
    died: entry.part("DEAT")?.value_of("DATE") else "",
    deathplace: entry.part("DEAT")?.value_of("PLAC") else "",
    occupation: entry.value_of("OCCU"),
    notes: read_notes(entry, shared),
  }
}

// The surname is between slashes, as in "Donald /MacLeod/ Og" or "John/Iain /MacLeod/".
fn read_name(name: Entry) -> (Text, Text) {
  if name.value.is_blank() { return (name.value_of("GIVN"), name.value_of("SURN")) }
  spaced = " {name.value}"
  opens_a_word = (spaced.cut_text(" /").1 else "").has('/')
  (before, rest) = if opens_a_word { spaced.cut_text(" /") } else { spaced.cut('/') }
  (surname, after) = (rest else "").cut_last('/')
  given = "{before} {after else ""}"
  (given.words().list().join(" "), surname.trim())
}

// Whatever has no field of its own becomes a note, so that it reaches the joined tree too.
fn read_notes(entry: Entry, shared: Shared) -> List<Text> {
  var notes = List<Text>(), seen = Set<Text>()
  for part in entry.parts {
    title = event_title(part.tag) else {
      notes += remarks_in(part, shared)
      continue
    }

    is_first = seen.add(title)
    if not (is_first and fits_a_field(part)) { notes.push(describe(title, part)) }
    notes += remarks_about(title.lower_ascii(), part, shared)
  }

  notes
}

// A family's events, notes and sources, as one of the couple's notes.
pub fn family_notes(family: Entry, spouse: Text?, shared: Shared) -> List<Text> {
  var notes = List<Text>()
  for part in family.parts {
    if part.tag == "CHIL" { continue }
    title = family_event_title(part.tag)
    link = if part.tag is "MARR" | "DIV" { " " } else { " with " }
    whom = spouse.map(name => link + name) else ""
    if title is some(event) { notes.push(describe(event + whom, part)) }
    notes += remarks_about((title else "family").lower_ascii() + whom, part, shared)
  }

  notes
}

fn fits_a_field(event: Entry) -> Bool {
  (is_dated, is_placed) = (event.part("DATE") is not none, event.part("PLAC") is not none)
  says_no_more = event.part("CAUS") is none
    and (event.value.is_blank() or (event.value == "Y" and (is_dated or is_placed)))
  match event.tag {
    "NAME" => true
    "BIRT" | "DEAT" => says_no_more
    "CHR" | "BAPM" => says_no_more and not is_placed
    "OCCU" => not is_dated and not is_placed
    else => false
  }
}

// The notes and sources in an entry, at any depth.
pub fn remarks_in(entry: Entry, shared: Shared) -> List<Text> {
  inner = entry.parts.flat_map(part => remarks_in(part, shared))
  if read_remark(entry, shared) is some(remark) { [remark] + inner } else { inner }
}

fn remarks_about(subject: Str, entry: Entry, shared: Shared) -> List<Text> {
  remarks_in(entry, shared).map(remark => "{remark} ({subject})")
}

fn read_remark(entry: Entry, shared: Shared) -> Text? {
  if entry.tag is not ("NOTE" | "SNOTE" | "SOUR") { return none }
  own = entry.value.trim()
  transcript = (entry.part("DATA") else entry).value_of("TEXT")
  text =
    join_known([(shared.get(own) else own).replace("@@", "@"), entry.value_of("PAGE"), transcript])
  if text.is_empty() { return none }
  if entry.tag == "SOUR" { "Source: {text}" } else { text }
}

// Gives a line such as "Burial: 3 May 1861, Kilmuir". A value of Y only says that it happened.
fn describe(title: Str, event: Entry) -> Text {
  value: Text = match event.tag {
    "NAME" => {
      (given, surname) = read_name(event)
      "{given} {surname}".trim()
    }
    _ if event.value == "Y" => ""
    else => event.value
  }

  kind: Text = if event.tag is "EVEN" | "FACT" { event.value_of("TYPE") } else { "" }
  date = dates.in_words(event.value_of("DATE"))
  text = join_known([kind, value, date, event.value_of("PLAC"), event.value_of("CAUS")])
  if text.is_empty() { title } else { "{title}: {text}" }
}

fn join_known(parts: [Text]) -> Text { parts.filter(part => not part.is_blank()).join(", ") }

table event_title(tag: Str) -> Str? {
  "NAME"           => "Name"
  "BIRT"           => "Birth"
  "CHR" or "BAPM"  => "Baptism"
  "DEAT"           => "Death"
  "BURI"           => "Burial"
  "CREM"           => "Cremation"
  "ADOP"           => "Adoption"
  "OCCU"           => "Occupation"
  "RESI"           => "Residence"
  "CENS"           => "Census"
  "EMIG"           => "Emigration"
  "IMMI"           => "Immigration"
  "NATU"           => "Naturalization"
  "EDUC"           => "Education"
  "RELI"           => "Religion"
  "TITL"           => "Title"
  "WILL" or "PROB" => "Will"
  "EVEN" or "FACT" => "Event"
  else             => none
}

table family_event_title(tag: Str) -> Str? {
  "MARR" => "Married"
  "DIV"  => "Divorced"
  "ENGA" => "Engagement"
  "MARB" => "Banns"
  "MARC" => "Marriage contract"
  "MARL" => "Marriage license"
  "ANUL" => "Annulment"
  else   => event_title(tag)
}
