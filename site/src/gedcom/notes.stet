// Turns whatever has no field of its own into notes, so that it reaches the joined tree too.
import ../rules/dates
import ./entries { Entry }
import ./events { Events, kind_of }
import ./labels { Shared, join_known, join_once, shared_text, source_name }
import ./name_lines { whole_name }

pub fn person_notes(person: Entry, found: Events, shared: Shared) -> List<Text> {
  var notes = List<Text>(), seen = Set<Text>()
  for at, part in person.parts {
    title = event_title(part.tag) else unknown_title(part, shared) else {
      notes += remarks_in(part, shared)
      continue
    }

    is_first = seen.add(title)
    if not is_all_in_fields(person, at, found, shared, is_first: is_first) {
      notes.push(describe(title, part, shared))
    }

    notes += remarks_about(title.lower_ascii(), part, shared)
  }

  notes + person.parts.filter(is_challenged_link).map(_ => Text("Parentage challenged"))
}

fn is_challenged_link(line: Entry) -> Bool {
  line.tag == "FAMC"
    and not line.value.is_blank()
    and line.value_of("STAT").lower_ascii() == "challenged"
}

// A family's events, notes and sources, as one of the couple's notes.
pub fn family_notes(family: Entry, spouse: Text?, found: Events, shared: Shared) -> List<Text> {
  var notes = List<Text>()
  for at, part in family.parts {
    if part.tag == "CHIL" { continue }
    is_link = part.tag is "HUSB" | "WIFE"
    title: Str? = if is_link {
      none
    } else {
      family_event_title(part.tag) else unknown_title(part, shared)
    }

    link = if part.tag is "MARR" | "DIV" { " " } else { " with " }
    whom = spouse.map(name => link + name) else ""
    is_a_fact = is_all_in_fields(family, at, found, shared)
    if title is some(event) and not is_a_fact { notes.push(describe(event + whom, part, shared)) }
    notes += remarks_about((title else "family").lower_ascii() + whom, part, shared)
  }

  notes
}

// A tag that has no title here goes by its own name, unless it says nothing.
fn unknown_title(event: Entry, shared: Shared) -> Str? {
  if not is_detail(event.tag)
      or (value_in(event, shared).is_empty() and details_in(event, shared).is_empty()) {
    return none
  }

  event.tag.trim_prefix("_")
}

// Whether facts were taken from the record's line `at`, and say all that it does.
fn is_all_in_fields(
  record: Entry,
  at: Int,
  found: Events,
  shared: Shared,
  is_first: Bool = false,
) -> Bool {
  line = record.parts[at]
  kind = kind_of(record.tag, line.tag) else return false
  if not found.are_from(line, kind, at, is_first) { return false }
  details = details_in(line, shared)
  if not kind.is_event { return details.is_empty() }
  (date, place) = (dates.in_words(line.value_of("DATE")), line.value_of("PLAC"))
  is_bare = line.value.is_blank() or (line.value == "Y" and not details.is_empty())
  is_bare and details.all(it => it == date or it == place)
}

// The notes and sources in an entry, at any depth.
pub fn remarks_in(entry: Entry, shared: Shared) -> List<Text> {
  inner = entry.parts.flat_map(part => remarks_in(part, shared))
  if read_remark(entry, shared) is some(remark) { [remark] + inner } else { inner }
}

fn remarks_about(subject: Str, entry: Entry, shared: Shared) -> List<Text> {
  remarks_in(entry, shared).map(remark => "{remark} ({subject})")
}

fn read_remark(entry: Entry, shared: Shared) -> Text? {
  if entry.tag is not ("NOTE" | "SNOTE" | "SOUR") { return none }
  name = shared.get(entry.pointer() else "") else ([Text(entry.value.trim())] + source_name(entry))
  transcripts = (entry.part("DATA")?.values_of("TEXT") else []) + entry.values_of("TEXT")
  text = join_once(name + [entry.value_of("PAGE")] + transcripts)
  if text.is_empty() { return none }
  if entry.tag == "SOUR" { "Source: {text}" } else { text }
}

// Gives a line such as "Cremation: 3 May 1961, Glasgow".
fn describe(title: Str, event: Entry, shared: Shared) -> Text {
  text = join_known([value_in(event, shared)] + details_in(event, shared))
  if text.is_empty() { title } else { "{title}: {text}" }
}

// What's written under a line, at any depth, apart from notes and sources.
fn details_in(event: Entry, shared: Shared) -> List<Text> {
  found = event.parts
    .filter(part => is_detail(part.tag))
    .flat_map(part => [value_in(part, shared)] + details_in(part, shared))

  // The pieces of a name are often listed again under it.
  name: Text = if event.tag == "NAME" { whole_name(event) } else { "" }
  found.filter(text => not text.is_empty() and not name.contains(text))
}

// A value of Y only says that something happened.
fn value_in(line: Entry, shared: Shared) -> Text {
  value = line.value.trim()
  match line.tag {
    "NAME" => whole_name(line)
    "HUSB" => "husband"
    "WIFE" => "wife"
    _ if value is "" | "Y" => ""
    "DATE" => dates.in_words(value)
    "AGE" => "aged {value}"
    "NICK" | "_AKA" => "known as {value}"
    _ if line.pointer() is some(label) => shared_text(shared, label) else ""
    else => value
  }
}

// This lists what's left out, so that a tag nobody thought of is kept.
table is_detail(tag: Str) -> Bool {
  // These are read in other ways.
  "NOTE" or "SNOTE" or "SOUR" or "SEX" or "FAMC" or "FAMS" => false
  // Pictures, and the bookkeeping of the program that wrote the file.
  "OBJE" or "_PHOTO" or "MAP" or "FORM" or "SUBM" or "ANCI" or "DESI" => false
  "CHAN" or "CREA" or "_CREA" or "_CRE" or "_UPD" or "SDATE" or "_SDATE" => false
  "UID" or "_UID" or "_GUID" or "RIN" or "RFN" or "EXID" or "_APID" or "_FSFTID" => false
  "_COLOR" or "_SENT" or "_PRIM" or "_PREF" => false
  else                                      => true
}

table event_title(tag: Str) -> Str? {
  "NAME"             => "Name"
  "BIRT"             => "Birth"
  "CHR" or "BAPM"    => "Baptism"
  "DEAT"             => "Death"
  "BURI"             => "Burial"
  "CREM"             => "Cremation"
  "ADOP"             => "Adoption"
  "OCCU"             => "Occupation"
  "RESI"             => "Residence"
  "CENS"             => "Census"
  "EMIG"             => "Emigration"
  "IMMI"             => "Immigration"
  "NATU"             => "Naturalization"
  "EDUC"             => "Education"
  "RELI"             => "Religion"
  "TITL"             => "Title"
  "WILL" or "PROB"   => "Will"
  "CONF"             => "Confirmation"
  "GRAD"             => "Graduation"
  "ORDN"             => "Ordination"
  "RETI"             => "Retirement"
  "PROP"             => "Property"
  "DSCR"             => "Description"
  "NCHI"             => "Children"
  "ALIA"             => "Alias"
  "ASSO"             => "Associate"
  "_MILT" or "_MILI" => "Military service"
  "EVEN" or "FACT"   => "Event"
  else               => none
}

table family_event_title(tag: Str) -> Str? {
  "MARR" => "Married"
  "DIV"  => "Divorced"
  "ENGA" => "Engagement"
  "MARB" => "Banns"
  "MARC" => "Marriage contract"
  "MARL" => "Marriage license"
  "ANUL" => "Annulment"
  else   => event_title(tag)
}
