// Reads what a GEDCOM file says of its sources.
import crc
import ./entries { Entry }
import ./people { Shared, join_known, shared_text }

// The title, author and publisher of each source that's cited, by its label. `text` is the file's.
pub fn cited_sources(file: Entry, text: Str) -> Map<Text, List<Text>> {
  records = Map.of(file.parts.filter(it => it.tag == "SOUR"), it => (it.label, name_parts(it)))
  checksum = crc.crc32(0, text).hex(8)
  var cited = Map<Text, List<Text>>()
  for label in file.parts.flat_map(labels_cited) {
    // The other researcher's program is likely to have used the same label for something else.
    cited[label] = if records.get(label) is some(name) and not name.is_empty() {
      name
    } else {
      ["Untitled source {label.replace("@", "")} in file {checksum}"]
    }
  }

  cited
}

fn labels_cited(entry: Entry) -> List<Text> {
  entry.parts.flat_map(part => {
    inner = labels_cited(part)
    if part.tag == "SOUR" and part.pointer() is some(label) { [label] + inner } else { inner }
  })
}

pub fn name_parts(source: Entry) -> List<Text> {
  titles = [source.value_of("TITL"), source.value_of("ABBR"), Text(source.value.trim())]
  title = titles.first_where(it => not it.is_empty()) else ""
  [title, source.value_of("AUTH"), source.value_of("PUBL")].filter(it => not it.is_empty())
}

// What the record of each source that's cited says beyond its name. Each note names its source.
pub fn source_notes(file: Entry, shared: Shared) -> List<Text> {
  var notes = List<Text>()
  for source in file.parts {
    if source.tag != "SOUR" { continue }
    name = shared_text(shared, source.label) else continue
    notes += details_in(source, name, shared)
  }

  notes
}

fn details_in(entry: Entry, name: Str, shared: Shared) -> List<Text> {
  var notes = List<Text>()
  for part in entry.parts {
    // What's under these is about a picture, the file's bookkeeping or another source.
    if part.tag is "OBJE" | "CHAN" | "SOUR" { continue }
    own = part.value.trim()
    said = shared_text(shared, part.pointer() else "") else own
    (heading, text) = match part.tag {
      "TEXT" => ("Transcript of", Text(own))
      "NOTE" | "SNOTE" => ("Note on", said)
      "REPO" => ("Repository of", join_known([said, part.value_of("NAME")] + call_numbers(part)))
      "CALN" if entry.tag != "REPO" => ("Call number of", Text(own))
      else => ("", "")
    }

    if not text.is_blank() { notes.push("{heading} {name}: {text}") }
    notes += details_in(part, name, shared)
  }

  notes
}

fn call_numbers(repository: Entry) -> List<Text> {
  repository.values_of("CALN").map(number => "call number {number}")
}
