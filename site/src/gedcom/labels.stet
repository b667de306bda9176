// What a file's labels stand for, wherever one record points to another.
import crc
import ./entries { Entry }
import ./name_lines { whole_name }

// The text of each shared note, and the name of each person, repository and source that's cited, by
// its label. A source's name has several parts.
pub type Shared = Map<Text, List<Text>>

// `text` is what the file was parsed from.
pub fn shared_texts(file: Entry, text: Str) -> Shared {
  var texts = cited_sources(file, text)
  for entry in file.parts {
    if entry.label.is_empty() { continue }
    if entry.tag is "NOTE" | "SNOTE" { texts[entry.label] = [entry.value] }
    if entry.tag == "REPO" { texts[entry.label] = [entry.value, entry.value_of("NAME")] }
    if entry.tag == "INDI" and entry.part("NAME") is some(name) {
      texts[entry.label] = [whole_name(name)]
    }
  }

  texts
}

pub fn shared_text(shared: Shared, label: Str) -> Text? { join_once(try shared.get(label)) }

// The name of each source that's cited, by its label. `text` is the file's.
fn cited_sources(file: Entry, text: Str) -> Map<Text, List<Text>> {
  records = Map.of(file.parts.filter(it => it.tag == "SOUR"), it => (it.label, source_name(it)))
  checksum = crc.crc32(0, text).hex(8)
  var cited = Map<Text, List<Text>>()
  for label in file.parts.flat_map(labels_cited) {
    // The other researcher's program is likely to have used the same label for something else.
    cited[label] = if records.get(label) is some(name) and not name.is_empty() {
      name
    } else {
      ["Untitled source {label.replace("@", "")} in file {checksum}"]
    }
  }

  cited
}

fn labels_cited(entry: Entry) -> List<Text> {
  entry.parts.flat_map(part => {
    inner = labels_cited(part)
    if part.tag == "SOUR" and part.pointer() is some(label) { [label] + inner } else { inner }
  })
}

// A source's title, author and publisher, so far as it has them.
pub fn source_name(source: Entry) -> List<Text> {
  titles = [source.value_of("TITL"), source.value_of("ABBR"), Text(source.value.trim())]
  title = titles.first_where(it => not it.is_empty()) else ""
  [title, source.value_of("AUTH"), source.value_of("PUBL")].filter(it => not it.is_empty())
}

pub fn join_known(parts: [Text]) -> Text { parts.filter(part => not part.is_blank()).join(", ") }

pub fn join_once(parts: [Text]) -> Text { join_known(Set.of(parts).map(it => it)) }
