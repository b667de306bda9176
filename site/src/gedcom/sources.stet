// Reads what a source's own record says, apart from its name.
import ./entries { Entry }
import ./labels { Shared, join_known, shared_text }

// What the record of each source that's cited says beyond its name. Each note names its source.
pub fn source_notes(file: Entry, shared: Shared) -> List<Text> {
  var notes = List<Text>()
  for source in file.parts {
    if source.tag != "SOUR" { continue }
    name = shared_text(shared, source.label) else continue
    notes += notes_under(source, name, shared)
  }

  notes
}

fn notes_under(entry: Entry, name: Str, shared: Shared) -> List<Text> {
  var notes = List<Text>()
  for part in entry.parts {
    // What's under these is about a picture, the file's bookkeeping or another source.
    if part.tag is "OBJE" | "CHAN" | "SOUR" { continue }
    own = part.value.trim()
    said = shared_text(shared, part.pointer() else "") else own
    (heading, text) = match part.tag {
      "TEXT" => ("Transcript of", Text(own))
      "NOTE" | "SNOTE" => ("Note on", said)
      "REPO" => ("Repository of", join_known([said, part.value_of("NAME")] + call_numbers(part)))
      "CALN" if entry.tag != "REPO" => ("Call number of", Text(own))
      else => ("", "")
    }

    if not text.is_blank() { notes.push("{heading} {name}: {text}") }
    notes += notes_under(part, name, shared)
  }

  notes
}

fn call_numbers(repository: Entry) -> List<Text> {
  repository.values_of("CALN").map(number => "call number {number}")
}
