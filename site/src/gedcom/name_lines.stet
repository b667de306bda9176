// Reads the name on a NAME line.
import ./entries { Entry }

// The surname is between slashes, as in "Donald /MacLeod/ Og" or "John/Iain /MacLeod/".
pub fn read_name(name: Entry) -> (Text, Text) {
  if name.value.is_blank() { return (name.value_of("GIVN"), name.value_of("SURN")) }
  spaced = " {name.value}"
  opens_a_word = (spaced.cut_text(" /").1 else "").has('/')
  (before, rest) = if opens_a_word { spaced.cut_text(" /") } else { spaced.cut('/') }
  (surname, after) = (rest else "").cut_last('/')
  given = "{before} {after else ""}"
  (given.words().list().join(" "), surname.trim())
}

pub fn whole_name(name: Entry) -> Text {
  (given, surname) = read_name(name)
  "{given} {surname}".trim()
}
