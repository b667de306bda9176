// GEDCOM's syntax. Each line has a level, perhaps a label such as @I1@, a tag and a value, and
// belongs to the last line that had a lower level.

// The standard allows 99 levels, and 255 bytes in a whole line.
const max_level = 99
const max_value_bytes = 200

// A value is text, unless it points to a label. A file doubles each at sign in text, and an Entry
// doesn't.
pub data Entry {
  label: Text = "",
  tag: Text,
  value: Text = "",
  is_pointer: Bool = false,
  parts: List<Entry> = [],
}

pub fn Entry.part(self, tag: Str) -> read Entry? { @parts.first_where(part => part.tag == tag) }

pub fn Entry.value_of(self, tag: Str) -> Text { (@part(tag)?.value else "").trim() }

// The values of all the lines that have this tag, but for those that are blank.
pub fn Entry.values_of(self, tag: Str) -> List<Text> {
  @parts.filter(it => it.tag == tag and not it.value.is_blank()).map(it => Text(it.value.trim()))
}

// The label that this line points to, if its value is one.
pub fn Entry.pointer(self) -> Text? {
  if @is_pointer { @value.trim() } else { none }
}

// Returns an entry whose parts are the file's records. Lines that make no sense are skipped.
pub fn parse(text: Str) -> Entry {
  var open: List<Entry> = [Entry { tag: "" }]
  for line in text.replace("\r", "\n").lines() {
    (level, entry) = parse_line(line) else continue
    if level >= open.size { continue }
    close_down_to(edit open, level)
    match entry.tag {
      "CONC" => open[level].value += entry.value
      "CONT" => open[level].value += "\n{entry.value}"
      else => open.push(entry)
    }
  }

  close_down_to(edit open, 0)
  open.remove(0)
}

fn close_down_to(edit open: List<Entry>, level: Int) {
  while open.size > level + 1 {
    finished = open.remove(open.size - 1)
    open[open.size - 1].parts.push(unescaped(finished))
  }
}

// This waits for the whole value, since a line may have been folded between two at signs.
fn unescaped(take entry: Entry) -> Entry {
  if not entry.value.has('@') { return entry }
  value = entry.value.trim()
  entry.is_pointer = value.starts_with("@") and value.ends_with("@") and not value.starts_with("@@")
  if not entry.is_pointer { entry.value = entry.value.replace("@@", "@") }
  entry
}

fn parse_line(line: Str) -> (Int, Entry)? {
  (number, some(rest)) = line.trim_start().cut(' ') else return none
  level = try number.to_int()
  if not 0 <= level <= max_level { return none }
  (word, after) = rest.trim_start().cut(' ')
  if not word.starts_with("@") { return (level, Entry { tag: word, value: after else "" }) }
  (tag, value) = (try after).trim_start().cut(' ')
  (level, Entry { label: word, tag, value: value else "" })
}

// Writes entries as the lines of a file.
pub fn format(records: [Entry]) -> Text {
  var file = ""
  for entry in records { add_entry(edit file, entry, 0) }
  file
}

fn add_entry(edit file: Text, entry: Entry, level: Int) {
  var start = if entry.label.is_empty() {
    "{level} {entry.tag}"
  } else {
    "{level} {entry.label} {entry.tag}"
  }

  // A reader takes a carriage return for the end of a line too.
  value = escaped(entry).replace("\r\n", "\n").replace("\r", "\n")
  for line in value.split('\n') {
    var rest: Str = line
    loop {
      piece = first_piece(rest)
      file += if piece.is_empty() { "{start}\n" } else { "{start} {piece}\n" }
      rest = rest[piece.size..]
      if rest.is_empty() { break }
      start = "{level + 1} CONC"
    }

    start = "{level + 1} CONT"
  }

  for part in entry.parts { add_entry(edit file, part, level + 1) }
}

fn escaped(entry: Entry) -> Text {
  if entry.is_pointer { return entry.value }
  var text = "", rest: Str = entry.value

  // A date's calendar, as in "@#DJULIAN@ 1730", isn't text.
  while entry.tag == "DATE"
      and rest.cut_text("@#") is (before, some(opened))
      and opened.cut('@') is (calendar, some(after)) {
    text += "{before.replace("@", "@@")}@#{calendar}@"
    rest = after
  }

  text + rest.replace("@", "@@")
}

// Many programs trim each line, so a long one is folded inside a word if it can be.
fn first_piece(text: Str) -> Str {
  if text.size <= max_value_bytes { return text }
  for limit in reverse max_value_bytes / 2..=max_value_bytes {
    piece = piece_within(text, limit)
    if not piece.ends_with(" ") and not text[piece.size..].starts_with(" ") { return piece }
  }

  piece_within(text, max_value_bytes)
}

// A doubled at sign stays on one line.
fn piece_within(text: Str, limit: Size) -> Str {
  piece = text.first_bytes(limit)
  if piece.replace("@@", "").ends_with("@") { piece.trim_suffix("@") } else { piece }
}
