// Compares names across spellings, and across Gaelic and English.
import text_search
import ./name_forms

// `respelled` is McLeod for MacLeod, `translated` is Iain for John, and `partial` is John Angus
// for John.
pub type Likeness = same | respelled | translated | partial | different | unknown

pub fn Likeness.is_alike(self) -> Bool { self is not (:different | :unknown) }

// What's written where a name should be.
type Kind =
  | real
  // A bare "Mrs" names nobody. It can match the same title, but it's never a different name.
  | title
  | hidden   // "Living" is no evidence, but it says that an export has covered a real name.
  | missing  // "Unknown", "?" or a blank says nothing at all.

// A name that's ready to compare. `family` is its line in name_forms, if it has one.
pub type Name { kind: Kind, whole: Text, pub readonly word: Text, sound: Text, family: Int? }

const given_families = families(name_forms.given_names)
const surname_families = families(name_forms.surnames)

fn families(forms: Str) -> Map<Text, Int> {
  var found = Map<Text, Int>()
  for number, line in forms.lines() {
    for form in line.words() { found[sound_of(form)] = number }
  }

  found
}

// Of several given names, the first is the one that's compared. A title isn't one, unless it's all
// that there is.
pub fn Name.given(text: Str) -> Name {
  words = text.words().list()
  make_name(text, words.first_where(word => not is_a_title(word)) else text.trim(), given_families)
}

// The given names after the first, apart from initials.
pub fn Name.later_given(text: Str) -> List<Name> {
  words = text.words().list().filter(word => not is_a_title(word))
  words[min(1, words.size)..].filter(word => not are_initials(word)).map(word => Name.given(word))
}

// "W.M." is two initials, though "Wm." is William.
fn are_initials(word: Str) -> Bool {
  word.split('.').list().all(piece => text_search.fold(piece).char_count() <= 1)
}

fn is_a_title(word: Str) -> Bool { name_forms.titles.has(word.trim_suffix(".").lower_ascii()) }

pub fn Name.surname(text: Str) -> Name { make_name(text, text, surname_families) }

fn make_name(whole: Str, word: Str, known: Map<Text, Int>) -> Name {
  sound = sound_of(word)
  Name { kind: kind_of(word, sound), whole, word, sound, family: known.get(sound) }
}

fn kind_of(word: Str, sound: Str) -> Kind {
  match without_brackets(word).lower_ascii() {
    "living" | "private" => :hidden
    "unknown" | "nn" | "n.n." => :missing
    _ if sound.is_empty() => :missing
    _ if is_a_title(word) => :title
    else => :real
  }
}

fn without_brackets(word: Str) -> Str {
  match (word.bytes.first(), word.bytes.last()) {
    (some('[' | '(' | '<'), some(']' | ')' | '>')) => word[1..word.size - 1]
    else => word
  }
}

pub fn Name.is_real(self) -> Bool { @kind == :real }

pub fn Name.compare(self, other: Name) -> Likeness {
  if @kind is :hidden | :missing or other.kind is :hidden | :missing { return :unknown }
  if @whole == other.whole { return :same }
  if @word == other.word { return :partial }
  if @sound == other.sound { return :respelled }
  if @kind == :title or other.kind == :title { return :unknown }
  if @is_initial_of(other) or other.is_initial_of(self) { return :unknown }
  if @family is not none and other.family is not none {
    if @family != other.family { return :different }
    if not is_slip(@sound, other.sound) { return :translated }
  }

  if is_slip(@sound, other.sound) { :respelled } else { :different }
}

fn Name.is_initial_of(self, other: Name) -> Bool {
  @sound.size == 1 and other.word.starts_with(@word.trim_suffix("."))
}

// Whether this says all that the other does.
pub fn Name.covers(self, other: Name) -> Bool {
  match other.kind {
    :real | :title => @compare(other).is_alike()
    :hidden => @kind != :missing
    :missing => true
  }
}

// Evens out what clerks spelled as they pleased: accents, Mac and Mc, c and k, and double letters.
// Mac becomes a capital M, so that it adds little to a name's length.
fn sound_of(name: Str) -> Text {
  plain = text_search.fold(name).replace("’", "'")
  stem = plain.strip_prefix("mac") else plain.strip_prefix("mc") else plain.strip_prefix("m'")
  evened = (stem else plain).replace("ch", "c").replace("k", "c").replace("y", "i")
  var sound: Text = if stem is none { "" } else { "M" }, previous: Char = ' '
  for letter in evened.chars {
    is_letter = letter is 'a'..='z' or Int(letter) > 127
    if is_letter and letter != previous { sound.push_char(letter) }
    previous = letter
  }

  sound
}

// A short name allows no slip, or Jean would be Joan. Nor does the first letter, or Donald would
// be Ronald.
fn is_slip(a: Str, b: Str) -> Bool {
  start = if a.starts_with("M") { 2 } else { 1 }
  if a.first_bytes(start) != b.first_bytes(start) { return false }
  allowed = (min(a.size, b.size) - 1) / 4
  allowed > 0 and (a.size - b.size).abs() <= allowed and edit_distance(a, b) <= allowed
}

fn edit_distance(a: [u8], b: [u8]) -> Int {
  var row = List.filled_by(b.size + 1, column => column)
  for letter in a {
    var next: List<Int> = [row[0] + 1]
    for column, other in b {
      replaced = row[column] + (if letter == other { 0 } else { 1 })
      next.push(min(replaced, min(row[column + 1], next[column]) + 1))
    }

    row = next
  }

  row[b.size]
}
