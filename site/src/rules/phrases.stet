// Compares occupations and places, without their case, accents or punctuation.
import text_search

// Whether the first says all that the second does, as "Tenant farmer" does of "Farmer".
pub fn has_every_word(fuller: Str, shorter: Str) -> Bool {
  own = words_of(fuller)
  words_of(shorter).all(word => own.has(word))
}

// Places are compared a whole part at a time, since "Kilmuir, Skye" is in Skye but "New Glasgow"
// isn't in Glasgow.
pub fn has_every_part(fuller: Str, shorter: Str) -> Bool {
  own = parts_of(fuller)
  parts_of(shorter).all(part => own.has(part)) or words_of(fuller) == words_of(shorter)
}

fn parts_of(place: Str) -> List<List<Text>> {
  parts = place.split(',').list().map(part => words_of(part).filter(word => not is_filler(word)))
  parts.filter(words => not words.is_empty())
}

fn is_filler(word: Str) -> Bool {
  word is "the" | "of" | "isle" | "island" | "parish" | "county"
}

fn words_of(phrase: Str) -> List<Text> {
  text_search.fold(phrase)
    .replace(",", " ")
    .replace(".", " ")
    .words()
    .list()
    .map(word => Text(word))
}

expect has_every_word("Kilmuir, Skye", "KILMUIR")
expect not has_every_word("Kilmuir, Skye", "Snizort, Skye")
