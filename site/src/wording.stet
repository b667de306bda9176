// How people and facts are put into words.
import ./rules/dates { Date }
import ./rules/details { kept_text, name_of }
import ./rules/merge { Merge }
import ./rules/record { Fact, Id }

pub fn fact_in_words(fact: Fact, text: Str) -> Text {
  if fact.kind == :date { dates.in_words(text) } else { text }
}

// Such as "1790–1861" or "b. c.1735".
pub fn lifespan(work: Merge, id: Id) -> Text {
  born = Date.read(kept_text(work, id, :born))?.brief
  baptized = Date.read(kept_text(work, id, :baptized))?.brief
  if Date.read(kept_text(work, id, :died)) is some(death) {
    return if (born else baptized) is some(start) {
      "{start}–{death.brief}"
    } else {
      "d. {death.brief}"
    }
  }

  if born is some(year) { return "b. {year}" }
  if baptized is some(year) { "bap. {year}" } else { "no dates" }
}

// A name alone seldom says who's meant.
pub fn name_and_years(work: Merge, id: Id) -> Text { "{name_of(work, id)} ({lifespan(work, id)})" }
