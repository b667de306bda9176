// How people and facts are put into words.
import ./evidence/proposals { Route }
import ./rules/dates { Date }
import ./rules/details { Standing, kept_text, name_of }
import ./rules/matching { Refusal }
import ./rules/merge { Merge }
import ./rules/record { Fact, Id, Record }

pub fn fact_in_words(fact: Fact, text: Str) -> Text {
  if fact.kind == :date { dates.in_words(text) } else { text }
}

// What to call the version of a fact that isn't kept.
pub table other_version(standing: Standing) -> Str {
  :conflict => "In conflict"
  :settled  => "Set aside"
  else      => "Also"
}

pub fn lifespan(work: Merge, id: Id) -> Text {
  years(
    kept_text(work, id, :born),
    kept_text(work, id, :baptized),
    kept_text(work, id, :died),
    kept_text(work, id, :buried),
  )
}

// Such as "1790–1861" or "b. c.1735".
fn years(born: Str, baptized: Str, died: Str, buried: Str) -> Text {
  (birth, baptism) = (Date.read(born)?.brief, Date.read(baptized)?.brief)
  (death, burial) = (Date.read(died)?.brief, Date.read(buried)?.brief)
  if (birth else baptism, death else burial) is (some(start), some(end)) { return "{start}–{end}" }
  if death is some(year) { return "d. {year}" }
  if burial is some(year) { return "bur. {year}" }
  if birth is some(year) { return "b. {year}" }
  if baptism is some(year) { "bap. {year}" } else { "no dates" }
}

// One record's own name and years, whoever it's joined to.
pub fn as_recorded(person: Record) -> Text {
  "{person.name()} ({years(person.born, person.baptized, person.died, person.buried)})"
}

// A name alone seldom says who's meant.
pub fn name_and_years(work: Merge, id: Id) -> Text { "{name_of(work, id)} ({lifespan(work, id)})" }

pub fn marriage_to(work: Merge, spouse: Id) -> Text { "Marriage to {name_and_years(work, spouse)}" }

pub fn route_in_words(work: Merge, route: Route) -> Text {
  match route {
    :parent_of(id, role) => "{role.label} of {name_and_years(work, id)}"
    :spouse_of(id) => "Married to {name_and_years(work, id)}"
    :child_of(id) => "Child of {name_and_years(work, id)}"
    :resemblance => "Found in a search of both trees"
  }
}

pub fn refusal_in_words(work: Merge, refusal: Refusal) -> Text {
  match refusal {
    :same_tree => "Two people in the same tree are never joined."
    :already_joined(id) =>
      "{name_and_years(work, id)} is joined to someone else. Undo that match first."
    :different_sexes => "One is recorded as a man, and the other as a woman."
    :two_parents(role) => "Nobody can have two birth {role.name}s. Tick the one to keep."
    :own_ancestor(line) => {
      steps = (line + line[..1]).map(id => name_and_years(work, id)).join(", child of ")
      "This would make someone their own ancestor: {steps}."
    }
  }
}
