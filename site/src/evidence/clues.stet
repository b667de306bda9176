// Weighs the evidence that two records are one person. In a clan a name proves little, so dates
// and relatives count for more.
import ../rules/archive { Pair }
import ../rules/dates { Date, Span, in_words }
import ../rules/details { fuller_side }
import ../rules/merge { Merge }
import ../rules/names { Likeness }
import ../rules/record { Fact, Id, Kind, Record, Role }
import ../wording
import ./profiles {
  Profile, are_generations_apart, could_be_one, is_close, share_a_name, shared_later_name,
}

const strong_score = 10
const likely_score = 6
const death_weight = 2
const marriage_weight = death_weight
const objection = -2
const grave_objection = -4

// Two dates that are more whole years apart than this can't be of one event.
const most_years_of_error = 3

// A negative weight counts against the match, and a clue that weighs nothing is a caution.
pub data Clue { text: Text, weight: Int }

pub table Strength  | label: Str {
  strong            | "Strong match"
  likely            | "Likely match"
  doubtful          | "Doubtful"
  generations_apart | "Different generations"
}

// Only a plausible match is offered from the search of both trees, or counts as a rival.
pub fn Strength.is_plausible(self) -> Bool { self is :strong | :likely }

pub data Assessment { clues: List<Clue>, score: Int, strength: Strength }

pub fn assess(work: Merge, known: [Profile], pair: Pair) -> Assessment {
  claim if may_be_brothers(known, pair) { result.strength != :strong }
  claim if result.strength == :strong {
    every id in [pair.first, pair.second] {
      known[id].given.is_real() and not known[id].has_unread_birth
    }
  }

  clues = own_clues(work, known, pair) + family_clues(work, known, pair)
  score = clues.sum(clue => clue.weight)
  worst = clues.map(clue => clue.weight).min() else 0

  // A dead child and the next one to get the name agree in nearly everything, so no amount of
  // agreement outweighs a grave objection.
  strength: Strength = if are_generations_apart(known, pair) {
    :generations_apart
  } else if score < likely_score or worst <= grave_objection {
    :doubtful
  } else if score < strong_score or worst <= objection or leaves_doubt(known, pair) {
    :likely
  } else {
    :strong
  }

  Assessment { clues, score, strength }
}

// Brothers share their parents and much else, so it takes names and births to tell them apart.
fn leaves_doubt(known: [Profile], pair: Pair) -> Bool {
  may_be_brothers(known, pair)
    or has_unclear_name_or_birth(known[pair.first])
    or has_unclear_name_or_birth(known[pair.second])
}

fn has_unclear_name_or_birth(person: Profile) -> Bool {
  not person.given.is_real() or person.has_unread_birth
}

fn may_be_brothers(known: [Profile], pair: Pair) -> Bool {
  shared_later_name(known[pair.first], known[pair.second]) is not none
}

fn clue(weight: Int, take text: Text) -> Clue? { Clue { text, weight } }

fn own_clues(work: Merge, known: [Profile], pair: Pair) -> List<Clue> {
  a = work.record(pair.first)
  b = work.record(pair.second)
  first = known[pair.first]
  second = known[pair.second]
  found = [
    later_name_clue(first, second)
      else name_clue("given name", first.given.compare(second.given), a.given, b.given, 2),
    name_clue("surname", first.surname.compare(second.surname), a.surname, b.surname, 1),
    if are_generations_apart(known, pair) {
      clue(-10, "Born at least {profiles.years_apart(known, pair)} years apart")
    } else {
      date_clue("birth", first.birth, second.birth, 3)
    },
    unread_birth_clue(first, second),
    date_clue("death", first.death, second.death, death_weight),
    early_death_clue(known, first, second, a),
    early_death_clue(known, second, first, b),
    phrase_clue("birthplaces", :place, a.birthplace, b.birthplace),
    phrase_clue("occupations", :phrase, a.occupation, b.occupation),
  ]
  found.filter_map(it => it)
}

fn name_clue(what: Str, likeness: Likeness, a: Str, b: Str, weight: Int) -> Clue? {
  match likeness {
    :same => clue(weight, "The same {what}")
    :respelled => clue(weight, "{b} is a spelling of {a}")
    :translated => clue(weight, "{b} is a form of {a}")
    :partial => clue(weight, "The same first name")
    :different => clue(-3 * weight, "{a} and {b} are different names")
    :unknown => none
  }
}

fn later_name_clue(first: Profile, second: Profile) -> Clue? {
  (a, b) = try shared_later_name(first, second)
  name = if a == b { a } else { "{a} or {b}" }
  clue(1, "Both are called {name}, but only one as a first name")
}

fn date_clue(event: Str, first: Span?, second: Span?, weight: Int) -> Clue? {
  (a, b) = (try first, try second)
  gap = a.years_from(b)
  if gap > most_years_of_error {
    return clue(grave_objection, "The {event}s are at least {gap} years apart")
  }

  if not (is_close(a) and is_close(b)) { return none }
  if a == b and a.from == a.to { return clue(weight + 2, "The very same day of {event}") }
  if a.overlaps(b) { return clue(weight, "The dates of {event} fit") }
  clue(1, "The dates of {event} are close")
}

fn unread_birth_clue(first: Profile, second: Profile) -> Clue? {
  match (first.has_unread_birth, second.has_unread_birth) {
    (true, true) => clue(0, "The dates of birth can't be read")
    (false, false) => none
    else => clue(0, "One date of birth can't be read")
  }
}

// A father can die a few months before his child is born, so that's allowed a year.
fn early_death_clue(known: [Profile], one: Profile, other: Profile, dead: Record) -> Clue? {
  death = try one.death
  if other.birth is some(birth) and death.to < birth.from {
    return clue(-6, "One was dead ({end_of(dead)}) before the other was born")
  }

  latest = death.later_by(0, 1).to
  if other.children.any(child => known[child].birth is some(born) and born.from > latest) {
    return clue(-6, "One was dead ({end_of(dead)}) before the other's child was born")
  }

  if not other.weddings.any(wedding => death.to < wedding.span.from) { return none }
  clue(-6, "One was dead ({end_of(dead)}) before the other's marriage")
}

fn end_of(dead: Record) -> Text {
  Date.read(dead.died)?.words else "buried {in_words(dead.buried)}"
}

fn phrase_clue(what: Str, kind: Kind, a: Str, b: Str) -> Clue? {
  if a.is_empty() or b.is_empty() { return none }
  if fuller_side(kind, a, b) is none {
    clue(-1, "The {what} differ")
  } else {
    clue(1, "The {what} fit")
  }
}

fn family_clues(work: Merge, known: [Profile], pair: Pair) -> List<Clue> {
  spouses = pairings(work.record(pair.first).spouses, work.record(pair.second).spouses)
  children = pairings(known[pair.first].children, known[pair.second].children)
  Role.all.filter_map(role => parent_clue(work, known, pair, role))
    + kin_clues(work, known, spouses, "spouse", "spouses")
    + marriage_clues(work, known, pair)
    + kin_clues(work, known, children, "child", "children")
}

// A man may marry two Marys, so marriages that are far apart object only if the wives are joined.
fn marriage_clues(work: Merge, known: [Profile], pair: Pair) -> List<Clue> {
  var in_favor = List<Clue>(), widest_gap = 0
  for a in known[pair.first].weddings {
    for b in known[pair.second].weddings {
      spouses = Pair { first: a.spouse, second: b.spouse }
      (are_joined, gap) = (work.matching.has(spouses), a.span.years_from(b.span))
      if are_joined { widest_gap = max(widest_gap, gap) }
      if gap > most_years_of_error or not (are_joined or look_alike(work, known, spouses)) {
        continue
      }

      if date_clue("marriage", a.span, b.span, marriage_weight) is some(found) {
        in_favor.push(found)
      }
    }
  }

  against = if widest_gap > most_years_of_error {
    clue(objection, "The marriages are at least {widest_gap} years apart")
  } else {
    none
  }

  [in_favor.max_by(it => it.weight), against].filter_map(it => it)
}

pub fn pairings(firsts: [Id], seconds: [Id]) -> List<Pair> {
  claim every pair: Pair {
    result.has(pair) == (firsts.has(pair.first) and seconds.has(pair.second))
  }

  firsts.flat_map(first => seconds.map(second => Pair { first, second }))
}

fn parent_clue(work: Merge, known: [Profile], pair: Pair, role: Role) -> Clue? {
  parents = try work.parents_of(pair, role)
  name = work.record(parents.first).name()
  if work.matching.has(parents) { return clue(3, "The same {role.name}: {name}") }
  if look_alike(work, known, parents) { return clue(1, "A similar {role.name}: {name}") }
  if not parents_clash(work, known, pair, role) { return none }
  both = [parents.first, parents.second].map(id => wording.as_recorded(work.record(id)))
  clue(objection, "Different {role.name}s: {both.join(" and ")}")
}

// Whether the pair's fathers, or their mothers, seem to be two people and not one.
pub fn parents_clash(work: Merge, known: [Profile], pair: Pair, role: Role) -> Bool {
  parents = work.parents_of(pair, role) else return false
  work.has_two_parents(pair, role) or (work.is_open(parents) and not could_be_one(known, parents))
}

fn kin_clues(work: Merge, known: [Profile], kin: [Pair], one: Str, many: Str) -> List<Clue> {
  same = given_names(work, kin.filter(pair => work.matching.has(pair)))

  // A pair that shares only a later name mustn't use up someone who has a better likeness.
  alike = kin.filter(pair => look_alike(work, known, pair))
  similar = given_names(work, alike.sorted_by(pair => may_be_brothers(known, pair)))
  var clues = List<Clue>()
  if not same.is_empty() {
    noun = if same.size == 1 { one } else { many }
    clues.push(Clue { text: "The same {noun}: {same.join(", ")}", weight: 3 })
  }

  if not similar.is_empty() {
    start = if similar.size == 1 { "A similar {one}" } else { "Similar {many}" }
    clues.push(Clue { text: "{start}: {similar.join(", ")}", weight: min(similar.size, 3) })
  }

  clues
}

fn look_alike(work: Merge, known: [Profile], pair: Pair) -> Bool {
  work.is_open(pair) and could_be_one(known, pair) and share_a_name(known, pair)
}

// Each relative counts once, even if they resemble two in the other tree.
fn given_names(work: Merge, pairs: [Pair]) -> List<Text> {
  var counted = List<Id>(), found = List<Text>()
  for pair in pairs {
    if counted.has(pair.first) or counted.has(pair.second) { continue }
    counted.extend([pair.first, pair.second])
    relative = work.record(pair.first)
    found.push(if relative.given.is_empty() { relative.name() } else { relative.given })
  }

  found
}
