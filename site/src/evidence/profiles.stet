// Each record's names and dates, read once so that comparing them is quick.
import ../rules/archive { Archive, Pair }
import ../rules/dates { Date, Span }
import ../rules/matching { sexes_agree }
import ../rules/names { Name }
import ../rules/record { Id, Record, Role, Sex }

const years_in_a_generation = 15
const youngest_parent = 16
const oldest_parent = 65
const youngest_to_marry = 14
const oldest_to_marry = 80
const longest_life = 105

// A marriage whose date can be read.
pub data Wedding { spouse: Id, span: Span }

pub data Profile {
  given: Name,
  later_names: List<Name>,
  surname: Name,
  sex: Sex,
  birth: Span?,
  has_unread_birth: Bool,  // The record has a date of birth, but it can't be read.
  death: Span?,  // With no date of death, it comes from the burial.
  era: Span?,  // When they can have been born. With no date of their own, it comes from relatives.
  children: List<Id> = [],
  weddings: List<Wedding>,
}

pub fn profiles_of(both: Archive) -> List<Profile> {
  claim result.size == both.records.size
  claim every id in 0..result.size {
    every child in 0..result.size {
      result[id].children.has(child)
        == (both.records[child].father == id or both.records[child].mother == id)
    }
  }

  var profiles = own_profiles(both)
  for id, person in both.records {
    invariant every at in 0..profiles.size {
      every child in 0..profiles.size {
        profiles[at].children.has(child)
          == (child < id and (both.records[child].father == at or both.records[child].mother == at))
      }
    }

    for role in Role.all {
      if person.parent(role) is some(parent) { profiles[parent].children.push(id) }
    }
  }

  // Each pass carries the dates at least one generation further. Beyond three, they say little.
  for _ in 0..3 {
    for id, person in both.records {
      if not is_close(profiles[id].birth) {
        profiles[id].era = era_from_relatives(profiles, id, person)
      }
    }
  }

  profiles
}

fn own_profiles(both: Archive) -> List<Profile> {
  claim result.size == both.records.size
  claim every profile in result { profile.children.is_empty() }

  List.filled_by(both.records.size, id => own_profile(both.records[id], weddings_of(both, id)))
}

fn weddings_of(both: Archive, id: Id) -> List<Wedding> {
  both.records[id].spouses.filter_map(spouse => {
    date = try Date.read(both.marriage_fact(id, spouse, :married))
    Wedding { spouse, span: date.span }
  })
}

fn own_profile(person: Record, take weddings: List<Wedding>) -> Profile {
  claim result.children.is_empty()

  born = Date.read(person.born)
  birth = birth_of(born, Date.read(person.baptized))
  Profile {
    given: Name.given(person.given),
    later_names: Name.later_given(person.given),
    surname: Name.surname(person.surname),
    sex: person.sex,
    birth,
    has_unread_birth: born is none and not person.born.is_empty(),
    death: Date.read(person.died)?.span else Date.read(person.buried)?.span.month_up_to(),
    era: birth,
    weddings,
  }
}

// A baptism is taken for an infant's. It stands in for a date of birth that's missing, or that's
// only a limit which it fits.
fn birth_of(born: Date?, baptized: Date?) -> Span? {
  by_baptism = baptized?.span.later_by(-1, 0) else return born?.span
  given = born else return by_baptism
  if not (given.is_a_limit and given.span.overlaps(by_baptism)) { return given.span }

  // A baptism that's vague too mustn't undo what the limit says.
  if is_close(by_baptism) { by_baptism } else { given.span.shared_with(by_baptism) }
}

fn era_from_relatives(profiles: [Profile], id: Id, person: Record) -> Span? {
  var era = profiles[id].era
  narrow(edit era, profiles[id].death?.later_by(-longest_life, 0))
  for wedding in profiles[id].weddings {
    narrow(edit era, wedding.span.later_by(-oldest_to_marry, -youngest_to_marry))
  }

  for parent in Role.all.filter_map(role => person.parent(role)) {
    narrow(edit era, profiles[parent].era?.later_by(youngest_parent, oldest_parent))
  }

  for child in profiles[id].children {
    narrow(edit era, profiles[child].era?.later_by(-oldest_parent, -youngest_parent))
  }

  era
}

// A limit that contradicts what's known already is ignored.
fn narrow(edit era: Span?, limit: Span?) {
  bound = limit else return
  known = era else bound
  if known.overlaps(bound) { era = known.shared_with(bound) }
}

// Whether a date is close enough to count as evidence, which "before 1823" isn't.
pub fn is_close(span: Span?) -> Bool { span is some(known) and known.years_wide() <= 12 }

// The fewest years that can lie between the two births.
pub fn years_apart(profiles: [Profile], pair: Pair) -> Int {
  first = profiles[pair.first].era else return 0
  first.years_from(profiles[pair.second].era else return 0)
}

pub fn are_generations_apart(profiles: [Profile], pair: Pair) -> Bool {
  years_apart(profiles, pair) >= years_in_a_generation
}

// Whether nothing in the two records themselves rules a match out.
pub fn could_be_one(profiles: [Profile], pair: Pair) -> Bool {
  first = profiles[pair.first]
  second = profiles[pair.second]
  sexes_agree(first.sex, second.sex)
    and not are_generations_apart(profiles, pair)
    and (first.given.compare(second.given) != :different
      or shared_later_name(first, second) is not none)
}

pub fn share_a_name(profiles: [Profile], pair: Pair) -> Bool {
  first = profiles[pair.first]
  second = profiles[pair.second]
  (first.given.compare(second.given).is_alike() or shared_later_name(first, second) is not none)
    and first.surname.compare(second.surname) != :different
}

// A name that one record has first and the other has later, as each of them writes it. It's none if
// their first names are alike, which says more.
pub fn shared_later_name(a: Profile, b: Profile) -> (Text, Text)? {
  shared: (Text, Text) = if later_form(a, b.given) is some(word) {
    (word, b.given.word)
  } else {
    (a.given.word, try later_form(b, a.given))
  }

  if a.given.compare(b.given).is_alike() { none } else { shared }
}

fn later_form(person: Profile, name: Name) -> Text? {
  person.later_names.first_where(later => later.compare(name).is_alike())?.word
}
