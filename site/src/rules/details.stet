// The facts of the joined tree, each with whose research supplied it.
import ./archive { Pair, Side }
import ./dates { Date }
import ./joined { Credit, credit_each, pair_of, record_on }
import ./merge { Merge }
import ./names { Name }
import ./phrases { has_every_part, has_every_word }
import ./record { Fact, Id, Kind, full_name }

pub data Version { text: Text, credit: Credit }

// A `variant` fits the other version, as "about 1791" does "12 March 1790", and a `conflict`
// doesn't. Either is `settled` once the members have chosen.
pub type Standing = undisputed | variant | conflict | settled

pub data Detail { key fact: Fact, kept: Version, other: Version?, standing: Standing }

// Makes one detail from what each researcher wrote. Until a conflict is settled, the first
// researcher's version is the one that's shown.
pub fn reconcile(fact: Fact, first: Str, second: Str, choice: Side?) -> Detail? {
  claim (result is none) == (first.is_empty() and second.is_empty())
  claim if result is some(detail) { detail.fact == fact }

  // Each researcher is credited with just what they wrote, and none of it is lost.
  claim supplied_by(result, :first) == first and supplied_by(result, :second) == second
  claim if result is some(detail) { is_well_formed(detail) }

  claim if result is some(detail) and detail.other is not none and choice is some(side) {
    detail.kept.credit == Credit.of(side)
  }

  if first.is_empty() and second.is_empty() { return none }
  if first == second { return undisputed(fact, first, :both) }
  if second.is_empty() { return undisputed(fact, first, :first) }
  if first.is_empty() { return undisputed(fact, second, :second) }

  fuller = fuller_side(fact.kind, first, second)
  standing: Standing = if choice is not none {
    :settled
  } else if fuller is none {
    :conflict
  } else {
    :variant
  }

  (a, b) = (Version { text: first, credit: :first }, Version { text: second, credit: :second })
  (kept, other) = if (choice else fuller else :first) == :first { (a, b) } else { (b, a) }
  Detail { fact, kept, other, standing }
}

// What a detail credits to one researcher.
pub spec fn supplied_by(found: Detail?, side: Side) -> Str {
  detail = found else return ""
  if detail.kept.credit.includes(side) { return detail.kept.text }
  if detail.other is some(other) and other.credit.includes(side) { other.text } else { "" }
}

// No version is blank, and if there are two, each is from a different researcher.
pub spec fn is_well_formed(detail: Detail) -> Bool {
  not detail.kept.text.is_empty()
    and if detail.other is some(other) {
      not other.text.is_empty()
        and detail.kept.credit != :both
        and other.credit != :both
        and other.credit != detail.kept.credit
    }
}

fn undisputed(fact: Fact, text: Str, credit: Credit) -> Detail {
  Detail { fact, kept: Version { text, credit }, other: none, standing: :undisputed }
}

// Which of two versions says more, or none if they contradict each other. If they fit and neither
// says more, it's the first.
pub fn fuller_side(kind: Kind, first: Str, second: Str) -> Side? {
  if says_as_much(kind, first, second) { return :first }
  if says_as_much(kind, second, first) { return :second }
  if kind == :date and are_about_one_time(first, second) { :first } else { none }
}

fn are_about_one_time(first: Str, second: Str) -> Bool {
  (a, b) = (Date.read(first) else return false, Date.read(second) else return false)
  a.is_about and b.is_about and a.span.overlaps(b.span)
}

fn says_as_much(kind: Kind, text: Str, other: Str) -> Bool {
  match kind {
    :given_name => {
      own = text.words().list().map(word => Name.given(word))
      other.words().list().all(word => own.any(name => name.covers(Name.given(word))))
    }
    :surname => Name.surname(text).covers(Name.surname(other))
    :date => Date.read(text) is some(a) and Date.read(other) is some(b) and b.span.contains(a.span)
    :place => has_every_part(text, other)
    :phrase => has_every_word(text, other)
  }
}

// What a fact would be if these two records were one person.
pub fn detail_of_pair(work: Merge, pair: Pair, fact: Fact, choice: Side?) -> Detail? {
  reconcile(fact, work.record(pair.first).fact(fact), work.record(pair.second).fact(fact), choice)
}

// What this researcher wrote of someone, which is empty if they wrote nothing.
pub spec fn says_fact(work: Merge, side: Side, id: Id, fact: Fact) -> Str {
  own = record_on(work, id, side) else return ""
  work.record(own).fact(fact)
}

pub fn detail(work: Merge, id: Id, fact: Fact) -> Detail? {
  claim supplied_by(result, work.archive().side_of(id)) == work.record(id).fact(fact)

  // Someone who isn't joined, or no longer is, has nothing from the other tree.
  claim work.is_joined(id) or supplied_by(result, work.archive().side_of(id).other()).is_empty()

  // Someone who is has the other record's version too, and the one that was chosen is kept.
  claim if work.matching.matches[id] is some(other) {
    supplied_by(result, work.archive().side_of(other)) == work.record(other).fact(fact)
      and if work.choice(Pair.of(id, other), :fact(fact)) is some(side)
          and result?.other is not none {
            result?.kept.credit == Credit.of(side)
          }
  }

  claim every side: Side { supplied_by(result, side) == says_fact(work, side, id, fact) }
  claim if result is some(found) { found.fact == fact and is_well_formed(found) }

  if pair_of(work, id) is some(pair) {
    return detail_of_pair(work, pair, fact, work.choice(pair, :fact(fact)))
  }

  text = work.record(id).fact(fact)
  if text.is_empty() {
    none
  } else {
    undisputed(fact, text, Credit.of(work.archive().side_of(id)))
  }
}

pub fn details_of(work: Merge, id: Id) -> List<Detail> {
  claim every fact: Fact {
    if detail(work, id, fact) is some(found) { result.has(found) }
  }

  claim every found in result { detail(work, id, found.fact) == found }

  Fact.all.filter_map(fact => detail(work, id, fact))
}

pub fn kept_text(work: Merge, id: Id, fact: Fact) -> Text {
  detail(work, id, fact)?.kept.text else ""
}

pub fn name_of(work: Merge, id: Id) -> Text {
  full_name(kept_text(work, id, :given), kept_text(work, id, :surname))
}

// Whether this researcher's record of someone has that note.
pub spec fn says_note(work: Merge, side: Side, id: Id, text: Text) -> Bool {
  record_on(work, id, side) is some(own) and work.record(own).notes.has(text)
}

// Notes never conflict, so a person keeps all of them.
pub fn notes_of(work: Merge, id: Id) -> List<Version> {
  claim every note in result {
    every side: Side {
      note.credit.includes(side) == says_note(work, side, id, note.text)
    }
  }

  claim every side: Side, text: Text {
    if says_note(work, side, id, text) {
      any note in result { note.text == text }
    }
  }

  credits = credit_each(own_notes(work, id, :first), own_notes(work, id, :second))
  credits.map((text, credit) => Version { text, credit })
}

fn own_notes(work: Merge, id: Id, side: Side) -> [Text] {
  work.record(record_on(work, id, side) else return []).notes
}

// What the researchers noted of their sources, each thing once, with who noted it.
pub fn source_notes(work: Merge) -> List<Version> {
  claim every note in result {
    every side: Side {
      note.credit.includes(side) == work.archive().source_notes(side).has(note.text)
    }
  }

  claim every side: Side {
    every text in work.archive().source_notes(side) {
      any note in result { note.text == text }
    }
  }

  claim every later in 0..result.size {
    every earlier in 0..later { result[earlier].text != result[later].text }
  }

  credits = credit_each(work.archive().source_notes(:first), work.archive().source_notes(:second))
  credits.map((text, credit) => Version { text, credit })
}
