// The marriages of the joined tree. Each is worked out from the records that one researcher has of
// both partners, so two trees' marriages are one just while both partners are joined.
import ./archive { Pair, Side }
import ./details { Detail, is_well_formed, reconcile, supplied_by }
import ./joined { Credit, pair_of, person_of, record_on, says_spouse }
import ./merge { Merge, Topic }
import ./record { Couple, Fact, Id, marriage_facts }

// What this researcher wrote of the marriage of these two, which is empty if they wrote nothing.
pub spec fn says_of_marriage(work: Merge, side: Side, id: Id, spouse: Id, fact: Fact) -> Str {
  one = record_on(work, id, side) else return ""
  other = record_on(work, spouse, side) else return ""
  work.archive().marriage_fact(one, other, fact)
}

fn version_on(work: Merge, side: Side, id: Id, spouse: Id, fact: Fact) -> Str {
  (one, other) = (record_on(work, id, side), record_on(work, spouse, side))
  work.archive().marriage_fact(one else return "", other else return "", fact)
}

fn choice_about(work: Merge, id: Id, spouse: Id, fact: Fact) -> Side? {
  work.choice(try pair_of(work, id), :marriage(try pair_of(work, spouse), fact))
}

pub fn marriage_detail(work: Merge, id: Id, spouse: Id, fact: Fact) -> Detail? {
  claim every side: Side {
    supplied_by(result, side) == says_of_marriage(work, side, id, spouse, fact)
  }

  claim if result is some(found) { found.fact == fact and is_well_formed(found) }
  claim result is none or (work.archive().has(id) and work.archive().has(spouse))

  // Of two versions, the one that was chosen is kept.
  claim if result?.other is not none
      and work.matching.matches[id] is some(own)
      and work.matching.matches[spouse] is some(theirs)
      and work.choice(Pair.of(id, own), :marriage(Pair.of(spouse, theirs), fact)) is some(side) {
    result?.kept.credit == Credit.of(side)
  }

  reconcile(
    fact,
    version_on(work, :first, id, spouse, fact),
    version_on(work, :second, id, spouse, fact),
    choice_about(work, id, spouse, fact),
  )
}

// It's empty if neither researcher gives these two a marriage.
pub fn marriage_details(work: Merge, id: Id, spouse: Id) -> List<Detail> {
  claim every fact: Fact {
    if marriage_detail(work, id, spouse, fact) is some(found) { result.has(found) }
  }

  claim every found in result { marriage_detail(work, id, spouse, found.fact) == found }
  claim result.is_empty() or (work.archive().has(id) and work.archive().has(spouse))

  marriage_facts.filter_map(fact => marriage_detail(work, id, spouse, fact))
}

// The details of each of this person's marriages to someone who comes later in the joined tree, so
// that going through everyone meets each marriage once.
pub fn details_of_marriages_under(work: Merge, id: Id) -> List<Detail> {
  later = joined.spouses(work, id).filter(link => link.person > person_of(work, id))
  later.flat_map(link => marriage_details(work, id, link.person))
}

// What there would be to say of the pair's marriages to people who are joined, if it were joined
// too.
pub fn marriage_topics(work: Merge, pair: Pair) -> List<Topic> {
  claim every spouses: Pair, fact: Fact, side: Side {
    if work.archive().spans(pair)
        and work.matching.has(spouses)
        and not marriage_text(work, side, pair, spouses, fact).is_empty() {
      result.has(:marriage(spouses, fact))
    }
  }

  found = joined_spouses(work, pair)
  topics = found.flat_map(spouses => marriage_facts.map(fact => Topic.marriage(spouses, fact)))
  prove every spouses in found {
    every fact in marriage_facts { topics.has(:marriage(spouses, fact)) }
  }

  topics
}

fn joined_spouses(work: Merge, pair: Pair) -> List<Pair> {
  claim every spouses: Pair, side: Side {
    if work.matching.has(spouses) and work.record(pair.on(side)).spouses.has(spouses.on(side)) {
      result.has(spouses)
    }
  }

  named = work.record(pair.first).spouses + work.record(pair.second).spouses
  Set.of(named.filter_map(id => pair_of(work, id))).map(it => it)
}

// What one researcher wrote of the marriage of `pair` to `spouses`.
pub fn marriage_text(work: Merge, side: Side, pair: Pair, spouses: Pair, fact: Fact) -> Str {
  work.archive().marriage_fact(pair.on(side), spouses.on(side), fact)
}

// Whichever partner is asked, and by whichever of their records, the answer is the same.
pub proof fn both_partners_show_one_version(
  work: Merge,
  a: Id,
  b: Id,
  same_a: Id,
  same_b: Id,
  fact: Fact,
) {
  require work.matching.is_one_person(a, same_a) and work.matching.is_one_person(b, same_b)
  claim marriage_detail(work, a, b, fact) == marriage_detail(work, same_b, same_a, fact)
}

// Each marriage that a researcher recorded is among both partners' spouses, in their own words.
pub proof fn no_marriage_is_lost(work: Merge, couple: Couple, fact: Fact) {
  require work.archive().marriages.has(couple)

  spec (one, other) = (person_of(work, couple.one), person_of(work, couple.other))
  spec side = work.archive().side_of(couple.one)
  claim says_spouse(work, side, one, other) and says_spouse(work, side, other, one)
  claim says_of_marriage(work, side, one, other, fact)
    == work.archive().marriages[couple].fact(fact)

  prove work.record(couple.one).spouses.has(couple.other)
    and work.record(couple.other).spouses.has(couple.one)
  prove work.archive().side_of(couple.other) == side
  prove record_on(work, one, side) == couple.one and record_on(work, other, side) == couple.other
}

// No joining or undoing gives anyone a marriage that was recorded of somebody else.
pub proof fn no_marriage_changes_hands(work: Merge, id: Id, spouse: Id, fact: Fact, side: Side) {
  require work.archive().has(id) and work.archive().has(spouse)

  spec shown = supplied_by(marriage_detail(work, id, spouse, fact), side)
  claim shown.is_empty() or any couple, marriage in work.archive().marriages {
    marriage.fact(fact) == shown
      and work.archive().side_of(couple.one) == side
      and Couple.of(person_of(work, couple.one), person_of(work, couple.other))
        == Couple.of(person_of(work, id), person_of(work, spouse))
  }
}

pub proof fn marriages_are_one_only_if_both_partners_are(
  work: Merge,
  id: Id,
  spouse: Id,
  fact: Fact,
) {
  require work.archive().has(id) and work.archive().has(spouse)
  claim if marriage_detail(work, id, spouse, fact) is some(found)
      and (found.other is not none or found.kept.credit == :both) {
    work.is_joined(id) and work.is_joined(spouse)
  }
}

pub proof fn one_choice_holds_for_both_partners(
  work: Merge,
  pair: Pair,
  spouses: Pair,
  fact: Fact,
) {
  claim work.choice(pair, :marriage(spouses, fact)) == work.choice(spouses, :marriage(pair, fact))
}
