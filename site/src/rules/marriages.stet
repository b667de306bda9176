// The marriages of the joined tree. Each is worked out from the records that one researcher has of
// both partners, so two trees' marriages are one just while both partners are joined.
import ./archive { Pair, Side }
import ./details { Detail, is_well_formed, reconcile, supplied_by }
import ./joined { Credit, pair_of, record_on }
import ./merge { Merge, Topic }
import ./record { Fact, Id, marriage_facts }

// What this researcher wrote of the marriage of these two, which is empty if they wrote nothing.
pub spec fn says_of_marriage(work: Merge, side: Side, id: Id, spouse: Id, fact: Fact) -> Str {
  one = record_on(work, id, side) else return ""
  other = record_on(work, spouse, side) else return ""
  work.archive().marriage_fact(one, other, fact)
}

fn version_on(work: Merge, side: Side, id: Id, spouse: Id, fact: Fact) -> Str {
  (one, other) = (record_on(work, id, side), record_on(work, spouse, side))
  work.archive().marriage_fact(one else return "", other else return "", fact)
}

fn choice_about(work: Merge, id: Id, spouse: Id, fact: Fact) -> Side? {
  work.choice(try pair_of(work, id), :marriage(try pair_of(work, spouse), fact))
}

pub fn marriage_detail(work: Merge, id: Id, spouse: Id, fact: Fact) -> Detail? {
  claim every side: Side {
    supplied_by(result, side) == says_of_marriage(work, side, id, spouse, fact)
  }

  claim if result is some(found) { found.fact == fact and is_well_formed(found) }

  // Of two versions, the one that was chosen is kept.
  claim if result?.other is not none and choice_about(work, id, spouse, fact) is some(side) {
    result?.kept.credit == Credit.of(side)
  }

  reconcile(
    fact,
    version_on(work, :first, id, spouse, fact),
    version_on(work, :second, id, spouse, fact),
    choice_about(work, id, spouse, fact),
  )
}

// It's empty if neither researcher gives these two a marriage.
pub fn marriage_details(work: Merge, id: Id, spouse: Id) -> List<Detail> {
  claim every fact: Fact {
    if marriage_detail(work, id, spouse, fact) is some(found) { result.has(found) }
  }

  claim every found in result { marriage_detail(work, id, spouse, found.fact) == found }

  marriage_facts.filter_map(fact => marriage_detail(work, id, spouse, fact))
}

// The details of each of this person's marriages to someone who comes later in the joined tree, so
// that going through everyone meets each marriage once.
pub fn details_of_marriages_under(work: Merge, id: Id) -> List<Detail> {
  later = joined.spouses(work, id).filter(link => link.person > joined.person_of(work, id))
  later.flat_map(link => marriage_details(work, id, link.person))
}

// What there would be to say of the pair's marriages to people who are joined, if it were joined
// too.
pub fn marriage_topics(work: Merge, pair: Pair) -> List<Topic> {
  named = work.record(pair.first).spouses + work.record(pair.second).spouses
  joined_spouses = Set.of(named.filter_map(id => pair_of(work, id))).map(it => it)
  joined_spouses.flat_map(spouses => marriage_facts.map(fact => Topic.marriage(spouses, fact)))
}

// What one researcher wrote of the marriage of `pair` to `spouses`.
pub fn marriage_text(work: Merge, side: Side, pair: Pair, spouses: Pair, fact: Fact) -> Str {
  work.archive().marriage_fact(pair.on(side), spouses.on(side), fact)
}
