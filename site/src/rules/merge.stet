// The members' decisions about two trees. The joined tree is worked out from these, and never
// stored.
import ./archive { Archive, Pair, Side }
import ./descent { Loop }
import ./matching { Matching, Refusal }
import ./record { Couple, Fact, Id, Record, Role }

// Something that two records of one person can disagree about. A marriage goes by the two records
// of the person whom it was to.
pub type Topic = fact(Fact) | parent(Role) | marriage(spouses: Pair, fact: Fact)

pub fn Topic.label(self) -> Str {
  match self {
    :fact(fact) | :marriage(_, fact) => fact.label
    :parent(role) => role.label
  }
}

pub fn Topic.spouses(self) -> Pair? {
  if self is :marriage(spouses, _) { spouses } else { none }
}

// Whose version the members chose to keep.
pub type Choices = Map<Topic, Side>

pub type Verdict = same(Choices) | different

// A choice about a marriage is as much one partner's as the other's, so it's under neither's match.
// Each couple goes by its records in the first tree.
pub type MarriageChoices = Map<(Couple, Fact), Side>

pub type Merge {
  pub readonly matching: Matching,
  pub readonly decisions: Map<Pair, Verdict>,  // The oldest is first.
  pub readonly marriage_choices: MarriageChoices,
}
  // Two records are joined if, and only if, the members accepted that very pair.
  claim every pair, verdict in @decisions { (verdict is :same(_)) == @matching.has(pair) }
  claim every first in 0..@matching.archive.first_size {
    if @matching.matches[first] is some(second) { @decisions.has(Pair { first, second }) }
  }
  claim every pair, _ in @decisions { @matching.archive.spans(pair) }
  // No choice about a marriage outlasts either partner's match.
  claim every about, _ in @marriage_choices { are_both_joined(@matching, about.0) }
  claim every method except [accept, undo] { @matching.matches == old @matching.matches }
  // Nothing changes a researcher's record.
  claim every method { identical(@matching.archive, old @matching.archive) }

fn are_both_joined(matching: Matching, couple: Couple) -> Bool {
  0 <= couple.one <= couple.other < matching.archive.first_size
    and matching.matches[couple.one] is not none
    and matching.matches[couple.other] is not none
}

pub fn Merge.new(take archive: Archive) -> Merge fails Loop {
  claim if succeeds {
    result.decisions.is_empty() and identical(result.matching.archive, archive)
  }

  Merge { matching: Matching(archive), decisions: Map(), marriage_choices: Map() }
}

// Takes up saved decisions, or returns none if they break a rule.
pub fn Merge.resume(
  take archive: Archive,
  take decisions: Map<Pair, Verdict>,
  take marriage_choices: MarriageChoices,
) -> Merge? {
  claim if result is some(work) {
    identical(work.decisions, decisions)
      and identical(work.marriage_choices, marriage_choices)
      and identical(work.matching.archive, archive)
  }

  // Whatever was saved from any work is taken up, with the same people joined.
  claim every saved: Merge {
    if identical(saved.matching.archive, archive)
        and identical(saved.decisions, decisions)
        and identical(saved.marriage_choices, marriage_choices) {
      result is some(work) and work.matching.matches == saved.matching.matches
    }
  }

  if not decisions.all((pair, _) => archive.spans(pair)) { return none }
  matches = matches_in(decisions, archive.records.size)
  resumed = try Matching.resume(archive, matches)
  if not decisions.all((pair, verdict) => (verdict is :same(_)) == resumed.has(pair)) {
    return none
  }

  if not marriage_choices.all((about, _) => are_both_joined(resumed, about.0)) { return none }
  Merge { matching: resumed, decisions, marriage_choices }
}

fn matches_in(decisions: Map<Pair, Verdict>, size: Size) -> List<Id?> {
  proved require every pair, _ in decisions { 0 <= pair.first < pair.second < size }
  claim result.size == size
  claim every id in 0..size {
    if result[id] is some(other) {
      decisions.get(Pair { first: id, second: other }) is some(:same(_))
        or decisions.get(Pair { first: other, second: id }) is some(:same(_))
    }
  }

  claim every pair, verdict in decisions {
    if verdict is :same(_) {
      result[pair.first] is not none and result[pair.second] is not none
    }
  }

  var matches: List<Id?> = List.filled(size, none)
  for pair, verdict in decisions {
    if verdict is :different { continue }
    matches[pair.first] = pair.second
    matches[pair.second] = pair.first
  }

  matches
}

pub fn Merge.archive(self) -> read Archive { @matching.archive }

pub fn Merge.record(self, id: Id) -> read Record { @matching.archive.records[id] }

pub fn Merge.is_joined(self, id: Id) -> Bool { @matching.matches[id] is not none }

pub fn Merge.is_rejected(self, pair: Pair) -> Bool { @decisions.get(pair) is some(:different) }

// Whether the pair could still be accepted without undoing anything.
pub fn Merge.is_open(self, pair: Pair) -> Bool {
  claim result
    == (@matching.matches[pair.first] is none
      and @matching.matches[pair.second] is none
      and not @decisions.has(pair))

  not @is_joined(pair.first) and not @is_joined(pair.second) and not @is_rejected(pair)
}

// The accepted pairs, with the oldest first.
pub fn Merge.accepted(self) -> List<Pair> {
  claim every pair: Pair { result.has(pair) == @matching.has(pair) }

  @decisions.keys().filter(pair => @matching.has(pair))
}

// The two records' fathers or mothers, if both name one.
pub fn Merge.parents_of(self, pair: Pair, role: Role) -> Pair? {
  Pair {
    first: try @record(pair.first).parent(role),
    second: try @record(pair.second).parent(role),
  }
}

// Whether earlier decisions have made the pair's fathers, or their mothers, two different people.
pub fn Merge.has_two_parents(self, pair: Pair, role: Role) -> Bool {
  spec are_two = @record(pair.first).parent(role) is some(first)
    and @record(pair.second).parent(role) is some(second)
    and (@decisions.get(Pair { first, second }) == :different
      or (@matching.matches[first] else second) != second
      or (@matching.matches[second] else first) != first)
  claim if are_two { result }
  claim if result and @archive().spans(pair) { are_two }

  parents = @parents_of(pair, role) else return false
  not @matching.has(parents) and not @is_open(parents)
}

// Whether the reason is true of this pair, with these choices.
pub spec fn Merge.rules_out(self, pair: Pair, choices: Choices, reason: Refusal) -> Bool {
  if reason is :two_parents(role) {
    @archive().spans(pair) and @has_two_parents(pair, role) and not choices.has(:parent(role))
  } else {
    @matching.rules_out(pair, reason)
  }
}

// Fails just as `accept` would, but changes nothing.
pub fn Merge.try_out(self, pair: Pair, choices: Choices) fails Refusal {
  claim if fails reason { @rules_out(pair, choices, reason) }
  claim if succeeds {
    every role: Role {
      not @has_two_parents(pair, role) or choices.has(:parent(role))
    }
  }

  _ = @matching.try_out(pair)
  for role in [Role.mother, :father] {
    if @has_two_parents(pair, role) and not choices.has(:parent(role)) {
      fail Refusal.two_parents(role)
    }
  }
}

// The answer that was just given is the next to be undone, even if it replaces an earlier one.
spec fn with_newest(order: [Pair], pair: Pair) -> [Pair] {
  order.filter(other => other != pair) + [pair]
}

// A Map leaves a key that it already has in its old place.
fn put_last(edit decisions: Map<Pair, Verdict>, pair: Pair, take verdict: Verdict) {
  claim decisions.keys() == with_newest((old decisions).keys(), pair)
  claim decisions.get(pair) == verdict
  claim every other: Pair {
    other == pair or decisions.get(other) == (old decisions).get(other)
  }

  decisions.retain((other, _) => other != pair)
  prove decisions.keys() == (old decisions).keys().filter(other => other != pair)
  decisions[pair] = verdict
}

// A tick about a marriage is dropped if the other partner's match has been undone since.
pub fn Merge.accept(edit self, pair: Pair, choices: Choices) fails Refusal {
  claim if fails reason { (old self).rules_out(pair, choices, reason) }
  claim if fails { identical(self, old self) } else { @matching.has(pair) }
  claim if succeeds {
    not (old self).is_joined(pair.first) and not (old self).is_joined(pair.second)
  }

  claim if succeeds {
    every topic: Topic {
      @choice(pair, topic) == if @can_settle(pair, topic) { choices.get(topic) } else { none }
    }
  }

  claim every about: (Couple, Fact) {
    about.0.has(pair.first) or @marriage_choices.get(about) == (old @marriage_choices).get(about)
  }

  claim if succeeds {
    @decisions.keys() == with_newest((old @decisions).keys(), pair)
  }

  claim every other: Pair {
    other == pair or @decisions.get(other) == (old @decisions).get(other)
  }

  claim if succeeds {
    every role: Role {
      not (old self).has_two_parents(pair, role) or choices.has(:parent(role))
    }
  }

  @try_out(pair, choices)
  @matching.join(pair)
  put_last(edit @decisions, pair, :same(Map()))
  for topic, side in choices { @settle(pair, topic, side) }
}

// Does nothing to a pair that's joined, which has to be undone first.
pub fn Merge.reject(edit self, pair: Pair) {
  claim if @archive().spans(pair) and not @matching.has(pair) {
    @decisions.get(pair) == :different
      and @decisions.keys() == with_newest((old @decisions).keys(), pair)
  } else {
    identical(self, old self)
  }

  claim every other: Pair {
    other == pair or @decisions.get(other) == (old @decisions).get(other)
  }

  claim identical(@marriage_choices, old @marriage_choices)

  if @archive().spans(pair) and not @matching.has(pair) {
    put_last(edit @decisions, pair, :different)
  }
}

// There's nothing to choose between two marriages until both partners are joined.
pub fn Merge.can_settle(self, pair: Pair, topic: Topic) -> Bool {
  @matching.has(pair) and @matching.has(topic.spouses() else pair)
}

// Keeps one side's version, or with none, opens the question again.
pub fn Merge.settle(edit self, pair: Pair, topic: Topic, side: Side?) {
  claim if @can_settle(pair, topic) {
    @choice(pair, topic) == side
  } else {
    identical(self, old self)
  }

  // Settling a date of death doesn't forget which mother was chosen.
  claim every other: Topic {
    other == topic or @choice(pair, other) == (old self).choice(pair, other)
  }

  claim every other: Pair {
    other == pair or @decisions.get(other) == (old @decisions).get(other)
  }

  // Each marriage is settled separately.
  claim every about: (Couple, Fact) {
    (topic is :marriage(spouses, fact) and about == (Couple.of(pair.first, spouses.first), fact))
      or @marriage_choices.get(about) == (old @marriage_choices).get(about)
  }

  // Nor does it change which decision is the last, and so the next to be undone.
  claim @decisions.keys() == (old @decisions).keys()

  if not @can_settle(pair, topic) { return }
  if topic is :marriage(spouses, fact) {
    about = (Couple.of(pair.first, spouses.first), fact)
    if side is some(chosen) {
      @marriage_choices[about] = chosen
    } else {
      _ = @marriage_choices.swap_remove(about)
    }
  } else if edit @decisions.get(pair) is some(:same(choices)) {
    if side is some(chosen) { choices[topic] = chosen } else { _ = choices.swap_remove(topic) }
  }
}

// Forgets one decision, with whatever was settled under it or about that person's marriages, and
// leaves the others as they are.
pub fn Merge.undo(edit self, pair: Pair) {
  claim not @decisions.has(pair)
  claim @decisions.keys() == (old @decisions).keys().filter(other => other != pair)
  claim every other: Pair {
    other == pair or @decisions.get(other) == (old @decisions).get(other)
  }

  claim if (old @matching).has(pair) { not @is_joined(pair.first) and not @is_joined(pair.second) }

  // The other partner keeps every choice but those about this marriage.
  claim every other: Pair, topic: Topic {
    @choice(other, topic)
      == if other == pair or topic.spouses() == pair {
        none
      } else {
        (old self).choice(other, topic)
      }
  }

  if @matching.has(pair) {
    @matching.separate(pair)
    @marriage_choices.retain((about, _) => not about.0.has(pair.first))
  }

  @decisions.retain((other, _) => other != pair)
}

pub fn Merge.choice(self, pair: Pair, topic: Topic) -> Side? {
  claim if not @can_settle(pair, topic) {
    result is none
  } else if topic is :marriage(spouses, fact) {
    result == @marriage_choices.get((Couple.of(pair.first, spouses.first), fact))
  } else {
    @decisions.get(pair) is some(:same(chosen)) and result == chosen.get(topic)
  }

  if topic is :marriage(spouses, fact) {
    if not @can_settle(pair, topic) { return none }
    return @marriage_choices.get((Couple.of(pair.first, spouses.first), fact))
  }

  some(:same(choices)) = @decisions.get(pair) else return none
  choices.get(topic)
}

// Accepting a match, settling something and undoing the match leaves no trace. Only the prover
// and the tests use this.
pub fn undoing_leaves_no_trace(before: Merge, pair: Pair, topic: Topic, side: Side) -> Bool {
  require not before.decisions.has(pair)
  claim result

  var after = copy before
  after.accept(pair, Map()) catch _ { return true }
  after.settle(pair, topic, side)
  after.undo(pair)
  after.archive() == before.archive()
    and after.matching.matches == before.matching.matches
    and after.decisions == before.decisions
    and after.marriage_choices == before.marriage_choices
}
