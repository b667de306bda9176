// Proposes matches, working outward from those that have been accepted. It only ever proposes.
import ../rules/archive { Pair }
import ../rules/merge { Merge }
import ../rules/record { Id, Role }
import ./clues { Strength, assess, pairings }
import ./profiles { Profile, are_generations_apart, could_be_one, is_close }

const lookalikes_offered = 5

// How a proposal was reached. Each id is of someone who has been joined already.
pub type Route = parent_of(Id, Role) | spouse_of(Id) | child_of(Id) | resemblance

pub data Proposal { key pair: Pair, route: Route, score: Int, strength: Strength }

// The best is first. Look-alikes are offered only when there's no relative left to follow.
pub fn propose(work: Merge, known: [Profile], lookalikes: [Pair]) -> List<Proposal> {
  claim every found in result {
    work.is_open(found.pair) and not work.decisions.has(found.pair)
  }

  claim every found in result { not are_generations_apart(known, found.pair) }
  claim every found in result { found.strength == assess(work, known, found.pair).strength }

  // Every parent, spouse and child of a match is proposed, unless something rules the pair out.
  claim every from: Pair, pair: Pair {
    if work.matching.has(from)
        and are_relatives(work, known, from, pair)
        and work.is_open(pair)
        and could_be_one(known, pair) returns true {
      any found in result { found.pair == pair }
    }
  }

  relatives = weigh(work, known, through_relatives(work, known))
  if relatives.is_empty() {
    weigh(work, known, by_resemblance(work, known, lookalikes))
  } else {
    relatives
  }
}

// Whether the two in `pair` are both fathers, mothers, spouses or children of the two in `from`.
spec fn are_relatives(work: Merge, known: [Profile], from: Pair, pair: Pair) -> Bool {
  (first, second) = (work.record(from.first), work.record(from.second))
  (first.father == pair.first and second.father == pair.second)
    or (first.mother == pair.first and second.mother == pair.second)
    or (first.spouses.has(pair.first) and second.spouses.has(pair.second))
    or (has_child(known, from.first, pair.first) and has_child(known, from.second, pair.second))
}

spec fn has_child(known: [Profile], id: Id, child: Id) -> Bool {
  known.get(id) is some(profile) and profile.children.has(child)
}

fn weigh(work: Merge, known: [Profile], routes: Map<Pair, Route>) -> List<Proposal> {
  claim every found in result {
    work.is_open(found.pair)
      and could_be_one(known, found.pair)
      and routes.get(found.pair) == found.route
      and found.strength == assess(work, known, found.pair).strength
  }

  claim every pair, _ in routes {
    if work.is_open(pair) and could_be_one(known, pair) {
      any found in result { found.pair == pair }
    }
  }

  var found = List<Proposal>()
  for pair, route in routes {
    if not (work.is_open(pair) and could_be_one(known, pair)) { continue }
    weighed = assess(work, known, pair)
    found.push(Proposal { pair, route, score: weighed.score, strength: weighed.strength })
  }

  found.sort_by(it => (Int(it.strength), -it.score))
  found
}

fn through_relatives(work: Merge, known: [Profile]) -> Map<Pair, Route> {
  claim every from: Pair, pair: Pair {
    if work.matching.has(from) and are_relatives(work, known, from, pair) { result.has(pair) }
  }

  var routes = Map<Pair, Route>()
  accepted = work.accepted()
  for at, from in accepted {
    invariant every done in accepted[..at] {
      every pair: Pair {
        if are_relatives(work, known, done, pair) { routes.has(pair) }
      }
    }

    add_relatives(edit routes, work, known, from)
  }

  routes
}

fn add_relatives(edit routes: Map<Pair, Route>, work: Merge, known: [Profile], from: Pair) {
  proved require work.matching.has(from)
  claim every pair: Pair {
    routes.has(pair) == ((old routes).has(pair) or are_relatives(work, known, from, pair))
  }

  for role in Role.all {
    if work.parents_of(from, role) is some(pair) { routes[pair] = :parent_of(from.first, role) }
  }

  add_new(
    edit routes,
    pairings(work.record(from.first).spouses, work.record(from.second).spouses),
    :spouse_of(from.first),
  )
  add_new(
    edit routes,
    pairings(known[from.first].children, known[from.second].children),
    :child_of(from.first),
  )
}

fn add_new(edit routes: Map<Pair, Route>, pairs: [Pair], route: Route) {
  claim every pair: Pair {
    routes.has(pair) == ((old routes).has(pair) or pairs.has(pair))
  }

  for pair in pairs {
    if not routes.has(pair) { routes[pair] = route }
  }
}

// After the first match there's a button for the Strong ones, so their rivals are offered however
// far down they are, or they would look as if they had none.
fn by_resemblance(work: Merge, known: [Profile], lookalikes: [Pair]) -> Map<Pair, Route> {
  is_begun = not work.accepted().is_empty()
  best = best_of(work, known, lookalikes, is_begun)
  rivals: List<Pair> = if is_begun { rivals_of(best, work, known, lookalikes) } else { [] }
  Map.of(best.keys() + rivals, pair => (pair, Route.resemblance))
}

fn best_of(
  work: Merge,
  known: [Profile],
  lookalikes: [Pair],
  is_begun: Bool,
) -> Map<Pair, Strength> {
  var best = Map<Pair, Strength>()
  for pair in lookalikes {
    best[pair] = strength_if_offered(work, known, pair, needs_dates: is_begun) else continue
    if best.size == lookalikes_offered { break }
  }

  best
}

// The rest of the look-alikes that share a record with a Strong one of the best. A Strong one
// that's itself such a rival is held back already, so its own rivals aren't needed.
fn rivals_of(
  best: Map<Pair, Strength>,
  work: Merge,
  known: [Profile],
  lookalikes: [Pair],
) -> List<Pair> {
  var strong = List<Pair>()
  for pair, strength in best {
    if strength == :strong and not strong.any(it => it.shares_a_record(pair)) { strong.push(pair) }
  }

  lookalikes.filter(
    pair => strong.any(it => it.shares_a_record(pair))
      and not best.has(pair)
      and strength_if_offered(work, known, pair, needs_dates: true) is not none
  )
}

// After the first match, a look-alike needs dates of birth, since with no relative to go by
// nothing else would tell a man from his grandfather.
fn strength_if_offered(work: Merge, known: [Profile], pair: Pair, needs_dates: Bool) -> Strength? {
  is_dated = is_close(known[pair.first].birth) and is_close(known[pair.second].birth)
  if not work.is_open(pair) or (needs_dates and not is_dated) { return none }
  strength = assess(work, known, pair).strength
  if strength.is_plausible() { strength } else { none }
}
