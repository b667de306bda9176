// Proposes matches, working outward from those that have been accepted. It only ever proposes.
import ../rules/archive { Pair }
import ../rules/merge { Merge }
import ../rules/record { Id, Role }
import ./clues { Strength, assess, pairings }
import ./profiles { Profile, are_generations_apart, could_be_one, is_close }

const lookalikes_offered = 5

// How a proposal was reached. Each id is of someone who has been joined already.
pub type Route = parent_of(Id, Role) | spouse_of(Id) | child_of(Id) | resemblance

pub data Proposal { key pair: Pair, route: Route, score: Int, strength: Strength }

// The best is first. Look-alikes are offered only when there's no relative left to follow.
pub fn propose(work: Merge, known: [Profile], lookalikes: [Pair]) -> List<Proposal> {
  claim every found in result {
    work.is_open(found.pair) and not work.decisions.has(found.pair)
  }

  claim every found in result { not are_generations_apart(known, found.pair) }

  relatives = weigh(work, known, through_relatives(work, known))
  if relatives.is_empty() {
    weigh(work, known, by_resemblance(work, known, lookalikes))
  } else {
    relatives
  }
}

fn weigh(work: Merge, known: [Profile], routes: Map<Pair, Route>) -> List<Proposal> {
  var found = List<Proposal>()
  for pair, route in routes {
    if not (work.is_open(pair) and could_be_one(known, pair)) { continue }
    weighed = assess(work, known, pair)
    found.push(Proposal { pair, route, score: weighed.score, strength: weighed.strength })
  }

  found.sort_by(it => (Int(it.strength), -it.score))
  found
}

fn through_relatives(work: Merge, known: [Profile]) -> Map<Pair, Route> {
  var routes = Map<Pair, Route>()
  for from in work.accepted() {
    for role in Role.all {
      if work.parents_of(from, role) is some(pair) { routes[pair] = :parent_of(from.first, role) }
    }

    for pair in pairings(work.record(from.first).spouses, work.record(from.second).spouses) {
      if not routes.has(pair) { routes[pair] = :spouse_of(from.first) }
    }

    for pair in pairings(known[from.first].children, known[from.second].children) {
      if not routes.has(pair) { routes[pair] = :child_of(from.first) }
    }
  }

  routes
}

// After the first match, a look-alike needs dates of birth, since with no relative to go by
// nothing else would tell a man from his grandfather.
fn by_resemblance(work: Merge, known: [Profile], lookalikes: [Pair]) -> Map<Pair, Route> {
  needs_dates = not work.accepted().is_empty()
  var routes = Map<Pair, Route>()
  for pair in lookalikes {
    if routes.size == lookalikes_offered { break }
    is_dated = is_close(known[pair.first].birth) and is_close(known[pair.second].birth)
    if not work.is_open(pair) or (needs_dates and not is_dated) { continue }
    if assess(work, known, pair).strength is :strong | :likely { routes[pair] = :resemblance }
  }

  routes
}
