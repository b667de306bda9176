// Joins all the Strong proposals, for members who have asked for that.
import ../rules/archive { Pair, Side }
import ../rules/merge { Choices, Merge, Topic }
import ../rules/record { Id }
import ./clues { assess }
import ./profiles { Profile, are_generations_apart }
import ./proposals { Proposal, propose }

// In the order proposed. Families often reused a name, so a pair that has a rival is left out.
pub fn strong_pairs(proposed: [Proposal], put_off: [Pair]) -> List<Pair> {
  claim every pair: Pair {
    result.has(pair)
      == (not put_off.has(pair)
        and not has_rival(proposed, pair)
        and any it in proposed { it.pair == pair and it.strength == :strong })
  }

  contenders = proposed.filter(it => it.strength.is_plausible()).map(it => it.pair)
  (firsts, seconds) = (contested(contenders, :first), contested(contenders, :second))
  strong = proposed.filter(it => it.strength == :strong).map(it => it.pair)
  strong.filter(it => not (put_off.has(it) or firsts.has(it.first) or seconds.has(it.second)))
}

// Whether either record is in another Strong or Likely proposal.
spec fn has_rival(proposed: [Proposal], pair: Pair) -> Bool {
  any it in proposed {
    it.strength is :strong | :likely
      and it.pair != pair
      and (it.pair.first == pair.first or it.pair.second == pair.second)
  }
}

// The records of one tree that are in more than one of the pairs.
fn contested(pairs: [Pair], side: Side) -> Set<Id> {
  claim every pair in pairs {
    result.has(pair.on(side))
      == any other in pairs { other != pair and other.on(side) == pair.on(side) }
  }

  one_each = Map.of(pairs, pair => (pair.on(side), pair))
  Set.of(pairs.filter(pair => one_each.get(pair.on(side)) != pair).map(pair => pair.on(side)))
}

// Returns the pairs that were joined. What they bring up, or make Strong, is left for next time.
pub fn join_strong(
  edit work: Merge,
  known: [Profile],
  lookalikes: [Pair],
  put_off: [Pair],
  ticks: Map<Pair, Choices>,
) -> List<Pair> {
  // Each pair that's joined was a Strong proposal at the start, and hadn't been put off.
  claim every pair: Pair {
    work.matching.has(pair) == ((old work).matching.has(pair) or result.has(pair))
  }

  claim every pair in result {
    not put_off.has(pair) and any it in propose(old work, known, lookalikes) {
      it.pair == pair and it.strength == :strong
    }
  }

  claim every pair in result {
    assess(old work, known, pair).strength == :strong and not are_generations_apart(known, pair)
  }

  // It never chooses between two Strong or Likely matches for one record.
  claim every pair in result {
    every it in propose(old work, known, lookalikes) {
      if it.strength is :strong | :likely {
        (it.pair.first == pair.first) == (it.pair.second == pair.second)
      }
    }
  }

  // None is passed over unless it has a rival, or is refused as Same person would be.
  claim every it in propose(old work, known, lookalikes) {
    if it.strength == :strong
        and not put_off.has(it.pair)
        and not has_rival(propose(old work, known, lookalikes), it.pair) {
      result.has(it.pair) or Merge.accept(pair: it.pair) failed _
    }
  }

  // No answer changes, or loses its place among those to undo, and nor does any choice.
  claim every pair, verdict in (old work).decisions { work.decisions.get(pair) == verdict }
  claim work.decisions.keys() == (old work).decisions.keys() + result
  claim every pair: Pair, topic: Topic {
    if (old work).choice(pair, topic) is some(side) { work.choice(pair, topic) == side }
  }

  pairs = strong_pairs(propose(work, known, lookalikes), put_off)
  var joined = List<Pair>()
  for at, pair in pairs {
    invariant every tried in pairs[..at] { joined.has(tried) or Merge.accept(pair: tried) failed _ }
    invariant every other: Pair {
      if joined.has(other) {
        work.matching.has(other) and not (old work).decisions.has(other)
      } else {
        work.decisions.get(other) == (old work).decisions.get(other)
      }
    }

    spec before = work

    // An earlier pair may have made their mothers two women, or this match a loop.
    work.accept(pair, ticks.get(pair) else Map()) catch _ { continue }
    prove not (old work).decisions.has(pair)
    prove not before.decisions.has(pair)
    prove work.decisions.keys() == before.decisions.keys() + [pair]
    joined.push(pair)
  }

  proof choices_last(old work, work)
  joined
}

proof fn choices_last(before: Merge, after: Merge) {
  require identical(before.matching.archive, after.matching.archive)
  require every pair, verdict in before.decisions { after.decisions.get(pair) == verdict }
  require every about, side in before.marriage_choices { after.marriage_choices.get(about) == side }
  claim every pair: Pair, topic: Topic {
    if before.choice(pair, topic) is some(side) { after.choice(pair, topic) == side }
  }
}
