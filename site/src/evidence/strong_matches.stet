// Joins all the Strong proposals, for members who have asked for that.
import ../rules/archive { Pair }
import ../rules/merge { Choices, Merge, Topic }
import ./clues { assess }
import ./profiles { Profile, are_generations_apart }
import ./proposals { Proposal, propose }

// In the order proposed.
pub fn strong_pairs(proposed: [Proposal], put_off: [Pair]) -> List<Pair> {
  claim every pair: Pair {
    result.has(pair)
      == (not put_off.has(pair)
        and any it in proposed { it.pair == pair and it.strength == :strong })
  }

  proposed.filter(it => it.strength == :strong and not put_off.has(it.pair)).map(it => it.pair)
}

// Returns the pairs that were joined. What they bring up, or make Strong, is left for next time.
pub fn join_strong(
  edit work: Merge,
  known: [Profile],
  lookalikes: [Pair],
  put_off: [Pair],
  ticks: Map<Pair, Choices>,
) -> List<Pair> {
  // Each pair that's joined was a Strong proposal at the start, and hadn't been put off.
  claim every pair: Pair {
    work.matching.has(pair) == ((old work).matching.has(pair) or result.has(pair))
  }

  claim every pair in result {
    not put_off.has(pair) and any it in propose(old work, known, lookalikes) {
      it.pair == pair and it.strength == :strong
    }
  }

  claim every pair in result {
    assess(old work, known, pair).strength == :strong and not are_generations_apart(known, pair)
  }

  // It never chooses between two Strong or Likely matches for one record.
  claim every pair in result {
    every it in propose(old work, known, lookalikes) {
      if it.strength is :strong | :likely {
        (it.pair.first == pair.first) == (it.pair.second == pair.second)
      }
    }
  }

  // None is passed over unless it's refused, as Same person would be.
  claim every it in propose(old work, known, lookalikes) {
    if it.strength == :strong and not put_off.has(it.pair) {
      result.has(it.pair) or Merge.accept(pair: it.pair) failed _
    }
  }

  // No answer changes, or loses its place among those to undo, and nor does any choice.
  claim every pair, verdict in (old work).decisions { work.decisions.get(pair) == verdict }
  claim work.decisions.keys() == (old work).decisions.keys() + result
  claim every pair: Pair, topic: Topic {
    if (old work).choice(pair, topic) is some(side) { work.choice(pair, topic) == side }
  }

  pairs = strong_pairs(propose(work, known, lookalikes), put_off)
  var joined = List<Pair>()
  for at, pair in pairs {
    invariant every tried in pairs[..at] { joined.has(tried) or Merge.accept(pair: tried) failed _ }
    invariant every other: Pair {
      if joined.has(other) {
        work.matching.has(other) and not (old work).decisions.has(other)
      } else {
        work.decisions.get(other) == (old work).decisions.get(other)
      }
    }

    spec before = work

    // An earlier pair may have taken one of these records, or made their mothers two women.
    work.accept(pair, ticks.get(pair) else Map()) catch _ { continue }
    prove not (old work).decisions.has(pair)
    prove not before.decisions.has(pair)
    prove work.decisions.keys() == before.decisions.keys() + [pair]
    joined.push(pair)
  }

  proof choices_last(old work, work)
  joined
}

proof fn choices_last(before: Merge, after: Merge) {
  require identical(before.matching.archive, after.matching.archive)
  require every pair, verdict in before.decisions { after.decisions.get(pair) == verdict }
  require every about, side in before.marriage_choices { after.marriage_choices.get(about) == side }
  claim every pair: Pair, topic: Topic {
    if before.choice(pair, topic) is some(side) { after.choice(pair, topic) == side }
  }
}
