// Joins all the Strong proposals, for members who have asked for that.
import ../rules/archive { Pair }
import ../rules/merge { Choices, Merge }
import ./profiles { Profile }
import ./proposals { Proposal, propose }

// In the order proposed.
pub fn strong_pairs(proposed: [Proposal], put_off: [Pair]) -> List<Pair> {
  proposed.filter(it => it.strength == :strong and not put_off.has(it.pair)).map(it => it.pair)
}

// Returns the pairs that were joined. What they bring up, or make Strong, is left for next time.
pub fn join_strong(
  edit work: Merge,
  known: [Profile],
  lookalikes: [Pair],
  put_off: [Pair],
  ticks: Map<Pair, Choices>,
) -> List<Pair> {
  pairs = strong_pairs(propose(work, known, lookalikes), put_off)
  var joined = List<Pair>()
  for pair in pairs {
    // An earlier pair may have taken one of these records, or made their mothers two women.
    work.accept(pair, ticks.get(pair) else Map()) catch _ { continue }
    joined.push(pair)
  }

  joined
}
