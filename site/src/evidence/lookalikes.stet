// Searches both trees for people who resemble each other, with no match to start from.
import ../rules/archive { Pair }
import ../rules/merge { Merge }
import ../rules/record { Id }
import ./clues { assess }
import ./profiles { Profile, could_be_one, share_a_name }

// A large tree has hundreds of Donalds, so each is weighed against only the nearest in age.
const candidates_weighed = 3

// The pairs that are plausible, with the best first.
pub fn find_lookalikes(work: Merge, known: [Profile]) -> List<Pair> {
  first_size = work.archive().first_size
  second_groups = by_first_name(known, first_size, known.size)
  var scored = List<(Int, Pair)>()
  for group in by_first_name(known, 0, first_size) {
    name = known[group[0]].given
    candidates =
      second_groups.filter(ids => name.compare(known[ids[0]].given).is_alike()).flat_map(ids => ids)
    for pair in group.flat_map(first => nearest_in_age(known, first, candidates)) {
      found = assess(work, known, pair)
      if found.strength.is_plausible() { scored.push((found.score, pair)) }
    }
  }

  scored.sorted_by(it => -it.0).map(it => it.1)
}

fn by_first_name(known: [Profile], from: Id, to: Id) -> List<List<Id>> {
  var groups = Map<Text, List<Id>>()
  for id in from..to { groups.get_or_insert(known[id].given.word, []).push(id) }

  groups.values()
}

fn nearest_in_age(known: [Profile], first: Id, candidates: [Id]) -> List<Pair> {
  var pairs = List<Pair>()
  for second in candidates {
    pair = Pair { first, second }
    if could_be_one(known, pair) and share_a_name(known, pair) { pairs.push(pair) }
  }

  pairs.sort_by(pair => age_gap(known, pair) else Int.max_value())
  pairs.truncate(candidates_weighed)
  pairs
}

fn age_gap(known: [Profile], pair: Pair) -> Int? {
  (a, b) = (try known[pair.first].era, try known[pair.second].era)
  ((a.from + a.to) - (b.from + b.to)).abs()
}
