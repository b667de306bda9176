// The disagreements about joined people that the members have yet to settle.
import ../rules/archive { Pair }
import ../rules/details { detail_of_pair }
import ../rules/merge { Merge, Topic }
import ../rules/record { Fact, Role }
import ./clues { parents_clash }
import ./profiles { Profile }

pub data Conflict { pair: Pair, topic: Topic }

pub fn open_conflicts(work: Merge, known: [Profile]) -> List<Conflict> {
  claim every found in result {
    work.matching.has(found.pair) and work.choice(found.pair, found.topic) is none
  }

  // No conflict is passed over before the members have chosen.
  claim every pair in work.accepted() {
    every topic: Topic {
      if is_in_conflict(work, pair, topic) and work.choice(pair, topic) is none {
        result.has(Conflict { pair, topic })
      }
    }
  }

  work.accepted().flat_map(pair => open_conflicts_of(work, known, pair))
}

// Whether the two versions contradict each other, or the two parents can't be one person.
spec fn is_in_conflict(work: Merge, pair: Pair, topic: Topic) -> Bool {
  opaque
  match topic {
    :fact(fact) => detail_of_pair(work, pair, fact, none)?.standing == :conflict
    :parent(role) => work.has_two_parents(pair, role)
  }
}

fn open_conflicts_of(work: Merge, known: [Profile], pair: Pair) -> List<Conflict> {
  claim every found in result {
    found.pair == pair and work.choice(pair, found.topic) is none
  }

  claim every topic: Topic {
    if is_in_conflict(work, pair, topic) and work.choice(pair, topic) is none {
      result.has(Conflict { pair, topic })
    }
  }

  open = disputed(work, known, pair).filter(topic => work.choice(pair, topic) is none)
  open.map(topic => Conflict { pair, topic })
}

// Two parents who may be one person aren't in dispute, since they're proposed as a match.
pub fn disputed(work: Merge, known: [Profile], pair: Pair) -> List<Topic> {
  claim every topic: Topic {
    if is_in_conflict(work, pair, topic) { result.has(topic) }
  }

  roles = Role.all.filter(role => parents_clash(work, known, pair, role))
  facts = Fact.all.filter(fact => detail_of_pair(work, pair, fact, none)?.standing == :conflict)
  roles.map(role => Topic.parent(role)) + facts.map(fact => Topic.fact(fact))
}
