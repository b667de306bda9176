// The disagreements about joined people that the members have yet to settle.
import ../rules/archive { Pair }
import ../rules/details { detail_of_pair, reconcile }
import ../rules/marriages { marriage_text, marriage_topics }
import ../rules/merge { Merge, Topic }
import ../rules/record { Fact, Role }
import ./clues { parents_clash }
import ./profiles { Profile }

pub data Conflict { pair: Pair, topic: Topic }

pub fn open_conflicts(work: Merge, known: [Profile]) -> List<Conflict> {
  claim every found in result {
    work.matching.has(found.pair) and work.choice(found.pair, found.topic) is none
  }

  // No conflict is passed over before the members have chosen, and one about a marriage is listed
  // under just one of the partners.
  claim every pair in work.accepted() {
    every topic: Topic {
      if is_in_conflict(work, pair, topic) and work.choice(pair, topic) is none {
        if topic is :marriage(spouses, fact) {
          result.has(Conflict { pair, topic })
            != result.has(Conflict { pair: spouses, topic: :marriage(pair, fact) })
        } else {
          result.has(Conflict { pair, topic })
        }
      }
    }
  }

  prove every pair: Pair, spouses: Pair, fact: Fact {
    if work.matching.has(pair) and is_in_conflict(work, pair, :marriage(spouses, fact)) {
      work.matching.has(spouses)
        and pair.first != spouses.first
        and is_in_conflict(work, spouses, :marriage(pair, fact))
    }
  } by {
    a_marriage_is_in_conflict_for_both(work, pair, spouses, fact)
  }

  prove every pair: Pair, spouses: Pair, fact: Fact {
    work.choice(pair, :marriage(spouses, fact)) == work.choice(spouses, :marriage(pair, fact))
  } by {
    marriages.one_choice_holds_for_both_partners(work, pair, spouses, fact)
  }

  open = work.accepted().flat_map(pair => open_conflicts_of(work, known, pair))
  prove every found in open { is_listed_under(found.pair, found.topic) }
  prove every pair in work.accepted() {
    every topic: Topic {
      if is_in_conflict(work, pair, topic)
          and is_listed_under(pair, topic)
          and work.choice(pair, topic) is none {
        open.has(Conflict { pair, topic })
      }
    }
  }

  open
}

proof fn a_marriage_is_in_conflict_for_both(work: Merge, pair: Pair, spouses: Pair, fact: Fact) {
  claim if work.matching.has(pair) and is_in_conflict(work, pair, :marriage(spouses, fact)) {
    work.matching.has(spouses)
      and pair.first != spouses.first
      and is_in_conflict(work, spouses, :marriage(pair, fact))
  }
}

// Whether the two versions contradict each other, or the two parents can't be one person.
spec fn is_in_conflict(work: Merge, pair: Pair, topic: Topic) -> Bool {
  opaque
  match topic {
    :fact(fact) => detail_of_pair(work, pair, fact, none)?.standing == :conflict
    :parent(role) => work.has_two_parents(pair, role)
    :marriage(spouses, _) => work.matching.has(spouses) and do_marriages_clash(work, pair, topic)
  }
}

fn do_marriages_clash(work: Merge, pair: Pair, topic: Topic) -> Bool {
  :marriage(spouses, fact) = topic else return false
  first = marriage_text(work, :first, pair, spouses, fact)
  second = marriage_text(work, :second, pair, spouses, fact)
  reconcile(fact, first, second, none)?.standing == :conflict
}

// A marriage is listed under the partner who comes first.
fn is_listed_under(pair: Pair, topic: Topic) -> Bool {
  pair.first <= (topic.spouses() else pair).first
}

fn open_conflicts_of(work: Merge, known: [Profile], pair: Pair) -> List<Conflict> {
  proved require work.matching.has(pair)
  claim every found in result {
    found.pair == pair
      and is_listed_under(pair, found.topic)
      and work.choice(pair, found.topic) is none
  }

  claim every topic: Topic {
    if is_in_conflict(work, pair, topic)
        and is_listed_under(pair, topic)
        and work.choice(pair, topic) is none {
      result.has(Conflict { pair, topic })
    }
  }

  open = listed_under(work, known, pair).filter(topic => work.choice(pair, topic) is none)
  open.map(topic => Conflict { pair, topic })
}

fn listed_under(work: Merge, known: [Profile], pair: Pair) -> List<Topic> {
  proved require work.matching.has(pair)
  claim every topic in result { is_listed_under(pair, topic) }
  claim every topic: Topic {
    if is_in_conflict(work, pair, topic) and is_listed_under(pair, topic) { result.has(topic) }
  }

  topics_of(work, pair)
    .filter(topic => is_listed_under(pair, topic) and do_records_clash(work, known, pair, topic))
}

// All that the pair's records could disagree about, in the order in which it's shown.
pub fn topics_of(work: Merge, pair: Pair) -> List<Topic> {
  claim every topic: Topic {
    if work.matching.has(pair) and is_in_conflict(work, pair, topic) { result.has(topic) }
  }

  Fact.all.map(fact => Topic.fact(fact))
    + Role.all.map(role => Topic.parent(role))
    + marriage_topics(work, pair)
}

// Two parents who may be one person don't clash, since they're proposed as a match.
pub fn do_records_clash(work: Merge, known: [Profile], pair: Pair, topic: Topic) -> Bool {
  claim if is_in_conflict(work, pair, topic) { result }

  match topic {
    :fact(fact) => detail_of_pair(work, pair, fact, none)?.standing == :conflict
    :parent(role) => parents_clash(work, known, pair, role)
    :marriage(_, _) => do_marriages_clash(work, pair, topic)
  }
}

// Someone whose own records are in conflict, or with `spouses`, one of their marriages that is.
pub data Dispute { pair: Pair, spouses: Pair? }

// Each is listed once, whether or not it's been settled.
pub fn disputes(work: Merge, known: [Profile]) -> List<Dispute> {
  work.accepted().flat_map(pair => {
    whom = listed_under(work, known, pair).map(topic => topic.spouses())
    Set.of(whom).map(spouses => Dispute { pair, spouses })
  })
}
