// The disagreements about joined people that the members have yet to settle.
import ../rules/archive { Pair }
import ../rules/details { detail_of_pair }
import ../rules/merge { Merge, Topic }
import ../rules/record { Fact, Role }
import ./clues { parents_clash }
import ./profiles { Profile }

pub data Conflict { pair: Pair, topic: Topic }

pub fn open_conflicts(work: Merge, known: [Profile]) -> List<Conflict> {
  all = work.accepted()
    .flat_map(pair => disputed(work, known, pair).map(topic => Conflict { pair, topic }))
  all.filter(it => work.choice(it.pair, it.topic) is none)
}

// Two parents who may be one person aren't in dispute, since they're proposed as a match.
pub fn disputed(work: Merge, known: [Profile], pair: Pair) -> List<Topic> {
  roles = Role.all.filter(role => parents_clash(work, known, pair, role))
  facts = Fact.all.filter(fact => detail_of_pair(work, pair, fact, none)?.standing == :conflict)
  roles.map(role => Topic.parent(role)) + facts.map(fact => Topic.fact(fact))
}
