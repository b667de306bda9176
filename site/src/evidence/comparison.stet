// Sets two records side by side, a topic to a row.
import ../rules/archive { Pair, Side }
import ../rules/details { fuller_side }
import ../rules/merge { Merge, Topic }
import ../rules/record { Fact, Id, Role }
import ../wording
import ./conflicts { disputed }
import ./profiles { Profile }

// `fuller` is the version that's kept if nobody chooses, where the two differ but fit.
pub data Row { first: Text, second: Text, topic: Topic, is_conflict: Bool, fuller: Side? }

pub fn rows_for(work: Merge, known: [Profile], pair: Pair) -> List<Row> {
  disputes = disputed(work, known, pair)
  topics = Fact.all.map(fact => Topic.fact(fact)) + Role.all.map(role => Topic.parent(role))
  rows = topics.map(topic => Row {
    first: version(work, pair.first, topic),
    second: version(work, pair.second, topic),
    topic,
    is_conflict: disputes.has(topic),
    fuller: fuller_of(work, pair, topic),
  })

  rows.filter(row => not (row.first.is_empty() and row.second.is_empty()))
}

fn version(work: Merge, id: Id, topic: Topic) -> Text {
  match topic {
    :fact(fact) => wording.fact_in_words(fact, work.record(id).fact(fact))
    :parent(role) => wording.as_recorded(work.record(work.record(id).parent(role) else return ""))
  }
}

fn fuller_of(work: Merge, pair: Pair, topic: Topic) -> Side? {
  :fact(fact) = topic else return none
  (first, second) = (work.record(pair.first).fact(fact), work.record(pair.second).fact(fact))
  if first.is_empty() or second.is_empty() or first == second { return none }
  fuller_side(fact.kind, first, second)
}
