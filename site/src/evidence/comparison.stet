// Sets two records side by side, a topic to a row.
import ../rules/archive { Pair, Side }
import ../rules/details { fuller_side }
import ../rules/marriages { marriage_text }
import ../rules/merge { Merge, Topic }
import ../wording
import ./conflicts { do_records_clash, topics_of }
import ./profiles { Profile }

// `fuller` is the version that's kept if nobody chooses, where the two differ but fit.
pub data Row { first: Text, second: Text, key topic: Topic, is_conflict: Bool, fuller: Side? }

pub fn rows_for(work: Merge, known: [Profile], pair: Pair) -> List<Row> {
  rows = topics_of(work, pair).map(topic => Row {
    first: version(work, :first, pair, topic),
    second: version(work, :second, pair, topic),
    topic,
    is_conflict: do_records_clash(work, known, pair, topic),
    fuller: fuller_of(work, pair, topic),
  })

  rows.filter(row => not (row.first.is_empty() and row.second.is_empty()))
}

fn version(work: Merge, side: Side, pair: Pair, topic: Topic) -> Text {
  match topic {
    :fact(fact) | :marriage(_, fact) =>
      wording.fact_in_words(fact, written(work, side, pair, topic))
    :parent(role) =>
      wording.as_recorded(work.record(work.record(pair.on(side)).parent(role) else return ""))
  }
}

// A fact in the researcher's own words.
fn written(work: Merge, side: Side, pair: Pair, topic: Topic) -> Str {
  match topic {
    :fact(fact) => work.record(pair.on(side)).fact(fact)
    :marriage(spouses, fact) => marriage_text(work, side, pair, spouses, fact)
    :parent(_) => ""
  }
}

fn fuller_of(work: Merge, pair: Pair, topic: Topic) -> Side? {
  if topic is not (:fact(fact) | :marriage(_, fact)) { return none }
  (first, second) = (written(work, :first, pair, topic), written(work, :second, pair, topic))
  if first.is_empty() or second.is_empty() or first == second { return none }
  fuller_side(fact.kind, first, second)
}
