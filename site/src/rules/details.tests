import ./families { archive_of, man }
import ./record { Record }

fn outcome(fact: Fact, first: Str, second: Str, choice: Side? = none) -> Text {
  found = reconcile(fact, first, second, choice) else return "nothing"
  "{found.kept.text} from {found.kept.credit.name}, {found.standing.name}"
}

test "of two versions that fit, the fuller is kept" {
  expect outcome(:born, "ABT 1791", "12 MAR 1790") == "12 MAR 1790 from second, variant"
  expect outcome(:died, "1821", "BEF 1823") == "1821 from first, variant"
  expect outcome(:birthplace, "Skye", "Kilmuir, Skye") == "Kilmuir, Skye from second, variant"
  expect outcome(:given, "John", "John Angus") == "John Angus from second, variant"
  expect outcome(:given, "John", "Iain Angus") == "Iain Angus from second, variant"
  expect outcome(:surname, "Unknown", "Munro") == "Munro from second, variant"
  expect outcome(:given, "John", "Iain") == "John from first, variant"
}

test "a hidden name gives way to a real one, and to nothing else" {
  (fact, hidden) = (each(Fact.given, Fact.surname), each("Living", "PRIVATE"))
  expect outcome(fact, hidden, "Angus") == "Angus from second, variant"
  expect outcome(fact, "Angus", hidden) == "Angus from first, variant"
  expect outcome(fact, hidden, "Private") == "{hidden} from first, variant"
  expect outcome(fact, hidden, "Unknown") == "{hidden} from first, variant"
  expect outcome(fact, "Unknown", hidden) == "{hidden} from second, variant"
  expect outcome(fact, "", hidden) == "{hidden} from second, undisputed"
}

test "versions that contradict are a conflict until one is chosen" {
  expect outcome(:died, "1861", "1863") == "1861 from first, conflict"
  expect outcome(:died, "1861", "1863", choice: :second) == "1863 from second, settled"
  expect outcome(:died, "Martinmas", "1863") == "Martinmas from first, conflict"
  expect outcome(:given, "John Neil", "John Angus") == "John Neil from first, conflict"
}

test "two about dates that overlap fit, and the first is kept unless the other is fuller or ticked" {
  for fact in Fact.all.filter(it => it.kind == :date) {
    expect outcome(fact, "ABT 1846", "ABT 1850") == "ABT 1846 from first, variant"
    expect outcome(fact, "ABT 1852", "c.1846") == "ABT 1852 from first, variant"
    expect outcome(fact, "EST 1846", "1850?") == "EST 1846 from first, variant"
    expect outcome(fact, "ABT 1846", "ABT MAY 1846") == "ABT MAY 1846 from second, variant"
    expect outcome(fact, "ABT 1846", "ABT 1850", choice: :second) == "ABT 1850 from second, settled"
  }
}

test "about dates that don't overlap are a conflict, as are other dates that only overlap" {
  other = each("ABT 1853", "ABT 1839", "BET 1848 AND 1852", "AFT 1848", "BEF 1845")
  expect outcome(:died, "ABT 1846", other) == "ABT 1846 from first, conflict"
  expect outcome(:died, other, "ABT 1846") == "{other} from first, conflict"
}

test "what both wrote is credited to both" {
  expect outcome(:died, "1861", "1861") == "1861 from both, undisputed"
  expect outcome(:died, "", "1861", choice: :first) == "1861 from second, undisputed"
  expect outcome(:died, "", "") == "nothing"
}

test "undoing a match gives each record back its own facts and notes" {
  var work = Merge(
    archive_of(
      [Record { ..man("John", born: "1760"), notes: ["Elder", "Piper"] }],
      [Record { ..man("Iain"), died: "1832", notes: ["Piper", "Bard"] }],
    )
  )
  before = [0, 1].map(id => (details_of(work, id), notes_of(work, id)))
  pair = Pair { first: 0, second: 1 }
  work.accept(pair, Map())
  work.settle(pair, :fact(:given), :second)
  expect name_of(work, 0) == "Iain MacLeod" and kept_text(work, 0, :died) == "1832"
  expect notes_of(work, 0).map(note => "{note.text} {note.credit.name}")
    == ["Elder first", "Piper both", "Bard second"]
  work.undo(pair)
  expect [0, 1].map(id => (details_of(work, id), notes_of(work, id))) == before
}

test "two places, or two clans, are a conflict even if their names are alike" {
  expect outcome(:deathplace, "Glasgow", "New Glasgow, Nova Scotia")
    == "Glasgow from first, conflict"
  expect outcome(:birthplace, "Port Glasgow", "Glasgow") == "Port Glasgow from first, conflict"
  expect outcome(:surname, "MacLean", "MacLennan") == "MacLean from first, conflict"
}

// Each line has one place, from its barest name to its fullest.
const places: List<List<Text>> = [
  ["Glasgow", "GLASGOW, Lanarkshire", "Glasgow, County of Lanarkshire, Scotland"],
  ["New Glasgow", "New Glasgow, Nova Scotia"],
  ["Port Glasgow", "Port Glasgow, Renfrewshire"],
  ["Skye", "Kilmuir, Isle of Skye", "Kilmuir Parish, Skye, , Scotland"],
  ["Skye Glen", "Skye Glen, Cape Breton"],
  ["Berwick"],
  ["North Berwick"],
  ["North Uist"],
  ["South Uist, North Lochboisdale"],
]

test "a place fits its own fuller names, and is in conflict with every other" {
  fact = each(Fact.birthplace, Fact.deathplace)
  for at, spellings in places {
    for other_at, others in places {
      for (one, other) in spellings.flat_map(one => others.map(other => (one, other))) {
        is_conflict = reconcile(fact, one, other, none)?.standing == :conflict
        expect (one, other, is_conflict) == (one, other, at != other_at)
      }
    }
  }
}
