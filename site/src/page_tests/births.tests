// Which date of birth counts, and how it keeps namesakes apart.
import test_tabs { BrowserTab }
import ../helpers/files { born, disproven, event, household, son }
import ../helpers/steps {
  ask_about, clues, download, facts_of, heading, offer, others, question, with_donald_and_mary,
}

with test_tabs

const in_kilmuir = "2 PLAC Kilmuir\n"

fn with_johns(anns: Str, neils: Str) -> BrowserTab {
  with_donald_and_mary(household([son("John", rest: anns)]), household([son("John", rest: neils)]))
}

fn is_only_flora_proposed(tab: BrowserTab) -> Bool {
  heading(tab) == question("Flora") and others(tab).is_empty()
}

test "Johns born 19 years apart aren't proposed, though each date is under a second birth" {
  place_only = "1 BIRT\n{in_kilmuir}"
  tab = with_johns(place_only + born("4 MAY 1814"), place_only + born("7 JUN 1833"))
  expect is_only_flora_proposed(tab)
  file = download(tab)
  expect file.lines().count(it => it == "1 NAME John /MacLeod/") == 2
  expect file.contains(born("4 MAY 1814") + in_kilmuir)
  expect file.contains(born("7 JUN 1833") + in_kilmuir)
}

test "a birth that's been disproven is only a note" {
  tab = with_johns(born("1816") + disproven + born("1833"), born("1816"))
  expect facts_of(tab, 3) == ["Born 1833 Ann", "Note Birth: 1816, disproven Ann"]
  expect is_only_flora_proposed(tab)
}

fn born_before_baptism(date: Str) -> Text { born("BEF {date}") + in_kilmuir + event("CHR", date) }

test "Johns aren't proposed who were each born before a baptism, 19 years apart" {
  tab = with_johns(born_before_baptism("4 MAY 1814"), born_before_baptism("7 JUN 1833"))
  expect is_only_flora_proposed(tab)
}

test "the evidence says that dates of birth can't be read, and the match is only Likely" {
  tab = with_johns(born("04/05/1814") + in_kilmuir, born("07/06/1833") + in_kilmuir)
  expect offer(tab) == "" and others(tab) == ["John MacLeod (no dates) Likely match"]
  ask_about(tab, "John")
  expect clues(tab, "")[0] == "? The dates of birth can't be read"
}
