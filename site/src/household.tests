// Ann and Neil join Donald's household, in which one son is easily taken for another.
import test_tabs { BrowserTab, css }
import ./gedcom/reader { read_tree }
import ./helpers/files { born, died, donald, event, family, household, man, person, son }
import ./helpers/steps {
  ask_about, card, clues, conflicts, download, facts_of, family_of, heading, join_by_hand,
  load_trees, offer, others, question, strength, tally, with_donald, with_donald_and_mary, years_of,
}

with test_tabs

fn with_reused_name() -> BrowserTab {
  with_donald(
    household([
      son("John", rest: born("1816") + died("1817")),
      son("John", rest: born("ABT 1819")),
    ]),
    household([son("John", rest: born("ABT 1819") + "1 OCCU Crofter\n")]),
  )
}

test "the button leaves a dead infant and his namesake brother to the members" {
  tab = with_reused_name()
  if each(none, some("(1816–1817)"), some("(b. c.1819)")) is some(put_off) {
    ask_about(tab, put_off)
    tab.click("Later")
  }

  expect offer(tab) == "Join 2 strong matches"
  tab.click("Join 2 strong matches")
  expect tally(tab) == "2 only Ann's, 3 in both, 1 only Neil's" and offer(tab) == ""
  expect heading(tab) == question("John") and strength(tab) == "Strong match"
  expect others(tab).map(it => it.ends_with(") Strong match")) == [true]
}

test "once the infant is rejected, the button joins his brother" {
  tab = with_reused_name()
  ask_about(tab, "(1816–1817)")
  tab.click("Different people")
  tab.click("Join 3 strong matches")
  expect tally(tab) == "1 only Ann's, 4 in both, 0 only Neil's"
  expect tab.attribute(css(".person[data-record='4']"), "data-credit") == "both"
}

fn with_1891_ticked(other_john: Str) -> BrowserTab {
  tab = with_donald(
    household([son("John", rest: born("1816") + died("1890")), son("John", rest: other_john)]),
    household([son("John", rest: born("1816") + died("1891"))]),
  )
  ask_about(tab, "(1816–1890)")
  tab.click("Neil: 1891")
  tab
}

test "a Likely rival holds a Strong pair back, and the pair keeps its ticks" {
  tab = with_1891_ticked("")
  expect offer(tab) == "Join 2 strong matches"
  tab.click("Join 2 strong matches")
  expect tally(tab) == "2 only Ann's, 3 in both, 1 only Neil's"
  expect strength(tab) == "Strong match" and others(tab) == ["John MacLeod (no dates) Likely match"]
  expect tab.attribute("Neil: 1891", "aria-pressed") == "true"
}

test "a Doubtful rival holds nothing back" {
  tab = with_1891_ticked(born("1823"))
  expect others(tab).has("John MacLeod (b. 1823) Doubtful")
  tab.click("Join 3 strong matches")
  expect tally(tab) == "1 only Ann's, 4 in both, 0 only Neil's" and years_of(tab, 3) == "1816–1891"
}

// A century later, with one undated son, who has a son of the same name.
fn with_grandson(given: Str) -> Text {
  household([son(given)]).replace("1790", "1890").replace("1793", "1893").replace("1818", "1918")
    + man("T", "{given} /MacLeod/")
    + family("H", "S0", "", ["T"])
}

test "a hidden name is no evidence, but is still shown and downloaded" {
  hidden = each("Living", "PRIVATE")
  tab = with_donald_and_mary(with_grandson(hidden), with_grandson(hidden))
  expect offer(tab) == ""
  ask_about(tab, hidden)
  expect heading(tab) == question(hidden)
  expect strength(tab) == "Likely match"
  expect clues(tab, "") == [
    "+3 The same father: Donald MacLeod",
    "+3 The same mother: Mary MacKinnon",
    "+1 The same surname",
  ]
  tab.click("Same person")
  expect download(tab).contains("0 @I4@ INDI\n1 NAME {hidden} /MacLeod/\n")
}

test "a son whose name is hidden is proposed for one who's named, and takes that name" {
  tab = with_donald_and_mary(with_grandson("Living"), with_grandson("Angus"))
  expect others(tab) == ["Living MacLeod (no dates) Likely match"]
  join_by_hand(tab, "Living")
  expect conflicts(tab) == "Conflicts 0"
  expect download(tab).contains("0 @I4@ INDI\n1 NAME Angus /MacLeod/\n")
  tab.click(card(3))
  expect heading(tab) == "Angus MacLeod"
}

test "a son with no given name is only a Likely match" {
  tab = with_donald_and_mary(
    household([son("", rest: born("ABT 1816"))]),
    household([son("Angus", rest: born("1818"))]),
  )
  expect others(tab) == ["MacLeod (b. c.1816) Likely match"] and offer(tab) == ""
}

const in_kilmuir = "2 PLAC Kilmuir\n"

fn with_johns(anns: Str, neils: Str) -> BrowserTab {
  with_donald_and_mary(household([son("John", rest: anns)]), household([son("John", rest: neils)]))
}

fn is_only_flora_proposed(tab: BrowserTab) -> Bool {
  heading(tab) == question("Flora") and others(tab).is_empty()
}

test "Johns born 19 years apart aren't proposed, though each date is under a second birth" {
  place_only = "1 BIRT\n{in_kilmuir}"
  tab = with_johns(place_only + born("4 MAY 1814"), place_only + born("7 JUN 1833"))
  expect is_only_flora_proposed(tab)
  file = download(tab)
  expect file.lines().count(it => it == "1 NAME John /MacLeod/") == 2
  expect file.contains(born("4 MAY 1814") + in_kilmuir)
  expect file.contains(born("7 JUN 1833") + in_kilmuir)
}

test "a birth that's been disproven is only a note" {
  tab = with_johns(born("1816") + "2 _PROOF disproven\n" + born("1833"), born("1816"))
  expect facts_of(tab, 3) == ["Born 1833 Ann", "Note Birth: 1816, disproven Ann"]
  expect is_only_flora_proposed(tab)
}

fn born_before_baptism(date: Str) -> Text { born("BEF {date}") + in_kilmuir + event("CHR", date) }

test "nor are Johns proposed who were each born before a baptism, 19 years apart" {
  tab = with_johns(born_before_baptism("4 MAY 1814"), born_before_baptism("7 JUN 1833"))
  expect is_only_flora_proposed(tab)
}

test "the evidence says that dates of birth can't be read, and the match is only Likely" {
  tab = with_johns(born("04/05/1814") + in_kilmuir, born("07/06/1833") + in_kilmuir)
  expect offer(tab) == "" and others(tab) == ["John MacLeod (no dates) Likely match"]
  ask_about(tab, "John")
  expect clues(tab, "")[0] == "? The dates of birth can't be read"
}

const hugh_and_ann =
  person("H", "Hugh /Ross/") + person("A", "Ann /Beaton/") + family("F2", "H", "A", ["D"])

test "a stepfather who's marked in the child's own record isn't the father" {
  anns = donald(rest: "1 FAMC @F2@\n2 _FREL stepchild\n2 _MREL birth\n1 FAMC @F1@\n")
    + hugh_and_ann
    + person("N", "Norman /MacLeod/")
    + family("F1", "N", "A", ["D"])
  expect read_tree(anns, "").warnings == []
  tab = with_donald(anns, donald())
  expect family_of(tab, 0)
    == ["Father Norman MacLeod (no dates) Ann", "Mother Ann Beaton (no dates) Ann"]
  expect facts_of(tab, 0) == ["Born 12 March 1790 Both", "Note Brought up by Hugh Ross Ann"]
  again = read_tree(download(tab), "").tree.records
  expect [again[0].father, again[0].mother].map(id => id.map(it => again[it].name()) else "")
    == ["Norman MacLeod", "Ann Beaton"]
}

test "a mother is still the mother when her husband adopts her child" {
  anns = donald(rest: "1 FAMC @F2@\n2 PEDI adopted\n")
    + hugh_and_ann
    + "2 _FREL Adopted\n2 _MREL Natural\n"
  tab = with_donald(anns, donald())
  expect family_of(tab, 0) == ["Mother Ann Beaton (no dates) Ann"]
  expect facts_of(tab, 0) == ["Born 12 March 1790 Both", "Note Brought up by Hugh Ross Ann"]
}

test "the children of a family that names no parents each have a note of the others" {
  anns = donald()
    + person("A", "Angus /MacLeod/")
    + person("E", "Effie /MacLeod/")
    + family("F", "", "", ["D", "A", "E"])
  tab = with_donald(anns, donald() + family("F", "", "", ["D"]))
  expect facts_of(tab, 0)
    == ["Born 12 March 1790 Both", "Note Brothers and sisters: Angus MacLeod, Effie MacLeod Ann"]
  lines = download(tab).lines().map(it => Text(it))
  expect lines.count(it => it.ends_with(" INDI")) == 3 and not lines.any(it => it.ends_with(" FAM"))
  expect lines.filter(it => it.starts_with("1 NOTE")) == [
    "1 NOTE Ann: Brothers and sisters: Angus MacLeod, Effie MacLeod",
    "1 NOTE Ann: Brothers and sisters: Donald MacLeod, Effie MacLeod",
    "1 NOTE Ann: Brothers and sisters: Donald MacLeod, Angus MacLeod",
  ]
}

test "an at sign is shown once and downloaded twice, however often the tree is loaded" {
  tab = with_donald(donald(rest: "1 NOTE Write to ann@@example.org\n"), donald())
  expect facts_of(tab, 0) == ["Born 12 March 1790 Both", "Note Write to ann@example.org Ann"]
  file = download(tab)
  expect file.contains("\n1 NOTE Ann: Write to ann@@example.org\n")

  tab.click("Start over")
  tab.click("Clear them")
  load_trees(tab, file, donald(), names: ["Joined", "Neil"])
  tab.click("Same person")
  expect facts_of(tab, 0).has("Note Ann: Write to ann@example.org Ann and Neil")
}
