// Names that are hidden, missing or second.
import test_tabs { css }
import ../helpers/files { born, donald, event, family, household, man, person, son }
import ../helpers/steps {
  ask_about, card, clues, conflicts, download, heading, join_by_hand, offer, others, question,
  strength, tally, with_donald, with_donald_and_mary,
}

with test_tabs

// A century later, with one undated son, who has a son of the same name.
fn with_grandson(given: Str) -> Text {
  household([son(given)]).replace("1790", "1890").replace("1793", "1893").replace("1818", "1918")
    + man("T", "{given} /MacLeod/")
    + family("H", "S0", "", ["T"])
}

test "a hidden name is no evidence, but is still shown and downloaded" {
  hidden = each("Living", "PRIVATE")
  tab = with_donald_and_mary(with_grandson(hidden), with_grandson(hidden))
  expect offer(tab) == ""
  ask_about(tab, hidden)
  expect heading(tab) == question(hidden)
  expect strength(tab) == "Likely match"
  expect clues(tab, "") == [
    "+3 The same father: Donald MacLeod",
    "+3 The same mother: Mary MacKinnon",
    "+1 The same surname",
  ]
  tab.click("Same person")
  expect download(tab).contains("0 @I4@ INDI\n1 NAME {hidden} /MacLeod/\n")
}

test "a son whose name is hidden is proposed for one who's named, and takes that name" {
  tab = with_donald_and_mary(with_grandson("Living"), with_grandson("Angus"))
  expect others(tab) == ["Living MacLeod (no dates) Likely match"]
  join_by_hand(tab, "Living")
  expect conflicts(tab) == "Conflicts 0"
  expect download(tab).contains("0 @I4@ INDI\n1 NAME Angus /MacLeod/\n")
  tab.click(card(3))
  expect heading(tab) == "Angus MacLeod"
}

test "a son with no given name is only a Likely match" {
  tab = with_donald_and_mary(
    household([son("", rest: born("ABT 1816"))]),
    household([son("Angus", rest: born("1818"))]),
  )
  expect others(tab) == ["MacLeod (b. c.1816) Likely match"] and offer(tab) == ""
}

test "someone who has nothing but a baptism still has a card, a row and a record" {
  anns = donald()
    + person("J", "John /MacLeod/", rest: born("1810"))
    + person("A", "Angus /MacLeod/", rest: born("1820"))
    + "0 @X@ INDI\n{event("BAPM", "4 MAY 1816")}"
  tab = with_donald(anns, donald())
  expect tab.texts(css(".person[data-record='3'] text")) == ["?", "?", "bap. 1816"]
  expect download(tab).contains("0 @I4@ INDI\n1 NAME //\n1 CHR\n2 DATE 4 MAY 1816\n")
  tab.click("People")
  expect tab.texts(css("tbody .link"))
    == ["Donald MacLeod", "John MacLeod", "Name unknown", "Angus MacLeod"]
}

test "a man who's known by his second name is asked about, and joined only on a yes" {
  [anns, neils] = ["John Angus", "Angus"].map(
    given => donald()
      + person("S", "{given} /MacLeod/", rest: born("3 MAY 1820"))
      + family("F", "D", "", ["S"])
  ) else panic("there are two")
  tab = with_donald(anns, neils)
  expect heading(tab) == "Is Ann's John Angus also Neil's Angus?"
  expect tally(tab) == "1 only Ann's, 1 in both, 1 only Neil's"
  expect strength(tab) == "Likely match"
  expect tab.texts(css(".clues li")) == [
    "+5 The very same day of birth",
    "+3 The same father: Donald MacLeod",
    "+1 Both are called Angus, but only one as a first name",
    "+1 The same surname",
  ]
  tab.click("Same person")
  expect heading(tab) == "Two trees are now one" and tab.has_text(css("aside"), "It has 2 people.")
}
