import test_tabs { css, role }
import ../helpers/files { born, donald, family, man, woman }
import ../helpers/steps {
  asking_about_donald, heading, open_macleods, question, skip_to, strength, tally, with_donald,
}

with test_tabs

test "the first question sets both records side by side, with the evidence" {
  tab = open_macleods()
  expect heading(tab) == "Is Morag's Donald also Calum's Dòmhnall?"
  expect tab.texts(css("[aria-label=Born] .version"))
    == ["Morag: 12 March 1790", "Calum: about 1791"]
  expect tab.texts(css(".conflict .version")) == ["Morag: 2 February 1861", "Calum: 1863"]
  expect tab.texts(css("[aria-label=Born] [aria-pressed=true]")) == ["Morag: 12 March 1790"]
  expect strength(tab) == "Strong match"
  expect tab.texts(css(".clues li"))[0] == "+3 The dates of birth fit"
  expect tab.texts(css(".namesakes button"))[0] == "grandfather, c.1730–1801"
}

test "confirming an ancestor joins only him, and proposes his relatives" {
  tab = open_macleods()
  tab.click("Same person")
  expect tally(tab) == "16 only Morag's, 1 in both, 13 only Calum's"
  skip_to(tab, "Is Morag's John also Calum's Iain?")
  expect tab.is_visible("Father of Donald MacLeod (1790–1861)")
}

test "with no relative left to follow, someone is proposed from a search of both trees" {
  tree = donald() + woman("K", "Kate /Ross/", rest: born("1800"))
  tab = with_donald(tree, tree)
  expect heading(tab) == question("Kate") and strength(tab) == "Likely match"
  expect tab.is_visible("Found in a search of both trees")
}

test "a double click answers one question" {
  tab = open_macleods()
  tab.double_click("Same person")
  expect tally(tab) == "16 only Morag's, 1 in both, 13 only Calum's"
}

test "a rejected match isn't proposed again" {
  tab = open_macleods()
  tab.click("Same person")
  tab.click("Catherine MacLeod (1829–1830) Doubtful")
  expect tab.texts(css(".clues .against")) == ["−4 The deaths are at least 80 years apart"]
  tab.click("Different people")
  expect not tab.has_text(css("aside"), "1829") and tab.count(css(".other")) == 7
}

test "two mothers stop a match until one is chosen" {
  tab = open_macleods()
  tab.click("Same person")
  skip_to(tab, "Is Morag's Janet also Calum's Jessie?")
  tab.click("Same person")
  skip_to(tab, "Is Morag's Alexander also Calum's Sandy?")
  expect tab.is_disabled("Same person") and tab.has_text(role(:alert), "two birth mothers")
  tab.click("Morag: Mary MacKinnon (1793–1821)")

  // The choice stays with Alexander, and doesn't pass to the next question.
  tab.click("Later")
  expect tab.count(css("[aria-label=Mother] [aria-pressed=true]")) == 0
  skip_to(tab, "Is Morag's Alexander also Calum's Sandy?")
  tab.click("Same person")
  expect tally(tab) == "14 only Morag's, 3 in both, 11 only Calum's"
}

test "a match that would make a loop is refused, and the loop is spelled out" {
  tab = open_macleods()
  tab.click("Same person")
  skip_to(tab, "Is Morag's John also Calum's Iain?")
  tab.click("grandson, c.1817–1890")
  expect tab.is_disabled("Same person")
  john = "John MacLeod (1760–1832)"
  expect tab.texts(css(".refusal")) == [
    "This would make someone their own ancestor: {john}, child of Donald MacLeod (1790–1861), child of {john}.",
  ]
}

test "each namesake is listed by how he's related, with the eldest first" {
  men = [
    ("N", "Norman", "1730"), ("A", "Angus", "1760"), ("H", "Hugh", "1750"), ("J", "John", "1788"),
    ("Stranger", "Donald", "1850"), ("Nephew", "Donald", "1815"), ("Cousin", "Donald", "1770"),
  ]
  anns = donald()
    + men.map(((label, given, year)) => man(label, "{given} /MacLeod/", rest: born(year))).join("")
    + family("F1", "N", "", ["A", "H"])
    + family("F2", "A", "", ["D", "J"])
    + family("F3", "H", "", ["Cousin"])
    + family("F4", "J", "", ["Nephew"])
  tab = asking_about_donald(anns, donald())
  expect tab.texts(css(".namesakes button"))
    == ["cousin, b. 1770", "nephew, b. 1815", "namesake, b. 1850"]
}

test "namesakes are joined only after a warning" {
  tab = open_macleods()
  tab.click("grandfather, c.1730–1801")
  expect strength(tab) == "Different generations"
  tab.click("Same person")
  tab.click("Cancel")
  expect tally(tab).contains(" 0 in both")
  tab.click("Same person")
  tab.click("Join them anyway")
  expect tally(tab).contains(" 1 in both")
}
