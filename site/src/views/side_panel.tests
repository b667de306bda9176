import test_tabs { css, role }
import ../helpers/steps { card, heading, join_macleods, open_macleods, open_panel, tally, years_of }

with test_tabs

test "the lists begin empty" {
  tab = open_macleods()
  open_panel(tab, "Conflicts")
  expect heading(tab) == "No conflicts"
  open_panel(tab, "Decisions")
  expect heading(tab) == "No decisions yet" and not tab.is_visible("Undo last match")
}

test "conflicts are counted, settled and opened again" {
  tab = join_macleods()
  expect tally(tab) == "8 only Morag's, 9 in both, 5 only Calum's"
  expect tab.texts(css("aside [role=tab]")) == ["Matches 0", "Conflicts 3", "Decisions 10"]
  open_panel(tab, "Conflicts")
  expect tab.texts(css(".conflict .version")) == [
    "Morag: 2 February 1861",
    "Calum: 1863",
    "Morag: 25 November 1823",
    "Calum: 1821",
    "Morag: Glasgow",
    "Calum: Greenock",
  ]
  tab.click("Calum: 1863")
  expect years_of(tab, 4) == "1790–1863"
  tab.click("Morag: Glasgow")
  tab.click("Morag: 25 November 1823")
  expect heading(tab) == "All settled"
  tab.click("Calum: 1863")
  expect heading(tab) == "1 conflict to settle"
}

test "undoing the last match puts the whole page back" {
  tab = open_macleods()
  before = tab.screen()
  tab.click("Same person")
  tab.click("Different people")
  tab.click("Undo last rejection")
  tab.click("Undo last match")
  expect tab.screen() == before
}

test "the first match can be undone alone, after its facts were settled" {
  tab = join_macleods()
  open_panel(tab, "Conflicts")
  tab.click("Calum: 1863")
  open_panel(tab, "Decisions")
  tab.double_click("Undo Donald MacLeod (1790–1861)")
  expect tally(tab) == "9 only Morag's, 8 in both, 6 only Calum's"
  expect tab.texts(css(".person[data-record='4'] text")) == ["Donald", "MacLeod", "1790–1861"]
  expect tab.texts(css(".person[data-record='20'] text")) == ["Dòmhnall", "McLeod", "c.1791–1863"]
}

test "decisions are listed newest first, in each researcher's own words" {
  tab = open_macleods()
  tab.click("Same person")
  tab.click("Different people")
  open_panel(tab, "Decisions")
  expect tab.texts(css(".decision .badge, .decision p")) == [
    "Apart", "John MacLeod (1760–1832)", "Iain McLeod (c.1758–c.1830)",
    "Joined", "Donald MacLeod (1790–1861)", "Dòmhnall McLeod (c.1791–1863)",
  ]
}

test "a match that's undone by mistake is offered again with its choices" {
  tab = open_macleods()
  tab.click("Calum: 1863")
  tab.click("Same person")
  tab.click("Undo last match")
  expect years_of(tab, 4) == "1790–1861"
  tab.click("Same person")
  expect years_of(tab, 4) == "1790–1863"
}

test "Undo takes back the last answer, even if that changed an earlier one" {
  tab = open_macleods()
  tab.click("Different people")
  tab.click("Same person")
  before = tally(tab)

  // The millers were rejected first, and are now joined by hand.
  tab.click(card(4))
  tab.type("Search Calum's tree", "1791")
  tab.click(test_tabs.role(:option))
  tab.click("Same person")
  tab.click("Undo last match")
  expect heading(tab) == "Is Morag's Donald also Calum's Dòmhnall?" and tally(tab) == before
}
