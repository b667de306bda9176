import test_tabs { css, open_tab, role }
import ../steps { join_macleods, open_macleods, open_panel, tally }

with test_tabs

test "a reload keeps every match, rejection and choice" {
  tab = join_macleods()
  open_panel(tab, "Conflicts")
  tab.click("Calum: 1863")

  // This takes back a choice without which the match couldn't be made again.
  tab.click("Morag: Mary MacKinnon (1793–1821)")
  before = tab.screen()
  tab.reload()
  open_panel(tab, "Conflicts")
  expect tab.screen() == before
}

test "two tabs work on one tree" {
  one = open_macleods()
  other = open_tab("/")
  other.click("Same person")
  other.click("Undo last match")

  // The other tab has picked the very pair that this one now accepts.
  one.click("Same person")
  other.click("Same person")
  expect tally(one) == "15 only Morag's, 2 in both, 12 only Calum's" and tally(other) == tally(one)
  one.click("Start over")
  one.click("Clear them")
  one.click("Too many Duncans")
  expect tally(other) == "11 only Ishbel's, 0 in both, 8 only Hamish's"
}

test "starting over asks first, and then lasts" {
  tab = open_macleods()
  tab.click("Same person")
  tab.click("Start over")
  tab.click("Cancel")
  expect tally(tab).contains(" 1 in both")
  tab.click("Start over")
  tab.click("Clear them")
  tab.reload()
  expect tab.is_visible("Try two invented trees")
}

test "work goes on when it can't be saved, with a warning" {
  tab = open_macleods()
  tab.set_storage_full(true)
  tab.click("Same person")
  expect tally(tab).contains(" 1 in both") and tab.has_text(css(".unsaved"), "couldn't save")
}

test "saved work that breaks a rule isn't opened" {
  tab = open_macleods()
  tab.click("Same person")
  saved = tab.stored(:local, "joined-trees") else ""
  tab.store(
    :local,
    "joined-trees",
    saved.replace(`"second":20`, each(`"second":0`, `"second":22`, `"second":99`, "")),
  )
  tab.reload()
  expect tab.has_text(css(".unsaved"), "couldn't be opened")
    and tab.is_visible("Try two invented trees")
}
