import test_tabs { css, role }
import ../helpers/steps { card, heading, open_macleods, open_panel, tally }

with test_tabs

test "keys answer the question, once however long they're held" {
  tab = open_macleods()
  tab.key_down("y")
  tab.key_repeat("y")
  tab.key_up("y")
  asked = heading(tab)
  tab.press("n")
  expect heading(tab) != asked and tally(tab).contains(" 1 in both")
  tab.press("u")
  expect heading(tab) == asked
  tab.press("l")
  expect heading(tab) != asked and tab.is_visible("Undo last match")
}

test "keys don't answer a question that's out of sight" {
  tab = open_macleods()
  open_panel(tab, "Conflicts")
  tab.press("y")
  open_panel(tab, "Matches")
  tab.click(card(4))
  tab.press("y")
  expect tally(tab).contains(" 0 in both")
}

test "nor one that's behind a dialog, where Y might mean yes" {
  tab = open_macleods()
  tab.click("Same person")
  tab.click("Start over")
  tab.press(each("y", "n", "u"))
  tab.click("Cancel")
  expect tab.texts(css("aside [role=tab]"))[2] == "Decisions 1"
    and tally(tab).contains(" 1 in both")
}

test "typing in a search decides nothing" {
  tab = open_macleods()
  tab.click("Same person")
  tab.click("People")
  tab.press_in("Search", each("y", "n", "u"))
  expect tab.texts(css("aside [role=tab]"))[2] == "Decisions 1"
    and tally(tab).contains(" 1 in both")
}
