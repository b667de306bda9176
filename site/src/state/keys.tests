import test_tabs
import ../steps { card, heading, open_macleods, open_panel, tally }

with test_tabs

test "keys answer the question, once however long they're held" {
  tab = open_macleods()
  tab.key_down("y")
  tab.key_repeat("y")
  tab.key_up("y")
  asked = heading(tab)
  tab.press("n")
  expect heading(tab) != asked and tally(tab).contains(" 1 in both")
  tab.press("u")
  expect heading(tab) == asked
  tab.press("l")
  expect heading(tab) != asked and tab.is_visible("Undo last match")
}

test "keys don't answer a question that's out of sight" {
  tab = open_macleods()
  open_panel(tab, "Conflicts")
  tab.press("y")
  open_panel(tab, "Matches")
  tab.click(card(4))
  tab.press("y")
  expect tally(tab).contains(" 0 in both")
}
