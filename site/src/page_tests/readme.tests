// Follows the example in README.md, step by step.
import test_tabs
import ../helpers/steps { clues, heading, open_macleods, strength, tally }

with test_tabs

test "the MacLeods of Kilmuir are joined as README.md shows" {
  tab = open_macleods()
  expect tally(tab) == "17 only Morag's, 0 in both, 14 only Calum's"
  expect heading(tab) == "Is Morag's Donald also Calum's Dòmhnall?"
  expect strength(tab) == "Strong match" and clues(tab, "birth")[0] == "+3 The dates of birth fit"
  expect tab.is_visible("grandfather, c.1730–1801")
  tab.click("Same person")

  tab.click("Join 5 strong matches")
  expect tab.is_visible("Joined 5 matches.")
  for asked in ["Is Morag's Margaret also Calum's Peggy?", "Is Morag's Mary also Calum's Màiri?"] {
    expect heading(tab) == asked
    tab.click("Same person")
  }

  expect heading(tab) == "Is Morag's Alexander also Calum's Sandy?"
  expect tab.is_visible("Nobody can have two birth mothers. Tick the one to keep.")
  tab.click("Morag: Mary MacKinnon (1793–1821)")
  tab.click("Same person")

  expect heading(tab) == "Is Morag's Catherine also Calum's Kate?" and strength(tab) == "Doubtful"
  expect clues(tab, "deaths") == ["−4 The deaths are at least 80 years apart"]
  tab.click("Different people")

  expect tab.is_visible("The two trees still disagree about 3 things.")
  tab.click("Settle the conflicts")
  for version in ["Morag: 2 February 1861", "Morag: 25 November 1823", "Calum: Greenock"] {
    tab.click(version)
  }

  tab.click("Finish")
  expect heading(tab) == "Two trees are now one"
  expect tab.is_visible("It has 22 people. Morag gains 5 of them, and Calum gains 8.")

  tab.click("Download the joined tree")
  [file] = tab.downloads() else panic("one file was downloaded")
  death = """
    1 DEAT
    2 DATE 2 FEB 1861
    2 PLAC Kilmuir, Skye
    2 SOUR @S1@
    3 PAGE Died: 2 FEB 1861
    2 SOUR @S2@
    3 PAGE Died (set aside): 1863
    """
  expect file.name == "joined-tree.ged" and file.text().contains(death)
  expect file.text().contains("0 @S1@ SOUR\n1 TITL Research of Morag\n")
}
