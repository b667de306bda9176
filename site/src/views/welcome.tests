import test_tabs { css, open_tab, role }
import ../helpers/steps { load, open_macleods, tally }

with test_tabs

const one_man = "0 @I1@ INDI\n1 NAME John /Munro/\n"
const two_men = one_man + "0 @I2@ INDI\n1 NAME John /Munro/\n"

test "an example opens with nobody joined" {
  tab = open_macleods()
  expect tally(tab) == "17 only Morag's, 0 in both, 14 only Calum's"
  tab.click("Start over")
  tab.click("Too many Duncans")
  expect tally(tab) == "11 only Ishbel's, 0 in both, 8 only Hamish's"
}

test "two files are loaded under their researchers' names" {
  tab = open_tab("/")
  load(tab, "first", "Effie.ged", two_men)
  expect tab.texts(css(".loaded")) == ["Effie.ged: 2 people"]
    and tab.is_disabled("Compare the trees")
  load(tab, "second", "Effie.ged", one_man)
  expect tab.has_text(role(:alert), "different names") and tab.is_disabled("Compare the trees")
  tab.type("Whose research is the second tree?", " Neil ")
  tab.click("Compare the trees")
  expect tally(tab) == "2 only Effie's, 0 in both, 1 only Neil's"
}

test "a file that can't be used says why, and can be replaced" {
  tab = open_tab("/")
  load(tab, "first", "tree.csv", "name,born")
  expect tab.has_text(role(:alert), "Nobody was found in tree.csv.")
  load(tab, "first", "loop.ged", one_man + "0 @F@ FAM\n1 HUSB @I1@\n1 CHIL @I1@")
  expect tab.has_text(role(:alert), "In loop.ged, John Munro is their own ancestor.")
  load(tab, "first", "good.ged", one_man)
  expect tab.count(css(".alert")) == 0 and tab.texts(css(".loaded")) == ["good.ged: 1 person"]
}

test "the two trees on the first screen grow together" {
  tab = open_tab("/")
  joined = css(".person:not(.under)[data-credit=both]")
  expect tab.count(css(".person")) == 19 and tab.count(joined) == 0
  test_tabs.wait(12s)
  expect tab.count(joined) == 6
}
