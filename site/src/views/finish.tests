import test_tabs { css, open_tab }
import ../gedcom/reader
import ../helpers/steps { heading, join_macleods, load_trees }

with test_tabs

test "the finished tree is summed up, and can be downloaded" {
  tab = join_macleods()
  expect tab.is_visible("The two trees still disagree about 3 things.")
  tab.click("Settle the conflicts")
  tab.click("Morag: 2 February 1861")
  tab.click("Calum: Greenock")
  tab.click("Calum: 1821")
  tab.click("Finish")
  expect tab.is_visible("It has 22 people. Morag gains 5 of them, and Calum gains 8.")

  // Morag's file has 129 facts, of which Calum wrote 13 the same, and 2 were set aside. Calum's own
  // five people have 34, and he adds 2 to Margaret, 5 to Alexander, 1 to Donald and 3 to marriages.
  expect tab.texts(css(".shares li")) == ["114 Morag", "13 Both", "45 Calum"]
  tab.click("Download the joined tree")
  [file] = tab.downloads() else panic("one file was downloaded")
  people = reader.read_tree(file.text(), "").tree.records
  expect file.name == "joined-tree.ged" and people.size == 22
  expect people[12].deathplace == "Greenock" and people[11].mother == 7
}

test "trees with nobody in common say what to try" {
  tab = open_tab("/")
  load_trees(tab, "0 @I1@ INDI\n1 NAME John /Munro/", "0 @I1@ INDI", names: ["a", "b"])
  expect heading(tab) == "Who do these trees share?"
}
