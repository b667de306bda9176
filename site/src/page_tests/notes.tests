// Notes, on the page and in the download.
import test_tabs
import ../helpers/files { donald }
import ../helpers/steps { download, facts_of, load_trees, with_donald }

with test_tabs

test "an at sign is shown once and downloaded twice, however often the tree is loaded" {
  tab = with_donald(donald(rest: "1 NOTE Write to ann@@example.org\n"), donald())
  expect facts_of(tab, 0) == ["Born 12 March 1790 Both", "Note Write to ann@example.org Ann"]
  file = download(tab)
  expect file.contains("\n1 NOTE Ann: Write to ann@@example.org\n")

  tab.click("Start over")
  tab.click("Clear them")
  load_trees(tab, file, donald(), names: ["Joined", "Neil"])
  tab.click("Same person")
  expect facts_of(tab, 0).has("Note Ann: Write to ann@example.org Ann and Neil")
}
