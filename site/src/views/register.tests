import test_tabs { css }
import ../helpers/steps { heading, join_macleods }

with test_tabs

test "the list has each person once, and opens their details" {
  tab = join_macleods()
  tab.click("People")
  expect tab.count(css("tbody tr")) == 22
  tab.type("Search", "john")
  expect tab.texts(css("tbody tr > :nth-child(2)"))
    == ["1760–1832", "1815–1816", "1818–1890", "1851–1919"]
  expect tab.texts(css("tbody .source")) == ["Both", "Morag", "Both", "Calum"]
  tab.click("John McLeod")
  expect heading(tab) == "John McLeod"
}
