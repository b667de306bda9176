// Steps that the page tests share.
import test_tabs { BrowserTab, css, open_tab }

pub fn open_macleods() -> BrowserTab {
  tab = open_tab("/")
  tab.click("The MacLeods of Kilmuir")
  tab
}

pub fn load(tab: BrowserTab, side: Str, name: Str, text: Str) {
  tab.add_file(name, "text/plain", text.bytes)
  tab.drop_files(css(".slot[data-credit={side}]"), [name])
}

pub fn tally(tab: BrowserTab) -> Text { tab.texts(css(".tally li")).join(", ") }
