// Steps that the page tests share.
import test_tabs { BrowserTab, css, open_tab }

pub fn open_macleods() -> BrowserTab {
  tab = open_tab("/")
  tab.set_reduced_motion(true)
  tab.click("The MacLeods of Kilmuir")
  tab
}

pub fn load(tab: BrowserTab, side: Str, name: Str, text: Str) {
  tab.add_file(name, "text/plain", text.bytes)
  tab.drop_files(css(".slot[data-credit={side}]"), [name])
}

pub fn tally(tab: BrowserTab) -> Text { tab.texts(css(".tally li")).join(", ") }

pub fn heading(tab: BrowserTab) -> Text { tab.texts(css("aside h2")).join(" ") }

// What the button for the Strong matches reads, which is nothing if it isn't there.
pub fn offer(tab: BrowserTab) -> Text { tab.texts(css(".bar button")).join("") }

pub fn clues(tab: BrowserTab, about: Str) -> List<Text> {
  tab.texts(css(".clues li")).filter(it => it.contains(about))
}

pub fn conflicts(tab: BrowserTab) -> Text { tab.texts(css("aside [role=tab]"))[1] }

pub fn download(tab: BrowserTab) -> Text {
  tab.click("Download")
  (tab.downloads().last() else panic("it was just downloaded")).text()
}

// Puts off each proposal until this one comes up.
pub fn skip_to(tab: BrowserTab, wanted: Str) {
  for _ in 0..20 {
    if heading(tab) == wanted { return }
    tab.click("Later")
  }

  panic("that was never proposed")
}

// The card that the chart draws for a record.
pub fn card(id: Int) -> Text { css(".person[data-record='{id}'] .face") }

pub fn open_panel(tab: BrowserTab, name: Str) { tab.click(css("[role=tab]", showing: name)) }

// The decisions, with the oldest first. This goes back to the Matches panel afterward.
pub fn decisions_shown(tab: BrowserTab) -> List<Text> {
  open_panel(tab, "Decisions")
  rows = tab.texts(css(".decision"))
  open_panel(tab, "Matches")
  rows.map(row => Text(row.trim_suffix(" Undo"))).reversed()
}

// Answers every question about the MacLeods rightly, and settles only who Sandy's mother was.
pub fn join_macleods() -> BrowserTab {
  tab = open_macleods()
  while tab.is_visible("Same person") {
    if tab.count(css(".conflict[aria-label=Mother]")) > 0 {
      tab.click(css(".conflict[aria-label=Mother] [data-credit=first]"))
    }

    tab.click(
      if tab.texts(css(".strength")) == ["Doubtful"] { "Different people" } else { "Same person" }
    )
  }

  tab
}
