// The steps that the page tests share, and what they read back from the page.
import test_tabs { BrowserTab, css, open_tab }
import ../gedcom/entries { Entry }

fn open_still_page() -> BrowserTab {
  tab = open_tab("/")
  tab.set_reduced_motion(true)
  tab
}

pub fn open_macleods() -> BrowserTab {
  tab = open_still_page()
  tab.click("The MacLeods of Kilmuir")
  tab
}

// Answers every question about the MacLeods rightly, and settles only who Sandy's mother was.
pub fn join_macleods() -> BrowserTab {
  tab = open_macleods()
  while tab.is_visible("Same person") {
    if tab.count(css(".conflict[aria-label=Mother]")) > 0 {
      tab.click(css(".conflict[aria-label=Mother] [data-credit=first]"))
    }

    tab.click(if strength(tab) == "Doubtful" { "Different people" } else { "Same person" })
  }

  tab
}

pub fn load(tab: BrowserTab, side: Str, name: Str, text: Str) {
  tab.add_file(name, "text/plain", text.bytes)
  tab.drop_files(css(".slot[data-credit={side}]"), [name])
}

// `names` are those of the files, and so of their researchers.
pub fn load_trees(tab: BrowserTab, first: Str, second: Str, names: [Str] = ["Ann", "Neil"]) {
  load(tab, "first", "{names[0]}.ged", first)
  load(tab, "second", "{names[1]}.ged", second)
  tab.click("Compare the trees")
}

pub fn compare(anns: Str, neils: Str) -> BrowserTab {
  tab = open_still_page()
  load_trees(tab, anns, neils)
  tab
}

pub fn asking_about_donald(anns: Str, neils: Str) -> BrowserTab {
  tab = compare(anns, neils)
  ask_about(tab, "Donald")
  tab
}

// The two Donalds are joined, and nothing else has been answered or put off.
pub fn with_donald(anns: Str, neils: Str) -> BrowserTab {
  tab = asking_about_donald(anns, neils)
  tab.click("Same person")
  tab
}

pub fn with_donald_and_mary(anns: Str, neils: Str) -> BrowserTab {
  tab = with_donald(anns, neils)
  join_by_hand(tab, "Mary")
  tab
}

// Brings up the question about one of the first tree's records, without putting any other off.
// `listed` is any part of its name and years, such as "John" or "(1816–1817)".
pub fn ask_about(tab: BrowserTab, listed: Str) {
  other = css(".other", showing: listed)
  if tab.count(other) > 0 { tab.click(other) }
  [given, surname, years] =
    tab.texts(css(".person.lit[data-credit=first] text")) else panic("no question is being asked")
  expect "{given} {surname} ({years})".contains(listed)
}

pub fn join_by_hand(tab: BrowserTab, listed: Str) {
  ask_about(tab, listed)
  tab.click("Same person")
}

// Puts off each proposal until this one comes up.
pub fn skip_to(tab: BrowserTab, wanted: Str) {
  for _ in 0..20 {
    if heading(tab) == wanted { return }
    tab.click("Later")
  }

  panic("that was never proposed")
}

pub fn open_panel(tab: BrowserTab, name: Str) { tab.click(css("[role=tab]", showing: name)) }

pub fn tally(tab: BrowserTab) -> Text { tab.texts(css(".tally li")).join(", ") }

pub fn heading(tab: BrowserTab) -> Text { tab.texts(css("aside h2")).join(" ") }

// The heading of the question about two records that have this given name.
pub fn question(given: Str) -> Text { "Is Ann's {given} also Neil's {given}?" }

pub fn strength(tab: BrowserTab) -> Text { tab.texts(css(".strength")).join(", ") }

pub fn clues(tab: BrowserTab, about: Str) -> List<Text> {
  tab.texts(css(".clues li")).filter(it => it.contains(about))
}

// The proposals that are listed below the question.
pub fn others(tab: BrowserTab) -> List<Text> { tab.texts(css(".other")) }

// What the button for the Strong matches reads, which is nothing if it isn't there.
pub fn offer(tab: BrowserTab) -> Text { tab.texts(css(".bar button")).join("") }

pub fn conflicts(tab: BrowserTab) -> Text { tab.texts(css("aside [role=tab]"))[1] }

// The decisions, with the oldest first. This goes back to the Matches panel afterward.
pub fn decisions_shown(tab: BrowserTab) -> List<Text> {
  open_panel(tab, "Decisions")
  rows = tab.texts(css(".decision"))
  open_panel(tab, "Matches")
  rows.map(row => Text(row.trim_suffix(" Undo"))).reversed()
}

// The card that the chart draws for a record.
pub fn card(id: Int) -> Text { css(".person[data-record='{id}'] .face") }

// The years on a record's card.
pub fn years_of(tab: BrowserTab, id: Int) -> Text {
  tab.texts(css(".person[data-record='{id}'] .years")).join(", ")
}

// Opens someone's details, reads a part of them, and closes them again.
fn read_details(tab: BrowserTab, id: Int, part: Str) -> List<Text> {
  tab.click(card(id))
  shown = tab.texts(css(part))
  tab.click("Close")
  shown
}

// Someone's facts, but for their names and sex, and then their notes and their marriages' facts.
pub fn facts_of(tab: BrowserTab, id: Int) -> List<Text> {
  read_details(tab, id, ".facts li")
    .filter(row => not ["Given name ", "Surname ", "Sex "].any(label => row.starts_with(label)))
}

// Each of someone's marriages, on a line.
pub fn marriages_of(tab: BrowserTab, id: Int) -> List<Text> { read_details(tab, id, ".marriage") }

pub fn family_of(tab: BrowserTab, id: Int) -> List<Text> { read_details(tab, id, ".family li") }

pub fn download(tab: BrowserTab) -> Text {
  earlier = tab.downloads().size
  tab.click("Download")
  [file] = tab.downloads()[earlier..] else panic("a press downloads one file")
  file.text()
}

// Each event of one kind in a download, on a line with whose it is and all that's under it.
pub fn events_in(file: Str, tag: Str) -> List<Text> {
  entries.parse(file).parts.flat_map(holder => {
    whose = [holder.label] + holder.values_of("HUSB") + holder.values_of("WIFE")
    holder.parts.filter(it => it.tag == tag).map(it => (whose + values_under(it)).join(" | "))
  })
}

fn values_under(entry: Entry) -> List<Text> {
  entry.parts.map(part => ([part.value] + values_under(part)).join(" "))
}
