// Ann and Neil join trees that they made from parish registers.
import test_tabs { BrowserTab, css, open_tab }
import ./gedcom/entries { Entry }
import ./gedcom/reader
import ./steps { card, heading, load }

with test_tabs

fn event(tag: Str, date: Str, place: Str = "") -> Text {
  "1 {tag}\n2 DATE {date}\n2 PLAC {place}\n"
}

// Donald is the tree's first record, and his wife Mary is its second.
fn macleods(donald: Str = "", mary: Str = "", family: Str = "") -> Text {
  "0 @D@ INDI\n1 NAME Donald /MacLeod/\n1 SEX M\n{event("BIRT", "12 MAR 1790")}{donald}"
    + "0 @M@ INDI\n1 NAME Mary /MacKinnon/\n1 SEX F\n{event("BIRT", "9 JUN 1793")}{mary}"
    + "0 @F@ FAM\n1 HUSB @D@\n1 WIFE @M@\n{family}"
}

// The first question is about Donald.
fn compare(anns: Str, neils: Str) -> BrowserTab {
  tab = open_tab("/")
  tab.set_reduced_motion(true)
  load(tab, "first", "Ann.ged", anns)
  load(tab, "second", "Neil.ged", neils)
  tab.click("Compare the trees")
  expect heading(tab) == "Is Ann's Donald also Neil's Donald?"
  tab
}

fn clues(tab: BrowserTab, about: Str) -> List<Text> {
  tab.texts(css(".clues li")).filter(it => it.contains(about))
}

fn conflicts(tab: BrowserTab) -> Text { tab.texts(css("aside [role=tab]"))[1] }

// What's known of someone, after their names, sex and date of birth.
fn facts_of(tab: BrowserTab, id: Int) -> List<Text> {
  tab.click(card(id))
  shown = tab.texts(css(".facts li"))
  tab.click("Close")
  shown[4..]
}

fn download(tab: BrowserTab) -> Text {
  tab.click("Download")
  (tab.downloads().last() else panic("it was just downloaded")).text()
}

// Each event of one kind in the download, on a line with whose it is and all that's under it.
fn events_in(file: Str, tag: Str) -> List<Text> {
  entries.parse(file).parts.flat_map(holder => {
    whose = [holder.label] + holder.values_of("HUSB") + holder.values_of("WIFE")
    holder.parts.filter(it => it.tag == tag).map(it => (whose + values_under(it)).join(" | "))
  })
}

fn values_under(entry: Entry) -> List<Text> {
  entry.parts.map(part => ([part.value] + values_under(part)).join(" "))
}

test "a burial and a baptism are weighed, settled and downloaded as a birth is" {
  tab = compare(
    macleods(
      donald: event("CHR", "20 MAR 1790", place: "Kilmuir")
        + event("BURI", "5 MAY 1861", place: "Kilmuir")
        + "2 SOUR Kirk Session minutes\n"
    ),
    macleods(
      donald: event("CHR", "1790", place: "Snizort")
        + event("DEAT", "3 MAY 1861")
        + event("BURI", "1861", place: "Kilmuir, Skye")
    ),
  )
  expect clues(tab, "death") == ["+2 The dates of death fit"]
  tab.click("Same person")
  expect conflicts(tab) == "Conflicts 1"
  expect facts_of(tab, 0) == [
    "Baptized 20 March 1790 Ann",
    "Also 1790 Neil",
    "Place of baptism Kilmuir Ann",
    "In conflict Snizort Neil",
    "Died 3 May 1861 Neil",
    "Buried 5 May 1861 Ann",
    "Also 1861 Neil",
    "Place of burial Kilmuir, Skye Neil",
    "Also Kilmuir Ann",
    "Note Source: Kirk Session minutes (burial) Ann",
  ]
  file = download(tab)
  expect events_in(file, "BURI") == [
    "@I1@ | 5 MAY 1861 | Kilmuir, Skye | @S1@ Buried: 5 MAY 1861 | @S2@ Buried (also): 1861"
      + " | @S2@ Place of burial: Kilmuir, Skye | @S1@ Place of burial (also): Kilmuir",
  ]
  donald = reader.read_tree(file, "").tree.records[0]
  expect [donald.buried, donald.burial_place] == ["5 MAY 1861", "Kilmuir, Skye"]
  expect [donald.baptized, donald.baptism_place] == ["20 MAR 1790", "Kilmuir"]
}

test "of two about dates that overlap, the first is kept unless the other is ticked" {
  (neils, is_ticked, shown, count) = each(
    ("ABT 1850", false, ["Died about 1846 Ann", "Also about 1850 Neil"], 0),
    ("ABT 1850", true, ["Died about 1850 Neil", "Set aside about 1846 Ann"], 0),
    ("ABT 1853", false, ["Died about 1846 Ann", "In conflict about 1853 Neil"], 1),
  )
  tab = compare(macleods(donald: event("DEAT", "ABT 1846")), macleods(donald: event("DEAT", neils)))
  if is_ticked { tab.click("Neil: about 1850") }
  tab.click("Same person")
  expect conflicts(tab) == "Conflicts {count}" and facts_of(tab, 0) == shown.map(it => Text(it))
}

// Each of someone's marriages, on a line.
fn marriages_of(tab: BrowserTab, id: Int) -> List<Text> {
  tab.click(card(id))
  shown = tab.texts(css(".marriage"))
  tab.click("Close")
  shown
}

const at_kilmuir = event("MARR", "3 FEB 1814", place: "Kilmuir, Skye")
const at_portree = event("MARR", "1822", place: "Portree")

const to_mary = "Marriage to Mary MacKinnon (b. 1793)"
const to_donald = "Marriage to Donald MacLeod (b. 1790)"
const anns_version = "Married 3 February 1814 Ann Place of marriage Kilmuir, Skye Ann"
const neils_version = "Married 1822 Neil Place of marriage Portree Neil"

test "until both partners are joined, each marriage stays with its own couple" {
  tab = compare(macleods(family: at_kilmuir), macleods(family: at_portree))
  expect clues(tab, "marriage") == []
  tab.click("Same person")
  expect conflicts(tab) == "Conflicts 0"
  expect marriages_of(tab, 0) == ["{to_mary} {anns_version}", "{to_mary} {neils_version}"]
  expect marriages_of(tab, 1) == ["{to_donald} {anns_version}"]
  expect marriages_of(tab, 3) == ["{to_donald} {neils_version}"]
}

test "a marriage that both recorded is counted once among the facts that were kept" {
  tab = compare(macleods(family: at_kilmuir), macleods(family: event("MARR", "3 FEB 1814")))
  tab.click("Same person")
  tab.click("Same person")

  // Each partner has two names, a sex and a date of birth.
  expect tab.texts(css(".shares li")) == ["1 Ann", "9 Both", "0 Neil"]
}
