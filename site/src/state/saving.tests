import test_tabs { BrowserTab, css, open_blank_tab, open_tab, role }
import ../examples { Example }
import ../helpers/steps { card, decisions_shown, open_macleods, tally, years_of }

with test_tabs

// The page wrote this before it had a database. The Donalds are joined with Neil's date of death,
// the Marys were rejected, the Johns are joined, and the Anguses are still to be asked about.
const old_work = """
  \{"trees":\{"first_researcher":"Ann","second_researcher":"Neil","records":[
  \{"given":"Donald","surname":"MacLeod","sex":"male","born":"1790","baptized":"","birthplace":"","died":"1861",
  "deathplace":"","occupation":"","notes":[],"spouses":[]},
  \{"given":"Mary","surname":"MacLeod","sex":"female","born":"1818","baptized":"","birthplace":"","died":"",
  "deathplace":"","occupation":"","notes":[],"father":0,"spouses":[]},
  \{"given":"John","surname":"MacLeod","sex":"male","born":"1820","baptized":"","birthplace":"","died":"",
  "deathplace":"","occupation":"","notes":[],"father":0,"spouses":[]},
  \{"given":"Angus","surname":"MacLeod","sex":"male","born":"1822","baptized":"","birthplace":"","died":"",
  "deathplace":"","occupation":"","notes":[],"father":0,"spouses":[]},
  \{"given":"Donald","surname":"MacLeod","sex":"male","born":"1790","baptized":"","birthplace":"","died":"1863",
  "deathplace":"","occupation":"","notes":[],"spouses":[]},
  \{"given":"Mary","surname":"MacLeod","sex":"female","born":"1818","baptized":"","birthplace":"","died":"",
  "deathplace":"","occupation":"","notes":[],"father":4,"spouses":[]},
  \{"given":"John","surname":"MacLeod","sex":"male","born":"1820","baptized":"","birthplace":"","died":"",
  "deathplace":"","occupation":"","notes":[],"father":4,"spouses":[]},
  \{"given":"Angus","surname":"MacLeod","sex":"male","born":"1822","baptized":"","birthplace":"","died":"",
  "deathplace":"","occupation":"","notes":[],"father":4,"spouses":[]}
  ],"first_size":4},"decisions":[
  [\{"first":0,"second":4},\{"same":[[\{"fact":"died"},"second"]]}],
  [\{"first":1,"second":5},"different"],
  [\{"first":2,"second":6},\{"same":[]}]]}
  """

fn open_old_work(text: Str) -> BrowserTab {
  tab = open_blank_tab()
  tab.store(:local, "joined-trees", text)
  tab.visit("/")
  tab
}

const old_decisions: List<Text> = [
  "Joined Donald MacLeod (1790–1861) Donald MacLeod (1790–1863)",
  "Apart Mary MacLeod (b. 1818) Mary MacLeod (b. 1818)",
  "Joined John MacLeod (b. 1820) John MacLeod (b. 1820)",
]

test "work that an earlier page saved is opened, carried on, and cleared by Start over" {
  tab = open_old_work(old_work)
  expect decisions_shown(tab) == old_decisions and tab.is_visible("Conflicts 0")
  if each(true, false) {
    tab.click("Same person")
    tab.reload()
    expect decisions_shown(tab)
      == old_decisions + ["Joined Angus MacLeod (b. 1822) Angus MacLeod (b. 1822)"]
    expect years_of(tab, 0) == "1790–1863"
    expect tab.stored_keys(:local) == []
  }

  tab.click("Start over")
  tab.click("Clear them")
  tab.reload()
  expect tab.is_visible("Try two invented trees") and tab.count(css(".unsaved")) == 0
  expect tab.stored_keys(:local) == []
}

test "an earlier page's work is kept for as long as it can't be moved" {
  tab = open_old_work(old_work)
  tab.set_storage_full(true)
  tab.click("Same person")
  expect tab.has_text(css(".unsaved"), "couldn't save")
  tab.reload()
  expect tab.browser_messages() == ["Leave site?"] and decisions_shown(tab) == old_decisions
}

test "a second tab follows an earlier page's work into the database" {
  one = open_old_work(old_work)
  other = open_tab("/")
  one.click("Same person")
  expect decisions_shown(other).size == 4 and other.count(css(".unsaved")) == 0
}

// Stores a piece as another tab would.
fn put(tab: BrowserTab, key: Str, text: Str) { tab.store_file("joined-trees/{key}", text.bytes) }

const millers =
  `{"save":{"trees":"t","number":7,"decisions":[[{"first":4,"second":20},{"same":[]}]]}}`

fn open_millers() -> BrowserTab {
  tab = open_tab("/")
  put(tab, "t", json.encode(Piece.trees(Example.macleods.archive())))
  put(tab, "s", millers)
  expect tally(tab) == "16 only Morag's, 1 in both, 13 only Calum's"
  tab
}

// The page wrote these while marriages and burials were notes. Both couples are joined, and Neil's
// date of death was chosen.
const trees_with_notes = """
  \{"trees":\{"first_researcher":"Ann","second_researcher":"Neil","first_source_notes":[],
  "second_source_notes":[],"records":[
  \{"given":"Donald","surname":"MacLeod","sex":"male","born":"","baptized":"","birthplace":"","died":"ABT 1846",
  "deathplace":"","occupation":"","notes":["Burial: Kilmuir","Married Mary MacKinnon: 1814"],"spouses":[1]},
  \{"given":"Mary","surname":"MacKinnon","sex":"female","born":"","baptized":"","birthplace":"","died":"",
  "deathplace":"","occupation":"","notes":["Married Donald MacLeod: 1814"],"spouses":[0]},
  \{"given":"Donald","surname":"MacLeod","sex":"male","born":"","baptized":"","birthplace":"","died":"ABT 1850",
  "deathplace":"","occupation":"","notes":["Burial: Kilmuir","Married Mary MacKinnon: 1822"],"spouses":[3]},
  \{"given":"Mary","surname":"MacKinnon","sex":"female","born":"","baptized":"","birthplace":"","died":"",
  "deathplace":"","occupation":"","notes":["Married Donald MacLeod: 1822"],"spouses":[2]}
  ],"first_size":2}}
  """

const decisions_with_notes = """
  \{"save":\{"trees":"t","number":3,"decisions":[
  [\{"first":0,"second":2},\{"same":[[\{"fact":"died"},"second"]]}],
  [\{"first":1,"second":3},\{"same":[]}]]}}
  """

test "work from when marriages and burials were notes opens with its choices and those notes" {
  tab = open_tab("/")
  put(tab, "t", trees_with_notes)
  put(tab, "s", decisions_with_notes)
  tab.reload()
  expect tab.texts(css("aside [role=tab]")) == ["Matches 0", "Conflicts 0", "Decisions 2"]
  tab.click(card(0))
  expect tab.texts(css(".facts li"))[3..] == [
    "Died about 1850 Neil",
    "Set aside about 1846 Ann",
    "Note Burial: Kilmuir Both",
    "Note Married Mary MacKinnon: 1814 Ann",
    "Note Married Mary MacKinnon: 1822 Neil",
  ]
}

// The button once joined these, though it would leave them now: two men called Living, two Johns
// who were born before baptisms 19 years apart, and an infant and his brother's other record.
const trees_joined_rashly = """
  \{"trees":\{"first_researcher":"Ann","second_researcher":"Neil","records":[
  \{"given":"Living","sex":"male"},
  \{"given":"John","born":"BEF 1814","baptized":"1814","notes":["Birth: 1813"]},
  \{"given":"Neil","born":"1816","died":"1817","father":0},
  \{"given":"Neil","born":"ABT 1819","father":0},
  \{"given":"Living","sex":"male"},
  \{"given":"John","born":"BEF 1833","baptized":"1833"},
  \{"given":"Neil","born":"ABT 1819","father":4}
  ],"first_size":4}}
  """

const rash_decisions = """
  \{"save":\{"trees":"t","number":2,"decisions":[
  [\{"first":0,"second":4},\{"same":[]}],
  [\{"first":1,"second":5},\{"same":[]}],
  [\{"first":2,"second":6},\{"same":[]}]]}}
  """

test "saved work opens with the same people joined, however they'd be weighed now" {
  tab = open_tab("/")
  put(tab, "t", trees_joined_rashly)
  put(tab, "s", rash_decisions)
  tab.reload()
  expect decisions_shown(tab) == [
    "Joined Living (no dates) Living (no dates)",
    "Joined John (b. bef. 1814) John (b. bef. 1833)",
    "Joined Neil (1816–1817) Neil (b. c.1819)",
  ]
  tab.click(card(1))
  expect tab.texts(css(".facts li")).has("Note Birth: 1813 Ann")
}

test "saved work that breaks a rule isn't opened, and new work can take its place" {
  set_time_limit(120s)
  wrong = each(`"second":0`, `"second":22`, `"second":99`, "")
  tab = open_millers()
  put(tab, "s", millers.replace(`"second":20`, wrong))
  tab.reload()
  expect tab.has_text(css(".unsaved"), "couldn't be opened")
  tab.click("Too many Duncans")
  tab.reload()
  expect tally(tab) == "11 only Ishbel's, 0 in both, 8 only Hamish's"
  expect tab.count(css(".unsaved")) == 0
}

test "nor is an earlier page's" {
  set_time_limit(120s)
  wrong = each(`"second":0`, `"second":5`, `"second":99`, "")
  tab = open_old_work(old_work.replace(`"second":4`, wrong))
  expect tab.has_text(css(".unsaved"), "couldn't be opened")
  tab.click("Too many Duncans")
  expect tally(tab) == "11 only Ishbel's, 0 in both, 8 only Hamish's"
  tab.reload()
  expect tally(tab) == "11 only Ishbel's, 0 in both, 8 only Hamish's"
}

test "Start over leaves nothing in the database" {
  tab = open_millers()
  put(tab, "x", "damaged")
  tab.click("Start over")
  tab.click("Clear them")
  expect ["t", "s", "x"].all(key => tab.stored_file("joined-trees/{key}") is none)
}

test "once there's room again, the next answer saves all that couldn't be saved" {
  tab = open_tab("/")
  tab.set_storage_full(true)
  tab.click("The MacLeods of Kilmuir")
  tab.click("Same person")
  expect tab.has_text(css(".unsaved"), "couldn't save")
  tab.set_storage_full(false)
  tab.click("Different people")
  expect tab.count(css(".unsaved")) == 0
  tab.reload()
  expect tab.browser_messages() == [] and decisions_shown(tab).size == 2
}

test "if two tabs answer before either hears of the other, both warn until that's dismissed" {
  one = open_macleods()
  other = open_tab("/")

  // This holds back the first tab's save.
  one.set_storage_full(true)
  one.click("Same person")
  one.set_storage_full(false)
  other.click("Different people")
  expect one.has_text(css("header"), "Two tabs saved at the same moment")
  one.press("n")
  other.reload()
  for tab in [one, other] {
    expect tab.has_text(css(".unsaved"), "Two tabs saved at the same moment")
  }

  kept = decisions_shown(one)
  expect kept.size == 2 and decisions_shown(other) == kept
  other.click("Dismiss")
  one.reload()
  expect decisions_shown(one) == kept and one.count(css(".unsaved")) == 0
}

test "a tab that has fallen behind can't write over later work" {
  tab = open_millers()
  put(tab, "z", `{"save":{"trees":"t","number":3,"decisions":[]}}`)
  expect tally(tab).contains(" 1 in both") and tab.has_text(css(".unsaved"), "Two tabs saved")
}

test "an answer that crosses with Start over isn't taken for one about the next trees" {
  tab = open_millers()
  tab.click("Start over")
  tab.click("Clear them")
  tab.click("The MacLeods of Kilmuir")
  put(tab, "late", millers)
  tab.reload()
  expect tally(tab).contains(" 0 in both") and tab.count(css(".unsaved")) == 0
}
