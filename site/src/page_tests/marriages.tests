// Marriages, as evidence and as facts that both partners share.
import test_tabs { BrowserTab, css }
import ../helpers/files {
  born, couple, died, disproven, donald, event, family, household, man, married, person, woman,
}
import ../helpers/steps {
  ask_about, asking_about_donald, card, clues, conflicts, download, events_in, facts_of, heading,
  join_by_hand, marriages_of, open_panel, others, question, skip_to, strength, tally, with_donald,
  years_of,
}

with test_tabs

const at_kilmuir = married("3 FEB 1814", place: "Kilmuir, Skye")
const at_portree = married("1822", place: "Portree")

const to_mary = "Marriage to Mary MacKinnon (b. 1793)"
const to_donald = "Marriage to Donald MacLeod (b. 1790)"
const anns_version = "Married 3 February 1814 Ann Place of marriage Kilmuir, Skye Ann"
const neils_version = "Married 1822 Neil Place of marriage Portree Neil"

test "until both partners are joined, each marriage stays with its own couple" {
  tab = asking_about_donald(couple(theirs: at_kilmuir), couple(theirs: at_portree))
  expect clues(tab, "marriage") == []
  tab.click("Same person")
  expect conflicts(tab) == "Conflicts 0"
  expect marriages_of(tab, 0) == ["{to_mary} {anns_version}", "{to_mary} {neils_version}"]
  expect marriages_of(tab, 1) == ["{to_donald} {anns_version}"]
  expect marriages_of(tab, 3) == ["{to_donald} {neils_version}"]
}

test "a marriage that both recorded is counted once among the facts that were kept" {
  tab = with_donald(couple(theirs: at_kilmuir), couple(theirs: married("3 FEB 1814")))
  tab.click("Same person")

  // Each partner has two names, a sex and a date of birth.
  expect tab.texts(css(".shares li")) == ["1 Ann", "9 Both", "0 Neil"]
}

// Joins Donald and Mary without ticks, and then chooses Neil's date and Ann's place.
fn join_and_settle(tab: BrowserTab, count: Int) {
  tab.click("Same person")
  tab.click("Same person")
  expect conflicts(tab) == "Conflicts {count}"
  open_panel(tab, "Conflicts")
  tab.click("Neil: 1822")
  tab.click("Ann: Kilmuir, Skye")
}

const settled_version = "Married 1822 Neil Set aside 3 February 1814 Ann"
  + " Place of marriage Kilmuir, Skye Ann Set aside Portree Neil"

test "a marriage is listed and settled once for both partners, and downloaded once" {
  tab = asking_about_donald(couple(theirs: at_kilmuir), couple(theirs: at_portree))
  join_and_settle(tab, 2)
  expect heading(tab) == "All settled"
  expect tab.texts(css(".dispute h3")) == ["Donald MacLeod (b. 1790) and Mary MacKinnon (b. 1793)"]
  expect tab.count(css(".whom")) == 0
  for _ in 0..2 {
    expect marriages_of(tab, 0) == ["{to_mary} {settled_version}"]
    expect marriages_of(tab, 1) == ["{to_donald} {settled_version}"]
    tab.reload()
  }

  file = download(tab)
  expect events_in(file, "MARR") == [
    "@F1@ | @I1@ | @I2@ | 1822 | Kilmuir, Skye"
      + " | @S2@ Married: 1822 | @S1@ Married (set aside): 3 FEB 1814"
      + " | @S1@ Place of marriage: Kilmuir, Skye | @S2@ Place of marriage (set aside): Portree",
  ]
  expect not file.contains("NOTE")
}

test "the question about the second partner has both versions to tick" {
  tab = asking_about_donald(couple(theirs: at_kilmuir), couple(theirs: at_portree))
  expect tab.count(css("[aria-label=Married]")) == 0
  tab.click("Same person")
  expect tab.texts(css(".whom, .conflict .version"))
    == [to_donald, "Ann: 3 February 1814", "Neil: 1822", "Ann: Kilmuir, Skye", "Neil: Portree"]
  expect clues(tab, "marriage") == ["−2 The marriages are at least 7 years apart"]
  expect strength(tab) == "Likely match"
  tab.click("Neil: 1822")
  tab.click("Same person")
  expect conflicts(tab) == "Conflicts 1"

  // The tick was made on her question, and the other choice is made on his page.
  tab.click(card(0))
  tab.click("Choose between the two records")
  expect tab.texts(css(".whom")) == [to_mary]
  tab.click("Ann: Kilmuir, Skye")
  expect tab.texts(css(".marriage")) == ["{to_mary} {settled_version}"]
}

test "undoing either partner's match parts the marriages, and forgets only the choices between them" {
  tab = asking_about_donald(
    couple(hers: died("1870"), theirs: at_kilmuir),
    couple(hers: died("1872"), theirs: at_portree),
  )
  join_and_settle(tab, 3)
  tab.click("Neil: 1872")
  open_panel(tab, "Decisions")
  if each(true, false) {
    tab.click("Undo Donald MacLeod (b. 1790)")
    expect tally(tab) == "1 only Ann's, 1 in both, 1 only Neil's"
    expect facts_of(tab, 1)[..3]
      == ["Born 9 June 1793 Both", "Died 1872 Neil", "Set aside 1870 Ann"]
    expect marriages_of(tab, 1) == ["{to_donald} {anns_version}", "{to_donald} {neils_version}"]
    expect events_in(download(tab), "MARR") == [
      "@F1@ | @I1@ | @I2@ | 3 FEB 1814 | Kilmuir, Skye"
        + " | @S1@ Married: 3 FEB 1814 | @S1@ Place of marriage: Kilmuir, Skye",
      "@F2@ | @I3@ | @I2@ | 1822 | Portree | @S2@ Married: 1822 | @S2@ Place of marriage: Portree",
    ]
  } else {
    tab.click("Undo Mary MacKinnon (1793–1870)")
  }

  open_panel(tab, "Matches")
  tab.click("Same person")
  expect tally(tab).contains(" 2 in both") and conflicts(tab) == "Conflicts 2"
}

test "a tick about a marriage doesn't outlast the other partner's match" {
  tab = with_donald(couple(theirs: at_kilmuir), couple(theirs: at_portree))
  tab.click("Neil: 1822")
  tab.click("Undo last match")
  tab.click("Same person")
  tab.click("Same person")
  expect conflicts(tab) == "Conflicts 2"
}

test "but it does outlast anyone else's" {
  tab = with_donald(household([], theirs: married("1814")), household([], theirs: married("1815")))
  join_by_hand(tab, "Flora")
  ask_about(tab, "Mary")
  tab.click("Neil: 1815")
  open_panel(tab, "Decisions")
  tab.click("Undo Flora MacLeod (b. 1818)")
  open_panel(tab, "Matches")
  ask_about(tab, "Mary")
  expect tab.attribute("Neil: 1815", "aria-pressed") == "true"
  tab.click("Same person")
  expect marriages_of(tab, 0) == ["{to_mary} Married 1815 Neil Set aside 1814 Ann"]
}

test "a marriage that's marked as disproven still counts" {
  tab = with_donald(couple(theirs: married("1813") + disproven + married("1814")), donald())
  expect facts_of(tab, 0) == [
    "Born 12 March 1790 Both",
    "Note Married Mary MacKinnon: 1813, disproven Ann",
    "Note Married Mary MacKinnon: 1814 Ann",
    "Married 1813 Ann",
  ]
}

// Flora is the third record.
fn twice_married(to_mary_in: Str, to_flora_in: Str) -> Text {
  couple(theirs: married(to_mary_in))
    + woman("N", "Flora /Nicolson/", rest: born("1800"))
    + family("G", "D", "N", [])
    + married(to_flora_in)
}

test "each of a man's marriages is settled separately" {
  tab = asking_about_donald(twice_married("1814", "1830"), twice_married("1815", "1832"))
  for _ in 0..3 { tab.click("Same person") }
  expect conflicts(tab) == "Conflicts 2"
  open_panel(tab, "Conflicts")
  tab.click("Neil: 1832")
  expect conflicts(tab) == "Conflicts 1"
  expect marriages_of(tab, 0) == [
    "{to_mary} Married 1814 Ann In conflict 1815 Neil",
    "Marriage to Flora Nicolson (b. 1800) Married 1832 Neil Set aside 1830 Ann",
  ]
}

test "two wives who are kept apart keep their own marriages" {
  tab = with_donald(twice_married("1814", "1830"), twice_married("1815", "1832"))
  skip_to(tab, question("Mary"))
  tab.click("Different people")
  tab.click("Same person")
  expect conflicts(tab) == "Conflicts 1"
  expect events_in(download(tab), "MARR") == [
    "@F1@ | @I1@ | @I2@ | 1814 | @S1@ Married: 1814",
    "@F2@ | @I1@ | @I3@ | 1830 | @S1@ Married: 1830 | @S2@ Married (in conflict): 1832",
    "@F3@ | @I1@ | @I5@ | 1815 | @S2@ Married: 1815",
  ]
}

test "marriages that agree count for both partners, and aren't a conflict" {
  (neils, clue, shown) = each(
    ("3 FEB 1814", "+4 The very same day of marriage", "Married 3 February 1814 Both"),
    ("1814", "+2 The dates of marriage fit", "Married 3 February 1814 Ann Also 1814 Neil"),
  )
  tab = asking_about_donald(couple(theirs: married("3 FEB 1814")), couple(theirs: married(neils)))
  for _ in 0..2 {
    expect clues(tab, "marriage") == [clue]
    tab.click("Same person")
  }

  expect conflicts(tab) == "Conflicts 0" and marriages_of(tab, 0) == ["{to_mary} {shown}"]
}

// John is the third record.
fn with_john(john: Str, wed_in: Str? = none) -> Text {
  file = couple(children: ["J"]) + man("J", "John /MacLeod/", rest: john)
  date = wed_in else return file
  file + person("K", "Kate /Ross/") + family("G", "J", "K", []) + married(date)
}

test "a boy who was buried isn't the man who married" {
  tab = with_donald(
    with_john(born("1816") + event("BURI", "3 JAN 1817")),
    with_john(born("ABT 1818"), wed_in: "1843"),
  )
  skip_to(tab, question("John"))
  expect strength(tab) == "Doubtful"
  expect clues(tab, "dead")
    == ["−6 One was dead (buried 3 January 1817) before the other's marriage"]
  tab.click("Different people")
  expect years_of(tab, 2) == "1816–1817"
  expect facts_of(tab, 2) == ["Born 1816 Ann", "Buried 3 January 1817 Ann"]
  file = download(tab)
  expect events_in(file, "BURI") == ["@I3@ | 3 JAN 1817 | @S1@ Buried: 3 JAN 1817"]
  expect events_in(file, "DEAT") == []
}

test "a man with no dates of his own isn't proposed for one who was born after his marriage" {
  (wed_in, listed) = each(("1835", ""), ("1860", "John MacLeod (no dates) Likely match"))
  tab = with_donald(with_john("", wed_in: wed_in), with_john(born("1838")))
  expect heading(tab) == question("Mary")
  expect others(tab).join(", ") == listed
}
