import test_tabs { BrowserTab, css, open_tab }
import ../steps { card, load }

// Donald's record ends with `cited`, as does each of his two sons' if he has them.
fn macleods(cited: Str, has_sons: Bool = false) -> Text {
  donald = "0 @D@ INDI\n1 NAME Donald /MacLeod/\n1 SEX M\n1 BIRT\n2 DATE 12 MAR 1790\n{cited}"
  if not has_sons { return donald }
  sons = ["John", "Neil"].map(name => "0 @{name}@ INDI\n1 NAME {name} /MacLeod/\n{cited}").join("")
  "{donald}{sons}0 @F@ FAM\n1 HUSB @D@\n1 CHIL @John@\n1 CHIL @Neil@\n"
}

fn join_donalds(anns: Str, neils: Str) -> BrowserTab {
  tab = open_tab("/")
  tab.set_reduced_motion(true)
  load(tab, "first", "Ann.ged", anns)
  load(tab, "second", "Neil.ged", neils)
  tab.click("Compare the trees")
  tab.click("Same person")
  tab
}

fn notes_shown(tab: BrowserTab, id: Int) -> List<Text> {
  tab.click(card(id))
  tab.texts(css(".facts li", showing: "Source:"))
}

fn notes_downloaded(tab: BrowserTab) -> List<Text> {
  tab.click("Download")
  file = tab.downloads().last() else panic("it was just downloaded")
  file.text().lines().filter_map(line => line.cut_text(" NOTE ").1.map(note => Text(note)))
}

test "two parishes' registers are two sources" with test_tabs {
  register = macleods("1 SOUR @S1@\n") + "0 @S1@ SOUR\n1 TITL Parish Register\n1 AUTH "
  tab = join_donalds(register + "Kilmuir Kirk Session", register + "Portree Kirk Session")
  expect notes_shown(tab, 0) == [
    "Note Source: Parish Register, Kilmuir Kirk Session Ann",
    "Note Source: Parish Register, Portree Kirk Session Neil",
  ]
  expect notes_downloaded(tab) == [
    "Ann: Source: Parish Register, Kilmuir Kirk Session",
    "Neil: Source: Parish Register, Portree Kirk Session",
  ]
}

test "a book that's cited three times is described once, even after a reload" with test_tabs {
  records = """
    0 @S1@ SOUR
    1 TITL History of the MacLeods
    1 AUTH Alexander Mackenzie
    1 PUBL Inverness, 1889
    1 TEXT Donald, tacksman of Kilmuir
    1 NOTE Unreliable before 1700
    1 REPO @R1@
    2 CALN 929.2
    1 OBJE
    2 FILE cover.jpg
    2 NOTE The cover
    0 @R1@ REPO
    1 NAME Portree Library
    """
  tab = join_donalds(
    macleods("1 SOUR @S1@\n2 PAGE p. 41\n", has_sons: true) + records,
    macleods(""),
  )
  book = "History of the MacLeods, Alexander Mackenzie, Inverness, 1889"
  for id in 0..3 {
    expect notes_shown(tab, id) == ["Note Source: {book}, p. 41 Ann"]
  }

  citation = "Ann: Source: {book}, p. 41"
  expected: List<Text> = [
    citation,
    citation,
    citation,
    "Ann: Transcript of {book}: Donald, tacksman of Kilmuir",
    "Ann: Note on {book}: Unreliable before 1700",
    "Ann: Repository of {book}: Portree Library, call number 929.2",
  ]
  expect notes_downloaded(tab) == expected
  tab.reload()
  expect notes_downloaded(tab) == expected
}
