import test_tabs { css, open_tab }
import ./helpers/steps { compare, download, load_trees, open_panel, tally }

with test_tabs

// Each man has three sons, and everyone has one of three names. No two notes are the same.
fn clan(size: Int, surname: Str, has_notes: Bool = false) -> Text {
  var file = "", years: List<Int> = [1600]
  for id in 0..size {
    father = (id - 1) / 3
    if id > 0 {
      years.push(years[father] + 22 + id * 7 % 19)
      file += "0 @F{id}@ FAM\n1 HUSB @I{father}@\n1 CHIL @I{id}@\n"
    }

    given = ["Donald", "John", "Alexander"][id % 3]
    file += "0 @I{id}@ INDI\n1 NAME {given} /{surname}/\n1 SEX M\n1 BIRT\n2 DATE {years[id]}\n"
    if has_notes {
      file += "1 NOTE {"{surname} {id} ".repeat(100).first_bytes(799)}.\n"
    }
  }

  file
}

test "two large trees full of namesakes can be joined" {
  set_time_limit(120s)
  tab = open_tab("/")
  load_trees(tab, clan(3000, "MacLeod"), clan(3000, "McLeod"))
  for _ in 0..5 { tab.press("y") }
  expect tally(tab) == "2,995 only Ann's, 5 in both, 2,995 only Neil's"
  expect tab.has_text(css(".caption"), "Showing the nearest 24 of 5,995 people.")
  expect tab.count(css(".person.lit")) == 2
  open_panel(tab, "Decisions")
  expect tab.has_text(css(".caption"), "Showing the nearest 120 of 5,995 people.")
}

test "work on two trees of 10,000 people with long notes survives a reload" {
  set_time_limit(300s)
  tab = compare(clan(10000, "MacLeod", has_notes: true), clan(10000, "McLeod", has_notes: true))
  for answer in ["y", "y", "y", "n"] { tab.press(answer) }
  expect tab.count(css(".unsaved")) == 0
  before = download(tab)
  tab.reload()
  expect tab.count(css(".unsaved")) == 0 and tab.browser_messages() == []
  expect tally(tab) == "9,997 only Ann's, 3 in both, 9,997 only Neil's"
  expect tab.is_visible("Decisions 4")
  after = download(tab)
  is_same = before == after
  expect is_same and after.size > 20000 * 800

  expect tab.is_visible("Undo last rejection")
  tab.press("u")
  expect tab.is_visible("Decisions 3") and tally(tab).contains(" 3 in both")
  tab.click("Start over")
  tab.click("Clear them")
  tab.reload()
  expect tab.is_visible("Try two invented trees")
}

// Each couple has three sons, who all marry. Both are buried at seventy.
fn married_clan(couples: Int, wedding_month: Str) -> Text {
  var file = "", years: List<Int> = [1500]
  for id in 0..couples {
    if id > 0 { years.push(years[(id - 1) / 3] + 22 + id * 7 % 19) }
    life = "1 BIRT\n2 DATE {years[id]}\n1 BURI\n2 DATE {years[id] + 70}\n2 PLAC Kilmuir\n"
    file += "0 @H{id}@ INDI\n1 NAME {["Donald", "John", "Alexander"][id % 3]} /MacLeod/\n{life}"
    if id > 0 { file += "1 FAMC @F{(id - 1) / 3}@\n" }
    file += "0 @W{id}@ INDI\n1 NAME {["Mary", "Flora", "Ann", "Kate"][id % 4]} /Ross/\n{life}"
    file += "0 @F{id}@ FAM\n1 HUSB @H{id}@\n1 WIFE @W{id}@\n"
    file += "1 MARR\n2 DATE {wedding_month} {years[id] + 21}\n2 PLAC Portree\n"
  }

  file
}

test "two trees of 10,000 married people are joined, saved and downloaded with every marriage" {
  set_time_limit(300s)
  tab = compare(married_clan(5000, "MAY"), married_clan(5000, "JUN"))
  tab.press("y")
  while tab.count(css(".conflict[aria-label=Married]")) == 0 { tab.press("l") }
  tab.click(css(".conflict [data-credit=second]"))
  tab.press("y")
  tab.reload()
  expect tally(tab) == "9,998 only Ann's, 2 in both, 9,998 only Neil's"
  expect tab.is_visible("Conflicts 0")
  lines = download(tab).lines()
  expect lines.count(it => it == "1 MARR") == 9999 and lines.count(it => it == "1 BURI") == 19998
  expect lines.count(it => it.starts_with("3 PAGE Married (set aside): MAY")) == 1
}

test "hundreds of Strong matches are joined at a press, in trees of 10,000 people" {
  set_time_limit(300s)
  tab = compare(married_clan(5000, "MAY"), married_clan(5000, "JUN"))
  tab.press("y")
  for count in [6, 14, 44, 132, 396] { tab.click("Join {count} strong matches") }
  expect tab.is_visible("Joined 396 matches.")
  tab.reload()
  expect tally(tab) == "9,407 only Ann's, 593 in both, 9,407 only Neil's"
  expect tab.is_visible("Join 1,188 strong matches")
}

test "the page fits a phone" {
  tab = open_tab("/")
  tab.resize(360, 740)
  for step in ["The MacLeods of Kilmuir", "Same person", "People", "Angus McDonald"] {
    expect not tab.overflows_horizontally(css("html"))
    tab.click(step)
    expect not tab.overflows_horizontally(css("#scroller"))
  }
}

test "clicking at random breaks nothing" {
  set_time_limit(120s)
  tab = open_tab("/")
  tab.click(each("The MacLeods of Kilmuir", "Too many Duncans"))
  for _ in 0..each(1, 4) { tab.press("y") }
  tab.run_random_steps(80)
}
