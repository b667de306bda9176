import test_tabs { css, open_tab }
import ./steps { load, open_macleods, tally }

with test_tabs

// Each man has three sons, and everyone has one of three names.
fn clan(size: Int, surname: Str) -> Text {
  var file = "", years: List<Int> = [1600]
  for id in 0..size {
    father = (id - 1) / 3
    if id > 0 {
      years.push(years[father] + 22 + id * 7 % 19)
      file += "0 @F{id}@ FAM\n1 HUSB @I{father}@\n1 CHIL @I{id}@\n"
    }

    given = ["Donald", "John", "Alexander"][id % 3]
    file += "0 @I{id}@ INDI\n1 NAME {given} /{surname}/\n1 SEX M\n1 BIRT\n2 DATE {years[id]}\n"
  }

  file
}

test "two large trees full of namesakes can be joined" {
  set_time_limit(120s)
  tab = open_tab("/")
  load(tab, "first", "Ann.ged", clan(3000, "MacLeod"))
  load(tab, "second", "Neil.ged", clan(3000, "McLeod"))
  tab.click("Compare the trees")
  for _ in 0..5 { tab.press("y") }
  expect tally(tab) == "2,995 only Ann's, 5 in both, 2,995 only Neil's"
  expect tab.has_text(css(".caption"), "Showing the nearest 24 of 5,995 people.")
  expect tab.count(css(".person.lit")) == 2
  steps.open_panel(tab, "Decisions")
  expect tab.has_text(css(".caption"), "Showing the nearest 120 of 5,995 people.")
}

test "the page fits a phone" {
  tab = open_tab("/")
  tab.resize(360, 740)
  for step in ["The MacLeods of Kilmuir", "Same person", "People", "Angus McDonald"] {
    expect not tab.overflows_horizontally(css("html"))
    tab.click(step)
    expect not tab.overflows_horizontally(css("#scroller"))
  }
}

test "clicking at random breaks nothing" {
  set_time_limit(120s)
  tab = open_tab("/")
  tab.click(each("The MacLeods of Kilmuir", "Too many Duncans"))
  for _ in 0..each(1, 4) { tab.press("y") }
  tab.run_random_steps(80)
}
