// The button for the Strong matches leaves a pair that has a rival.
import test_tabs { BrowserTab, css }
import ../helpers/files { born, died, household, son }
import ../helpers/steps {
  ask_about, heading, offer, others, question, strength, tally, with_donald, years_of,
}

with test_tabs

fn with_reused_name() -> BrowserTab {
  with_donald(
    household([
      son("John", rest: born("1816") + died("1817")),
      son("John", rest: born("ABT 1819")),
    ]),
    household([son("John", rest: born("ABT 1819") + "1 OCCU Crofter\n")]),
  )
}

test "the button leaves a dead infant and his namesake brother to the members" {
  tab = with_reused_name()
  if each(none, some("(1816–1817)"), some("(b. c.1819)")) is some(put_off) {
    ask_about(tab, put_off)
    tab.click("Later")
  }

  expect offer(tab) == "Join 2 strong matches"
  tab.click("Join 2 strong matches")
  expect tally(tab) == "2 only Ann's, 3 in both, 1 only Neil's" and offer(tab) == ""
  expect heading(tab) == question("John") and strength(tab) == "Strong match"
  expect others(tab).map(it => it.ends_with(") Strong match")) == [true]
}

test "once the infant is rejected, the button joins his brother" {
  tab = with_reused_name()
  ask_about(tab, "(1816–1817)")
  tab.click("Different people")
  tab.click("Join 3 strong matches")
  expect tally(tab) == "1 only Ann's, 4 in both, 0 only Neil's"
  expect tab.attribute(css(".person[data-record='4']"), "data-credit") == "both"
}

fn with_1891_ticked(other_john: Str) -> BrowserTab {
  tab = with_donald(
    household([son("John", rest: born("1816") + died("1890")), son("John", rest: other_john)]),
    household([son("John", rest: born("1816") + died("1891"))]),
  )
  ask_about(tab, "(1816–1890)")
  tab.click("Neil: 1891")
  tab
}

test "a Likely rival holds a Strong pair back, and the pair keeps its ticks" {
  tab = with_1891_ticked("")
  expect offer(tab) == "Join 2 strong matches"
  tab.click("Join 2 strong matches")
  expect tally(tab) == "2 only Ann's, 3 in both, 1 only Neil's"
  expect strength(tab) == "Strong match" and others(tab) == ["John MacLeod (no dates) Likely match"]
  expect tab.attribute("Neil: 1891", "aria-pressed") == "true"
}

test "a Doubtful rival holds nothing back" {
  tab = with_1891_ticked(born("1823"))
  expect others(tab).has("John MacLeod (b. 1823) Doubtful")
  tab.click("Join 3 strong matches")
  expect tally(tab) == "1 only Ann's, 4 in both, 0 only Neil's" and years_of(tab, 3) == "1816–1891"
}
