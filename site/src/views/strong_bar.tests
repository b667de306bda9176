import test_tabs { BrowserTab, css, open_tab, role }
import ../helpers/files { born, couple, died, family, man, married, person, woman }
import ../helpers/steps {
  ask_about, card, compare, decisions_shown, download, heading, join_by_hand, offer, open_panel,
  others, question, strength, tally, with_donald, years_of,
}

with test_tabs

fn three_generations(
  angus_born: Str,
  mary_died: Str = "",
  john_died: Str = "",
  wed_in: Str = "",
) -> Text {
  couple(hers: died(mary_died), theirs: married(wed_in), children: ["J", "G", "A"])
    + man("J", "John /MacLeod/", rest: born("1816") + died(john_died))
    + woman("G", "Flora /MacLeod/", rest: born("1818"))
    + man("A", "Angus /MacLeod/", rest: born(angus_born))
    + woman("K", "Kate /Ross/", rest: born("1819"))
    + man("C", "Malcolm /MacLeod/", rest: born("1845"))
    + family("F2", "J", "K", ["C"])
}

// Only Ann has a date for Angus, so he's no more than Likely.
const anns = three_generations("1820")
const neils = three_generations("")

fn message(tab: BrowserTab) -> Text { tab.texts(css("aside [role=status]")).join("") }

// Such as "Joined Donald, Apart Flora", with the oldest first.
fn decided(tab: BrowserTab) -> Text {
  decisions_shown(tab).map(row => row.words().list()[..2].join(" ")).join(", ")
}

const first_four = "Joined Donald, Joined Mary, Joined John, Joined Flora"

test "there's no button until an ancestor is confirmed" {
  tab = compare(anns, neils)
  expect heading(tab) == question("Donald") and strength(tab) == "Strong match"
  expect others(tab)[..2]
    == ["Mary MacKinnon (b. 1793) Strong match", "John MacLeod (b. 1816) Strong match"]
  expect offer(tab) == ""
  tab.click("Same person")
  expect offer(tab) == "Join 3 strong matches" and message(tab) == ""
}

test "a press joins what's proposed, and what that brings up waits, even after a reload" {
  tab = with_donald(anns, neils)
  tab.click("Join 3 strong matches")
  expect message(tab) == "Joined 3 matches." and tab.is_visible("Decisions 4")
  expect decided(tab) == first_four and offer(tab) == "Join 2 strong matches"
  tab.reload()
  expect message(tab) == "" and tab.is_visible("Decisions 4")
  expect decided(tab) == first_four and offer(tab) == "Join 2 strong matches"
}

test "two presses give the same download as joining those six by hand" {
  tab = with_donald(anns, neils)
  tab.click("Join 3 strong matches")
  tab.click("Join 2 strong matches")
  expect tab.is_visible("Decisions 6") and offer(tab) == "" and message(tab) == "Joined 2 matches."
  expect heading(tab) == question("Angus") and strength(tab) == "Likely match"
  at_once = download(tab)

  for _ in 0..6 { tab.press("u") }
  for given in ["Donald", "Mary", "John", "Flora", "Kate", "Malcolm"] { join_by_hand(tab, given) }
  expect download(tab) == at_once and tab.is_visible("Decisions 6")
}

test "a double click is one press" {
  tab = with_donald(anns, neils)
  tab.double_click("Join 3 strong matches")
  expect decided(tab) == first_four and message(tab) == "Joined 3 matches."
}

test "so is holding Enter down" {
  tab = with_donald(anns, neils)
  tab.focus("Join 3 strong matches")
  tab.key_down("enter")
  tab.key_repeat("enter")
  tab.key_up("enter")
  expect decided(tab) == first_four
}

test "Undo takes back one match at a time" {
  tab = with_donald(anns, neils)
  tab.click("Join 3 strong matches")
  open_panel(tab, "Decisions")
  expect tab.texts(css(".decision [data-credit=first]")).map(it => Text(it.cut(' ').0))
    == ["Flora", "John", "Mary", "Donald"]
  expect message(tab) == "Joined 3 matches." and offer(tab) == ""
  tab.press("u")
  expect message(tab) == "" and decided(tab) == "Joined Donald, Joined Mary, Joined John"
  tab.click("Join 3 strong matches")
  expect tally(tab).contains(" 6 in both") and heading(tab) == question("Angus")
}

test "a match that's put off is left out" {
  tab = with_donald(anns, neils)
  ask_about(tab, "Flora")
  tab.click("Later")
  tab.click("Join 2 strong matches")
  expect decided(tab) == "Joined Donald, Joined Mary, Joined John"
  tab.click("Join 2 strong matches")
  expect decided(tab) == "Joined Donald, Joined Mary, Joined John, Joined Kate, Joined Malcolm"
  expect heading(tab) == question("Angus") and offer(tab) == ""
  expect others(tab) == ["Flora MacLeod (b. 1818) Strong match"]
}

test "so is one that was put off as a first ancestor, or has been joined and undone since" {
  tab = compare(anns, neils)
  ask_about(tab, "Mary")
  tab.click("Later")
  join_by_hand(tab, "Donald")
  expect offer(tab) == "Join 2 strong matches"
  join_by_hand(tab, "Mary")
  tab.press("u")
  tab.click("Join 2 strong matches")
  expect decided(tab) == "Joined Donald, Joined John, Joined Flora"
}

test "a rejection stands" {
  tab = with_donald(anns, neils)
  ask_about(tab, "Flora")
  tab.click("Different people")
  for _ in 0..2 { tab.click("Join 2 strong matches") }
  expect decided(tab)
    == "Joined Donald, Apart Flora, Joined Mary, Joined John, Joined Kate, Joined Malcolm"
}

test "a tick is kept, and other conflicts go to Conflicts" {
  tab = with_donald(
    three_generations("1820", mary_died: "1870", john_died: "1890", wed_in: "1814"),
    three_generations("", mary_died: "1871", john_died: "1891", wed_in: "1815"),
  )
  ask_about(tab, "Mary")
  tab.click("Neil: 1871")
  tab.click("Join 3 strong matches")
  expect decided(tab) == first_four and tab.is_visible("Conflicts 2")
  expect years_of(tab, 1) == "1793–1871"
  open_panel(tab, "Conflicts")
  expect tab.texts(css(".conflict .version"))
    == ["Ann: 1814", "Neil: 1815", "Ann: 1890", "Neil: 1891"]

  // Settling one isn't an answer.
  tab.click("Neil: 1815")
  expect message(tab) == "Joined 3 matches."
}

fn twelve_children() -> Text {
  names = "John Flora Angus Kate Malcolm Neil Euphemia Roderick Hugh Isabella Lachlan Peter".words()
    .list()
  var file = couple(children: names)
  for at, given in names {
    file += person(given, "{given} /MacLeod/", rest: "1 SEX U\n" + born("{1814 + at}"))
  }

  file
}

test "one press joins more than the panel has room to list" {
  tab = with_donald(twelve_children(), twelve_children())
  expect tab.count(css(".other")) == 8
  tab.double_click("Join 13 strong matches")
  expect heading(tab) == "Two trees are now one" and tab.is_visible("Decisions 14")
  expect message(tab) == "Joined 13 matches." and tab.downloads().is_empty()
}

// Ann has John as the son of a second Mary, so joining the first gives him two mothers.
test "the page says how many it really joined, where one of the matches was refused" {
  john = man("J", "John /MacLeod/", rest: born("3 MAY 1816"))
  second_wife = woman("O", "Mary /MacKinnon/", rest: born("1800")) + family("F2", "D", "O", ["J"])
  tab = with_donald(
    couple(hers: died("1 MAY 1870")) + john + second_wife,
    couple(hers: died("1 MAY 1870"), children: ["J"]) + john,
  )
  ask_about(tab, "(b. 1800)")
  tab.click("Join 2 strong matches")
  expect message(tab) == "Joined 1 match." and heading(tab) == question("John")
  expect tally(tab) == "2 only Ann's, 2 in both, 1 only Neil's"
}

test "one Strong match gets no button, and nor do someone's details" {
  tab = with_donald(anns, neils)
  tab.click(card(0))
  expect offer(tab) == ""
  tab.click("Close")
  tab.click("Later")
  expect offer(tab) == "Join 2 strong matches"
  tab.click("Later")
  expect offer(tab) == ""
}

test "a question that was picked is still asked" {
  tab = with_donald(anns, neils)
  ask_about(tab, "Angus")
  tab.click("Join 3 strong matches")
  expect heading(tab) == question("Angus") and decided(tab) == first_four
}

test "the next answer or undo ends the message, in whichever tab" {
  tab = with_donald(anns, neils)
  other = open_tab("/")
  tab.click("Join 3 strong matches")
  expect tally(other).contains(" 4 in both") and offer(other) == "Join 2 strong matches"
  expect message(tab) == "Joined 3 matches." and message(other) == ""
  (is_here, key) = each((true, "y"), (true, "n"), (true, "l"), (false, "y"), (false, "u"))
  (if is_here { tab } else { other }).press(key)
  expect message(tab) == ""
}

test "the button and the message fit a phone, well away from Same person" {
  tab = with_donald(anns, neils)
  tab.resize(360, 740)
  tab.click("Join 3 strong matches")
  expect not tab.overflows_horizontally(css("html"))
  expect not tab.overflows_horizontally(css("#scroller"))
  button = tab.bounding_box("Join 2 strong matches")
  expect button.y + 4.0 * button.height < tab.bounding_box("Same person").y
}
