import random
import test_tabs { BrowserTab, css, open_tab, role }
import ../examples { Example }
import ../rules/histories { History }
import ../wording
import ../helpers/steps {
  card, decisions_shown, join_macleods, load_trees, open_macleods, open_panel, skip_to, tally,
  years_of,
}

with test_tabs

test "a reload keeps every match, rejection and choice" {
  tab = join_macleods()
  open_panel(tab, "Conflicts")
  tab.click("Calum: 1863")

  // This takes back a choice without which the match couldn't be made again.
  tab.click("Morag: Mary MacKinnon (1793–1821)")
  before = tab.screen()
  tab.reload()
  open_panel(tab, "Conflicts")
  expect tab.screen() == before
}

test "two tabs work on one tree" {
  one = open_macleods()
  other = open_tab("/")
  other.click("Same person")
  other.click("Undo last match")

  // The other tab has picked the very pair that this one now accepts.
  one.click("Same person")
  other.click("Same person")
  expect tally(one) == "15 only Morag's, 2 in both, 12 only Calum's" and tally(other) == tally(one)
  one.click("Start over")
  one.click("Clear them")
  one.click("Too many Duncans")
  expect tally(other) == "11 only Ishbel's, 0 in both, 8 only Hamish's"
}

test "a tick isn't lost when another tab answers a different question" {
  one = open_macleods()
  one.click("Calum: 1863")
  other = open_tab("/")

  // Rejecting his father would weaken Donald's case, and the first tab would ask about someone
  // else.
  skip_to(other, "Is Morag's Donald also Calum's Daniel?")
  other.click("Different people")
  one.click("Same person")
  expect years_of(one, 4) == "1790–1863"
}

test "whatever is under way in one tab is still there when another has been and gone" {
  set_time_limit(120s)
  one = open_macleods()
  match each("tick", "later", "pick", "person", "panel") {
    "tick" => one.click("Calum: 1863")
    "later" => one.click("Later")
    "pick" => one.click("grandfather, c.1730–1801")
    "person" => one.click(card(4))
    else => open_panel(one, "Decisions")
  }

  before = (one.texts(css("aside")), one.texts(css("[aria-pressed=true]")))
  other = open_tab("/")
  other.click("Same person")
  other.click("Undo last match")
  expect (one.texts(css("aside")), one.texts(css("[aria-pressed=true]"))) == before
}

test "starting over asks first, and then lasts" {
  tab = open_macleods()
  tab.click("Same person")
  tab.click("Start over")
  tab.click("Cancel")
  expect tally(tab).contains(" 1 in both")
  tab.click("Start over")
  tab.click("Clear them")
  tab.reload()
  expect tab.is_visible("Try two invented trees")
}

test "work goes on when it can't be saved, with a warning" {
  tab = open_macleods()
  tab.set_storage_full(true)
  tab.click("Same person")
  expect tally(tab).contains(" 1 in both") and tab.has_text(css(".unsaved"), "couldn't save")
}

test "the browser asks before a reload, just when that would lose decisions" {
  tab = open_macleods()
  is_full = each(true, false)
  tab.set_storage_full(is_full)
  tab.click("Same person")
  tab.reload()
  expect tab.browser_messages() == if is_full { ["Leave site?"] } else { [] }
}

test "a yes to the warning doesn't join people in trees that another tab has since opened" {
  old_and_young =
    ["1700", "1800"].map(year => "0 @I1@ INDI\n1 NAME John /Munro/\n1 BIRT\n2 DATE {year}")
  one = open_tab("/")
  load_trees(one, old_and_young[0], old_and_young[1], names: ["a", "b"])
  one.click(card(0))
  one.type("Search b's tree", "john")
  one.click(role(:option))
  one.click("Same person")

  // In the new trees, the first question is about the records that are in the same two places.
  other = open_tab("/")
  other.click("Start over")
  load_trees(other, old_and_young[0], old_and_young[0], names: ["c", "d"])
  one.click("Join them anyway")
  expect tally(other) == "1 only c's, 0 in both, 1 only d's"
}

type Deed = accept | reject | postpone | undo | reload | look_around | wait

// How the Duncans' Decisions panel lists an answer.
fn listed(pair: Pair, is_same: Bool) -> Text {
  both = Example.campbells.archive()
  names = [pair.first, pair.second].map(id => wording.as_recorded(both.records[id]))
  "{if is_same { "Joined" } else { "Apart" }} {names.join(" ")}"
}

// The pair that the chart picks out, if the panel is asking about one.
fn pair_in_question(tab: BrowserTab) -> Pair? {
  lit = List
    .filled_by(19, id => id)
    .filter(id => tab.count(css(".person.lit[data-record='{id}']")) > 0)
  [first, second] = lit else return none
  Pair { first, second }
}

// This runs in Chromium, so it takes a few long sessions and not hundreds of short ones.
test "whatever is done in two tabs, the decisions are just the answers that were given" {
  set_time_limit(120s)
  one = open_tab("/")
  one.click("Too many Duncans")
  other = open_tab("/")
  var answers = List<(Pair, Bool)>()
  var deeds = Deed.all[..] + Deed.all[..] + [Deed.accept, :accept, :accept, :reject]
  var rng = random.new(each(1, 2, 3))
  rng.shuffle(edit deeds)
  for deed in deeds {
    tab = if rng.below(2) == 0 { one } else { other }
    asked = pair_in_question(tab)
    if asked is some(pair)
        and (deed == :reject or (deed == :accept and not tab.is_disabled("Same person"))) {
      answers.push((pair, deed == :accept))
    }

    if deed == :undo { _ = answers.pop() }
    match deed {
      :accept => tab.press("y")
      :reject => tab.press("n")
      :postpone => tab.press("l")
      :undo => tab.press("u")
      :reload => tab.reload()
      :look_around => for name in ["Conflicts", "Decisions", "Matches"] { open_panel(tab, name) }
      :wait => test_tabs.wait(1m)
    }

    // The tab that did nothing knows only what was saved.
    idle = if tab == one { other } else { one }
    expect decisions_shown(idle) == answers.map(((pair, is_same)) => listed(pair, is_same))
    expect tally(one).contains(" {answers.count(it => it.1)} in both")
      and tally(other) == tally(one)
  }
}

const morag: Str = embed "../../public/examples/morag.ged"
const calum: Str = embed "../../public/examples/calum.ged"

// What the members would see of their work: its tally, its decisions in order, and its conflicts.
fn work_shown(tab: BrowserTab) -> List<Text> {
  [tally(tab)] + decisions_shown(tab) + tab.texts(css("aside [role=tab]"))
}

test "work of any size outlasts its tab, whichever answer was the last" {
  set_time_limit(180s)
  notes = "1 NOTE {"ò".repeat(1000)}\n".repeat(each(0, 6000))
  var tab = open_tab("/")
  load_trees(tab, "{morag}\n0 @X@ INDI\n{notes}", calum, names: ["Morag", "Calum"])
  for answer in ["none", "y", "n", "y", "settle", "u"] {
    earlier = work_shown(tab)
    if answer == "settle" {
      open_panel(tab, "Conflicts")
      tab.click("Calum: 1863")
    } else if answer != "none" {
      tab.press(answer)
    }

    before = work_shown(tab)
    expect (before == earlier) == (answer == "none")
    expect tab.count(css(".unsaved")) == 0
    tab.close()
    tab = open_tab("/")
    expect work_shown(tab) == before
  }
}

test "any work comes back from its saved text as it was" (history: History) {
  before = history.play()
  text = json.encode(Saved {
    trees: before.archive(),
    decisions: before.decisions,
    marriage_choices: before.marriage_choices,
  })

  after = json.decode<Saved>(text).resume()
  expect after.archive() == before.archive() and after.matching.matches == before.matching.matches
  expect after.decisions == before.decisions and after.decisions.keys() == before.decisions.keys()
  expect after.marriage_choices == before.marriage_choices
}
