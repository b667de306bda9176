// What the members are looking at, and what they've chosen but not yet confirmed.
import widgets/dialog
import ../evidence/profiles { are_generations_apart }
import ../evidence/strong_matches { strong_pairs }
import ../rules/archive { Pair, Side }
import ../rules/joined { person_of }
import ../rules/matching { Refusal }
import ../rules/merge { Choices, Merge, Topic }
import ../rules/record { Id }
import ./project

pub table Panel | label: Str {
  matches       | "Matches"
  conflicts     | "Conflicts"
  decisions     | "Decisions"
}

pub var panel = Panel.matches
var opened: Id? = none
var picked: Pair? = none
var put_off = List<Pair>()
var drafts = Map<Pair, Choices>()

// How many Strong matches the button joined, until the next answer or undo.
pub var just_joined: Int? = none

// Another tab can replace the trees while a dialog is open, and the same ids are then other people.
var resets = 0

pub live queue = project.proposed.sorted_by(it => @put_off.find(it.pair).map(at => at + 1) else 0)

pub live strong_count = strong_pairs(project.proposed, @put_off).size

// The pair that's being asked about.
pub live current: Pair? = @picked else @queue.first()?.pair

pub live choices: Choices = if @current is some(pair) {
  @drafts.get(pair) else Map()
} else {
  Map()
}

pub live last_decided: Pair? = project.work.decisions.keys().last()
pub live refusal = refusal_of(project.work, @current, @choices)

// The person whose details cover the panel.
pub live person = @opened.map(id => person_of(project.work, id))

// Whether a question is on the screen.
pub live is_asking = @panel == :matches and @person is none and @current is not none

// The people whom the chart picks out.
pub live subjects: List<Id> = match @panel {
  _ if @person is some(id) => [id]
  :matches => if @current is some(pair) { [pair.first, pair.second] } else { [] }
  :conflicts => if project.unsettled.first() is some(next) { [next.pair.first] } else { [] }
  :decisions => []
}

// A tree that's too large to draw is shown around these people.
pub live surroundings: List<Id> = if @subjects.is_empty() {
  starting_points(project.work)
} else {
  @subjects
}

fn starting_points(work: Merge) -> List<Id> {
  start = work.accepted().first() else Pair { first: 0, second: work.archive().first_size }
  [start.first, start.second].filter(id => work.archive().has(id))
}

fn refusal_of(work: Merge, pair: Pair?, chosen: Choices) -> Refusal? {
  work.try_out(try pair, chosen) catch reason { return reason }
  none
}

pub fn show(wanted: Panel) { (@panel, @opened) = (wanted, none) }

pub fn open_person(id: Id) { @opened = id }

pub fn close_person() { @opened = none }

pub fn pick(pair: Pair) {
  @picked = pair
  show(:matches)
}

pub fn choose(topic: Topic, side: Side?) {
  pair = @current else return
  edit draft = @drafts.get_or_insert(pair, Map())
  if side is some(chosen) { draft[topic] = chosen } else { _ = draft.swap_remove(topic) }
}

pub action accept() {
  skip if running

  pair = @current else return
  if @refusal is not none { return }
  if are_generations_apart(project.known, pair) {
    resets_before = @resets
    detail = "They look like namesakes. Join them only if you know that a date is wrong."
    if not await dialog.confirm(
      "Join two generations?",
      detail: detail,
      accept: "Join them anyway",
    ) {
      return
    }

    if @current != pair or @resets != resets_before { return }
  }

  // The page already shows why a match is refused.
  project.accept(pair, copy @choices) catch _ { return }
  move_past(pair)
}

pub fn join_strong() {
  joined = project.join_strong(@put_off, @drafts)
  for pair in joined { _ = @drafts.swap_remove(pair) }
  if @picked is some(pair) and joined.any(it => it.shares_a_record(pair)) { @picked = none }

  @just_joined = joined.size
}

pub fn forget_just_joined() { @just_joined = none }

pub fn reject() {
  pair = @current else return
  project.reject(pair)
  move_past(pair)
}

fn move_past(pair: Pair) {
  _ = @drafts.swap_remove(pair)
  (@picked, @just_joined) = (none, none)
}

pub fn postpone() {
  pair = @current else return
  @put_off.retain(other => other != pair)
  @put_off.push(pair)
  (@picked, @just_joined) = (none, none)
}

// What was settled under a match becomes its draft, so an Undo by mistake costs only one click.
// But its marriages are parted, so no tick between them is kept, even on a question that's open.
pub fn undo(pair: Pair) {
  if project.work.decisions.get(pair) is some(:same(settled)) { @drafts[pair] = settled }
  for _, edit draft in @drafts { draft.retain((topic, _) => topic.spouses() != pair) }
  project.undo(pair)
  @just_joined = none
}

pub fn undo_last() {
  pair = @last_decided else return
  undo(pair)
  pick(pair)
}

// Another tab may have answered the question that was picked in this one.
pub fn drop_answered_pick() {
  if @picked is some(pair) and project.work.decisions.has(pair) { @picked = none }
}

pub fn reset() {
  (@picked, @put_off, @drafts, @just_joined) = (none, [], Map(), none)
  @resets += 1
  show(:matches)
}
