// The two trees that are being joined. Other files change them only through the functions here.
import browser
import json { Json }
import ../evidence/conflicts { open_conflicts }
import ../evidence/lookalikes { find_lookalikes }
import ../evidence/profiles { Profile, profiles_of }
import ../evidence/proposals { propose }
import ../evidence/strong_matches
import ../gedcom/writer
import ../rules/archive { Archive, Pair, Side, Tree }
import ../rules/joined { Credit }
import ../rules/merge { Choices, MarriageChoices, Merge, Topic, Verdict }
import ./review
import ./saving

pub data Saved {
  trees: Archive? = none,
  decisions: Map<Pair, Verdict> = Map(),
  marriage_choices: MarriageChoices = Map(),
}

Saved is Json

pub var is_opening = true
pub var work = no_work()
pub var known = profiles_of(@work.archive())
var alike = lookalikes_in(@work.archive(), @known)

pub live is_started = not @known.is_empty()
pub live joined_count = @work.accepted().size
pub live people_count = @known.size - @joined_count
pub live proposed = propose(@work, @known, @alike)
pub live unsettled = open_conflicts(@work, @known)
pub live has_damaged_save = not @is_started and saving.holds_anything

task open_saved_work {
  await until not saving.is_loading
  @is_opening = false
  follow_saved_work()
}

fn no_work() -> Merge {
  nobody = Tree { researcher: "", records: [] }
  merge_of(Archive.of(nobody, nobody) else panic("empty trees have no links"))
}

fn merge_of(both: Archive) -> Merge {
  Merge(both) catch _ { panic("the reader refuses a tree that has a loop") }
}

fn Saved.resume(self) -> Merge {
  Merge.resume(@trees else return no_work(), @decisions, @marriage_choices) else no_work()
}

pub fn follow_saved_work() {
  if not @is_opening { take_up(saving.load().resume()) }
}

fn take_up(next: Merge) {
  are_new_trees = next.archive() != @work.archive()
  if next.decisions.keys() != @work.decisions.keys() { review.forget_just_joined() }
  @work = next
  if are_new_trees {
    @known = profiles_of(next.archive())
    @alike = lookalikes_in(next.archive(), @known)
    review.reset()
  } else {
    review.drop_answered_pick()
  }
}

// The search ignores the decisions, so that it finds the same pairs after a reload.
fn lookalikes_in(both: Archive, people: [Profile]) -> List<Pair> {
  find_lookalikes(merge_of(both), people)
}

pub fn start(both: Archive) {
  take_up(merge_of(both))
  saving.clear()
  save()
}

pub fn close() {
  take_up(no_work())
  saving.clear()
}

fn save() { saving.save(@work) }

pub fn accept(pair: Pair, choices: Choices) {
  @work.accept(pair, choices)
  save()
}

// Returns the pairs that were joined.
pub fn join_strong(put_off: [Pair], ticks: Map<Pair, Choices>) -> List<Pair> {
  joined = strong_matches.join_strong(edit @work, @known, @alike, put_off, ticks)
  save()
  joined
}

pub fn reject(pair: Pair) {
  @work.reject(pair)
  save()
}

pub fn settle(pair: Pair, topic: Topic, side: Side?) {
  @work.settle(pair, topic, side)
  save()
}

pub fn undo(pair: Pair) {
  @work.undo(pair)
  save()
}

pub fn download() {
  Files.download(File([writer.write_tree(@work)], "joined-tree.ged"))
}

pub fn researcher(side: Side) -> Text { @work.archive().researcher(side) }

// How many people came from just one tree, or from both.
pub fn count_from(credit: Credit) -> Int {
  first_size = @work.archive().first_size
  match credit {
    :first => first_size - @joined_count
    :second => @known.size - first_size - @joined_count
    :both => @joined_count
  }
}
