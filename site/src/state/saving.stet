// Keeps the work in the browser's database. The trees are large, so they're written once, and each
// answer writes only the decisions.
//
// A browser has no lock between its tabs. So every save has a new key, and removes only the save
// that it follows. No tab can then write over work that it hasn't seen.
import json { Json }
import page
import storage
import ../rules/archive { Archive, Pair }
import ../rules/merge { MarriageChoices, Merge, Verdict }
import ./project { Saved }

// `trees` is the key of the trees that were decided on, and `number` counts the saves before this.
data Save {
  trees: Text,
  number: Int,
  decisions: Map<Pair, Verdict>,
  marriage_choices: MarriageChoices = Map(),
}

type Piece = trees(Archive) | save(Save)
Piece is Json

const name = "joined-trees"

live store =
  storage.records<Piece>(name, shows_notice: false, on.outside_change: project.follow_saved_work())

// Earlier versions of the page kept everything here, where there's room for only 5 MB.
live old_store =
  storage.slot(name, Saved {}, shows_notice: false, on.outside_change: project.follow_saved_work())

// Each save with its key, and the one that counts is last. There's only one, unless two tabs saved
// at the same moment.
live saves = saves_in(@store.all)

pub live is_loading = @store.is_loading
pub live is_unavailable = @store.is_unavailable
pub live has_failed = @store.has_failed
pub live have_tabs_clashed = @saves.size > 1

pub live holds_anything = not @saves.is_empty()
  or not @store.unreadable.is_empty()
  or @old_store.is_unreadable
  or @old_store.value.trees is not none

// A save is left without its trees if it's made just as another tab starts over.
fn saves_in(pieces: Map<Text, Piece>) -> List<(Text, Save)> {
  var found = List<(Text, Save)>()
  for key, piece in pieces {
    if piece is :save(save) and pieces.has(save.trees) { found.push((key, save)) }
  }

  found.sorted_by(((key, save)) => (save.number, key[..]))
}

pub fn load() -> Saved {
  (_, last) = @saves.last() else return @old_store.value
  some(:trees(both)) = @store.all.get(last.trees) else return Saved {}
  Saved { trees: both, decisions: last.decisions, marriage_choices: last.marriage_choices }
}

fn check_opened() {
  if project.is_opening {
    panic("there's nothing to press while saved work is being opened")
  }
}

pub fn save(work: Merge) {
  check_opened()
  if @saves.last() is some((key, last)) {
    @store.remove(key)
    add_save(work, last.trees, last.number + 1)
  } else {
    add_save(work, add(:trees(work.archive())), 0)
    retire_old_store()
  }
}

fn add_save(work: Merge, trees: Text, number: Int) {
  _ = add(:save(Save {
    trees,
    number,
    decisions: work.decisions,
    marriage_choices: work.marriage_choices,
  }))
}

// Returns the piece's key.
fn add(take piece: Piece) -> Text {
  key = page.uuid()
  @store.set(key, piece)
  key
}

// The old copy is the only one until the new one is on the disk.
action retire_old_store() {
  skip if running

  await until @store.is_saved
  clear_old_store()
}

// A slot keeps text that it couldn't read under keys that begin with its own.
fn clear_old_store() {
  for key in Storage.keys(:local) {
    if key.starts_with(name) { _ = Storage.set(:local, key, none) }
  }
}

pub fn clear() {
  check_opened()
  remove_all_but([])
  clear_old_store()
}

pub fn forget_clash() {
  (key, last) = @saves.last() else return
  remove_all_but([key, last.trees])
}

fn remove_all_but(kept: [Text]) {
  for key in @store.all.keys() + @store.unreadable {
    if not kept.has(key) { @store.remove(key) }
  }
}
