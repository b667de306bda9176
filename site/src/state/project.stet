// The two trees that are being joined. Other files change them only through the functions here.
import browser
import ../evidence/conflicts { open_conflicts }
import ../evidence/lookalikes { find_lookalikes }
import ../evidence/profiles { Profile }
import ../evidence/proposals { propose }
import ../gedcom/writer
import ../rules/archive { Archive, Pair, Side, Tree }
import ../rules/joined { Credit }
import ../rules/merge { Choices, Merge, Topic }

pub var work = no_work()
pub var known = List<Profile>()
var alike = List<Pair>()

pub live is_started = not @known.is_empty()
pub live joined_count = @work.accepted().size
pub live people_count = @known.size - @joined_count
pub live proposed = propose(@work, @known, @alike)
pub live unsettled = open_conflicts(@work, @known)

fn no_work() -> Merge {
  nobody = Tree { researcher: "", records: [] }
  merge_of(Archive.of(nobody, nobody) else panic("empty trees have no links"))
}

fn merge_of(both: Archive) -> Merge {
  Merge(both) catch _ { panic("the reader refuses a tree that has a loop") }
}

pub fn start(both: Archive) {
  @work = merge_of(both)
  @known = profiles.profiles_of(both)
  @alike = find_lookalikes(@work, @known)
}

pub fn close() { (@work, @known, @alike) = (no_work(), [], []) }

pub fn accept(pair: Pair, choices: Choices) { @work.accept(pair, choices) }

pub fn reject(pair: Pair) { @work.reject(pair) }

pub fn settle(pair: Pair, topic: Topic, side: Side?) { @work.settle(pair, topic, side) }

pub fn undo(pair: Pair) { @work.undo(pair) }

pub fn download() {
  Files.download(File([writer.write_tree(@work)], "joined-tree.ged"))
}

pub fn researcher(side: Side) -> Text { @work.archive().researcher(side) }

// How many people came from just one tree, or from both.
pub fn count_from(credit: Credit) -> Int {
  first_size = @work.archive().first_size
  match credit {
    :first => first_size - @joined_count
    :second => @known.size - first_size - @joined_count
    :both => @joined_count
  }
}
