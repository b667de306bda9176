// Invented trees to try. They're ordinary GEDCOM files, which the page also offers to download.
import ./gedcom/reader
import ./rules/archive { Archive, Tree }

const morag: Str = embed "../public/examples/morag.ged"
const calum: Str = embed "../public/examples/calum.ged"
const ishbel: Str = embed "../public/examples/ishbel.ged"
const hamish: Str = embed "../public/examples/hamish.ged"

pub table Example | title: Str                | story: Str {
  macleods        | "The MacLeods of Kilmuir" | "Morag has the parish registers of Skye. Calum has a family Bible from Cape Breton. They disagree about who Sandy's mother was."
  campbells       | "Too many Duncans"        | "Ishbel has three Duncan Campbells in a row. Hamish has lost a generation, and doesn't know it yet."
}

pub fn Example.archive(self) -> Archive {
  both = match self {
    :macleods => Archive.of(tree_in(morag), tree_in(calum))
    :campbells => Archive.of(tree_in(ishbel), tree_in(hamish))
  }

  both else panic("the reader makes only sound links")
}

fn tree_in(file: Str) -> Tree {
  (reader.read_tree(file, "") catch _ { panic("the examples are valid") }).tree
}

expect Example.macleods.archive().first_size == 17 and Example.macleods.archive().records.size == 31
expect Example.campbells.archive().researcher(:second) == "Hamish"
