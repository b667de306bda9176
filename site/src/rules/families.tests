// Small families for the tests of the rules.
import ./archive { Archive, Pair, Tree }
import ./record { Couple, Id, Marriage, Record }

pub fn man(given: Str, born: Str = "", father: Id? = none, mother: Id? = none) -> Record {
  Record { given, surname: "MacLeod", sex: :male, born, father, mother }
}

pub fn woman(given: Str, born: Str = "", father: Id? = none, mother: Id? = none) -> Record {
  Record { given, surname: "MacLeod", sex: :female, born, father, mother }
}

pub fn try_archive(first: [Record], second: [Record]) -> Archive? {
  Archive.of(
    Tree { researcher: "Morag", records: first },
    Tree { researcher: "Calum", records: second },
  )
}

pub fn archive_of(first: [Record], second: [Record]) -> Archive {
  try_archive(first, second) else panic("the test's trees aren't sound")
}

// Makes each couple spouses, and gives them their marriage.
pub fn with_marriages(researcher: Str, people: [Record], marriages: [(Id, Id, Marriage)]) -> Tree {
  var tree = Tree { researcher, records: people }
  for (a, b, marriage) in marriages {
    if not tree.records[a].spouses.has(b) { tree.records[a].spouses.push(b) }
    if not tree.records[b].spouses.has(a) { tree.records[b].spouses.push(a) }
    if marriage != Marriage {} { tree.marriages[Couple.of(a, b)] = marriage }
  }

  tree
}

pub fn archive_of_trees(first: Tree, second: Tree) -> Archive {
  Archive.of(first, second) else panic("the test's trees aren't sound")
}

// A grandfather, his son and his grandson, all called Donald.
pub fn three_donalds() -> List<Record> {
  [man("Donald"), man("Donald", father: 0), man("Donald", father: 1)]
}

// Builds a tree from any numbers. Men have even ids, and parents come before their children.
pub fn tree_from(seeds: [(u8, u8)]) -> List<Record> {
  var records: List<Record> = [man("Donald"), woman("Mary")]
  for (a, b) in seeds {
    (father, mother) = (Int(a) % records.size, Int(b) % records.size)
    records.push(Record {
      ..records[records.size % 2],
      father: if father % 2 == 0 { father } else { none },
      mother: if mother % 2 == 1 { mother } else { none },
    })
  }

  records
}

pub fn pair_from(both: Archive, a: u8, b: u8) -> Pair {
  second_size = both.records.size - both.first_size
  Pair { first: Int(a) % both.first_size, second: both.first_size + Int(b) % second_size }
}
