// Small families for the tests of the rules.
import ./archive { Archive, Tree }
import ./record { Id, Record }

pub fn man(given: Str, born: Str = "", father: Id? = none, mother: Id? = none) -> Record {
  Record { given, surname: "MacLeod", sex: :male, born, father, mother }
}

pub fn woman(given: Str, born: Str = "", father: Id? = none, mother: Id? = none) -> Record {
  Record { given, surname: "MacLeod", sex: :female, born, father, mother }
}

pub fn try_archive(first: [Record], second: [Record]) -> Archive? {
  Archive.of(
    Tree { researcher: "Morag", records: first },
    Tree { researcher: "Calum", records: second },
  )
}

pub fn archive_of(first: [Record], second: [Record]) -> Archive {
  try_archive(first, second) else panic("the test's trees aren't sound")
}
