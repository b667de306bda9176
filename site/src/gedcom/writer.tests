import ../examples { Example }
import ../rules/archive { Pair }
import ../rules/families { archive_of, man, pair_from, tree_from }
import ../rules/record { Record }
import ./reader { read_tree }

test "each version of a detail cites its researcher" {
  var work = Merge(Example.macleods.archive())
  (millers, sons) = (Pair { first: 4, second: 20 }, Pair { first: 11, second: 25 })
  work.accept(millers, Map())
  work.accept(sons, Map())
  work.settle(millers, :fact(:died), :second)
  file = write_tree(work)
  death = """
    1 DEAT
    2 DATE 1863
    2 PLAC Kilmuir, Skye
    2 SOUR @S2@
    3 PAGE Died: 1863
    2 SOUR @S1@
    3 PAGE Died (set aside): 2 FEB 1861
    """
  expect file.contains(death) and file.contains("0 @S2@ SOUR\n1 TITL Research of Calum\n")
  expect file.contains("1 SOUR @S2@\n2 PAGE Mother (in question): Jessie Mathieson (b. c.1800)\n")
  father = "2 PAGE Father: Donald MacLeod (1790–1863)\n"
  expect file.contains("1 SOUR @S1@\n{father}1 SOUR @S2@\n{father}")
  expect read_tree(file, "").tree.records[11].mother is none
}

test "a long note is folded, and can't pass for lines of the file" {
  note = "{"ò ".repeat(300)}\n\n0 @X@ INDI"
  file = write_tree(Merge(archive_of([Record { ..man("John"), notes: [note] }], [])))
  expect file.lines().all(it => it.size <= 255)
  [john] = read_tree(file, "").tree.records else panic("there's one person")
  expect john.notes.has("Morag: {note}")
}

test "with nobody joined, every record reads back as it was" {
  both = Example.macleods.archive()
  again = read_tree(write_tree(Merge(both)), "").tree.records
  expect again.map(it => Record { ..it, notes: [] })
    == both.records.map(it => Record { ..it, notes: [] })
}

// The reader refuses a loop and warns of a second mother, so it checks the file for both.
test "any joined tree reads back with the same parents" (
  first: [(u8, u8)],
  second: [(u8, u8)],
  tries: [(u8, u8, Side)],
) {
  var work = Merge(archive_of(tree_from(first), tree_from(second)))
  for (a, b, side) in tries {
    choices = Map.of([side], it => (merge.Topic.parent(:mother), it))
    work.accept(pair_from(work.archive(), a, b), choices) catch _ { continue }
  }

  (ids, reading) = (joined.people(work), read_tree(write_tree(work), ""))
  expect reading.warnings.is_empty() and reading.tree.records.size == ids.size
  for at, person in reading.tree.records {
    for role in Role.all {
      expect person.parent(role).map(it => ids[it]) == joined.parent(work, ids[at], role)?.person
    }
  }
}
