import ./families { archive_of, man, try_archive, woman }

test "the second tree's links follow its records into the archive" {
  wife = Record { ..woman("Mary"), spouses: [0] }
  both = archive_of(
    [man("John"), man("Iain")],
    [man("Donald"), wife, man("Sandy", father: 0, mother: 1)],
  )
  expect both.records.map(person => person.given) == ["John", "Iain", "Donald", "Mary", "Sandy"]
  expect both.records[4].father == 2 and both.records[4].mother == 3
  expect both.records[3].spouses == [2]
  expect both.side_of(1) == :first and both.side_of(2) == :second
  expect both.researcher(:second) == "Calum"
}

test "a link can't leave its tree" {
  expect try_archive([man("John", father: 1)], [man("Donald")]) is none
  expect try_archive([man("John")], [man("Donald", father: -1)]) is none
}

test "a mother has to be a woman, and a father a man" {
  expect try_archive([man("John"), man("Donald", mother: 0)], []) is none
  expect try_archive([woman("Mary"), man("Donald", father: 0)], []) is none
}

test "a marriage follows its couple into the archive, and has to be between two spouses" {
  people = [man("Donald"), woman("Mary"), woman("Flora")]
  (first, second) = (
    families.with_marriages("Ann", people, [(0, 1, Marriage { date: "1814" })]),
    families.with_marriages("Neil", people, [(2, 0, Marriage { date: "1830" })]),
  )
  both = families.archive_of_trees(first, second)
  expect [(0, 1), (1, 0), (0, 2), (3, 4), (3, 5), (0, 5)].map(
    ((a, b)) => Text(both.marriage_fact(a, b, :married))
  ) == ["1814", "1814", "", "", "1830", ""]
  unsound = Tree { ..first, marriages: second.marriages }
  expect Archive.of(unsound, second) is none and Archive.of(first, unsound) is none
}
