import ./families { archive_of, man, try_archive, woman }

test "the second tree's links follow its records into the archive" {
  wife = Record { ..woman("Mary"), spouses: [0] }
  both = archive_of(
    [man("John"), man("Iain")],
    [man("Donald"), wife, man("Sandy", father: 0, mother: 1)],
  )
  expect both.records.map(person => person.given) == ["John", "Iain", "Donald", "Mary", "Sandy"]
  expect both.records[4].father == 2 and both.records[4].mother == 3
  expect both.records[3].spouses == [2]
  expect both.side_of(1) == :first and both.side_of(2) == :second
  expect both.researcher(:second) == "Calum"
}

test "a link can't leave its tree" {
  expect try_archive([man("John", father: 1)], [man("Donald")]) is none
  expect try_archive([man("John")], [man("Donald", father: -1)]) is none
}

test "a mother has to be a woman, and a father a man" {
  expect try_archive([man("John"), man("Donald", mother: 0)], []) is none
  expect try_archive([woman("Mary"), man("Donald", father: 0)], []) is none
}
