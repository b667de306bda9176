import ../examples { Example }

test "the miller's namesakes run from his grandfather to his grandsons" {
  work = Merge(Example.macleods.archive())
  found = namesakes_of(work, profiles.profiles_of(work.archive()), Pair { first: 4, second: 20 }, 6)
  expect found.map(it => "{it.kinship?.word else ""} {work.record(it.id).born}")
    == ["grandfather ABT 1730", "son ABT 1826", "son 1825", "grandson 1846", "grandson 1848"]
}

test "kinship is named from the nearest common ancestor" {
  both = Example.macleods.archive()
  schoolmaster = 15
  expect [0, 16, 11, 6, 8].map(id => kinship(both, schoolmaster, id)?.word else "none")
    == ["great-great-grandfather", "sister", "uncle", "great-aunt", "none"]
  expect kinship(both, 11, 16)?.word == "niece"
}

test "of too many namesakes, the closest are listed" {
  work = Merge(Example.macleods.archive())
  found = namesakes_of(work, profiles.profiles_of(work.archive()), Pair { first: 4, second: 20 }, 2)
  expect found.map(it => it.kinship?.word else "") == ["son", "son"]
}
