import ../evidence/profiles { profiles_of }
import ../examples { Example }
import ../rules/families { archive_of, pair_from, tree_from }
import ../rules/joined
import ../rules/merge { Merge }
import ../rules/record { Role }

fn places_in(work: Merge, around: [Id] = [], limit: Int = 10_000) -> Map<Id, Place> {
  known = profiles_of(work.archive())
  lay_out(kin.kin_of(work, known, kin.choose_people(work, known, around, limit))).places
}

test "two trees stand side by side, with contemporaries level" {
  places = places_in(Merge(Example.campbells.archive()))
  expect every first in 0..11 {
    every second in 11..19 { places[first].slot < places[second].slot }
  }

  // Hamish has nobody in row 2 between the innkeeper and Colin.
  expect [2, 12, 4, 7, 15].map(id => places[id].row) == [1, 1, 2, 3, 3]
}

test "a man stands between his wives, and their children are in order of age" {
  places = places_in(Merge(Example.macleods.archive()))
  expect [4, 7, 8].sorted_by(id => places[id].slot) == [7, 4, 8]
  expect [13, 12, 11, 10, 9].sorted_by(id => places[id].slot) == [9, 10, 11, 12, 13]
}

test "a tree that's too large is cut down to the nearest relatives" {
  places = places_in(Merge(Example.macleods.archive()), around: [15, 29], limit: 6)
  expect places.keys().sorted() == [10, 14, 15, 25, 28, 29]
}

test "everyone is drawn below their parents, and nobody overlaps" (
  first: [(u8, u8)],
  second: [(u8, u8)],
  tries: [(u8, u8)],
) {
  var work = Merge(archive_of(tree_from(first), tree_from(second)))
  for (a, b) in tries {
    work.accept(pair_from(work.archive(), a, b), Map()) catch _ { continue }
  }

  places = places_in(work)
  expect places.keys().sorted() == joined.people(work)
  for id, place in places {
    for link in Role.all.filter_map(role => joined.parent(work, id, role)) {
      expect places[link.person].row < place.row
    }

    expect places.count(
      (_, other) => other.row == place.row and (other.slot - place.slot).abs() < 0.999
    ) == 1
  }
}
