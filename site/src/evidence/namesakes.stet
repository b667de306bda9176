// Finds the people whom someone might be mistaken for, and says how they're related.
import ../rules/archive { Archive, Pair }
import ../rules/joined { person_of }
import ../rules/merge { Merge }
import ../rules/record { Id, Role, Sex }
import ./profiles { Profile, are_generations_apart, share_a_name }

// `word` is such as "grandfather", and `steps` counts the links between the two.
pub data Kinship { word: Text, steps: Int }

// `instead` is the match that mistaking them would make.
pub data Namesake { key id: Id, kinship: Kinship?, instead: Pair }

// Those who have this pair's name but belong to another generation, with the eldest first. If there
// are more than `most`, the closest relatives are the ones to be listed.
pub fn namesakes_of(work: Merge, known: [Profile], pair: Pair, most: Size) -> List<Namesake> {
  var found = List<Namesake>()
  var seen = Set.of([person_of(work, pair.first), person_of(work, pair.second)])
  for id in 0..known.size {
    side = work.archive().side_of(id)
    instead = if side == :first { Pair { ..pair, first: id } } else { Pair { ..pair, second: id } }
    if not (are_generations_apart(known, instead) and share_a_name(known, instead)) { continue }
    if seen.add(person_of(work, id)) {
      found.push(Namesake { id, kinship: kinship(work.archive(), pair.on(side), id), instead })
    }
  }

  found.sort_by(namesake => namesake.kinship?.steps else Int.max_value())
  found.truncate(most)
  found.sorted_by(namesake => known[namesake.id].era?.from else 0)
}

// What `other` is to `id` in their own tree.
fn kinship(both: Archive, id: Id, other: Id) -> Kinship? {
  theirs = ancestors(both, other)
  for ancestor, up in ancestors(both, id) {
    if theirs.get(ancestor) is some(down) {
      return Kinship { word: kin_word(up, down, both.records[other].sex), steps: up + down }
    }
  }

  none
}

// A person and their ancestors, nearest first, with how many generations back each is.
fn ancestors(both: Archive, id: Id) -> Map<Id, Int> {
  var depths = Map<Id, Int>(), waiting = Deque<(Id, Int)>()
  waiting.push_back((id, 0))
  while waiting.pop_front() is some((person, depth)) {
    if depths.has(person) { continue }
    depths[person] = depth
    for parent in Role.all.filter_map(role => both.records[person].parent(role)) {
      waiting.push_back((parent, depth + 1))
    }
  }

  depths
}

// The relative is reached by going `up` to a common ancestor, and then `down`.
fn kin_word(up: Int, down: Int, sex: Sex) -> Text {
  greats = "great-".repeat(max(0, max(up, down) - 2))
  grand = if max(up, down) > 1 { "grand" } else { "" }
  match (up, down) {
    (_, 0) => "{greats}{grand}{by_sex(sex, "father", "mother", "parent")}"
    (0, _) => "{greats}{grand}{by_sex(sex, "son", "daughter", "child")}"
    (1, 1) => by_sex(sex, "brother", "sister", "sibling")
    (_, 1) => "{greats}{by_sex(sex, "uncle", "aunt", "uncle or aunt")}"
    (1, _) => "{greats}{by_sex(sex, "nephew", "niece", "nephew or niece")}"
    else => "cousin"
  }
}

fn by_sex(sex: Sex, male: Str, female: Str, unknown: Str) -> Text {
  match sex {
    :male => male
    :female => female
    :unknown => unknown
  }
}
