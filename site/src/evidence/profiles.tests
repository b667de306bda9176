import ../rules/families { archive_of, archive_of_trees, man, with_marriages, woman }
import ../rules/record { Marriage }

fn are_apart(first: [Record], second: Record) -> Bool {
  pair = Pair { first: 0, second: first.size }
  are_generations_apart(profiles_of(archive_of(first, [second])), pair)
}

test "fifteen certain years make another generation" {
  expect are_apart([man("John", born: "1 JAN 1760")], man("John", born: "1 JAN 1775"))
  expect not are_apart([man("John", born: "2 JAN 1760")], man("John", born: "1 JAN 1775"))
  expect not are_apart([man("John", born: "ABT 1760")], man("John", born: "1777"))
  expect not are_apart([man("John")], man("John", born: "1775"))
}

test "an undated man is placed by his descendants" {
  line = [man("John"), man("Neil", father: 0), man("Angus", born: "1800", father: 1)]
  expect are_apart(line, man("John", born: "1790"))
  expect not are_apart(line, man("John", born: "1740"))
}

test "or by his father, his baptism, his death or his burial" {
  younger = man("John", born: "1800")
  expect are_apart([man("John", father: 1), man("Neil", born: "1802")], younger)
  expect are_apart([Record { ..man("John"), baptized: "1770" }], younger)
  expect are_apart([Record { ..man("John"), died: "1770" }], younger)
  expect are_apart([Record { ..man("John"), buried: "1770" }], younger)
}

test "a year with its last digit missing doesn't put a man in another century" {
  expect not are_apart([man("John", born: each("179?", "12 MAR 179?"))], man("John", born: "1792"))
}

test "namesakes are kept apart however GEDCOM writes their dates" {
  born = each(
    "INT 1730 (aged 71)",
    "@#DJULIAN@ 12 MAR 1730",
    "ABT @#DGREGORIAN@ 1730",
    "1728-1732",
    "12th March 1730",
  )
  expect are_apart([man("John", born: born)], man("John", born: "1790"))
}

fn era_of_groom(born: Str, dates: [Str]) -> Span? {
  tree = with_marriages(
    "",
    [man("John", born: born)] + dates.map(_ => woman("Kate")),
    List.filled_by(dates.size, at => (at + 1, 0, Marriage { date: dates[at] })),
  )
  profiles_of(archive_of_trees(tree, tree))[0].era
}

test "someone with no close date of birth was 14 to 80 at each marriage" {
  expect era_of_groom("", ["1835"]) == Date.read("BET 1755 AND 1821")?.span
  expect era_of_groom("", ["1835", "1860"]) == Date.read("BET 1780 AND 1821")?.span
  expect era_of_groom("AFT 1800", ["1835"]) == Date.read("BET 1800 AND 1821")?.span
  expect era_of_groom("ABT 1822", ["1835"]) == Date.read("ABT 1822")?.span
}

fn birth_from(born: Str, baptized: Str) -> Span? {
  profiles_of(archive_of([Record { ..man("John", born: born), baptized }], []))[0].birth
}

test "a birth that's only before or after a date goes by a baptism that fits it" {
  born = each("BEF 4 MAY 1814", "before 1 May 1814", "BEF 1830", "AFT 1813", "AFT 4 MAY 1814")
  expect birth_from(born, "4 MAY 1814") == birth_from("", "4 MAY 1814")
}

test "any other birth goes by itself" {
  born = each("BEF 1812", "AFT 5 MAY 1814", "ABT 1814", "BET 1800 AND 1830", "1814")
  expect birth_from(born, "4 MAY 1814") == Date.read(born)?.span
  expect birth_from(born, "Whitsun") == Date.read(born)?.span
}

test "a vague baptism narrows such a birth, and never widens it" {
  expect birth_from("AFT 1830", "BEF 1835") == Date.read("BET 1830 AND 1835")?.span
  expect birth_from("BEF 1830", "BEF 1814") == Date.read("BET 1730 AND 1814")?.span
}
