import ../helpers/files { disproven, family, married, person, three_people }
import ../rules/record { Couple, Marriage, Record }
import ./reader { read_tree }

table Rite | tag: Str | title: Str {
  birth    | "BIRT"   | "Birth"
  chr      | "CHR"    | "Baptism"
  bapm     | "BAPM"   | "Baptism"
  death    | "DEAT"   | "Death"
}

table Proof | line: Str              | counts: Bool {
  unmarked  | ""                     | true
  proven    | "2 _PROOF proven\n"    | true
  disputed  | "2 _PROOF disputed\n"  | true
  disproven | "2 _PROOF Disproven\n" | false
  by_status | "2 STAT disproven\n"   | false
}

data Occasion { rite: Rite, has_date: Bool, has_place: Bool, mark: Proof }

test "the first date and the first place that aren't disproven are the facts, and the rest are notes" (
  occasions: [Occasion],
) {
  var rest = "", facts = Map<Text, Text>(), left_over = List<Text>()
  for at, it in occasions {
    rest += "1 {it.rite.tag}\n{it.mark.line}"
    for (tag, is_given) in [("DATE", it.has_date), ("PLAC", it.has_place)] {
      if not is_given { continue }
      (key, value) = ("{it.rite.title} {tag}", "<{tag} {at}>")
      rest += "2 {tag} {value}\n"
      if it.mark.counts and not facts.has(key) { facts[key] = value } else { left_over.push(value) }
    }
  }

  donald = read_tree(person("D", "Donald", rest: rest), "").tree.records[0]
  for (title, date, place) in [
    ("Birth", donald.born, donald.birthplace),
    ("Baptism", donald.baptized, donald.baptism_place),
    ("Death", donald.died, donald.deathplace),
  ] {
    expect date == (facts.get("{title} DATE") else "")
    expect place == (facts.get("{title} PLAC") else "")
  }

  for value in left_over { expect donald.notes.count(note => note.contains(value)) == 1 }
}

test "two births that give only a place and a date aren't notes, but one that says more is" {
  (rest, notes) = each(
    ("1 BIRT\n1 BIRT\n2 PLAC Uig\n1 BIRT\n2 DATE 1814", ""),
    ("1 BIRT\n2 PLAC Uig\n1 BIRT\n2 DATE 1814\n2 PLAC Oban", "Birth: 1814, Oban"),
    ("1 BIRT\n2 DATE 1814\n2 PLAC Uig\n1 BIRT\n2 DATE 1815", "Birth: 1815"),
  )
  donald = read_tree(person("D", "Donald", rest: rest), "").tree.records[0]
  expect donald.born == "1814" and donald.birthplace == "Uig" and donald.notes.join("; ") == notes
}

test "the first burial that has a date or a place is the fact, and the rest are notes" {
  rest = "1 CREM\n2 DATE 1860\n1 BURI Y\n1 BURI\n2 PLAC Uig\n1 BURI\n2 DATE 1870\n2 PLAC Oban"
  expect read_tree(person("D", "Donald", rest: rest), "").tree.records == [
    Record {
      given: "Donald",
      burial_place: "Uig",
      notes: ["Cremation: 1860", "Burial", "Burial: 1870, Oban"],
    },
  ]
}

test "a blank date or place is as good as none" {
  rest = "1 BIRT\n2 DATE 1790\n2 PLAC \n1 BURI\n2 DATE \n2 PLAC Uig"
  file = person("D", "Donald", rest: rest) + person("M", "Mary") + family("F", "D", "M", [])
  tree = read_tree(file + "1 MARR\n2 DATE 1814\n2 PLAC \n", "").tree
  expect tree.records[0]
    == Record { given: "Donald", born: "1790", burial_place: "Uig", spouses: [1] }
  expect tree.marriages.values() == [Marriage { date: "1814" }]
}

test "a couple's first marriage that has a date or a place is the fact, in whichever family" {
  file = three_people
    + "0 @E@ FAM\n1 HUSB @D@\n1 WIFE @M@\n1 MARR Y\n1 DIV\n2 DATE 1820\n"
    + "0 @F@ FAM\n1 HUSB @D@\n1 WIFE @M@\n1 MARR\n1 MARR\n2 PLAC Uig\n1 MARR\n2 DATE 1815\n"
    + "0 @G@ FAM\n1 HUSB @M@\n1 WIFE @D@\n1 MARR\n2 DATE 1816\n"
    + "0 @H@ FAM\n1 HUSB @D@\n1 WIFE @J@\n1 MARR\n2 DATE 1830\n2 TYPE Irregular\n"
  tree = read_tree(file, "").tree
  expect tree.marriages.into_list()
    == [(Couple.of(0, 1), Marriage { place: "Uig" }), (Couple.of(0, 2), Marriage { date: "1830" })]
  expect tree.records[0].notes == [
    "Married Mary", "Divorced Mary: 1820", "Married Mary", "Married Mary: 1815",
    "Married Mary: 1816", "Married Janet: 1830, Irregular",
  ]
}

test "a marriage with only one partner is a note" {
  tree = read_tree(
    three_people + family("F", "D", each("X", "D"), ["X"]) + "1 MARR\n2 DATE 1814",
    "",
  ).tree
  expect tree.marriages.is_empty() and tree.records[0].notes == ["Married: 1814"]
}

test "a marriage in a person's own record is lost, unless it's a second one or says more" {
  (rest, notes) = each(
    (married("1814"), ""),
    (married("1814") + married("1830"), "MARR: 1830"),
    (married("1814") + "2 TYPE Irregular", "MARR: 1814, Irregular"),
  )
  tree = read_tree(person("D", "Donald", rest: rest), "").tree
  expect tree.marriages.is_empty() and tree.records[0].notes.join("; ") == notes
}
