import ../helpers/files { disproven, family, person, three_people }
import ./reader { read_tree }

test "a foster mother isn't a birth mother" {
  sandy = person("A", "Sandy", rest: "1 FAMC @F@\n2 PEDI foster")
  reading = read_tree(
    three_people + sandy + family("F", "X", "M", ["A"]) + family("G", "D", "J", ["A"]),
    "",
  )
  expect reading.tree.records[3].mother == 2 and reading.warnings.is_empty()
  expect reading.tree.records[3].notes == ["Brought up by Mary"]
}

test "nor is an adoptive one, though her husband may be the birth father" {
  (who, father, mother) =
    each(("", none, none), ("3 ADOP WIFE", some(0), none), ("3 ADOP HUSB", none, some(1)))
  sandy = person("A", "Sandy", rest: "1 FAMC @F@\n1 ADOP\n2 FAMC @F@\n{who}")
  child = read_tree(three_people + sandy + family("F", "D", "M", ["A"]), "").tree.records[3]
  expect child.father == father and child.mother == mother
}

test "nor is a step-mother" {
  child = read_tree(
    three_people + family("F", "D", "M", ["J"]) + "2 _FREL Natural\n2 _MREL Step",
    "",
  ).tree.records[2]
  expect child.father == 0 and child.mother is none and child.notes == ["Brought up by Mary"]
}

test "nor is one who's been disproven" {
  sandy = person("A", "Sandy", rest: "1 FAMC @F@\n2 STAT disproven")
  reading = read_tree(
    three_people + sandy + family("F", "X", "M", ["A"]) + family("G", "D", "J", ["A"]),
    "",
  )
  expect reading.tree.records[3].mother == 2 and reading.warnings.is_empty()
  expect reading.tree.records[3].notes == ["Not the child of Mary, which was disproven"]
}

test "a biological mother is a birth mother" {
  file = three_people + family("F", "D", "M", ["J"]) + "2 _MREL Biological"
  expect read_tree(file, "").tree.records[2] == Record { given: "Janet", father: 0, mother: 1 }
}

// What a file can say of a child's link to a family, in the child's record or in the family's.
table Marking      | in_child: Str       | in_family: Str       | is_birth: Bool {
  plain            | ""                  | ""                   | true
  birth            | "2 PEDI Birth"      | ""                   | true
  biological       | "2 PEDI biological" | ""                   | true
  natural          | ""                  | "2 _MREL Natural"    | true
  by_blood         | ""                  | "2 _MREL Biological" | true
  proven           | "2 STAT proven"     | ""                   | true
  disproven        | "2 STAT DISPROVEN"  | ""                   | false
  foster           | "2 PEDI foster"     | ""                   | false
  foster_in_family | ""                  | "2 PEDI foster"      | false
  step             | ""                  | "2 _MREL Step"       | false
}

type Ends = both | person | family

test "the mother is the first who bore the child, however that's written, and no other is lost" (
  links: [(Marking, Ends, Ends)],
) {
  var child = person("C", "Sandy"), others = ""
  for at, (marking, childs, mothers) in links {
    if childs != :family or not marking.in_child.is_empty() {
      child += "1 FAMC @F{at}@\n{marking.in_child}\n"
    }

    others += person("M{at}", "Woman{at}.", rest: "1 SEX F")
    if mothers != :family { others += "1 FAMS @F{at}@\n" }
    others += "0 @F{at}@ FAM\n"
    if mothers != :person { others += "1 WIFE @M{at}@\n" }
    if childs != :person or not marking.in_family.is_empty() {
      others += "1 CHIL @C@\n{marking.in_family}\n"
    }
  }

  sandy = read_tree(child + others, "").tree.records[0]
  bore = links.find_where(link => link.0.is_birth)
  expect sandy.father is none and sandy.mother == bore.map(at => at + 1)
  for at in 0..links.size {
    expect sandy.notes.count(note => note.cut_text(", but").0.contains("Woman{at}."))
      == if bore == at { 0 } else { 1 }
  }
}

table Relation | word: Str {
  birth        | "birth"
  natural      | "Natural"
  unknown      | "Unknown"
  adopted      | "Adopted"
  step         | "Step"
  stepchild    | "stepchild"
}

// With no `parent`, it's about both. Each is under a FAMC or a CHIL of its own if it `is_apart`.
data Marked { parent: Role?, relation: Relation, is_in_child: Bool, is_apart: Bool }

// Donald and Mary are the family F, and Sandy is the fourth record.
fn with_sandy(marks: [Marked]) -> Text {
  var own = "1 FAMC @F@\n", joint = ""
  for it in marks {
    tag = if it.parent is none { "PEDI" } else if it.parent == :father { "_FREL" } else { "_MREL" }
    link = if not it.is_apart {
      ""
    } else if it.is_in_child {
      "1 FAMC @F@\n"
    } else {
      "1 CHIL @A@\n"
    }

    line = "{link}2 {tag} {it.relation.word}\n"
    if it.is_in_child { own += line } else { joint += line }
  }

  three_people + person("A", "Sandy", rest: own) + family("F", "D", "M", ["A"]) + joint
}

test "a mark counts at either end of the link, and one about one parent outranks one about both" (
  marks: [Marked],
) {
  reading = read_tree(with_sandy(marks), "")
  sandy = reading.tree.records[3]
  expect reading.warnings == []
  for (role, id, name) in [(Role.father, 0, "Donald"), (Role.mother, 1, "Mary")] {
    own = marks.filter(it => it.parent == role and it.relation != :unknown)
    deciding = if own.is_empty() { marks.filter(it => it.parent is none) } else { own }
    is_by_birth = deciding.all(it => it.relation is :birth | :natural | :unknown)
    expect sandy.parent(role) == if is_by_birth { some(id) } else { none }
    expect sandy.notes.has("Brought up by {name}") == not is_by_birth
  }
}

test "whatever else a file says, whoever it marks as a step-parent isn't a birth parent" (
  marks: [Marked],
  step: Marked,
  role: Role,
  other_partner: u8,
  is_listed_first: Bool,
) {
  marked = with_sandy(marks + [Marked { ..step, parent: role, relation: :stepchild }])

  // Another family has the step-parent and the child, with no mark or with the opposite one.
  partner = ["D", "M", "X"][Int(other_partner) % 3]
  again = (if role == :father {
    family("G", "D", partner, ["A"])
  } else {
    family("G", partner, "M", ["A"])
  }) + each("", "2 _FREL Natural\n2 _MREL Natural\n")

  file = if is_listed_first { again + marked } else { marked + again }
  expect read_tree(file, "").tree.records[3].parent(role) is none
}

test "a step mark on a couple holds for that couple, and not for one of them with someone else" {
  (again, father, mother) = each<(Text, Id?, Id?)>(
    (family("G", "D", "M", ["A"]), none, none),
    (person("N", "Norman") + family("G", "N", "M", ["A"]), some(4), some(1)),
  )
  marks = [Marked { parent: none, relation: :step, is_in_child: true, is_apart: false }]
  sandy = read_tree(with_sandy(marks) + again, "").tree.records[3]
  expect sandy.father == father and sandy.mother == mother
}

test "a father who adopts his own child in another family is still the father" {
  file =
    three_people + family("F", "D", "M", ["J"]) + "2 _FREL Adopted\n" + family("G", "D", "X", ["J"])
  expect read_tree(file, "").tree.records[2].father == 0
}

test "a natural mother outranks an adoption by both, but not a link that's been disproven" {
  (rest, mother) = each(("1 ADOP\n2 FAMC @F@", some(1)), ("1 FAMC @F@\n2 STAT disproven", none))
  file = three_people + rest + "\n" + family("F", "D", "M", ["J"]) + "2 _MREL Natural"
  janet = read_tree(file, "").tree.records[2]
  expect janet.father is none and janet.mother == mother
}
