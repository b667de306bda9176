// Decides whether each of a family's partners is a child's birth parent, by the file's marks.
import ../rules/record { Id, Record, Role }
import ./entries { Entry }
import ./families { Family, Partners }

// Of two marks of the same rank, the one with the later of these counts.
pub type Tie = birth | upbringing | step | disproven

// With no `parent`, it's about both.
data Mark { parent: Role?, tie: Tie }

// All of one file's marks.
pub type Ties {
  // Those at both ends of each link, by the child and the family's number.
  marks: Map<(Id, Int), List<Mark>> = Map(),
  // A child, and the man, woman or couple whom a mark in any family calls their step-parents.
  step_parents: Set<(Id, Partners)> = Set(),
}

// `people` are the entries that `records` were read from.
pub fn Ties.of(families: [Family], people: [read Entry], records: [Record]) -> Ties {
  own = marks_in_own_records(people)
  var found = Ties {}
  for family in families {
    for child, links in family.children {
      marks = (own.get((child, family.entry.label)) else []) + links.flat_map(marks_on)
      for mark in marks.filter(it => it.tie == :step) {
        found.step_parents.add((child, concerned(family.partners(records), mark.parent)))
      }

      found.marks[(child, family.number)] = marks
    }
  }

  found
}

// Each of the partners, with the role that the family gives them and what they were to the child.
pub fn Ties.to_parents(
  self,
  child: Id,
  family: Family,
  partners: Partners,
) -> List<(Role, Id, Tie)> {
  marks = @marks[(child, family.number)] + @step_marks(child, partners)
  [(Role.father, partners.0), (Role.mother, partners.1)].filter_map(
    ((role, parent)) => (role, try parent, tie_to(role, marks))
  )
}

pub fn Ties.is_disproven(self, child: Id, family: Family) -> Bool {
  has_disproof(@marks[(child, family.number)])
}

// A mark about one parent outranks a mark about both. But such marks only say what kind of link it
// would be, so none of them restores one that's been disproven.
fn tie_to(parent: Role, marks: [Mark]) -> Tie {
  if has_disproof(marks) { return :disproven }
  strongest(marks, parent) else strongest(marks, none) else :birth
}

fn has_disproof(marks: [Mark]) -> Bool { marks.any(it => it.tie == :disproven) }

fn strongest(marks: [Mark], parent: Role?) -> Tie? {
  marks.filter(it => it.parent == parent).max_by(it => Int(it.tie))?.tie
}

// A file may have a step-parent and the child in a second family, which doesn't repeat the mark.
fn Ties.step_marks(self, child: Id, partners: Partners) -> List<Mark> {
  if @step_parents.is_empty() { return [] }
  [none, some(Role.father), some(Role.mother)]
    .filter(about => @step_parents.has((child, concerned(partners, about))))
    .map(parent => Mark { parent, tie: :step })
}

// Those of the two whom a mark is about.
fn concerned(partners: Partners, about: Role?) -> Partners {
  match about else return partners {
    :father => (partners.0, none)
    :mother => (none, partners.1)
  }
}

// What each child's own record says of the parents in a family, by the child and its label.
fn marks_in_own_records(people: [read Entry]) -> Map<(Id, Text), List<Mark>> {
  var found = Map<(Id, Text), List<Mark>>()
  for id, person in people {
    for line in person.parts {
      if line.tag == "FAMC" and not line.value.is_blank() {
        found.get_or_insert((id, Text(line.value.trim())), []) += marks_on(line)
      } else if line.tag == "ADOP" and line.part("FAMC") is some(link) {
        found.get_or_insert((id, Text(link.value.trim())), []).push(mark_of_adoption(link))
      }
    }
  }

  found
}

// `link` is a line that joins a child to a family, from either end.
fn marks_on(link: Entry) -> List<Mark> {
  var marks = List<Mark>()
  for part in link.parts {
    word = part.value.trim().lower_ascii()
    if word is "" | "unknown" { continue }
    match part.tag {
      "PEDI" => marks.push(Mark { parent: none, tie: tie_named(word) })
      "_FREL" => marks.push(Mark { parent: :father, tie: tie_named(word) })
      "_MREL" => marks.push(Mark { parent: :mother, tie: tie_named(word) })
      "STAT" if word == "disproven" => marks.push(Mark { parent: none, tie: :disproven })
      else => {}
    }
  }

  marks
}

fn tie_named(word: Str) -> Tie {
  if word is "birth" | "natural" | "biological" { return :birth }
  if word.starts_with("step") { :step } else { :upbringing }
}

// `link` is the FAMC line under an adoption.
fn mark_of_adoption(link: Entry) -> Mark {
  parent: Role? = match link.value_of("ADOP") {
    "HUSB" => :father
    "WIFE" => :mother
    else => none
  }

  Mark { parent, tie: :upbringing }
}
