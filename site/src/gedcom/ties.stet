// What a GEDCOM file says of how a child came to have each parent.
import ../rules/record { Role }
import ./entries { Entry }

// Of two marks of the same rank, the one with the later of these counts.
pub type Tie = birth | upbringing | step | disproven

// With no `parent`, it's about both.
pub data Mark { parent: Role?, tie: Tie }

// `link` is a line that joins a child to a family, from either end.
pub fn marks_on(link: Entry) -> List<Mark> {
  var marks = List<Mark>()
  for part in link.parts {
    word = part.value.trim().lower_ascii()
    if word is "" | "unknown" { continue }
    match part.tag {
      "PEDI" => marks.push(Mark { parent: none, tie: tie_named(word) })
      "_FREL" => marks.push(Mark { parent: :father, tie: tie_named(word) })
      "_MREL" => marks.push(Mark { parent: :mother, tie: tie_named(word) })
      "STAT" if word == "disproven" => marks.push(Mark { parent: none, tie: :disproven })
      else => {}
    }
  }

  marks
}

fn tie_named(word: Str) -> Tie {
  if word is "birth" | "natural" | "biological" { return :birth }
  if word.starts_with("step") { :step } else { :upbringing }
}

// `link` is the FAMC line under an adoption.
pub fn mark_of_adoption(link: Entry) -> Mark {
  parent: Role? = match link.value_of("ADOP") {
    "HUSB" => :father
    "WIFE" => :mother
    else => none
  }

  Mark { parent, tie: :upbringing }
}

// A mark about one parent outranks a mark about both. But such marks only say what kind of link it
// would be, so none of them restores one that's been disproven.
pub fn tie_to(parent: Role, marks: [Mark]) -> Tie {
  if is_disproven(marks) { return :disproven }
  strongest(marks, parent) else strongest(marks, none) else :birth
}

pub fn is_disproven(marks: [Mark]) -> Bool { marks.any(it => it.tie == :disproven) }

fn strongest(marks: [Mark], parent: Role?) -> Tie? {
  marks.filter(it => it.parent == parent).max_by(it => Int(it.tie))?.tie
}
