// What one researcher wrote down about one person, or about one marriage.

// A record's position in its tree, or in the archive that holds both trees.
pub type Id = Int

pub type Sex = male | female | unknown

// The two birth parents.
pub table Role | label: Str | sex: Sex {
  father       | "Father"   | :male
  mother       | "Mother"   | :female
}

// The kind of a fact decides how two versions of it are compared.
pub type Kind = given_name | surname | date | place | phrase

pub table Fact   | label: Str          | kind: Kind {
  given          | "Given name"        | :given_name
  surname        | "Surname"           | :surname
  sex            | "Sex"               | :phrase
  born           | "Born"              | :date
  baptized       | "Baptized"          | :date
  birthplace     | "Birthplace"        | :place
  baptism_place  | "Place of baptism"  | :place
  died           | "Died"              | :date
  deathplace     | "Place of death"    | :place
  buried         | "Buried"            | :date
  burial_place   | "Place of burial"   | :place
  occupation     | "Occupation"        | :phrase
  married        | "Married"           | :date
  marriage_place | "Place of marriage" | :place
}

// These are a couple's, and the other facts are a person's.
pub const marriage_facts: List<Fact> = [:married, :marriage_place]

// Each fact is kept in the researcher's own words, and is empty if they didn't know it.
pub data Record {
  given: Text = "",
  surname: Text = "",
  sex: Sex = :unknown,
  born: Text = "",
  baptized: Text = "",
  birthplace: Text = "",
  baptism_place: Text = "",
  died: Text = "",
  deathplace: Text = "",
  buried: Text = "",
  burial_place: Text = "",
  occupation: Text = "",
  notes: List<Text> = [],
  father: Id? = none,
  mother: Id? = none,
  spouses: List<Id> = [],
}

pub fn Record.fact(self, fact: Fact) -> Str {
  match fact {
    :given => @given
    :surname => @surname
    :sex => sex_in_words(@sex)
    :born => @born
    :baptized => @baptized
    :birthplace => @birthplace
    :baptism_place => @baptism_place
    :died => @died
    :deathplace => @deathplace
    :buried => @buried
    :burial_place => @burial_place
    :occupation => @occupation
    :married | :marriage_place => ""
  }
}

table sex_in_words(sex: Sex) -> Str {
  :male    => "Male"
  :female  => "Female"
  :unknown => ""
}

pub fn Record.parent(self, role: Role) -> Id? {
  match role {
    :father => @father
    :mother => @mother
  }
}

pub fn Record.name(self) -> Text { full_name(@given, @surname) }

pub fn full_name(given: Str, surname: Str) -> Text {
  name = "{given} {surname}"
  if name.is_blank() { "Name unknown" } else { name.trim() }
}

// Facts, notes and links are what the joined tree credits, and a record holds nothing else.
pub proof fn every_detail_can_be_credited(a: Record, b: Record) {
  require every fact: Fact { a.fact(fact) == b.fact(fact) }
  require every role: Role { a.parent(role) == b.parent(role) }
  require a.notes == b.notes and a.spouses == b.spouses
  claim a == b
}

// Two records from the same tree.
pub data Couple { one: Id, other: Id }

// The two may be given in either order.
pub fn Couple.of(a: Id, b: Id) -> Couple { Couple { one: min(a, b), other: max(a, b) } }

pub fn Couple.has(self, id: Id) -> Bool { id == @one or id == @other }

// It's kept once, under its couple, so that the two partners can't have different versions.
pub data Marriage { date: Text = "", place: Text = "" }

pub fn Marriage.fact(self, fact: Fact) -> Str {
  match fact {
    :married => @date
    :marriage_place => @place
    else => ""
  }
}

pub proof fn all_of_a_marriage_can_be_credited(a: Marriage, b: Marriage) {
  require every fact in marriage_facts { a.fact(fact) == b.fact(fact) }
  claim a == b
}
