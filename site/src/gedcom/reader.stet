// Reads a GEDCOM file, which is what family history programs export.
import ../rules/archive { Tree }
import ../rules/descent
import ../rules/record { Couple, Id, Marriage, Record, Role }
import ./entries { Entry }
import ./people
import ./sources

pub type Problem = nobody | own_ancestor(name: Text)

// Each warning is about a link that had to be left out.
pub data Reading { tree: Tree, warnings: List<Text> }

// `researcher` is used if the file doesn't say who made it.
pub fn read_tree(text: Str, researcher: Str) -> Reading fails Problem {
  file = entries.parse(text)
  var builder = Builder(file, text)
  if builder.records.is_empty() { fail Problem.nobody }
  for entry in file.parts {
    if entry.tag == "FAM" { builder.add_family(entry) }
  }

  unmatched: List<Id?> = List.filled(builder.records.size, none)
  _ = descent.rank_by_descent(builder.records, unmatched) catch found {
    fail Problem.own_ancestor(builder.records[found.line[0]].name())
  }

  submitter = submitter_of(file)
  tree = Tree {
    researcher: if submitter.is_empty() { researcher } else { submitter },
    records: builder.records,
    marriages: builder.marriages,
    source_notes: sources.source_notes(file, builder.shared),
  }

  Reading { tree, warnings: builder.warnings }
}

// A file that has taken in other people's trees lists them too, and its header says whose it is.
fn submitter_of(file: Entry) -> Text {
  label = file.part("HEAD")?.value_of("SUBM") else ""
  if file.parts.first_where(it => it.tag == "SUBM" and it.label == label) is some(own) {
    return own.value_of("NAME")
  }

  file.part("SUBM")?.value_of("NAME") else ""
}

type Builder {
  shared: people.Shared,
  records: List<Record> = [],
  marriages: Map<Couple, Marriage> = Map(),
  ids: Map<Text, Id> = Map(),
  // Those whose own records name each family, by its label, as a child or as a partner in it.
  children: Map<Text, List<Id>> = Map(),
  partners: Map<Text, List<Id>> = Map(),
  // A child, the label of a family, and a parent in it whom they weren't born to.
  not_by_birth: Map<(Id, Text, Role), Tie> = Map(),
  warnings: List<Text> = [],
}

type Tie = birth | upbringing | disproven

fn Builder.new(file: Entry, text: Str) -> Builder {
  var builder = Builder { shared: people.shared_texts(file, text) }
  for entry in file.parts {
    if entry.tag != "INDI" { continue }
    id = builder.records.size
    if not entry.label.is_empty() { builder.ids[entry.label] = id }
    builder.records.push(people.read_person(entry, builder.shared))
    for part in entry.parts { builder.note_family(id, part) }
  }

  builder
}

// Remembers what one line of a person's record says about a family.
fn Builder.note_family(edit self, id: Id, part: Entry) {
  label = Text(part.value.trim())
  match part.tag {
    "FAMS" if not label.is_empty() => @partners.get_or_insert(label, []).push(id)
    "FAMC" if not label.is_empty() => {
      @children.get_or_insert(label, []).push(id)
      if part.value_of("STAT").lower_ascii() == "challenged" {
        @records[id].notes.push("Parentage challenged")
      }

      tie = tie_of(part)
      if tie == :birth { return }
      for role in Role.all { @not_by_birth[(id, label, role)] = tie }
    }
    "ADOP" => {
      family = part.part("FAMC") else return
      adopters: List<Role> = match family.value_of("ADOP") {
        "HUSB" => [:father]
        "WIFE" => [:mother]
        else => [:father, :mother]
      }

      for role in adopters {
        @not_by_birth[(id, Text(family.value.trim()), role)] = :upbringing
      }
    }
    else => {}
  }
}

// `link` is the line that joins a child to a family, from either end.
fn tie_of(link: Entry) -> Tie {
  if link.value_of("STAT").lower_ascii() == "disproven" { return :disproven }
  tie_named(link.value_of("PEDI"))
}

fn tie_named(pedigree: Str) -> Tie {
  match pedigree.lower_ascii() {
    "" | "birth" | "natural" | "biological" | "unknown" => :birth
    else => :upbringing
  }
}

fn Builder.add_family(edit self, family: Entry) {
  (husband, wife) = @couple_in(family)
  marriage_at = @add_marriage(husband, wife, family)
  if husband is some(id) { @add_partner(id, wife, family, marriage_at) }
  if wife is some(id) and wife != husband { @add_partner(id, husband, family, marriage_at) }

  for (child, link) in @children_in(family) {
    @records[child].notes += people.remarks_in(link, @shared)
    if husband is none and wife is none {
      @records[child].notes += people.family_notes(family, none, @shared)
        .map(note => "Of the parents: {note}")
    }

    // Some programs mark a step-parent here, with tags of their own.
    for (role, named, tag) in [(Role.father, husband, "_FREL"), (Role.mother, wife, "_MREL")] {
      parent = named else continue
      ties = [
        @not_by_birth.get((child, family.label, role)) else Tie.birth,
        tie_of(link),
        tie_named(link.value_of(tag)),
      ]
      name = @records[parent].name()
      tie = ties.first_where(it => it != :birth) else Tie.birth
      match tie {
        :birth => @add_parent(child, role, parent)
        :upbringing => @records[child].notes.push("Brought up by {name}")
        :disproven => @records[child].notes.push("Not the child of {name}, which was disproven")
      }
    }
  }
}

// A partner whom the family leaves out may still name it in their own record.
fn Builder.couple_in(self, family: Entry) -> (Id?, Id?) {
  (husband, wife) = (@ids.get(family.value_of("HUSB")), @ids.get(family.value_of("WIFE")))
  claimants = @partners.get(family.label) else return (husband, wife)
  others = claimants.filter(id => id != husband and id != wife)
  (
    husband else others.first_where(id => @records[id].sex == :male),
    wife else others.first_where(id => @records[id].sex == :female),
  )
}

// Each child, with the family's line about them, which is blank if it leaves them out.
fn Builder.children_in(self, family: Entry) -> List<(Id, Entry)> {
  lines = family.parts.filter(part => part.tag == "CHIL")
  var found = lines.filter_map(line => @ids.get(line.value.trim()).map(id => (id, line)))
  claimants = @children.get(family.label) else return found
  for id in claimants {
    if not found.any(it => it.0 == id) { found.push((id, Entry { tag: "CHIL" })) }
  }

  found
}

// Returns which of the family's lines it took. A file may give one couple several families.
fn Builder.add_marriage(edit self, husband: Id?, wife: Id?, family: Entry) -> Int? {
  couple = Couple.of(try husband, try wife)
  if husband == wife or @marriages.has(couple) { return none }
  (at, marriage) = try people.read_marriage(family)
  @marriages[couple] = marriage
  at
}

fn Builder.add_partner(edit self, id: Id, partner: Id?, family: Entry, marriage_at: Int?) {
  spouse: Id? = if partner == id { none } else { partner }
  if spouse is some(other) and not @records[id].spouses.has(other) {
    @records[id].spouses.push(other)
  }

  name = spouse.map(other => @records[other].name())
  @records[id].notes += people.family_notes(family, name, @shared, marriage_at: marriage_at)
}

fn Builder.add_parent(edit self, child: Id, role: Role, parent: Id) {
  if @records[parent].sex == :unknown { @records[parent].sex = role.sex }
  if @records[parent].sex != role.sex {
    @leave_out(child, role, parent, "is recorded as {@records[parent].sex.name}")
  } else if @records[child].parent(role) is some(earlier) {
    if earlier != parent {
      @leave_out(child, role, parent, "{@records[earlier].name()} is listed first")
    }
  } else if role == :father {
    @records[child].father = parent
  } else {
    @records[child].mother = parent
  }
}

fn Builder.leave_out(edit self, child: Id, role: Role, parent: Id, reason: Str) {
  listing = "{@records[parent].name()} is listed as birth {role.name} of {@records[child].name()}"
  @records[child].notes.push("{listing}, but {reason}.")
  @warnings.push("{listing}, but {reason}. That link is kept only as a note.")
}
