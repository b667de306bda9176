// Reads a GEDCOM file, which is what family history programs export.
import ../rules/archive { Tree }
import ../rules/descent
import ../rules/record { Id, Record, Role }
import ./entries { Entry }
import ./people

pub type Problem = nobody | own_ancestor(name: Text)

// Each warning is about a link that had to be left out.
pub data Reading { tree: Tree, warnings: List<Text> }

// `researcher` is used if the file doesn't say who made it.
pub fn read_tree(text: Str, researcher: Str) -> Reading fails Problem {
  file = entries.parse(text)
  var builder = Builder(file)
  if builder.records.is_empty() { fail Problem.nobody }
  for entry in file.parts {
    if entry.tag == "FAM" { builder.add_family(entry) }
  }

  unmatched: List<Id?> = List.filled(builder.records.size, none)
  _ = descent.rank_by_descent(builder.records, unmatched) catch found {
    fail Problem.own_ancestor(builder.records[found.line[0]].name())
  }

  submitter = file.part("SUBM")?.value_of("NAME") else ""
  tree = Tree {
    researcher: if submitter.is_empty() { researcher } else { submitter },
    records: builder.records,
  }

  Reading { tree, warnings: builder.warnings }
}

type Builder {
  shared: people.Shared,
  records: List<Record> = [],
  ids: Map<Text, Id> = Map(),
  // A child, the label of a family, and a parent in it whom they weren't born to.
  fostered: Set<(Id, Text, Role)> = Set(),
  warnings: List<Text> = [],
}

fn Builder.new(file: Entry) -> Builder {
  var builder = Builder { shared: people.shared_texts(file) }
  for entry in file.parts {
    if entry.tag != "INDI" { continue }
    id = builder.records.size
    if not entry.label.is_empty() { builder.ids[entry.label] = id }
    builder.records.push(people.read_person(entry, builder.shared))
    for part in entry.parts {
      for (family, role) in foster_parents(part) { builder.fostered.add((id, family, role)) }
    }
  }

  builder
}

// The parents who, by this line of a child's record, aren't birth parents.
fn foster_parents(part: Entry) -> List<(Text, Role)> {
  if part.tag == "FAMC" and not is_by_birth(part.value_of("PEDI")) {
    return Role.all.map(role => (Text(part.value.trim()), role))
  }

  if part.tag != "ADOP" { return [] }
  family = part.part("FAMC") else return []
  adopters: List<Role> = match family.value_of("ADOP") {
    "HUSB" => [:father]
    "WIFE" => [:mother]
    else => [:father, :mother]
  }

  adopters.map(role => (Text(family.value.trim()), role))
}

fn is_by_birth(pedigree: Str) -> Bool {
  pedigree.lower_ascii() is "" | "birth" | "natural" | "unknown"
}

fn Builder.add_family(edit self, family: Entry) {
  (husband, wife) = (@ids.get(family.value_of("HUSB")), @ids.get(family.value_of("WIFE")))
  if husband is some(id) { @add_partner(id, wife, family) }
  if wife is some(id) and wife != husband { @add_partner(id, husband, family) }

  for part in family.parts {
    if part.tag != "CHIL" { continue }
    child = @ids.get(part.value.trim()) else continue
    @records[child].notes += people.remarks_in(part, @shared)
    if husband is none and wife is none {
      @records[child].notes += people.family_notes(family, none, @shared)
        .map(note => "Of the parents: {note}")
    }

    // Some programs mark a step-parent here, with tags of their own.
    for (role, named, tag) in [(Role.father, husband, "_FREL"), (Role.mother, wife, "_MREL")] {
      parent = named else continue
      if @fostered.has((child, family.label, role)) or not is_by_birth(part.value_of(tag)) {
        @records[child].notes.push("Brought up by {@records[parent].name()}")
      } else {
        @add_parent(child, role, parent)
      }
    }
  }
}

fn Builder.add_partner(edit self, id: Id, partner: Id?, family: Entry) {
  spouse: Id? = if partner == id { none } else { partner }
  if spouse is some(other) and not @records[id].spouses.has(other) {
    @records[id].spouses.push(other)
  }

  notes = people.family_notes(family, spouse.map(other => @records[other].name()), @shared)
  @records[id].notes += notes
}

fn Builder.add_parent(edit self, child: Id, role: Role, parent: Id) {
  if @records[parent].sex == :unknown { @records[parent].sex = role.sex }
  if @records[parent].sex != role.sex {
    @leave_out(child, role, parent, "is recorded as {@records[parent].sex.name}")
  } else if @records[child].parent(role) is some(earlier) {
    if earlier != parent {
      @leave_out(child, role, parent, "{@records[earlier].name()} is listed first")
    }
  } else if role == :father {
    @records[child].father = parent
  } else {
    @records[child].mother = parent
  }
}

fn Builder.leave_out(edit self, child: Id, role: Role, parent: Id, reason: Str) {
  listing = "{@records[parent].name()} is listed as birth {role.name} of {@records[child].name()}"
  @records[child].notes.push("{listing}, but {reason}.")
  @warnings.push("{listing}, but {reason}. That link is kept only as a note.")
}
