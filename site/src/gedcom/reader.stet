// Reads a GEDCOM file, which is what family history programs export.
import ../rules/archive { Tree }
import ../rules/descent
import ../rules/record { Couple, Id, Marriage, Record, Role }
import ./entries { Entry }
import ./events { Events, no_events }
import ./families { Family, Partners, families_in }
import ./labels
import ./notes { family_notes, remarks_in }
import ./people { read_person }
import ./sources
import ./ties { Ties }

pub type Problem = nobody | own_ancestor(name: Text)

// Each warning is about a link that had to be left out.
pub data Reading { tree: Tree, warnings: List<Text> }

// `researcher` is used if the file doesn't say who made it.
pub fn read_tree(text: Str, researcher: Str) -> Reading fails Problem {
  file = entries.parse(text)
  var persons = List<read Entry>()
  for entry in file.parts {
    if entry.tag == "INDI" { persons.push(entry) }
  }

  if persons.is_empty() { fail Problem.nobody }
  shared = labels.shared_texts(file, text)
  var builder = Builder { shared, records: persons.map(entry => read_person(entry, shared)) }
  all_families = families_in(file, persons)
  marked = Ties.of(all_families, persons, builder.records)
  for family in all_families { builder.add_family(family, marked) }

  unmatched: List<Id?> = List.filled(builder.records.size, none)
  _ = descent.rank_by_descent(builder.records, unmatched) catch found {
    fail Problem.own_ancestor(builder.records[found.line[0]].name())
  }

  submitter = submitter_of(file)
  tree = Tree {
    researcher: if submitter.is_empty() { researcher } else { submitter },
    records: builder.records,
    marriages: builder.marriages,
    source_notes: sources.source_notes(file, shared),
  }

  Reading { tree, warnings: builder.warnings }
}

// A file that has taken in other people's trees lists them too, and its header says whose it is.
fn submitter_of(file: Entry) -> Text {
  label = file.part("HEAD")?.value_of("SUBM") else ""
  if file.parts.first_where(it => it.tag == "SUBM" and it.label == label) is some(own) {
    return own.value_of("NAME")
  }

  file.part("SUBM")?.value_of("NAME") else ""
}

// Adds each family's links and notes to the records of those who are in it.
type Builder {
  shared: read labels.Shared,
  records: List<Record>,
  marriages: Map<Couple, Marriage> = Map(),
  warnings: List<Text> = [],
}

fn Builder.add_family(edit self, family: Family, marked: Ties) {
  partners = family.partners(@records)
  if partners is (none, none) {
    @add_sibling_notes(family, marked)
    @add_link_notes(family)
    @add_notes_of_unknown_parents(family)
  } else {
    @add_partners(partners, family.entry)
    @add_link_notes(family)
    for child, _ in family.children { @add_parents(child, family, partners, marked) }
  }
}

// With no parent to link them, nothing else would say that the children belong together.
fn Builder.add_sibling_notes(edit self, family: Family, marked: Ties) {
  siblings = family.children.keys().filter(child => not marked.is_disproven(child, family))
  if siblings.size < 2 { return }
  names = siblings.map(child => @records[child].name())
  for at, child in siblings {
    others = names[..at] + names[at + 1..]
    @records[child].notes.push("Brothers and sisters: {others.join(", ")}")
  }
}

fn Builder.add_link_notes(edit self, family: Family) {
  for child, links in family.children {
    @records[child].notes += links.flat_map(link => remarks_in(link, @shared))
  }
}

fn Builder.add_notes_of_unknown_parents(edit self, family: Family) {
  said = family_notes(family.entry, none, no_events, @shared).map(note => "Of the parents: {note}")
  for child, _ in family.children { @records[child].notes += said }
}

fn Builder.add_partners(edit self, partners: Partners, family: Entry) {
  if partners is (some(husband), some(wife)) and husband != wife {
    @add_couple(husband, wife, family)
  } else if (partners.0 else partners.1) is some(alone) {
    @records[alone].notes += family_notes(family, none, no_events, @shared)
  }
}

// A file may give one couple several families, and only one of them supplies their marriage.
fn Builder.add_couple(edit self, husband: Id, wife: Id, family: Entry) {
  couple = Couple.of(husband, wife)
  found = if @marriages.has(couple) { no_events } else { Events.of(family) }
  marriage = Marriage { date: found.date(:marriage), place: found.place(:marriage) }
  if marriage != Marriage {} { @marriages[couple] = marriage }
  for (id, spouse) in [(husband, wife), (wife, husband)] {
    if not @records[id].spouses.has(spouse) { @records[id].spouses.push(spouse) }
    @records[id].notes += family_notes(family, @records[spouse].name(), found, @shared)
  }
}

fn Builder.add_parents(edit self, child: Id, family: Family, partners: Partners, marked: Ties) {
  for (role, parent, tie) in marked.to_parents(child, family, partners) {
    name = @records[parent].name()
    match tie {
      :birth => @add_birth_parent(child, role, parent)
      :upbringing | :step => @records[child].notes.push("Brought up by {name}")
      :disproven => @records[child].notes.push("Not the child of {name}, which was disproven")
    }
  }
}

// A record has room for one father, who's male, and one mother, who's female.
fn Builder.add_birth_parent(edit self, child: Id, role: Role, parent: Id) {
  if @records[parent].sex == :unknown { @records[parent].sex = role.sex }
  if @records[parent].sex != role.sex {
    @leave_out(child, role, parent, "is recorded as {@records[parent].sex.name}")
  } else if @records[child].parent(role) is some(earlier) {
    if earlier != parent {
      @leave_out(child, role, parent, "{@records[earlier].name()} is listed first")
    }
  } else if role == :father {
    @records[child].father = parent
  } else {
    @records[child].mother = parent
  }
}

fn Builder.leave_out(edit self, child: Id, role: Role, parent: Id, reason: Str) {
  listing = "{@records[parent].name()} is listed as birth {role.name} of {@records[child].name()}"
  @records[child].notes.push("{listing}, but {reason}.")
  @warnings.push("{listing}, but {reason}. That link is kept only as a note.")
}
