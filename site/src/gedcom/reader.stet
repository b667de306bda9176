// Reads a GEDCOM file, which is what family history programs export.
import ../rules/archive { Tree }
import ../rules/descent
import ../rules/record { Couple, Id, Marriage, Record, Role }
import ./entries { Entry }
import ./events { Events, no_events }
import ./labels
import ./notes { family_notes, remarks_in }
import ./people
import ./sources
import ./ties { Mark, marks_on, tie_to }

pub type Problem = nobody | own_ancestor(name: Text)

// Each warning is about a link that had to be left out.
pub data Reading { tree: Tree, warnings: List<Text> }

// `researcher` is used if the file doesn't say who made it.
pub fn read_tree(text: Str, researcher: Str) -> Reading fails Problem {
  file = entries.parse(text)
  var builder = Builder(file, text)
  if builder.records.is_empty() { fail Problem.nobody }
  families = file.parts.filter(it => it.tag == "FAM")
  for family in families { builder.note_step_parents(family) }
  for family in families { builder.add_family(family) }

  unmatched: List<Id?> = List.filled(builder.records.size, none)
  _ = descent.rank_by_descent(builder.records, unmatched) catch found {
    fail Problem.own_ancestor(builder.records[found.line[0]].name())
  }

  submitter = submitter_of(file)
  tree = Tree {
    researcher: if submitter.is_empty() { researcher } else { submitter },
    records: builder.records,
    marriages: builder.marriages,
    source_notes: sources.source_notes(file, builder.shared),
  }

  Reading { tree, warnings: builder.warnings }
}

// A file that has taken in other people's trees lists them too, and its header says whose it is.
fn submitter_of(file: Entry) -> Text {
  label = file.part("HEAD")?.value_of("SUBM") else ""
  if file.parts.first_where(it => it.tag == "SUBM" and it.label == label) is some(own) {
    return own.value_of("NAME")
  }

  file.part("SUBM")?.value_of("NAME") else ""
}

type Builder {
  shared: labels.Shared,
  records: List<Record> = [],
  marriages: Map<Couple, Marriage> = Map(),
  ids: Map<Text, Id> = Map(),
  // Those whose own records name each family, by its label, as a child or as a partner in it.
  children: Map<Text, List<Id>> = Map(),
  partners: Map<Text, List<Id>> = Map(),
  // What a child's own record says of the parents in a family, by the child and its label.
  own_marks: Map<(Id, Text), List<Mark>> = Map(),
  // A child, and the man, woman or couple whom a mark in any family calls their step-parents.
  step_parents: Set<(Id, Parents)> = Set(),
  warnings: List<Text> = [],
}

// A husband and a wife, either of whom may be missing.
type Parents = (Id?, Id?)

// Those of the two whom a mark is about.
fn concerned(parents: Parents, about: Role?) -> Parents {
  match about else return parents {
    :father => (parents.0, none)
    :mother => (none, parents.1)
  }
}

fn Builder.new(file: Entry, text: Str) -> Builder {
  var builder = Builder { shared: labels.shared_texts(file, text) }
  for entry in file.parts {
    if entry.tag != "INDI" { continue }
    id = builder.records.size
    if not entry.label.is_empty() { builder.ids[entry.label] = id }
    builder.records.push(people.read_person(entry, builder.shared))
    for part in entry.parts { builder.note_family(id, part) }
  }

  builder
}

// Remembers what one line of a person's record says about a family.
fn Builder.note_family(edit self, id: Id, part: Entry) {
  label = Text(part.value.trim())
  match part.tag {
    "FAMS" if not label.is_empty() => @partners.get_or_insert(label, []).push(id)
    "FAMC" if not label.is_empty() => {
      @children.get_or_insert(label, []).push(id)
      if part.value_of("STAT").lower_ascii() == "challenged" {
        @records[id].notes.push("Parentage challenged")
      }

      @own_marks.get_or_insert((id, label), []) += marks_on(part)
    }
    "ADOP" => {
      link = part.part("FAMC") else return
      @own_marks.get_or_insert((id, Text(link.value.trim())), []).push(ties.mark_of_adoption(link))
    }
    else => {}
  }
}

// The marks at both ends of a child's link to a family. `links` are the family's lines about them.
fn Builder.marks_of(self, child: Id, family: Entry, links: [Entry]) -> List<Mark> {
  (@own_marks.get((child, family.label)) else []) + links.flat_map(marks_on)
}

// A file may have a step-parent and the child in a second family, which doesn't repeat the mark.
fn Builder.note_step_parents(edit self, family: Entry) {
  for child, links in @children_in(family) {
    for mark in @marks_of(child, family, links) {
      if mark.tie == :step {
        @step_parents.add((child, concerned(@couple_in(family), mark.parent)))
      }
    }
  }
}

fn Builder.step_marks(self, child: Id, parents: Parents) -> List<Mark> {
  [none, some(Role.father), some(Role.mother)]
    .filter(about => @step_parents.has((child, concerned(parents, about))))
    .map(parent => Mark { parent, tie: :step })
}

fn Builder.add_family(edit self, family: Entry) {
  (husband, wife) = @couple_in(family)
  @add_partners(husband, wife, family)
  if husband is none and wife is none { @note_siblings(family) }

  for child, links in @children_in(family) {
    @records[child].notes += links.flat_map(link => remarks_in(link, @shared))
    if husband is none and wife is none {
      @records[child].notes += family_notes(family, none, no_events, @shared)
        .map(note => "Of the parents: {note}")
    }

    marks = @marks_of(child, family, links) + @step_marks(child, (husband, wife))
    for (role, named) in [(Role.father, husband), (Role.mother, wife)] {
      parent = named else continue
      name = @records[parent].name()
      match tie_to(role, marks) {
        :birth => @add_parent(child, role, parent)
        :upbringing | :step => @records[child].notes.push("Brought up by {name}")
        :disproven => @records[child].notes.push("Not the child of {name}, which was disproven")
      }
    }
  }
}

// With no parent to link them, nothing else would say that the children belong together.
fn Builder.note_siblings(edit self, family: Entry) {
  var names = Map<Id, Text>()
  for child, links in @children_in(family) {
    if not ties.is_disproven(@marks_of(child, family, links)) {
      names[child] = @records[child].name()
    }
  }

  if names.size < 2 { return }
  for at, child in names.keys() {
    var others = names.values()
    _ = others.remove(at)
    @records[child].notes.push("Brothers and sisters: {others.join(", ")}")
  }
}

// A partner whom the family leaves out may still name it in their own record.
fn Builder.couple_in(self, family: Entry) -> Parents {
  (husband, wife) = (@ids.get(family.value_of("HUSB")), @ids.get(family.value_of("WIFE")))
  claimants = @partners.get(family.label) else return (husband, wife)
  others = claimants.filter(id => id != husband and id != wife)
  (
    husband else others.first_where(id => @records[id].sex == :male),
    wife else others.first_where(id => @records[id].sex == :female),
  )
}

// Each child, with the family's lines about them, of which there are none if it leaves them out.
fn Builder.children_in(self, family: Entry) -> Map<Id, List<Entry>> {
  var found = Map<Id, List<Entry>>()
  for link in family.parts.filter(part => part.tag == "CHIL") {
    found.get_or_insert(@ids.get(link.value.trim()) else continue, []).push(link)
  }

  for id in @children.get(family.label) else [] { _ = found.get_or_insert(id, []) }
  found
}

fn Builder.add_partners(edit self, husband: Id?, wife: Id?, family: Entry) {
  if (husband, wife) is (some(him), some(her)) and him != her {
    @add_couple(him, her, family)
  } else if (husband else wife) is some(alone) {
    @records[alone].notes += family_notes(family, none, no_events, @shared)
  }
}

// A file may give one couple several families, and only one of them supplies their marriage.
fn Builder.add_couple(edit self, husband: Id, wife: Id, family: Entry) {
  couple = Couple.of(husband, wife)
  found = if @marriages.has(couple) { no_events } else { Events.of(family) }
  marriage = Marriage { date: found.date(:marriage), place: found.place(:marriage) }
  if marriage != Marriage {} { @marriages[couple] = marriage }
  for (id, spouse) in [(husband, wife), (wife, husband)] {
    if not @records[id].spouses.has(spouse) { @records[id].spouses.push(spouse) }
    @records[id].notes += family_notes(family, @records[spouse].name(), found, @shared)
  }
}

fn Builder.add_parent(edit self, child: Id, role: Role, parent: Id) {
  if @records[parent].sex == :unknown { @records[parent].sex = role.sex }
  if @records[parent].sex != role.sex {
    @leave_out(child, role, parent, "is recorded as {@records[parent].sex.name}")
  } else if @records[child].parent(role) is some(earlier) {
    if earlier != parent {
      @leave_out(child, role, parent, "{@records[earlier].name()} is listed first")
    }
  } else if role == :father {
    @records[child].father = parent
  } else {
    @records[child].mother = parent
  }
}

fn Builder.leave_out(edit self, child: Id, role: Role, parent: Id, reason: Str) {
  listing = "{@records[parent].name()} is listed as birth {role.name} of {@records[child].name()}"
  @records[child].notes.push("{listing}, but {reason}.")
  @warnings.push("{listing}, but {reason}. That link is kept only as a note.")
}
