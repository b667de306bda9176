// What it means for the downloaded file to credit each researcher truly. The writer is proved
// against this, so nothing here calls the writer.
import ../rules/archive { Side }
import ../rules/details { Version, says_fact, says_note, source_notes }
import ../rules/joined { person_of, record_on, says_parent, says_spouse }
import ../rules/marriages { says_of_marriage }
import ../rules/merge { Merge }
import ../rules/record { Couple, Fact, Id, Role }
import ../wording { name_and_years }
import ./entries { Entry }

pub spec fn label_of(side: Side) -> Str {
  if side == :first { "@S1@" } else { "@S2@" }
}

// Whether the entry cites this researcher for a line such as "Died: 1863", or for one such as
// "Died (set aside): 1863".
pub spec fn cites(entry: Entry, side: Side, label: Str, text: Str) -> Bool {
  opaque
  [page] = entry.parts else return false
  entry.tag == "SOUR"
    and entry.is_pointer
    and entry.value == label_of(side)
    and page.tag == "PAGE"
    and (page.value == "{label}: {text}"
      or (page.value.starts_with("{label} (") and page.value.ends_with("): {text}")))
}

pub spec fn cites_fact(entry: Entry, work: Merge, side: Side, id: Id, fact: Fact) -> Bool {
  text = says_fact(work, side, id, fact)
  not text.is_empty() and cites(entry, side, fact.label, text)
}

// Whether the entry is this note, under the names of just those who wrote it.
pub spec fn signs_note(entry: Entry, work: Merge, id: Id, text: Text) -> Bool {
  is_signed(
    entry,
    work,
    text,
    says_note(work, :first, id, text),
    says_note(work, :second, id, text),
  )
}

spec fn is_signed(entry: Entry, work: Merge, text: Text, by_first: Bool, by_second: Bool) -> Bool {
  (first, second) = (work.archive().researcher(:first), work.archive().researcher(:second))
  entry.tag == "NOTE" and entry.parts.is_empty() and match (by_first, by_second) {
    (true, true) => entry.value == "{first} and {second}: {text}"
    (true, false) => entry.value == "{first}: {text}"
    (false, true) => entry.value == "{second}: {text}"
    (false, false) => false
  }
}

// The line of a person's entry under which each fact is cited. GEDCOM allows nothing under SEX,
// so that's cited under the person.
pub spec fn tag_of(fact: Fact) -> Str? {
  match fact {
    :given | :surname => "NAME"
    :sex => none
    :born | :birthplace => "BIRT"
    :baptized | :baptism_place => "CHR"
    :died | :deathplace => "DEAT"
    :buried | :burial_place => "BURI"
    :occupation => "OCCU"
    :married | :marriage_place => "MARR"
  }
}

// Whether a line of a person's entry credits nobody with what they didn't record.
pub spec fn is_true_of(part: Entry, work: Merge, id: Id) -> Bool {
  opaque
  if part.tag is "SOUR" | "NOTE" {
    return any side: Side, item: Item { credits(part, work, side, id, item) }
  }

  every entry in part.parts {
    entry.tag is "DATE" | "PLAC"
      or any side: Side, fact: Fact { cites_fact(entry, work, side, id, fact) }
  }
}

// Something that a researcher may have recorded of a person.
pub type Item = fact(Fact) | note(Text) | spouse(Id) | parent(Role, Id)

// A parent in this role, or with no role, a spouse.
pub spec fn relative(role: Role?, person: Id) -> Item {
  if role is some(parent) { :parent(parent, person) } else { :spouse(person) }
}

pub spec fn is_recorded(work: Merge, side: Side, id: Id, item: Item) -> Bool {
  opaque
  match item {
    :fact(fact) => not says_fact(work, side, id, fact).is_empty()
    :note(text) => says_note(work, side, id, text)
    :spouse(person) => says_spouse(work, side, id, person)
    :parent(role, person) => says_parent(work, side, id, role, person)
  }
}

pub spec fn credits(part: Entry, work: Merge, side: Side, id: Id, item: Item) -> Bool {
  opaque
  match item {
    :fact(fact) => if tag_of(fact) is some(tag) {
      part.tag == tag and any entry in part.parts { cites_fact(entry, work, side, id, fact) }
    } else {
      cites_fact(part, work, side, id, fact)
    }
    :note(text) => signs_note(part, work, id, text)
    :spouse(person) => says_spouse(work, side, id, person)
      and cites(part, side, "Spouse", name_and_years(work, person))
    :parent(role, person) => says_parent(work, side, id, role, person)
      and cites(part, side, role.label, name_and_years(work, person))
  }
}

// Whether one of these lines credits the researcher with the item, if they recorded it.
pub spec fn covers(parts: [Entry], work: Merge, side: Side, id: Id, item: Item) -> Bool {
  if is_recorded(work, side, id, item) {
    any part in parts { credits(part, work, side, id, item) }
  }
}

// Lines for each kind of item, put together, cover every item.
pub proof fn cover_together(
  facts: [Entry],
  notes: [Entry],
  spouses: [Entry],
  fathers: [Entry],
  mothers: [Entry],
  rest: [Entry],
  work: Merge,
  id: Id,
) {
  require every side: Side, fact: Fact { covers(facts, work, side, id, :fact(fact)) }
  require every side: Side, text: Text { covers(notes, work, side, id, :note(text)) }
  require every side: Side, person: Id {
    covers(spouses, work, side, id, :spouse(person))
      and covers(fathers, work, side, id, :parent(:father, person))
      and covers(mothers, work, side, id, :parent(:mother, person))
  }

  claim every side: Side, item: Item {
    covers(facts + notes + spouses + fathers + mothers + rest, work, side, id, item)
  }
}

// Whether the entry is this person's, and tells the whole truth about who supplied what.
pub spec fn is_entry_of(entry: Entry, work: Merge, id: Id) -> Bool {
  opaque
  entry.tag == "INDI"
    and entry.label == "@I{id + 1}@"
    and (every part in entry.parts { is_true_of(part, work, id) })
    and every side: Side, item: Item { covers(entry.parts, work, side, id, item) }
}

pub spec fn cites_marriage(
  entry: Entry,
  work: Merge,
  side: Side,
  id: Id,
  spouse: Id,
  fact: Fact,
) -> Bool {
  text = says_of_marriage(work, side, id, spouse, fact)
  not text.is_empty() and cites(entry, side, fact.label, text)
}

// Whether these are a couple's MARR lines: one that tells the whole truth about who supplied what,
// or none if nobody supplied anything.
pub spec fn are_marriage_lines(events: [Entry], work: Merge, id: Id, spouse: Id) -> Bool {
  opaque
  events.size <= 1
    and (every event in events {
      every entry in event.parts {
        entry.tag is "DATE" | "PLAC"
          or any side: Side, fact: Fact { cites_marriage(entry, work, side, id, spouse, fact) }
      }
    })
    and every side: Side, fact: Fact {
      says_of_marriage(work, side, id, spouse, fact).is_empty() or any event in events {
        any entry in event.parts { cites_marriage(entry, work, side, id, spouse, fact) }
      }
    }
}

// Whether the entry is the family of these two, and credits their marriage truly.
pub spec fn is_family_of(entry: Entry, work: Merge, husband: Id, wife: Id) -> Bool {
  opaque
  [him, her, ..] = entry.parts else return false
  entry.tag == "FAM"
    and him.tag == "HUSB"
    and him.is_pointer
    and him.value == "@I{husband + 1}@"
    and her.tag == "WIFE"
    and her.is_pointer
    and her.value == "@I{wife + 1}@"
    and are_marriage_lines(entry.parts.filter(part => part.tag == "MARR"), work, husband, wife)
}

// Whether the entry is the family of the two people whom these records have become.
pub spec fn holds_marriage(entry: Entry, work: Merge, couple: Couple) -> Bool {
  (one, other) = (person_of(work, couple.one), person_of(work, couple.other))
  entry.tag == "FAM"
    and (is_family_of(entry, work, one, other) or is_family_of(entry, work, other, one))
}

pub spec fn invents_no_marriage(family: Entry, work: Merge) -> Bool {
  opaque
  size = work.archive().records.size
  (every part in family.parts { part.tag != "MARR" }) or any husband in 0..size {
    any wife in 0..size { is_family_of(family, work, husband, wife) }
  }
}

// Whether the entry is the source that stands for this researcher, and points only to their notes.
pub spec fn is_source_of(entry: Entry, work: Merge, side: Side) -> Bool {
  opaque
  title = entry.parts.first() else return false
  entry.label == label_of(side)
    and title.tag == "TITL"
    and title.value == "Research of {work.archive().researcher(side)}"
    and every part in entry.parts[1..] { points_to_note(part, source_notes(work), side) }
}

pub spec fn points_to_note(part: Entry, notes: [Version], side: Side) -> Bool {
  opaque
  part.tag == "NOTE" and part.is_pointer and part.parts.is_empty() and any at in 0..notes.size {
    part.value == "@N{at + 1}@" and notes[at].credit.includes(side)
  }
}

// Whether the entries are the notes on sources, each under the names of just those who supplied it.
pub spec fn are_source_notes(written: [Entry], work: Merge) -> Bool {
  opaque
  notes = source_notes(work)
  written.size == notes.size
    and every at in 0..notes.size { is_source_note(written[at], work, at, notes[at].text) }
}

spec fn is_source_note(entry: Entry, work: Merge, at: Int, text: Text) -> Bool {
  opaque
  both = work.archive()
  entry.label == "@N{at + 1}@"
    and is_signed(
      entry,
      work,
      text,
      both.source_notes(:first).has(text),
      both.source_notes(:second).has(text),
    )
}
