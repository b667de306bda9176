// Finds who's in each family. A link counts even if it's written at only one end.
import ../rules/record { Id, Record }
import ./entries { Entry }

// A husband and a wife, either of whom may be missing.
pub type Partners = (Id?, Id?)

pub type Family {
  pub readonly number: Int,  // Unlike a label, this is never missing or repeated.
  pub readonly entry: read Entry,
  // Each child, with the family's lines about them, of which there are none if it leaves them out.
  pub readonly children: Map<Id, List<Entry>>,
  named: Partners,
  claimants: List<Id>,  // Those whose own records say that they're a partner in it.
}

// `people` are the file's records of people, each at its Id.
pub fn families_in(file: Entry, people: [read Entry]) -> List<Family> {
  var ids = Map<Text, Id>()
  for id, person in people {
    if not person.label.is_empty() { ids[person.label] = id }
  }

  (as_child, as_partner) = (linked_by("FAMC", people), linked_by("FAMS", people))
  var families = List<Family>()
  for entry in file.parts {
    if entry.tag != "FAM" { continue }
    families.push(Family {
      number: families.size,
      entry,
      children: children_in(entry, ids, as_child.get(entry.label) else []),
      named: (ids.get(entry.value_of("HUSB")), ids.get(entry.value_of("WIFE"))),
      claimants: as_partner.get(entry.label) else [],
    })
  }

  families
}

// Those whose own records point to each family from a line with this tag, by the family's label.
fn linked_by(tag: Str, people: [read Entry]) -> Map<Text, List<Id>> {
  var found = Map<Text, List<Id>>()
  for id, person in people {
    for line in person.parts {
      if line.tag == tag and not line.value.is_blank() {
        found.get_or_insert(line.value.trim(), []).push(id)
      }
    }
  }

  found
}

fn children_in(family: Entry, ids: Map<Text, Id>, claimants: [Id]) -> Map<Id, List<Entry>> {
  var found = Map<Id, List<Entry>>()
  for link in family.parts {
    if link.tag != "CHIL" { continue }
    found.get_or_insert(ids.get(link.value.trim()) else continue, []).push(link)
  }

  for id in claimants { _ = found.get_or_insert(id, []) }
  found
}

// A partner whom the family leaves out is placed by their sex. Reading an earlier family can supply
// that, so the answer depends on the records as they stand.
pub fn Family.partners(self, records: [Record]) -> Partners {
  (husband, wife) = @named
  others = @claimants.filter(id => id != husband and id != wife)
  (
    husband else others.first_where(id => records[id].sex == :male),
    wife else others.first_where(id => records[id].sex == :female),
  )
}
