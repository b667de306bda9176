// Writes the joined tree as GEDCOM 5.5.1. Each researcher is a source, and every version of a
// detail cites the one who supplied it, so that other programs keep the credit too.
import ../rules/archive { Side }
import ../rules/details { detail, kept_text, notes_of }
import ../rules/joined { Credit, Link }
import ../rules/merge { Merge }
import ../rules/record { Fact, Id, Role }
import ../wording
import ./entries { Entry }

pub fn write_tree(work: Merge) -> Text {
  var people = Map.of(joined.people(work), id => (id, person_entry(work, id)))
  var families = List<Entry>()
  for (husband, wife), children in families_of(work) {
    var family = Entry { label: "@F{families.size + 1}@", tag: "FAM" }
    for (tag, spouse) in [("HUSB", husband), ("WIFE", wife)] {
      id = spouse else continue
      family.parts.push(line(tag, person_label(id)))
      people[id].parts.push(line("FAMS", family.label))
    }

    for id in children {
      family.parts.push(line("CHIL", person_label(id)))
      people[id].parts.push(line("FAMC", family.label))
    }

    families.push(family)
  }

  entries.format(front_matter(work) + people.values() + families + [line("TRLR", "")])
}

fn line(tag: Str, value: Str, parts: [Entry] = []) -> Entry { Entry { tag, value, parts } }

fn person_label(id: Id) -> Text { "@I{id + 1}@" }

fn source_label(side: Side) -> Text { "@S{Int(side) + 1}@" }

fn front_matter(work: Merge) -> List<Entry> {
  head = line("HEAD", "", parts: [
    line("SOUR", "TWO_FAMILY_TREES"),
    line("SUBM", "@U1@"),
    line("GEDC", "", parts: [line("VERS", "5.5.1"), line("FORM", "LINEAGE-LINKED")]),
    line("CHAR", "UTF-8"),
  ])
  submitter = Entry { label: "@U1@", tag: "SUBM", parts: [line("NAME", researchers(work, :both))] }
  [head, submitter] + Side.all.map(side => {
    title = line("TITL", "Research of {work.archive().researcher(side)}")
    Entry { label: source_label(side), tag: "SOUR", parts: [title] }
  })
}

fn sides_of(credit: Credit) -> List<Side> { Side.all.filter(side => credit.includes(side)) }

fn researchers(work: Merge, credit: Credit) -> Text {
  sides_of(credit).map(side => Text(work.archive().researcher(side))).join(" and ")
}

// The children of each couple or single parent. A child is in just one family.
fn families_of(work: Merge) -> Map<(Id?, Id?), List<Id>> {
  var families = Map<(Id?, Id?), List<Id>>()
  for id in joined.people(work) {
    (father, mother) =
      (joined.parent(work, id, :father)?.person, joined.parent(work, id, :mother)?.person)
    if father is not none or mother is not none {
      families.get_or_insert((father, mother), []).push(id)
    }

    for link in joined.spouses(work, id) {
      couple = [id, link.person].sorted_by(
        it => (joined.sex_of(work, it) != :male, joined.sex_of(work, it) == :female, it)
      )
      _ = families.get_or_insert((some(couple[0]), some(couple[1])), [])
    }
  }

  families
}

fn person_entry(work: Merge, id: Id) -> Entry {
  name = "{kept_text(work, id, :given)} /{kept_text(work, id, :surname)}/"
  facts = [
    line("NAME", name.trim(), parts: cite_fact(work, id, :given) + cite_fact(work, id, :surname)),
    line("SEX", joined.sex_of(work, id).name[..1].upper_ascii()),
    event(work, id, "BIRT", [:born, :birthplace]),
    event(work, id, "CHR", [:baptized]),
    event(work, id, "DEAT", [:died, :deathplace]),
    line("OCCU", kept_text(work, id, :occupation), parts: cite_fact(work, id, :occupation)),
  ]
  known = facts.filter(it => not (it.value.is_empty() and it.parts.is_empty()))
  notes =
    notes_of(work, id).map(note => line("NOTE", "{researchers(work, note.credit)}: {note.text}"))
  Entry { label: person_label(id), tag: "INDI", parts: known + notes + cite_relatives(work, id) }
}

fn event(work: Merge, id: Id, tag: Str, facts: [Fact]) -> Entry {
  kept = facts.filter_map(fact => {
    found = try detail(work, id, fact)
    line(if fact.kind == :date { "DATE" } else { "PLAC" }, found.kept.text)
  })

  line(tag, "", parts: kept + facts.flat_map(fact => cite_fact(work, id, fact)))
}

fn cite(credit: Credit, what: Str) -> List<Entry> {
  sides_of(credit).map(side => line("SOUR", source_label(side), parts: [line("PAGE", what)]))
}

fn cite_fact(work: Merge, id: Id, fact: Fact) -> List<Entry> {
  found = detail(work, id, fact) else return []
  kept = cite(found.kept.credit, "{fact.label}: {found.kept.text}")
  other = found.other else return kept
  kept + cite(
    other.credit,
    "{fact.label} ({wording.other_version(found.standing).lower_ascii()}): {other.text}",
  )
}

fn cite_relatives(work: Merge, id: Id) -> List<Entry> {
  var cited = joined.spouses(work, id).flat_map(link => cite_link(work, "Spouse", link))
  for role in Role.all {
    kept = joined.parent(work, id, role)
    if kept is some(link) { cited += cite_link(work, role.label, link) }
    standing = if kept is none { "in question" } else { "set aside" }
    for rival in joined.rival_parents(work, id, role) {
      cited += cite_link(work, "{role.label} ({standing})", rival)
    }
  }

  cited
}

fn cite_link(work: Merge, label: Str, link: Link) -> List<Entry> {
  cite(link.credit, "{label}: {wording.name_and_years(work, link.person)}")
}
