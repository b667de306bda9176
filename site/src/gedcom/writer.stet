// Writes the joined tree as GEDCOM 5.5.1. Each researcher is a source, and every version of a
// detail cites the one who supplied it, so that other programs keep the credit too.
import ../rules/archive { Side }
import ../rules/details {
  Detail, Version, detail, is_well_formed, supplied_by, kept_text, notes_of, says_fact,
  source_notes,
}
import ../rules/joined { Credit, Link, person_of, says_spouse }
import ../rules/marriages { marriage_details }
import ../rules/merge { Merge }
import ../rules/record { Fact, Id, Role }
import ../wording { name_and_years }
import ./credit {
  Item, cites, cites_fact, cover_together, covers, credits, is_entry_of, is_recorded, relative,
  are_source_notes, is_source_of, is_true_of, points_to_note, are_marriage_lines, holds_marriage,
  invents_no_marriage, is_family_of,
}
import ./entries { Entry }

// A family that someone belongs to, as a child or as a parent or spouse.
data Membership { family: Text, is_child: Bool }

pub fn write_tree(work: Merge) -> Text { entries.format(file_entries(work)) }

fn file_entries(work: Merge) -> List<Entry> {
  claim every id in 0..work.matching.matches.size {
    any entry in result { is_entry_of(entry, work, person_of(work, id)) }
  }

  claim every entry in result {
    if entry.tag == "INDI" {
      any id in joined.people(work) { is_entry_of(entry, work, id) }
    }
  }

  claim every side: Side {
    any entry in result { entry.tag == "SOUR" and is_source_of(entry, work, side) }
  }

  claim every entry in result {
    if entry.tag == "SOUR" {
      any side: Side { is_source_of(entry, work, side) }
    }
  }

  // Each marriage is in its own couple's family, and in no other.
  claim every couple, _ in work.archive().marriages {
    any entry in result { holds_marriage(entry, work, couple) }
  }

  claim every entry in result { entry.tag != "FAM" or invents_no_marriage(entry, work) }

  // The file's own notes are just those on sources, once each.
  claim are_source_notes(result.filter(entry => entry.tag == "NOTE"), work)

  (families, memberships) = family_entries(work)
  with_source_notes(front_matter(work) + person_entries(work, memberships) + families, work)
}

fn person_entries(work: Merge, memberships: Map<Id, List<Membership>>) -> List<Entry> {
  claim every id in 0..work.matching.matches.size {
    any entry in result { is_entry_of(entry, work, person_of(work, id)) }
  }

  claim every entry in result {
    entry.tag == "INDI" and any id in joined.people(work) { is_entry_of(entry, work, id) }
  }

  joined.people(work).map(id => person_entry(work, id, memberships.get(id) else []))
}

// Adds what ends the file.
fn with_source_notes(records: [Entry], work: Merge) -> List<Entry> {
  proved require every entry in records { entry.tag != "NOTE" }
  claim every entry in records { result.has(entry) }
  claim every entry in result { entry.tag is "NOTE" | "TRLR" or records.has(entry) }
  claim are_source_notes(result.filter(entry => entry.tag == "NOTE"), work)

  records + source_note_entries(work) + [line("TRLR", "")]
}

fn family_entries(work: Merge) -> (List<Entry>, Map<Id, List<Membership>>) {
  claim every family in result.0 { family.tag == "FAM" and invents_no_marriage(family, work) }
  claim every couple, _ in work.archive().marriages {
    any family in result.0 { holds_marriage(family, work, couple) }
  }

  all = families_of(work)
  families = List.filled_by(
    all.size,
    at => family_entry(
      work,
      family_label(at),
      all.key_at(at).0,
      all.key_at(at).1,
      all.value_at(at),
    ),
  )
  prove every him: Id, her: Id {
    if all.position((some(him), some(her))) is some(at) {
      is_family_of(families[at], work, him, her)
    }
  }

  prove every him: Id, her: Id {
    if all.has((some(him), some(her))) {
      any family in families { is_family_of(family, work, him, her) }
    }
  }

  (families, memberships_in(all))
}

fn memberships_in(families: Map<(Id?, Id?), List<Id>>) -> Map<Id, List<Membership>> {
  var memberships = Map<Id, List<Membership>>()
  for at, (husband, wife) in families.keys() {
    partners = [husband, wife].filter_map(it => it).map(id => (id, false))
    for (id, is_child) in partners + families.value_at(at).map(id => (id, true)) {
      memberships.get_or_insert(id, []).push(Membership { family: family_label(at), is_child })
    }
  }

  memberships
}

fn family_entry(work: Merge, label: Str, husband: Id?, wife: Id?, children: [Id]) -> Entry {
  claim result.tag == "FAM" and invents_no_marriage(result, work)
  claim if (husband, wife) is (some(him), some(her)) { is_family_of(result, work, him, her) }

  members = partner_line("HUSB", husband)
    + partner_line("WIFE", wife)
    + children.map(id => pointer("CHIL", person_label(id)))
  (some(him), some(her)) = (husband, wife) else return Entry { label, tag: "FAM", parts: members }

  // GEDCOM names a child's two parents as husband and wife, whether or not they were.
  notes: List<Entry> = if joined.spouses(work, him).any(link => link.person == her) {
    []
  } else {
    [line("NOTE", "Neither researcher records these two as a couple.")]
  }

  parts = members + marriage_lines(work, him, her) + notes
  prove parts.filter(part => part.tag == "MARR") == marriage_lines(work, him, her)
  family = Entry { label, tag: "FAM", parts }
  prove is_family_of(family, work, him, her)
  family
}

fn partner_line(tag: Str, partner: Id?) -> List<Entry> {
  [pointer(tag, person_label(partner else return []))]
}

fn marriage_lines(work: Merge, husband: Id, wife: Id) -> List<Entry> {
  claim every entry in result { entry.tag == "MARR" }
  claim are_marriage_lines(result, work, husband, wife)
  claim result.is_empty() or (work.archive().has(husband) and work.archive().has(wife))

  found = marriage_details(work, husband, wife)
  if found.is_empty() { [] } else { [event_of("MARR", found)] }
}

fn line(tag: Str, value: Str, parts: [Entry] = []) -> Entry { Entry { tag, value, parts } }

fn pointer(tag: Str, label: Str, parts: [Entry] = []) -> Entry {
  Entry { tag, value: label, is_pointer: true, parts }
}

fn person_label(id: Id) -> Text { "@I{id + 1}@" }

fn family_label(at: Int) -> Text { "@F{at + 1}@" }

fn source_label(side: Side) -> Text { "@S{Int(side) + 1}@" }

fn note_label(at: Int) -> Text { "@N{at + 1}@" }

fn front_matter(work: Merge) -> List<Entry> {
  claim result.map(entry => entry.tag) == ["HEAD", "SUBM", "SOUR", "SOUR"]
  claim is_source_of(result[2], work, :first) and is_source_of(result[3], work, :second)
  claim every entry in result {
    entry.tag is "HEAD" | "SUBM"
      or (entry.tag == "SOUR" and any side: Side { is_source_of(entry, work, side) })
  }

  head = line("HEAD", "", parts: [
    line("SOUR", "TWO_FAMILY_TREES"),
    pointer("SUBM", "@U1@"),
    line("GEDC", "", parts: [line("VERS", "5.5.1"), line("FORM", "LINEAGE-LINKED")]),
    line("CHAR", "UTF-8"),
  ])
  submitter = Entry { label: "@U1@", tag: "SUBM", parts: [line("NAME", researchers(work, :both))] }
  [head, submitter, source_entry(work, :first), source_entry(work, :second)]
}

fn source_entry(work: Merge, side: Side) -> Entry {
  claim result.tag == "SOUR" and is_source_of(result, work, side)

  title = line("TITL", "Research of {work.archive().researcher(side)}")
  Entry {
    label: source_label(side),
    tag: "SOUR",
    parts: [title] + note_pointers(source_notes(work), side),
  }
}

// Other programs drop a note that nothing points to.
fn note_pointers(notes: [Version], side: Side) -> List<Entry> {
  claim every part in result { points_to_note(part, notes, side) }

  var pointers = List<Entry>()
  for at, note in notes {
    if note.credit.includes(side) { pointers.push(pointer("NOTE", note_label(at))) }
  }

  pointers
}

fn source_note_entries(work: Merge) -> List<Entry> {
  claim are_source_notes(result, work)
  claim every entry in result { entry.tag == "NOTE" }

  notes = source_notes(work)
  List.filled_by(notes.size, at => Entry { ..signed_note(work, notes[at]), label: note_label(at) })
}

fn signed_note(work: Merge, note: Version) -> Entry {
  line("NOTE", "{researchers(work, note.credit)}: {note.text}")
}

fn sides_of(credit: Credit) -> List<Side> { Side.all.filter(side => credit.includes(side)) }

fn researchers(work: Merge, credit: Credit) -> Text {
  (first, second) = (work.archive().researcher(:first), work.archive().researcher(:second))
  match credit {
    :first => first
    :second => second
    :both => "{first} and {second}"
  }
}

// The children of each couple or single parent. A child is in just one family.
fn families_of(work: Merge) -> Map<(Id?, Id?), List<Id>> {
  claim every couple, _ in work.archive().marriages {
    has_couple(result, person_of(work, couple.one), person_of(work, couple.other))
  }

  var families = Map<(Id?, Id?), List<Id>>()
  everyone = joined.people(work)
  for at, id in everyone {
    invariant every done in everyone[..at] {
      every side: Side, spouse: Id {
        if says_spouse(work, side, done, spouse) { has_couple(families, done, spouse) }
      }
    }

    (father, mother) =
      (joined.parent(work, id, :father)?.person, joined.parent(work, id, :mother)?.person)
    if father is not none or mother is not none {
      families.get_or_insert((father, mother), []).push(id)
    }

    add_couples(edit families, work, id, joined.spouses(work, id))
  }

  prove every couple, _ in work.archive().marriages {
    has_couple(families, person_of(work, couple.one), person_of(work, couple.other))
  } by {
    marriages.no_marriage_is_lost(work, couple, :married)
    prove everyone.has(person_of(work, couple.one))
  }

  families
}

spec fn has_couple(families: Map<(Id?, Id?), List<Id>>, a: Id, b: Id) -> Bool {
  families.has((some(a), some(b))) or families.has((some(b), some(a)))
}

fn add_couples(edit families: Map<(Id?, Id?), List<Id>>, work: Merge, id: Id, spouses: [Link]) {
  claim every link in spouses { has_couple(families, id, link.person) }
  claim every partners, _ in old families { families.has(partners) }

  for link in spouses {
    couple = [id, link.person].sorted_by(
      it => (joined.sex_of(work, it) != :male, joined.sex_of(work, it) == :female, it)
    )
    _ = families.get_or_insert((some(couple[0]), some(couple[1])), [])
  }
}

fn person_entry(work: Merge, id: Id, memberships: [Membership]) -> Entry {
  proved require work.archive().has(id)
  claim is_entry_of(result, work, id)

  families = memberships.map(it => pointer(if it.is_child { "FAMC" } else { "FAMS" }, it.family))
  prove every part in families { is_true_of(part, work, id) }
  (facts, notes, spouses) = (fact_lines(work, id), signed_notes(work, id), cite_spouses(work, id))
  (fathers, mothers) = (cite_parents(work, id, :father), cite_parents(work, id, :mother))
  proof cover_together(facts, notes, spouses, fathers, mothers, families, work, id)
  parts = facts + notes + spouses + fathers + mothers + families
  prove every part in parts { is_true_of(part, work, id) }
  Entry { label: person_label(id), tag: "INDI", parts }
}

fn fact_lines(work: Merge, id: Id) -> List<Entry> {
  claim every part in result { is_true_of(part, work, id) }
  claim every side: Side, fact: Fact { covers(result, work, side, id, :fact(fact)) }

  name_and_events(work, id) + sex_lines(work, id)
}

fn sex_lines(work: Merge, id: Id) -> List<Entry> {
  claim every part in result { is_true_of(part, work, id) }
  claim every side: Side { covers(result, work, side, id, :fact(:sex)) }

  cited = cite_fact(work, id, :sex)
  prove every part in cited {
    part.tag == "SOUR" and any side: Side { credits(part, work, side, id, :fact(:sex)) }
  }

  [line("SEX", joined.sex_of(work, id).name[..1].upper_ascii())] + cited
}

fn name_and_events(work: Merge, id: Id) -> List<Entry> {
  claim every part in result { is_true_of(part, work, id) }
  claim every side: Side, fact: Fact { fact == :sex or covers(result, work, side, id, :fact(fact)) }

  name = "{kept_text(work, id, :given)} /{kept_text(work, id, :surname)}/"
  facts = [
    line("NAME", name.trim(), parts: cite_fact(work, id, :given) + cite_fact(work, id, :surname)),
    event(work, id, "BIRT", [:born, :birthplace]),
    event(work, id, "CHR", [:baptized, :baptism_place]),
    event(work, id, "DEAT", [:died, :deathplace]),
    event(work, id, "BURI", [:buried, :burial_place]),
    line("OCCU", kept_text(work, id, :occupation), parts: cite_fact(work, id, :occupation)),
  ]

  // Each fact is cited under its own line, which the filter therefore keeps.
  prove every side: Side, fact: Fact {
    fact == :sex or says_fact(work, side, id, fact).is_empty() or any part in facts {
      not part.parts.is_empty() and credits(part, work, side, id, :fact(fact))
    }
  } by {
    cases fact
  }

  facts.filter(it => not (it.value.is_empty() and it.parts.is_empty()))
}

fn event(work: Merge, id: Id, tag: Str, facts: [Fact]) -> Entry {
  claim result.tag == tag
  claim every entry in result.parts {
    entry.tag is "DATE" | "PLAC"
      or any side: Side, fact: Fact { cites_fact(entry, work, side, id, fact) }
  }

  claim every fact in facts {
    every side: Side {
      says_fact(work, side, id, fact).is_empty()
        or any entry in result.parts { cites_fact(entry, work, side, id, fact) }
    }
  }

  event_of(tag, facts.filter_map(fact => detail(work, id, fact)))
}

fn event_of(tag: Str, found: [Detail]) -> Entry {
  proved require every it in found { is_well_formed(it) }
  claim result.tag == tag
  claim every entry in result.parts {
    entry.tag is "DATE" | "PLAC" or any it in found {
      any side: Side { cites_version(entry, side, it) }
    }
  }

  claim every it in found {
    every side: Side {
      supplied_by(it, side).is_empty()
        or any entry in result.parts { cites_version(entry, side, it) }
    }
  }

  kept = found.map(it => line(if it.fact.kind == :date { "DATE" } else { "PLAC" }, it.kept.text))
  line(tag, "", parts: kept + found.flat_map(it => cite_detail(it)))
}

// `aside` says why a version isn't the one that's kept.
fn cite(credit: Credit, label: Str, text: Str, aside: Str? = none) -> List<Entry> {
  claim every entry in result {
    any side: Side { credit.includes(side) and cites(entry, side, label, text) }
  }

  claim every side: Side {
    if credit.includes(side) {
      any entry in result { cites(entry, side, label, text) }
    }
  }

  page = if aside is some(why) { "{label} ({why}): {text}" } else { "{label}: {text}" }
  sides_of(credit).map(side => pointer("SOUR", source_label(side), parts: [line("PAGE", page)]))
}

fn cite_fact(work: Merge, id: Id, fact: Fact) -> List<Entry> {
  claim every entry in result {
    any side: Side { cites_fact(entry, work, side, id, fact) }
  }

  claim every side: Side {
    says_fact(work, side, id, fact).is_empty()
      or any entry in result { cites_fact(entry, work, side, id, fact) }
  }

  cite_detail(detail(work, id, fact) else return [])
}

spec fn cites_version(entry: Entry, side: Side, found: Detail) -> Bool {
  text = supplied_by(found, side)
  not text.is_empty() and cites(entry, side, found.fact.label, text)
}

fn cite_detail(found: Detail) -> List<Entry> {
  proved require is_well_formed(found)
  claim every entry in result {
    any side: Side { cites_version(entry, side, found) }
  }

  claim every side: Side {
    supplied_by(found, side).is_empty() or any entry in result { cites_version(entry, side, found) }
  }

  kept = cite(found.kept.credit, found.fact.label, found.kept.text)
  other = found.other else return kept
  kept + cite(
    other.credit,
    found.fact.label,
    other.text,
    aside: wording.other_version(found.standing).lower_ascii(),
  )
}

fn signed_notes(work: Merge, id: Id) -> List<Entry> {
  claim every part in result { is_true_of(part, work, id) }
  claim every side: Side, text: Text { covers(result, work, side, id, :note(text)) }

  signed = notes_of(work, id).map(note => signed_note(work, note))
  prove every part in signed {
    part.tag == "NOTE"
      and any note in notes_of(work, id) { credits(part, work, :first, id, :note(note.text)) }
  }

  signed
}

fn cite_spouses(work: Merge, id: Id) -> List<Entry> {
  claim every part in result { is_true_of(part, work, id) }
  claim every side: Side, person: Id { covers(result, work, side, id, :spouse(person)) }

  cite_links(work, id, none, joined.spouses(work, id))
}

fn cite_parents(work: Merge, id: Id, role: Role) -> List<Entry> {
  claim every part in result { is_true_of(part, work, id) }
  claim every side: Side, person: Id { covers(result, work, side, id, :parent(role, person)) }

  unchosen = joined.unchosen_parents(work, id, role)
  kept = joined.parent(work, id, role)
    else return cite_links(work, id, role, unchosen, aside: "in question")
  cite_link(work, id, role, kept) + cite_links(work, id, role, unchosen, aside: "set aside")
}

fn cite_links(work: Merge, id: Id, role: Role?, links: [Link], aside: Str? = none) -> List<Entry> {
  proved require every link in links { has_true_credit(link, work, id, role) }
  claim every part in result { is_true_of(part, work, id) }
  claim every link in links {
    every side: Side { covers(result, work, side, id, relative(role, link.person)) }
  }

  links.flat_map(link => cite_link(work, id, role, link, aside: aside))
}

// With no role, the link is to a spouse.
fn cite_link(work: Merge, id: Id, role: Role?, link: Link, aside: Str? = none) -> List<Entry> {
  proved require has_true_credit(link, work, id, role)
  claim every part in result { is_true_of(part, work, id) }
  claim every side: Side { covers(result, work, side, id, relative(role, link.person)) }

  cited =
    cite(link.credit, role?.label else "Spouse", name_and_years(work, link.person), aside: aside)
  prove every part in cited {
    part.tag == "SOUR"
      and any side: Side { credits(part, work, side, id, relative(role, link.person)) }
  }

  cited
}

spec fn has_true_credit(link: Link, work: Merge, id: Id, role: Role?) -> Bool {
  every side: Side {
    link.credit.includes(side) == is_recorded(work, side, id, relative(role, link.person))
  }
}
