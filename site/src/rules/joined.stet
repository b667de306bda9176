// The people of the joined tree, and the links between them. A person goes by the id of their
// record in the first tree, or else by the one in the second.
import ./archive { Pair, Side }
import ./merge { Merge }
import ./record { Id, Role, Sex }

// Whose research supplied something.
pub type Credit = first | second | both

pub fn Credit.of(side: Side) -> Credit {
  if side == :first { :first } else { :second }
}

pub fn Credit.includes(self, side: Side) -> Bool { self == :both or self == Credit.of(side) }

pub fn person_of(work: Merge, id: Id) -> Id { min(id, work.matching.matches[id] else id) }

pub fn people(work: Merge) -> List<Id> {
  claim every id in 0..work.matching.matches.size { result.has(person_of(work, id)) }

  var found = List<Id>()
  for id in 0..work.matching.matches.size {
    if person_of(work, id) == id { found.push(id) }
  }

  found
}

// Both of a person's records, if they have two.
pub fn pair_of(work: Merge, id: Id) -> Pair? { Pair.of(id, try work.matching.matches[id]) }

pub fn records_of(work: Merge, id: Id) -> List<Id> {
  pair = pair_of(work, id) else return [id]
  [pair.first, pair.second]
}

pub fn credit_for(work: Merge, id: Id) -> Credit {
  if work.is_joined(id) { :both } else { Credit.of(work.archive().side_of(id)) }
}

pub fn sex_of(work: Merge, id: Id) -> Sex {
  own = work.record(id).sex
  if own == :unknown { work.record(work.matching.matches[id] else id).sex } else { own }
}

// A relative, and whose research says so.
pub data Link { person: Id, credit: Credit }

fn named_parent(work: Merge, id: Id, role: Role) -> Link? {
  named = try work.record(id).parent(role)
  Link { person: person_of(work, named), credit: Credit.of(work.archive().side_of(id)) }
}

// A person's one birth father or mother. If their records name two different people, the page
// doesn't guess, and they have neither until the members choose.
pub fn parent(work: Merge, id: Id, role: Role) -> Link? {
  pair = pair_of(work, id) else return named_parent(work, id, role)
  first = named_parent(work, pair.first, role) else return named_parent(work, pair.second, role)
  second = named_parent(work, pair.second, role) else return first
  if first.person == second.person { return Link { person: first.person, credit: :both } }
  side = try work.choice(pair, :parent(role))
  if side == :first { first } else { second }
}

// Those whom a record names as this parent, but who aren't the parent in the joined tree.
pub fn rival_parents(work: Merge, id: Id, role: Role) -> List<Link> {
  kept = parent(work, id, role)?.person
  named = records_of(work, id).filter_map(record => named_parent(work, record, role))
  named.filter(link => link.person != kept)
}

pub fn children(work: Merge, id: Id) -> List<Link> {
  people(work).flat_map(child => {
    links = Role.all.filter_map(role => parent(work, child, role))
    links
      .filter(link => link.person == person_of(work, id))
      .map(link => Link { ..link, person: child })
  })
}

pub fn spouses(work: Merge, id: Id) -> List<Link> {
  var credits = Map<Id, Credit>()
  for record in records_of(work, id) {
    own = Credit.of(work.archive().side_of(record))
    for spouse in work.record(record).spouses {
      edit credit = credits.get_or_insert(person_of(work, spouse), own)
      if credit != own { credit = :both }
    }
  }

  credits.map((person, credit) => Link { person, credit })
}

// Whichever of a person's records is asked, and about either parent, only one woman is found.
pub proof fn nobody_has_two_mothers(work: Merge, a: Id, b: Id, role_a: Role, role_b: Role) {
  require work.matching.is_one_person(a, b)
  claim if parent(work, a, role_a) is some(one) and parent(work, b, role_b) is some(other) {
    if sex_of(work, one.person) == :female and sex_of(work, other.person) == :female {
      one.person == other.person
    }
  }
}

// A parent is credited to just those researchers whose record of the child names that parent.
pub proof fn parents_are_credited_truly(work: Merge, id: Id, role: Role) {
  require work.archive().has(id)
  claim work.is_joined(id) or parent(work, id, role)?.credit != :both
  claim if parent(work, id, role) is some(link) {
    link.credit.includes(work.archive().side_of(id))
      == (work.record(id).parent(role) is some(named)
        and work.matching.is_one_person(named, link.person))
  }
}

// Someone who isn't joined, or no longer is, has just the parents that their own record names.
pub proof fn an_unjoined_record_keeps_its_parents(work: Merge, id: Id, role: Role) {
  require work.archive().has(id) and not work.is_joined(id)
  claim parent(work, id, role)?.person
    == work.record(id).parent(role).map(named => person_of(work, named))
}

// The joined tree has no link but those that nobody_is_their_own_ancestor covers.
pub proof fn no_parent_is_invented(work: Merge, id: Id, role: Role) {
  require work.archive().has(id)
  claim if parent(work, id, role) is some(link) {
    work.matching.is_child_of(id, link.person)
      or work.matching.is_child_of(work.matching.matches[id] else id, link.person)
  }
}
