// The people of the joined tree, and the links between them. A person goes by the id of their
// record in the first tree, or else by the one in the second.
import ./archive { Pair, Side }
import ./merge { Merge }
import ./record { Id, Role, Sex }

// Whose research supplied something.
pub type Credit = first | second | both

pub fn Credit.of(side: Side) -> Credit {
  if side == :first { :first } else { :second }
}

pub fn Credit.includes(self, side: Side) -> Bool {
  claim result == ((self, side) is (:both, _) | (:first, :first) | (:second, :second))

  self == :both or self == Credit.of(side)
}

// Everything that either researcher lists, once each, with who listed it.
pub fn credit_each<T: Key + Copy + Owned>(first: [T], second: [T]) -> Map<T, Credit> {
  claim every item, credit in result {
    credit.includes(:first) == first.has(item) and credit.includes(:second) == second.has(item)
  }

  claim every item in first + second { result.has(item) }

  var credits = Map<T, Credit>()
  for item in first { credits[item] = :first }
  for at, item in second {
    // Each item is credited as far as the second list has been read.
    invariant every listed, credit in credits {
      (credit != :second) == first.has(listed) and (credit != :first) == second[..at].has(listed)
    }

    edit credit = credits.get_or_insert(item, :second)
    if credit == :first { credit = :both }
  }

  credits
}

pub fn person_of(work: Merge, id: Id) -> Id { min(id, work.matching.matches[id] else id) }

pub fn people(work: Merge) -> List<Id> {
  claim every id in 0..work.matching.matches.size { result.has(person_of(work, id)) }

  // Nobody is listed twice, under one record or under both.
  claim every id in result { work.archive().has(id) and person_of(work, id) == id }
  claim every later in 0..result.size {
    every earlier in 0..later { result[earlier] < result[later] }
  }

  var found = List<Id>()
  for id in 0..work.matching.matches.size {
    if person_of(work, id) == id { found.push(id) }
  }

  found
}

// Both of a person's records, if they have two.
pub fn pair_of(work: Merge, id: Id) -> Pair? { Pair.of(id, try work.matching.matches[id]) }

pub fn records_of(work: Merge, id: Id) -> List<Id> {
  pair = pair_of(work, id) else return [id]
  [pair.first, pair.second]
}

// The record that one researcher has of this person, if any.
pub fn record_on(work: Merge, id: Id, side: Side) -> Id? {
  claim if work.archive().has(id) {
    every own: Id {
      (result == own)
        == (work.matching.is_one_person(id, own) and work.archive().side_of(own) == side)
    }
  }

  if work.archive().side_of(id) == side { id } else { work.matching.matches[id] }
}

pub fn credit_for(work: Merge, id: Id) -> Credit {
  claim every side: Side {
    result.includes(side) == (record_on(work, id, side) is not none)
  }

  if work.is_joined(id) { :both } else { Credit.of(work.archive().side_of(id)) }
}

pub fn sex_of(work: Merge, id: Id) -> Sex {
  own = work.record(id).sex
  if own == :unknown { work.record(work.matching.matches[id] else id).sex } else { own }
}

// A relative, and whose research says so.
pub data Link { person: Id, credit: Credit }

// Whether this researcher's record of someone gives them that parent.
pub spec fn says_parent(work: Merge, side: Side, id: Id, role: Role, person: Id) -> Bool {
  record_on(work, id, side) is some(own)
    and work.record(own).parent(role) is some(named)
    and person_of(work, named) == person
}

// Whether this researcher's record of someone gives them that spouse.
pub spec fn says_spouse(work: Merge, side: Side, id: Id, person: Id) -> Bool {
  record_on(work, id, side) is some(own)
    and any named in work.record(own).spouses { person_of(work, named) == person }
}

fn named_parent(work: Merge, id: Id, role: Role) -> Link? {
  named = try work.record(id).parent(role)
  Link { person: person_of(work, named), credit: Credit.of(work.archive().side_of(id)) }
}

// A person's one birth father or mother. If their records name two different people, the page
// doesn't guess, and they have neither until the members choose.
pub fn parent(work: Merge, id: Id, role: Role) -> Link? {
  claim if result is some(link) {
    every side: Side {
      link.credit.includes(side) == says_parent(work, side, id, role, link.person)
    }
  }

  pair = pair_of(work, id) else return named_parent(work, id, role)
  first = named_parent(work, pair.first, role) else return named_parent(work, pair.second, role)
  second = named_parent(work, pair.second, role) else return first
  if first.person == second.person { return Link { person: first.person, credit: :both } }
  side = try work.choice(pair, :parent(role))
  if side == :first { first } else { second }
}

// Those whom a record names as this parent, but who aren't the parent in the joined tree.
pub fn unchosen_parents(work: Merge, id: Id, role: Role) -> List<Link> {
  claim every link in result {
    every side: Side {
      link.credit.includes(side) == says_parent(work, side, id, role, link.person)
    }
  }

  // A parent whom either researcher names is never lost.
  claim every side: Side, person: Id {
    if says_parent(work, side, id, role, person) {
      (parent(work, id, role)?.person == person) != any link in result { link.person == person }
    }
  }

  kept = parent(work, id, role)?.person
  named = records_of(work, id).filter_map(record => named_parent(work, record, role))
  named.filter(link => link.person != kept)
}

pub fn children(work: Merge, id: Id) -> List<Link> {
  claim every link in result {
    any role: Role {
      parent(work, link.person, role) == Link { ..link, person: person_of(work, id) }
    }
  }

  claim every child in people(work) {
    every role: Role {
      if parent(work, child, role) is some(link) and link.person == person_of(work, id) {
        result.has(Link { ..link, person: child })
      }
    }
  }

  people(work).flat_map(child => links_down(work, person_of(work, id), child))
}

fn links_down(work: Merge, person: Id, child: Id) -> List<Link> {
  claim every link in result {
    link.person == child and any role: Role { parent(work, child, role) == Link { ..link, person } }
  }

  claim every role: Role {
    if parent(work, child, role) is some(link) and link.person == person {
      result.has(Link { ..link, person: child })
    }
  }

  links = Role.all.filter_map(role => parent(work, child, role))
  links.filter(link => link.person == person).map(link => Link { ..link, person: child })
}

pub fn spouses(work: Merge, id: Id) -> List<Link> {
  claim every link in result {
    every side: Side {
      link.credit.includes(side) == says_spouse(work, side, id, link.person)
    }
  }

  claim every side: Side, person: Id {
    if says_spouse(work, side, id, person) {
      any link in result { link.person == person }
    }
  }

  credits = credit_each(named_spouses(work, id, :first), named_spouses(work, id, :second))
  credits.map((person, credit) => Link { person, credit })
}

fn named_spouses(work: Merge, id: Id, side: Side) -> List<Id> {
  claim every person: Id { result.has(person) == says_spouse(work, side, id, person) }

  own = record_on(work, id, side) else return []
  work.record(own).spouses.map(named => person_of(work, named))
}

// Two records are one person in the joined tree just when the members accepted that pair.
pub proof fn only_an_accepted_pair_is_one_person(work: Merge, a: Id, b: Id) {
  require work.archive().has(a) and work.archive().has(b) and a < b
  claim (person_of(work, a) == person_of(work, b))
    == (work.decisions.get(Pair { first: a, second: b }) is some(:same(_)))
  claim person_of(work, a) != person_of(work, b)
    or work.archive().side_of(a) != work.archive().side_of(b)
}

// Whichever of a person's records is asked, and about either parent, only one woman is found.
pub proof fn nobody_has_two_mothers(work: Merge, a: Id, b: Id, role_a: Role, role_b: Role) {
  require work.matching.is_one_person(a, b)
  claim if parent(work, a, role_a) is some(one) and parent(work, b, role_b) is some(other) {
    if sex_of(work, one.person) == :female and sex_of(work, other.person) == :female {
      one.person == other.person
    }
  }
}

// A parent is credited to just those researchers whose record of the child names that parent.
pub proof fn parents_are_credited_truly(work: Merge, id: Id, role: Role) {
  require work.archive().has(id)
  claim work.is_joined(id) or parent(work, id, role)?.credit != :both
  claim if parent(work, id, role) is some(link) {
    link.credit.includes(work.archive().side_of(id))
      == (work.record(id).parent(role) is some(named)
        and work.matching.is_one_person(named, link.person))
  }
}

// Of two parents, a person has the one who was chosen, and neither until then.
pub proof fn the_chosen_parent_is_kept(work: Merge, pair: Pair, role: Role, asked: Side) {
  require work.matching.has(pair)
  claim if work.record(pair.first).parent(role) is some(first)
      and work.record(pair.second).parent(role) is some(second) {
    parent(work, pair.on(asked), role)?.person == match work.choice(pair, :parent(role)) {
      _ if work.matching.is_one_person(first, second) => some(first)
      some(:first) => some(person_of(work, first))
      some(:second) => some(person_of(work, second))
      none => none
    }
  }
}

// A parent whom one researcher names, and the other doesn't dispute, is the parent.
pub proof fn an_undisputed_parent_is_kept(work: Merge, id: Id, role: Role, side: Side, person: Id) {
  require work.archive().has(id) and says_parent(work, side, id, role, person)
  require if record_on(work, id, side.other()) is some(other)
      and work.record(other).parent(role) is some(named) {
    person_of(work, named) == person
  }

  claim parent(work, id, role)?.person == person
}

// Someone who isn't joined, or no longer is, has just the parents that their own record names.
pub proof fn an_unjoined_record_keeps_its_parents(work: Merge, id: Id, role: Role) {
  require work.archive().has(id) and not work.is_joined(id)
  claim parent(work, id, role)?.person
    == work.record(id).parent(role).map(named => person_of(work, named))
}

// The joined tree has no link but those that nobody_is_their_own_ancestor covers.
pub proof fn no_parent_is_invented(work: Merge, id: Id, role: Role) {
  require work.archive().has(id)
  claim if parent(work, id, role) is some(link) {
    work.matching.is_child_of(id, link.person)
      or work.matching.is_child_of(work.matching.matches[id] else id, link.person)
  }
}
