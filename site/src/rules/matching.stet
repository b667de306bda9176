// Which records are the same person. A match is only a link between two records, and never
// changes either, so there's nothing to put back when it's undone.
import ./archive { Archive, Pair }
import ./descent {
  Loop, Order, a_loop_has_no_order, ancestors_of, is_in_order, is_loop, rank_by_descent,
}
import ./record { Id, Role, Sex }

// Why two records can't be joined.
pub type Refusal =
  | same_tree
  | already_joined(Id)
  | different_sexes
  | own_ancestor(line: List<Id>)
  | two_parents(Role)

pub type Matching {
  pub readonly archive: Archive,
  pub readonly matches: List<Id?>,
  order: ProofOnly<Order>,
}
  claim @matches.size == @archive.records.size
  // A person has at most one record from each tree.
  claim every id in 0..@matches.size {
    if @matches[id] is some(other) {
      @archive.has(other)
        and @matches[other] == id
        and @archive.side_of(other) != @archive.side_of(id)
    }
  }
  // A man is never joined to a woman, which would turn a father into a second mother.
  claim every id in 0..@matches.size {
    if @matches[id] is some(other) {
      sexes_agree(@archive.records[id].sex, @archive.records[other].sex)
    }
  }
  // Everyone can be put after their parents, from which nobody_is_their_own_ancestor follows.
  claim every id in 0..@matches.size { is_in_order(@archive.records, @matches, @order.ranks, id) }
  claim every method { identical(@archive, old @archive) }

pub fn sexes_agree(a: Sex, b: Sex) -> Bool { a == b or a == :unknown or b == :unknown }

pub fn Matching.new(take archive: Archive) -> Matching fails Loop {
  claim if succeeds { identical(result.archive, archive) }
  claim if succeeds {
    every other in result.matches { other is none }
  }

  matches: List<Id?> = List.filled(archive.records.size, none)
  ranks = rank_by_descent(archive.records, matches)
  Matching { archive, matches, order: proof_only(Order { ranks }) }
}

// Takes up saved matches all at once, or returns none if they break a rule.
pub fn Matching.resume(take archive: Archive, take matches: List<Id?>) -> Matching? {
  claim if result is some(resumed) {
    identical(resumed.archive, archive) and resumed.matches == matches
  }

  // Whatever some Matching could have saved is taken up.
  claim every saved: Matching {
    if identical(saved.archive, archive) and saved.matches == matches { result is not none }
  }

  if matches.size != archive.records.size { return none }
  if not (every id in 0..matches.size { is_sound_match(archive, matches, id) }) { return none }
  ranks = rank_by_descent(archive.records, matches) catch found {
    prove every saved: Matching {
      if identical(saved.archive, archive) and saved.matches == matches {
        not is_loop(archive.records, matches, found.line)
      }
    } by {
      a_loop_has_no_order(archive.records, matches, saved.order.ranks, found.line)
    }

    return none
  }

  Matching { archive, matches, order: proof_only(Order { ranks }) }
}

fn is_sound_match(both: Archive, matches: [Id?], id: Id) -> Bool {
  other = matches[id] else return true
  both.has(other)
    and matches[other] == id
    and both.side_of(other) != both.side_of(id)
    and sexes_agree(both.records[id].sex, both.records[other].sex)
}

pub fn Matching.has(self, pair: Pair) -> Bool {
  @archive.spans(pair) and @matches[pair.first] == pair.second
}

// Returns the order that everyone would be in if the pair were joined.
pub fn Matching.try_out(self, pair: Pair) -> ProofOnly<Order> fails Refusal {
  claim if fails reason { @rules_out(pair, reason) }

  if not @archive.spans(pair) { fail Refusal.same_tree }
  if @matches[pair.first] is not none { fail Refusal.already_joined(pair.first) }
  if @matches[pair.second] is not none { fail Refusal.already_joined(pair.second) }
  if not sexes_agree(@archive.records[pair.first].sex, @archive.records[pair.second].sex) {
    fail Refusal.different_sexes
  }

  // Sorting both trees is too slow for hundreds of matches at once, so that's left for when
  // there's a loop to spell out.
  is_ancestor = ancestors_of(@archive.records, @matches, pair.first, pair.second)
  if not is_ancestor[pair.first] and not is_ancestor[pair.second] {
    return proof_only(@order.leveling(pair.first, pair.second, is_ancestor))
  }

  var matches = copy @matches
  matches[pair.first] = pair.second
  matches[pair.second] = pair.first
  ranks = rank_by_descent(@archive.records, matches) catch found {
    fail Refusal.own_ancestor(found.line)
  }

  proof_only(Order { ranks })
}

// Whether the reason is true of this pair.
pub spec fn Matching.rules_out(self, pair: Pair, reason: Refusal) -> Bool {
  if not @archive.spans(pair) { return reason == :same_tree }
  (first, second) = (@archive.records[pair.first], @archive.records[pair.second])
  match reason {
    :already_joined(id) => (id == pair.first or id == pair.second) and @matches[id] is not none
    :different_sexes => (first.sex, second.sex) is (:male, :female) | (:female, :male)
    :own_ancestor(line) => is_loop(
      @archive.records,
      @matches.with_item_at(pair.first, pair.second).with_item_at(pair.second, pair.first),
      line,
    )
    :same_tree | :two_parents(_) => false
  }
}

pub fn Matching.join(edit self, pair: Pair) fails Refusal {
  claim if fails reason { (old self).rules_out(pair, reason) }
  claim if fails { identical(self, old self) } else { @has(pair) }
  claim if succeeds {
    (old @matches)[pair.first] is none and (old @matches)[pair.second] is none
  }

  claim every id in 0..@matches.size {
    id == pair.first or id == pair.second or @matches[id] == (old @matches)[id]
  }

  order = @try_out(pair)
  @matches[pair.first] = pair.second
  @matches[pair.second] = pair.first
  @order = order
}

pub fn Matching.separate(edit self, pair: Pair) {
  proved require @has(pair)
  claim @matches[pair.first] is none and @matches[pair.second] is none
  claim every id in 0..@matches.size {
    id == pair.first or id == pair.second or @matches[id] == (old @matches)[id]
  }

  @matches[pair.first] = none
  @matches[pair.second] = none
}

pub spec fn Matching.is_one_person(self, a: Id, b: Id) -> Bool {
  @archive.has(a) and (a == b or @matches[a] == b)
}

// Whether the record `child` names a parent who is the same person as `parent`.
pub spec fn Matching.is_child_of(self, child: Id, parent: Id) -> Bool {
  @archive.has(child) and any role: Role {
    @archive.records[child].parent(role) is some(named) and @is_one_person(named, parent)
  }
}

// No line from child to parent comes back to its start, however often it crosses between trees.
pub proof fn nobody_is_their_own_ancestor(matching: Matching, line: [Id]) {
  require line.size >= 2
  require every step in 1..line.size { matching.is_child_of(line[step - 1], line[step]) }
  claim not matching.is_one_person(line[0], line[line.size - 1])

  ancestors_come_first(matching, line, line.size - 1)
}

proof fn ancestors_come_first(matching: Matching, line: [Id], end: Int) {
  require 1 <= end < line.size
  require every step in 1..line.size { matching.is_child_of(line[step - 1], line[step]) }
  claim matching.order.ranks[line[end]] < matching.order.ranks[line[0]]

  if end > 1 { ancestors_come_first(matching, line, end - 1) }
}
