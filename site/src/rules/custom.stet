// The three customs, and the order in which each would offer the crown.
import ./family { Family }
import ./person { Id }
import ./precedence {
  birth_year, years_left, branches, children_of, is_met_first, is_older, monarchs, precedes,
}

part proofs/custom

pub table Custom  | label: Str {
  eldest_child    | "Eldest child first"
  sons_first      | "Sons first"
  oldest_relative | "Oldest living relative"
}

// Gives everyone of the blood a rank, where less is better. The dead, the unborn and those who have
// renounced have ranks too, since their children's claims run through them. `rulers` has the
// monarch of each reign so far, from the founder's on.
pub fn Custom.ranks(self, family: Family, rulers: [Id]) -> Map<Id, Int> {
  claim every id in family.blood { result.has(id) }
  claim every one, earlier in result {
    every other, later in result {
      if one != other and earlier <= later { precedes(family, self, rulers, one, other) }
    }
  }

  if self == :oldest_relative { return ranks_by_age(family) }
  founder = family.founding?.founder else return Map()
  ranks = @ranks_by_branch(family, heads_of_branches(rulers) + [founder])
  prove every id in family.blood { ranks.has(id) } by { blood_is_ranked(family, self, ranks, id) }
  ranks
}

// Goes back from the latest reign, each time to the one before that monarch's first.
fn heads_of_branches(rulers: [Id]) -> List<Id> {
  claim result == monarchs(rulers)

  var first_reigns = Map<Id, Size>()
  for at, id in rulers {
    invariant every ruler: Id { first_reigns.get(ruler) == rulers[..at].find(ruler) }

    if not first_reigns.has(id) { first_reigns[id] = at }
  }

  var heads = List<Id>(), end = rulers.size
  while end > 0 {
    invariant end <= rulers.size and heads + monarchs(rulers[..end]) == monarchs(rulers)
    decreases end

    head = rulers[end - 1]
    prove rulers[..end].find(head) == rulers.find(head)
    heads.push(head)
    end = first_reigns.get(head) else panic("every ruler has a first reign")
  }

  heads
}

fn ranks_by_age(family: Family) -> Map<Id, Int> {
  claim every id in family.blood { result.has(id) }
  claim every one, earlier in result {
    every other, later in result {
      if one != other and earlier <= later { is_older(family, one, other) }
    }
  }

  people = family.people.values()
  var ranks = Map<Id, Int>()
  for at, person in people {
    invariant every done in people[..at] { ranks.has(done.id) or not family.blood.has(done.id) }
    invariant every id, rank in ranks { 0 <= rank < at and people[rank].id == id }

    if family.blood.has(person.id) { ranks[person.id] = at }
  }

  ranks
}

// Ranks each head, and then each child's whole branch in turn. Someone who is reached again through
// a second parent keeps the better rank that they already have. This doesn't recurse, since a file
// can have more generations than the stack has room for.
fn Custom.ranks_by_branch(self, family: Family, heads: [Id]) -> Map<Id, Int> {
  claim follows(result, branches(family, self, heads))
  claim every head in heads { result.has(head) }
  claim leaves_nobody_behind(family, self, result, [])

  children = children_by_parent(family)
  var ranks = Map<Id, Int>(), waiting = Deque<Id>.of(heads)
  spec var met: [Id] = []
  while waiting.first() is some(next) {
    // `met` is how far the full walk of every path has got, and the ranks keep to its order.
    invariant follows(ranks, met)
    invariant met + branches(family, self, waiting.items()) == branches(family, self, heads)
    invariant leaves_nobody_behind(family, self, ranks, waiting.items())
    invariant every id in heads { ranks.has(id) or waiting.items().has(id) }
    decreases branches(family, self, waiting.items()).size

    head = copy next
    spec queued = waiting.items()
    proof first_branch(family, self, queued)
    waiting.pop_front()
    if ranks.has(head) {
      proof branches_are_ranked(family, self, ranks, queued, [head])
      proof meeting_again(ranks, met, branches(family, self, [head]))
      spec met = met + branches(family, self, [head])
    } else {
      spec before = ranks
      ranks[head] = ranks.size
      proof ranking_leaves_nobody_behind(family, self, before, ranks, queued)
      proof meeting_anew(before, ranks, met, head)
      spec met = met + [head]
      in_turn = @in_turn(family, children.get(head) else [])
      prove in_turn == children_of(family, self, head)
      put_first(edit waiting, in_turn)
    }
  }

  ranks
}

fn children_by_parent(family: Family) -> Map<Id, List<Id>> {
  claim every parent: Id {
    (result.get(parent) else [])
      == family.people.values().filter(it => it.parents.has(parent)).map(it => it.id)
  }

  people = family.people.values()
  var children = Map<Id, List<Id>>()
  for at, child in people {
    invariant every parent: Id {
      (children.get(parent) else [])
        == people[..at].filter(it => it.parents.has(parent)).map(it => it.id)
    }

    spec before = children
    for done, parent in child.parents {
      invariant every id: Id {
        (children.get(id) else [])
          == (before.get(id) else []) + if child.parents[..done].has(id) { [child.id] } else { [] }
      }

      children.get_or_insert(parent, []).push(child.id)
    }
  }

  children
}

// Puts one parent's children, who come eldest first, in the order in which they inherit.
fn Custom.in_turn(self, family: Family, children: [Id]) -> List<Id> {
  if self != :sons_first { return children }
  children.filter(id => family.people.get(id)?.sex is some(:male))
    + children.filter(id => family.people.get(id)?.sex is not some(:male))
}

fn put_first(edit waiting: Deque<Id>, ids: [Id]) {
  claim waiting.items() == ids + old waiting.items()

  for id in reverse ids { waiting.push_front(id) }
}
