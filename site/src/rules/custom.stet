// The three customs, and the order in which each would offer the crown.
import ./family { Family }
import ./person { Id }

pub table Custom  | label: Str {
  eldest_child    | "Eldest child first"
  sons_first      | "Sons first"
  oldest_relative | "Oldest living relative"
}

// Gives everyone of the blood a rank, counting from 0. The dead, the unborn and those who have
// renounced have ranks too, since their children's claims run through them. `rulers` lists those
// who have worn the crown so far, from the founder on.
pub fn Custom.ranks(self, family: Family, rulers: [Id]) -> Map<Id, Int> {
  if self == :oldest_relative { return ranks_by_age(family) }
  founder = family.founding?.founder else return Map()
  @ranks_by_branch(family, rulers.reversed() + [founder])
}

fn ranks_by_age(family: Family) -> Map<Id, Int> {
  var ranks = Map<Id, Int>()
  for id, _ in family.people {
    if family.blood.has(id) { ranks[id] = ranks.size }
  }

  ranks
}

// Ranks each head, and then each child's whole branch in turn. Someone who is reached again through
// a second parent keeps the better rank that they already have. This doesn't recurse, since a file
// can have more generations than the stack has room for.
fn Custom.ranks_by_branch(self, family: Family, heads: [Id]) -> Map<Id, Int> {
  var ranks = Map<Id, Int>(), waiting: List<Id> = heads
  while not waiting.is_empty() {
    head = waiting.remove(0)
    if ranks.has(head) { continue }
    ranks[head] = ranks.size
    waiting = @children_in_turn(family, head) + waiting
  }

  ranks
}

fn Custom.children_in_turn(self, family: Family, parent: Id) -> List<Id> {
  children = family.children(parent)
  if self != :sons_first { return children }
  children.filter(id => family.person(id).sex == :male)
    + children.filter(id => family.person(id).sex != :male)
}
