// The three customs, and the order in which each would offer the crown.
import ./family { Family }
import ./person { Id }

pub table Custom  | label: Str {
  eldest_child    | "Eldest child first"
  sons_first      | "Sons first"
  oldest_relative | "Oldest living relative"
}

// Gives everyone of the blood a rank, counting from 0. The dead, the unborn and those who have
// renounced have ranks too, since their children's claims run through them. `rulers` lists those
// who have worn the crown so far, from the founder on.
pub fn Custom.ranks(self, family: Family, rulers: [Id]) -> Map<Id, Int> {
  var ranks = Map<Id, Int>()
  if self == :oldest_relative {
    for id, _ in family.people {
      if family.blood.has(id) { ranks[id] = ranks.size }
    }
  } else {
    for ruler in reverse rulers { @rank_branch(family, ruler, edit ranks) }
    if family.founding is some(founding) { @rank_branch(family, founding.founder, edit ranks) }
  }

  ranks
}

// Ranks `head`, and then each child's whole branch in turn. Someone who is reached again through a
// second parent keeps the better rank that they already have.
fn Custom.rank_branch(self, family: Family, head: Id, edit ranks: Map<Id, Int>) {
  if ranks.has(head) { return }
  ranks[head] = ranks.size

  var children = family.children(head)
  if self == :sons_first { children.sort_by(id => family.person(id).sex != :male) }
  for child in children { @rank_branch(family, child, edit ranks) }
}
