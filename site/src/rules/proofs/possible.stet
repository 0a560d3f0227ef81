part of possible

pub proof fn order_is_ignored(name: Str, one: [Person], other: [Person], founding: Founding?) {
  require is_permutation(one, other), is_possible(name, one, founding)
  claim is_possible(name, other, founding)

  prove every child in other { has_listed_parents(child, other) }
  prove every person in other {
    person.seizes.is_empty() or descends(person, other, founding?.founder)
  } by {
    descent_ignores_order(person, one, other, founding?.founder)
  }
}

proof fn descent_ignores_order(person: Person, one: [Person], other: [Person], founder: Id?) {
  require every listed in one { other.has(listed) }
  decreases 999_999 + person.born
  claim if descends(person, one, founder) { descends(person, other, founder) }

  if royal_parent(person, one, founder) is some(parent) {
    descent_ignores_order(parent, one, other, founder)
  }
}

// A parent through whom this person descends from the founder.
pub spec fn royal_parent(person: Person, people: [Person], founder: Id?) -> Person? {
  people.first_where(it => {
    person.parents.has(it.id) and it.born < person.born and descends(it, people, founder)
  })
}

// Those who are left after a removal are still a possible family, unless they've lost their
// founder, or a seizer has lost their descent.
pub proof fn removal_is_possible(
  name: Str,
  people: [Person],
  founding: Founding?,
  id: Id,
  left: [Person],
) {
  spec kept = people.filter(it => it.id != id)

  require is_possible(name, people, founding)
  require identical(left, kept.map(it => bereft(it, id)))

  claim every person in people { person.id == id or left.has(bereft(person, id)) }
  claim every person in left { person.id != id and people.any(it => it.id == person.id) }
  claim is_possible(name, left, founding)
    == (founding?.founder != id and seizers_descend(left, founding?.founder))

  prove every at in 0..left.size {
    identical(left[at], bereft(kept[at], id)) and people.has(kept[at])
  }

  prove have_own_ids(kept)
  prove every person in left { has_possible_life(person) }
  prove every at in 0..left.size { has_possible_parents(left[at], left) }

  prove every at in 0..left.size { has_listed_parents(left[at], left) } by {
    prove has_listed_parents(kept[at], people)
    prove has_listed_parents(left[at], kept)
  }

  prove is_possible_tree(name, left, founding) == (founding?.founder != id)
}
