part of family

proof fn blood_is_descent(person: Person, people: [Person], blood: Set<Id>, founder: Id?) {
  require people.has(person)
  require every child in people {
    possible.has_possible_parents(child, people)
      and possible.has_listed_parents(child, people)
      and blood.has(child.id) == (founder == child.id or child.parents.any(id => blood.has(id)))
  }

  decreases 999_999 + person.born
  claim blood.has(person.id) == possible.descends(person, people, founder)

  prove every parent in people {
    if person.parents.has(parent.id) {
      blood.has(parent.id) == possible.descends(parent, people, founder)
    }
  } by {
    blood_is_descent(parent, people, blood, founder)
  }
}

proof fn renumbering_is_possible(family: Family, people: [Person]) {
  spec before = family.people.values()

  require people.size == before.size
  require every at in 0..people.size { identical(people[at], family.renumber(before[at])) }

  claim is_possible(family.name, people, family.renumbered_founding())

  prove every one: Id {
    every other: Id {
      if family.people.has(one) and family.number_of(one) == family.number_of(other) {
        one == other
      }
    }
  }

  prove every at in 0..people.size {
    family.people.has(before[at].id) and people[at].id == family.number_of(before[at].id)
  }

  prove every at in 0..people.size { possible.has_possible_parents(people[at], people) }

  prove every at in 0..people.size { possible.has_listed_parents(people[at], people) }

  spec founding = family.renumbered_founding()
  prove possible.is_possible_tree(family.name, people, founding)
  prove every at in 0..people.size { possible.seizes_in_time(people[at], founding) }
  prove every at in 0..people.size {
    people[at].seizes.is_empty() or possible.descends(people[at], people, founding?.founder)
  } by {
    renumbering_keeps_descent(family, people, before[at])
  }
}

proof fn renumbering_keeps_descent(family: Family, people: [Person], person: Person) {
  spec before = family.people.values()

  require people.size == before.size
  require every at in 0..people.size { identical(people[at], family.renumber(before[at])) }
  decreases 999_999 + person.born

  claim if possible.descends(person, before, family.founding?.founder) {
    possible.descends(family.renumber(person), people, family.renumbered_founding()?.founder)
  }

  if possible.royal_parent(person, before, family.founding?.founder) is some(parent) {
    renumbering_keeps_descent(family, people, parent)
    prove family.renumber(person).parents.has(family.renumber(parent).id)
  }
}
