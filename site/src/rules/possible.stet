// Says which families are possible, for the sake of the claims. It shares no helper or limit with
// the checks in family/checks.stet, so that one slip can't change both.
import ./family { Founding }
import ./person { Id, Person, Year }

part proofs/possible

pub spec fn is_possible(name: Str, people: [Person], founding: Founding?) -> Bool {
  is_possible_tree(name, people, founding) and has_possible_seizures(people, founding)
}

// All but the seizures.
pub spec fn is_possible_tree(name: Str, people: [Person], founding: Founding?) -> Bool {
  is_fit_name(name)
    and have_own_ids(people)
    and (every person in people { has_possible_life(person) })
    and (every child in people { has_possible_parents(child, people) })
    and (every child in people { has_listed_parents(child, people) })
    and (every namer in people { has_possible_heir(namer, people) })
    and is_possible_founding(founding, people)
}

pub spec fn is_fit_name(name: Str) -> Bool { not name.is_blank() and name.char_count() <= 40 }

pub spec fn have_own_ids(people: [Person]) -> Bool {
  every later in 0..people.size {
    every earlier in 0..later { people[earlier].id != people[later].id }
  }
}

pub spec fn has_possible_life(person: Person) -> Bool {
  is_fit_name(person.name)
    and (if person.died is some(died) { person.born <= died } else { true })
    and (if person.renounced is some(year) { person.born <= year } else { true })
    and not (person.died is some(died) and person.renounced is some(year) and died < year)
}

pub spec fn has_possible_parents(child: Person, people: [Person]) -> Bool {
  child.parents.size <= 2
    and (child.parents.size < 2 or child.parents[0] != child.parents[1])
    and every parent in people {
      not child.parents.has(parent.id) or could_bear(parent, child)
    }
}

spec fn could_bear(parent: Person, child: Person) -> Bool {
  parent.born < child.born and if parent.died is some(died) { child.born - died <= 1 } else { true }
}

pub spec fn has_listed_parents(child: Person, people: [Person]) -> Bool {
  every id in child.parents { people.any(parent => parent.id == id) }
}

pub spec fn has_possible_heir(namer: Person, people: [Person]) -> Bool {
  id = namer.heir else return true
  id != namer.id and people.any(heir => heir.id == id)
}

pub spec fn is_possible_founding(founding: Founding?, people: [Person]) -> Bool {
  Founding { founder, year } = founding else return people.is_empty()
  people.any(person => person.id == founder and could_be_crowned(person, year))
}

pub spec fn could_be_crowned(person: Person, year: Int) -> Bool {
  person.born <= year
    and (if person.died is some(died) { year < died } else { true })
    and (if person.renounced is some(renounced) { year < renounced } else { true })
}

pub spec fn has_possible_seizures(people: [Person], founding: Founding?) -> Bool {
  (every person in people { seizes_in_time(person, founding) })
    and seizers_descend(people, founding?.founder)
    and is_seized_once_a_year(people)
}

pub spec fn seizes_in_time(person: Person, founding: Founding?) -> Bool {
  every year in person.seizes {
    founding is some(it) and it.year < year and could_be_crowned(person, year)
  }
}

pub spec fn seizers_descend(people: [Person], founder: Id?) -> Bool {
  every person in people {
    person.seizes.is_empty() or descends(person, people, founder)
  }
}

// This person is the founder, or a descendant.
pub spec fn descends(person: Person, people: [Person], founder: Id?) -> Bool {
  decreases 999_999 + person.born

  founder == person.id or any parent in people {
    person.parents.has(parent.id)
      and parent.born < person.born
      and descends(parent, people, founder)
  }
}

pub spec fn is_seized_once_a_year(people: [Person]) -> Bool {
  every one in people {
    has_no_repeats(one.seizes) and every other in people {
      one.id == other.id or every year in one.seizes { not other.seizes.has(year) }
    }
  }
}

pub spec fn has_no_repeats(years: [Year]) -> Bool {
  every later in 0..years.size {
    every earlier in 0..later { years[earlier] != years[later] }
  }
}

// This person, with `lost` as neither a parent nor their heir.
pub spec fn bereft(person: Person, lost: Id) -> Person {
  heir = if person.heir == lost { none } else { person.heir }
  Person { ..person, parents: person.parents.filter(parent => parent != lost), heir }
}
