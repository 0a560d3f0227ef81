// A royal family. Every Family is built by `Family.new`, which refuses an impossible one, so the
// rest of the page never meets a missing parent or someone who is their own ancestor.
import json { Json }
import ./person { Id, Person, Year }
import ./possible { bereft, is_possible }
import ./problem { Bar, Problem, longest_name }

part family/checks
part family/edits
part family/newcomer
part family/saved
part proofs/family

pub data Founding { founder: Id, year: Year }

pub type Family {
  pub readonly name: Text,
  pub readonly founding: Founding?,              // Only a family with nobody in it has none.
  pub readonly people: Map<Id, Person> = Map(),  // The eldest is first.
  pub readonly blood: Set<Id> = Set(),
}
  claim is_possible(@name, @people.values(), @founding)
  claim every id, person in @people { person.id == id }
  claim is_eldest_first(@people.values())
  // Every parent is in the family, and is older than their child.
  claim every _, child in @people {
    every id in child.parents { @people.get(id) is some(parent) and parent.born < child.born }
  }
  // Those of the blood are the founder and the founder's descendants, and nobody else.
  claim every id in @blood { @people.has(id) }
  claim every id, person in @people {
    @blood.has(id) == (@founding?.founder == id or person.parents.any(parent => @blood.has(parent)))
  }
  // Only they seize the crown.
  claim every id, person in @people { person.seizes.is_empty() or @blood.has(id) }
  // A named heir is someone else in the family.
  claim every id, namer in @people {
    if namer.heir is some(heir) { heir != id and @people.has(heir) }
  }

// Of two who share a year, the elder is the one who was entered first.
pub spec fn is_elder(one: Person, other: Person) -> Bool {
  one.born < other.born or (one.born == other.born and one.id < other.id)
}

pub spec fn is_eldest_first(people: [Person]) -> Bool {
  every later in 0..people.size {
    every earlier in 0..later { is_elder(people[earlier], people[later]) }
  }
}

pub fn Family.empty() -> Family { Family { name: "A new house", founding: none } }

pub fn Family.new(name: Str, people: [Person], founding: Founding?) -> Family {
  claim never panics
  claim terminates

  // A possible family is accepted just as it was entered, and an impossible one is refused.
  claim succeeds == is_possible(name, people, founding)
  claim if succeeds { result.is_as_entered(name, people, founding) }

  check_name(name)
  for person in people {
    check_life(person)
    check_parents(person, people)
  }

  check_founding(founding, people)

  by_id = index_by_id(people.sorted_by(it => it.seniority()))
  if not people.all(child => child.parents.all(id => by_id.has(id))) { fail Problem.tangled_ids }

  prove every person in people { by_id.get(person.id) == person }
  prove every _, person in by_id { people.has(person) }
  prove every child in people { possible.has_listed_parents(child, people) }
  check_heirs(people, by_id)

  blood = blood_of(by_id, founding?.founder)
  prove every person in people {
    blood.has(person.id) == possible.descends(person, people, founding?.founder)
  } by {
    blood_is_descent(person, people, blood, founding?.founder)
  }

  check_seizures(people, blood, founding)
  proof possible.order_is_ignored(name, people, by_id.values(), founding)
  Family { name, founding, people: by_id, blood }
}

pub spec fn Family.is_as_entered(self, name: Str, people: [Person], founding: Founding?) -> Bool {
  @name == name
    and @founding == founding
    and (every person in people { @people.get(person.id) == person })
    and every _, person in @people { people.has(person) }
}

fn index_by_id(people: [Person]) -> Map<Id, Person> {
  claim succeeds == possible.have_own_ids(people)
  claim if succeeds { result.values() == people }
  claim if succeeds {
    every id, person in result { person.id == id }
  }

  var by_id = Map<Id, Person>()
  for person in people {
    if by_id.has(person.id) { fail Problem.tangled_ids }
    by_id[person.id] = person
  }

  by_id
}

// Parents come before their children, so it's already known whether they're of the blood.
fn blood_of(people: Map<Id, Person>, founder: Id?) -> Set<Id> {
  proved require is_eldest_first(people.values())
  proved require every _, child in people {
    every id in child.parents { people.get(id) is some(parent) and parent.born < child.born }
  }

  claim every id in result { people.has(id) }
  claim every id, person in people {
    result.has(id) == (founder == id or person.parents.any(parent => result.has(parent)))
  }

  var blood = Set<Id>()
  for id, person in people {
    if founder == id or person.parents.any(parent => blood.has(parent)) { blood.add(id) }
  }

  blood
}

pub fn Family.person(self, id: Id) -> read Person {
  @people.get(id) else panic("nobody in the family has this id")
}

pub fn Family.is_founder(self, id: Id) -> Bool { @founding?.founder == id }

pub fn Family.is_founded(self, year: Int) -> Bool {
  @founding is some(founding) and founding.year <= year
}

// The eldest is first.
pub fn Family.children(self, parent: Id) -> List<Id> {
  claim result == @people.values().filter(it => it.parents.has(parent)).map(it => it.id)

  var children = List<Id>()
  for id, person in @people {
    if person.parents.has(parent) { children.push(id) }
  }

  children
}
