// A royal family. Every Family is built by `Family.new`, which refuses an impossible one, so the
// rest of the page never meets a missing parent or someone who is their own ancestor.
import json { Json }
import ./person { Id, Person, Year }
import ./possible { bereft, is_possible }
import ./problem { Bar, Problem, longest_name }

part newcomer

pub data Founding { founder: Id, year: Year }

pub type Family {
  pub readonly name: Text,
  pub readonly founding: Founding?,              // Only a family with nobody in it has none.
  pub readonly people: Map<Id, Person> = Map(),  // The eldest is first.
  pub readonly blood: Set<Id> = Set(),
}
  claim is_possible(@name, @people.values(), @founding)
  claim every id, person in @people { person.id == id }
  claim is_eldest_first(@people.values())
  // Every parent is in the family, and is older than their child.
  claim every _, child in @people {
    every id in child.parents { @people.get(id) is some(parent) and parent.born < child.born }
  }
  // Those of the blood are the founder and the founder's descendants, and nobody else.
  claim every id in @blood { @people.has(id) }
  claim every id, person in @people {
    @blood.has(id) == (@founding?.founder == id or person.parents.any(parent => @blood.has(parent)))
  }
  // Only they seize the crown.
  claim every id, person in @people { person.seizes.is_empty() or @blood.has(id) }
  // A named heir is someone else in the family.
  claim every id, namer in @people {
    if namer.heir is some(heir) { heir != id and @people.has(heir) }
  }

// Of two who share a year, the elder is the one who was entered first.
pub spec fn is_elder(one: Person, other: Person) -> Bool {
  one.born < other.born or (one.born == other.born and one.id < other.id)
}

pub spec fn is_eldest_first(people: [Person]) -> Bool {
  every later in 0..people.size {
    every earlier in 0..later { is_elder(people[earlier], people[later]) }
  }
}

pub fn Family.empty() -> Family { Family { name: "A new house", founding: none } }

pub fn Family.new(name: Str, people: [Person], founding: Founding?) -> Family {
  claim never panics
  claim terminates

  // A possible family is accepted just as it was entered, and an impossible one is refused.
  claim succeeds == is_possible(name, people, founding)
  claim if succeeds { result.is_as_entered(name, people, founding) }

  check_name(name)
  for person in people {
    check_life(person)
    check_parents(person, people)
  }

  check_founding(founding, people)

  by_id = index_by_id(people.sorted_by(it => it.seniority()))
  if not people.all(child => child.parents.all(id => by_id.has(id))) { fail Problem.tangled_ids }

  prove every person in people { by_id.get(person.id) == person }
  prove every _, person in by_id { people.has(person) }
  prove every child in people { possible.has_listed_parents(child, people) }
  check_heirs(people, by_id)

  blood = blood_of(by_id, founding?.founder)
  prove every person in people {
    blood.has(person.id) == possible.descends(person, people, founding?.founder)
  } by {
    blood_is_descent(person, people, blood, founding?.founder)
  }

  check_seizures(people, blood, founding)
  proof possible.order_is_ignored(name, people, by_id.values(), founding)
  Family { name, founding, people: by_id, blood }
}

pub spec fn Family.is_as_entered(self, name: Str, people: [Person], founding: Founding?) -> Bool {
  @name == name
    and @founding == founding
    and (every person in people { @people.get(person.id) == person })
    and every _, person in @people { people.has(person) }
}

fn index_by_id(people: [Person]) -> Map<Id, Person> {
  claim succeeds == possible.have_own_ids(people)
  claim if succeeds { result.values() == people }
  claim if succeeds {
    every id, person in result { person.id == id }
  }

  var by_id = Map<Id, Person>()
  for person in people {
    if by_id.has(person.id) { fail Problem.tangled_ids }
    by_id[person.id] = person
  }

  by_id
}

// Parents come before their children, so it's already known whether they're of the blood.
fn blood_of(people: Map<Id, Person>, founder: Id?) -> Set<Id> {
  proved require is_eldest_first(people.values())
  proved require every _, child in people {
    every id in child.parents { people.get(id) is some(parent) and parent.born < child.born }
  }

  claim every id in result { people.has(id) }
  claim every id, person in people {
    result.has(id) == (founder == id or person.parents.any(parent => result.has(parent)))
  }

  var blood = Set<Id>()
  for id, person in people {
    if founder == id or person.parents.any(parent => blood.has(parent)) { blood.add(id) }
  }

  blood
}

proof fn blood_is_descent(person: Person, people: [Person], blood: Set<Id>, founder: Id?) {
  require people.has(person)
  require every child in people {
    possible.has_possible_parents(child, people)
      and possible.has_listed_parents(child, people)
      and blood.has(child.id) == (founder == child.id or child.parents.any(id => blood.has(id)))
  }

  decreases 999_999 + person.born
  claim blood.has(person.id) == possible.descends(person, people, founder)

  prove every parent in people {
    if person.parents.has(parent.id) {
      blood.has(parent.id) == possible.descends(parent, people, founder)
    }
  } by {
    blood_is_descent(parent, people, blood, founder)
  }
}

fn check_name(name: Str) {
  claim succeeds == possible.is_fit_name(name)

  if name.is_blank() { fail Problem.no_name }
  if name.char_count() > longest_name { fail Problem.long_name }
}

fn check_life(person: Person) {
  claim succeeds == possible.has_possible_life(person)

  check_name(person.name)
  if person.died is some(died) and died < person.born { fail Problem.dies_before_birth(person) }
  if person.renounced is some(year) and not person.born <= year <= (person.died else year) {
    fail Problem.renounces_outside_life(person)
  }
}

fn check_parents(child: Person, people: [Person]) {
  claim succeeds == possible.has_possible_parents(child, people)

  if child.parents.size > 2 { fail Problem.too_many_parents(child) }
  if child.parents is [first, second] and first == second { fail Problem.tangled_ids }
  for parent in people {
    if not child.parents.has(parent.id) { continue }
    if parent.born >= child.born { fail Problem.parent_too_young(parent, child) }
    if parent.died is some(died) and died + 1 < child.born {
      fail Problem.parent_long_dead(parent, child)
    }
  }
}

fn check_heirs(people: [Person], by_id: Map<Id, Person>) {
  proved require every id: Id { by_id.has(id) == people.any(person => person.id == id) }
  claim succeeds == every namer in people { possible.has_possible_heir(namer, people) }

  for namer in people {
    heir = namer.heir else continue
    if heir == namer.id { fail Problem.names_self(namer) }
    if not by_id.has(heir) { fail Problem.names_stranger(namer) }
  }
}

fn check_founding(founding: Founding?, people: [Person]) {
  claim if possible.have_own_ids(people) {
    succeeds == possible.is_possible_founding(founding, people)
  }

  if people.is_empty() and founding is none { return }
  Founding { founder, year } = founding else fail Problem.no_founder
  person = people.first_where(it => it.id == founder) else fail Problem.no_founder
  if not person.is_living(year) or person.has_renounced(year) {
    fail Problem.founder_cannot_reign(person)
  }
}

fn check_seizures(people: [Person], blood: Set<Id>, founding: Founding?) {
  proved require possible.have_own_ids(people), founding is not none or people.is_empty()
  proved require every person in people {
    blood.has(person.id) == possible.descends(person, people, founding?.founder)
  }

  claim succeeds == possible.has_possible_seizures(people, founding)

  founded = founding?.year else return
  for person in people {
    for year in person.seizes {
      if year <= founded { fail Problem.seizes_too_early(person, year, founded) }
      if bar_to(person, blood, year) is some(bar) {
        fail Problem.seizer_not_eligible(person, year, bar)
      }
    }
  }

  check_one_a_year(people)
}

fn check_one_a_year(people: [Person]) {
  proved require possible.have_own_ids(people)
  claim succeeds == possible.is_seized_once_a_year(people)

  var seizers = Map<Year, Size>()
  for at, person in people {
    invariant every year, first in seizers { first < at and people[first].seizes.has(year) }
    invariant every earlier in 0..at {
      possible.has_no_repeats(people[earlier].seizes)
        and every year in people[earlier].seizes { seizers.get(year) == earlier }
    }

    spec before = seizers
    for done, year in person.seizes {
      invariant possible.has_no_repeats(person.seizes[..done])
      invariant every seized: Year {
        if person.seizes[..done].has(seized) {
          seizers.get(seized) == at and not before.has(seized)
        } else {
          seizers.get(seized) == before.get(seized)
        }
      }

      if seizers.get(year) is some(first) { fail Problem.seized_twice(people[first], person, year) }
      seizers[year] = at
    }
  }
}

fn bar_to(person: Person, blood: Set<Id>, year: Year) -> Bar? {
  if not blood.has(person.id) { return :outsider }
  if year < person.born { return :unborn }
  if not person.is_living(year) { return :dead }
  if person.has_renounced(year) { :renounced } else { none }
}

pub fn Family.person(self, id: Id) -> read Person {
  @people.get(id) else panic("nobody in the family has this id")
}

pub fn Family.is_founder(self, id: Id) -> Bool { @founding?.founder == id }

pub fn Family.is_founded(self, year: Int) -> Bool {
  @founding is some(founding) and founding.year <= year
}

// The eldest is first.
pub fn Family.children(self, parent: Id) -> List<Id> {
  claim result == @people.values().filter(it => it.parents.has(parent)).map(it => it.id)

  var children = List<Id>()
  for id, person in @people {
    if person.parents.has(parent) { children.push(id) }
  }

  children
}

// Adds the person, or replaces the one with their id. With `crowned`, they become the founder.
pub fn Family.with_person(self, person: Person, crowned: Year? = none) -> Family {
  claim never panics
  claim terminates
  claim succeeds == @could_have(person, crowned)
  claim if succeeds { result.differs_only_by(self, person, crowned) }

  founding = if crowned is some(year) {
    some(Founding { founder: person.id, year })
  } else {
    @founding
  }

  Family(@name, @people.values().filter(it => it.id != person.id) + [person], founding)
}

pub spec fn Family.could_have(self, person: Person, crowned: Year?) -> Bool {
  others = @people.values().filter(it => it.id != person.id)
  is_possible(@name, others + [person], @founding_after(person, crowned))
}

// This family has `person` just as they were given, and is otherwise as it was `before`.
pub spec fn Family.differs_only_by(self, before: Family, person: Person, crowned: Year?) -> Bool {
  @name == before.name
    and @founding == before.founding_after(person, crowned)
    and @people.get(person.id) == person
    and every id: Id { id == person.id or @people.get(id) == before.people.get(id) }
}

spec fn Family.founding_after(self, person: Person, crowned: Year?) -> Founding? {
  year = crowned else return @founding
  Founding { founder: person.id, year }
}

// Their children stay in the family, with one parent fewer, and whoever named them names nobody.
pub fn Family.without(self, id: Id) -> Family {
  claim never panics
  claim terminates

  // The founder can't be removed, unless they're the last. Nor can someone without whom a seizer
  // wouldn't descend from the founder. Anyone else can.
  spec left = @people.values().filter(it => it.id != id).map(it => bereft(it, id))
  claim fails
    == ((@is_founder(id) and @people.keys().any(other => other != id))
      or not possible.seizers_descend(left, @founding?.founder))
  claim if succeeds { result.name == @name }
  claim if succeeds { result.founding == @founding or result.people.is_empty() }
  claim if succeeds {
    every other, _ in result.people { other != id and @people.has(other) }
  }

  claim if succeeds {
    every other, person in @people {
      other == id or result.people.get(other) == bereft(person, id)
    }
  }

  others = @people.values().filter(it => it.id != id).map(it => Person {
    ..it,
    parents: it.parents.filter(parent => parent != id),
    heir: if it.heir == id { none } else { it.heir },
  })

  prove identical(others, @people.values().filter(it => it.id != id).map(it => bereft(it, id)))
  proof possible.removal_is_possible(@name, @people.values(), @founding, id, others)
  Family(@name, others, if others.is_empty() { none } else { @founding })
}

pub fn Family.renamed(self, name: Str) -> Family {
  claim never panics
  claim terminates
  claim succeeds == possible.is_fit_name(name)
  claim if succeeds { result.name == name and result.founding == @founding }
  claim if succeeds {
    every id: Id { result.people.get(id) == @people.get(id) }
  }

  Family(name, @people.values(), @founding)
}

// This is how a family is saved. It's read back through `Family.new`, so a file that was changed by
// hand meets the same checks as the form.
pub data Register { name: Text, founding: Founding?, people: List<Person> }

pub Founding is Json
pub Register is Json

pub Family is StandIn {
  fn stand_in(self) -> Register {
    claim result.name == @name and result.founding == @founding
    claim is_permutation(result.people, @people.values())

    Register { name: @name, founding: @founding, people: @people.values() }
  }

  fn from_stand_in(take register: Register) -> Family? {
    claim never panics
    claim terminates
    claim (result is not none) == is_possible(register.name, register.people, register.founding)
    claim if result is some(family) {
      family.is_as_entered(register.name, register.people, register.founding)
    }

    Family(register.name, register.people, register.founding) catch _ { return none }
  }
}
