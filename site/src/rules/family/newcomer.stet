// Adds someone to a family, and finds them an id.
part of family

// Adds someone new, whose own id is ignored. They get one after everyone else's, since that's what
// makes them the younger of two who share a year.
pub fn Family.with_newcomer(self, person: Person, crowned: Year? = none) -> Family {
  claim succeeds == @could_add(person, crowned)
  claim if succeeds { result.adds_only(self, person, crowned) }

  (family, newcomer) = @making_room_for(person)
  family.with_person(newcomer, crowned)
}

pub spec fn Family.could_add(self, person: Person, crowned: Year?) -> Bool {
  (family, newcomer) = @making_room_for(person)
  family.could_have(newcomer, crowned)
}

// This family is as it was `before`, with `person` entered last.
pub spec fn Family.adds_only(self, before: Family, person: Person, crowned: Year?) -> Bool {
  (family, newcomer) = before.making_room_for(person)
  @differs_only_by(family, newcomer, crowned)
}

// A file can give someone the largest id that there is, and only then is the family renumbered.
fn Family.making_room_for(self, person: Person) -> (Family, Person) {
  claim never panics
  claim terminates
  claim every id, _ in result.0.people { id < result.1.id }
  claim if @people.has(Int.max_value()) {
    identical(result.0, @renumbered())
      and result.1 == Person { ..@renumber(person), id: result.1.id }
  } else {
    identical(result.0, self) and result.1 == Person { ..person, id: result.1.id }
  }

  is_full = @people.has(Int.max_value())
  family = if is_full { @renumbered() } else { copy self }
  var newcomer = if is_full { @renumber(person) } else { person }
  newcomer.id = (family.people.keys().max() else 0) + 1
  (family, newcomer)
}

// The same family, with ids that count from 1 in the order that they had.
fn Family.renumbered(self) -> Family {
  claim never panics
  claim terminates
  claim not result.people.has(Int.max_value())
  claim result.is_as_entered(
    @name,
    @people.values().map(it => @renumber(it)),
    @renumbered_founding(),
  )

  people = @people.values().map(it => @renumber(it))
  proof renumbering_is_possible(self, people)
  Family(@name, people, @renumbered_founding()) catch _ { panic("only the ids have changed") }
}

fn Family.renumbered_founding(self) -> Founding? {
  claim result?.year == @founding?.year
  claim if @founding is some(founding) { result?.founder == @number_of(founding.founder) }

  @founding.map(it => Founding { ..it, founder: @number_of(it.founder) })
}

fn Family.renumber(self, person: Person) -> Person {
  claim Person { ..result, id: person.id, parents: person.parents, heir: person.heir } == person
  claim result.id == @number_of(person.id) and result.parents.size == person.parents.size
  claim every at, parent in person.parents { result.parents[at] == @number_of(parent) }
  claim if person.heir is some(heir) {
    result.heir == @number_of(heir)
  } else {
    result.heir is none
  }

  Person {
    ..person,
    id: @number_of(person.id),
    parents: person.parents.map(id => @number_of(id)),
    heir: person.heir.map(id => @number_of(id)),
  }
}

// A stranger gets 0, so that they're never taken for one of the family.
fn Family.number_of(self, id: Id) -> Id {
  claim (result == 0) == not @people.has(id)
  claim 0 <= result <= @people.size

  if @people.has(id) { @people.keys().count(other => other <= id) } else { 0 }
}

// Renumbering never merges two people, or changes who was entered first.
pub proof fn numbers_keep_order(family: Family, one: Id, other: Id) {
  claim if family.people.has(one) and family.people.has(other) {
    (family.number_of(one) < family.number_of(other)) == (one < other)
      and (family.number_of(one) == family.number_of(other)) == (one == other)
  }
}
