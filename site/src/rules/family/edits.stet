// The changes that can be made to a family. Each returns a new one, or is refused.
part of family

// Adds the person, or replaces the one with their id. With `crowned`, they become the founder.
pub fn Family.with_person(self, person: Person, crowned: Year? = none) -> Family {
  claim never panics
  claim terminates
  claim succeeds == @could_have(person, crowned)
  claim if succeeds { result.differs_only_by(self, person, crowned) }

  founding = if crowned is some(year) {
    some(Founding { founder: person.id, year })
  } else {
    @founding
  }

  Family(@name, @people.values().filter(it => it.id != person.id) + [person], founding)
}

pub spec fn Family.could_have(self, person: Person, crowned: Year?) -> Bool {
  others = @people.values().filter(it => it.id != person.id)
  is_possible(@name, others + [person], @founding_after(person, crowned))
}

// This family has `person` just as they were given, and is otherwise as it was `before`.
pub spec fn Family.differs_only_by(self, before: Family, person: Person, crowned: Year?) -> Bool {
  @name == before.name
    and @founding == before.founding_after(person, crowned)
    and @people.get(person.id) == person
    and every id: Id { id == person.id or @people.get(id) == before.people.get(id) }
}

spec fn Family.founding_after(self, person: Person, crowned: Year?) -> Founding? {
  year = crowned else return @founding
  Founding { founder: person.id, year }
}

// Their children stay in the family, with one parent fewer, and whoever named them names nobody.
pub fn Family.without(self, id: Id) -> Family {
  claim never panics
  claim terminates

  // The founder can't be removed, unless they're the last. Nor can someone without whom a seizer
  // wouldn't descend from the founder. Anyone else can.
  spec left = @people.values().filter(it => it.id != id).map(it => bereft(it, id))
  claim fails
    == ((@is_founder(id) and @people.keys().any(other => other != id))
      or not possible.seizers_descend(left, @founding?.founder))
  claim if succeeds { result.name == @name }
  claim if succeeds { result.founding == @founding or result.people.is_empty() }
  claim if succeeds {
    every other, _ in result.people { other != id and @people.has(other) }
  }

  claim if succeeds {
    every other, person in @people {
      other == id or result.people.get(other) == bereft(person, id)
    }
  }

  others = @people.values().filter(it => it.id != id).map(it => Person {
    ..it,
    parents: it.parents.filter(parent => parent != id),
    heir: if it.heir == id { none } else { it.heir },
  })

  prove identical(others, @people.values().filter(it => it.id != id).map(it => bereft(it, id)))
  proof possible.removal_is_possible(@name, @people.values(), @founding, id, others)
  Family(@name, others, if others.is_empty() { none } else { @founding })
}

pub fn Family.renamed(self, name: Str) -> Family {
  claim never panics
  claim terminates
  claim succeeds == possible.is_fit_name(name)
  claim if succeeds { result.name == name and result.founding == @founding }
  claim if succeeds {
    every id: Id { result.people.get(id) == @people.get(id) }
  }

  Family(name, @people.values(), @founding)
}
