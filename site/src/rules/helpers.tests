// Short ways to write a family in a test. Each person is named for their id, as in "P3".
import ./family { Family, Founding }
import ./person { Id, Person, Sex, Year }

pub fn woman(
  id: Id,
  born: Year,
  parents: [Id],
  died: Year? = none,
  renounced: Year? = none,
) -> Person {
  Person { id, name: "P{id}", sex: :female, born, died, renounced, parents }
}

pub fn man(
  id: Id,
  born: Year,
  parents: [Id],
  died: Year? = none,
  renounced: Year? = none,
) -> Person {
  Person { ..woman(id, born, parents, died, renounced), sex: :male }
}

// The first person is the founder, and is crowned at birth.
pub fn family_of(people: [Person]) -> Family {
  Family("Test", people, Founding { founder: people[0].id, year: people[0].born })
}
