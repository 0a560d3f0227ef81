// Short ways to write a family in a test. Each person is named for their id, as in "P3".
import ./family { Family, Founding }
import ./person { Id, Person, Year }

pub fn woman(
  id: Id,
  born: Year,
  parents: [Id],
  died: Year? = none,
  renounced: Year? = none,
) -> Person {
  Person { id, name: "P{id}", sex: :female, born, died, renounced, parents }
}

pub fn man(
  id: Id,
  born: Year,
  parents: [Id],
  died: Year? = none,
  renounced: Year? = none,
) -> Person {
  Person { ..woman(id, born, parents, died, renounced), sex: :male }
}

// The first person is the founder, and is crowned at birth.
pub fn family_of(people: [Person]) -> Family {
  Family("Test", people, Founding { founder: people[0].id, year: people[0].born })
}

// Gorm is crowned in 20. His children are Ada, Bo and Cai. Ada has Dag and Eve, Bo has Finn, and
// Cai has Hal. Ulf is nobody's kin, so he's never eligible.
// Each seizure is a name and a year, and each naming is a namer and their heir.
pub fn house_of_gorm(
  seizures: [(Str, Year)] = [],
  namings: [(Str, Str)] = [],
  has_ulf: Bool = true,
) -> Family {
  members = [
    ("Gorm", man(1, 0, [], died: 50)), ("Ada", woman(2, 20, [1], died: 60)),
    ("Bo", man(3, 22, [1], died: 85)), ("Cai", man(4, 24, [1], died: 88)),
    ("Dag", man(5, 40, [2], died: 90)), ("Eve", woman(6, 42, [2], died: 95)),
    ("Finn", man(7, 45, [3], died: 80)), ("Hal", man(8, 47, [4])),
    ("Ulf", man(9, 18, [], died: 70)),
  ].filter(((name, _)) => has_ulf or name != "Ulf")

  people = members.map(((name, person)) => {
    Person { ..person, name, seizes: seizures.filter(it => it.0 == name).map(it => it.1) }
  })

  var family = Family("Gorm", people, Founding { founder: 1, year: 20 })
  for (namer, heir) in namings {
    family = family.with_person(Person { ..called(family, namer), heir: called(family, heir).id })
  }

  family
}

// A house in which everyone has three sons, until the last generation. It has the same founding
// as the House of Gorm.
pub fn threes(generations: Int) -> Family {
  var people: List<Person> = [man(1, 0, [], died: 60)]
  for id in 2..=(3.pow(generations) - 1) / 2 {
    father = copy people[(id + 1) / 3 - 1]
    people.push(man(id, father.born + 25, [father.id], died: father.born + 85))
  }

  named = people.map(it => Person { ..it, name: "Person {it.id}" })
  Family("Threes", named, Founding { founder: 1, year: 20 })
}

pub fn called(family: Family, name: Str) -> Person {
  family.people.values().first_where(it => it.name == name) else panic("nobody has that name")
}

// The founder (1) and his consort (2) have a son (3), who has a daughter (4).
pub fn small_family() -> Family {
  family_of([man(1, 0, [], died: 60), woman(4, 45, [3]), woman(2, 2, []), man(3, 20, [1, 2])])
}
