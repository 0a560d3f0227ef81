// Short ways to write a family in a test. Each person is named for their id, as in "P3".
import ./family { Family, Founding }
import ./person { Id, Person, Sex, Year }

pub fn woman(
  id: Id,
  born: Year,
  parents: [Id],
  died: Year? = none,
  renounced: Year? = none,
) -> Person {
  Person { id, name: "P{id}", sex: :female, born, died, renounced, parents }
}

pub fn man(
  id: Id,
  born: Year,
  parents: [Id],
  died: Year? = none,
  renounced: Year? = none,
) -> Person {
  Person { ..woman(id, born, parents, died, renounced), sex: :male }
}

// The first person is the founder, and is crowned at birth.
pub fn family_of(people: [Person]) -> Family {
  Family("Test", people, Founding { founder: people[0].id, year: people[0].born })
}

// The makings of one generated person. The numbers are small, so that twins, deaths in the same
// year and marriages between cousins all come up often.
pub data Seed { sex: Sex, gap: u8, life: u8, renounces: u8, mother: u8, father: u8 }

pub fn grown_from(seeds: [Seed]) -> Family {
  var people: List<Person> = [man(1, 0, [], died: 4)]
  for seed in seeds[..min(seeds.size, 16)] {
    born = people[people.size - 1].born + Int(seed.gap % 3)
    possible = people.filter(it => it.born < born and born <= (it.died else born) + 1)
    picked = [seed.mother, seed.father].filter_map(
      pick => possible.get(Int(pick) % (possible.size + 1))?.id
    )
    life = (Int(seed.life) + 5) % 10
    delay = (Int(seed.renounces) + 12) % 24
    people.push(Person {
      ..man(people.size + 1, born, Set.of(picked).keys()),
      sex: seed.sex,
      died: if life < 9 { born + life } else { none },
      renounced: if delay <= life { born + delay } else { none },
    })
  }

  family_of(people)
}
