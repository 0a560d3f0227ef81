// Short ways to write a family in a test. Each person is named for their id, as in "P3".
import random
import ./family { Family, Founding, Register }
import ./person { Id, Person, Sex, Year }

pub fn woman(
  id: Id,
  born: Year,
  parents: [Id],
  died: Year? = none,
  renounced: Year? = none,
) -> Person {
  Person { id, name: "P{id}", sex: :female, born, died, renounced, parents }
}

pub fn man(
  id: Id,
  born: Year,
  parents: [Id],
  died: Year? = none,
  renounced: Year? = none,
) -> Person {
  Person { ..woman(id, born, parents, died, renounced), sex: :male }
}

// The first person is the founder, and is crowned at birth.
pub fn family_of(people: [Person]) -> Family {
  Family("Test", people, Founding { founder: people[0].id, year: people[0].born })
}

// Gorm is crowned in 20. His children are Ada, Bo and Cai. Ada has Dag and Eve, Bo has Finn, and
// Cai has Hal. Ulf is nobody's kin, so he's never eligible.
// Each seizure is a name and a year, and each naming is a namer and their heir.
pub fn house_of_gorm(
  seizures: [(Str, Year)] = [],
  namings: [(Str, Str)] = [],
  has_ulf: Bool = true,
) -> Family {
  members = [
    ("Gorm", man(1, 0, [], died: 50)), ("Ada", woman(2, 20, [1], died: 60)),
    ("Bo", man(3, 22, [1], died: 85)), ("Cai", man(4, 24, [1], died: 88)),
    ("Dag", man(5, 40, [2], died: 90)), ("Eve", woman(6, 42, [2], died: 95)),
    ("Finn", man(7, 45, [3], died: 80)), ("Hal", man(8, 47, [4])),
    ("Ulf", man(9, 18, [], died: 70)),
  ].filter(((name, _)) => has_ulf or name != "Ulf")

  people = members.map(((name, person)) => {
    Person { ..person, name, seizes: seizures.filter(it => it.0 == name).map(it => it.1) }
  })

  var family = Family("Gorm", people, Founding { founder: 1, year: 20 })
  for (namer, heir) in namings {
    family = family.with_person(Person { ..called(family, namer), heir: called(family, heir).id })
  }

  family
}

// A house in which everyone has three sons, until the last generation. It has the same founding
// as the House of Gorm.
pub fn threes(generations: Int) -> Family {
  var people: List<Person> = [man(1, 0, [], died: 60)]
  for id in 2..=(3.pow(generations) - 1) / 2 {
    father = copy people[(id + 1) / 3 - 1]
    people.push(man(id, father.born + 25, [father.id], died: father.born + 85))
  }

  named = people.map(it => Person { ..it, name: "Person {it.id}" })
  Family("Threes", named, Founding { founder: 1, year: 20 })
}

pub fn called(family: Family, name: Str) -> Person {
  family.people.values().first_where(it => it.name == name) else panic("nobody has that name")
}

// The makings of a generated family, of up to 17 people, 9 seizures and 17 namings.
pub data Seed { luck: u32, size: u8, unrest: u8 = 0, favor: u8 = 0 }

// A possible family, as it might be entered or found in a file. Anyone may be its founder, and
// neither the ids nor the list follow the order of birth.
pub fn Seed.register(self) -> Register {
  var rng = random.new(@luck)
  var ids = List.filled_by(Int(@size % 17) + 1, i => 3 * i - 6)
  rng.shuffle(edit ids)

  start = [0, -9, -999_999, 999_940][rng.below(4)]
  var people: List<Person> = [man(ids[0], start, [], died: start + 4)]
  for id in ids[1..] { people.push(born_after(people, id, edit rng)) }

  // An early founder is likelier, since they leave more heirs.
  able = people.filter(it => it.died != it.born and it.renounced != it.born)
  founder = copy able[rng.below(1 + rng.below(min(able.size, 6)))]
  reign_ends = min(founder.renounced else founder.died else 999_999, founder.born + 5)
  year = founder.born + rng.below(reign_ends - founder.born)

  rng.shuffle(edit people)
  founding = Founding { founder: founder.id, year }
  for _ in 0..@unrest % 10 { add_seizure(edit people, founding, edit rng) }

  // Anyone may be named, whether or not they could ever reign.
  for _ in 0..@favor % 32 {
    (namer, heir) = (rng.below(people.size), rng.below(people.size))
    if namer != heir { people[namer].heir = people[heir].id }
  }

  Register { name: "Test", founding, people }
}

// Picks a year that's free, and someone who is eligible in it, if there's anyone.
fn add_seizure(edit people: List<Person>, founding: Founding, edit rng: random.Rng) {
  year = founding.year + 1 + rng.below(16)
  if people.any(it => it.seizes.has(year)) { return }

  var blood: List<Id> = [founding.founder]
  for person in people.sorted_by(it => it.born) {
    if person.parents.any(id => blood.has(id)) { blood.push(person.id) }
  }

  able = people
    .filter(it => blood.has(it.id) and it.born <= year < (it.renounced else it.died else 999_999))
    .map(it => it.id)
  if able.is_empty() { return }
  seizer = able[rng.below(able.size)]
  for edit person in people {
    if person.id == seizer { person.seizes.push(year) }
  }
}

// The numbers are small, so that twins, deaths in the same year and marriages between cousins all
// come up often.
fn born_after(elders: [Person], id: Id, edit rng: random.Rng) -> Person {
  born = elders[elders.size - 1].born + rng.below(3)
  possible = elders.filter(it => it.born < born and born <= (it.died else born) + 1)
  var parents = Set<Id>()
  for _ in 0..2 {
    if possible.get(rng.below(possible.size + 1)) is some(parent) { parents.add(parent.id) }
  }

  (life, delay) = (rng.below(10), rng.below(24))
  Person {
    ..man(id, born, parents.keys()),
    sex: Sex.all[rng.below(3)],
    died: if life < 9 { born + life } else { none },
    renounced: if delay <= life { born + delay } else { none },
  }
}

pub fn Seed.family(self) -> Family {
  Register { name, founding, people } = @register()
  Family(name, people, founding)
}

// Every year from before the first birth until after the last death or seizure.
pub fn Seed.years(self) -> List<Int> {
  events = @register().people.flat_map(it => it.seizes + [it.born]).map(it => Int(it)).sorted()
  List.filled_by(events[events.size - 1] - events[0] + 12, i => events[0] - 1 + i)
}

test "the generated families often have each of the awkward shapes" {
  var seen = Map<Text, Int>()
  for luck in 0..200 {
    Register { founding, people, .. } = Seed { luck: u32(luck), size: u8(luck) }.register()
    Founding { founder: id, year } = founding else panic("it has no founder")
    founder = people.first_where(it => it.id == id) else panic("its founder is missing")
    is_sibling = people.map(it => it.id != id and it.parents.any(p => founder.parents.has(p)))
    for (shape, is_there) in [
      ("a founder with parents", not founder.parents.is_empty()),
      ("a founder with siblings", is_sibling.has(true)),
      ("a child born before the founding", people.any(it => it.parents.has(id) and it.born < year)),
      ("a child entered before a parent", people.any(it => it.parents.any(p => p > it.id))),
      ("a list that's out of order", people != people.sorted_by(it => it.born)),
      ("a founding below zero", year < 0),
      ("a life across zero", people.any(it => it.born < 0 and (it.died else 1) > 0)),
    ] {
      seen.get_or_insert(shape, 0) += Int(is_there)
    }
  }

  expect seen.keys().filter(shape => (seen.get(shape) else 0) < 10) == []
}
