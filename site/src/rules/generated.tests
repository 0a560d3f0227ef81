// Families that are made from a seed, for the tests that take generated inputs.
import random
import ./family { Family, Founding, Register }
import ./helpers { man }
import ./person { Id, Person, Sex }
import ./succession { Succession }

// The makings of a generated family, of up to 17 people, 9 seizures and 17 namings.
pub data Seed { luck: u32, size: u8, unrest: u8 = 0, favor: u8 = 0 }

// A possible family, as it might be entered or found in a file. Anyone may be its founder, and
// neither the ids nor the list follow the order of birth.
pub fn Seed.register(self) -> Register {
  var rng = random.new(@luck)
  var ids = List.filled_by(Int(@size % 17) + 1, i => 3 * i - 6)
  rng.shuffle(edit ids)

  start = [0, -9, -999_999, 999_940][rng.below(4)]
  var people: List<Person> = [man(ids[0], start, [], died: start + 4)]
  for id in ids[1..] { people.push(born_after(people, id, edit rng)) }

  // An early founder is likelier, since they leave more heirs.
  able = people.filter(it => it.died != it.born and it.renounced != it.born)
  founder = copy able[rng.below(1 + rng.below(min(able.size, 6)))]
  reign_ends = min(founder.renounced else founder.died else 999_999, founder.born + 5)
  year = founder.born + rng.below(reign_ends - founder.born)

  rng.shuffle(edit people)
  founding = Founding { founder: founder.id, year }
  for _ in 0..@unrest % 10 { add_seizure(edit people, founding, edit rng) }

  // Anyone may be named, whether or not they could ever reign.
  for _ in 0..@favor % 32 {
    (namer, heir) = (rng.below(people.size), rng.below(people.size))
    if namer != heir { people[namer].heir = people[heir].id }
  }

  Register { name: "Test", founding, people }
}

// Picks a year that's free, and someone who is eligible in it, if there's anyone.
fn add_seizure(edit people: List<Person>, founding: Founding, edit rng: random.Rng) {
  year = founding.year + 1 + rng.below(16)
  if people.any(it => it.seizes.has(year)) { return }

  var blood: List<Id> = [founding.founder]
  for person in people.sorted_by(it => it.born) {
    if person.parents.any(id => blood.has(id)) { blood.push(person.id) }
  }

  able = people
    .filter(it => blood.has(it.id) and it.born <= year < (it.renounced else it.died else 999_999))
    .map(it => it.id)
  if able.is_empty() { return }
  seizer = able[rng.below(able.size)]
  for edit person in people {
    if person.id == seizer { person.seizes.push(year) }
  }
}

// The numbers are small, so that twins, deaths in the same year and marriages between cousins all
// come up often.
fn born_after(elders: [Person], id: Id, edit rng: random.Rng) -> Person {
  born = elders[elders.size - 1].born + rng.below(3)
  possible = elders.filter(it => it.born < born and born <= (it.died else born) + 1)
  var parents = Set<Id>()
  for _ in 0..2 {
    if possible.get(rng.below(possible.size + 1)) is some(parent) { parents.add(parent.id) }
  }

  (life, delay) = (rng.below(10), rng.below(24))
  Person {
    ..man(id, born, parents.keys()),
    sex: Sex.all[rng.below(3)],
    died: if life < 9 { born + life } else { none },
    renounced: if delay <= life { born + delay } else { none },
  }
}

pub fn Seed.family(self) -> Family {
  Register { name, founding, people } = @register()
  Family(name, people, founding)
}

// Every year from before the first birth until after the last death or seizure.
pub fn Seed.years(self) -> List<Int> {
  events = @register().people.flat_map(it => it.seizes + [it.born]).map(it => Int(it)).sorted()
  List.filled_by(events[events.size - 1] - events[0] + 12, i => events[0] - 1 + i)
}

// How often each kind of thing has come up.
type Tally { counts: Map<Text, Int> = Map() }

// Each sighting is a kind, and whether it's there.
fn Tally.add(edit self, sightings: [(Str, Bool)]) {
  for (kind, is_there) in sightings { @counts.get_or_insert(kind, 0) += Int(is_there) }
}

fn Tally.rare(self) -> List<Text> {
  @counts.keys().filter(kind => (@counts.get(kind) else 0) < 10)
}

test "the generated families often have each of the awkward shapes" {
  var tally = Tally {}
  for luck in 0..200 {
    Register { founding, people, .. } = Seed { luck: u32(luck), size: u8(luck) }.register()
    Founding { founder: id, year } = founding else panic("it has no founder")
    founder = people.first_where(it => it.id == id) else panic("its founder is missing")
    is_sibling = people.map(it => it.id != id and it.parents.any(p => founder.parents.has(p)))
    tally.add([
      ("a founder with parents", not founder.parents.is_empty()),
      ("a founder with siblings", is_sibling.has(true)),
      ("a child born before the founding", people.any(it => it.parents.has(id) and it.born < year)),
      ("a child entered before a parent", people.any(it => it.parents.any(p => p > it.id))),
      ("a list that's out of order", people != people.sorted_by(it => it.born)),
      ("a founding below zero", year < 0),
      ("a life across zero", people.any(it => it.born < 0 and (it.died else 1) > 0)),
    ])
  }

  expect tally.rare() == []
}

test "the generated families often have each kind of seizure and restoration" {
  var tally = Tally {}
  for luck in 0..256 {
    family = Seed { luck: u32(luck), size: u8(luck), unrest: u8(luck) }.family()
    succession = Succession(family, :eldest_child)
    for at, era in succession.eras {
      ruler = era.ruler else continue
      is_restored = succession.eras[..at].any(it => it.ruler == ruler)
      before = succession.ruler_in(era.from - 1)
      seizes = family.person(ruler).seizes
      tally.add([
        ("a deposition", era.displaced is not none and era.displaced == before),
        ("a passing over", era.displaced is not none and era.displaced != before),
        ("a seizure by the heir", era.displaced is none and seizes.has(era.from)),
        ("a seizure by the monarch", seizes.any(year => year != era.from and era.covers(year))),
        ("a restoration by custom", is_restored and era.displaced is none),
        ("a restoration by force", is_restored and era.displaced is not none),
      ])
    }
  }

  expect tally.rare() == []
}

test "the generated families often have each kind of naming" {
  var tally = Tally {}
  for luck in 0..1024 {
    byte = u8.wrap(luck)
    family = Seed { luck: u32(luck), size: byte, unrest: byte, favor: 31 }.family()
    succession = Succession(family, :eldest_child)
    for at, era in succession.eras {
      namer = succession.ruler_in(era.from - 1) else continue
      heir = family.person(namer).heir else continue
      is_peaceful = era.ruler == heir and era.displaced is none
      has_reigned = succession.eras[..at].any(it => it.ruler == heir)
      tally.add([
        ("a named heir who succeeds", is_peaceful),
        ("a named heir who is restored", is_peaceful and has_reigned),
        ("a named heir who is passed over", era.displaced == heir),
        ("a named heir who deposes the namer", era.ruler == heir and era.displaced == namer),
        ("a named heir who isn't of the blood", not family.blood.has(heir)),
        ("a named heir who isn't living", not family.person(heir).is_living(era.from)),
      ])
    }
  }

  expect tally.rare() == []
}
