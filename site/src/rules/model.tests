// Compares the rules with a slow model, which steps through every year and writes out every path of
// descent. It's a second opinion on the order that precedence.stet defines.
import ./custom { Custom }
import ./family { Family, Founding, Register }
import ./generated { Seed }
import ./person { Id, Person }
import ./succession { Court, Succession }

// Lists a person once for each path that leads to them.
fn every_descent(people: [Person], head: Id, prefers_sons: Bool) -> List<Id> {
  children = people.filter(it => it.parents.has(head)).sorted_by(it => (it.born, it.id))
  favored = children.filter(it => prefers_sons and it.sex == :male)
  var descents: List<Id> = [head]
  for child in favored + children.filter(it => not favored.has(it)) {
    descents += every_descent(people, child.id, prefers_sons)
  }

  descents
}

// `crowned` begins with the founder.
fn claimants(people: [Person], custom: Custom, crowned: [Id], year: Int) -> List<Id> {
  blood = every_descent(people, crowned[0], false)
  by_age = people
    .filter(it => blood.has(it.id) and it.born <= year)
    .filter(it => [it.died, it.renounced].all(end => not (end is some(ended) and ended <= year)))
    .sorted_by(it => (it.born, it.id))
    .map(it => it.id)

  if custom == :oldest_relative { return by_age }
  order = crowned.reversed().flat_map(id => every_descent(people, id, custom == :sons_first))
  by_age.sorted_by(id => order.find(id) else panic("the founder was crowned"))
}

// Whom the wearer of the crown has named, if they're one of those who are waiting.
fn favorite(people: [Person], wearer: Id?, waiting: [Id]) -> Id? {
  waiting.first_where(id => people.any(it => it.id == wearer and it.heir == id))
}

test "every year's ruler and line agree with the model" (seed: Seed) {
  compare_with_model(Seed { ..seed, unrest: 0, favor: 0 })
  compare_with_model(Seed { ..seed, unrest: 0 })
  compare_with_model(Seed { ..seed, favor: 0 })
  compare_with_model(seed)
}

fn compare_with_model(seed: Seed) {
  Register { founding, people, .. } = seed.register()
  Founding { founder, year: founded } = founding else panic("it has no founder")
  for custom in Custom.all {
    succession = Succession(seed.family(), custom)
    var ruler: Id? = founder, crowned: List<Id> = [founder]
    var at_first_reign = Map<Id, List<Id>>(), beginnings = List<(Int, Id?)>()
    at_first_reign[founder] = crowned
    for year in seed.years() {
      if year < founded {
        expect succession.ruler_in(year) is none
        continue
      }

      waiting = claimants(people, custom, crowned, year)
      favored = favorite(people, ruler, waiting)
      successor = if favored is none { waiting.first() } else { favored }
      lawful = if waiting.any(id => id == ruler) { ruler } else { successor }
      seizer = people.first_where(it => it.seizes.any(seized => seized == year))?.id
      next = if seizer is none { lawful } else { seizer }
      if next != ruler {
        ruler = next
        beginnings.push((year, if next == lawful { none } else { lawful }))
        if next is some(id) { crowned = at_first_reign.get_or_insert(id, crowned + [id]) }
      }

      by_custom = claimants(people, custom, crowned, year).filter(id => id != ruler)
      named = favorite(people, ruler, by_custom)
      heirs = by_custom.filter(id => id == named) + by_custom.filter(id => id != named)
      deposed = heirs.filter(id => at_first_reign.has(id))
      expect succession.court_in(year) == Court { ruler, heirs, deposed, named }
    }

    expect succession.eras[1..].map(era => (Int(era.from), era.displaced)) == beginnings
  }
}

test "under a custom that never crowns the namer, a naming changes no reign and no line" (
  seed: Seed,
) {
  family = seed.family()
  for custom in Custom.all {
    named = Succession(family, custom)
    people = family.people.values().map(person => {
      if named.eras.any(era => era.ruler == person.id) {
        person
      } else {
        Person { ..person, heir: none }
      }
    })

    plain = Succession(Family(family.name, people, family.founding), custom)
    expect named.eras == plain.eras
    for year in seed.years() { expect named.court_in(year) == plain.court_in(year) }
  }
}
