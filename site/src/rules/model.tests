// Compares the rules with a slow model, which steps through every year and writes out every path of
// descent. The claims don't cover the order of the line, so this is what checks it.
import ./custom { Custom }
import ./helpers { Seed, grown_from }
import ./person { Id, Person }
import ./succession { Court, Succession }

// Lists a person once for each path that leads to them.
fn every_descent(people: [Person], head: Id, prefers_sons: Bool) -> List<Id> {
  children = people.filter(it => it.parents.has(head)).sorted_by(it => (it.born, it.id))
  favored = children.filter(it => prefers_sons and it.sex == :male)
  var descents: List<Id> = [head]
  for child in favored + children.filter(it => not favored.has(it)) {
    descents += every_descent(people, child.id, prefers_sons)
  }

  descents
}

fn claimants(people: [Person], custom: Custom, crowned: [Id], year: Int) -> List<Id> {
  blood = every_descent(people, 1, false)
  by_age = people
    .filter(it => blood.has(it.id) and it.born <= year)
    .filter(it => year < (it.died else 999) and year < (it.renounced else 999))
    .sorted_by(it => (it.born, it.id))
    .map(it => it.id)

  if custom == :oldest_relative { return by_age }
  order = crowned.reversed().flat_map(id => every_descent(people, id, custom == :sons_first))
  by_age.sorted_by(id => order.find(id) else panic("the founder was crowned"))
}

test "every year's ruler and line agree with the model" (seeds: List<Seed>, custom: Custom) {
  family = grown_from(seeds)
  succession = Succession(family, custom)
  var ruler: Id? = 1, crowned: List<Id> = [1]
  for year in 0..45 {
    waiting = claimants(family.people.values(), custom, crowned, year)
    if not waiting.any(id => id == ruler) {
      ruler = waiting.first()
      if ruler is some(id) { crowned.push(id) }
    }

    heirs = claimants(family.people.values(), custom, crowned, year).filter(id => id != ruler)
    expect succession.court_in(year) == Court { ruler, heirs }
  }
}
