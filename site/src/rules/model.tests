// Compares the rules with a slow model, which steps through every year and writes out every path of
// descent. It's a second opinion on the order that precedence.stet defines.
import ./custom { Custom }
import ./family { Founding, Register }
import ./helpers { Seed }
import ./person { Id, Person }
import ./succession { Court, Succession }

// Lists a person once for each path that leads to them.
fn every_descent(people: [Person], head: Id, prefers_sons: Bool) -> List<Id> {
  children = people.filter(it => it.parents.has(head)).sorted_by(it => (it.born, it.id))
  favored = children.filter(it => prefers_sons and it.sex == :male)
  var descents: List<Id> = [head]
  for child in favored + children.filter(it => not favored.has(it)) {
    descents += every_descent(people, child.id, prefers_sons)
  }

  descents
}

// `crowned` begins with the founder.
fn claimants(people: [Person], custom: Custom, crowned: [Id], year: Int) -> List<Id> {
  blood = every_descent(people, crowned[0], false)
  by_age = people
    .filter(it => blood.has(it.id) and it.born <= year)
    .filter(it => [it.died, it.renounced].all(end => not (end is some(ended) and ended <= year)))
    .sorted_by(it => (it.born, it.id))
    .map(it => it.id)

  if custom == :oldest_relative { return by_age }
  order = crowned.reversed().flat_map(id => every_descent(people, id, custom == :sons_first))
  by_age.sorted_by(id => order.find(id) else panic("the founder was crowned"))
}

test "every year's ruler and line agree with the model" (seed: Seed) {
  Register { founding, people, .. } = seed.register()
  Founding { founder, year: founded } = founding else panic("it has no founder")
  for custom in Custom.all {
    succession = Succession(seed.family(), custom)
    var ruler: Id? = founder, crowned: List<Id> = [founder]
    for year in seed.years() {
      if year < founded {
        expect succession.ruler_in(year) is none
        continue
      }

      waiting = claimants(people, custom, crowned, year)
      if not waiting.any(id => id == ruler) {
        ruler = waiting.first()
        if ruler is some(id) { crowned.push(id) }
      }

      heirs = claimants(people, custom, crowned, year).filter(id => id != ruler)
      expect succession.court_in(year) == Court { ruler, heirs }
    }
  }
}
