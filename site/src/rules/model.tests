// Compares the rules with a slow model, which steps through every year and writes out every path of
// descent. It's a second opinion on the order that precedence.stet defines.
import ./custom { Custom }
import ./family { Founding, Register }
import ./helpers { Seed }
import ./person { Id, Person }
import ./succession { Court, Succession }

// Lists a person once for each path that leads to them.
fn every_descent(people: [Person], head: Id, prefers_sons: Bool) -> List<Id> {
  children = people.filter(it => it.parents.has(head)).sorted_by(it => (it.born, it.id))
  favored = children.filter(it => prefers_sons and it.sex == :male)
  var descents: List<Id> = [head]
  for child in favored + children.filter(it => not favored.has(it)) {
    descents += every_descent(people, child.id, prefers_sons)
  }

  descents
}

// `crowned` begins with the founder.
fn claimants(people: [Person], custom: Custom, crowned: [Id], year: Int) -> List<Id> {
  blood = every_descent(people, crowned[0], false)
  by_age = people
    .filter(it => blood.has(it.id) and it.born <= year)
    .filter(it => [it.died, it.renounced].all(end => not (end is some(ended) and ended <= year)))
    .sorted_by(it => (it.born, it.id))
    .map(it => it.id)

  if custom == :oldest_relative { return by_age }
  order = crowned.reversed().flat_map(id => every_descent(people, id, custom == :sons_first))
  by_age.sorted_by(id => order.find(id) else panic("the founder was crowned"))
}

test "every year's ruler and line agree with the model" (seed: Seed) {
  compare_with_model(Seed { ..seed, unrest: 0 })
  compare_with_model(seed)
}

fn compare_with_model(seed: Seed) {
  Register { founding, people, .. } = seed.register()
  Founding { founder, year: founded } = founding else panic("it has no founder")
  for custom in Custom.all {
    succession = Succession(seed.family(), custom)
    var ruler: Id? = founder, crowned: List<Id> = [founder]
    var at_first_reign = Map<Id, List<Id>>(), beginnings = List<(Int, Id?)>()
    at_first_reign[founder] = crowned
    for year in seed.years() {
      if year < founded {
        expect succession.ruler_in(year) is none
        continue
      }

      waiting = claimants(people, custom, crowned, year)
      lawful = if waiting.any(id => id == ruler) { ruler } else { waiting.first() }
      seizer = people.first_where(it => it.seizes.any(seized => seized == year))?.id
      next = if seizer is none { lawful } else { seizer }
      if next != ruler {
        ruler = next
        beginnings.push((year, if next == lawful { none } else { lawful }))
        if next is some(id) { crowned = at_first_reign.get_or_insert(id, crowned + [id]) }
      }

      heirs = claimants(people, custom, crowned, year).filter(id => id != ruler)
      deposed = heirs.filter(id => at_first_reign.has(id))
      expect succession.court_in(year) == Court { ruler, heirs, deposed }
    }

    expect succession.eras[1..].map(era => (Int(era.from), era.displaced)) == beginnings
  }
}

test "the generated families often have each kind of seizure and restoration" {
  var seen = Map<Text, Int>()
  for luck in 0..256 {
    family = Seed { luck: u32(luck), size: u8(luck), unrest: u8(luck) }.family()
    succession = Succession(family, :eldest_child)
    for at, era in succession.eras {
      ruler = era.ruler else continue
      is_restored = succession.eras[..at].any(it => it.ruler == ruler)
      before = succession.ruler_in(era.from - 1)
      seizes = family.person(ruler).seizes
      for (kind, is_there) in [
        ("a deposition", era.displaced is not none and era.displaced == before),
        ("a passing over", era.displaced is not none and era.displaced != before),
        ("a seizure by the heir", era.displaced is none and seizes.has(era.from)),
        ("a seizure by the monarch", seizes.any(year => year != era.from and era.covers(year))),
        ("a restoration by custom", is_restored and era.displaced is none),
        ("a restoration by force", is_restored and era.displaced is not none),
      ] {
        seen.get_or_insert(kind, 0) += Int(is_there)
      }
    }
  }

  expect seen.keys().filter(kind => (seen.get(kind) else 0) < 10) == []
}
