import ./custom { Custom }
import ./family { Family }
import ./generated { Seed }
import ./helpers { family_of, man, woman }

fn parting_of(family: Family) -> Parting? {
  first_parting(Succession(family, :eldest_child), Succession(family, :sons_first))
}

test "the claims part at the first death that divides them, and can meet again" {
  family = family_of([
    man(1, 0, [], died: 30), man(2, 20, [1], died: 60), woman(3, 40, [2], died: 70),
    man(4, 42, [2], died: 80), woman(5, 65, [3]),
  ])

  (one, other) = (Succession(family, :eldest_child), Succession(family, :sons_first))
  parting = Parting { year: 60, last_shared: 2 }
  expect first_parting(one, other) == parting
  expect first_reunion(one, other, parting) == 80
}

test "a renunciation can part them too" {
  family = family_of([man(1, 0, [], died: 60, renounced: 50), woman(2, 20, [1]), man(3, 22, [1])])
  expect parting_of(family) == Parting { year: 50, last_shared: 1 }
}

test "so can twins who are born to an empty throne" {
  family = family_of([man(1, 0, [], died: 30), woman(2, 31, [1]), man(3, 31, [1])])
  expect parting_of(family) == Parting { year: 31, last_shared: 1 }
}

test "different lines of heirs aren't a parting while the same person reigns" {
  expect parting_of(family_of([man(1, 0, []), woman(2, 20, [1]), man(3, 22, [1])])) is none
}

test "the parting and the reunion are those that a walk through every year finds" (seed: Seed) {
  successions = Custom.all.map(custom => Succession(seed.family(), custom))
  years = seed.years()
  for one in successions {
    for other in successions {
      year = years.first_where(it => one.ruler_in(it) != other.ruler_in(it)) else {
        expect first_parting(one, other) is none
        continue
      }

      shared = years.filter(it => it < year).filter_map(it => one.ruler_in(it))
      parting = Parting { year, last_shared: shared[shared.size - 1] }
      expect first_parting(one, other) == parting

      reigning = years.filter(it => it > year and one.ruler_in(it) is not none)
      expect first_reunion(one, other, parting)
        == reigning.first_where(it => one.ruler_in(it) == other.ruler_in(it))
    }
  }
}
