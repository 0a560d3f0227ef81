// The checks by which `Family.new` refuses an impossible family. Each claims to accept just what
// its part of possible.stet does.
part of family

fn check_name(name: Str) {
  claim succeeds == possible.is_fit_name(name)

  if name.is_blank() { fail Problem.no_name }
  if name.char_count() > longest_name { fail Problem.long_name }
}

fn check_life(person: Person) {
  claim succeeds == possible.has_possible_life(person)

  check_name(person.name)
  if person.died is some(died) and died < person.born { fail Problem.dies_before_birth(person) }
  if person.renounced is some(year) and not person.born <= year <= (person.died else year) {
    fail Problem.renounces_outside_life(person)
  }
}

fn check_parents(child: Person, people: [Person]) {
  claim succeeds == possible.has_possible_parents(child, people)

  if child.parents.size > 2 { fail Problem.too_many_parents(child) }
  if child.parents is [first, second] and first == second { fail Problem.tangled_ids }
  for parent in people {
    if not child.parents.has(parent.id) { continue }
    if parent.born >= child.born { fail Problem.parent_too_young(parent, child) }
    if parent.died is some(died) and died + 1 < child.born {
      fail Problem.parent_long_dead(parent, child)
    }
  }
}

fn check_founding(founding: Founding?, people: [Person]) {
  claim if possible.have_own_ids(people) {
    succeeds == possible.is_possible_founding(founding, people)
  }

  if people.is_empty() and founding is none { return }
  Founding { founder, year } = founding else fail Problem.no_founder
  person = people.first_where(it => it.id == founder) else fail Problem.no_founder
  if not person.is_living(year) or person.has_renounced(year) {
    fail Problem.founder_cannot_reign(person)
  }
}

fn check_heirs(people: [Person], by_id: Map<Id, Person>) {
  proved require every id: Id { by_id.has(id) == people.any(person => person.id == id) }
  claim succeeds == every namer in people { possible.has_possible_heir(namer, people) }

  for namer in people {
    heir = namer.heir else continue
    if heir == namer.id { fail Problem.names_self(namer) }
    if not by_id.has(heir) { fail Problem.names_stranger(namer) }
  }
}

fn check_seizures(people: [Person], blood: Set<Id>, founding: Founding?) {
  proved require possible.have_own_ids(people), founding is not none or people.is_empty()
  proved require every person in people {
    blood.has(person.id) == possible.descends(person, people, founding?.founder)
  }

  claim succeeds == possible.has_possible_seizures(people, founding)

  founded = founding?.year else return
  for person in people {
    for year in person.seizes {
      if year <= founded { fail Problem.seizes_too_early(person, year, founded) }
      if bar_to(person, blood, year) is some(bar) {
        fail Problem.seizer_not_eligible(person, year, bar)
      }
    }
  }

  check_one_a_year(people)
}

fn check_one_a_year(people: [Person]) {
  proved require possible.have_own_ids(people)
  claim succeeds == possible.is_seized_once_a_year(people)

  var seizers = Map<Year, Size>()
  for at, person in people {
    invariant every year, first in seizers { first < at and people[first].seizes.has(year) }
    invariant every earlier in 0..at {
      possible.has_no_repeats(people[earlier].seizes)
        and every year in people[earlier].seizes { seizers.get(year) == earlier }
    }

    spec before = seizers
    for done, year in person.seizes {
      invariant possible.has_no_repeats(person.seizes[..done])
      invariant every seized: Year {
        if person.seizes[..done].has(seized) {
          seizers.get(seized) == at and not before.has(seized)
        } else {
          seizers.get(seized) == before.get(seized)
        }
      }

      if seizers.get(year) is some(first) { fail Problem.seized_twice(people[first], person, year) }
      seizers[year] = at
    }
  }
}

fn bar_to(person: Person, blood: Set<Id>, year: Year) -> Bar? {
  if not blood.has(person.id) { return :outsider }
  if year < person.born { return :unborn }
  if not person.is_living(year) { return :dead }
  if person.has_renounced(year) { :renounced } else { none }
}
