import ./helpers { family_of, house_of_gorm, man, small_family, woman }

test "the blood runs down from the founder, and not to a consort or a stepchild" {
  family = small_family().with_person(man(5, 30, [2]))
  expect family.blood == Set.of([1, 3, 4])
  expect family.people.keys() == [1, 2, 3, 5, 4]
  expect family.children(2) == [3, 5]
}

test "a new founder changes who is of the blood" {
  family = small_family().with_person(woman(2, 2, []), crowned: 18)
  expect family.blood == Set.of([2, 3, 4]) and family.founding?.year == 18
}

test "an impossible life is refused" {
  family = small_family()
  expect family.with_person(Person { ..man(5, 9, []), name: " " }) fails :no_name
  expect family.renamed("é".repeat(41)) fails :long_name
  expect family.renamed("é".repeat(40)).name.char_count() == 40
  expect family.with_person(man(5, 9, [], died: 8)) fails :dies_before_birth(_)
  expect family.with_person(man(5, 9, [], renounced: 8)) fails :renounces_outside_life(_)
  expect family.with_person(man(5, 9, [], died: 10, renounced: 11)) fails :renounces_outside_life(_)
  expect family.with_person(man(5, 9, [], died: 9, renounced: 9)).people.size == 5
}

test "impossible parents are refused, whichever of the two is changed" {
  family = small_family()
  expect family.with_person(man(5, 20, [3])) fails :parent_too_young(_, _)
  expect family.with_person(man(3, 45, [1])) fails :parent_too_young(_, _)
  expect family.with_person(man(3, 20, [4])) fails :parent_too_young(_, _)
  expect family.with_person(man(3, 20, [3])) fails :parent_too_young(_, _)
  expect family.with_person(man(5, 50, [1, 2, 3])) fails :too_many_parents(_)
  expect family.with_person(man(5, 50, [1, 1])) fails :tangled_ids
  expect family.with_person(man(5, 50, [9])) fails :tangled_ids
  expect family_of([man(1, 0, []), man(1, 5, [])]) fails :tangled_ids
}

test "a child may be born in the year after a parent's death, and no later" {
  expect small_family().with_person(man(5, 61, [1])).blood.has(5)
  expect small_family().with_person(man(5, 62, [1])) fails :parent_long_dead(_, _)
}

test "the founder has to be able to reign" {
  family = small_family()
  expect family.with_person(man(1, 1, [])) fails :founder_cannot_reign(_)
  expect family.with_person(man(1, 0, [], died: 60), crowned: 60) fails :founder_cannot_reign(_)
  expect family.with_person(man(1, 0, [], renounced: 0)) fails :founder_cannot_reign(_)
}

test "removing someone cuts their children off, and the founder can only go last" {
  family = small_family().without(3)
  expect family.person(4).parents.is_empty() and family.blood == Set.of([1])
  expect family.without(1) fails :no_founder
  expect family.without(2).without(4).without(1).founding is none
}

test "a seizer has to be eligible after the founding, and a year has one seizure" {
  (name, year, complaint) = each(
    ("Ulf", 66, "Ulf can't seize the crown in 66, without being descended from the founder."),
    ("Ada", 60, "Ada can't seize the crown in 60, in or after the year of death."),
    ("Finn", 44, "Finn can't seize the crown in 44, before being born."),
    ("Gorm", 20, "Gorm can't seize the crown in 20. It has to be after the founding in 20."),
    ("Bo", 65, "Bo and Hal can't both seize the crown in 65."),
    ("Hal", 65, "Hal can't seize the crown twice in 65."),
  )

  _ = house_of_gorm(seizures: [("Hal", 65), (name, year)]) catch problem {
    expect problem.explain() == complaint
    return
  }

  panic("it was accepted")
}

expect house_of_gorm(seizures: [("Ada", 59), ("Finn", 45), ("Gorm", 21)]).person(7).seizes == [45]

test "no change may leave a seizure impossible" {
  family = house_of_gorm(seizures: [("Hal", 65)])
  hal = family.person(8)
  expect family.with_person(Person { ..hal, died: 65 }) fails :seizer_not_eligible(_, 65, :dead)
  expect family.with_person(Person { ..hal, renounced: 65 }) fails :seizer_not_eligible(
    _,
    65,
    :renounced,
  )
  expect family.with_person(Person { ..family.person(4), parents: [9] }) fails :seizer_not_eligible(
    _,
    65,
    :outsider,
  )
  expect family.with_person(family.person(3), crowned: 30) fails :seizer_not_eligible(
    _,
    65,
    :outsider,
  )
  expect family.with_person(hal, crowned: 65) fails :seizes_too_early(_, 65, 65)
  expect family.without(4) fails :seizer_not_eligible(_, 65, :outsider)
  expect family.without(8) == house_of_gorm().without(8)
  expect family.with_person(Person { ..hal, parents: [4, 2] }).without(4).person(8).seizes == [65]
}

test "anyone else in the family can be named as heir, and nobody who isn't in it" {
  family = small_family()
  for id in [1, 2, 4] {
    expect family.with_person(Person { ..family.person(3), heir: id }).person(3).heir == id
  }

  expect family.with_person(Person { ..family.person(3), heir: 3 }) fails :names_self(_)
  expect family.with_person(Person { ..family.person(3), heir: 5 }) fails :names_stranger(_)
}

test "removing someone clears every naming of them, and no other" {
  family = house_of_gorm(namings: [("Ada", "Hal"), ("Dag", "Hal"), ("Bo", "Eve"), ("Hal", "Bo")])
  expect family.without(8) == house_of_gorm(namings: [("Bo", "Eve")]).without(8)
  expect family.without(8).people.values().filter_map(it => it.heir) == [6]
}

test "a newcomer is entered after everyone else" {
  expect small_family().with_newcomer(man(1, 45, [3])).children(3) == [4, 5]
  expect Family.empty().with_newcomer(man(7, 0, []), crowned: 0).people.keys() == [1]
}

test "when the largest id is taken, everyone is renumbered in order to make room" {
  (least, most) = (Int.min_value(), Int.max_value())
  family = family_of([man(7, 0, []), man(most, 20, [7]), woman(least, 20, [7]), man(9, 40, [most])])
  larger = family.with_newcomer(man(0, 20, [7]))
  expect larger.people.keys() == [2, 1, 4, 5, 3] and larger.is_founder(2)
  expect larger.people.values().map(it => it.name) == ["P7", "P{least}", "P{most}", "P0", "P9"]
  expect larger.children(2) == [1, 4, 5] and larger.children(4) == [3]
  expect family.with_newcomer(man(0, 20, []), crowned: 30).is_founder(5)
  expect family.with_newcomer(man(0, 50, [each(2, 8)])) fails :tangled_ids
}

test "a naming follows its heir through a renumbering" {
  most = Int.max_value()
  family = family_of([Person { ..man(7, 0, []), heir: most }, man(9, 20, [7]), man(most, 22, [7])])
  larger = family.with_newcomer(Person { ..man(0, 30, [7]), heir: 9 })
  expect larger.people.values().filter_map(it => it.heir).map(id => larger.person(id).name)
    == ["P{most}", "P9"]
  expect family.with_newcomer(Person { ..man(0, 30, []), heir: 2 }) fails :names_stranger(_)
}
