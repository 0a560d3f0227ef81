import ./helpers { called, family_of, house_of_gorm, man }
import ./samples { Sample }

test "each era says how it came about" {
  succession = Succession(Sample.thorne.family(), :sons_first)
  expect succession.eras.map(era => accession(succession, era)) == [
    "Founds the house in 88, aged 27.",
    "Succeeds his mother Morwen in 112, aged 22.",
    "Nobody is eligible at the death of King Garrick in 119.",
    "Takes the empty throne in 120, at birth.",
    "Succeeds her father Rowan in 159, aged 12.",
    "Succeeds their first cousin Linnet in 174, aged 31.",
    "Nobody is eligible at the death of Monarch Wren in 181.",
  ]
}

fn entries(family: Family) -> List<Text> {
  succession = Succession(family, :eldest_child)
  succession.eras.map(era => entry(succession, era))
}

test "a seizure says from whom, and a later reign says that it's restored" {
  expect entries(house_of_gorm(seizures: [("Cai", 65), ("Dag", 70), ("Finn", 75)]))[2..7] == [
    "Succeeds his mother Ada in 60, aged 20. Deposed after 5 years.",
    "Seizes the crown from his nephew Dag in 65, aged 41. Deposed after 5 years.",
    "Seizes the crown from his uncle Cai in 70, aged 30, and is restored. Deposed after 5 years.",
    "Seizes the crown from his first cousin Dag in 75, aged 30. Dies after 5 years.",
    "Succeeds his first cousin Finn in 80, aged 40, and is restored. Dies after 10 years.",
  ]
}

test "a monarch who dies or renounces in the year of a seizure isn't deposed" {
  family = house_of_gorm(seizures: [("Bo", 50)])
  expect entries(family)[..2] == [
    "Founds the house in 20, aged 20. Dies after 30 years.",
    "Seizes the crown in 50, aged 28, while his sister Ada is passed over. Dies after 35 years.",
  ]

  abdication = entries(family.with_person(Person { ..family.person(1), died: 55, renounced: 50 }))
  expect abdication[0].ends_with("Abdicates after 30 years.")
    and abdication[1] == entries(family)[1]
}

test "a seizure that changes nothing isn't told" {
  expect chronicle(Succession(house_of_gorm(seizures: [("Bo", each(50, 55))]), :sons_first))
    == chronicle(Succession(house_of_gorm(), :sons_first))
}

test "a named heir is said to succeed as one, even if the custom would have chosen them" {
  named = house_of_gorm(namings: [("Ada", "Finn"), ("Finn", "Eve")])
  expect entries(named.with_person(called(named, "Ada").renouncing_in(55)))[1..] == [
    "Succeeds her father Gorm in 50, aged 30. Abdicates after 5 years.",
    "Succeeds his aunt Ada as named heir in 55, aged 10. Dies after 25 years.",
    "Succeeds her first cousin Finn as named heir in 80, aged 38. Dies after 15 years.",
    "Succeeds his first cousin Eve in 95, aged 48.",
  ]
  expect entries(house_of_gorm(namings: [("Ada", "Dag")]))[2]
    == "Succeeds his mother Ada as named heir in 60, aged 20. Dies after 30 years."
}

test "a seizure is told as one, unless the named heir makes it in the year that they succeed" {
  (seizer, year, told) = each(
    ("Cai", 60, "Succeeds his sister Ada as named heir in 60, aged 36."),
    ("Cai", 59, "Seizes the crown from his sister Ada in 59, aged 35."),
    ("Dag", 60, "Seizes the crown in 60, aged 20, while his uncle Cai is passed over."),
  )

  expect entries(house_of_gorm(seizures: [(seizer, year)], namings: [("Ada", "Cai")]))[2]
    .starts_with(told)
}

expect entries(house_of_gorm(seizures: [("Cai", 65)], namings: [("Cai", "Dag")]))[4]
  .starts_with("Succeeds his uncle Cai as named heir in 88, aged 48, and is restored.")

test "a naming isn't told if the namer never reigns, or the heir comes to an empty throne" {
  expect chronicle(Succession(house_of_gorm(namings: [("Ada", "Cai")]), :sons_first))
    == chronicle(Succession(house_of_gorm(), :sons_first))
  namer = Person { ..man(1, 0, [], died: 30), heir: 2 }
  expect entries(family_of([namer, man(2, 31, [1])]))[2]
    == "Takes the empty throne in 31, at birth."
}

test "a biography lists the seizures in order" {
  family = house_of_gorm(seizures: [("Cai", 75), ("Cai", 65), ("Cai", 70), ("Hal", 200)])
  expect [4, 8].map(id => biography(family, family.person(id))) == [
    "Son of Gorm. Born in 24, seizes the crown in 65, 70 and 75, dies in 88.",
    "Son of Cai. Born in 47, seizes the crown in 200.",
  ]
}

test "a parting names its cause" {
  family = Sample.varrow.family()
  expect parting_headline(family, Parting { year: 452, last_shared: 3 })
    == "The claims part in 452, at the death of King Edmer."
  expect parting_headline(family, Parting { year: 497, last_shared: 13 })
    == "The claims part in 497, at the abdication of Queen Elspeth."
  expect parting_headline(Sample.thorne.family(), Parting { year: 120, last_shared: 3 })
    == "The claims part in 120, over the throne left empty at the death of King Garrick."
}

test "a monarch who renounces in the year of their death is said to die" {
  succession = Succession(family_of([man(1, 0, [], died: 30, renounced: 30)]), :eldest_child)
  expect succession.eras.map(era => entry(succession, era)) == [
    "Founds the house in 0, at birth. Dies after 30 years.",
    "Nobody is eligible at the death of King P1 in 30.",
  ]
}

test "someone has been born in the year of their birth" {
  family = family_of([man(1, 0, []), man(2, 20, [1], died: 20), man(3, 20, [])])
  court = Succession(family, :eldest_child).court_in(20)
  expect [2, 3].map(id => standing(family, court, family.person(id), 20))
    == ["Has died", "Not descended from the founder"]
}

test "everyone has a place, or a reason for having none" {
  family = Sample.varrow.family()
  court = Succession(family, :eldest_child).court_in(436)
  expect [3, 9, 13, 1, 2, 7].map(id => standing(family, court, family.person(id), 436)) == [
    "Wears the crown",
    "2nd in line",
    "Not yet born",
    "Has died",
    "Not descended from the founder",
    "Has renounced",
  ]
}

expect news(Sample.varrow.family(), 407) == "Liora is born. Rosamund is born."
expect news(Sample.varrow.family(), 436) == "Corvin renounces."

expect [1, 3, 4, 11, 13, 22, 112].map(ordinal)
  == ["1st", "3rd", "4th", "11th", "13th", "22nd", "112th"]
