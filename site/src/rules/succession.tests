import ./helpers { called, family_of, house_of_gorm, man, woman }
import ./person { Person }

// Writes the eras as in "Dag 60, Cai 65 by force, empty 88", with the year in which each begins.
fn reigns(family: Family, custom: Custom = :eldest_child) -> Text {
  Succession(family, custom).eras
    .map(era => {
      name = era.ruler.map(id => family.person(id).name) else "empty"
      if era.displaced is none { "{name} {era.from}" } else { "{name} {era.from} by force" }
    })
    .join(", ")
}

// Writes the line as in "Hal! Dag* Eve", where Hal has been named and Dag has been deposed.
fn line_in(family: Family, year: Int, custom: Custom = :eldest_child) -> Text {
  court = Succession(family, custom).court_in(year)
  court.heirs
    .map(id => {
      family.person(id).name
        + "*".repeat(Int(court.deposed.has(id)))
        + "!".repeat(Int(court.named == id))
    })
    .join(" ")
}

test "each custom sends the crown its own way" {
  family = family_of([
    man(1, 0, [], died: 50),
    woman(2, 20, [1], died: 60),
    man(3, 22, [1], died: 70),
    woman(4, 40, [2]),
  ])

  expect reigns(family, :eldest_child) == "P1 0, P2 50, P4 60"
  expect reigns(family, :sons_first) == "P1 0, P3 50, P4 70"
  expect reigns(family, :oldest_relative) == "P1 0, P2 50, P3 60, P4 70"
}

test "a monarch who renounces gives up the crown for good" {
  family = family_of([man(1, 0, [], renounced: 30), man(2, 20, [1], died: 40)])
  expect reigns(family, :eldest_child) == "P1 0, P2 30, empty 40"
}

test "the throne stands empty until a posthumous child is born, though the consort lives" {
  family = family_of([man(1, 0, [], died: 30), woman(2, 1, []), woman(3, 31, [1, 2])])
  expect reigns(family, :oldest_relative) == "P1 0, empty 30, P3 31"
}

test "a child who dies at birth doesn't fill an empty throne" {
  family = family_of([man(1, 0, [], died: 30), woman(2, 31, [1], died: 31)])
  expect reigns(family, :eldest_child) == "P1 0, empty 30"
}

test "an heir who dies in the same year as the monarch is passed over" {
  family = family_of([man(1, 0, [], died: 50), man(2, 20, [1], died: 50), man(3, 50, [1])])
  expect reigns(family, :eldest_child) == "P1 0, P3 50"
}

test "a brother who is born later doesn't unseat a queen" {
  family = family_of([man(1, 0, [], died: 50), woman(2, 20, [1]), man(3, 51, [1])])
  succession = Succession(family, :sons_first)
  expect succession.court_in(49) == Court { ruler: 1, heirs: [2] }
  expect succession.court_in(51) == Court { ruler: 2, heirs: [3] }
}

test "after a childless monarch, a late-born cousin in an elder branch comes before a brother" {
  family = family_of([
    man(1, 0, [], died: 50),                   // Gorm
    man(2, 20, [1], died: 80, renounced: 40),  // Arn
    man(3, 22, [1], died: 45),                 // Bo
    man(4, 42, [3], died: 60),                 // Xan
    man(5, 44, [3], died: 90),                 // Yor
    man(6, 55, [2], died: 99),                 // Cai
  ])

  crowned = family.with_person(family.person(1), crowned: 20)
  expect reigns(crowned, :eldest_child) == "P1 20, P4 50, P6 60, empty 99"
}

expect reigns(house_of_gorm()) == "Gorm 20, Ada 50, Dag 60, Eve 90, Hal 95"

test "a seizure deposes the monarch, and the custom goes on from the seizer" {
  family = house_of_gorm(seizures: [("Cai", 65)])
  expect reigns(family) == "Gorm 20, Ada 50, Dag 60, Cai 65 by force, Hal 88"
  expect line_in(family, 64) == "Eve Bo Finn Cai Hal"
  expect line_in(family, 65) == "Hal Dag* Eve Bo Finn"
  expect reigns(family, :oldest_relative)
    == "Gorm 20, Ada 50, Bo 60, Cai 65 by force, Dag 88, Eve 90, Hal 95"
  expect line_in(family, 65, :oldest_relative) == "Bo* Dag Eve Finn Hal"
}

test "a beaten usurper gains no place by having reigned" {
  family = house_of_gorm(seizures: [("Cai", 65), ("Dag", 70)])
  expect reigns(family)
    == "Gorm 20, Ada 50, Dag 60, Cai 65 by force, Dag 70 by force, Eve 90, Hal 95"
  expect line_in(family, 70) == "Eve Bo Finn Cai* Hal"
}

test "the custom can restore a deposed monarch" {
  family = house_of_gorm(seizures: [("Finn", 65)])
  expect line_in(family, 65) == "Dag* Eve Bo Cai Hal"
  expect reigns(family) == "Gorm 20, Ada 50, Dag 60, Finn 65 by force, Dag 80, Eve 90, Hal 95"
}

test "an heir who is passed over hasn't reigned, and an heir who seizes changes nothing" {
  family = house_of_gorm(seizures: [("Bo", 50)])
  expect reigns(family) == "Gorm 20, Bo 50 by force, Dag 85, Eve 90, Hal 95"
  expect line_in(family, 50) == "Finn Ada Dag Eve Cai Hal"
  expect reigns(family, :sons_first) == "Gorm 20, Bo 50, Cai 85, Hal 88"
}

test "a monarch's own seizure splits no reign" {
  family = house_of_gorm(seizures: [("Bo", 55)])
  expect reigns(family) == "Gorm 20, Ada 50, Bo 55 by force, Dag 85, Eve 90, Hal 95"
  expect reigns(family, :sons_first) == "Gorm 20, Bo 50, Cai 85, Hal 88"
}

test "a twin can seize the empty throne at birth" {
  twin = Person { ..man(3, 31, [1]), seizes: [31] }
  family = family_of([man(1, 0, [], died: 30), man(2, 31, [1]), twin])
  expect reigns(family) == "P1 0, empty 30, P3 31 by force" and line_in(family, 31) == "P2"
}

test "a named heir alone moves up while the namer reigns, and the custom goes on from them" {
  family = house_of_gorm(namings: [("Ada", "Cai")])
  expect line_in(family, 49) == "Ada Dag Eve Bo Finn Cai Hal"
  expect line_in(family, 50) == "Cai! Dag Eve Bo Finn Hal"
  expect line_in(family, 60) == "Hal Dag Eve Bo Finn"
  expect reigns(family) == "Gorm 20, Ada 50, Cai 60, Hal 88"
  expect line_in(family, 50, :oldest_relative) == "Cai! Bo Dag Eve Finn Hal"
  expect reigns(family, :oldest_relative) == "Gorm 20, Ada 50, Cai 60, Dag 88, Eve 90, Hal 95"
  expect reigns(family, :sons_first) == "Gorm 20, Bo 50, Cai 85, Hal 88"
}

test "a named heir succeeds at an abdication, and can name another" {
  named = house_of_gorm(namings: [("Ada", "Finn"), ("Finn", "Eve")])
  family = named.with_person(called(named, "Ada").renouncing_in(55))
  expect reigns(family) == "Gorm 20, Ada 50, Finn 55, Eve 80, Hal 95"
  expect line_in(family, 55) == "Eve! Dag Bo Cai Hal"
}

test "to name the custom's own heir changes nothing but the tag" {
  (family, plain) = (house_of_gorm(namings: [("Ada", "Dag")]), house_of_gorm())
  expect reigns(family) == reigns(plain)
  for year in 20..100 {
    tagged = if 50 <= year <= 59 { "Dag!" } else { "Dag" }
    expect line_in(family, year) == line_in(plain, year).replace("Dag", tagged)
  }
}

test "a naming counts in each reign, and not while the namer is deposed" {
  family = house_of_gorm(seizures: [("Bo", 65), ("Dag", 70)], namings: [("Dag", "Hal")])
  expect line_in(family, 64) == "Hal! Eve Bo Finn Cai"
  expect line_in(family, 65) == "Finn Dag* Eve Cai Hal"
  expect line_in(family, 70) == "Hal! Eve Bo* Finn Cai"
  expect reigns(family).ends_with("Dag 70 by force, Hal 90")
}

test "a naming makes nobody eligible" {
  named = house_of_gorm(namings: [("Ada", "Hal")])
  hal = called(named, "Hal")
  family = named.with_person(
    each(
      hal.dying_in(60),
      hal.renouncing_in(60),
      Person { ..hal, parents: [] },
      Person { ..hal, born: 61 },
    )
  )
  expect reigns(family).starts_with("Gorm 20, Ada 50, Dag 60")
  expect line_in(family, 59).starts_with("Hal!") == (family.person(8).claim_ends() == 60)
}

test "a named heir may be born in the year of the namer's death, but not to an empty throne" {
  (born, expected) = each((30, "P1 0, P3 30"), (31, "P1 0, empty 30, P2 31"))
  namer = Person { ..man(1, 0, [], died: 30), heir: 3 }
  expect reigns(family_of([namer, man(2, born, [1]), man(3, born, [1])])) == expected
}

test "a seizure comes before a naming, unless it's the heir's own in the year that they succeed" {
  (seizer, year, ending, displaced) = each(
    ("Dag", 60, "Dag 60 by force, Eve 90, Hal 95", some("Cai")),
    ("Cai", 60, "Cai 60, Hal 88", none),
    ("Cai", 59, "Cai 59 by force, Hal 88", some("Ada")),
  )

  family = house_of_gorm(seizures: [(seizer, year)], namings: [("Ada", "Cai")])
  expect reigns(family) == "Gorm 20, Ada 50, {ending}"
  expect Succession(family, :eldest_child).eras[2].displaced
    == displaced.map(name => called(family, name).id)
}

test "a deposed monarch who is named is restored, which wipes out the interruption" {
  family = house_of_gorm(seizures: [("Cai", 65)], namings: [("Cai", "Dag")])
  expect line_in(family, 65) == "Dag*! Hal Eve Bo Finn"
  expect reigns(family).ends_with("Cai 65 by force, Dag 88, Eve 90, Hal 95")
}

expect Succession(Family.empty(), :eldest_child).eras.is_empty()

test "sons first retraces the Tudors, down to James, who descends from Margaret twice" {
  family = family_of([
    man(1, 1457, [], died: 1509),      // Henry VII
    man(2, 1486, [1], died: 1502),     // Arthur
    woman(3, 1489, [1], died: 1541),   // Margaret
    man(4, 1491, [1], died: 1547),     // Henry VIII
    woman(5, 1516, [4], died: 1558),   // Mary I
    woman(6, 1533, [4], died: 1603),   // Elizabeth I
    man(7, 1537, [4], died: 1553),     // Edward VI
    man(8, 1512, [3], died: 1542),     // James V
    woman(9, 1515, [3], died: 1578),   // Margaret Douglas
    woman(10, 1542, [8], died: 1587),  // Mary, Queen of Scots
    man(11, 1545, [9], died: 1567),    // Lord Darnley
    man(12, 1566, [10, 11]),           // James VI and I
  ])

  expect reigns(family, :sons_first) == "P1 1457, P4 1509, P7 1547, P5 1553, P6 1558, P12 1603"
  expect Succession(family, :sons_first).court_in(1566).heirs == [10, 12, 9, 11]
}

test "two thousand reigns are worked out in good time, in a deep tree or a wide one" {
  set_time_limit(60s)
  custom = each(Custom.eldest_child, Custom.sons_first, Custom.oldest_relative)
  sons_each = each(1, 2000)
  kings = List.filled_by(2000, i => {
    fathers: List<Id> = if i == 0 { [] } else { [(i - 1) / sons_each] }
    man(i, i.ceil_div(sons_each), fathers, died: i + 1)
  })

  succession = Succession(family_of(kings), custom)
  expect succession.eras.filter_map(era => era.ruler) == kings.map(king => king.id)
}
