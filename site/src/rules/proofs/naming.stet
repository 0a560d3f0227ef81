part of succession

// Why a naming by someone who is never crowned changes nothing. The two families agree on all else
// that the rules ask of them, and those answers settle each year's ruler and line.

proof fn same_person(one: Family, other: Family, namer: Id, heir: Id?, id: Id) {
  require differ_by_naming(one, other, namer, heir)
  claim if one.people.get(id) is some(person) {
    other.people.get(id) == with_naming(person, namer, heir)
  } else {
    not other.people.has(id)
  }
}

proof fn same_blood(one: Family, other: Family, namer: Id, heir: Id?, id: Id) {
  require differ_by_naming(one, other, namer, heir)
  decreases 999_999 + birth_year(one, id)
  claim one.blood.has(id) == other.blood.has(id)

  same_person(one, other, namer, heir, id)
  if one.people.get(id) is some(person) {
    prove every parent in person.parents { one.blood.has(parent) == other.blood.has(parent) } by {
      same_blood(one, other, namer, heir, parent)
    }
  }
}

proof fn naming_keeps_parents(people: [Person], namer: Id, heir: Id?, parent: Id) {
  claim people
      .map(it => with_naming(it, namer, heir))
      .filter(it => it.parents.has(parent))
      .map(it => it.id)
    == people.filter(it => it.parents.has(parent)).map(it => it.id)

  if people.size > 0 {
    naming_keeps_parents(people[..people.size - 1], namer, heir, parent)
  }
}

proof fn same_children(
  one: Family,
  other: Family,
  namer: Id,
  heir: Id?,
  custom: Custom,
  parent: Id,
) {
  require differ_by_naming(one, other, namer, heir)
  claim children_of(one, custom, parent) == children_of(other, custom, parent)

  naming_keeps_parents(one.people.values(), namer, heir, parent)
  prove every id: Id { one.people.get(id)?.sex == other.people.get(id)?.sex } by {
    same_person(one, other, namer, heir, id)
  }
}

proof fn same_branches(
  one: Family,
  other: Family,
  namer: Id,
  heir: Id?,
  custom: Custom,
  heads: [Id],
) {
  require differ_by_naming(one, other, namer, heir)
  decreases (years_left(one, heads), heads.size)
  claim branches(one, custom, heads) == branches(other, custom, heads)

  if heads.first() is some(head) {
    same_children(one, other, namer, heir, custom, head)
    same_branches(one, other, namer, heir, custom, children_of(one, custom, head))
    same_branches(one, other, namer, heir, custom, heads[1..])
  }
}

// The two families give the same answer to all that the rules ask in `year`.
spec fn agree(one: Family, other: Family, custom: Custom, rulers: [Id], year: Int) -> Bool {
  every id: Id {
    may_reign(one, id, year) == may_reign(other, id, year)
      and seizes(one, id, year) == seizes(other, id, year)
      and is_named(one, rulers, id, year) == is_named(other, rulers, id, year)
      and every rival: Id {
        precedes(one, custom, rulers, id, rival) == precedes(other, custom, rulers, id, rival)
      }
  }
}

proof fn same_answers(
  one: Family,
  other: Family,
  namer: Id,
  heir: Id?,
  custom: Custom,
  rulers: [Id],
  year: Int,
) {
  require differ_by_naming(one, other, namer, heir), rulers.last() != namer
  claim agree(one, other, custom, rulers, year)

  prove every id: Id {
    one.blood.has(id) == other.blood.has(id)
      and if one.people.get(id) is some(person) {
        other.people.get(id) == with_naming(person, namer, heir)
      } else {
        not other.people.has(id)
      }
  } by {
    same_person(one, other, namer, heir, id)
    same_blood(one, other, namer, heir, id)
  }

  if one.founding is some(founding) {
    same_branches(one, other, namer, heir, custom, monarchs(rulers) + [founding.founder])
  }
}

// Whoever wears the crown has seized it that year, or else nobody has and it's theirs by right.
proof fn ruler_has_the_right(succession: Succession, ruler: Id, year: Int) {
  spec family = succession.family
  spec rulers = crowned_before(succession.eras, year)

  require Int.min_value() < year, succession.ruler_in(year) == ruler

  claim not is_seized_by_another(family, ruler, year)
  claim seizes(family, ruler, year) or has_the_right(family, succession.custom, rulers, ruler, year)

  one_ruler_a_year(succession, year)
  one_ruler_a_year(succession, year - 1)
  monarch_is_last_crowned(succession, year - 1)
}

// A year adds its ruler to the list of reigns, unless they're already the last in it.
proof fn year_adds_its_ruler(succession: Succession, year: Int) {
  spec rulers = crowned_before(succession.eras, year)

  require Int.min_value() < year < Int.max_value()

  claim crowned_before(succession.eras, year + 1)
    == if succession.ruler_in(year) is some(ruler) and rulers.last() != ruler {
      rulers + [ruler]
    } else {
      rulers
    }

  monarch_is_last_crowned(succession, year)
  if succession.eras.find_where(era => era.from == year) is some(at) {
    one_era_begins(succession.eras, at, year)
  } else {
    prove succession.eras.filter(era => era.from < year + 1)
      == succession.eras.filter(era => era.from < year)
  }
}

proof fn one_era_begins(eras: [Era], at: Int, year: Int) {
  require 0 <= at < eras.size, eras[at].from == year
  require every earlier in 0..at { eras[earlier].from < year }
  require every later in at + 1..eras.size { eras[later].from > year }
  decreases eras.size
  claim crowned_before(eras, year + 1)
    == crowned_before(eras, year) + [eras[at]].filter_map(era => era.ruler)

  spec final = eras.size - 1
  if at < final {
    one_era_begins(eras[..final], at, year)
  } else {
    crowning_keeps_the_past(eras[..final], eras[final])
  }
}

proof fn same_ruler(one: Succession, other: Succession, year: Int) {
  spec rulers = crowned_before(one.eras, year)

  require one.custom == other.custom, one.family.founding == other.family.founding
  require Int.min_value() < year, rulers == crowned_before(other.eras, year)
  require agree(one.family, other.family, one.custom, rulers, year)

  claim one.ruler_in(year) == other.ruler_in(year)

  if one.ruler_in(year) is some(ruler) { ruler_has_the_right(one, ruler, year) }
  if other.ruler_in(year) is some(ruler) { ruler_has_the_right(other, ruler, year) }
}

proof fn same_past(one: Succession, other: Succession, namer: Id, heir: Id?, year: Int) {
  require differ_by_naming(one.family, other.family, namer, heir), one.custom == other.custom
  require every era in one.eras { era.ruler != namer }
  decreases max(0, 1_000_000 + year)
  claim crowned_before(one.eras, year) == crowned_before(other.eras, year)

  if year > -999_999 {
    spec rulers = crowned_before(one.eras, year - 1)
    same_past(one, other, namer, heir, year - 1)
    crowned_by_then(one.eras, year - 2)
    same_answers(one.family, other.family, namer, heir, one.custom, rulers, year - 1)
    same_ruler(one, other, year - 1)

    // Last year had the same ruler in both, so it adds the same to each.
    year_adds_its_ruler(one, year - 1)
    year_adds_its_ruler(other, year - 1)
  }
}

spec fn is_in_order(family: Family, custom: Custom, rulers: [Id], named: Id?, line: [Id]) -> Bool {
  every later in 0..line.size {
    every earlier in 0..later {
      named != line[later]
        and (named == line[earlier] or precedes(family, custom, rulers, line[earlier], line[later]))
    }
  }
}

// There's only one way to put the same people in order.
proof fn same_line(
  family: Family,
  custom: Custom,
  rulers: [Id],
  named: Id?,
  one: [Id],
  other: [Id],
) {
  require is_in_order(family, custom, rulers, named, one),
    is_in_order(family, custom, rulers, named, other)
  require every id: Id { one.has(id) == other.has(id) }
  decreases one.size
  claim one == other

  if one.size > 0 {
    prove other.has(one[0]) and one.has(other[0])
    prove not one[1..].has(one[0]) and not other[1..].has(one[0])
    same_line(family, custom, rulers, named, one[1..], other[1..])
  }
}
