// The words in which the claims about a succession are stated. None of this runs. Some of it looks
// like the code in succession.stet, and is kept apart so that one slip can't change both.
part of succession

// In every year of the era, its ruler may reign. If it has no ruler, then nobody may.
spec fn is_rightful(family: Family, era: Era) -> Bool {
  every year: Int {
    if era.covers(year) {
      if era.ruler is some(ruler) {
        may_reign(family, ruler, year)
      } else {
        every id: Id { not may_reign(family, id, year) }
      }
    }
  }
}

// Each era is over by the time that any later one begins.
spec fn are_apart(eras: [Era]) -> Bool {
  every later in 0..eras.size {
    every earlier in 0..later { eras[earlier].until is some(end) and end <= eras[later].from }
  }
}

pub spec fn seizes(family: Family, id: Id, year: Int) -> Bool {
  family.people.get(id) is some(person) and person.seizes.any(it => it == year)
}

spec fn is_seized_by_another(family: Family, monarch: Id, year: Int) -> Bool {
  any id: Id { id != monarch and seizes(family, id, year) }
}

// Nobody but its ruler seizes the crown during the era.
spec fn is_undisturbed(family: Family, era: Era) -> Bool {
  every year: Int {
    every id: Id {
      if era.covers(year) and seizes(family, id, year) { era.ruler == id }
    }
  }
}

spec fn runs_its_course(family: Family, era: Era) -> Bool {
  (some(id), some(end)) = (era.ruler, era.until) else return true
  loses_the_crown(family, id, end)
}

spec fn loses_the_crown(family: Family, id: Id, year: Int) -> Bool {
  is_spent(family, id, year) or is_seized_by_another(family, id, year)
}

// By `year`, this person has died or renounced.
spec fn is_spent(family: Family, id: Id, year: Int) -> Bool {
  family.people.get(id) is some(person) and person.claim_ends() is some(end) and end <= year
}

// The monarch of each reign that began before `year`, from the founder's on.
spec fn crowned_before(eras: [Era], year: Int) -> [Id] {
  eras.filter(era => era.from < year).filter_map(era => era.ruler)
}

spec fn goes_by_custom(family: Family, custom: Custom, rulers: [Id], era: Era) -> Bool {
  ruler = era.ruler else return era.displaced is none
  rulers.last() != ruler
    and has_the_right(family, custom, rulers, era.displaced else ruler, era.from)
    and (era.displaced is none or (era.displaced != ruler and seizes(family, ruler, era.from)))
}

// With no seizure in `year`, this is who would reign: the last monarch, or else the head of the
// line.
spec fn has_the_right(family: Family, custom: Custom, rulers: [Id], id: Id, year: Int) -> Bool {
  if rulers.last() is some(monarch) and may_reign(family, monarch, year) { return id == monarch }
  may_reign(family, id, year) and heads_the_line(family, custom, rulers, id, year)
}

// A naming, or else the custom, puts `heir` before everyone else who may reign in `year`.
spec fn heads_the_line(family: Family, custom: Custom, rulers: [Id], heir: Id, year: Int) -> Bool {
  every other: Id {
    if other != heir and may_reign(family, other, year) {
      is_ahead(family, custom, rulers, year, heir, other)
    }
  }
}

spec fn names(family: Family, namer: Id?, heir: Id) -> Bool {
  namer is some(id) and family.people.get(id)?.heir == heir
}

// `other` is the same house as `one`, except that `namer` names `heir`, or nobody.
spec fn differ_by_naming(one: Family, other: Family, namer: Id, heir: Id?) -> Bool {
  one.founding == other.founding
    and identical(
      other.people.values(),
      one.people.values().map(it => with_naming(it, namer, heir)),
    )
}

spec fn with_naming(person: Person, namer: Id, heir: Id?) -> Person {
  if person.id == namer { Person { ..person, heir } } else { person }
}
