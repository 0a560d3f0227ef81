part of succession

pub proof fn one_ruler_a_year(succession: Succession, year: Int) {
  claim every era in succession.eras {
    if era.covers(year) { era.ruler == succession.ruler_in(year) }
  }
}

// Before anyone has reigned, every custom puts the founder at the head of the line.
proof fn founder_is_first(family: Family, custom: Custom, rulers: [Id], era: Era) {
  require is_rightful(family, era),
    era.covers(era.from),
    goes_by_custom(family, custom, rulers, era)
  claim if family.founding is some(founding) and rulers.is_empty() and era.from == founding.year {
    era.ruler == founding.founder
  }

  if family.founding is some(founding) and rulers.is_empty() and era.from == founding.year {
    if era.ruler is some(ruler) { founder_is_eldest(family, founding.founder, ruler) }
  }
}

proof fn founder_is_eldest(family: Family, founder: Id, id: Id) {
  require family.is_founder(founder), family.blood.has(id)
  decreases 999_999 + birth_year(family, id)
  claim id == founder or birth_year(family, founder) < birth_year(family, id)

  if family.people.get(id) is some(person)
      and person.parents.first_where(it => family.blood.has(it)) is some(parent) {
    founder_is_eldest(family, founder, parent)
  }
}

proof fn crowning_keeps_the_past(eras: [Era], latest: Era) {
  require every era in eras { era.from < latest.from }
  claim every year: Int {
    crowned_before(eras + [latest], year)
      == if year <= latest.from {
        crowned_before(eras, year)
      } else {
        crowned_before(eras, latest.from) + [latest].filter_map(era => era.ruler)
      }
  }
}
