part of succession

pub proof fn one_ruler_a_year(succession: Succession, year: Int) {
  claim every era in succession.eras {
    if era.covers(year) { era.ruler == succession.ruler_in(year) }
  }
}

// Before anyone has reigned, every custom puts the founder at the head of the line.
proof fn founder_is_first(family: Family, custom: Custom, rulers: [Id], era: Era) {
  require is_rightful(family, era),
    era.covers(era.from),
    goes_by_custom(family, custom, rulers, era)
  claim if family.founding is some(founding) and rulers.is_empty() and era.from == founding.year {
    era.ruler == founding.founder
  }

  if family.founding is some(founding) and rulers.is_empty() and era.from == founding.year {
    if era.ruler is some(ruler) { founder_is_eldest(family, founding.founder, ruler) }
  }
}

proof fn founder_is_eldest(family: Family, founder: Id, id: Id) {
  require family.is_founder(founder), family.blood.has(id)
  decreases 999_999 + birth_year(family, id)
  claim id == founder or birth_year(family, founder) < birth_year(family, id)

  if family.people.get(id) is some(person)
      and person.parents.first_where(it => family.blood.has(it)) is some(parent) {
    founder_is_eldest(family, founder, parent)
  }
}

proof fn crowning_keeps_the_past(eras: [Era], latest: Era) {
  require every era in eras { era.from < latest.from }
  claim every year: Int {
    crowned_before(eras + [latest], year)
      == if year <= latest.from {
        crowned_before(eras, year)
      } else {
        crowned_before(eras, latest.from) + [latest].filter_map(era => era.ruler)
      }
  }
}

proof fn crowned_by_then(eras: [Era], year: Int) {
  claim every id: Id {
    crowned_before(eras, year + 1).has(id) == eras.any(era => era.ruler == id and era.from <= year)
  }
}

proof fn monarch_is_last_crowned(succession: Succession, year: Int) {
  spec latest = crowned_before(succession.eras, year + 1).last()
  claim succession.ruler_in(year) is none or succession.ruler_in(year) == latest
  claim succession.family.is_founded(year) or latest is none

  if succession.eras.find_where(era => era.covers(year)) is some(at) {
    later_eras_crown_nobody(succession.eras, at, year + 1)
  }
}

proof fn later_eras_crown_nobody(eras: [Era], at: Int, year: Int) {
  require 0 <= at < eras.size, eras[at].from < year
  require every later in at + 1..eras.size { eras[later].from >= year }
  decreases eras.size
  claim eras[at].ruler is none or crowned_before(eras, year).last() == eras[at].ruler

  spec final = eras.size - 1
  prove eras == eras[..final] + [eras[final]]
  if at < final { later_eras_crown_nobody(eras[..final], at, year) }
}

spec fn nobody_reigns_twice(eras: [Era]) -> Bool {
  every later in 0..eras.size {
    every earlier in 0..later {
      eras[later].ruler is none or eras[earlier].ruler != eras[later].ruler
    }
  }
}

proof fn nothing_is_wiped_out(eras: [Era], year: Int) {
  require nobody_reigns_twice(eras)
  decreases eras.size
  claim monarchs(crowned_before(eras, year)) == crowned_before(eras, year).reversed()

  if eras.last() is some(latest) {
    spec earlier = eras[..eras.size - 1]
    nothing_is_wiped_out(earlier, year)
    if latest.ruler is some(id) and latest.from < year {
      prove not crowned_before(earlier, year).has(id)
    }
  }
}
