// Who may wear the crown in a given year, and the line in which they wait for it.
import ./custom { Custom }
import ./family { Family }
import ./person { Id }
import ./precedence { precedes }

// This says who is eligible for the sake of the claims. It shares no helper with `is_eligible`, so
// that one slip can't change both.
pub spec fn may_reign(family: Family, id: Id, year: Int) -> Bool {
  person = family.people.get(id) else return false
  family.blood.has(id)
    and person.born <= year
    and (if person.died is some(died) { year < died } else { true })
    and (if person.renounced is some(renounced) { year < renounced } else { true })
}

pub fn is_eligible(family: Family, id: Id, year: Int) -> Bool {
  claim result == may_reign(family, id, year)

  person = family.people.get(id) else return false
  family.blood.has(id) and person.is_living(year) and not person.has_renounced(year)
}

// The last of `rulers` has named `id`, who may reign. A naming counts up to the year in which the
// namer dies or renounces, and not over a throne that has stood empty since.
pub spec fn is_named(family: Family, rulers: [Id], id: Id, year: Int) -> Bool {
  rulers.last() is some(monarch)
    and family.people.get(monarch) is some(namer)
    and namer.heir == id
    and may_reign(family, id, year)
    and (if namer.died is some(died) { year <= died } else { true })
    and (if namer.renounced is some(renounced) { year <= renounced } else { true })
}

pub fn named_heir(family: Family, rulers: [Id], year: Int) -> Id? {
  claim every id: Id { (result == id) == is_named(family, rulers, id, year) }

  namer = try family.people.get(try rulers.last())
  heir = try namer.heir
  if namer.claim_ends() is some(end) and end < year { return none }
  if is_eligible(family, heir, year) { heir } else { none }
}

// A named heir is ahead of everyone, and the others are in the custom's order.
pub spec fn is_ahead(
  family: Family,
  custom: Custom,
  rulers: [Id],
  year: Int,
  one: Id,
  other: Id,
) -> Bool {
  is_named(family, rulers, one, year)
    or (not is_named(family, rulers, other, year) and precedes(family, custom, rulers, one, other))
}

// The heirs in `year`, with the next in line first. `rulers` has the monarch of each reign so far,
// and ends with whoever wears the crown now, or wore it last.
pub fn heirs(family: Family, custom: Custom, rulers: [Id], year: Int) -> List<Id> {
  // The line has everyone who may reign but that monarch, and nobody else.
  claim every id in result { may_reign(family, id, year) and rulers.last() != id }
  claim every id: Id {
    if may_reign(family, id, year) and rulers.last() != id { result.has(id) }
  }

  // Nobody is in it twice, however many branches they descend through.
  claim every id: Id { result.count(it => it == id) <= 1 }

  // It's in the custom's order, but for a named heir.
  claim every later in 0..result.size {
    every earlier in 0..later {
      is_ahead(family, custom, rulers, year, result[earlier], result[later])
    }
  }

  ranks = custom.ranks(family, rulers)
  waiting = family.people.keys().filter(id => is_eligible(family, id, year) and rulers.last() != id)
  named = named_heir(family, rulers, year)
  waiting.sorted_by(
    id => (id != named, ranks.get(id) else panic("everyone of the blood has a rank"))
  )
}
