// Says who comes before whom under each custom, for the sake of the claims. It shares no helper
// with the ranking in custom.stet, so that one slip can't change both.
import ./custom { Custom }
import ./family { Family, is_elder }
import ./person { Id }

// `rulers` has the monarch of each reign so far, from the founder's on.
pub spec fn precedes(family: Family, custom: Custom, rulers: [Id], one: Id, other: Id) -> Bool {
  if custom == :oldest_relative { return is_older(family, one, other) }

  // The latest monarch's branch is first, and the founder's is last.
  founding = family.founding else return false
  is_met_first(branches(family, custom, monarchs(rulers) + [founding.founder]), one, other)
}

// The monarch, and then the earlier monarchs, latest first. Those are the ones who were earlier
// monarchs in this monarch's first reign, so a restoration wipes out the interruption.
pub spec fn monarchs(rulers: [Id]) -> [Id] {
  decreases rulers.size

  latest = rulers.last() else return []
  [latest] + monarchs(rulers[..rulers.find(latest) else 0])
}

pub spec fn is_older(family: Family, one: Id, other: Id) -> Bool {
  family.people.get(one) is some(elder)
    and family.people.get(other) is some(younger)
    and is_elder(elder, younger)
}

// Someone who descends twice takes the better place.
pub spec fn is_met_first(ids: [Id], one: Id, other: Id) -> Bool {
  ids.find(one) is some(earlier) and ids.find(other) is some(later) and earlier < later
}

// Each head, followed by their children's whole branches in turn. This lists someone once for each
// path that leads to them.
pub spec fn branches(family: Family, custom: Custom, heads: [Id]) -> [Id] {
  decreases (years_left(family, heads), heads.size)

  head = heads.first() else return []
  [head]
    + branches(family, custom, children_of(family, custom, head))
    + branches(family, custom, heads[1..])
}

// The years from the first of these births to the end of the calendar, which shows that a branch
// ends.
pub spec fn years_left(family: Family, ids: [Id]) -> Int {
  claim result >= 0 and every id in ids { 1_000_000 - birth_year(family, id) <= result }
  claim result == 0 or any id in ids { 1_000_000 - birth_year(family, id) == result }

  first = ids.first() else return 0
  max(1_000_000 - birth_year(family, first), years_left(family, ids[1..]))
}

// A Family keeps its people eldest first, and that's the children's order unless sons are favored.
pub spec fn children_of(family: Family, custom: Custom, parent: Id) -> [Id] {
  claim every id: Id {
    result.has(id) == (family.people.get(id) is some(child) and child.parents.has(parent))
  }

  claim every child in result { birth_year(family, parent) < birth_year(family, child) }

  children = family.people.values().filter(it => it.parents.has(parent)).map(it => it.id)
  prove every id, child in family.people {
    family.people.values().has(child) and (children.has(id) or not child.parents.has(parent))
  }

  if custom != :sons_first { return children }
  children.filter(id => is_son(family, id)) + children.filter(id => not is_son(family, id))
}

spec fn is_son(family: Family, id: Id) -> Bool { family.people.get(id)?.sex is some(:male) }

pub spec fn birth_year(family: Family, id: Id) -> Int { family.people.get(id)?.born else 0 }
