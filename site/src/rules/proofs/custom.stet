part of custom

// Why `ranks_by_branch` may skip someone who has a rank: their whole branch has been ranked too. A
// child who still has no rank is waiting behind nobody but people who are younger than their
// parent, so that parent can't come up again before they do.
spec fn leaves_nobody_behind(
  family: Family,
  custom: Custom,
  ranks: Map<Id, Int>,
  waiting: [Id],
) -> Bool {
  every parent: Id {
    every child: Id {
      if ranks.has(parent) and children_of(family, custom, parent).has(child) {
        ranks.has(child) or is_due(family, waiting, child, birth_year(family, parent))
      }
    }
  }
}

// `id` is waiting, and neither they nor anyone ahead of them was born by `year`.
spec fn is_due(family: Family, waiting: [Id], id: Id, year: Int) -> Bool {
  next = waiting.first() else return false
  birth_year(family, next) > year and (next == id or is_due(family, waiting[1..], id, year))
}

proof fn stays_due(family: Family, ahead: [Id], waiting: [Id], id: Id, year: Int) {
  require every other in ahead { birth_year(family, other) > year }
  require ahead.has(id) or is_due(family, waiting, id, year)
  claim is_due(family, ahead + waiting, id, year)

  if ahead.size > 0 and ahead[0] != id { stays_due(family, ahead[1..], waiting, id, year) }
}

proof fn ranking_leaves_nobody_behind(
  family: Family,
  custom: Custom,
  before: Map<Id, Int>,
  after: Map<Id, Int>,
  waiting: [Id],
) {
  require waiting.size > 0, leaves_nobody_behind(family, custom, before, waiting)
  require every id: Id { after.has(id) == (before.has(id) or id == waiting[0]) }
  claim leaves_nobody_behind(
    family,
    custom,
    after,
    children_of(family, custom, waiting[0]) + waiting[1..],
  )

  spec children = children_of(family, custom, waiting[0])
  prove every parent: Id {
    every child: Id {
      if after.has(parent)
          and children_of(family, custom, parent).has(child)
          and not after.has(child) {
        is_due(family, children + waiting[1..], child, birth_year(family, parent))
      }
    }
  } by {
    stays_due(family, children, waiting[1..], child, birth_year(family, parent))
  }
}

proof fn branches_are_ranked(
  family: Family,
  custom: Custom,
  ranks: Map<Id, Int>,
  waiting: [Id],
  heads: [Id],
) {
  require waiting.size > 0, leaves_nobody_behind(family, custom, ranks, waiting)
  require every id in heads {
    ranks.has(id) and birth_year(family, waiting[0]) <= birth_year(family, id)
  }

  decreases (years_left(family, heads), heads.size)
  claim every id in branches(family, custom, heads) { ranks.has(id) }

  if heads.first() is some(head) {
    branches_are_ranked(family, custom, ranks, waiting, children_of(family, custom, head))
    branches_are_ranked(family, custom, ranks, waiting, heads[1..])
  }
}

proof fn blood_is_ranked(family: Family, custom: Custom, ranks: Map<Id, Int>, id: Id) {
  require leaves_nobody_behind(family, custom, ranks, [])
  require family.founding is some(founding) and ranks.has(founding.founder)
  require family.blood.has(id)
  decreases 999_999 + birth_year(family, id)
  claim ranks.has(id)

  if family.people.get(id) is some(person)
      and person.parents.first_where(it => family.blood.has(it)) is some(parent) {
    blood_is_ranked(family, custom, ranks, parent)
    prove children_of(family, custom, parent).has(id)
  }
}

// The ways to take the first branch, or just its head, off those that are waiting.
proof fn first_branch(family: Family, custom: Custom, waiting: [Id]) {
  require waiting.size > 0
  claim branches(family, custom, waiting)
    == branches(family, custom, [waiting[0]]) + branches(family, custom, waiting[1..])
  claim branches(family, custom, waiting)
    == [waiting[0]]
      + branches(family, custom, children_of(family, custom, waiting[0]) + waiting[1..])

  branches_join(family, custom, children_of(family, custom, waiting[0]), waiting[1..])
}

proof fn branches_join(family: Family, custom: Custom, ahead: [Id], behind: [Id]) {
  claim branches(family, custom, ahead + behind)
    == branches(family, custom, ahead) + branches(family, custom, behind)

  if ahead.size > 0 { branches_join(family, custom, ahead[1..], behind) }
}

// Those in `met` have ranks, in the order in which they were first met.
spec fn follows(ranks: Map<Id, Int>, met: [Id]) -> Bool {
  (every id: Id { ranks.has(id) == met.has(id) })
    and (every _, rank in ranks { rank < ranks.size })
    and every one, earlier in ranks {
      every other, later in ranks {
        one == other or later < earlier or is_met_first(met, one, other)
      }
    }
}

proof fn meeting_again(ranks: Map<Id, Int>, met: [Id], again: [Id]) {
  require follows(ranks, met), every id in again { ranks.has(id) }
  claim follows(ranks, met + again)
}

proof fn meeting_anew(before: Map<Id, Int>, after: Map<Id, Int>, met: [Id], id: Id) {
  require follows(before, met), not before.has(id)
  require after.get(id) == before.size, after.size == before.size + 1
  require every other: Id { other == id or after.get(other) == before.get(other) }
  claim follows(after, met + [id])
}
