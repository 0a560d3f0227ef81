// Sends the crown through a family. It only moves when its wearer dies or renounces, when it's
// seized, or when someone is born to an empty throne.
import ./custom { Custom }
import ./family { Family }
import ./line { heirs, is_ahead, is_eligible, is_named, may_reign, named_heir }
import ./person { Id, Person, Year }
import ./precedence { birth_year, branches, children_of, monarchs, precedes, years_left }

part succession/definitions
part succession/theorems
part proofs/naming
part proofs/succession

// A reign, or with no ruler, a time when the throne is empty. `until` is the year in which the next
// era begins, and the last era has none.
pub data Era {
  ruler: Id?,
  key from: Year,
  until: Year?,
  displaced: Id? = none,  // If the reign begins by force, this is who was deposed or passed over.
}

pub fn Era.covers(self, year: Int) -> Bool {
  @from <= year and not (@until is some(until) and until <= year)
}

// The whole history of one family's crown under one custom.
pub type Succession {
  pub readonly family: Family,
  pub readonly custom: Custom,
  pub readonly eras: List<Era>,
}
  // The crown goes only to a living, eligible person, and the throne is empty only if there's none.
  claim every era in @eras { is_rightful(@family, era) }
  // Reigns never overlap.
  claim are_apart(@eras)
  // Every seizure holds.
  claim every era in @eras { is_undisturbed(@family, era) }
  // A reign only ends when its ruler has died or renounced, or someone else seizes the crown.
  claim every era in @eras { runs_its_course(@family, era) }
  // No year is left out, from the founding on.
  claim every year: Int {
    if @family.is_founded(year) { @eras.any(era => era.covers(year)) }
  }
  // Nobody reigns before the founding, and every era lasts at least a year.
  claim every era in @eras { @family.is_founded(era.from) and era.covers(era.from) }
  // The founder reigns first.
  claim if @family.founding is some(founding) {
    @eras.first() is some(first) and first.ruler == founding.founder and first.from == founding.year
  }
  // A vacant throne goes to the head of the line. A reign begins by force just if its ruler seizes
  // the crown from someone else who has the right to it, and no reign is split in two.
  claim every era in @eras {
    goes_by_custom(@family, @custom, crowned_before(@eras, era.from), era)
  }

// How things stand under one custom in one year.
// `deposed` has those of the heirs who have reigned, and `named` is the one whom the ruler has
// named.
pub data Court { ruler: Id?, heirs: List<Id>, deposed: List<Id> = [], named: Id? = none }

// The page draws its crowns and its lines of heirs from this.
pub fn Succession.court_in(self, year: Int) -> Court {
  claim never panics
  claim terminates
  claim result.ruler == @ruler_in(year)
  claim every id in result.heirs { may_reign(@family, id, year) and result.ruler != id }
  claim every id: Id {
    if may_reign(@family, id, year) { result.ruler == id or result.heirs.has(id) }
  }

  claim every id: Id { result.heirs.count(it => it == id) <= 1 }
  claim every id: Id {
    result.deposed.has(id)
      == (result.heirs.has(id) and @eras.any(era => era.ruler == id and era.from <= year))
  }

  // Whomever the ruler has named is first, if they may reign. The others are in the custom's order.
  claim every id: Id {
    (result.named == id) == (names(@family, result.ruler, id) and may_reign(@family, id, year))
  }

  claim result.named is none or result.heirs.first() == result.named
  claim every later in 0..result.heirs.size {
    every earlier in 0..later {
      result.named == result.heirs[earlier]
        or precedes(
          @family,
          @custom,
          crowned_before(@eras, year + 1),
          result.heirs[earlier],
          result.heirs[later],
        )
    }
  }

  rulers = @eras.filter(era => era.from <= year).filter_map(era => era.ruler)
  ruler = @ruler_in(year)
  prove rulers == crowned_before(@eras, year + 1)

  proof monarch_is_last_crowned(self, year)
  proof crowned_by_then(@eras, year)
  waiting = heirs(@family, @custom, rulers, year)
  crowned = Set.of(rulers)
  deposed = waiting.filter(id => crowned.has(id))
  Court { ruler, heirs: waiting, deposed, named: named_heir(@family, rulers, year) }
}

pub fn Succession.ruler_in(self, year: Int) -> Id? {
  claim never panics
  claim terminates
  claim if result is some(ruler) { may_reign(@family, ruler, year) }
  claim if result is none and @family.is_founded(year) {
    every id: Id { not may_reign(@family, id, year) }
  }

  claim if not @family.is_founded(year) { result is none }
  claim if @family.founding is some(founding) and year == founding.year {
    result == founding.founder
  }

  @eras.first_where(era => era.covers(year))?.ruler
}

pub fn Succession.new(family: Family, custom: Custom) -> Succession {
  claim never panics
  claim terminates
  claim identical(result.family, family) and result.custom == custom

  founded = family.founding?.year else return Succession { family, custom, eras: [] }
  var eras = List<Era>(), rulers = List<Id>(), year: Year = founded
  loop {
    invariant every era in eras { era.until is some(end) and end <= year }
    invariant every past: Int {
      if founded <= past < year { eras.any(era => era.covers(past)) }
    }

    invariant if rulers.last() is some(monarch) { loses_the_crown(family, monarch, year) }

    invariant rulers == crowned_before(eras, year)
    invariant year >= founded
    invariant every era in eras { family.is_founded(era.from) and era.covers(era.from) }
    invariant every era in eras {
      goes_by_custom(family, custom, crowned_before(eras, era.from), era)
    }

    invariant if eras.first() is some(first) {
      first.ruler == family.founding?.founder and first.from == founded
    } else {
      year == founded
    }

    era = era_from(family, custom, rulers, year)
    proof founder_is_first(family, custom, rulers, era)
    proof crowning_keeps_the_past(eras, era)
    if era.ruler is some(ruler) { rulers.push(ruler) }
    eras.push(era)
    year = era.until else return Succession { family, custom, eras }
  }
}

// The era that begins in `year`, when the throne falls vacant or is seized.
fn era_from(family: Family, custom: Custom, rulers: [Id], year: Year) -> Era {
  proved require if rulers.last() is some(monarch) { loses_the_crown(family, monarch, year) }
  claim is_rightful(family, result) and runs_its_course(family, result)
  claim is_undisturbed(family, result)
  claim result.from == year and goes_by_custom(family, custom, rulers, result)
  claim if result.until is some(end) { end > year }

  // A seizer is eligible, so no seizure falls on an empty throne.
  prove every then: Int {
    every id: Id { not seizes(family, id, then) or may_reign(family, id, then) }
  }

  lawful = lawful_ruler(family, custom, rulers, year)
    else return Era { ruler: none, from: year, until: next_royal_birth(family, year) }

  ruler = seizer_in(family, year) else lawful
  displaced = if ruler == lawful { none } else { some(lawful) }
  Era { ruler, from: year, until: end_of_reign(family, ruler, year), displaced }
}

fn lawful_ruler(family: Family, custom: Custom, rulers: [Id], year: Year) -> Id? {
  claim if result is some(id) {
    has_the_right(family, custom, rulers, id, year)
  } else {
    every id: Id { not may_reign(family, id, year) }
  }

  if rulers.last() is some(monarch) and is_eligible(family, monarch, year) { return monarch }
  heirs(family, custom, rulers, year).first()
}

fn seizer_in(family: Family, year: Year) -> Id? {
  claim every id: Id { (result == id) == seizes(family, id, year) }

  for id, person in family.people {
    if person.seizes.has(year) { return id }
  }

  none
}

// When the ruler dies or renounces, unless someone else seizes the crown first.
fn end_of_reign(family: Family, ruler: Id, from: Year) -> Year? {
  proved require may_reign(family, ruler, from)
  claim if result is some(end) { from < end and loses_the_crown(family, ruler, end) }
  claim every year: Int {
    if from < year and not (result is some(end) and end <= year) {
      may_reign(family, ruler, year) and not is_seized_by_another(family, ruler, year)
    }
  }

  spent = family.person(ruler).claim_ends()
  seized = next_seizure(family, ruler, from) else return spent
  min(seized, spent else seized)
}

// The first year after `after` in which anyone but `ruler` seizes the crown.
fn next_seizure(family: Family, ruler: Id, after: Year) -> Year? {
  claim if result is some(first) { first > after and is_seized_by_another(family, ruler, first) }
  claim every id, person in family.people {
    every year in person.seizes {
      if id != ruler and year > after { result is some(first) and first <= year }
    }
  }

  var next: Year? = none
  for id, person in family.people {
    if id == ruler { continue }
    year = person.seizes.filter(it => it > after).min() else continue
    next = min(year, next else year)
  }

  next
}

// The first year after `year` in which someone is born who is then eligible.
fn next_royal_birth(family: Family, year: Int) -> Year? {
  claim if result is some(first) { first > year }
  claim every id, person in family.people {
    if person.born > year and may_reign(family, id, person.born) {
      result is some(first) and first <= person.born
    }
  }

  family.people.values()
    .filter(person => person.born > year and is_eligible(family, person.id, person.born))
    .min_by(person => person.born)?.born
}
