// Sends the crown through a family. It only moves when its wearer dies or renounces, when it's
// seized, or when someone is born to an empty throne.
import ./custom { Custom }
import ./family { Family }
import ./line { heirs, is_ahead, is_eligible, is_named, may_reign, named_heir }
import ./person { Id, Person, Year }
import ./precedence { birth_year, branches, children_of, monarchs, precedes, years_left }

part proofs/naming
part proofs/succession

// A reign, or with no ruler, a time when the throne is empty. `until` is the year in which the next
// era begins, and the last era has none.
pub data Era {
  ruler: Id?,
  key from: Year,
  until: Year?,
  displaced: Id? = none,  // If the reign begins by force, this is who was deposed or passed over.
}

pub fn Era.covers(self, year: Int) -> Bool {
  @from <= year and not (@until is some(until) and until <= year)
}

// In every year of the era, its ruler may reign. If it has no ruler, then nobody may.
spec fn is_rightful(family: Family, era: Era) -> Bool {
  every year: Int {
    if era.covers(year) {
      if era.ruler is some(ruler) {
        may_reign(family, ruler, year)
      } else {
        every id: Id { not may_reign(family, id, year) }
      }
    }
  }
}

pub spec fn seizes(family: Family, id: Id, year: Int) -> Bool {
  family.people.get(id) is some(person) and person.seizes.any(it => it == year)
}

spec fn is_seized_by_another(family: Family, monarch: Id, year: Int) -> Bool {
  any id: Id { id != monarch and seizes(family, id, year) }
}

spec fn names(family: Family, namer: Id?, heir: Id) -> Bool {
  namer is some(id) and family.people.get(id)?.heir == heir
}

// Nobody but its ruler seizes the crown during the era.
spec fn is_undisturbed(family: Family, era: Era) -> Bool {
  every year: Int {
    every id: Id {
      if era.covers(year) and seizes(family, id, year) { era.ruler == id }
    }
  }
}

// The whole history of one family's crown under one custom.
pub type Succession {
  pub readonly family: Family,
  pub readonly custom: Custom,
  pub readonly eras: List<Era>,
}
  // The crown goes only to a living, eligible person, and the throne is empty only if there's none.
  claim every era in @eras { is_rightful(@family, era) }
  // Reigns never overlap.
  claim are_apart(@eras)
  // Every seizure holds.
  claim every era in @eras { is_undisturbed(@family, era) }
  // A reign only ends when its ruler has died or renounced, or someone else seizes the crown.
  claim every era in @eras { runs_its_course(@family, era) }
  // No year is left out, from the founding on.
  claim every year: Int {
    if @family.is_founded(year) { @eras.any(era => era.covers(year)) }
  }
  // Nobody reigns before the founding, and every era lasts at least a year.
  claim every era in @eras { @family.is_founded(era.from) and era.covers(era.from) }
  // The founder reigns first.
  claim if @family.founding is some(founding) {
    @eras.first() is some(first) and first.ruler == founding.founder and first.from == founding.year
  }
  // A vacant throne goes to the head of the line. A reign begins by force just if its ruler seizes
  // the crown from someone else who has the right to it, and no reign is split in two.
  claim every era in @eras {
    goes_by_custom(@family, @custom, crowned_before(@eras, era.from), era)
  }

// The monarch of each reign that began before `year`, from the founder's on.
spec fn crowned_before(eras: [Era], year: Int) -> [Id] {
  eras.filter(era => era.from < year).filter_map(era => era.ruler)
}

spec fn goes_by_custom(family: Family, custom: Custom, rulers: [Id], era: Era) -> Bool {
  ruler = era.ruler else return era.displaced is none
  rulers.last() != ruler
    and has_the_right(family, custom, rulers, era.displaced else ruler, era.from)
    and (era.displaced is none or (era.displaced != ruler and seizes(family, ruler, era.from)))
}

// With no seizure in `year`, this is who would reign: the last monarch, or else the head of the
// line.
spec fn has_the_right(family: Family, custom: Custom, rulers: [Id], id: Id, year: Int) -> Bool {
  if rulers.last() is some(monarch) and may_reign(family, monarch, year) { return id == monarch }
  may_reign(family, id, year) and heads_the_line(family, custom, rulers, id, year)
}

// A naming, or else the custom, puts `heir` before everyone else who may reign in `year`.
spec fn heads_the_line(family: Family, custom: Custom, rulers: [Id], heir: Id, year: Int) -> Bool {
  every other: Id {
    if other != heir and may_reign(family, other, year) {
      is_ahead(family, custom, rulers, year, heir, other)
    }
  }
}

// Each era is over by the time that any later one begins.
spec fn are_apart(eras: [Era]) -> Bool {
  every later in 0..eras.size {
    every earlier in 0..later { eras[earlier].until is some(end) and end <= eras[later].from }
  }
}

pub fn Succession.new(family: Family, custom: Custom) -> Succession {
  claim never panics
  claim terminates
  claim identical(result.family, family) and result.custom == custom

  founded = family.founding?.year else return Succession { family, custom, eras: [] }
  var eras = List<Era>(), rulers = List<Id>(), year: Year = founded
  loop {
    invariant every era in eras { era.until is some(end) and end <= year }
    invariant every past: Int {
      if founded <= past < year { eras.any(era => era.covers(past)) }
    }

    invariant if rulers.last() is some(monarch) { loses_the_crown(family, monarch, year) }

    invariant rulers == crowned_before(eras, year)
    invariant year >= founded
    invariant every era in eras { family.is_founded(era.from) and era.covers(era.from) }
    invariant every era in eras {
      goes_by_custom(family, custom, crowned_before(eras, era.from), era)
    }

    invariant if eras.first() is some(first) {
      first.ruler == family.founding?.founder and first.from == founded
    } else {
      year == founded
    }

    era = era_from(family, custom, rulers, year)
    proof founder_is_first(family, custom, rulers, era)
    proof crowning_keeps_the_past(eras, era)
    if era.ruler is some(ruler) { rulers.push(ruler) }
    eras.push(era)
    year = era.until else return Succession { family, custom, eras }
  }
}

// By `year`, this person has died or renounced.
spec fn is_spent(family: Family, id: Id, year: Int) -> Bool {
  family.people.get(id) is some(person) and person.claim_ends() is some(end) and end <= year
}

spec fn loses_the_crown(family: Family, id: Id, year: Int) -> Bool {
  is_spent(family, id, year) or is_seized_by_another(family, id, year)
}

spec fn runs_its_course(family: Family, era: Era) -> Bool {
  (some(id), some(end)) = (era.ruler, era.until) else return true
  loses_the_crown(family, id, end)
}

// The era that begins in `year`, when the throne falls vacant or is seized.
fn era_from(family: Family, custom: Custom, rulers: [Id], year: Year) -> Era {
  proved require if rulers.last() is some(monarch) { loses_the_crown(family, monarch, year) }
  claim is_rightful(family, result) and runs_its_course(family, result)
  claim is_undisturbed(family, result)
  claim result.from == year and goes_by_custom(family, custom, rulers, result)
  claim if result.until is some(end) { end > year }

  // A seizer is eligible, so no seizure falls on an empty throne.
  prove every then: Int {
    every id: Id { not seizes(family, id, then) or may_reign(family, id, then) }
  }

  lawful = lawful_ruler(family, custom, rulers, year)
    else return Era { ruler: none, from: year, until: next_royal_birth(family, year) }

  ruler = seizer_in(family, year) else lawful
  displaced = if ruler == lawful { none } else { some(lawful) }
  Era { ruler, from: year, until: end_of_reign(family, ruler, year), displaced }
}

fn lawful_ruler(family: Family, custom: Custom, rulers: [Id], year: Year) -> Id? {
  claim if result is some(id) {
    has_the_right(family, custom, rulers, id, year)
  } else {
    every id: Id { not may_reign(family, id, year) }
  }

  if rulers.last() is some(monarch) and is_eligible(family, monarch, year) { return monarch }
  heirs(family, custom, rulers, year).first()
}

fn seizer_in(family: Family, year: Year) -> Id? {
  claim every id: Id { (result == id) == seizes(family, id, year) }

  for id, person in family.people {
    if person.seizes.has(year) { return id }
  }

  none
}

// When the ruler dies or renounces, unless someone else seizes the crown first.
fn end_of_reign(family: Family, ruler: Id, from: Year) -> Year? {
  proved require may_reign(family, ruler, from)
  claim if result is some(end) { from < end and loses_the_crown(family, ruler, end) }
  claim every year: Int {
    if from < year and not (result is some(end) and end <= year) {
      may_reign(family, ruler, year) and not is_seized_by_another(family, ruler, year)
    }
  }

  spent = family.person(ruler).claim_ends()
  seized = next_seizure(family, ruler, from) else return spent
  min(seized, spent else seized)
}

// The first year after `after` in which anyone but `ruler` seizes the crown.
fn next_seizure(family: Family, ruler: Id, after: Year) -> Year? {
  claim if result is some(first) { first > after and is_seized_by_another(family, ruler, first) }
  claim every id, person in family.people {
    every year in person.seizes {
      if id != ruler and year > after { result is some(first) and first <= year }
    }
  }

  var next: Year? = none
  for id, person in family.people {
    if id == ruler { continue }
    year = person.seizes.filter(it => it > after).min() else continue
    next = min(year, next else year)
  }

  next
}

// The first year after `year` in which someone is born who is then eligible.
fn next_royal_birth(family: Family, year: Int) -> Year? {
  claim if result is some(first) { first > year }
  claim every id, person in family.people {
    if person.born > year and may_reign(family, id, person.born) {
      result is some(first) and first <= person.born
    }
  }

  family.people.values()
    .filter(person => person.born > year and is_eligible(family, person.id, person.born))
    .min_by(person => person.born)?.born
}

// How things stand under one custom in one year.
// `deposed` has those of the heirs who have reigned, and `named` is the one whom the ruler has
// named.
pub data Court { ruler: Id?, heirs: List<Id>, deposed: List<Id> = [], named: Id? = none }

pub fn Succession.ruler_in(self, year: Int) -> Id? {
  claim never panics
  claim terminates
  claim if result is some(ruler) { may_reign(@family, ruler, year) }
  claim if result is none and @family.is_founded(year) {
    every id: Id { not may_reign(@family, id, year) }
  }

  claim if not @family.is_founded(year) { result is none }
  claim if @family.founding is some(founding) and year == founding.year {
    result == founding.founder
  }

  @eras.first_where(era => era.covers(year))?.ruler
}

// In the year of a seizure, the seizer wears the crown, whatever the custom.
pub proof fn seizer_is_crowned(succession: Succession, id: Id, year: Int) {
  claim if seizes(succession.family, id, year) { succession.ruler_in(year) == id }
}

// A monarch keeps the crown for as long as they may reign, unless someone else seizes it.
pub proof fn nobody_is_unseated(succession: Succession, earlier: Int, year: Int) {
  require earlier <= year
  claim if succession.ruler_in(earlier) is some(monarch)
      and may_reign(succession.family, monarch, year) {
    succession.ruler_in(year) == monarch or any seized: Int {
      earlier < seized <= year and is_seized_by_another(succession.family, monarch, seized)
    }
  }

  one_ruler_a_year(succession, year)
}

// Whoever wears the crown this year, and didn't last year, was the head of the line or seized it.
pub proof fn nobody_is_passed_over(succession: Succession, year: Int) {
  require succession.family.is_founded(year)

  spec rulers = crowned_before(succession.eras, year)
  claim if succession.ruler_in(year) is some(heir) and succession.ruler_in(year - 1) != heir {
    heads_the_line(succession.family, succession.custom, rulers, heir, year)
      or seizes(succession.family, heir, year)
  }

  one_ruler_a_year(succession, year - 1)
}

// When a monarch dies or renounces, their named heir succeeds if eligible, and not by force. If
// someone else seizes the crown that year, it's the heir who is passed over.
pub proof fn named_heir_succeeds(succession: Succession, namer: Id, heir: Id, year: Int) {
  spec family = succession.family

  require year > Int.min_value(), succession.ruler_in(year - 1) == namer, names(family, namer, heir)
  require not may_reign(family, namer, year), may_reign(family, heir, year)

  claim any era in succession.eras {
    era.from == year
      and era.ruler == succession.ruler_in(year)
      and if is_seized_by_another(family, heir, year) {
        era.displaced == heir
      } else {
        era.ruler == heir and era.displaced is none
      }
  }

  one_ruler_a_year(succession, year - 1)
  one_ruler_a_year(succession, year)
  monarch_is_last_crowned(succession, year - 1)
}

// The harm would be for a naming to count while the namer isn't on the throne. A new monarch who
// didn't seize the crown was named by last year's, or else is the custom's own choice.
pub proof fn only_the_monarch_names(succession: Succession, heir: Id, year: Int) {
  spec family = succession.family
  spec rulers = crowned_before(succession.eras, year)

  require year > Int.min_value(),
    succession.ruler_in(year) == heir,
    succession.ruler_in(year - 1) != heir
  require not seizes(family, heir, year), not names(family, succession.ruler_in(year - 1), heir)

  claim every other: Id {
    if other != heir and may_reign(family, other, year) {
      precedes(family, succession.custom, rulers, heir, other)
    }
  }

  nobody_is_passed_over(succession, year)
  monarch_is_last_crowned(succession, year - 1)
}

// Under a custom that never crowns the namer, it changes no reign and no line to name an heir, to
// name another, or to name nobody.
pub proof fn uncrowned_namer_changes_nothing(
  one: Succession,
  other: Succession,
  namer: Id,
  heir: Id?,
  year: Int,
) {
  spec before = one.court_in(year)
  spec after = other.court_in(year)

  require differ_by_naming(one.family, other.family, namer, heir), one.custom == other.custom
  require every era in one.eras { era.ruler != namer }
  require Int.min_value() < year < Int.max_value()

  claim before.ruler == after.ruler and before.heirs == after.heirs and before.named == after.named

  spec rulers = crowned_before(one.eras, year + 1)

  // The reigns before this year settle its ruler, and with that ruler's they settle its line.
  same_past(one, other, namer, heir, year)
  same_past(one, other, namer, heir, year + 1)
  crowned_by_then(one.eras, year - 1)
  same_answers(
    one.family,
    other.family,
    namer,
    heir,
    one.custom,
    crowned_before(one.eras, year),
    year,
  )
  same_answers(one.family, other.family, namer, heir, one.custom, rulers, year)
  same_ruler(one, other, year)
  if before.ruler is some(ruler) { same_person(one.family, other.family, namer, heir, ruler) }
  prove before.named == after.named
  same_line(one.family, one.custom, rulers, before.named, before.heirs, after.heirs)
}

// The harm would be for an old house's reigns or heirs to change. With no seizures, no reign begins
// by force, and the earlier monarchs are simply everyone who has reigned.
pub proof fn peace_is_as_before(succession: Succession, year: Int) {
  require every _, person in succession.family.people { person.seizes.is_empty() }

  spec eras = succession.eras
  claim every era in eras { era.displaced is none }
  claim monarchs(crowned_before(eras, year)) == crowned_before(eras, year).reversed()

  nothing_is_wiped_out(eras, year)
}

// The page draws its crowns and its lines of heirs from this.
pub fn Succession.court_in(self, year: Int) -> Court {
  claim never panics
  claim terminates
  claim result.ruler == @ruler_in(year)
  claim every id in result.heirs { may_reign(@family, id, year) and result.ruler != id }
  claim every id: Id {
    if may_reign(@family, id, year) { result.ruler == id or result.heirs.has(id) }
  }

  claim every id: Id { result.heirs.count(it => it == id) <= 1 }
  claim every id: Id {
    result.deposed.has(id)
      == (result.heirs.has(id) and @eras.any(era => era.ruler == id and era.from <= year))
  }

  // Whomever the ruler has named is first, if they may reign. The others are in the custom's order.
  claim every id: Id {
    (result.named == id) == (names(@family, result.ruler, id) and may_reign(@family, id, year))
  }

  claim result.named is none or result.heirs.first() == result.named
  claim every later in 0..result.heirs.size {
    every earlier in 0..later {
      result.named == result.heirs[earlier]
        or precedes(
          @family,
          @custom,
          crowned_before(@eras, year + 1),
          result.heirs[earlier],
          result.heirs[later],
        )
    }
  }

  rulers = @eras.filter(era => era.from <= year).filter_map(era => era.ruler)
  ruler = @ruler_in(year)
  prove rulers == crowned_before(@eras, year + 1)

  proof monarch_is_last_crowned(self, year)
  proof crowned_by_then(@eras, year)
  waiting = heirs(@family, @custom, rulers, year)
  crowned = Set.of(rulers)
  deposed = waiting.filter(id => crowned.has(id))
  Court { ruler, heirs: waiting, deposed, named: named_heir(@family, rulers, year) }
}
