// What's proved of every succession, beyond the claims in succession.stet. In each theorem the
// `require` and `claim` lines state the rule, and what follows them is only its proof.
part of succession

// In the year of a seizure, the seizer wears the crown, whatever the custom.
pub proof fn seizer_is_crowned(succession: Succession, id: Id, year: Int) {
  claim if seizes(succession.family, id, year) { succession.ruler_in(year) == id }
}

// A monarch keeps the crown for as long as they may reign, unless someone else seizes it.
pub proof fn nobody_is_unseated(succession: Succession, earlier: Int, year: Int) {
  require earlier <= year
  claim if succession.ruler_in(earlier) is some(monarch)
      and may_reign(succession.family, monarch, year) {
    succession.ruler_in(year) == monarch or any seized: Int {
      earlier < seized <= year and is_seized_by_another(succession.family, monarch, seized)
    }
  }

  one_ruler_a_year(succession, year)
}

// Whoever wears the crown this year, and didn't last year, was the head of the line or seized it.
pub proof fn nobody_is_passed_over(succession: Succession, year: Int) {
  require succession.family.is_founded(year)

  spec rulers = crowned_before(succession.eras, year)
  claim if succession.ruler_in(year) is some(heir) and succession.ruler_in(year - 1) != heir {
    heads_the_line(succession.family, succession.custom, rulers, heir, year)
      or seizes(succession.family, heir, year)
  }

  one_ruler_a_year(succession, year - 1)
}

// In a house with no seizures, no reign begins by force, and the earlier monarchs are simply
// everyone who has reigned.
pub proof fn only_seizures_interrupt(succession: Succession, year: Int) {
  require every _, person in succession.family.people { person.seizes.is_empty() }

  spec eras = succession.eras
  claim every era in eras { era.displaced is none }
  claim monarchs(crowned_before(eras, year)) == crowned_before(eras, year).reversed()

  nothing_is_wiped_out(eras, year)
}

// When a monarch dies or renounces, their named heir succeeds if eligible, and not by force. If
// someone else seizes the crown that year, it's the heir who is passed over.
pub proof fn named_heir_succeeds(succession: Succession, namer: Id, heir: Id, year: Int) {
  spec family = succession.family

  require year > Int.min_value(), succession.ruler_in(year - 1) == namer, names(family, namer, heir)
  require not may_reign(family, namer, year), may_reign(family, heir, year)

  claim any era in succession.eras {
    era.from == year
      and era.ruler == succession.ruler_in(year)
      and if is_seized_by_another(family, heir, year) {
        era.displaced == heir
      } else {
        era.ruler == heir and era.displaced is none
      }
  }

  one_ruler_a_year(succession, year - 1)
  one_ruler_a_year(succession, year)
  monarch_is_last_crowned(succession, year - 1)
}

// The harm would be for a naming to count while the namer isn't on the throne. A new monarch who
// didn't seize the crown was named by last year's, or else is the custom's own choice.
pub proof fn only_the_monarch_names(succession: Succession, heir: Id, year: Int) {
  spec family = succession.family
  spec rulers = crowned_before(succession.eras, year)

  require year > Int.min_value(),
    succession.ruler_in(year) == heir,
    succession.ruler_in(year - 1) != heir
  require not seizes(family, heir, year), not names(family, succession.ruler_in(year - 1), heir)

  claim every other: Id {
    if other != heir and may_reign(family, other, year) {
      precedes(family, succession.custom, rulers, heir, other)
    }
  }

  nobody_is_passed_over(succession, year)
  monarch_is_last_crowned(succession, year - 1)
}

// Under a custom that never crowns the namer, it changes no reign and no line to name an heir, to
// name another, or to name nobody.
pub proof fn uncrowned_namer_changes_nothing(
  one: Succession,
  other: Succession,
  namer: Id,
  heir: Id?,
  year: Int,
) {
  spec before = one.court_in(year)
  spec after = other.court_in(year)

  require differ_by_naming(one.family, other.family, namer, heir), one.custom == other.custom
  require every era in one.eras { era.ruler != namer }
  require Int.min_value() < year < Int.max_value()

  claim before.ruler == after.ruler and before.heirs == after.heirs and before.named == after.named

  spec rulers = crowned_before(one.eras, year + 1)

  // The reigns before this year settle its ruler, and with that ruler's they settle its line.
  same_past(one, other, namer, heir, year)
  same_past(one, other, namer, heir, year + 1)
  crowned_by_then(one.eras, year - 1)
  same_answers(
    one.family,
    other.family,
    namer,
    heir,
    one.custom,
    crowned_before(one.eras, year),
    year,
  )
  same_answers(one.family, other.family, namer, heir, one.custom, rulers, year)
  same_ruler(one, other, year)
  if before.ruler is some(ruler) { same_person(one.family, other.family, namer, heir, ruler) }
  prove before.named == after.named
  same_line(one.family, one.custom, rulers, before.named, before.heirs, after.heirs)
}
