// Compares two customs, to find where their claims part.
import ./line { may_reign }
import ./person { Id }
import ./succession { Succession, nobody_is_unseated, one_ruler_a_year, seizer_is_crowned, seizes }

part proofs/rivalry

// The first year in which two customs crown different people. `last_shared` is the last monarch on
// whom they agree, whose death or renunciation divides them.
pub data Parting { year: Int, last_shared: Id }

pub fn first_parting(one: Succession, other: Succession) -> Parting? {
  require one.family.founding == other.family.founding
  claim never panics
  claim terminates
  claim if result is some(parting) { one.ruler_in(parting.year) != other.ruler_in(parting.year) }
  claim every earlier: Int {
    (result is some(parting) and parting.year <= earlier)
      or one.ruler_in(earlier) == other.ruler_in(earlier)
  }

  // Whoever is marked is the last to have worn the crown before then.
  claim if result is some(parting) { reigned_last(one, parting.last_shared, parting.year) }

  found = handovers(one, other).first_where(it => one.ruler_in(it) != other.ruler_in(it))
  prove every earlier: Int {
    (found is some(parted) and parted <= earlier)
      or one.ruler_in(earlier) == other.ruler_in(earlier)
  } by {
    agree_between_handovers(one, other, earlier)
  }

  year = try found
  Parting {
    year,
    last_shared: last_monarch(one, year) else panic("every custom begins with the founder"),
  }
}

// `monarch` reigned in some year before `year`, and nobody else has since.
spec fn reigned_last(succession: Succession, monarch: Id, year: Int) -> Bool {
  any crowned: Int {
    crowned < year and succession.ruler_in(crowned) == monarch and every later: Int {
      if crowned < later < year and succession.ruler_in(later) is some(ruler) { ruler == monarch }
    }
  }
}

fn last_monarch(succession: Succession, year: Int) -> Id? {
  claim if result is some(monarch) { reigned_last(succession, monarch, year) }
  claim if succession.family.founding is some(founding) and founding.year < year {
    result is not none
  }

  era = try succession.eras.last_where(it => it.from < year and it.ruler is not none)
  proof one_ruler_a_year(succession, era.from)
  era.ruler
}

// The harm would be to mark a monarch who could have gone on reigning.
pub proof fn marked_monarch_is_gone(one: Succession, other: Succession) {
  require identical(one.family, other.family)
  claim if first_parting(one, other) is some(parting) {
    not may_reign(one.family, parting.last_shared, parting.year)
  }

  if first_parting(one, other) is some(parting) {
    // A seizure would have kept the two crowns together.
    prove every id: Id { not seizes(one.family, id, parting.year) } by {
      seizer_is_crowned(one, id, parting.year)
      seizer_is_crowned(other, id, parting.year)
    }

    prove every crowned: Int {
      if crowned < parting.year and one.ruler_in(crowned) == parting.last_shared {
        not may_reign(one.family, parting.last_shared, parting.year)
      }
    } by {
      nobody_is_unseated(one, parting.year - 1, parting.year)
      nobody_is_unseated(other, parting.year - 1, parting.year)
    }
  }
}

// The first year after the parting in which one person wears both crowns.
pub fn first_reunion(one: Succession, other: Succession, parting: Parting) -> Int? {
  claim never panics
  claim terminates
  claim if result is some(year) { year > parting.year and share_a_monarch(one, other, year) }
  claim if one.ruler_in(parting.year) != other.ruler_in(parting.year) {
    every year: Int {
      if year > parting.year and share_a_monarch(one, other, year) {
        result is some(first) and first <= year
      }
    }
  }

  found = handovers(one, other).first_where(year => {
    year > parting.year and one.ruler_in(year) is some(ruler) and other.ruler_in(year) == ruler
  })

  prove every year: Int {
    if year > parting.year
        and share_a_monarch(one, other, year)
        and not share_a_monarch(one, other, parting.year) {
      found is some(first) and first <= year
    }
  } by {
    meet_at_a_handover(one, other, parting.year, year)
  }

  found
}

spec fn share_a_monarch(one: Succession, other: Succession, year: Int) -> Bool {
  one.ruler_in(year) is not none and one.ruler_in(year) == other.ruler_in(year)
}

// The years in which either crown moves, in order.
fn handovers(one: Succession, other: Succession) -> List<Int> {
  claim every era in one.eras + other.eras {
    result.has(era.from) and result.has(era.until else era.from)
  }

  (one.eras + other.eras).flat_map(era => [era.from, era.until else era.from]).sorted()
}
