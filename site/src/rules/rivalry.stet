// Compares two customs, to find where their claims part.
import ./person { Id }
import ./succession { Succession }

// The first year in which two customs crown different people. `last_shared` is the last monarch on
// whom they agree, whose death or renunciation divides them.
pub data Parting { year: Int, last_shared: Id }

pub fn first_parting(one: Succession, other: Succession) -> Parting? {
  claim if result is some(parting) { one.ruler_in(parting.year) != other.ruler_in(parting.year) }
  claim every earlier: Int {
    (result is some(parting) and parting.year <= earlier)
      or one.ruler_in(earlier) == other.ruler_in(earlier)
  }

  found = handovers(one, other).first_where(it => one.ruler_in(it) != other.ruler_in(it))
  prove every earlier: Int {
    (found is some(parted) and parted <= earlier)
      or one.ruler_in(earlier) == other.ruler_in(earlier)
  } by {
    agree_between_handovers(one, other, earlier)
  }

  year = try found
  shared = one.eras.filter(era => era.from < year).filter_map(era => era.ruler)
  Parting { year, last_shared: shared.last() else panic("every custom begins with the founder") }
}

// The first year after the parting in which one person wears both crowns.
pub fn first_reunion(one: Succession, other: Succession, parting: Parting) -> Int? {
  handovers(one, other).first_where(year => {
    year > parting.year and one.ruler_in(year) is some(ruler) and other.ruler_in(year) == ruler
  })
}

// The years in which either crown moves, in order.
fn handovers(one: Succession, other: Succession) -> List<Int> {
  claim every era in one.eras + other.eras {
    result.has(era.from) and result.has(era.until else era.from)
  }

  (one.eras + other.eras).flat_map(era => [era.from, era.until else era.from]).sorted()
}

// A crown only moves at a handover, so two that have agreed at every one so far still agree.
proof fn agree_between_handovers(one: Succession, other: Succession, year: Int) {
  spec years = handovers(one, other)

  decreases max(0, year + 1 - (years.min() else 0))

  claim if years.all(it => it > year or one.ruler_in(it) == other.ruler_in(it)) {
    one.ruler_in(year) == other.ruler_in(year)
  }

  if years.any(it => it < year) { agree_between_handovers(one, other, year - 1) }
}
