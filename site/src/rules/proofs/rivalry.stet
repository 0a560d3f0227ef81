part of rivalry

// A crown only moves at a handover, so two that have agreed at every one so far still agree.
proof fn agree_between_handovers(one: Succession, other: Succession, year: Int) {
  spec years = handovers(one, other)

  decreases max(0, year + 1 - (years.min() else 0))

  claim if years.all(it => it > year or one.ruler_in(it) == other.ruler_in(it)) {
    one.ruler_in(year) == other.ruler_in(year)
  }

  if years.any(it => it < year) { agree_between_handovers(one, other, year - 1) }
}

// In the same way, two crowns that are apart stay apart until one of them moves.
proof fn meet_at_a_handover(one: Succession, other: Succession, apart: Int, met: Int) {
  require apart < met, share_a_monarch(one, other, met), not share_a_monarch(one, other, apart)
  decreases met - apart
  claim handovers(one, other).any(year => apart < year <= met and share_a_monarch(one, other, year))

  if share_a_monarch(one, other, met - 1) {
    meet_at_a_handover(one, other, apart, met - 1)
  } else {
    moves_between_eras(one, met)
    moves_between_eras(other, met)
  }
}

proof fn moves_between_eras(succession: Succession, year: Int) {
  require year > Int.min_value()
  claim succession.ruler_in(year - 1) == succession.ruler_in(year)
    or succession.eras.any(era => era.from == year or era.until == year)
}
