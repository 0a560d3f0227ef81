// The chosen custom and its rival, and where each has sent its crown by the year that's shown.
import ../rules/custom { Custom }
import ../rules/rivalry { Parting, first_parting, first_reunion }
import ../rules/story
import ../rules/succession { Court, Succession }
import ./house
import ./years

pub type Metal = gold | silver

// One crown through all the years.
pub data History { key metal: Metal, succession: Succession }

// One crown in the year that's shown. `accession` tells how it came to be where it is.
pub data Crown { key metal: Metal, custom: Custom, court: Court, accession: Text }

pub var chosen = Custom.eldest_child
pub var rival: Custom? = none

live gold = Succession(house.family, @chosen)
live silver = @rival.map(other => Succession(house.family, other))

pub live histories: List<History> = match @silver {
  some(succession) => [
    History { metal: :gold, succession: @gold },
    History { metal: :silver, succession },
  ]
  none => [History { metal: :gold, succession: @gold }]
}

pub live all: List<Crown> = @histories.map(history => history.crown_in(years.year))

pub live handovers: List<Int> =
  @histories.flat_map(it => it.succession.eras.map(era => era.from)).sorted()

pub live parting: Parting? = if @silver is some(other) { first_parting(@gold, other) } else { none }
pub live reunion: Int? = find_reunion()

fn find_reunion() -> Int? { first_reunion(@gold, try @silver, try @parting) }

fn History.crown_in(self, year: Int) -> Crown {
  History { metal, succession } = self
  era = succession.eras.first_where(it => it.covers(year))
  accession = era.map(it => story.accession(succession, it)) else ""
  Crown { metal, custom: succession.custom, court: succession.court_in(year), accession }
}

// Choosing the rival swaps the two, so that a custom is never compared with itself.
pub fn choose(choice: Custom) {
  if @rival == choice { @rival = @chosen }
  @chosen = choice
}

pub fn toggle_rival(choice: Custom) {
  @rival = if @rival == choice { none } else { choice }
}
