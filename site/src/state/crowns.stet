// The chosen custom, and where it has sent the crown by the year that's shown.
import ../rules/custom { Custom }
import ../rules/story
import ../rules/succession { Court, Succession }
import ./house
import ./years

pub type Metal = gold | silver

// One crown through all the years.
pub data History { key metal: Metal, succession: Succession }

// One crown in the year that's shown. `accession` tells how it came to be where it is.
pub data Crown { key metal: Metal, custom: Custom, court: Court, accession: Text }

pub var chosen = Custom.eldest_child

pub live histories: List<History> = [
  History { metal: :gold, succession: Succession(house.family, @chosen) },
]

pub live all: List<Crown> = @histories.map(history => history.crown_in(years.year))

pub live handovers: List<Int> =
  @histories.flat_map(it => it.succession.eras.map(era => era.from)).sorted()

fn History.crown_in(self, year: Int) -> Crown {
  History { metal, succession } = self
  era = succession.eras.first_where(it => it.covers(year))
  accession = era.map(it => story.accession(succession, it)) else ""
  Crown { metal, custom: succession.custom, court: succession.court_in(year), accession }
}

pub fn choose(choice: Custom) { @chosen = choice }
