// The chosen custom, and where it has sent the crown by the year that's shown.
import ../rules/custom { Custom }
import ../rules/story
import ../rules/succession { Court, Succession }
import ./house
import ./years

pub type Metal = gold | silver

// One crown in the year that's shown. `accession` tells how it came to be where it is.
pub data Crown { key metal: Metal, custom: Custom, court: Court, accession: Text }

pub var chosen = Custom.eldest_child

pub live succession = Succession(house.family, @chosen)
pub live all: List<Crown> = [crown_in(years.year, :gold, @succession)]

fn crown_in(year: Int, metal: Metal, history: Succession) -> Crown {
  era = history.eras.first_where(it => it.covers(year))
  accession = era.map(it => story.accession(history, it)) else ""
  Crown { metal, custom: history.custom, court: history.court_in(year), accession }
}

pub fn choose(choice: Custom) { @chosen = choice }
