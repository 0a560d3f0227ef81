// The year that the page shows.
import ./house

pub live first: Int = house.family.founding?.year else 0

// A house opens on the eve of its first succession, when there are heirs to see.
pub live year: Int = founders_last_year() else @first

fn founders_last_year() -> Int? {
  founder = house.family.person(try house.family.founding?.founder)
  (try founder.claim_ends()) - 1
}
