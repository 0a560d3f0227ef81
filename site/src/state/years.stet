// The year that the page shows, and the years that it can show.
import ./house

// The timeline runs on a little past the last event, so that the last era can be seen.
const epilogue = 8

var asked: Int? = none

pub live first: Int = house.family.founding?.year else 0
pub live last: Int = max(@first, last_event() else @first) + epilogue

// A house opens on the eve of its first succession, when there are heirs to see.
pub live year: Int = (@asked else founders_last_year() else @last).clamp(@first, @last)

fn last_event() -> Int? {
  house.family.people.values()
    .flat_map(person => person.seizes + [person.died else person.renounced else person.born])
    .map(event => Int(event))
    .max()
}

fn founders_last_year() -> Int? {
  founder = house.family.person(try house.family.founding?.founder)
  (try founder.claim_ends()) - 1
}

pub fn show(wanted: Int) { @asked = wanted.clamp(@first, @last) }

pub fn reset() { @asked = none }

// How far along the timeline a year is.
pub fn percent_at(moment: Int) -> F64 { 100.0 * F64(moment - @first) / F64(@last - @first) }
