// The person who has been picked out for a closer look.
import ../rules/kinship { ancestry }
import ../rules/person { Id, Person }
import ./house

// They're kept whole, since an id can pass to a stranger.
var picked: Person? = none

// This is none if they've since left the family, as after an Undo.
pub live person: Person? = find_picked()

// They and their ancestors.
pub live lineage: List<Id> = @person.map(it => ancestry(house.family, it.id).keys()) else []

// Another tab may have changed their name, or the rest of them. If both differ, it's someone else.
fn find_picked() -> Person? {
  then = try @picked
  now = try house.family.people.get(then.id)
  if now.name == then.name or now == Person { ..then, name: now.name } { now } else { none }
}

pub fn set(id: Id) { @picked = house.family.people.get(id) }

pub fn toggle(id: Id) {
  if @person?.id == id { clear() } else { set(id) }
}

pub fn clear() { @picked = none }
