// The person who has been picked out for a closer look.
import ../rules/kinship { ancestry }
import ../rules/person { Id, Person }
import ./house

var picked: Id? = none

// This is none if they've since left the family, as after an Undo.
pub live person: Person? = if @picked is some(id) { house.family.people.get(id) } else { none }

// They and their ancestors.
pub live lineage: List<Id> = @person.map(it => ancestry(house.family, it.id).keys()) else []

pub fn toggle(id: Id) {
  @picked = if @picked == id { none } else { id }
}

pub fn clear() { @picked = none }
