// One member of a family. A year always means how things stand at its end, so someone who dies in
// 440 is no longer living in 440.
import json { Json }

pub type Id = Int

// Invented calendars may run long, or count back from a year zero.
pub type Year = Int where -999_999 <= it <= 999_999, "Give a year of at most six digits."

pub table Sex | label: Str | title: Str | their: Str | child: Str {
  female      | "Female"   | "Queen"    | "her"      | "Daughter"
  male        | "Male"     | "King"     | "his"      | "Son"
  other       | "Other"    | "Monarch"  | "their"    | "Child"
}

pub data Person {
  key id: Id,
  name: Text,
  sex: Sex,
  born: Year,
  died: Year? = none,
  renounced: Year? = none,
  parents: List<Id> = [],
  seizes: List<Year> = [],  // The years in which they seize the crown, in any order.
  heir: Id? = none,         // Whom they have named to succeed them.
}

// This is how a person is saved. An empty `seizes` is left out, since a tab that still has the page
// from before there were seizures would refuse the field.
pub data SavedPerson {
  id: Id,
  name: Text,
  sex: Sex,
  born: Year,
  died: Year? = none,
  renounced: Year? = none,
  parents: List<Id> = [],
  seizes: List<Year>? = none,
  heir: Id? = none,
}

pub SavedPerson is Json

pub Person is StandIn {
  fn stand_in(self) -> SavedPerson {
    claim Person.from_stand_in(result) == self

    Person { id, name, sex, born, died, renounced, parents, heir, .. } = self
    seizes = if @seizes.is_empty() { none } else { some(@seizes) }
    SavedPerson { id, name, sex, born, died, renounced, parents, seizes, heir }
  }

  fn from_stand_in(take saved: SavedPerson) -> Person? {
    SavedPerson { id, name, sex, born, died, renounced, parents, seizes, heir } = take saved
    Person { id, name, sex, born, died, renounced, parents, seizes: seizes else [], heir }
  }
}

pub fn Person.is_living(self, year: Int) -> Bool {
  @born <= year and not (@died is some(died) and died <= year)
}

pub fn Person.has_renounced(self, year: Int) -> Bool {
  @renounced is some(renounced) and renounced <= year
}

// The year in which they die or renounce, whichever comes first.
pub fn Person.claim_ends(self) -> Year? {
  died = @died else return @renounced
  min(died, @renounced else died)
}

// The same person with their life cut short, so that a later renunciation or seizure never happens.
pub fn Person.dying_in(self, year: Year) -> Person {
  claim result == Person { ..self, died: year, renounced: result.renounced, seizes: result.seizes }
  claim result.renounced == if @renounced is some(then) and then > year { none } else { @renounced }
  claim every then: Year {
    result.seizes.has(then) == (@seizes.has(then) and then < year)
  }

  renounced = if @has_renounced(year) { @renounced } else { none }
  Person { ..self, died: year, renounced, seizes: @seizes.filter(then => then < year) }
}

pub fn Person.renouncing_in(self, year: Year) -> Person {
  claim result == Person { ..self, renounced: year, seizes: result.seizes }
  claim every then: Year {
    result.seizes.has(then) == (@seizes.has(then) and then < year)
  }

  Person { ..self, renounced: year, seizes: @seizes.filter(then => then < year) }
}

pub fn Person.seizing_in(self, year: Year) -> Person {
  Person { ..self, seizes: (@seizes + [year]).sorted() }
}

// Sorting by this puts the eldest first. Of two who share a year, that's the one entered first.
pub fn Person.seniority(self) -> (Int, Id) { (@born, @id) }

pub fn Person.lifespan(self) -> Text {
  if @died is some(died) { "{@born}–{died}" } else { "born {@born}" }
}

test "a life includes the year of birth, and not the year of death" {
  ada = Person { id: 1, name: "Ada", sex: :female, born: 10, died: 13, renounced: 12 }
  expect [9, 10, 12, 13].map(year => ada.is_living(year)) == [false, true, true, false]
  expect not ada.has_renounced(11) and ada.has_renounced(12)
  expect ada.claim_ends() == 12
  expect ada.lifespan() == "10–13" and Person { ..ada, died: none }.lifespan() == "born 10"
}
