// Why what the writer has entered is refused, in words that help her to mend it. Most of these are
// ways in which a family can be impossible. But `not_a_year` is a year that can't be read, and
// `changed_elsewhere` is a form that's out of date, however possible its family would be.
import ./person { Person, Year }

pub const longest_name = 40

pub type Problem =
  | no_name
  | long_name
  | not_a_year(occasion: Text)
  | dies_before_birth(Person)
  | renounces_outside_life(Person)
  | too_many_parents(Person)
  | parent_too_young(parent: Person, child: Person)
  | parent_long_dead(parent: Person, child: Person)
  | founder_cannot_reign(Person)
  | seizes_too_early(seizer: Person, year: Year, founded: Year)
  | seizer_not_eligible(seizer: Person, year: Year, bar: Bar)
  | seized_twice(first: Person, second: Person, year: Year)
  | names_self(Person)
  | names_stranger(Person)
  | no_founder
  | tangled_ids
  | changed_elsewhere(what: Text)

// What keeps someone from being eligible.
pub table Bar | reason: Str {
  outsider    | "without being descended from the founder"
  unborn      | "before being born"
  dead        | "in or after the year of death"
  renounced   | "in or after the year of renouncing it"
}

pub fn Problem.explain(self) -> Text {
  match self {
    :no_name => "A name is needed."
    :long_name => "A name can have at most {longest_name} characters."
    :not_a_year(occasion) => "Give the year of {occasion} as a whole number, of up to six digits."
    :dies_before_birth(who) => "{who.name} can't die before being born in {who.born}."
    :renounces_outside_life(who) => "{who.name} ({who.lifespan()}) can only renounce while living."
    :too_many_parents(who) => "{who.name} can have at most two parents."
    :parent_too_young(parent, child) =>
      "{parent.name} (born {parent.born}) has to be older than {parent.sex.their} child "
        + "{child.name} (born {child.born})."
    :parent_long_dead(parent, child) =>
      "{parent.name} can't die more than a year before {parent.sex.their} child {child.name} "
        + "is born in {child.born}."
    :founder_cannot_reign(who) =>
      "{who.name} founds the house, so has to be crowned while living, in a year before any "
        + "death or renunciation."
    :seizes_too_early(who, year, founded) =>
      "{who.name} can't seize the crown in {year}. It has to be after the founding in {founded}."
    :seizer_not_eligible(who, year, bar) =>
      "{who.name} can't seize the crown in {year}, {bar.reason}."
    :seized_twice(first, second, year) if first.id == second.id =>
      "{first.name} can't seize the crown twice in {year}."
    :seized_twice(first, second, year) =>
      "{first.name} and {second.name} can't both seize the crown in {year}."
    :names_self(who) => "{who.name} can't be {who.sex.their} own heir."
    :names_stranger(who) => "{who.name} names an heir who isn't listed."
    :no_founder => "The house needs its founder. Make someone else the founder first."
    :tangled_ids => "Someone is listed twice, or has a parent who isn't listed."
    :changed_elsewhere(what) => "{what} was changed in another tab. Cancel, and look again."
  }
}
