// Tells what happens to the crown, in the sentences that the page shows.
import ./family { Family }
import ./kinship { kinship }
import ./person { Id, Person, Year }
import ./rivalry { Parting }
import ./succession { Court, Era, Succession }

pub fn styled(person: Person) -> Text { "{person.sex.title} {person.name}" }

pub fn ruler_name(family: Family, ruler: Id?) -> Text {
  styled(family.person(ruler else return "The throne is empty"))
}

pub fn span(era: Era) -> Text {
  if era.until is some(until) { "{era.from}–{until}" } else { "from {era.from}" }
}

// How an era comes about, as in "Succeeds her father Edmer in 452, aged 26."
pub fn accession(succession: Succession, era: Era) -> Text {
  require knows_everyone(succession.family, era)
  claim never panics
  claim terminates

  family = succession.family
  previous = succession.ruler_in(era.from - 1).map(id => family.person(id))
  ruler = family.person(era.ruler else return vacancy(previous, era.from))
  age = if ruler.born == era.from { "at birth" } else { "aged {era.from - ruler.born}" }
  var when = "in {era.from}, {age}"
  if succession.eras.any(it => it.ruler == ruler.id and it.from < era.from) {
    when += ", and is restored"
  }

  match (era.displaced, previous?.id) {
    (some(id), before) if before == id => "Seizes the crown from {kin(family, id, ruler)} {when}."
    (some(id), _) => "Seizes the crown {when}, while {kin(family, id, ruler)} is passed over."
    (none, some(before)) if previous?.heir == ruler.id =>
      "Succeeds {kin(family, before, ruler)} as named heir {when}."
    (none, some(before)) => "Succeeds {kin(family, before, ruler)} {when}."
    (none, none) if family.is_founder(ruler.id) => "Founds the house {when}."
    (none, none) => "Takes the empty throne {when}."
  }
}

fn knows_everyone(family: Family, era: Era) -> Bool {
  (if era.ruler is some(id) { family.people.has(id) } else { true })
    and if era.displaced is some(id) { family.people.has(id) } else { true }
}

// As in "her father Edmer".
fn kin(family: Family, id: Id, ruler: Person) -> Text {
  "{ruler.sex.their} {kinship(family, id, ruler.id)} {family.person(id).name}"
}

fn vacancy(previous: read Person?, year: Int) -> Text {
  last = previous else return "Nobody is eligible."
  "Nobody is eligible at the {departure(last)} of {styled(last)} in {year}."
}

// What ends this person's claim.
fn departure(person: Person) -> Text {
  if person.claim_ends() == person.died { "death" } else { "abdication" }
}

// How an era begins and how it ends.
pub fn entry(succession: Succession, era: Era) -> Text {
  require knows_everyone(succession.family, era)

  opening = accession(succession, era)
  (some(id), some(until)) = (era.ruler, era.until) else return opening
  ruler = succession.family.person(id)
  ending = if ruler.died == until {
    "Dies"
  } else if ruler.renounced == until {
    "Abdicates"
  } else {
    "Deposed"
  }

  "{opening} {ending} after {(until - era.from).with_noun("year", "years")}."
}

pub fn chronicle(succession: Succession) -> Text {
  claim never panics
  claim terminates

  var text = "{succession.family.name}: {succession.custom.label}"
  for era in succession.eras {
    text += "\n{span(era)}  {ruler_name(succession.family, era.ruler)}. {entry(succession, era)}"
  }

  text
}

pub fn parting_headline(family: Family, parting: Parting) -> Text {
  last = family.person(parting.last_shared)
  var cause = "at the {departure(last)} of {styled(last)}"
  if last.claim_ends() != parting.year { cause = "over the throne left empty {cause}" }
  "The claims part in {parting.year}, {cause}."
}

// Whom a custom has on the throne in `year`, as in "Sons first crowns Osric."
pub fn verdict(succession: Succession, year: Int) -> Text {
  claim never panics
  claim terminates

  name = succession.ruler_in(year).map(id => succession.family.person(id).name) else "nobody"
  "{succession.custom.label} crowns {name}."
}

// The births, renunciations and deaths of one year.
pub fn news(family: Family, year: Int) -> Text {
  claim never panics
  claim terminates

  people = family.people.values()
  births = people.filter(it => it.born == year).map(it => "{it.name} is born.")
  renunciations = people.filter(it => it.renounced == year).map(it => "{it.name} renounces.")
  deaths = people.filter(it => it.died == year).map(it => "{it.name} dies.")
  (births + renunciations + deaths).join(" ")
}

pub fn biography(family: Family, person: Person) -> Text {
  parents = person.parents.map(id => family.person(id).name).join(" and ")
  var text = if person.parents.is_empty() { "" } else { "{person.sex.child} of {parents}. " }
  if family.is_founder(person.id) { text += "Founder of the house. " }
  text += "Born in {person.born}"
  if not person.seizes.is_empty() { text += ", seizes the crown in {listed(person.seizes)}" }
  if person.renounced is some(year) { text += ", renounces in {year}" }
  if person.died is some(year) { text += ", dies in {year}" }
  if person.heir is some(id) { text += ". Names {family.person(id).name} as heir" }
  text + "."
}

// As in "65, 70 and 75".
fn listed(years: [Year]) -> Text {
  var written = years.sorted().map(year => "{year}")
  last = written.pop() else return ""
  if written.is_empty() { last } else { "{written.join(", ")} and {last}" }
}

// Where someone stands at court, or why they have no place there.
pub fn standing(family: Family, court: Court, person: Person, year: Int) -> Text {
  claim never panics
  claim terminates

  if court.ruler == person.id { return "Wears the crown" }
  if court.heirs.find(person.id) is some(place) { return "{ordinal(place + 1)} in line" }
  if year < person.born { return "Not yet born" }
  if not person.is_living(year) { return "Has died" }
  if not family.blood.has(person.id) { return "Not descended from the founder" }
  "Has renounced"
}

pub fn ordinal(number: Int) -> Text {
  match number % 10 {
    _ if 11 <= number % 100 <= 13 => "{number}th"
    1 => "{number}st"
    2 => "{number}nd"
    3 => "{number}rd"
    else => "{number}th"
  }
}
