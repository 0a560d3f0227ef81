// A person as they stand in the form, where a year may be blank or mistyped.
import unicode
import ./family { Family, Founding }
import ./person { Id, Person, Sex, Year }
import ./problem { Problem }

pub data PersonDraft {
  original: Person? = none,  // This is none for someone new.
  original_founding: Founding?,
  name: Text = "",
  sex: Sex = :female,
  born: Text = "",
  died: Text = "",
  renounced: Text = "",
  seizes: List<Text> = [],     // One that's left blank is no seizure.
  parents: List<Person> = [],  // As they were when picked, since an id can pass to a stranger.
  heir: Person? = none,        // Likewise.
  is_founder: Bool = false,
  crowned: Text = "",
}

// The first person in a house is its founder.
pub fn PersonDraft.blank(family: Family) -> PersonDraft {
  claim result.original is none and result.original_founding == family.founding

  PersonDraft { original_founding: family.founding, is_founder: family.people.is_empty() }
}

pub fn PersonDraft.of(family: Family, id: Id) -> PersonDraft {
  require family.people.has(id)
  claim never panics
  claim terminates

  // The form starts out saying just what the family does.
  claim family.people.get(id) is some(person)
    and result.original == person
    and result.name == person.name
    and result.describes(person)
  claim result.original_founding == family.founding and result.is_up_to_date(family)
  claim result.crowns(if family.is_founder(id) { family.founding?.year } else { none })

  person = family.person(id)
  PersonDraft {
    original: person,
    original_founding: family.founding,
    name: person.name,
    sex: person.sex,
    born: written(person.born),
    died: written(person.died),
    renounced: written(person.renounced),
    seizes: person.seizes.map(year => written(year)),
    parents: person.parents.map(parent => family.person(parent)),
    heir: person.heir.map(heir => family.person(heir)),
    is_founder: family.is_founder(id),
    crowned: if family.is_founder(id) { written(family.founding?.year) } else { "" },
  }
}

// The person's sex, parents, heir and dates are what the form says.
pub spec fn PersonDraft.describes(self, person: Person) -> Bool {
  person.id == (@original?.id else 0)
    and person.sex == @sex
    and person.parents == @parents.map(parent => parent.id)
    and person.heir == @heir?.id
    and spells(@born, person.born)
    and spells(@died, person.died)
    and spells(@renounced, person.renounced)
    and spell_out(@seizes.filter(text => not text.is_blank()), person.seizes)
}

pub spec fn PersonDraft.crowns(self, year: Year?) -> Bool {
  if @is_founder { year is not none and spells(@crowned, year) } else { year is none }
}

spec fn spells(text: Str, year: Year?) -> Bool {
  if year is some(number) { unicode.trim(text).to_int() == Int(number) } else { text.is_blank() }
}

spec fn spell_out(texts: [Text], years: [Year]) -> Bool {
  texts.size == years.size and every at in 0..years.size { spells(texts[at], years[at]) }
}

// Nothing that the form shows, or would replace, has changed since the writer saw it.
pub spec fn PersonDraft.is_up_to_date(self, family: Family) -> Bool {
  (if @original is some(original) { family.people.get(original.id) == original } else { true })
    and (not @is_founder or family.founding == @original_founding)
    and (if @heir is some(heir) { family.people.get(heir.id) == heir } else { true })
    and every parent in @parents { family.people.get(parent.id) == parent }
}

// The family as it would be with this person in it.
pub fn PersonDraft.applied_to(self, family: Family) -> Family {
  claim never panics
  claim terminates
  claim if @person() returns person and @crowning() returns crowned {
    if not @is_up_to_date(family) {
      fails
    } else if @original is not none {
      succeeds == family.could_have(person, crowned)
    } else {
      succeeds == family.could_add(person, crowned)
    }
  }

  claim if succeeds and @original is none { result.adds_only(family, @person(), @crowning()) }
  claim if succeeds and @original is not none {
    result.differs_only_by(family, @person(), @crowning())
  }

  if @original is some(original) and family.people.get(original.id) != original {
    fail Problem.changed_elsewhere(original.name)
  }

  if @is_founder and family.founding != @original_founding {
    fail Problem.changed_elsewhere("The founding")
  }

  if @parents.first_where(it => family.people.get(it.id) != it) is some(parent) {
    fail Problem.changed_elsewhere(parent.name)
  }

  if @heir is some(heir) and family.people.get(heir.id) != heir {
    fail Problem.changed_elsewhere(heir.name)
  }

  if @original is none { return family.with_newcomer(@person(), @crowning()) }
  family.with_person(@person(), @crowning())
}

// The harm would be for a form to replace a founding that its writer never saw. The house was
// `seen` when the form was opened, and is `latest` when it's saved.
pub proof fn unseen_founding_is_kept(seen: Family, latest: Family, id: Id, typed: PersonDraft) {
  spec start = if seen.people.has(id) { PersonDraft.of(seen, id) } else { PersonDraft.blank(seen) }
  spec may_renumber = latest.people.has(Int.max_value())

  require latest.founding != seen.founding

  claim if start.filled_in(typed).applied_to(latest) returns saved {
    saved.founding?.year == latest.founding?.year
      and (saved.founding?.founder == latest.founding?.founder or may_renumber)
  }
}

// This form, with every field that the writer can change taken from `typed`.
spec fn PersonDraft.filled_in(self, typed: PersonDraft) -> PersonDraft {
  PersonDraft { ..typed, original: @original, original_founding: @original_founding }
}

fn PersonDraft.person(self) -> Person {
  claim every person: Person { succeeds or not @describes(person) }
  claim if succeeds { result.name == unicode.trim(@name) and @describes(result) }

  Person {
    id: @original?.id else 0,
    name: unicode.trim(@name),
    sex: @sex,
    born: read_year(@born, "birth"),
    died: read_optional_year(@died, "death"),
    renounced: read_optional_year(@renounced, "renunciation"),
    parents: @parents.map(parent => parent.id),
    seizes: @seizes.filter(text => not text.is_blank()).map(text => read_year(text, "seizure")),
    heir: @heir?.id,
  }
}

fn PersonDraft.crowning(self) -> Year? {
  claim every year: Year? { succeeds or not @crowns(year) }
  claim if succeeds { @crowns(result) }

  if @is_founder { read_year(@crowned, "crowning") } else { none }
}

fn written(year: Year?) -> Text {
  claim spells(result, year)

  year.map(it => "{it}") else ""
}

fn read_year(text: Str, occasion: Str) -> Year {
  number = unicode.trim(text).to_int() else fail Problem.not_a_year(occasion)
  Year.of(number) else fail Problem.not_a_year(occasion)
}

fn read_optional_year(text: Str, occasion: Str) -> Year? {
  if text.is_blank() { none } else { read_year(text, occasion) }
}
