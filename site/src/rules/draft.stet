// A person as they stand in the form, where a year may be blank or mistyped.
import unicode
import ./family { Family }
import ./person { Id, Person, Sex, Year }
import ./problem { Problem }

pub data PersonDraft {
  original: Person? = none,  // This is none for someone new.
  name: Text = "",
  sex: Sex = :female,
  born: Text = "",
  died: Text = "",
  renounced: Text = "",
  parents: List<Id> = [],
  is_founder: Bool = false,
  crowned: Text = "",
}

pub fn PersonDraft.of(family: Family, id: Id) -> PersonDraft {
  person = family.person(id)
  PersonDraft {
    original: person,
    name: person.name,
    sex: person.sex,
    born: written(person.born),
    died: written(person.died),
    renounced: written(person.renounced),
    parents: person.parents,
    is_founder: family.is_founder(id),
    crowned: if family.is_founder(id) { written(family.founding?.year) } else { "" },
  }
}

// The family as it would be with this person in it.
pub fn PersonDraft.applied_to(self, family: Family) -> Family {
  if @original is some(original) and family.people.get(original.id) != original {
    fail Problem.changed_elsewhere(original)
  }

  person = Person {
    id: @original?.id else 0,
    name: unicode.trim(@name),
    sex: @sex,
    born: read_year(@born, "birth"),
    died: read_optional_year(@died, "death"),
    renounced: read_optional_year(@renounced, "renunciation"),
    parents: @parents,
  }

  crowned: Year? = if @is_founder { read_year(@crowned, "crowning") } else { none }
  if @original is none { return family.with_newcomer(person, crowned) }
  family.with_person(person, crowned)
}

fn written(year: Year?) -> Text { year.map(it => "{it}") else "" }

fn read_year(text: Str, occasion: Str) -> Year {
  number = unicode.trim(text).to_int() else fail Problem.not_a_year(occasion)
  Year.of(number) else fail Problem.not_a_year(occasion)
}

fn read_optional_year(text: Str, occasion: Str) -> Year? {
  if text.is_blank() { none } else { read_year(text, occasion) }
}
