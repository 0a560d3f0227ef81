// The house's name as it stands in the "Rename…" dialog, while another tab may change the house.
import unicode
import ./family { Family }
import ./person { Id }
import ./possible { is_fit_name }
import ./problem { Problem }

pub data Renaming { original: Text, name: Text }

pub fn Renaming.of(family: Family) -> Renaming {
  claim result.original == family.name and result.name == family.name

  Renaming { original: family.name, name: family.name }
}

pub fn Renaming.applied_to(self, family: Family) -> Family {
  claim never panics
  claim terminates
  claim succeeds == (family.name == @original and is_fit_name(unicode.trim(@name)))
  claim if succeeds {
    result.name == unicode.trim(@name) and result.founding == family.founding
  }

  claim if succeeds {
    every id: Id { result.people.get(id) == family.people.get(id) }
  }

  if family.name != @original { fail Problem.changed_elsewhere("The house") }
  family.renamed(unicode.trim(@name))
}

// The harm would be to replace a name that the writer never saw. The house was `seen` when the
// dialog was opened, and is `latest` when it's saved.
pub proof fn unseen_name_is_kept(seen: Family, latest: Family, typed: Text) {
  claim if Renaming { ..Renaming.of(seen), name: typed }.applied_to(latest) returns saved {
    saved.name == latest.name or latest.name == seen.name
  }
}
