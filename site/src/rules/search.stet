// Finds people by name, for the lists in a person's form. Enter picks the first of them.
import unicode
import ./family { Family, is_elder }
import ./person { Id, Person }

pub fn find_people(family: Family, typed: Str, except: Id?) -> List<Person> {
  spec offered = family.people.values().filter(it => it.id != except)

  // Everyone who matches is listed once, and nobody else is.
  claim is_permutation(result, offered.filter(it => plain(it.name).contains(plain(typed))))
  claim every later in 0..result.size {
    every earlier in 0..later { comes_before(result[earlier], result[later], plain(typed)) }
  }

  // The harm would be to type someone's whole name, and get a person who is called something else.
  claim if offered.any(it => plain(it.name) == plain(typed)) {
    result.first() is some(picked) and plain(picked.name) == plain(typed)
  }

  wanted = plain(typed)
  family.people.values()
    .filter(it => it.id != except and plain(it.name).contains(wanted))
    .sorted_by(it => distance(plain(it.name), wanted))
}

fn distance(name: Str, wanted: Str) -> Int {
  if name == wanted { 0 } else if name.starts_with(wanted) { 1 } else { 2 }
}

// A whole name comes first, then one that begins with what's wanted, and otherwise the elder does.
spec fn comes_before(one: Person, other: Person, wanted: Str) -> Bool {
  (first, second) = (plain(one.name), plain(other.name))
  if (first == wanted) != (second == wanted) { return first == wanted }
  if first.starts_with(wanted) != second.starts_with(wanted) { return first.starts_with(wanted) }
  is_elder(one, other)
}

// Capitals don't matter, and nor do spaces at either end.
fn plain(text: Str) -> Text { unicode.lower(text.trim()) }
