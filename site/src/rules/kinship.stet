// Names what one person is to another, such as "niece" or "second cousin".
import ./family { Family }
import ./person { Id, Sex }

// Gives the person and each of their ancestors, with the fewest generations that lead up to each.
pub fn ancestry(family: Family, id: Id) -> Map<Id, Int> {
  require family.people.has(id)
  claim never panics
  claim terminates
  claim every _, generations in result { 0 <= generations <= result.size }

  var found = Map<Id, Int>(), waiting = Deque<(Id, Int)>()
  waiting.push_back((id, 0))
  while waiting.pop_front() is some((next, generations)) {
    invariant every queued in waiting.items() {
      family.people.has(queued.0) and 0 <= queued.1 <= found.size
    }

    decreases (Int.max_value() - found.size, waiting.size)

    if found.has(next) { continue }
    found[next] = generations
    for parent in family.person(next).parents { waiting.push_back((parent, generations + 1)) }
  }

  found
}

// What `id` is to `other`. Direct descent counts first, and then their nearest shared ancestor.
pub fn kinship(family: Family, id: Id, other: Id) -> Text {
  require family.people.has(id) and family.people.has(other)
  claim never panics
  claim terminates

  theirs = ancestry(family, other)
  var ties = List<(Size, Size)>()
  for ancestor, down in ancestry(family, id) {
    if theirs.get(ancestor) is some(up) { ties.push((up, down)) }
  }

  nearest = ties.min_by(((up, down)) => (up > 0 and down > 0, up + down)) else return "relative"
  name_tie(nearest.0, nearest.1, family.person(id).sex)
}

// The relative is reached by going `up` to a shared ancestor, and then `down`.
fn name_tie(up: Size, down: Size, sex: Sex) -> Text {
  match (up, down) {
    (0, _) => grand(down) + by_sex(sex, "daughter", "son", "child")
    (_, 0) => grand(up) + by_sex(sex, "mother", "father", "parent")
    (1, 1) => by_sex(sex, "sister", "brother", "sibling")
    (1, _) if sex == :other => "sibling's {grand(down - 1)}child"
    (_, 1) if sex == :other => "{grand(up - 1)}parent's sibling"
    (1, _) => great(down - 2) + if sex == :female { "niece" } else { "nephew" }
    (_, 1) => great(up - 2) + if sex == :female { "aunt" } else { "uncle" }
    (2, 2) => "first cousin"
    (3, 3) => "second cousin"
    (4, 4) => "third cousin"
    else => "cousin"
  }
}

fn by_sex(sex: Sex, female: Str, male: Str, other: Str) -> Text {
  match sex {
    :female => female
    :male => male
    :other => other
  }
}

fn grand(generations: Int) -> Text {
  if generations < 2 { "" } else { "{great(generations - 2)}grand" }
}

fn great(times: Int) -> Text {
  if times > 2 { "{times}× great-" } else { "great-".repeat(times) }
}
