import ./helpers { family_of, man, woman }
import ./person { Person }

// The founder has a daughter (2) and then two sons (3 and 4). The daughter has a girl (5) and a boy
// (6), and the elder son has a girl (7).
fn three_branches() -> Family {
  family_of([
    man(1, 0, []), woman(2, 20, [1]), man(3, 22, [1]), man(4, 41, [1]),
    woman(5, 40, [2]), man(6, 42, [2]), woman(7, 44, [3]),
  ])
}

test "each custom puts the same people in its own order" {
  family = three_branches()
  expect heirs(family, :eldest_child, [1], 50) == [2, 5, 6, 3, 7, 4]
  expect heirs(family, :sons_first, [1], 50) == [3, 7, 4, 2, 6, 5]
  expect heirs(family, :oldest_relative, [1], 50) == [2, 3, 5, 4, 6, 7]
}

test "children keep the place of a parent who has died or renounced" {
  family = three_branches()
    .with_person(woman(2, 20, [1], died: 50))
    .with_person(man(3, 22, [1], renounced: 30))
  expect heirs(family, :eldest_child, [1], 49) == [2, 5, 6, 7, 4]
  expect heirs(family, :eldest_child, [1], 50) == [5, 6, 7, 4]
}

test "the unborn and those who married in aren't in line" {
  family = three_branches().with_person(woman(8, 1, []))
  expect heirs(
    family,
    each(Custom.eldest_child, Custom.sons_first, Custom.oldest_relative),
    [1],
    20,
  ) == [2]
}

test "the child of two cousins stands once, at the better of two places" {
  family = three_branches().with_person(woman(8, 65, [6, 7]))
  expect heirs(family, :eldest_child, [1], 70) == [2, 5, 6, 8, 3, 7, 4]
  expect heirs(family, :sons_first, [1], 70) == [3, 7, 8, 4, 2, 6, 5]
}

test "the monarch's own children come before an elder branch" {
  family = three_branches().with_person(man(1, 0, [], died: 50))
  expect heirs(family, :eldest_child, [1, 3], 50) == [7, 2, 5, 6, 4]
}

test "a deposed monarch heads their own branch, unless they have a better place" {
  expect heirs(three_branches(), :eldest_child, [1, 3], 50) == [7, 1, 2, 5, 6, 4]
  expect heirs(three_branches(), :eldest_child, [1, 6, 2], 50) == [5, 6, 1, 3, 7, 4]
  expect heirs(three_branches(), :oldest_relative, [1, 6, 2], 50) == [1, 3, 5, 4, 6, 7]
}

test "a restoration brings back just the earlier monarchs of the first reign" {
  expect heirs(three_branches(), :eldest_child, [1, 5, 4, 7, 5], 50) == [1, 2, 6, 3, 7, 4]
  expect heirs(three_branches(), :eldest_child, [1, 5, 4, 7, 5, 6], 50) == [5, 1, 2, 3, 7, 4]
  expect heirs(three_branches(), :eldest_child, [1, 5, 4, 7, 5, 7], 50) == [4, 5, 1, 2, 6, 3]
}

test "of twins, the one who was entered first is the elder, even after an edit" {
  family = family_of([man(1, 0, []), man(3, 20, [1]), man(2, 20, [1])])
    .with_person(man(2, 20, [1], died: 90))
  for custom in Custom.all { expect heirs(family, custom, [1], 20) == [2, 3] }
}

test "sons first ranks a child who is neither son nor daughter among the daughters" {
  family = three_branches().with_person(Person { ..man(3, 22, [1]), sex: :other })
  expect heirs(family, :sons_first, [1], 50) == [4, 2, 6, 5, 3, 7]
}
