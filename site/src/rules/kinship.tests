import ./helpers { family_of, man, woman }
import ./samples { Sample }

test "relatives are named from the second person's side" {
  family = Sample.varrow.family()
  expect [3, 8, 14, 19].map(id => kinship(family, id, 1))
    == ["son", "granddaughter", "great-grandson", "great-great-granddaughter"]
  expect [9, 5, 15, 10, 16, 1].map(id => kinship(family, id, 8))
    == ["brother", "aunt", "niece", "first cousin", "cousin", "grandfather"]
  expect kinship(family, 7, 13) == "great-uncle" and kinship(family, 17, 16) == "second cousin"
  expect kinship(family, 4, 6) == "relative"
  expect kinship(Sample.thorne.family(), 7, 6) == "sibling's child"
}

test "the nearer of two ties is the one that's named" {
  // Avelin is Elspeth's niece through Dorian, and her cousin through Ysolde.
  expect kinship(Sample.varrow.family(), 19, 13) == "niece"

  family = family_of([man(1, 0, []), man(2, 20, [1]), woman(3, 21, [1]), man(4, 40, [2, 3])])
  expect kinship(family, 4, 2) == "son"
}

test "direct descent is named even when another tie is nearer" {
  // P5 is P2's great-grandson, and also his half brother.
  family = family_of([
    man(1, 0, []),
    man(2, 20, [1]),
    man(3, 40, [2]),
    woman(4, 60, [3]),
    man(5, 80, [1, 4]),
  ])
  expect kinship(family, 5, 2) == "great-grandson"
}

expect name_tie(1, 3, :female) == "great-niece"
expect name_tie(0, 6, :male) == "4× great-grandson"
