import test_tabs { css, open_tab }
import ../rules/helpers { house_of_gorm }
import ../testing/steps { fill_and_save, open_page }

with test_tabs

test "the chronicle lists each crown's reigns, and marks where they part" {
  tab = open_tab("/")
  tab.click("Compare with Oldest living relative")
  expect tab.texts(css(".chronicle.gold .span"))
    == ["402–431", "431–452", "452–483", "483–497", "497–541", "from 541"]
  expect tab.texts(css(".chronicle.silver b"))[2..6]
    == ["Queen Rosamund", "Queen Maren", "Queen Sabeth", "King Wystan"]
  expect tab.texts(css(".chronicle li:has(.badge) b")) == ["Queen Maren", "Queen Rosamund"]
  expect tab.is_visible("Succeeds her mother Maren in 483, aged 35. Abdicates after 14 years.")
  tab.type("Year", "483")
  expect tab.texts(css(".chronicle .current b")) == ["Queen Elspeth", "Queen Sabeth"]
}

test "the chronicle can be copied" {
  tab = open_tab("/")
  tab.click("Copy the chronicle of Eldest child first")
  expect tab.copied() == """
    House of Varrow: Eldest child first
    402–431  King Aldric. Founds the house in 402, aged 22. Dies after 29 years.
    431–452  King Edmer. Succeeds his father Aldric in 431, aged 27. Dies after 21 years.
    452–483  Queen Maren. Succeeds her father Edmer in 452, aged 26. Dies after 31 years.
    483–497  Queen Elspeth. Succeeds her mother Maren in 483, aged 35. Abdicates after 14 years.
    497–541  Queen Avelin. Succeeds her aunt Elspeth in 497, aged 21. Dies after 44 years.
    from 541  Queen Odile. Succeeds her third cousin Avelin in 541, aged 47.
    """
}

test "the chronicle that's copied tells of a seizure and a restoration" {
  tab = open_page(house_of_gorm(seizures: [("Cai", 65), ("Dag", 70)]))
  tab.click("Copy the chronicle of Eldest child first")
  expect (tab.copied() else "").lines()[3..6] == [
    "60–65  King Dag. Succeeds his mother Ada in 60, aged 20. Deposed after 5 years.",
    "65–70  King Cai. Seizes the crown from his nephew Dag in 65, aged 41. Deposed after 5 years.",
    "70–90  King Dag. Seizes the crown from his uncle Cai in 70, aged 30, and is restored. Dies after 20 years.",
  ]
}

test "a named heir's succession is told above the tree and in the chronicle, and isn't force" {
  tab = open_page(house_of_gorm(namings: [("Ada", "Cai")]))
  told = "Succeeds his sister Ada as named heir in 60, aged 36."
  tab.type("Year", "60")
  expect tab.texts(css(".reign p")) == [told] and tab.count(css(".band .seized")) == 0
  expect tab.texts(css(".chronicle .current p")) == ["{told} Dies after 28 years."]
  tab.click("Copy the chronicle of Eldest child first")
  expect (tab.copied() else "").lines()[3..] == [
    "60–88  King Cai. {told} Dies after 28 years.",
    "from 88  King Hal. Succeeds his father Cai in 88, aged 41.",
  ]
}

test "the rival's button copies the rival's chronicle" {
  tab = open_tab("/")
  tab.click("Compare with Sons first")
  tab.click("Copy the chronicle of Sons first")
  expect (tab.copied() else "").contains("452–468  King Osric.")
}

test "the roll lists everyone, and a name opens their form" {
  tab = open_tab("/")
  tab.click("Family roll")
  expect tab.count(css("tbody button")) == 22
  tab.click("Edit Corvin")
  fill_and_save(tab, [("Dies", "1478")])
  expect tab.texts(css("tr:has([aria-label='Edit Corvin']) > *"))
    == ["Corvin", "Aldric and Isaude", "410", "436", "1478"]
}
