import test_tabs { css, open_tab, wait }
import ../rules/helpers { family_of, man }
import ../testing/reading { reigns, rulers }
import ../testing/steps { fill_and_save, open_file, pick, rename, save_in_another_tab, select }

with test_tabs

test "a house can be built from nothing" {
  tab = open_tab("/")
  tab.click("Compare with Sons first")
  pick(tab, "Start a new house")
  tab.click("Crown a founder")
  fill_and_save(tab, [("Name", "Una"), ("Born", "1"), ("Dies", "50"), ("Crowned", "20")])
  select(tab, "Una")
  tab.click("Add a child")
  fill_and_save(tab, [("Name", "Ida"), ("Born", "25")])
  expect tab.is_visible("The claims never part.")
  tab.click("Add a child")
  fill_and_save(tab, [("Name", "Hob"), ("Sex", "Male"), ("Born", "27")])
  tab.click("Go to 50")
  expect rulers(tab) == ["Queen Ida", "King Hob"]
}

test "the third sample has a usurper and a restoration" {
  tab = open_tab("/")
  pick(tab, "Sample: a usurper and a restoration")
  expect reigns(tab).contains("King Leofric 262–266, King Hamon 266–277, King Leofric 277–310")
  expect tab.texts(css(".band .seized")) == ["Hamon", "Leofric"]
}

test "the writer's own house isn't replaced without asking, and Undo brings it back" {
  tab = open_tab("/")
  rename(tab, "Ashby")
  pick(tab, "Start a new house")
  tab.click("Cancel")
  expect tab.is_visible("Ashby")
  pick(tab, "Start a new house")
  tab.click("Replace")
  expect tab.is_visible("Crown a founder")
  tab.click("Undo")
  expect tab.is_visible("Ashby") and rulers(tab) == ["King Aldric"]
}

test "a file doesn't replace a sample that was edited without asking" {
  tab = open_tab("/")
  select(tab, "Aldric")
  tab.click("Dies in 430")
  for (answer, ruler) in [("Cancel", "King Edmer"), ("Replace", "King P1")] {
    open_file(tab, json.encode(family_of([man(1, 0, [])])))
    tab.click(answer)
    expect rulers(tab) == [ruler]
  }
}

test "no work is replaced until the writer has been asked about that very house" {
  varrow = Sample.varrow.family()
  work = each(Family.empty().renamed("Ashby"), varrow.renamed("Ashby"), varrow.without(22))
  comes_while_asking = each(false, true)
  tab = open_tab("/")
  save_in_another_tab(tab, if comes_while_asking { varrow.without(21) } else { work })
  pick(tab, "Sample: an empty throne")
  if comes_while_asking {
    save_in_another_tab(tab, work)
    tab.click("Replace")
    wait(1s)
  }

  expect tab.is_visible("Replace {work.name}?")
  expect tab.stored(:unsent, "house") == json.encode(work)
  tab.click("Replace")
  expect rulers(tab) == ["Queen Morwen"]
}
