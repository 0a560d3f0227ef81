import json
import test_tabs { css, open_tab }
import ../rules/person { Person }
import ../rules/samples { Sample }
import ../testing/reading { house_name, selected }
import ../testing/steps {
  edit_selected, fill_and_save, open_file, open_house, pick, rename, save_in_another_tab, select,
}

with test_tabs

test "undoing a change of house selects nobody, and undoing an edit keeps the selection" {
  tab = open_tab("/")
  pick(tab, "Sample: an empty throne")
  select(tab, "Garrick")
  tab.click("Undo")
  expect house_name(tab) == "House of Varrow" and selected(tab) == ""
  select(tab, "Edmer")
  tab.click("Renounces in 430")
  tab.click("Undo")
  expect selected(tab) == "Edmer"
}

test "through every kind of step, back and forth, the selection lasts just as long as the house" {
  set_time_limit(120s)
  (back, forth) = each(("control+z", "control+shift+z"), ("Undo", "Redo"))
  tab = open_tab("/")

  // Each step is listed with whether it stays in one house. The file has the very same people.
  var stays = List<Bool>()
  open_file(tab, json.encode(Sample.varrow.family().renamed("Ashby")))
  stays.push(false)
  rename(tab, "Birch")
  stays.push(true)
  tab.click(css("#card-3"))
  edit_selected(tab, [("Name", "Edgar"), ("Born", "405")])
  stays.push(true)
  pick(tab, "Sample: an empty throne")
  tab.click("Replace")
  stays.push(false)

  // Opening the house that's already open is no step.
  pick(tab, "Sample: an empty throne")
  rename(tab, "Birch")
  stays.push(true)

  for (control, steps) in [(back, stays.reversed()), (forth, stays)] {
    for is_kept in steps {
      if selected(tab) == "" { tab.click(css("#card-3")) }
      if control.has('+') { tab.press(control) } else { tab.click(control) }
      expect tab.texts(css(".member[aria-pressed=true]")).size == Int(is_kept)
      expect selected(tab) == if is_kept { tab.texts(css("#card-3 .name")).join("") } else { "" }
    }
  }
}

test "the selection doesn't pass to someone else who has had the same id" {
  tab = open_tab("/")
  select(tab, "Bram")
  tab.click("Remove")
  tab.click("Add a person")
  fill_and_save(tab, [("Name", "Hob"), ("Born", "420")])
  select(tab, "Hob")
  for (button, name) in [("Undo", ""), ("Undo", ""), ("Redo", ""), ("Redo", "Hob")] {
    tab.click(button)
    expect selected(tab) == name
  }
}

test "another tab may edit whoever is selected, but can't put a stranger in their place" {
  varrow = Sample.varrow.family()
  (family, name) = each(
    (Sample.thorne.family(), ""),
    (varrow.renamed("Ashby"), "Edmer"),
    (varrow.with_person(varrow.person(3).dying_in(440)), "Edmer"),
    (varrow.with_person(Person { ..varrow.person(3), name: "Edgar" }), "Edgar"),
  )

  tab = open_tab("/")
  select(tab, "Edmer")
  save_in_another_tab(tab, family)
  expect selected(tab) == name
}

test "whoever is selected stays so in another tab's house, if they're in it too" {
  varrow = Sample.varrow.family()
  tab = open_tab("/")
  select(tab, "Edmer")
  save_in_another_tab(tab, varrow.without(21).without(22).renamed("Ashby"))
  expect house_name(tab) == "Ashby" and selected(tab) == "Edmer"
}

test "opening the house that's already open selects nobody, and leaves it the same house to Undo" {
  tab = open_tab("/")
  rename(tab, "Ashby")
  select(tab, "Edmer")
  open_house(tab, Sample.varrow.family().renamed("Ashby"))
  expect selected(tab) == ""
  select(tab, "Edmer")
  tab.click("Undo")
  expect house_name(tab) == "House of Varrow" and selected(tab) == "Edmer"
}
