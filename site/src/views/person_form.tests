import test_tabs { css, open_tab, wait }
import ../rules/family { Family, Founding }
import ../rules/helpers { house_of_gorm, man, woman }
import ../rules/person { Person }
import ../rules/samples { Sample }
import ../testing/reading { line, reigns, rulers }
import ../testing/steps {
  edit_by_name, edit_selected, fill_and_save, open_page, save_in_another_tab, select,
}

with test_tabs

test "a new child takes their place in line, which can be undone and redone" {
  tab = open_tab("/")
  tab.click("Add a person")
  fill_and_save(tab, [
    ("Name", " Hob "), ("Sex", "Male"), ("Born", "425"), ("Parents", "edm"), ("Parents", "Lio"),
  ])
  expect line(tab, "gold") == "Edmer Hob Maren Osric Rosamund Sabeth Corvin Wystan"
  expect tab.count(css(".descent")) == 29
  tab.type("Year", "452")
  expect rulers(tab) == ["King Hob"]
  tab.click("Undo")
  expect rulers(tab) == ["Queen Maren"] and tab.is_disabled("Undo")
  tab.click("Redo")
  expect rulers(tab) == ["King Hob"] and tab.is_disabled("Redo")
}

test "an edit starts from what's there, and moves the crown" {
  tab = open_tab("/")
  select(tab, "Aldric")
  tab.click("Edit")
  expect ["Name", "Born", "Dies", "Renounces", "Crowned"].map(it => tab.value(it))
    == ["Aldric", "380", "431", "", "402"]
  tab.click("Save")
  expect tab.is_disabled("Undo")
  edit_selected(tab, [("Renounces", "420")])
  tab.type("Year", "420")
  expect rulers(tab) == ["King Edmer"] and tab.texts(css(".standing b")) == ["Has renounced"]
}

test "each mistake is explained, and what was typed stays" {
  tab = open_tab("/")
  tab.click("Add a person")
  fill_and_save(tab, [("Born", "404")])
  expect tab.is_visible("A name is needed.")
  for typed in ["44o", "4.5", "1000000"] {
    fill_and_save(tab, [("Name", "Hob"), ("Dies", typed)])
    expect tab.is_visible("Give the year of death as a whole number, of up to six digits.")
  }

  fill_and_save(tab, [("Dies", "403")])
  expect tab.is_visible("Hob can't die before being born in 404.")
  fill_and_save(tab, [("Dies", ""), ("Parents", "Edmer")])
  expect tab.is_visible("Edmer (born 404) has to be older than his child Hob (born 404).")
  fill_and_save(tab, [("Born", "454")])
  expect tab.is_visible("Edmer can't die more than a year before his child Hob is born in 454.")
  fill_and_save(tab, [("Born", "430"), ("Parents", "Liora"), ("Parents", "Corvin")])
  expect tab.is_visible("Hob can have at most two parents.") and tab.value("Name") == "Hob"
}

test "a form that's abandoned changes nothing, and starts blank the next time" {
  tab = open_tab("/")
  tab.click("Play")
  tab.click("Add a person")
  tab.type("Name", "Hob")
  tab.press("escape")
  expect tab.is_disabled("Undo") and tab.is_visible("Play")
  tab.click("Add a person")
  expect tab.value("Name") == ""
}

test "a new founder starts the succession over" {
  tab = open_tab("/")
  tab.click("Add a person")
  tab.click("Founder of the house")
  fill_and_save(tab, [("Name", "Una"), ("Born", "-30"), ("Dies", "12"), ("Crowned", "-5")])
  expect rulers(tab) == ["Queen Una"] and tab.is_visible("Nobody stands in line.")
  expect tab.value("Year") == "11" and tab.count(css(".throne")) == 0
  tab.click("Next succession")
  expect rulers(tab) == ["The throne is empty"] and tab.count(css(".throne")) == 1
  expect tab.count(css(".member.gold")) == 0
}

test "a parent's name that's typed but not picked isn't quietly dropped" {
  tab = open_tab("/")
  tab.click("Add a person")
  tab.type("Parents", "Edmer")
  fill_and_save(tab, [("Name", "Hob"), ("Born", "425")])
  expect tab.is_visible(
    "“Edmer” wasn't picked from the list of parents. Pick them, or save again to go without."
  )
  fill_and_save(tab, [("Parents", "Edmer")])
  expect line(tab, "gold").starts_with("Edmer Hob Maren")
}

test "Enter picks a parent who matches, and speaks up about one who doesn't" {
  tab = open_tab("/")
  tab.click("Add a person")
  for (label, text) in [("Name", "Hob"), ("Born", "425"), ("Parents", "Zed")] {
    tab.type(label, text)
  }

  tab.press("enter")
  expect tab.has_text(css("form .alert"), "“Zed” wasn't picked")
  tab.type("Parents", "Edmer")
  tab.press("enter")
  tab.click("Save")
  expect line(tab, "gold").starts_with("Edmer Hob Maren")
}

test "however it's saved, a form warns once of a parent who wasn't picked, and then goes without" {
  tab = open_tab("/")
  tab.click("Add a person")
  for (label, text) in [("Name", "Hob"), ("Born", "425"), ("Parents", "Zed")] {
    tab.type(label, text)
  }

  for saved in [0, 1] {
    control = each("Save", "Parents", "Name")
    if control == "Save" { tab.click(control) } else { tab.press_in(control, "enter") }
    expect tab.count(css("[data-name=Hob]")) == saved
  }
}

test "nobody is offered as their own parent" {
  tab = open_tab("/")
  select(tab, "Edmer")
  tab.click("Edit")
  tab.type("Parents", "ed")
  expect tab.texts(css("[role=option]")) == ["Tancred (402–455)"]
}

test "a form adds, changes and removes seizures, and ignores one that's left blank" {
  tab = open_page(house_of_gorm(seizures: [("Bo", 70), ("Bo", 55)]))
  select(tab, "Bo")
  tab.click("Edit")
  tab.click("Save")
  expect tab.is_disabled("Undo")
  tab.click("Edit")
  tab.click("Remove seizure 1")
  expect tab.value("Seizure 1") == "55"
  for _ in 0..2 { tab.click("Add a seizure") }

  expect tab.is_focused("Seizure 3")
  fill_and_save(tab, [("Seizure 1", "56"), ("Seizure 3", "6o")])
  expect tab.is_visible("Give the year of seizure as a whole number, of up to six digits.")
  fill_and_save(tab, [("Seizure 3", " 60 ")])
  expect tab.is_visible("Son of Gorm. Born in 22, seizes the crown in 56 and 60, dies in 85.")
  expect reigns(tab).contains("Queen Ada 50–56, King Bo 56–85")
}

test "a form can't end a seizer's claim by the year of their seizure" {
  tab = open_page(house_of_gorm(seizures: [("Hal", 65)]))
  edit_by_name(tab, "Hal", [(each("Dies", "Renounces"), "65")])
  expect tab.has_text(css("form .alert"), "Hal can't seize the crown in 65")
  tab.click("Cancel")
  expect tab.is_disabled("Undo")
}

test "a form names one other person as heir, or nobody, and an edit keeps the naming" {
  tab = open_page(house_of_gorm())
  life = "Daughter of Gorm. Born in 20, dies in 60."
  select(tab, "Ada")
  tab.click("Edit")
  tab.type("Named heir", "da")
  expect tab.texts(css("[role=option]")) == ["Dag (40–90)"]
  fill_and_save(tab, [("Named heir", "Cai")])
  expect tab.texts(css(".life")) == ["{life} Names Cai as heir."]
  edit_selected(tab, [("Name", "Ida")])
  expect tab.texts(css(".life")) == ["{life} Names Cai as heir."]
  edit_selected(tab, [("Named heir", "Bo")])
  expect tab.texts(css(".life")) == ["{life} Names Bo as heir."]
  tab.click("Edit")
  tab.click(css(".named-heir .chip-remove"))
  tab.click("Save")
  expect tab.texts(css(".life")) == [life]
  tab.click("Undo")
  expect tab.texts(css(".life")) == ["{life} Names Bo as heir."]
}

test "someone new can name an heir, and one who's typed but not picked isn't quietly dropped" {
  tab = open_page(house_of_gorm())
  tab.click("Add a person")
  tab.type("Named heir", "Cai")
  fill_and_save(tab, [("Name", "Hob"), ("Born", "25")])
  expect tab.is_visible(
    "“Cai” wasn't picked from the list of heirs. Pick them, or save again to go without."
  )
  (fields, naming) = each(([("Named heir", "Cai")][..], " Names Cai as heir."), ([], ""))
  fill_and_save(tab, fields)
  tab.press_in(css("[data-name=Hob]"), "enter")
  expect tab.texts(css(".life")) == ["Born in 25.{naming}"]
}

test "one warning tells of both a parent and an heir who weren't picked" {
  tab = open_page(house_of_gorm(has_ulf: false))
  tab.click("Add a person")
  tab.type("Parents", "Zed")
  tab.type("Named heir", "Yan")
  fill_and_save(tab, [("Name", "Ida"), ("Born", "30")])
  expect tab.texts(css("form .alert")) == [
    "“Zed” wasn't picked from the list of parents. “Yan” wasn't picked from the list of heirs. "
      + "Pick them, or save again to go without.",
  ]
  tab.click("Save")
  select(tab, "Ida")
  expect tab.texts(css(".life")) == ["Born in 30."]
}

test "typing a whole name and pressing Enter picks that person" {
  var family =
    Family.empty().with_person(Person { ..man(1, 0, [], died: 50), name: "Gorm" }, crowned: 20)
  for (id, name, born, died) in [(2, "Maeve", 20, 70), (3, "Evelyn", 21, 75), (4, "Eve", 22, 80)] {
    family = family.with_person(Person { ..woman(id, born, [1], died: died), name })
  }

  (maeve, evelyn, eve) = ("Maeve (20–70)", "Evelyn (21–75)", "Eve (22–80)")
  tab = open_tab("/")
  save_in_another_tab(tab, family)
  select(tab, "Gorm")
  tab.click("Edit")

  // The last three are one key after another, so the first in the list changes under her hands.
  for (typed, listed) in [
    (" eve ", [eve, evelyn, maeve]),
    ("", [maeve, evelyn, eve]),
    ("E", [evelyn, eve, maeve]),
    ("Ev", [evelyn, eve, maeve]),
    ("Eve", [eve, evelyn, maeve]),
  ] {
    tab.type("Named heir", typed)
    expect tab.texts(css("[role=option]")).join(", ") == listed.join(", ")
  }

  for _ in 0..2 { tab.press("enter") }

  expect reigns(tab).starts_with("King Gorm 20–50, Queen Eve 50–80")
  expect tab.texts(css(".chronicle p"))[1].contains("as named heir")
}

test "of two who have the very name that was typed, Enter picks the elder" {
  people = [
    Person { ..man(1, 0, [], died: 50), name: "Gorm" },
    Person { ..man(2, 20, [1], died: 70), name: "Edward the Elder" },
    Person { ..man(3, 24, [1], died: 90), name: "Edward" },
    Person { ..man(4, 22, [1], died: 80), name: "Edward" },
  ]

  tab = open_page(Family("Gorm", people, Founding { founder: 1, year: 20 }))
  select(tab, "Gorm")
  tab.click("Edit")
  tab.type("Named heir", "edward")
  expect tab.texts(css("[role=option]"))
    == ["Edward (22–80)", "Edward (24–90)", "Edward the Elder (20–70)"]
  for _ in 0..2 { tab.press("enter") }

  expect reigns(tab)
    == "King Gorm 20–50, King Edward 50–80, King Edward 80–90, The throne is empty from 90"
  expect tab.texts(css(".chronicle p")).map(it => it.contains("as named heir"))
    == [false, true, false, false]
}

test "Enter picks a parent whose name begins with what was typed, before an elder who only has it" {
  tab = open_page(house_of_gorm())
  tab.click("Add a person")
  tab.type("Parents", "Da")
  expect tab.texts(css("[role=option]")) == ["Dag (40–90)", "Ada (20–60)"]
  tab.press("enter")
  fill_and_save(tab, [("Name", "Ida"), ("Born", "60")])
  tab.press_in(css("[data-name=Ida]"), "enter")
  expect tab.texts(css(".life")) == ["Daughter of Dag. Born in 60."]
}

test "a form doesn't overwrite someone whom another tab has changed" {
  (one, other) = (open_tab("/"), open_tab("/"))
  select(one, "Aldric")
  one.click("Edit")
  select(other, "Aldric")
  other.click("Dies in 430")
  wait(1s)
  one.click("Save")
  expect one.is_visible("Aldric was changed in another tab. Cancel, and look again.")
}

test "a founder's form doesn't take back a crowning that another tab has moved" {
  (one, other) = (open_tab("/"), open_tab("/"))
  for tab in [one, other] {
    select(tab, "Aldric")
    tab.click("Edit")
  }

  fill_and_save(other, [("Crowned", "410")])
  wait(1s)
  fill_and_save(one, [("Name", "Alaric")])
  wait(1s)
  expect other.texts(css(".reign p")) == ["Founds the house in 410, aged 30."]
  expect one.is_visible("The founding was changed in another tab. Cancel, and look again.")
}

test "a child isn't given to a stranger who has their removed parent's id" {
  (one, other) = (open_tab("/"), open_tab("/"))
  select(one, "Bram")
  one.click("Add a child")
  select(other, "Bram")
  other.click("Remove")
  other.click("Add a person")
  fill_and_save(other, [("Name", "Hob"), ("Born", "420")])
  wait(1s)
  fill_and_save(one, [("Name", "Ida"), ("Born", "520")])
  wait(1s)
  other.click("Family roll")
  expect other.texts(css("tr:has([aria-label='Edit Ida']) > *")) == []
  expect one.is_visible("Bram was changed in another tab. Cancel, and look again.")
}

test "whatever another tab does, a form shows and saves only the parent who was picked" {
  set_time_limit(120s)
  varrow = Sample.varrow.family()
  (elsewhere, still_has_her) = each(
    (varrow.without(22), true),
    (varrow.without(5), false),
    (varrow.without(5).with_person(man(5, 400, [])), false),
    (Sample.thorne.family(), false),
    (Family.empty().with_person(man(5, 400, []), crowned: 400), false),
  )

  tab = open_tab("/")
  if each("from her portrait", "from the list") == "from her portrait" {
    select(tab, "Rosamund")
    tab.click("Add a child")
  } else {
    tab.click("Add a person")
    tab.type("Parents", "Rosamund")
    tab.press("enter")
  }

  save_in_another_tab(tab, elsewhere)
  wait(1s)
  fill_and_save(tab, [("Name", "Ida"), ("Born", "429")])
  if not still_has_her {
    expect tab.is_visible("Rosamund was changed in another tab. Cancel, and look again.")
    expect tab.has_text(css(".parents"), "Rosamund (407–471)")
    tab.press_in("Parents", "backspace")
    tab.click("Save")
  }

  tab.press_in(css("[data-name=Ida]"), "enter")
  descent = if still_has_her { "Daughter of Rosamund. " } else { "" }
  expect tab.texts(css(".life")) == ["{descent}Born in 429."]
}

test "a form doesn't name a stranger whom another tab has put in the heir's place" {
  tab = open_page(house_of_gorm())
  select(tab, "Ada")
  tab.click("Edit")
  tab.type("Named heir", "Hal")
  tab.press("enter")
  smaller = house_of_gorm().without(8)
  save_in_another_tab(tab, each(smaller, smaller.with_person(man(8, 30, [1]))))
  wait(1s)
  tab.click("Save")
  expect tab.is_visible("Hal was changed in another tab. Cancel, and look again.")
  expect tab.has_text(css(".named-heir"), "Hal (born 47)")
}
