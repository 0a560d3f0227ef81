import test_tabs { css, open_tab }
import ../rules/helpers { house_of_gorm }
import ../testing/reading { line, reigns, rulers, selected, year_shown }
import ../testing/steps { fill_and_save, open_page, select }

with test_tabs

test "a selected person shows where they stand, and both of their lines of descent" {
  tab = open_tab("/")
  tab.click("Compare with Sons first")
  tab.type("Year", "479")
  select(tab, "Avelin")
  expect tab.is_visible("Daughter of Dorian and Ysolde. Born in 476, dies in 541.")
  expect tab.texts(css(".standing b")) == ["4th in line", "2nd in line"]
  expect tab.count(css(".lineage")) == 10
  tab.click("Close")
  expect tab.count(css(".lineage, .portrait")) == 0
}

test "a person can be selected by the keys, or from the line" {
  tab = open_tab("/")
  tab.press_in(css("[data-name=Corvin]"), "enter")
  expect tab.is_visible("Son of Aldric and Isaude. Born in 410, renounces in 436, dies in 478.")
  tab.click(css(".line li:first-child button"))
  expect selected(tab) == "Edmer"
}

test "a child is added with the parent filled in" {
  tab = open_tab("/")
  select(tab, "Rosamund")
  tab.click("Add a child")
  fill_and_save(tab, [("Name", "Ida"), ("Born", "429")])
  expect line(tab, "gold") == "Edmer Maren Osric Rosamund Sabeth Ida Corvin Wystan"
}

test "a death or a renunciation can be tried in the year that's shown" {
  tab = open_tab("/")
  select(tab, "Aldric")
  tab.click("Dies in 430")
  expect year_shown(tab) == "430" and rulers(tab) == ["King Edmer"]
  select(tab, "Edmer")
  tab.click("Renounces in 430")
  expect rulers(tab) == ["Queen Maren"]
  expect tab.is_visible("Son of Aldric and Isaude. Born in 404, renounces in 430, dies in 452.")
  select(tab, "Corvin")
  tab.click("Dies in 430")
  expect tab.is_visible("Son of Aldric and Isaude. Born in 410, dies in 430.")
}

test "an impossible death is refused, and so is removing the founder" {
  tab = open_tab("/")
  select(tab, "Osric")
  tab.click("Dies in 430")
  expect tab.is_visible("Osric can't die more than a year before his child Ysolde is born in 454.")
  select(tab, "Aldric")
  tab.click("Remove")
  expect tab.is_visible("The house needs its founder. Make someone else the founder first.")
  expect tab.is_disabled("Undo")
}

test "removing someone takes their branch out of the line, until it's undone" {
  tab = open_tab("/")
  select(tab, "Edmer")
  tab.click("Remove")
  expect line(tab, "gold") == "Rosamund Sabeth Corvin Wystan"
  expect tab.is_visible("Edmer was removed. Undo brings them back.")
  tab.click("Undo")
  expect line(tab, "gold") == "Edmer Maren Osric Rosamund Sabeth Corvin Wystan"
}

test "a seizure can be tried in the year that's shown, and undone" {
  tab = open_page(house_of_gorm())
  tab.type("Year", "65")
  select(tab, "Cai")
  tab.click("Seizes the crown in 65")
  expect reigns(tab).ends_with("King Dag 60–65, King Cai 65–88, King Hal from 88")
  expect year_shown(tab) == "65" and line(tab, "gold") == "Hal Dag Eve Bo Finn"
  expect tab.is_visible("Son of Gorm. Born in 24, seizes the crown in 65, dies in 88.")
  expect not tab.is_visible("Seizes the crown in 65")
  tab.click("Undo")
  expect rulers(tab) == ["King Dag"] and tab.is_visible("Seizes the crown in 65")
  select(tab, "Ulf")
  expect not tab.is_visible("Seizes the crown in 65")
}

test "a second seizure in one year is refused, and so is cutting a seizer off from the founder" {
  tab = open_page(house_of_gorm(seizures: [("Hal", 65)]))
  tab.type("Year", "65")
  select(tab, "Cai")
  tab.click("Seizes the crown in 65")
  expect tab.is_visible("Hal and Cai can't both seize the crown in 65.")
  tab.click("Remove")
  expect tab.is_visible(
    "Hal can't seize the crown in 65, without being descended from the founder."
  )
  expect tab.is_disabled("Undo")
}

test "a death or a renunciation drops one's own seizures from then on, and a removal drops all" {
  tab = open_page(house_of_gorm(seizures: [("Cai", 65), ("Cai", 75), ("Dag", 70)]))
  tab.type("Year", "75")
  select(tab, "Cai")
  tab.click(each("Renounces in 75", "Dies in 75"))
  expect tab.has_text(css(".life"), "seizes the crown in 65, ")
  expect reigns(tab)
    .ends_with("King Dag 60–65, King Cai 65–70, King Dag 70–90, Queen Eve 90–95, King Hal from 95")
  tab.click("Undo")
  expect tab.is_visible("Son of Gorm. Born in 24, seizes the crown in 65 and 75, dies in 88.")
  select(tab, "Dag")
  tab.click("Remove")
  expect reigns(tab).ends_with("Queen Ada 50–60, Queen Eve 60–65, King Cai 65–88, King Hal from 88")
}

test "removing a named heir clears the naming, and one Undo brings back both" {
  tab = open_page(house_of_gorm(namings: [("Dag", "Hal")]))
  life = "Son of Ada. Born in 40, dies in 90."
  select(tab, "Hal")
  tab.click("Remove")
  select(tab, "Dag")
  expect tab.texts(css(".life")) == [life]
  expect reigns(tab).ends_with("King Dag 60–90, Queen Eve 90–95, The throne is empty from 95")
  tab.click("Undo")
  expect tab.texts(css(".life")) == ["{life} Names Hal as heir."]
  expect reigns(tab).ends_with("Queen Ada 50–60, King Dag 60–90, King Hal from 90")
  tab.click("Redo")
  expect tab.texts(css(".life")) == [life]
}
