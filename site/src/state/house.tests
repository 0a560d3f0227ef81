import json
import test_tabs { BrowserTab, css, open_tab, wait }
import ../rules/helpers { house_of_gorm }
import ../testing/reading { house_name, line, reigns, rulers }
import ../testing/steps {
  edit_by_name, edit_selected, fill_and_save, open_file, open_page, pick, rename, select,
}

with test_tabs

test "a change outlasts a reload, and so does undoing one" {
  tab = open_tab("/")
  select(tab, "Edmer")
  tab.click("Renounces in 430")
  tab.click("Remove")
  tab.click("Undo")
  tab.reload()
  expect line(tab, "gold") == "Maren Osric Rosamund Sabeth Corvin Wystan"
}

test "the last 200 changes can be undone" {
  set_time_limit(15m)  // Its 1,000 steps take two or three minutes.
  tab = open_page(house_of_gorm(has_ulf: false))
  tab.set_frame_rate(4)
  for draft in 1..=201 { rename(tab, "Draft {draft}") }

  for _ in 0..200 { tab.click("Undo") }

  expect tab.is_disabled("Undo") and house_name(tab) == "Draft 1"
}

test "a seizure outlasts a reload, and a download that's opened again" {
  tab = open_page(house_of_gorm())
  tab.type("Year", "65")
  select(tab, "Cai")
  tab.click("Seizes the crown in 65")
  tab.reload()
  pick(tab, "Download as a file")
  other = open_tab("/", browser: "other")
  open_file(other, tab.downloads()[0].body)
  for either in [tab, other] {
    expect reigns(either)
      == "King Gorm 20–50, Queen Ada 50–60, King Dag 60–65, King Cai 65–88, King Hal from 88"
  }
}

test "a naming outlasts a reload and a download, and setting it back to nobody undoes it" {
  tab = open_page(house_of_gorm())
  edit_by_name(tab, "Ada", [("Named heir", "Cai")])
  tab.reload()
  pick(tab, "Download as a file")
  other = open_tab("/", browser: "other")
  open_file(other, tab.downloads()[0].body)
  for either in [tab, other] {
    expect reigns(either) == "King Gorm 20–50, Queen Ada 50–60, King Cai 60–88, King Hal from 88"
  }

  select(tab, "Ada")
  tab.click("Edit")
  tab.press_in("Named heir", "backspace")
  tab.click("Save")
  expect reigns(tab).ends_with("Queen Ada 50–60, King Dag 60–90, Queen Eve 90–95, King Hal from 95")
}

test "two tabs that each have a form open keep each other's work" {
  (one, other) = (open_tab("/"), open_tab("/"))
  select(one, "Aldric")
  one.click("Edit")
  other.click("Add a person")
  fill_and_save(other, [("Name", "Hob"), ("Born", "420")])
  wait(1s)
  fill_and_save(one, [("Name", "Alaric")])
  wait(1s)
  expect rulers(other) == ["King Alaric"] and other.count(css(".member")) == 23
  expect other.is_disabled("Undo")
}

type Change = what_if | removal | form | renaming | replacement | undo | redo

// A tab in which every kind of change can be made.
fn open_busy_tab() -> BrowserTab {
  tab = open_tab("/")
  select(tab, "Sabeth")
  for button in ["Renounces in 430", "Dies in 430", "Undo"] { tab.click(button) }

  tab
}

fn make(tab: BrowserTab, change: Change) {
  match change {
    :what_if => tab.click("Dies in 430")
    :removal => tab.click("Remove")
    :form => edit_selected(tab, [("Name", "Sabine")])
    :renaming => rename(tab, "Sabine")
    :replacement => {
      pick(tab, "Start a new house")
      tab.click("Replace")
    }
    :undo => tab.click("Undo")
    :redo => tab.click("Redo")
  }
}

test "a tab that missed another's save doesn't write over it" {
  set_time_limit(120s)
  tab = open_busy_tab()
  elsewhere = json.encode(Sample.thorne.family().renamed("Ashby"))
  tab.store(:unsent, "house", elsewhere, is_heard: false)
  change = Change.all[each(0..Change.all.size)]
  make(tab, change)
  expect tab.stored(:unsent, "house") == elsewhere
  expect house_name(tab) == "Ashby"
  expect tab.is_visible("Another tab has just changed the house. Look, and try again.")
  expect not tab.has_text(css("body"), "was removed")
  if change == :form { expect tab.value("Name") == "Sabine" }
  if change == :renaming { expect tab.value("Name of the house") == "Sabine" }
}

test "while the browser is full, changes go on in the page, and they're saved once there's room" {
  tab = open_busy_tab()
  tab.set_storage_full(true)
  make(tab, :form)
  make(tab, :renaming)
  expect tab.has_text(css("body"), "Your changes couldn't be saved on this device.")
  expect tab.texts(css(".house-name, .portrait h3")) == ["Sabine", "Sabine"]
  tab.set_storage_full(false)
  make(tab, :what_if)
  tab.reload()
  expect tab.texts(css(".house-name, .dead .name")) == ["Sabine", "Sabine"]
}
