import json
import test_tabs { BrowserTab, css, open_tab, wait }
import ../testing/reading { house_name, line, rulers }
import ../testing/steps { edit_selected, fill_and_save, pick, rename, select }

with test_tabs

test "a change outlasts a reload, and so does undoing one" {
  tab = open_tab("/")
  select(tab, "Edmer")
  tab.click("Renounces in 430")
  tab.click("Remove")
  tab.click("Undo")
  tab.reload()
  expect line(tab, "gold") == "Maren Osric Rosamund Sabeth Corvin Wystan"
}

test "two tabs that each have a form open keep each other's work" {
  (one, other) = (open_tab("/"), open_tab("/"))
  select(one, "Aldric")
  one.click("Edit")
  other.click("Add a person")
  fill_and_save(other, [("Name", "Hob"), ("Born", "420")])
  wait(1s)
  fill_and_save(one, [("Name", "Alaric")])
  wait(1s)
  expect rulers(other) == ["King Alaric"] and other.count(css(".member")) == 23
  expect other.is_disabled("Undo")
}

test "a form doesn't overwrite someone whom another tab has changed" {
  (one, other) = (open_tab("/"), open_tab("/"))
  select(one, "Aldric")
  one.click("Edit")
  select(other, "Aldric")
  other.click("Dies in 430")
  wait(1s)
  one.click("Save")
  expect one.is_visible("Aldric was changed in another tab. Cancel, and look again.")
}

test "a founder's form doesn't take back a crowning that another tab has moved" {
  (one, other) = (open_tab("/"), open_tab("/"))
  for tab in [one, other] {
    select(tab, "Aldric")
    tab.click("Edit")
  }

  fill_and_save(other, [("Crowned", "410")])
  wait(1s)
  fill_and_save(one, [("Name", "Alaric")])
  wait(1s)
  expect other.texts(css(".reign p")) == ["Founds the house in 410, aged 30."]
  expect one.is_visible("The founding was changed in another tab. Cancel, and look again.")
}

test "a child isn't given to a stranger who has their removed parent's id" {
  (one, other) = (open_tab("/"), open_tab("/"))
  select(one, "Bram")
  one.click("Add a child")
  select(other, "Bram")
  other.click("Remove")
  other.click("Add a person")
  fill_and_save(other, [("Name", "Hob"), ("Born", "420")])
  wait(1s)
  fill_and_save(one, [("Name", "Ida"), ("Born", "520")])
  wait(1s)
  other.click("Family roll")
  expect other.texts(css("tr:has([aria-label='Edit Ida']) > *")) == []
  expect one.is_visible("Bram was changed in another tab. Cancel, and look again.")
}

type Change = what_if | removal | form | renaming | replacement | undo | redo

// A tab in which every kind of change can be made.
fn open_busy_tab() -> BrowserTab {
  tab = open_tab("/")
  select(tab, "Sabeth")
  for button in ["Renounces in 430", "Dies in 430", "Undo"] { tab.click(button) }

  tab
}

fn make(tab: BrowserTab, change: Change) {
  match change {
    :what_if => tab.click("Dies in 430")
    :removal => tab.click("Remove")
    :form => edit_selected(tab, [("Name", "Sabine")])
    :renaming => rename(tab, "Sabine")
    :replacement => {
      pick(tab, "Start a new house")
      tab.click("Replace")
    }
    :undo => tab.click("Undo")
    :redo => tab.click("Redo")
  }
}

test "a tab that missed another's save doesn't write over it" {
  set_time_limit(120s)
  tab = open_busy_tab()
  elsewhere = json.encode(Sample.thorne.family().renamed("Ashby"))
  tab.store(:unsent, "house", elsewhere, is_heard: false)
  change = Change.all[each(0..Change.all.size)]
  make(tab, change)
  expect tab.stored(:unsent, "house") == elsewhere
  expect house_name(tab) == "Ashby"
  expect tab.is_visible("Another tab has just changed the house. Look, and try again.")
  expect not tab.has_text(css("body"), "was removed")
  if change == :form { expect tab.value("Name") == "Sabine" }
  if change == :renaming { expect tab.value("Name of the house") == "Sabine" }
}

test "while the browser is full, changes go on in the page, and they're saved once there's room" {
  tab = open_busy_tab()
  tab.set_storage_full(true)
  make(tab, :form)
  make(tab, :renaming)
  expect tab.has_text(css("body"), "Your changes couldn't be saved on this device.")
  expect tab.texts(css(".house-name, .portrait h3")) == ["Sabine", "Sabine"]
  tab.set_storage_full(false)
  make(tab, :what_if)
  tab.reload()
  expect tab.texts(css(".house-name, .dead .name")) == ["Sabine", "Sabine"]
}

test "the page says so if the saved house can't be read" {
  tab = open_tab("/")
  tab.store(:unsent, "house", "not a house")
  tab.reload()
  expect tab.is_visible("Your saved house couldn't be read, so this is a sample.")
  select(tab, "Aldric")
  tab.click("Dies in 430")
  expect rulers(tab) == ["King Edmer"] and tab.stored(:unsent, "house.unread") == "not a house"
}
