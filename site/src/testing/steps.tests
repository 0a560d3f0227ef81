// What the writer does on the page, for the page tests. reading.tests reads back what it shows.
import json
import test_tabs { BrowserTab, css, open_blank_tab, wait }
import ../rules/family { Family }

// Loads the page in a window of this size, on a family that was saved earlier if there is one.
pub fn open_page(family: Family? = none, width: Int = 1280, height: Int = 800) -> BrowserTab {
  tab = open_blank_tab()
  tab.resize(width, height)
  tab.visit("/")
  if family is some(saved) {
    save_in_another_tab(tab, saved)
    tab.reload()
  }

  wait(1s)
  tab
}

pub fn save_in_another_tab(tab: BrowserTab, family: Family) {
  tab.store(:unsent, "house", json.encode(family))
}

pub fn select(tab: BrowserTab, name: Str) { tab.click(css(".member[data-name='{name}']")) }

// Types into the open form, where each pair is a field's label and its text, and saves it.
pub fn fill_and_save(tab: BrowserTab, fields: [(Str, Str)]) {
  for (label, text) in fields {
    tab.type(label, text)
    if label is "Parents" | "Named heir" { tab.click(css("[role=option]")) }
  }

  tab.click("Save")
}

pub fn edit_selected(tab: BrowserTab, fields: [(Str, Str)]) {
  tab.click("Edit")
  fill_and_save(tab, fields)
}

pub fn edit_by_name(tab: BrowserTab, name: Str, fields: [(Str, Str)]) {
  select(tab, name)
  edit_selected(tab, fields)
}

// Picks an item from the house's menu.
pub fn pick(tab: BrowserTab, item: Str) {
  tab.click(css(".house-name"))
  tab.click(item)
}

pub fn rename(tab: BrowserTab, name: Str) {
  pick(tab, "Rename…")
  fill_and_save(tab, [("Name of the house", name)])
}

pub fn open_file(tab: BrowserTab, contents: [u8]) {
  pick(tab, "Open a file…")
  tab.add_file("house.json", "application/json", contents)
  tab.drop_files(css(".drop-zone"), ["house.json"])
}

// Opens a file that holds this family, and says yes if the page asks before replacing the last.
pub fn open_house(tab: BrowserTab, family: Family) {
  open_file(tab, json.encode(family))
  if tab.is_visible("Replace") { tab.click("Replace") }
  wait(1s)
}
