// Helpers for the page tests, which mostly read back what the page shows.
import json
import test_tabs { BoundingBox, BrowserTab, css, open_blank_tab, open_tab, wait }
import ./rules/family { Family, Founding }
import ./rules/helpers { gorms_naming, house_of_gorm, man, woman }
import ./rules/person { Person, Year }

pub fn rulers(tab: BrowserTab) -> List<Text> { tab.texts(css(".reign h2")) }

// Whether a crown is drawn on the top edge of this person's card.
pub fn is_crowned(tab: BrowserTab, metal: Str, name: Str) -> Bool {
  card = ".member[data-name='{name}']"
  [left, top] = numbers_in(tab, card, "transform") else return false
  [width] = numbers_in(tab, "{card} .plate", "width") else return false
  [x, y] = numbers_in(tab, ".crown.{metal}", "style") else return false
  y == top and left < x < left + width
}

pub fn numbers_in(tab: BrowserTab, selector: Str, attribute: Str) -> List<F64> {
  var spaced = ""
  for letter in (tab.attribute(css(selector), attribute) else "").chars {
    spaced.push_char(if letter is '0'..='9' | '-' | '.' { letter } else { ' ' })
  }

  spaced.words().list().filter_map(word => word.to_float())
}

pub fn year_shown(tab: BrowserTab) -> Text { tab.texts(css(".year strong")).join("") }

// The names in one crown's line, as in "Edmer Maren Osric".
pub fn line(tab: BrowserTab, metal: Str) -> Text { tab.texts(css(".line.{metal} b")).join(" ") }

// Types into the person's form, where each pair is a field's label and its text, and saves it.
pub fn fill_and_save(tab: BrowserTab, fields: [(Str, Str)]) {
  for (label, text) in fields {
    tab.type(label, text)
    if label is "Parents" | "Named heir" { tab.click(css("[role=option]")) }
  }

  tab.click("Save")
}

pub fn select(tab: BrowserTab, name: Str) { tab.click(css(".member[data-name='{name}']")) }

// Picks an item from the house's menu.
pub fn pick(tab: BrowserTab, item: Str) {
  tab.click(css(".house-name"))
  tab.click(item)
}

pub const long_names: List<Text> = [
  "Aurelius the Bold",
  "Aurelius the Younger",
  "Margaret Beaufort",
  "W".repeat(40),
  "ÆTHELWÜLF ÖDÖN MÖÐWÆN",
]

// Names of this length, in narrow and wide letters from many scripts, with spaces and without.
pub fn odd_names(length: Int) -> List<Text> {
  var names: List<Text> = ["Al de Wm ".repeat(5).first_bytes(length - 1) + "y"]
  for letter in "iOWÆ@—ǄЩ王ﷺ⸻👑".chars { names.push("{letter}".repeat(length)) }

  names
}

// Opens the page in 49, when Ada reigns and her heirs have these names.
pub fn open_with_heirs(names: [Text], width: Int) -> BrowserTab {
  ada = Person { ..woman(0, 0, [], died: 50), name: "Ada" }
  heirs = List.filled_by(names.size, i => Person { ..man(i + 1, 22, [0]), name: names[i] })
  family = Family("Test", [ada][..] + heirs, Founding { founder: 0, year: 20 })
  tab = open_blank_tab()
  tab.resize(width, 800)
  tab.visit("/")
  tab.store(:unsent, "house", json.encode(family))
  tab.reload()
  wait(1s)
  tab
}

// Opens the page on the house of Gorm, with these seizures.
pub fn open_gorms(seizures: [(Str, Year)]) -> BrowserTab {
  tab = open_tab("/")
  tab.store(:unsent, "house", json.encode(house_of_gorm(seizures)))
  tab
}

// The same for the house of the cases for named heirs.
pub fn open_gorms_naming(namings: [(Str, Str)], seizures: [(Str, Year)] = []) -> BrowserTab {
  tab = open_tab("/")
  tab.store(:unsent, "house", json.encode(gorms_naming(namings, seizures)))
  tab
}

// The chosen custom's chronicle, as in "King Dag 60–65, King Cai 65–88".
pub fn reigns(tab: BrowserTab) -> Text {
  names = tab.texts(css(".chronicle.gold b"))
  spans = tab.texts(css(".chronicle.gold .span"))
  List.filled_by(names.size, i => "{names[i]} {spans[i]}").join(", ")
}

pub fn is_inside(inner: BoundingBox, outer: BoundingBox) -> Bool {
  outer.x <= inner.x
    and inner.x + inner.width <= outer.x + outer.width
    and outer.y <= inner.y
    and inner.y + inner.height <= outer.y + outer.height
}

pub fn open_file(tab: BrowserTab, contents: [u8]) {
  pick(tab, "Open a file…")
  tab.add_file("house.json", "application/json", contents)
  tab.drop_files(css(".drop-zone"), ["house.json"])
}
