// "Rename…", alone and while another tab changes the house.
import test_tabs { BrowserTab, css, open_tab, wait }
import ../rules/helpers { house_of_gorm }
import ../testing/reading { house_name, rulers }
import ../testing/steps { fill_and_save, open_page, pick, rename, select }

with test_tabs

test "a house that's renamed keeps its people" {
  tab = open_tab("/")
  pick(tab, "Sample: an empty throne")
  rename(tab, "Ashby")
  expect tab.is_visible("Ashby") and rulers(tab) == ["Queen Morwen"]
  expect tab.count(css(".member")) == 8
}

test "a blank name is refused, and the dialog stays for another try" {
  tab = open_tab("/")
  rename(tab, " ")
  expect tab.is_visible("A name is needed.")
  fill_and_save(tab, [("Name of the house", "Ashby")])
  expect house_name(tab) == "Ashby"
}

// Two tabs on the House of Gorm, with "Rename…" open in the first.
fn open_renaming() -> (BrowserTab, BrowserTab) {
  (one, other) = (open_page(house_of_gorm(has_ulf: false)), open_page())
  pick(one, "Rename…")
  (one, other)
}

const house_changed = "The house was changed in another tab. Cancel, and look again."

test "renaming doesn't take back a name that another tab has given the house" {
  (one, other) = open_renaming()
  rename(other, "Ashby")
  for _ in 0..2 {
    wait(1s)
    one.click("Save")
    wait(1s)
    expect house_name(one) == "Ashby" and house_name(other) == "Ashby"
    expect one.is_visible(house_changed)
  }

  one.click("Cancel")
  pick(one, "Rename…")
  expect one.value("Name of the house") == "Ashby"
  fill_and_save(one, [("Name of the house", "Birch")])
  wait(1s)
  expect house_name(one) == "Birch" and house_name(other) == "Birch"
}

test "a house that another tab has opened isn't renamed in the last one's place" {
  (one, other) = open_renaming()
  one.type("Name of the house", "Gormlings")
  pick(other, "Sample: an empty throne")
  other.click("Replace")
  wait(1s)
  one.click("Save")
  wait(1s)
  expect house_name(one) == "House of Thorne" and house_name(other) == "House of Thorne"
  expect one.is_visible(house_changed) and one.value("Name of the house") == "Gormlings"
}

test "renaming keeps what another tab has done to the people" {
  (one, other) = open_renaming()
  one.type("Name of the house", "Gormlings")
  select(other, "Hal")
  other.click("Remove")
  wait(1s)
  one.click("Save")
  wait(1s)
  for tab in [one, other] {
    expect house_name(tab) == "Gormlings" and tab.count(css(".member")) == 7
    expect tab.count(css("[data-name=Hal]")) == 0
  }
}

test "renaming works again once another tab has put the name back, and trims what was typed" {
  (one, other) = open_renaming()
  one.type("Name of the house", "  Gormlings ")
  rename(other, "Ashby")
  wait(1s)
  one.click("Save")
  expect one.is_visible(house_changed)
  rename(other, "Gorm")
  wait(1s)
  one.click("Save")
  wait(1s)
  expect house_name(one) == "Gormlings" and house_name(other) == "Gormlings"
  pick(one, "Download as a file")
  expect one.downloads().map(file => file.name) == ["Gormlings.json"]
}
