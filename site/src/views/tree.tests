// What the tree draws: its cards, names, lines and crowns.
import test_tabs { BrowserTab, css, open_tab, wait }
import ../testing/names { house_with_heirs, long_names, odd_names }
import ../testing/reading { is_crowned, is_inside, numbers_in, rulers, year_shown }
import ../testing/steps { edit_selected, fill_and_save, open_page, pick, select }

with test_tabs

test "each card in the tree shows its place in each line" {
  tab = open_tab("/")
  tab.click("Compare with Sons first")
  expect tab.texts(css("[data-name=Rosamund] .place.gold")) == ["4"]
  expect tab.texts(css("[data-name=Rosamund] .place.silver")) == ["6"]
  expect tab.count(css(".member .place")) == 14
}

test "the crown rests on the empty throne until an heir is born" {
  tab = open_tab("/")
  tab.type("Year", "500")
  select(tab, "Edmer")
  pick(tab, "Sample: an empty throne")
  expect tab.count(css(".portrait")) == 0
  expect year_shown(tab) == "111" and tab.value("Year") == "111"
  tab.type("Year", "119")
  expect rulers(tab) == ["The throne is empty"] and tab.texts(css(".band .current")) == ["empty"]
  expect numbers_in(tab, ".crown", "style")[0] == numbers_in(tab, ".throne", "transform")[0]
  tab.click("Next succession")
  expect is_crowned(tab, "gold", "Briar") and tab.count(css(".throne")) == 0
}

test "a distant parent's line has a dot on that parent's card, and one on the child's" {
  tab = open_page()
  expect tab.count(css(".distant")) == 0
  select(tab, "Tamsin")
  tab.click("Edit")
  parent = each("Corvin", "Perrin")
  fill_and_save(tab, [("Parents", parent)])
  names = tab.texts(css(".member .name"))
  plates = tab.bounding_boxes(css(".plate"))
  touched = tab.bounding_boxes(css(".distant circle"))
    .map(dot => plates.find_where(plate => plate.overlaps(dot)).map(at => names[at]) else "nobody")
  expect touched == [parent, "Tamsin"] and tab.count(css(".descent")) == 28
}

// The names that aren't wholly inside their cards.
fn overflowing(tab: BrowserTab) -> List<Text> {
  plates = tab.bounding_boxes(css(".plate"))
  names = tab.texts(css(".member .name"))
  var found = List<Text>()
  for i, box in tab.bounding_boxes(css(".member .name")) {
    if not is_inside(box, plates[i]) { found.push(names[i]) }
  }

  found
}

test "a name in wide letters stays inside its card" {
  tab = open_page(house_with_heirs(long_names), width: each(1280, 390))
  expect tab.texts(css(".member .name"))[1..] == long_names
  expect overflowing(tab) == []
}

test "every name stays inside its card, whatever its letters and length, and at any zoom" {
  set_time_limit(120s)
  tab = open_page(house_with_heirs(odd_names(each(9, 40))), width: each(1280, 390))
  expect overflowing(tab) == []
  tab.click("Zoom in")
  expect overflowing(tab) == []
  tab.click("Show all")
  expect overflowing(tab) == []
}

test "a name stays inside its card when it's changed, and a narrow one isn't stretched" {
  tab = open_tab("/")
  select(tab, each("Edmer", "Liora"))
  for name in ["⸻".repeat(5), "@".repeat(40), "Ж."] {
    edit_selected(tab, [("Name", name)])
    wait(1s)
    expect overflowing(tab) == []
  }

  expect tab.bounding_box(css("[data-name='Ж.'] .name")).width < 30.0
}
