import test_tabs { css, open_blank_tab, open_tab, wait }

with test_tabs

test "on a phone, the tree is readable and follows the crown, and the page fits" {
  tab = open_blank_tab()
  tab.resize(390, 800)
  tab.visit("/")
  tab.click("Compare with Sons first")
  for (year, name) in [("402", "Aldric"), ("483", "Elspeth"), ("541", "Odile")] {
    tab.type("Year", year)
    wait(1s)
    card = tab.bounding_box(css("[data-name={name}] .plate"))
    expect card.height > 30.0 and 0.0 < card.x and card.x + card.width < 390.0
  }

  expect not tab.overflows_horizontally(css("html"))
}

test "on a wide screen, the whole tree is in sight" {
  tab = open_tab("/")
  wait(1s)
  box = tab.bounding_box(css(".tree"))
  expect tab.bounding_boxes(css(".plate")).count(card => card.overlaps(box)) == 22
}
