import test_tabs { BoundingBox, BrowserTab, css, open_blank_tab, open_tab, wait }
import ../reading { is_inside, rulers, year_shown }

with test_tabs

test "on a phone, the tree is readable and follows the crown, and the page fits" {
  tab = open_blank_tab()
  tab.resize(390, 800)
  tab.visit("/")
  tab.click("Compare with Sons first")
  for (year, name) in [("402", "Aldric"), ("483", "Elspeth"), ("541", "Odile")] {
    tab.type("Year", year)
    wait(1s)
    card = tab.bounding_box(css("[data-name={name}] .plate"))
    expect card.height > 30.0 and 0.0 < card.x and card.x + card.width < 390.0
  }

  expect not tab.overflows_horizontally(css("html"))
}

test "on a wide screen, the whole tree is in sight" {
  tab = open_tab("/")
  wait(1s)
  box = tab.bounding_box(css(".tree"))
  expect tab.bounding_boxes(css(".plate")).count(card => card.overlaps(box)) == 22
}

fn open_at_size(width: Int, height: Int) -> BrowserTab {
  tab = open_blank_tab()
  tab.resize(width, height)
  tab.visit("/")
  wait(1s)
  tab
}

// Whether all of it is in the tree's frame, and in a window of this height.
fn is_in_sight(tab: BrowserTab, selector: Str, height: Int = 800) -> Bool {
  box = tab.bounding_box(css(selector))
  frame = tab.bounding_box(css(".tree"))
  is_inside(box, frame) and is_inside(box, BoundingBox { ..frame, y: 0.0, height: F64(height) })
}

test "on a phone, Tab brings each card into sight" {
  set_time_limit(120s)
  tab = open_at_size(390, 800)
  tab.focus(css("[data-name=Aldric]"))
  for _ in 0..21 {
    tab.press("tab")
    expect is_in_sight(tab, ".member:focus .plate")
  }

  expect tab.is_focused(css("[data-name=Bram]"))
}

test "pressing a monarch's name brings that crown into sight" {
  tab = open_at_size(390, 800)
  tab.click("Compare with Oldest living relative")
  tab.type("Year", "490")
  expect not is_in_sight(tab, ".crown.silver")
  tab.click("King Wystan")
  expect is_in_sight(tab, ".crown.silver") and is_in_sight(tab, "[data-name=Wystan] .plate")
  expect not is_in_sight(tab, ".crown.gold")
  tab.press_in("Queen Elspeth", "enter")
  expect is_in_sight(tab, ".crown.gold") and is_in_sight(tab, "[data-name=Elspeth] .plate")
  expect year_shown(tab) == "490" and rulers(tab) == ["Queen Elspeth", "King Wystan"]
  expect tab.is_checked("Eldest child first")

  // The view goes back to the chosen custom's crown when that moves.
  tab.click("King Wystan")
  tab.type("Year", "497")
  wait(1s)
  expect is_in_sight(tab, ".crown.gold") and is_in_sight(tab, "[data-name=Avelin] .plate")
}
