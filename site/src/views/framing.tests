// What part of the tree is in sight, and when the page moves the view.
import test_tabs { BoundingBox, BrowserTab, css, wait }
import ../rules/family { Family, Founding }
import ../rules/helpers { called, family_of, house_of_gorm, man, threes, woman }
import ../rules/person { Person }
import ../rules/samples { Sample }
import ../testing/reading { house_name, is_inside, reigns, rulers, selected, year_shown }
import ../testing/steps {
  edit_by_name, edit_selected, fill_and_save, open_house, open_page, pick, save_in_another_tab,
  select,
}

with test_tabs

test "on a phone, the tree is readable and follows the crown, and the page fits" {
  tab = open_page(width: 390)
  tab.click("Compare with Sons first")
  for (year, name) in [("402", "Aldric"), ("483", "Elspeth"), ("541", "Odile")] {
    tab.type("Year", year)
    wait(1s)
    card = tab.bounding_box(css("[data-name={name}] .plate"))
    expect card.height > 30.0 and 0.0 < card.x and card.x + card.width < 390.0
  }

  expect not tab.overflows_horizontally(css("html"))
}

test "on a wide screen, the whole tree is in sight" {
  tab = open_page()
  box = tab.bounding_box(css(".tree"))
  expect tab.bounding_boxes(css(".plate")).count(card => card.overlaps(box)) == 22
}

// Whether all of it is in the tree's frame, and in a window of this height.
fn is_in_sight(tab: BrowserTab, selector: Str, height: Int = 800) -> Bool {
  box = tab.bounding_box(css(selector))
  frame = tab.bounding_box(css(".tree"))
  is_inside(box, frame) and is_inside(box, BoundingBox { ..frame, y: 0.0, height: F64(height) })
}

fn card_width(tab: BrowserTab) -> Text {
  tab.bounding_box(css("[data-name=Aldric] .plate")).width.to_fixed(1)
}

test "a window that's resized shows the tree as it would on loading" {
  set_time_limit(120s)
  tab = open_page()
  for (width, height) in [(390, 800), (700, 800), (320, 480), (1280, 800), (390, 800)] {
    tab.resize(width, height)
    wait(1s)
    expect card_width(tab) == card_width(open_page(width: width, height: height))
    expect is_in_sight(tab, "[data-name=Aldric] .plate")
  }

  expect card_width(tab) == "77.6"
}

test "dragging the tree isn't zooming it" {
  tab = open_page(width: 390)
  before = tab.bounding_box(css("[data-name=Aldric] .plate"))
  tab.point_at(css(".tree"), 50.0, 200.0)
  tab.pointer_down()
  tab.point_at(css(".tree"), 150.0, 200.0)
  tab.pointer_up()
  expect tab.bounding_box(css("[data-name=Aldric] .plate")).x > before.x + 50.0
  tab.resize(320, 800)
  wait(1s)
  expect card_width(tab) == "77.6"
}

test "resizing the window leaves her own zoom alone" {
  (from, button, to, scale) = each((1280, "Zoom in", 390, 2.0), (390, "Show all", 360, 1.0))
  tab = open_page(width: from)
  tab.click(button)
  tab.resize(to, 800)
  wait(1s)
  shown = tab.bounding_box(css(".chart")).width / tab.bounding_box(css(".tree")).width
  expect shown.to_fixed(1) == scale.to_fixed(1)
}

test "a window that only changes height stays on the part that she's looking at" {
  tab = open_page(width: 390)
  tab.press_in(css("[data-name=Odile]"), "tab")
  before = tab.bounding_box(css("[data-name=Bram] .plate"))
  tab.resize(390, 850)
  wait(1s)
  expect is_in_sight(tab, "[data-name=Bram] .plate", 850)
  expect tab.bounding_box(css("[data-name=Bram] .plate")).x == before.x
}

test "on a phone, Tab brings each card into sight" {
  set_time_limit(120s)
  tab = open_page(width: 390)
  tab.focus(css("[data-name=Aldric]"))
  for _ in 0..21 {
    tab.press("tab")
    expect is_in_sight(tab, ".member:focus .plate")
  }

  expect tab.is_focused(css("[data-name=Bram]"))
}

test "pressing a monarch's name brings that crown into sight" {
  tab = open_page(width: 390)
  tab.click("Compare with Oldest living relative")
  tab.type("Year", "490")
  expect not is_in_sight(tab, ".crown.silver")
  tab.click("King Wystan")
  expect is_in_sight(tab, ".crown.silver") and is_in_sight(tab, "[data-name=Wystan] .plate")
  expect not is_in_sight(tab, ".crown.gold")
  tab.press_in("Queen Elspeth", "enter")
  expect is_in_sight(tab, ".crown.gold") and is_in_sight(tab, "[data-name=Elspeth] .plate")
  expect year_shown(tab) == "490" and rulers(tab) == ["Queen Elspeth", "King Wystan"]
  expect tab.is_checked("Eldest child first")

  // The view goes back to the chosen custom's crown when that moves.
  tab.click("King Wystan")
  tab.type("Year", "497")
  wait(1s)
  expect is_in_sight(tab, ".crown.gold") and is_in_sight(tab, "[data-name=Avelin] .plate")
}

test "in any window and at any zoom, what she looks for comes into sight, at that zoom" {
  set_time_limit(120s)
  (width, height, zooms) = each((390, 800, 1), (320, 480, 0), (800, 240, 1), (1280, 800, 2))
  tab = open_page(width: width, height: height)
  tab.click("Compare with Oldest living relative")
  tab.type("Year", "490")
  for _ in 0..zooms { tab.click("Zoom in") }

  size = tab.bounding_box(css(".chart")).width
  for metal in ["silver", "gold", "silver"] {
    tab.click(css(".reign.{metal} button"))
    wait(300ms)
    expect is_in_sight(tab, ".crown.{metal}", height)
    expect is_in_sight(tab, ".member.{metal} .plate", height)
  }

  tab.press_in(css("[data-name=Bram]"), "shift")
  for _ in 0..21 {
    tab.press("shift+tab")
    wait(300ms)
    expect is_in_sight(tab, ".member:focus .plate", height)
  }

  expect (tab.bounding_box(css(".chart")).width - size).abs() < 0.1
}

test "an empty throne can be brought into sight too" {
  tab = open_page(width: 390)
  pick(tab, "Sample: an empty throne")
  tab.type("Year", "119")
  tab.click("Zoom in")
  tab.click("Zoom in")
  tab.press_in(css("[data-name=Wren]"), "tab")
  expect not is_in_sight(tab, ".throne")
  tab.click("The throne is empty")
  expect is_in_sight(tab, ".throne") and is_in_sight(tab, ".crown")
}

test "a card that's clicked at the frame's edge doesn't move out from under the pointer" {
  tab = open_page(width: 390)
  before = tab.bounding_box(css("[data-name=Edmer] .plate"))
  expect not is_in_sight(tab, "[data-name=Edmer] .plate")
  tab.point_at(css("[data-name=Edmer] .plate"), before.width - 10.0, 20.0)
  tab.pointer_down()
  expect tab.bounding_box(css("[data-name=Edmer] .plate")) == before
  tab.pointer_up()
  expect selected(tab) == "Edmer"
}

fn is_crown_in_sight(tab: BrowserTab) -> Bool {
  is_in_sight(tab, ".crown.gold") and is_in_sight(tab, ".member.gold .plate")
}

fn card_pixels(tab: BrowserTab) -> F64 { tab.bounding_box(css(".member.gold .plate")).height }

fn cards_in_box(tab: BrowserTab) -> Int {
  box = tab.bounding_box(css(".tree"))
  tab.bounding_boxes(css(".plate")).count(card => is_inside(card, box))
}

test "a house doesn't keep the zoom of another that has the same founding" {
  set_time_limit(120s)
  tab = open_page()
  open_house(tab, threes(5))
  open_house(tab, house_of_gorm(has_ulf: false))
  expect card_pixels(tab).round() == 66.0 and is_crown_in_sight(tab) and cards_in_box(tab) == 8
  tab.click("Undo")
  wait(1s)
  expect card_pixels(tab).round() == 37.0 and is_crown_in_sight(tab)
  tab.click("Redo")
  wait(1s)
  expect card_pixels(tab).round() == 66.0 and is_crown_in_sight(tab) and cards_in_box(tab) == 8
}

// How the crown is framed: the size of its wearer's card, and where that is in the tree's box.
fn framing(tab: BrowserTab) -> List<F64> {
  (card, box) = (tab.bounding_box(css(".member.gold .plate")), tab.bounding_box(css(".tree")))
  [card.height, card.x - box.x, card.y - box.y].map(pixels => pixels.round())
}

type Arrival = opened | opened_again | undone | redone | opened_in_another_tab

test "however a house arrives, and whatever was in sight before, it's framed as after a reload" {
  set_time_limit(120s)
  gorms = house_of_gorm(has_ulf: false).renamed("Threes")
  (width, last, next) = each((1280, threes(4), gorms), (390, gorms, threes(4)))
  arrival = Arrival.all[each(0..Arrival.all.size)]
  tab = open_page(width: width)
  for family in match arrival {
    :opened | :opened_in_another_tab => [last][..]
    :opened_again => [next]
    :undone => [next, last]
    :redone => [last, next]
  } {
    open_house(tab, family)
  }

  if arrival == :redone { tab.click("Undo") }
  tab.click("Zoom in")
  tab.press_in(css("#card-8"), "shift+tab")
  wait(1s)
  match arrival {
    :opened | :opened_again => open_house(tab, next)
    :undone => tab.click("Undo")
    :redone => tab.click("Redo")
    :opened_in_another_tab => save_in_another_tab(tab, next)
  }

  wait(1s)
  expect framing(tab) == framing(open_page(width: width))
}

test "another tab's file is framed afresh only if it differs by more than one edit" {
  set_time_limit(120s)
  gorms = house_of_gorm(has_ulf: false)
  hob = gorms.with_person(Person { ..called(gorms, "Hal"), name: "Hob" })
  hob_and_dan = hob.with_person(Person { ..called(gorms, "Dag"), name: "Dan" })
  (one, other) = (open_page(gorms), open_page())
  expect card_pixels(one).round() == 66.0
  one.click("Zoom in")
  wait(1s)
  expect card_pixels(one).round() == 133.0
  if each("one edit", "two edits") == "one edit" {
    open_house(other, hob)
    expect one.count(css("[data-name=Hob]")) == 1 and card_pixels(one).round() == 133.0
  } else {
    open_house(other, hob_and_dan)
    expect card_pixels(one).round() == 66.0 and is_crown_in_sight(one)
  }
}

test "a house whose last person is removed comes back with its crown in sight" {
  ada = Person { ..woman(1, 0, [], died: 50), name: "Ada" }
  tab = open_page(Family("Solo", [ada], Founding { founder: 1, year: 20 }))
  select(tab, "Ada")
  tab.click("Remove")
  expect house_name(tab) == "Solo" and tab.count(css(".member")) == 0
  expect tab.is_visible("Crown a founder")
  tab.click("Undo")
  wait(1s)
  expect reigns(tab) == "Queen Ada 20–50, The throne is empty from 50"
  expect rulers(tab) == ["Queen Ada"] and is_crown_in_sight(tab) and selected(tab) == ""
}

test "a wide family opens with names that can be read, and can be zoomed in on or shown whole" {
  set_time_limit(120s)
  (generations, width) = each((6, 390), (7, 1280))
  family = threes(generations)
  tab = open_page(width: width)
  open_house(tab, family)
  expect_to_be_readable(tab, family)
}

// The founder heads a single line of this many generations, and the last has all these children.
fn long_and_wide(generations: Int, children: Int) -> Family {
  line = List.filled_by(generations, i => man(i + 1, i + 1, [i]))
  brood = List.filled_by(children, i => Person {
    ..man(generations + 1 + i, generations + 1, [generations]),
    name: "W".repeat(40),
  })

  family_of([man(0, 0, [])] + line + brood)
}

test "so does a family of any shape, on the narrowest phone" {
  set_time_limit(120s)
  family = each(long_and_wide(300, 0), long_and_wide(0, 600), long_and_wide(200, 200))
  tab = open_page(width: 320)
  open_house(tab, family)
  expect_to_be_readable(tab, family)
}

test "the widest family follows her hand from strip to strip" {
  set_time_limit(120s)
  tab = open_page(width: 320)
  open_house(tab, long_and_wide(0, 600))
  for _ in 0..4 { tab.click("Zoom out") }

  wait(1s)
  strip = tab.attribute(css(".chart"), "viewBox")
  for _ in 0..5 {
    before = framing(tab)
    tab.point_at(css(".tree"), 50.0, 250.0)
    tab.pointer_down()
    tab.point_at(css(".tree"), 250.0, 250.0)
    tab.pointer_up()
    wait(1s)
    expect framing(tab) == [before[0], before[1] + 200.0, before[2]]
  }

  expect tab.attribute(css(".chart"), "viewBox") != strip
}

fn expect_to_be_readable(tab: BrowserTab, family: Family) {
  pixels = card_pixels(tab)
  expect pixels >= 36.0 and is_crown_in_sight(tab)
  tab.click("Zoom in")
  wait(1s)
  expect card_pixels(tab) > 1.9 * pixels

  // The youngest is at the far end of the last row, where any slip in the scale shows most.
  ids = family.people.keys()
  tab.press_in(css("#card-{ids[ids.size - 2]}"), "tab")
  wait(1s)
  (card, box) = (tab.bounding_box(css(".member:focus .plate")), tab.bounding_box(css(".tree")))
  (x, y) = (card.x + card.width / 2.0, card.y + card.height / 2.0)
  expect is_inside(BoundingBox { x, y, width: 0.0, height: 0.0 }, box)
  tab.click("Show all")
  wait(1s)
  expect cards_in_box(tab) == family.people.size
}

// The first sample in 431, when Edmer reigns under "Sons first".
fn open_on_edmer(width: Int) -> BrowserTab {
  tab = open_page(width: width)
  tab.click("Sons first")
  tab.click("Next succession")
  wait(1s)
  tab
}

// This is the zoom, where 1 shows the whole tree.
fn scale_of(tab: BrowserTab) -> Text {
  (tab.bounding_box(css(".chart")).width / tab.bounding_box(css(".tree")).width).to_fixed(3)
}

test "an edit that moves the monarch's card doesn't carry the crown out of sight" {
  tab = open_on_edmer(390)
  scale = scale_of(tab)
  edit_by_name(tab, "Edmer", [("Born", "408")])
  wait(1s)
  expect rulers(tab) == ["King Edmer"] and is_crown_in_sight(tab) and scale_of(tab) == scale
  tab.press("control+z")
  wait(1s)
  expect tab.is_disabled("Undo") and is_crown_in_sight(tab) and scale_of(tab) == scale
}

test "a change on another branch doesn't pull her back to the crown" {
  set_time_limit(120s)
  tab = open_on_edmer(390)
  tab.focus(css("[data-name=Aldric]"))
  for _ in 0..21 { tab.press("tab") }

  tab.press("enter")
  tab.click("Add a child")
  fill_and_save(tab, [("Name", "Ida"), ("Born", "520")])
  wait(1s)
  expect tab.count(css("[data-name=Ida]")) == 1 and is_in_sight(tab, "[data-name=Bram] .plate")
  expect not tab.bounding_box(css(".crown.gold")).overlaps(tab.bounding_box(css(".tree")))
}

type Change = birth | name | addition | removal | crowning | other_tab

// Each of these leaves Edmer on the throne, and all but the crowning move his card.
fn make(tab: BrowserTab, change: Change) {
  wide_name = "W".repeat(40)
  match change {
    :birth => edit_unseen(tab, "Edmer", "Born", "408")
    :name => edit_unseen(tab, "Wystan", "Name", wide_name)
    :crowning => edit_unseen(tab, "Aldric", "Crowned", "403")
    :addition => {
      tab.click("Add a person")
      fill_and_save(tab, [("Name", wide_name), ("Born", "430"), ("Parents", "Corvin")])
    }
    :removal => {
      tab.fire_event(css("[data-name=Maren]"), "click")
      tab.click("Remove")
    }
    :other_tab => {
      varrow = Sample.varrow.family()
      edited = varrow.with_person(Person { ..varrow.person(3), name: "Edgar", born: 408 })
      save_in_another_tab(tab, edited)
    }
  }
}

// This doesn't click on the card, which may be out of sight.
fn edit_unseen(tab: BrowserTab, name: Str, label: Str, text: Str) {
  tab.fire_event(css("[data-name={name}]"), "click")
  edit_selected(tab, [(label, text)])
  tab.click("Close")
}

// Makes the change, then undoes and redoes it if it was her own, and checks after each.
fn expect_throughout(tab: BrowserTab, change: Change, holds: fn() -> Bool) {
  make(tab, change)
  wait(1s)
  expect holds()
  if change == :other_tab { return }
  for button in ["Undo", "Redo"] {
    tab.click(button)
    wait(1s)
    expect holds()
  }
}

test "a crown that's in sight stays there through every kind of change, at her own zoom" {
  set_time_limit(120s)
  tab = open_on_edmer(each(390, 1280))
  tab.click("Zoom in")
  tab.click("King Edmer")
  wait(1s)
  scale = scale_of(tab)
  expect_throughout(tab, Change.all[each(0..Change.all.size)], () => {
    is_crown_in_sight(tab) and scale_of(tab) == scale
  })
}

// She has zoomed in, and gone on to Bram's card.
fn open_away_from_edmer() -> BrowserTab {
  tab = open_on_edmer(390)
  tab.click("Zoom in")
  tab.press_in(css("[data-name=Odile]"), "tab")
  wait(1s)
  expect tab.is_focused(css("[data-name=Bram]")) and not is_crown_in_sight(tab)
  tab
}

test "once she has moved away, no change but to the founding or the monarch moves the view" {
  set_time_limit(120s)
  tab = open_away_from_edmer()
  before = tab.attribute(css(".zoomable-picture"), "style")
  expect before is not none
  expect_throughout(tab, each(Change.name, :addition, :removal, :other_tab), () => {
    tab.attribute(css(".zoomable-picture"), "style") == before
  })
}

// The roll is below the tree, so the page may have scrolled away from the tree's box.
fn edit_from_roll(tab: BrowserTab, name: Str, label: Str, text: Str) {
  tab.click("Family roll")
  tab.click("Edit {name}")
  fill_and_save(tab, [(label, text)])
  wait(1s)
}

fn is_crown_in_box(tab: BrowserTab) -> Bool {
  box = tab.bounding_box(css(".tree"))
  [".crown.gold", ".member.gold .plate"].all(it => is_inside(tab.bounding_box(css(it)), box))
}

test "once she has moved away, a change to the founding frames the house afresh" {
  tab = open_away_from_edmer()
  edit_from_roll(tab, "Aldric", "Crowned", "403")
  expect rulers(tab) == ["King Edmer"] and is_crown_in_box(tab) and card_pixels(tab).round() == 37.0
}

test "once she has moved away, a change that crowns someone else is followed, at her own zoom" {
  tab = open_away_from_edmer()
  edit_from_roll(tab, "Edmer", "Born", "411")
  expect rulers(tab) == ["King Corvin"] and is_crown_in_box(tab)
  expect card_pixels(tab).round() == 72.0
}
