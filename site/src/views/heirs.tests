import test_tabs { BoundingBox, BrowserTab, css, open_tab, wait }
import ../rules/helpers { house_of_gorm }
import ../testing/names { house_with_heirs, long_names, odd_names }
import ../testing/reading { is_inside, line, numbers_in }
import ../testing/steps { open_page }

with test_tabs

test "changing the custom rearranges the whole line, with the cousins' children in it once" {
  tab = open_tab("/")
  tab.type("Year", "479")
  expect line(tab, "gold")
    == "Elspeth Tamsin Dorian Avelin Caspar Ysolde Sabeth Perrin Wystan Nessa"
  tab.click("Sons first")
  expect line(tab, "gold") == "Caspar Avelin Maren Dorian Elspeth Tamsin Wystan Nessa Perrin Sabeth"
  tab.click("Oldest living relative")
  expect line(tab, "gold")
    == "Sabeth Wystan Elspeth Dorian Ysolde Perrin Nessa Tamsin Avelin Caspar"
}

test "each heir slides to their own place, even if the line changes again on the way" {
  tab = open_tab("/")
  tab.click("Sons first")
  tab.click("Oldest living relative")
  wait(1s)
  expect tab.texts(css(".line h3 small")) == ["7 heirs in line"]
  expect tab.texts(css(".line .place")) == ["1", "2", "3", "4", "5", "6", "7"]
  for place in 0..7 {
    expect numbers_in(tab, ".line li:nth-child({place + 1})", "style") == [F64(place * 100)]
  }
}

test "an heir shows what they are to the monarch, and leaves on renouncing" {
  tab = open_tab("/")
  tab.type("Year", "435")
  expect line(tab, "gold") == "Maren Osric Rosamund Sabeth Joren Corvin Wystan"
  expect not tab.is_visible("renounced")
  tab.type("Year", "436")
  expect tab.texts(css(".line li small"))
    == ["daughter", "son", "sister", "niece", "nephew", "nephew"]
  expect tab.is_visible("renounced")
}

// Who is tagged as deposed in the tree, and then in each line.
fn tagged(tab: BrowserTab) -> List<Text> {
  [
    ".member:has(.deposed) .name",
    ".gold .heir:has(.deposed) b",
    ".silver .heir:has(.deposed) b",
  ].map(selector => tab.texts(css(selector)).join(" "))
}

test "a deposed monarch is tagged while they're eligible and off the throne" {
  tab = open_page(house_of_gorm(seizures: [("Cai", 65), ("Dag", 70)]))
  for (year, name) in [(64, ""), (65, "Dag"), (69, "Dag"), (70, "Cai"), (87, "Cai"), (88, "")] {
    tab.type("Year", "{year}")
    expect tagged(tab) == [name, name, ""]
  }
}

test "the tree tags whom the chosen custom has deposed, and each line whom its own has" {
  tab = open_page(house_of_gorm(seizures: [("Cai", 65)]))
  tab.type("Year", "65")
  tab.click("Compare with Oldest living relative")
  expect tagged(tab) == ["Dag", "Dag", "Bo"]
  tab.click("Oldest living relative")
  expect tagged(tab) == ["Bo", "Bo", "Dag"]
}

test "an heir who was passed over isn't tagged" {
  tab = open_page(house_of_gorm(seizures: [("Bo", 50)]))
  tab.type("Year", "50")
  expect line(tab, "gold") == "Finn Ada Dag Eve Cai Hal" and tagged(tab) == ["", "", ""]
}

test "a named heir is tagged in the line of each custom under which the namer reigns" {
  tab = open_page(house_of_gorm(namings: [("Ada", "Cai")]))
  tab.click("Compare with Sons first")
  for (year, heirs, named) in [
    (49, "Ada Dag Eve Bo Finn Cai Hal", ""),
    (50, "Cai Dag Eve Bo Finn Hal", "Cai"),
    (60, "Hal Dag Eve Bo Finn", ""),
  ] {
    tab.type("Year", "{year}")
    expect line(tab, "gold") == heirs and tab.texts(css(".heir:has(.named) b")).join(" ") == named
  }

  tab.type("Year", "50")
  tab.click("Sons first")
  expect tab.texts(css(".silver .named")) == ["named"] and tab.count(css(".named")) == 1
}

test "a deposed monarch who is named has both tags, side by side and clear of their place" {
  tab = open_page(house_of_gorm(seizures: [("Cai", 65)], namings: [("Cai", "Dag")]))
  tab.resize(each(1280, 320), 800)
  tab.type("Year", "65")
  wait(1s)
  expect tab.texts(css(".line li:first-child .tags span")) == ["named", "deposed"]
  marks = tab.bounding_boxes(css(".line li:first-child :is(.place, .named, .deposed)"))
  expect marks.map(mark => marks.count(other => other.overlaps(mark))) == [1, 1, 1]
}

// Scrolls along the line, and finds each name whole, on a card of its own.
fn expect_whole_names(tab: BrowserTab, names: [Text]) {
  expect tab.texts(css(".line b")) == names
  expect not tab.overflows_horizontally(css(".line b, html"))
  strip = tab.bounding_box(css(".line ol"))
  unfaded = BoundingBox { ..strip, width: strip.width - 32.0 }
  for i in 0..names.size {
    tab.scroll_by(css(".line ol"), tab.bounding_boxes(css(".line li"))[i].x - strip.x, 0.0)
    cards = tab.bounding_boxes(css(".heir"))
    name = tab.bounding_boxes(css(".line b"))[i]
    expect is_inside(name, cards[i]) and is_inside(name, unfaded)
    expect cards.count(card => card.overlaps(cards[i])) == 1
  }
}

test "the line tells Aurelius the Bold from Aurelius the Younger" {
  expect_whole_names(open_page(house_with_heirs(long_names), width: each(1280, 390)), long_names)
}

test "the line shows a name whole, whatever its letters and length" {
  set_time_limit(120s)
  names = odd_names(each(9, 24, 40))
  expect_whole_names(open_page(house_with_heirs(names), width: each(1280, 390, 320)), names)
}
