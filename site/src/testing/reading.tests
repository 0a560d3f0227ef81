// Reads back what the page shows, for the page tests.
import test_tabs { BoundingBox, BrowserTab, css }

pub fn house_name(tab: BrowserTab) -> Text { tab.texts(css(".house-name")).join("") }

pub fn selected(tab: BrowserTab) -> Text { tab.texts(css(".portrait h3")).join("") }

pub fn rulers(tab: BrowserTab) -> List<Text> { tab.texts(css(".reign h2")) }

// Whether a crown is drawn on the top edge of this person's card.
pub fn is_crowned(tab: BrowserTab, metal: Str, name: Str) -> Bool {
  card = ".member[data-name='{name}']"
  [left, top] = numbers_in(tab, card, "transform") else return false
  [width] = numbers_in(tab, "{card} .plate", "width") else return false
  [x, y] = numbers_in(tab, ".crown.{metal}", "style") else return false
  y == top and left < x < left + width
}

pub fn numbers_in(tab: BrowserTab, selector: Str, attribute: Str) -> List<F64> {
  var spaced = ""
  for letter in (tab.attribute(css(selector), attribute) else "").chars {
    spaced.push_char(if letter is '0'..='9' | '-' | '.' { letter } else { ' ' })
  }

  spaced.words().list().filter_map(word => word.to_float())
}

pub fn year_shown(tab: BrowserTab) -> Text { tab.texts(css(".year strong")).join("") }

// The names in one crown's line, as in "Edmer Maren Osric".
pub fn line(tab: BrowserTab, metal: Str) -> Text { tab.texts(css(".line.{metal} b")).join(" ") }

// The chosen custom's chronicle, as in "King Dag 60–65, King Cai 65–88".
pub fn reigns(tab: BrowserTab) -> Text {
  names = tab.texts(css(".chronicle.gold b"))
  spans = tab.texts(css(".chronicle.gold .span"))
  List.filled_by(names.size, i => "{names[i]} {spans[i]}").join(", ")
}

pub fn is_inside(inner: BoundingBox, outer: BoundingBox) -> Bool {
  outer.x <= inner.x
    and inner.x + inner.width <= outer.x + outer.width
    and outer.y <= inner.y
    and inner.y + inner.height <= outer.y + outer.height
}
