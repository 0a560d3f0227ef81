import test_tabs { css, open_tab }
import ./reading { is_crowned, rulers }

with test_tabs

test "the page opens on the eve of the first succession" {
  tab = open_tab("/")
  expect tab.texts(css(".year strong")) == ["430"] and rulers(tab) == ["King Aldric"]
  expect is_crowned(tab, "gold", "Aldric") and not is_crowned(tab, "gold", "Isaude")
  expect tab.count(css(".member")) == 22 and tab.count(css(".member.unborn")) == 11
  expect tab.count(css(".descent")) == 27
  expect tab.texts(css(".outsider .name")) == ["Isaude", "Tancred", "Liora"]
}

test "each custom is explained" {
  tab = open_tab("/")
  expect tab.is_checked("Eldest child first")
  expect tab.has_text(css("#about-eldest_child"), "daughters and sons alike")
  expect tab.has_text(css("#about-sons_first"), "Sons and their branches come before daughters")
  expect tab.has_text(css("#about-oldest_relative"), "the oldest of the founder's descendants")
}
