import test_tabs { css, open_tab }
import ./reading { is_crowned, rulers, select }

with test_tabs

test "the page opens on the eve of the first succession" {
  tab = open_tab("/")
  expect tab.texts(css(".year strong")) == ["430"] and rulers(tab) == ["King Aldric"]
  expect is_crowned(tab, "gold", "Aldric") and not is_crowned(tab, "gold", "Isaude")
  expect tab.count(css(".member")) == 22 and tab.count(css(".member.unborn")) == 11
  expect tab.count(css(".descent")) == 27
  expect tab.texts(css(".outsider .name")) == ["Isaude", "Tancred", "Liora"]
}

test "each custom is explained" {
  tab = open_tab("/")
  expect tab.is_checked("Eldest child first")
  expect tab.has_text(css("#about-eldest_child"), "daughters and sons alike")
  expect tab.has_text(css("#about-sons_first"), "Sons and their branches come before daughters")
  expect tab.has_text(css("#about-oldest_relative"), "the oldest of the founder's descendants")
}

test "the keys skip, play and undo" {
  tab = open_tab("/")
  tab.press("]")
  select(tab, "Edmer")
  tab.click("Renounces in 431")
  tab.press("control+z")
  expect rulers(tab) == ["King Edmer"]
  tab.press("control+shift+z")
  expect rulers(tab) == ["Queen Maren"]
  tab.press("[")
  expect rulers(tab) == ["King Aldric"]
  tab.press("p")
  expect tab.is_visible("Pause")
}

test "random use never breaks the page" {
  set_time_limit(120s)
  open_tab("/").run_random_steps(120)
}
