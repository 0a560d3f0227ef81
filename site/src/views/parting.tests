import test_tabs { css, open_tab }
import ../rules/helpers { house_of_gorm }
import ../testing/reading { is_crowned, line, numbers_in, rulers }
import ../testing/steps { edit_by_name, open_page }

with test_tabs

test "comparing gives rival crowns, and marks the death at which they part" {
  tab = open_tab("/")
  tab.click("Compare with Sons first")
  expect is_crowned(tab, "gold", "Aldric") and is_crowned(tab, "silver", "Aldric")
  expect tab.is_visible("The claims part in 452, at the death of King Edmer.")
  expect tab.is_visible(
    "Eldest child first crowns Maren. Sons first crowns Osric. They meet again in 526."
  )
  expect tab.count(css(".fateful")) == 1
    and tab.texts(css("[data-name=Edmer] .fateful")) == ["claims part"]
  expect numbers_in(tab, ".fork", "style").map(it => it.to_fixed(1)) == ["34.0"]

  tab.click("Go to 452")
  expect rulers(tab) == ["Queen Maren", "King Osric"]
  expect is_crowned(tab, "gold", "Maren") and is_crowned(tab, "silver", "Osric")
  expect tab.texts(css(".member.gold .name")) == ["Maren"]
  expect tab.texts(css(".member.silver .name")) == ["Osric"]
  expect line(tab, "gold") == "Elspeth Dorian Osric Rosamund Sabeth Joren Wystan"
  expect line(tab, "silver") == "Maren Dorian Elspeth Wystan Rosamund Joren Sabeth"
  expect tab.texts(css(".band.silver li")).join(" ")
    == "Aldric Edmer Osric Ysolde Caspar Avelin Bram"
}

test "skipping stops at either crown's successions" {
  tab = open_tab("/")
  tab.click("Compare with Sons first")
  tab.click("Go to 452")
  tab.click("Next succession")
  expect rulers(tab) == ["Queen Maren", "Queen Ysolde"]
}

test "choosing the rival swaps the crowns, and comparing again ends the comparison" {
  tab = open_tab("/")
  tab.click("Compare with Sons first")
  tab.click("Go to 452")
  tab.click("Sons first")
  expect rulers(tab) == ["King Osric", "Queen Maren"]
  tab.click("Compare with Eldest child first")
  expect rulers(tab) == ["King Osric"]
  expect tab.count(css(".crown.silver, .parting, .fateful, .fork")) == 0
}

test "two crowns on one head stand side by side" {
  tab = open_tab("/")
  tab.click("Compare with Sons first")
  gold = numbers_in(tab, ".crown.gold", "style")
  expect numbers_in(tab, ".crown.silver", "style") == [gold[0] + 36.0, gold[1]]
}

test "each line's heirs are named as kin of its own monarch" {
  tab = open_tab("/")
  tab.click("Compare with Sons first")
  tab.click("Go to 452")
  expect tab.texts(css(".line li:first-child small")) == ["daughter", "sister"]
}

test "the parting names those who are crowned in its own year, however briefly" {
  tab = open_tab("/")
  tab.click("Compare with Sons first")
  edit_by_name(tab, "Maren", [("Dies", "453")])
  expect tab.has_text(css(".parting"), "Eldest child first crowns Maren. Sons first crowns Osric.")
}

test "a seizure can make two customs meet again" {
  tab = open_page(house_of_gorm(seizures: [("Cai", 65)]))
  tab.click("Compare with Oldest living relative")
  expect tab.is_visible("The claims part in 60, at the death of Queen Ada.")
  expect tab.has_text(css(".parting"), "They meet again in 65.")
}

test "two customs that a seizure holds together part later, and only one of them tells it" {
  tab = open_page(house_of_gorm(seizures: [("Bo", 50)]))
  tab.click("Compare with Sons first")
  expect tab.is_visible("The claims part in 85, at the death of King Bo.")
  expect tab.has_text(css(".parting"), "They meet again in 95.")
  tab.type("Year", "50")
  expect tab.texts(css(".reign p")) == [
    "Seizes the crown in 50, aged 28, while his sister Ada is passed over.",
    "Succeeds his father Gorm in 50, aged 28.",
  ]
  expect tab.texts(css(".band.gold .seized")) == ["Bo"] and tab.count(css(".seized")) == 1
}

test "a naming can hold two customs together until the heir's death" {
  tab = open_page(house_of_gorm(namings: [("Ada", "Cai")]))
  tab.click("Compare with Oldest living relative")
  expect tab.is_visible("The claims part in 88, at the death of King Cai.")
  expect tab.has_text(css(".parting"), "They meet again in 95.")
}
