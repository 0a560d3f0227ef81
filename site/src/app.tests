import test_tabs { css, open_tab }
import ./rules/custom { Custom }
import ./rules/generated { Seed }
import ./rules/rivalry { first_parting }
import ./rules/succession { Succession }
import ./testing/reading { is_crowned, line, rulers, year_shown }
import ./testing/steps { open_file, save_in_another_tab, select }

with test_tabs

test "the page opens on the eve of the first succession" {
  tab = open_tab("/")
  expect year_shown(tab) == "430" and rulers(tab) == ["King Aldric"]
  expect is_crowned(tab, "gold", "Aldric") and not is_crowned(tab, "gold", "Isaude")
  expect tab.count(css(".member")) == 22 and tab.count(css(".member.unborn")) == 11
  expect tab.count(css(".descent")) == 27
  expect tab.texts(css(".outsider .name")) == ["Isaude", "Tancred", "Liora"]
}

const readme: [u8] = embed "../../README.md"

test "the example in README.md runs as shown" {
  text = readme.utf8_lossy()
  tab = open_tab("/")
  open_file(tab, text.split_text("```json").list()[1].cut_text("```").0)
  tab.click("Compare with Sons first")
  parting = tab.texts(css(".parting p")).join("")
  expect parting.starts_with("The claims part in 50") and text.contains("\"{parting}\"")
  tab.click("Go to 50")
  expect rulers(tab) == ["Queen Ada", "King Bo"]
}

test "each custom is explained" {
  tab = open_tab("/")
  expect tab.is_checked("Eldest child first")
  expect tab.has_text(css("#about-eldest_child"), "daughters and sons alike")
  expect tab.has_text(css("#about-sons_first"), "Sons and their branches come before daughters")
  expect tab.has_text(css("#about-oldest_relative"), "the oldest of the founder's descendants")
  expect tab.has_text(css("#about-seizures"), "A seizure holds under every custom")
  expect tab.has_text(css("#about-naming"), "goes to the front of the line under every custom")
}

test "the keys skip, play and undo" {
  tab = open_tab("/")
  tab.press("]")
  select(tab, "Edmer")
  tab.click("Renounces in 431")
  tab.press("control+z")
  expect rulers(tab) == ["King Edmer"]
  tab.press("control+shift+z")
  expect rulers(tab) == ["Queen Maren"]
  tab.press("[")
  expect rulers(tab) == ["King Aldric"]
  tab.press("p")
  expect tab.is_visible("Pause")
}

fn seed_that_parts(one: Custom, other: Custom, unrest: u8, favor: u8) -> Seed {
  seeds =
    List.filled_by(200, luck => Seed { luck: u32(luck), size: u8(14 + Int(one)), unrest, favor })
  seeds.first_where(seed => {
    first_parting(Succession(seed.family(), one), Succession(seed.family(), other)) is not none
  }) else panic("no generated family parts these customs")
}

test "the page draws the crowns, the lines and the parting that the rules give" {
  set_time_limit(120s)
  chosen = Custom.all[each(0..3)]
  rival = Custom.all.filter(it => it != chosen)[each(0..2)]
  (unrest, favor) = each((u8(0), u8(0)), (9, 0), (3, 31))
  seed = seed_that_parts(chosen, rival, unrest, favor)
  family = seed.family()
  (gold, silver) = (Succession(family, chosen), Succession(family, rival))
  tab = open_tab("/")
  tab.click(gold.custom.label)
  tab.click("Compare with {silver.custom.label}")
  save_in_another_tab(tab, family)
  expect tab.texts(css(".member:has(.fateful) .name")).join(" ")
    == (first_parting(gold, silver).map(it => "P{it.last_shared}") else "")

  events = family.people.values()
    .flat_map(it => it.seizes + [it.born, it.renounced else it.born, it.died else it.born])
  for year in seed.years()
      .filter(it => family.is_founded(it) and events.any(event => it <= event)) {
    tab.type("Year", "{year}")
    for (metal, court) in [("gold", gold.court_in(year)), ("silver", silver.court_in(year))] {
      expect line(tab, metal) == court.heirs.map(id => "P{id}").join(" ")
      expect tab.has_text(css(".reign.{metal}"), "The throne is empty") == (court.ruler is none)
      expect tab.texts(css(".{metal} .heir:has(.deposed) b")) == court.deposed.map(id => "P{id}")
      expect tab.texts(css(".{metal} .heir:has(.named) b")).join(" ")
        == (court.named.map(id => "P{id}") else "")
      if court.ruler is some(id) { expect is_crowned(tab, metal, "P{id}") }
    }
  }
}

test "random use never breaks the page" {
  set_time_limit(120s)
  open_tab("/").run_random_steps(120)
}
