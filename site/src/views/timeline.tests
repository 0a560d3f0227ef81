import test_tabs { css, open_tab, wait }
import ../rules/helpers { house_of_gorm }
import ../testing/reading { is_crowned, numbers_in, reigns, rulers, year_shown }
import ../testing/steps { edit_by_name, fill_and_save, open_page }

with test_tabs

test "the crown follows the slider and the custom" {
  tab = open_tab("/")
  tab.type("Year", "452")
  expect rulers(tab) == ["Queen Maren"] and is_crowned(tab, "gold", "Maren")
  expect tab.is_visible("Succeeds her father Edmer in 452, aged 26.")
    and tab.is_visible("Edmer dies.")
  expect tab.texts(css(".dead .name")) == ["Aldric", "Isaude", "Edmer"]
  tab.click("Sons first")
  expect rulers(tab) == ["King Osric"] and is_crowned(tab, "gold", "Osric")
  tab.click("Oldest living relative")
  expect rulers(tab) == ["Queen Rosamund"] and is_crowned(tab, "gold", "Rosamund")
}

test "the timeline is on the first screen, however long the customs beside it are" {
  tab = open_tab("/")
  tab.resize(1280, 800)
  timeline = tab.bounding_box(css(".timeline"))
  expect timeline.y + timeline.height <= 800.0
}

test "the band shows each reign over its own years" {
  tab = open_tab("/")
  expect tab.texts(css(".band li")) == ["Aldric", "Edmer", "Maren", "Elspeth", "Avelin", "Odile"]
  tab.type("Year", "482")
  expect tab.texts(css(".band .current")) == ["Maren"]

  // The timeline has 147 years. She begins after 50 of them, and reigns for 31.
  expect numbers_in(tab, ".band .current", "style").map(it => it.to_fixed(1)) == ["34.0", "21.1"]
}

test "play passes the years, lingers on a coronation, and can be paused" {
  tab = open_tab("/")
  tab.click("Play")
  wait(1500ms)
  expect year_shown(tab) == "431" and rulers(tab) == ["King Edmer"]
  wait(600ms)
  tab.click("Pause")
  wait(5s)
  expect year_shown(tab) == "434" and tab.value("Year") == "434"
}

test "play stops at the end, and then starts from the founding" {
  tab = open_tab("/")
  tab.type("Year", "545")
  tab.click("Play")
  wait(3s)
  expect year_shown(tab) == "549"
  tab.click("Play")
  expect year_shown(tab) == "402"
}

test "skipping goes from one succession to the next, and stops the play" {
  tab = open_tab("/")
  tab.click("Play")
  for expected in ["431", "452", "483", "497", "541", "549", "549"] {
    tab.click("Next succession")
    wait(2s)
    expect year_shown(tab) == expected
  }

  tab.click("Previous succession")
  tab.click("Previous succession")
  expect year_shown(tab) == "497"
}

test "a long history plays in strides, which never step over a coronation" {
  tab = open_tab("/")
  tab.click("Add a person")
  fill_and_save(tab, [("Name", "An elf"), ("Born", "1"), ("Dies", "2894")])
  tab.click("Play")
  wait(1s)
  expect year_shown(tab) == "431"
  wait(700ms)
  expect year_shown(tab) == "441"
  wait(1s)
  expect year_shown(tab) == "452"
}

test "the years run on past a last renunciation, and its empty throne is marked" {
  tab = open_tab("/")
  for name in ["Odile", "Bram"] { edit_by_name(tab, name, [("Renounces", "600")]) }

  tab.type("Year", "608")
  expect year_shown(tab) == "608" and tab.texts(css(".band .vacant")) == ["empty"]
  tab.click("Undo")
  expect rulers(tab) == ["King Bram"] and tab.count(css(".band .vacant")) == 0
}

test "only a reign that begins by force is marked" {
  tab = open_page(house_of_gorm(seizures: [("Finn", 65)]))
  expect tab.texts(css(".band li")).join(" ") == "Gorm Ada Dag Finn Dag Eve Hal"
  expect tab.texts(css(".band li:has([aria-label='Begins by force'])")) == ["Finn"]
  tab.type("Year", "80")
  expect tab.texts(css(".reign p"))
    == ["Succeeds his first cousin Finn in 80, aged 40, and is restored."]
}

test "the years run on to a seizure that comes after everything else" {
  tab = open_page(house_of_gorm(seizures: [("Hal", 200)]))
  edit_by_name(tab, "Eve", [("Dies", "")])
  expect reigns(tab).ends_with("Queen Eve 90–200, King Hal from 200")
  tab.type("Year", "200")
  expect year_shown(tab) == "200" and rulers(tab) == ["King Hal"]
  expect tab.texts(css(".reign p"))
    == ["Seizes the crown from his first cousin Eve in 200, aged 153."]
}
