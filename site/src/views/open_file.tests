// "Open a file…": which files open, and what the page says of those that don't.
import json
import test_tabs { BrowserTab, css, open_tab }
import ../rules/custom { Custom }
import ../rules/family { Register }
import ../rules/helpers { family_of, house_of_gorm, man }
import ../rules/samples { Sample }
import ../testing/reading { house_name, line, reigns, rulers }
import ../testing/steps {
  edit_by_name, fill_and_save, open_file, open_page, pick, save_in_another_tab, select,
}

with test_tabs

const ash = `{"name":"Ash","founding":{"founder":1,"year":20},"people":[`
  + `{"id":1,"name":"Ada","sex":"female","born":0,"died":50},`
  + `{"id":2,"name":"Ben","sex":"male","born":25,"died":70,"parents":[1]}]}`

// Opens a file that should be refused, and returns what the page says of it.
fn refusal(tab: BrowserTab, text: Str) -> Text {
  before = (tab.stored(:unsent, "house"), tab.is_disabled("Undo"))
  open_file(tab, text)
  expect (tab.stored(:unsent, "house"), tab.is_disabled("Undo")) == before
  expect tab.count(css("dialog[open]")) == 0
  said = tab.texts(css("[data-kind=error]")).join(" ")
  tab.click("Dismiss")
  said
}

test "a file that's written by hand opens" {
  tab = open_tab("/")
  open_file(tab, ash)
  expect tab.texts(css(".chronicle li")).map(it => it.words().list()[..3].join(" "))
    == ["20–50 Queen Ada", "50–70 King Ben", "from 70 The"]
}

test "a downloaded house opens in another browser" {
  tab = open_tab("/")
  select(tab, "Aldric")
  tab.click("Renounces in 430")
  pick(tab, "Download as a file")
  other = open_tab("/", browser: "other")
  open_file(other, tab.downloads()[0].body)
  other.type("Year", "430")
  expect rulers(other) == ["King Edmer"]
}

test "a child can be added to a house whose file has the largest id" {
  tab = open_tab("/")
  founding = `"founding":{"founder":9223372036854775807,"year":1}`
  una = `{"id":9223372036854775807,"name":"Una","sex":"female","born":1}`
  open_file(tab, `{"name":"Ashby",` + founding + `,"people":[` + una + `]}`)
  select(tab, "Una")
  tab.click("Add a child")
  fill_and_save(tab, [("Name", "Ida"), ("Born", "25")])
  tab.reload()
  expect rulers(tab) == ["Queen Una"] and line(tab, "gold") == "Ida"
}

test "a file with more generations than the stack has room for opens" {
  set_time_limit(120s)
  generations = 6000
  descendants = List.filled_by(generations, i => man(i + 1, i + 1, [i], died: i + 2))
  tab = open_tab("/")
  open_file(tab, json.encode(family_of([man(0, 0, [])] + descendants)))
  expect rulers(tab) == ["King P0"] and tab.count(css(".descent")) == generations
}

test "a file may list seizures in any order, and they hold under every custom" {
  text = `{"name":"Ash","founding":{"founder":1,"year":20},"people":[`
    + `{"id":1,"name":"Ada","sex":"female","born":0,"died":50},`
    + `{"id":2,"name":"Ben","sex":"male","born":25,"died":70,"parents":[1],"seizes":[68,40]},`
    + `{"id":3,"name":"Cat","sex":"female","born":45,"died":99,"parents":[2],"seizes":[66]}]}`
  tab = open_tab("/")
  expect refusal(tab, text.replace("seizes", "siezes")).contains("“siezes”")
  open_file(tab, text)
  tab.type("Year", "46")
  for custom in Custom.all {
    tab.click(custom.label)
    expect reigns(tab)
      == "Queen Ada 20–40, King Ben 40–66, Queen Cat 66–68, King Ben 68–70, "
        + "Queen Cat 70–99, The throne is empty from 99"
    expect tab.texts(css(".chronicle p")).map(it => it.contains("restored"))
      == [false, false, false, true, true, false]
    expect line(tab, "gold") == if custom == :oldest_relative { "Ada Cat" } else { "Cat Ada" }
  }
}

test "a file that isn't a house changes nothing" {
  tab = open_tab("/")
  open_file(tab, "Once upon a time")
  expect tab.is_visible("That file doesn't hold a house that this page can read.")
  expect tab.is_disabled("Undo")
}

test "a file that isn't UTF-8 changes nothing, though it gets no refusal of its own" {
  tab = open_tab("/")
  open_file(tab, ash.replace("Ada", "~da").bytes.map(byte => if byte == '~' { 0xC8 } else { byte }))
  expect tab.has_text(css("body"), "Something went wrong.") and tab.count(css("dialog[open]")) == 0
  expect house_name(tab) == "House of Varrow" and tab.is_disabled("Undo")
}

test "a file with a field that the page doesn't know is refused, and the field is named" {
  set_time_limit(120s)
  tab = open_tab("/")
  save_in_another_tab(tab, Sample.varrow.family().renamed("Ashby"))
  expect refusal(tab, ash.replace(`"died":50`, `"dies":50`)).contains("“dies”")
  expect refusal(tab, ash.replace(`"parents"`, `"parent"`)).contains("“parent”")
  expect refusal(tab, ash.replace(`"year":20`, `"year":20,"place":"x"`)).contains("“place”")
  expect refusal(tab, ash.replace(`"Ash"`, `"Ash","notes":"x"`)).contains("“notes”")
  expect house_name(tab) == "Ashby"
}

test "no field is ignored, whichever is misspelt and wherever one is added, in a file or a save" {
  set_time_limit(120s)
  whole = json.encode(family_of([man(1, 0, [], died: 60, renounced: 50), man(2, 20, [1])]))
  var variants = List<Text>()
  for at in 0..whole.size {
    if whole[at..].starts_with(`":`) { variants.push("{whole[..at]}_odd{whole[at..]}") }
    if whole[at] == '}' { variants.push("{whole[..at]},\"_odd\":null{whole[at..]}") }
  }

  expect variants.size == 21
  tab = open_tab("/")
  is_file = each(true, false)
  for text in variants {
    if is_file {
      expect refusal(tab, text).contains("_odd”")
    } else {
      tab.store(:unsent, "house", text)
      expect house_name(tab) == "House of Varrow" and tab.count(css(".unread")) == 1
    }
  }
}

test "a file with an impossible family gets the form's complaint" {
  said = refusal(open_tab("/"), ash.replace(`"died":70`, `"died":24`))
  expect said.contains("Ben can't die before being born in 25.")
}

test "a file and the form make the same complaint" {
  set_time_limit(120s)
  tab = open_tab("/")
  tab.store(:unsent, "house", ash)
  for (name, label, typed, before, after) in [
    ("Ben", "Name", " ", `"Ben"`, `" "`),
    ("Ben", "Name", "b".repeat(41), "Ben", "b".repeat(41)),
    ("Ben", "Born", "0", `"born":25`, `"born":0`),
    ("Ben", "Born", "52", `"born":25`, `"born":52`),
    ("Ben", "Born", "", `"born":25,`, ""),
    ("Ben", "Dies", "1000000", `"died":70`, `"died":1000000`),
    ("Ben", "Renounces", "71", `"died":70`, `"died":70,"renounced":71`),
    ("Ben", "Renounces", "30.5", `"died":70`, `"died":70,"renounced":30.5`),
    ("Ada", "Crowned", "50", `"year":20`, `"year":50`),
    ("Ada", "Crowned", "-1000000", `"year":20`, `"year":-1000000`),
  ] {
    edit_by_name(tab, name, [(label, typed)])
    complaint = copy tab.texts(css("form .alert"))[0]
    tab.click("Cancel")
    select(tab, name)
    expect refusal(tab, ash.replace(before, after)).contains(complaint)
  }
}

test "a file and the form both refuse an impossible seizure, and name the seizer and the year" {
  set_time_limit(120s)
  family = house_of_gorm(seizures: [("Hal", 65)])
  tab = open_page(family)
  for (name, year) in [("Ulf", 66), ("Ada", 60), ("Finn", 44), ("Gorm", 20), ("Bo", 65)] {
    select(tab, name)
    tab.click("Edit")
    tab.click("Add a seizure")
    fill_and_save(tab, [("Seizure 1", "{year}")])
    complaint = copy tab.texts(css("form .alert"))[0]
    tab.click("Cancel")
    people =
      family.people.values().map(it => if it.name == name { it.seizing_in(year) } else { it })
    said = refusal(tab, json.encode(Register { ..family.stand_in(), people }))
    for text in [complaint, said] { expect text.contains(name) and text.contains("in {year}") }
  }

  expect tab.is_disabled("Undo")
}

test "a file is refused if someone names themselves or a stranger, or if the field is misspelt" {
  text = json.encode(house_of_gorm(namings: [("Ada", "Cai")]))
  tab = open_page(house_of_gorm())
  for (field, complaint) in [
    (`"heir":2`, "Ada can't be her own heir."),
    (`"heir":99`, "Ada names an heir who isn't listed."),
    (`"hier":4`, "“hier”"),
  ] {
    expect refusal(tab, text.replace(`"heir":4`, field)).contains(complaint)
  }
}
