import random
import test_tabs { BrowserTab, css, open_tab, wait }
import ../testing/reading { house_name, rulers }
import ../testing/steps { rename, select }

with test_tabs

// Downloads each text that's on offer.
fn offered(tab: BrowserTab) -> List<Text> {
  earlier = tab.downloads().size
  for row in 1..=tab.count(css(".unread")) {
    tab.click(css(".unread:nth-child({row}) button", text: "Download"))
  }

  wait(2s)
  tab.downloads()[earlier..].map(file => file.text())
}

fn discard_first(tab: BrowserTab, answer: Str) {
  tab.click(css(".unread:first-child button", text: "Discard…"))
  tab.click(answer)
}

test "the page says so if the saved house can't be read" {
  tab = open_tab("/")
  tab.store(:unsent, "house", "not a house")
  tab.reload()
  expect tab.is_visible("Your saved house couldn't be read, so this is a sample.")
  select(tab, "Aldric")
  tab.click("Dies in 430")
  expect rulers(tab) == ["King Edmer"] and tab.stored(:unsent, "house.unread") == "not a house"
}

test "a house that can't be read stays on offer until its discarding is confirmed" {
  tab = open_tab("/")
  tab.store(:unsent, "house", "not a house")
  tab.reload()
  select(tab, "Aldric")
  tab.click("Dies in 430")
  tab.reload()
  expect offered(tab) == ["not a house"]
  expect offered(tab) == ["not a house"]
  discard_first(tab, "Cancel")
  expect offered(tab) == ["not a house"]
  discard_first(tab, "Discard")
  tab.reload()
  expect tab.count(css(".unread")) == 0 and tab.stored_keys(:unsent) == ["house"]
  expect tab.texts(css("[data-name=Aldric] .dates")) == ["380–430"]
}

type Event = damage | unheard_damage | change | undo | reload | canceled_discard | discard

test "whatever happens in two tabs, each offers just the texts that haven't been discarded" {
  set_time_limit(120s)
  var rng = random.new(each(1, 2, 3))
  var events = Event.all[..] + Event.all
  rng.shuffle(edit events)

  // An earlier visit has set these two aside.
  var owed: List<Text> = ["", "\{\"name\": \"Æ👑\",\r\n\t"]
  tabs = [open_tab("/"), open_tab("/")]
  tabs[0].store(:unsent, "house.unread", owed[0])
  tabs[0].store(:unsent, "house.unread.2", owed[1])
  for tab in tabs {
    tab.set_frame_rate(4)
    tab.reload()
  }

  for step, event in events {
    tab = tabs[rng.below(2)]
    match event {
      :damage | :unheard_damage => {
        // The test mustn't itself write over a text that's owed.
        if owed.has(tab.stored(:unsent, "house") else "none") { rename(tab, "Before {step}") }
        owed.push("damage {step}")
        tab.store(:unsent, "house", "damage {step}", is_heard: event == :damage)
        if event == :unheard_damage { rename(tab, "After {step}") }
      }
      :change => rename(tab, "House {step}")
      :undo => tab.press("control+z")
      :reload => tab.reload()
      :canceled_discard => discard_first(tab, "Cancel")
      :discard => {
        unwanted = copy offered(tab)[0]
        discard_first(tab, "Discard")
        owed.retain(text => text != unwanted)
      }
    }

    wait(1s)
    for either in tabs { expect offered(either).sorted() == owed.sorted() }
  }
}

test "in a full browser, the text is still offered, and discarding it keeps what's on the page" {
  tab = open_tab("/")
  tab.store(:unsent, "house", "not a house")
  tab.reload()
  tab.set_storage_full(true)
  select(tab, "Aldric")
  tab.click("Dies in 430")
  expect offered(tab) == ["not a house"]
  discard_first(tab, "Discard")
  expect offered(tab) == [] and rulers(tab) == ["King Edmer"]
}

test "a discard doesn't touch a house that another tab has saved while it asked" {
  (one, other) = (open_tab("/"), open_tab("/"))
  one.store(:unsent, "house", "not a house")
  one.click("Discard…")
  rename(other, "Ashby")
  one.click("Discard")
  one.reload()
  expect offered(one) == [] and house_name(one) == "Ashby"
}

test "a tab that missed another's save doesn't offer to discard the house that was saved" {
  tab = open_tab("/")
  tab.store(:unsent, "house", "not a house")
  tab.store(:unsent, "house.unread", "not a house")
  tab.store(:unsent, "house", `{"name":"Ashby","people":[]}`, is_heard: false)
  discard_first(tab, "Discard")
  expect offered(tab) == [] and tab.stored(:unsent, "house") == `{"name":"Ashby","people":[]}`
}

test "a house that an earlier visit saved over, losing a field that it didn't know, is offered" {
  tab = open_tab("/")
  tab.store(:unsent, "house.replaced", `{"name":"Ashby","people":[],"notes":"x"}`)
  expect offered(tab) == [`{"name":"Ashby","people":[],"notes":"x"}`]
  discard_first(tab, "Discard")
  expect tab.stored_keys(:unsent) == []

  // This one could be read, and lost nothing but its null.
  tab.store(:unsent, "house.replaced", `{"name":"Ashby","people":[],"founding":null}`)
  expect offered(tab) == []
}
