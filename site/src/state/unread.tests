import test_tabs { BrowserTab, css, open_tab, wait }
import ../reading { rulers, select }

with test_tabs

// Downloads each text that's on offer.
fn offered(tab: BrowserTab) -> List<Text> {
  earlier = tab.downloads().size
  for row in 1..=tab.count(css(".unread")) {
    tab.click(css(".unread:nth-child({row}) button", text: "Download"))
  }

  wait(2s)
  tab.downloads()[earlier..].map(file => file.text())
}

fn discard_first(tab: BrowserTab, answer: Str) {
  tab.click(css(".unread:first-child button", text: "Discard…"))
  tab.click(answer)
}

test "a house that can't be read stays on offer until its discarding is confirmed" {
  tab = open_tab("/")
  tab.store(:unsent, "house", "not a house")
  tab.reload()
  select(tab, "Aldric")
  tab.click("Dies in 430")
  tab.reload()
  expect offered(tab) == ["not a house"]
  expect offered(tab) == ["not a house"]
  discard_first(tab, "Cancel")
  expect offered(tab) == ["not a house"]
  discard_first(tab, "Discard")
  tab.reload()
  expect tab.count(css(".unread")) == 0 and tab.stored_keys(:unsent) == ["house"]
  expect tab.texts(css("[data-name=Aldric] .dates")) == ["380–430"]
}
