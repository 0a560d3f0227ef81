import test_tabs { BrowserTab, css, open_tab }
import ../reading { pick, select }

with test_tabs

fn selected(tab: BrowserTab) -> Text { tab.texts(css(".portrait h3")).join("") }

test "undoing a change of house selects nobody, and undoing an edit keeps the selection" {
  tab = open_tab("/")
  pick(tab, "Sample: an empty throne")
  select(tab, "Garrick")
  tab.click("Undo")
  expect tab.texts(css(".house-name")) == ["House of Varrow"] and selected(tab) == ""
  select(tab, "Edmer")
  tab.click("Renounces in 430")
  tab.click("Undo")
  expect selected(tab) == "Edmer"
}
