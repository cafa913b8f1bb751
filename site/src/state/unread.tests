// A save that can't be read stays within reach.
import test_tabs { BrowserTab, css, open_tab }

with test_tabs

const download = "Download its text"

// Downloads the first text that's on offer.
fn on_offer(tab: BrowserTab) -> Text? {
  if tab.count(css(".alert button")) == 0 { return none }
  tab.click(css(".alert:first-of-type button", text: download))
  tab.downloads().last().map(file => file.text())
}

test "an unreadable save is offered as it is, through edits and reloads, until it's dismissed" {
  tab = open_tab("/")
  tab.store(:unsent, "plan", `{"title":"Mine`)
  tab.reload()
  expect tab.value("Cover title") == "My Planner" and on_offer(tab) == `{"title":"Mine`
  tab.click("School year")
  tab.reload()
  expect on_offer(tab) == `{"title":"Mine`
  tab.click("Dismiss")
  tab.reload()
  expect tab.count(css(".alert")) == 0 and tab.value("First day") == "2027-09-01"
}
