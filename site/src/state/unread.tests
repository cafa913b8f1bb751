// A save that can't be read stays within reach.
import test_tabs { BrowserTab, css, open_tab }
import ../browsing { new_planner_totals, totals }

with test_tabs

const download = "Download its text"

// Downloads the first text that's on offer.
fn on_offer(tab: BrowserTab) -> Text? {
  if tab.count(css(".alert button")) == 0 { return none }
  tab.click(css(".alert:first-of-type button", text: download))
  tab.downloads().last().map(file => file.text())
}

test "a damaged save gives a new planner, and says so" {
  tab = open_tab("/")
  tab.store(each(:unsent, :local), "plan", `{"title":`)
  tab.reload()
  expect tab.has_text(css(".alert"), "couldn't be read") and totals(tab) == new_planner_totals
}

test "an unreadable save is offered as it is, through edits and reloads, until it's dismissed" {
  tab = open_tab("/")
  tab.store(:unsent, "plan", `{"title":"Mine`)
  tab.reload()
  expect tab.value("Cover title") == "My Planner" and on_offer(tab) == `{"title":"Mine`
  tab.click("School year")
  tab.reload()
  expect on_offer(tab) == `{"title":"Mine`
  tab.click("Dismiss")
  tab.reload()
  expect tab.count(css(".alert")) == 0 and tab.value("First day") == "2027-09-01"
}

test "wherever this version or an earlier one left such a text, it's offered until it's dismissed" {
  set_time_limit(3m)
  tab = open_tab("/")
  text = " \{\"title\":\n\"Été 🌻"
  tab.store(each(:unsent, :local), each("plan", "plan.unread"), text)
  tab.reload()
  expect on_offer(tab) == text
  is_edited = each(false, true)
  if is_edited { tab.click("3 months") }
  tab.reload()
  expect on_offer(tab) == text and tab.count(css(".alert")) == 1

  tab.click("Dismiss")
  expect on_offer(tab) is none
  tab.reload()
  expect tab.value("First day") == if is_edited { "2027-03-01" } else { "2027-01-01" }
  tab.click("Forest")
  tab.reload()
  expect tab.count(css(".alert")) == 0
}

test "a second unreadable save doesn't push out the first, and each is dismissed by itself" {
  tab = open_tab("/")
  for text in ["first", "second"] {
    tab.store(:unsent, "plan", text)
    tab.click("3 months")
  }

  tab.reload()
  for text in ["first", "second"] {
    expect on_offer(tab) == text
    tab.click(css(".alert:first-of-type button", text: "Dismiss"))
  }

  expect on_offer(tab) is none

  // The same damage, done again, is a new loss.
  tab.store(:unsent, "plan", "first")
  expect on_offer(tab) == "first"
}

test "a tab that missed the damage offers the text, though its next edit saves over it" {
  tab = open_tab("/")
  tab.store(:unsent, "plan", "lost", is_heard: false)
  tab.click("Forest")
  expect on_offer(tab) == "lost"
}

test "two tabs make one offer, and dismissing it erases nothing that either has saved" {
  (first, second) = (open_tab("/"), open_tab("/"))
  first.store(:unsent, "plan", "lost")
  second.reload()
  expect first.count(css(".alert")) == 1 and on_offer(second) == "lost"
  second.type("Cover title", "Spring")
  theirs = (first.stored(:unsent, "plan") else "").replace("Spring", "Summer")
  first.store(:unsent, "plan", theirs, is_heard: false)
  first.click("Dismiss")
  expect first.stored(:unsent, "plan") == theirs
  expect on_offer(first) is none and on_offer(second) is none
}

test "the text is offered even if there's no room to keep a copy" {
  tab = open_tab("/")
  tab.store(:unsent, "plan", "lost", is_heard: false)
  tab.set_storage_full(true)
  tab.reload()
  tab.click("Forest")
  tab.reload()
  expect on_offer(tab) == "lost"
}

test "a save that can be read brings no offer" {
  tab = open_tab("/")
  tab.click("Forest")
  tab.store(:local, "plan", tab.stored(:unsent, "plan"))
  tab.reload()
  expect tab.count(css(".alert")) == 0
}
