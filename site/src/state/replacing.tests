// The controls that replace work ask first.
import json
import test_tabs { BrowserTab, css, open_tab }
import ../rules/plan { Plan }
import ../rules/samples { date }

with test_tabs

const agree = css("dialog .danger")

fn is_asking(tab: BrowserTab) -> Bool { tab.count(css("dialog")) == 1 }

fn open_file(tab: BrowserTab, text: Str) {
  tab.add_file("theirs.json", "application/json", text.bytes)
  tab.type("Open a copy", "theirs.json")
}

fn with_dentist() -> BrowserTab {
  tab = open_tab("/")
  tab.click("Entries")
  tab.click("Add an entry")
  tab.type("Name", "Dentist")
  tab.click("Save entry")
  tab.click("Book")
  tab
}

fn entry_names(tab: BrowserTab) -> List<Text> {
  tab.click("Entries")
  names = tab.texts(css(".entry strong"))
  tab.click("Book")
  names
}

test "Start over asks, offers the design, and is one change" {
  tab = with_dentist()
  tab.click("Start over")
  expect is_asking(tab) and tab.has_text(css("dialog"), "5 entries")
  tab.click("Download it first")
  expect json.decode<Plan>(tab.downloads()[0].text()).entries[4].title == "Dentist"
  expect is_asking(tab)
  tab.press("escape")
  tab.reload()
  expect entry_names(tab).size == 5
  tab.click("Start over")
  tab.click(agree)
  expect entry_names(tab).size == 4
  tab.click("Undo")
  expect entry_names(tab)[4] == "Dentist" and tab.is_disabled("Undo")
}

test "a copy replaces an untouched new planner without asking" {
  tab = open_tab("/")
  open_file(tab, json.encode(Plan { ..Plan.starter(date("2027-03-01")), title: "Theirs" }))
  expect not is_asking(tab) and tab.value("Cover title") == "Theirs"
}

test "a bad file, or one with the same design, brings no question" {
  tab = with_dentist()
  tab.click("Download a copy")
  (text, notice) = each(("[]", "isn't a planner"), (tab.downloads()[0].text(), "have already"))
  open_file(tab, text)
  expect not is_asking(tab) and tab.has_text(css(".toast"), notice)
  expect entry_names(tab).size == 5
}

test "one page asks about the blocks on the second, and a template about a layout of your own" {
  tab = open_tab("/")
  for label in ["Layouts", "Daily", "Room to think"] { tab.click(label) }
  expect not is_asking(tab)
  tab.click("Two facing pages")
  expect is_asking(tab) and tab.has_text(css("dialog"), "1 block ")
  tab.click("Cancel")
  expect tab.count(css(".block")) == 5 and tab.is_checked("Two facing pages")
  tab.click("Two facing pages")
  tab.click(agree)
  expect tab.count(css(".block")) == 4 and tab.count(css(".leaf")) == 1
  expect not tab.is_checked("Two facing pages")
  tab.click("Journal")
  tab.click(agree)
  expect tab.attribute("Journal", "aria-pressed") == "true"
  tab.click("Timetable")
  expect not is_asking(tab) and tab.attribute("Timetable", "aria-pressed") == "true"
}

test "a blank second page comes and goes without a question" {
  tab = open_tab("/")
  for label in ["Layouts", "Daily", "Two facing pages", "Two facing pages"] { tab.click(label) }
  expect not is_asking(tab) and tab.count(css(".leaf")) == 1
}

test "another tab's change ends the question, and both tabs keep it" {
  (first, second) = (with_dentist(), open_tab("/"))
  first.click("Start over")
  second.type("Cover title", "Spring")
  expect not is_asking(first) and first.has_text(css(".toast"), "nothing was replaced")
  for tab in [first, second] {
    expect tab.value("Cover title") == "Spring" and entry_names(tab).has("Dentist")
  }
}
