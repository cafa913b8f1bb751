import test_tabs { BrowserTab, css }
import ./entry_steps { names, open_entries, open_without_entries, start_entry }

with test_tabs

test "editing changes an entry where it is" {
  tab = open_entries()
  tab.click("Edit Payday")
  tab.type("Name", "Wages")
  tab.click("Show it on the calendars too")
  tab.click("Save entry")
  expect names(tab) == ["Wages", "Book club", "New Year's Day", "Water the plants"]
  expect tab.texts(css(".text-entry")) == ["Wages", "Water the plants"]
  tab.click("March 2027")
  expect tab.texts(css(".text-entry")) == ["Book club"]
}

test "an entry outside the range is kept, and says so" {
  tab = open_entries()
  start_entry(tab, "Eclipse", "Just once")
  tab.type("Date", "2028-07-22")
  tab.click("Save entry")
  expect tab.texts(css(".times"))[4] == "Not in this book"
}

test "a day's entries are printed in the list's order" {
  tab = open_entries()
  start_entry(tab, "Swim", "Every few weeks")
  tab.click("Save entry")
  expect tab.texts(css(".text-entry"))[..2] == ["New Year's Day", "Swim"]
  tab.drag("Turn to Swim", "Turn to Payday")
  expect tab.texts(css(".text-entry"))[..2] == ["Swim", "New Year's Day"]
}

test "deleting every entry leaves the days blank, and Undo brings one back" {
  tab = open_entries()
  for name in names(tab) { tab.click("Delete {name}") }
  expect tab.count(css(".text-entry")) == 0 and tab.has_text(css(".empty"), "no entries")
  tab.click("Undo")
  tab.click("Turn to Water the plants")
  expect tab.texts(css(".text-entry, .text-folio")) == ["6", "Water the plants", "7"]
}

fn save_term(tab: BrowserTab, first: Str, last: Str, part: Str) {
  tab.click("Add times, dates or breaks")
  tab.type("First date", first)
  tab.type("Last date", last)
  tab.type("Breaks", part)
  tab.click("Save entry")
}

test "lessons lose the days of each break that's added, and get them back when it's deleted" {
  set_time_limit(2m)
  tab = open_without_entries()
  start_entry(tab, "Piano", "Every week")
  tab.click("Thursday")
  save_term(tab, "2027-09-09", "2027-12-16", "Skips breaks")
  expect tab.texts(css(".times")) == ["15 times"]
  start_entry(tab, "Autumn break", "Several days")
  save_term(tab, "2027-10-25", "2027-11-05", "Is a break")
  expect tab.texts(css(".entry small")) == [
    "Every Thursday, from 9 Sep 2027 to 16 Dec 2027",
    "Skips breaks",
    "13 times",
    "Every day, from 25 Oct 2027 to 5 Nov 2027",
    "Is a break",
    "12 times",
  ]

  start_entry(tab, "Thanksgiving", "Yearly, on a weekday")
  tab.type("Which", "The fourth")
  tab.type("Weekday", "Thursday")
  tab.type("Month", "November")
  tab.click("Show it on the calendars too")
  save_term(tab, "", "", "Is a break")
  expect tab.texts(css(".times")) == ["12 times", "12 times", "1 time"]
  expect tab.texts(css(".text-entry")) == ["Thanksgiving"]
  tab.click("Delete Autumn break")
  expect tab.texts(css(".times")) == ["14 times", "1 time"]
  tab.click("Undo")
  expect tab.texts(css(".times")) == ["12 times", "12 times", "1 time"]

  // The preview and the week that's turned to both start after the break.
  tab.click("Edit Piano")
  tab.type("First date", "2027-10-28")
  expect tab.texts(css(".preview > *"))
    == ["5 times in this book", "Thu 11 Nov 2027, Thu 18 Nov 2027, Thu 2 Dec 2027…"]
  tab.click("Save entry")
  expect tab.texts(css(".text-date, .text-entry")).join(" ") == "8 9 10 11 Piano 12 13 14"

  // A break that's edited to skip breaks doesn't skip its former self.
  tab.click("Edit Autumn break")
  tab.type("Breaks", "Skips breaks")
  expect tab.texts(css(".preview strong")) == ["12 times in this book"]
}
