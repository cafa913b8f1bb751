import test_tabs { BrowserTab, css, open_tab }
import ../browsing { totals }

with test_tabs

fn open_layout(section: Str) -> BrowserTab {
  tab = open_tab("/")
  tab.click("Layouts")
  tab.click(section)
  tab
}

test "one-page weeks shorten the book, and the months still start on the left" {
  tab = open_layout("Weekly")
  tab.click("Compact")
  expect tab.texts(css(".text-date")) == ["4", "5", "6", "7", "8", "9", "10"]
  expect totals(tab).pages == 84
  tab.click("Book")
  expect tab.texts(css(".left a")) == ["p. 6", "p. 7", "p. 8", "p. 9", "p. 10", "February p. 12"]
}

test "a week can't drop a page that has days on it" {
  tab = open_layout("Weekly")
  tab.click("Two facing pages")
  expect tab.has_text(css(".toast"), "first page")
  expect tab.is_checked("Two facing pages") and tab.is_disabled("Undo")
}

test "daily pages can be designed before they're in the book" {
  tab = open_layout("Daily")
  expect tab.texts(css(".text-title")) == ["Friday 8"] and totals(tab).pages == 136
  tab.click("Two facing pages")
  tab.click("Put daily pages in the book")
  expect totals(tab).pages == 864
}

test "a block that's added and labeled is on every week, until it's removed" {
  tab = open_layout("Weekly")
  tab.click("Add Hour ruler")
  tab.type("Label", "Piano")
  tab.type("From", "18:00")
  tab.click("Book")
  tab.type("Place in the book", "66")
  expect tab.texts(css(".right .text-caption")).has("PIANO")
  expect tab.texts(css(".right .text-quiet")) == ["18", "19", "20"]
  tab.click("Layouts")
  tab.click("Remove block")
  expect not tab.texts(css(".text-caption")).has("PIANO")
}

test "undoing an addition leaves no form for the block that's gone" {
  tab = open_layout("Monthly")
  tab.click("Add Entry list")
  expect tab.is_visible("Remove block")
  tab.click("Undo")
  expect not tab.is_visible("Remove block")
}

test "a block's options reach the page" {
  tab = open_layout("Daily")
  tab.click("Habit grid: Habits block")
  tab.type("Habits, one to a line", "Floss\n\n Stretch")
  expect tab.texts(css(".text-figure"))[..3] == ["Floss", "Stretch", "1"]
  tab.click("Small calendar block")
  tab.type("Shows", "Last month")
  expect tab.texts(css(".text-caption")).has("DECEMBER")
  tab.click("Weekly")
  tab.click("Tuesday block")
  tab.type("Ruling", "Hours")
  expect tab.count(css(".text-quiet", text: "07")) == 7 and not tab.is_visible("Remove block")
}

test "the day blocks are named from the first weekday" {
  tab = open_tab("/")
  tab.type("Weeks start on", "Saturday")
  tab.click("Layouts")
  expect tab.name_of(css("#block-0")) == "Saturday block"
  expect tab.name_of(css("#block-6")) == "Friday block"
}
