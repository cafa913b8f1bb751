import test_tabs { BrowserTab, css }
import ./entry_steps { names, open_entries, open_without_entries, start_entry }

with test_tabs

test "a new entry shows its dates, and is printed on its week and its month" {
  tab = open_entries()
  start_entry(tab, " Choir ", "Monthly, on a weekday")
  tab.type("Which", "The last")
  tab.type("Weekday", "Wednesday")
  expect tab.texts(css(".preview > *"))
    == ["12 times in this book", "Wed 27 Jan 2027, Wed 24 Feb 2027, Wed 31 Mar 2027…"]
  tab.click("Save entry")
  expect tab.texts(css(".times")) == ["12 times", "12 times", "1 time", "52 times", "12 times"]
  expect tab.texts(css(".text-date, .text-entry")).join(" ")
    == "25 26 27 Choir 28 29 Payday 30 31 Water the plants"
  tab.click("February 2027")
  expect tab.texts(css(".text-date, .text-entry")).join(" ").contains("24 Choir")
}

test "each pattern takes its dates from the form's own fields" {
  tab = open_entries()
  start_entry(tab, "Bins", "Every few weeks")
  tab.type("Weeks apart", "3")
  tab.type("Starting on", "2027-11-16")
  expect tab.texts(css(".preview span")) == ["Tue 16 Nov 2027, Tue 7 Dec 2027, Tue 28 Dec 2027"]
  tab.type("Repeats", "Every week")
  tab.click("Thursday")
  expect tab.texts(css(".preview span")) == ["Thu 7 Jan 2027, Thu 14 Jan 2027, Thu 21 Jan 2027…"]
  tab.type("Repeats", "Monthly, on a date")
  tab.type("Day of the month", "30")
  expect tab.texts(css(".preview span")) == ["Sat 30 Jan 2027, Sun 28 Feb 2027, Tue 30 Mar 2027…"]
  tab.type("Repeats", "Yearly, on a weekday")
  tab.type("Which", "The third")
  tab.type("Weekday", "Sunday")
  tab.type("Month", "December")
  expect tab.texts(css(".preview span")) == ["Sun 19 Dec 2027"]
}

test "an entry that's unnamed or impossible can't be saved, and Cancel forgets it" {
  tab = open_entries()
  start_entry(tab, "  ", "Yearly, on a date")
  expect tab.is_disabled("Save entry")
  tab.type("Name", "Leap")
  tab.type("Month", "February")
  for typed in ["30", "32", ""] {
    tab.type("Day of the month", typed)
    expect tab.is_disabled("Save entry")
  }

  tab.type("Day of the month", "29")
  expect tab.has_text(css(".preview"), "Sun 28 Feb 2027")
  tab.click("Cancel")
  tab.click("Add an entry")
  expect tab.value("Name") == ""
  tab.press("escape")
  expect names(tab).size == 4
}

test "an entry that's too many weeks apart says how many it can be" {
  tab = open_entries()
  start_entry(tab, "Eye test", "Every few weeks")
  tab.type("Weeks apart", "104")
  expect tab.has_text(css(".preview"), "1 to 52 weeks")
}

test "whichever field keeps an entry from being saved, the form says what that field takes" {
  tab = open_entries()
  start_entry(tab, "Eye test", "Just once")
  for (pattern, field, too_large, advice) in [
    ("Just once", "Date", "3000-01-01", "1900 to 2999"),
    ("Every few weeks", "Starting on", "3000-01-01", "1900 to 2999"),
    ("Every few weeks", "Weeks apart", "53", "1 to 52 weeks"),
    ("Monthly, on a date", "Day of the month", "32", "day that the month has"),
    ("Yearly, on a date", "Day of the month", "32", "day that the month has"),
  ] {
    tab.type("Repeats", pattern)
    good = tab.value(field)
    for bad in [too_large, ""] {
      tab.type(field, bad)
      expect tab.is_disabled("Save entry") and tab.has_text(css(".preview"), advice)
    }

    tab.type(field, good)
    expect not tab.is_disabled("Save entry")
  }
}

test "a first and a last date trim the preview, the count and the week that's turned to" {
  tab = open_entries()
  start_entry(tab, "Rent", "Monthly, on a date")
  tab.type("Day of the month", "31")
  expect not tab.is_visible("First date")
  tab.click("Add times, dates or breaks")
  tab.type("First date", "2027-02-01")
  tab.type("Last date", "2027-01-31")
  expect tab.is_disabled("Save entry")
  expect tab.texts(css(".preview")) == ["The last date can't come before the first."]
  tab.type("Last date", "2027-04-29")
  expect tab.texts(css(".preview span")) == ["Sun 28 Feb 2027, Wed 31 Mar 2027"]
  tab.click("Save entry")
  expect tab.texts(css(".entry small"))[8..]
    == ["The 31st of each month, from 1 Feb 2027 to 29 Apr 2027", "2 times"]
  expect tab.texts(css(".text-date, .text-entry")).join(" ").ends_with("28 Water the plants Rent")

  // Its form opens with the dates in sight, and a pattern that has no use for them leaves them out.
  tab.click("Edit Rent")
  expect tab.is_visible("First date") and tab.value("Last date") == "2027-04-29"
  tab.type("Repeats", "Every few weeks")
  tab.type("Starting on", "2027-04-30")
  expect tab.is_disabled("Save entry") and not tab.is_visible("First date")
  tab.type("Repeats", "Just once")
  expect tab.texts(css(".preview span")) == ["Fri 30 Apr 2027"]
}

test "every week takes several weekdays, and needs one" {
  tab = open_entries()
  start_entry(tab, "Gym", "Every week")
  expect tab.is_disabled("Save entry")
  expect tab.texts(css(".preview")) == ["Choose at least one weekday."]
  for weekday in ["Friday", "Sunday", "Monday", "Wednesday", "Sunday"] { tab.click(weekday) }
  tab.click("Add times, dates or breaks")
  tab.type("First date", "2027-09-01")
  tab.type("Last date", "2027-09-10")
  tab.click("Save entry")
  expect tab.texts(css(".entry small"))[8..]
    == ["Every Monday, Wednesday and Friday, from 1 Sep 2027 to 10 Sep 2027", "5 times"]
  expect tab.texts(css(".text-date, .text-entry")).join(" ")
    == "30 31 1 Gym 2 3 Gym 4 5 Water the plants"
  tab.click("Edit Gym")
  expect tab.is_checked("Wednesday") and not tab.is_checked("Sunday")
}

test "several days may be just one, but can't end before they start" {
  tab = open_entries()
  start_entry(tab, "Camp", "Several days")
  tab.type("First date", "2027-03-05")
  expect tab.is_disabled("Save entry") and tab.has_text(css(".preview"), "Choose a date")
  tab.type("Last date", "2027-03-04")
  expect tab.is_disabled("Save entry")
  expect tab.texts(css(".preview")) == ["The last date can't come before the first."]
  tab.type("Last date", "2027-03-05")
  tab.click("Save entry")
  expect tab.texts(css(".entry small"))[8..]
    == ["Every day, from 5 Mar 2027 to 5 Mar 2027", "1 time"]
  tab.click("Edit Camp")
  tab.type("Last date", "2027-03-06")
  tab.click("Save entry")
  expect tab.texts(css(".text-date, .text-entry")).join(" ")
    == "1 2 3 4 5 Camp 6 Camp 7 Water the plants"
}

fn count_in_preview(tab: BrowserTab) -> Text { tab.texts(css(".preview strong"))[0] }

test "the dates of several days don't limit another pattern, and are there on coming back" {
  tab = open_entries()
  start_entry(tab, "Camp", "Several days")
  tab.type("First date", "2027-10-25")
  tab.type("Last date", "2027-11-05")
  expect count_in_preview(tab) == "12 times in this book"
  tab.type("Repeats", "Every week")
  tab.click("Thursday")
  tab.click("Add times, dates or breaks")
  expect tab.value("First date") == "" and tab.value("Last date") == ""
  expect count_in_preview(tab) == "52 times in this book"
  tab.type("Repeats", "Just once")
  expect tab.value("Date") == "2027-10-25"
  tab.type("Repeats", "Several days")
  expect count_in_preview(tab) == "12 times in this book"
}

test "a saved entry's limits carry over to several days, but not the other way" {
  tab = open_entries()
  start_entry(tab, "Piano", "Every week")
  tab.click("Thursday")
  tab.click("Add times, dates or breaks")
  tab.type("First date", "2027-09-09")
  tab.type("Last date", "2027-12-16")
  tab.click("Save entry")

  tab.click("Edit Piano")
  tab.type("Repeats", "Several days")
  expect tab.value("First date") == "2027-09-09" and tab.value("Last date") == "2027-12-16"
  expect count_in_preview(tab) == "99 times in this book"
  tab.click("Save entry")

  tab.click("Edit Piano")
  tab.type("Repeats", "Every week")
  tab.click("Thursday")
  expect count_in_preview(tab) == "52 times in this book"
}

test "the form refuses an end that's alone or isn't after its start, and says why" {
  tab = open_without_entries()
  start_entry(tab, "Shift", "Just once")
  expect not tab.is_visible("Start time")
  tab.click("Add times, dates or breaks")
  expect tab.is_focused("Start time")
  for (start, end, advice) in [
    ("10:00", "10:00", "The end has to come after the start, on the same day."),
    ("22:00", "01:00", "The end has to come after the start, on the same day."),
    ("", "10:00", "An end time needs a start time."),
  ] {
    tab.type("Start time", start)
    tab.type("End time", end)
    expect tab.is_disabled("Save entry") and tab.texts(css(".preview")) == [Text(advice)]
  }

  tab.type("Start time", "00:00")
  tab.type("End time", "23:59")
  tab.click("Save entry")
  expect tab.texts(css(".entry small")) == ["Once, on 1 Jan 2027", "00:00–23:59", "1 time"]
  expect tab.texts(css(".text-entry")) == ["00:00–23:59 Shift"]
  tab.click("Edit Shift")
  expect tab.value("Start time") == "00:00" and tab.value("End time") == "23:59"
  tab.type("End time", "")
  tab.click("Save entry")
  expect tab.texts(css(".text-entry")) == ["00:00 Shift"]
}

test "the weekdays stay apart on a phone" {
  tab = open_entries()
  tab.resize(360, 740)
  start_entry(tab, "Gym", "Every week")
  expect tab.count(css(".weekdays label")) == 7
  for name in ["Mon", "Wed", "Sun"] {
    expect not tab.overflows_horizontally(css(".weekdays label", text: name))
  }
}

test "a time or a date that's half typed isn't saved as none" {
  tab = open_entries()
  tab.resize(1000, 900)
  start_entry(tab, "Shift", "Monthly, on a date")
  tab.click("Add times, dates or breaks")
  tab.type("Start time", "09:00")
  tab.press_in(each("End time", "Last date"), "1")
  tab.click("Save entry")
  expect tab.count(css("dialog")) == 1 and names(tab).size == 4
}
