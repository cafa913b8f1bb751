// Follows the example in README.md, which has to give the same counts on any date.
import test_tabs { css, open_blank_tab, role, wait }
import ./browsing { Totals, totals }
import ./views/print_steps { press_print }

with test_tabs

test "README.md's example runs as shown, whichever year a new planner starts with" {
  set_time_limit(2m)
  (days_later, new_year) = each((0, 2027), (250, 2028), (3000, 2035))
  tab = open_blank_tab()
  wait(24h * days_later)
  tab.visit("/")
  expect tab.value("First day") == "{new_year}-01-01"

  tab.type("First day", "2027-09-01")
  tab.type("Last day", "2027-12-31")
  tab.type("Cover title", "Autumn term")
  expect totals(tab) == Totals { days: 122, weeks: 18, months: 4, pages: 48 }

  for label in ["Layouts", "Weekly", "Columns", "Entries", "Add an entry"] { tab.click(label) }
  tab.type("Name", "Piano")
  tab.type("Repeats", "Every week")
  tab.click("Thursday")
  tab.click("Add times, dates or breaks")
  tab.type("Start time", "16:30")
  expect tab.texts(css(".preview strong")) == ["18 times in this book"]
  tab.click("Save entry")
  expect tab.texts(css(".text-entry")).has("16:30 Piano")

  for month in ["September 2027", "October 2027"] {
    tab.click(month)
    tab.click(css("a", text: "p. 14"))
    expect tab.texts(css(".text-date")) == ["27", "28", "29", "30", "1", "2", "3"]
    expect tab.texts(css(".text-folio")) == ["14", "15"]
  }

  tab.click("Print…")
  for count in ["Print 48 pages", "24 sheets of A5", "12 sheets of A4"] {
    expect tab.has_text(role(:dialog), count)
  }

  tab.click(role(:radio, "Folded booklets"))
  expect tab.has_text(role(:dialog), "That makes 3 booklets")
  press_print(tab)
  expect tab.count(css(".printed-side")) == 24
}
