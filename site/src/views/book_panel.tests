import test_tabs { css, open_tab, role, wait }
import ../browsing { Totals, new_planner_totals, totals }

with test_tabs

test "a leap year has its leap day, on a week that February and March both point to" {
  tab = open_tab("/")
  expect totals(tab) == new_planner_totals
  tab.click("2028")
  expect totals(tab) == Totals { days: 366, weeks: 53, months: 12, pages: 136 }
    and tab.value("Last day") == "2028-12-31"
  tab.click(each("February 2028", "March 2028"))
  tab.click(css("a", text: "p. 28"))
  expect tab.texts(css(".text-date")) == ["28", "29", "1", "2", "3", "4", "5"]
}

test "dates that make no range leave the book alone until they do" {
  tab = open_tab("/")
  tab.type("First day", "2028-02-01")
  wait(1s)
  expect tab.has_text(role(:alert), "The last day can't come before the first.")
  expect totals(tab) == new_planner_totals
  tab.type("Last day", "2032-02-29")
  tab.focus("Cover title")
  expect tab.has_text(role(:alert), "three years at most")
  tab.type("Last day", "2028-02-29")
  tab.focus("Cover title")
  expect totals(tab) == Totals { days: 29, weeks: 5, months: 1, pages: 16 }
    and tab.count(css(".alert")) == 0
}

test "a blank date leaves the book alone" {
  tab = open_tab("/")
  tab.type("Last day", "")
  wait(1s)
  expect tab.has_text(role(:alert), "Fill in both dates.") and totals(tab) == new_planner_totals
}

test "a book that shrinks while it's open at the back opens at its new last page" {
  tab = open_tab("/")
  tab.click("December 2027")
  tab.click("3 months")
  expect tab.texts(css(".text-folio")) == ["40"]
  tab.click("All pages")
  expect tab.texts(css(".miniature[aria-current=true] .text-folio")) == ["40"]
}

test "the first weekday changes the calendar and the weeks" {
  tab = open_tab("/")
  tab.type("Weeks start on", "Sunday")
  tab.click(css("a", text: "p. 8"))
  expect tab.texts(css(".text-date")) == ["3", "4", "5", "6", "7", "8", "9"]
  expect tab.texts(css(".text-caption"))[0] == "SUNDAY"
}

test "a straddling week moves to the month that's chosen for it" {
  tab = open_tab("/")
  tab.click("April 2027")
  tab.type("A week in two months follows", "the month it starts in")
  expect tab.texts(css(".text-folio")) == ["38", "39"]
  expect tab.texts(css(".left a"))[..2] == ["p. 36", "p. 40"]
}

test "the book stays open at its month as the pages are numbered again" {
  tab = open_tab("/")
  tab.click("February 2027")
  tab.click("Daily pages")

  // After January's five pages come its five weeks, 31 days, and a notes page after each week.
  expect tab.texts(css(".text-folio")) == ["52", "53"]
  tab.click("Overview")
  expect tab.texts(css(".text-folio")) == ["50", "51"]
  tab.click("Cover")
  expect tab.texts(css(".text-folio")) == ["50", "51"]
  tab.type("Place in the book", "0")
  expect tab.texts(css(".text-caption")) == ["NOTES"]
}

test "the look reaches the pages" {
  tab = open_tab("/")
  tab.type("Page size", "Letter")
  expect tab.attribute(css(".left .sheet"), "viewBox") == "0 0 215.9 279.4"
  tab.click("Forest")
  tab.type("Lettering", "Modern")
  expect tab.count(css(".ink-forest.face-sans .text-tab")) == 6
  tab.click("Thumb tabs")
  expect tab.count(css(".text-tab")) == 0
}

test "a run of typing is undone at once, and the plan outlasts a reload" {
  tab = open_tab("/")
  tab.click("School year")
  tab.type("Cover title", "Ada")
  tab.type("Cover title", "Ada's year")
  tab.click("Undo")
  expect tab.texts(css(".text-year, .text-title")) == ["2027–2028", "My Planner"]
  tab.press("ctrl+z")
  expect tab.value("First day") == "2027-01-01" and tab.is_disabled("Undo")
  tab.click("Redo")
  tab.click("Redo")
  tab.reload()
  expect tab.value("Cover title") == "Ada's year" and tab.texts(css(".text-title")) == ["September"]
}

test "Undo takes back one choice at a time, and a key redoes it" {
  tab = open_tab("/")
  tab.click("2028")
  tab.click("School year")
  tab.press("ctrl+z")
  expect tab.value("First day") == "2028-01-01"
  tab.press("ctrl+shift+z")
  expect tab.value("First day") == "2027-09-01" and tab.value("Last day") == "2028-08-31"
}

test "two tabs keep each other's changes, and Undo can't erase them" {
  (first, second) = (open_tab("/"), open_tab("/"))
  first.click("3 months")
  second.type("Cover title", "Spring")
  expect first.value("Cover title") == "Spring"
    and totals(second) == Totals { days: 92, weeks: 14, months: 3, pages: 40 }
  expect first.is_disabled("Undo")
}

test "a damaged save gives a new planner, and says so" {
  tab = open_tab("/")
  tab.store(each(:unsent, :local), "plan", `{"title":`)
  tab.reload()
  expect tab.has_text(css(".alert"), "couldn't be read") and totals(tab) == new_planner_totals
}

test "a tab that missed another's change doesn't erase it by an edit, Undo or Redo" {
  tab = open_tab("/")
  tab.click("School year")
  tab.click("3 months")
  tab.click("Undo")
  theirs = (tab.stored(:unsent, "plan") else "").replace("My Planner", "Spring")
  tab.store(:unsent, "plan", theirs, is_heard: false)
  tab.click(each("Forest", "Undo", "Redo"))
  tab.reload()
  expect tab.value("Cover title") == "Spring"
}
