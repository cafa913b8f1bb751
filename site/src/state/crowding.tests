// The print dialog's warning of entries that are only counted.
import test_tabs { css, role, wait }
import ../browsing { save_in_another_tab }
import ../rules/plan { Plan }
import ../rules/samples { busy_day, once, planner_with, template_named }
import ../views/print_steps { asked_to_print, choose }

with test_tabs

const timetable = Plan { ..planner_with(busy_day), has_days: true }
const journal = Plan { ..timetable, daily: template_named(:daily, "Journal") }

test "the dialog says nothing of counted entries until there are some" {
  tab = asked_to_print(timetable)
  expect tab.count(role(:dialog)) == 1 and tab.count(css(".crowded")) == 0

  save_in_another_tab(tab, journal)
  wait(1s)
  expect tab.texts(css(".crowded p"))
    == ["1 page has entries that are only counted, as in “+2 more”."]
  expect not tab.is_disabled("Print or save as PDF")
}

test "the warning's button opens the book at that page, whatever was in its place" {
  set_time_limit(2m)
  tab = asked_to_print(journal)
  tab.click("Cancel")
  tab.click(each("Entries", "Layouts", "All pages"))
  tab.click("Print…")
  wait(1s)
  tab.click("Turn to page 383")
  expect tab.count(role(:dialog)) == 0
  expect tab.texts(css(".opening .text-folio")) == ["382", "383"]
  expect tab.texts(css(".opening .text-entry")) == ["Bins", "Rent", "09:00 Vet", "+2 more"]
}

test "a crowded row counts as a crowded list does, and the button goes to the first page" {
  var design = Plan { ..journal, weekly: template_named(:weekly, "Columns") }
  design.put_entry(none, once("Tax", "2027-09-09", at: "09:45"))
  tab = asked_to_print(design)
  expect tab.texts(css(".crowded > *"))
    == ["2 pages have entries that are only counted, as in “+2 more”.", "Turn to page 379"]
  tab.click("Turn to page 379")
  expect tab.texts(css(".text-entry")) == ["Bins", "Rent", "09:00 Vet", "+2 more", "17:00 Piano"]
}

test "the warning counts only the chosen pages, and turns to the first of those" {
  var design = Plan { ..planner_with([]), weekly: template_named(:weekly, "Columns") }
  for day in ["2027-03-03", "2027-09-09"] {
    for title in ["Vet", "Bank", "Tax"] { design.put_entry(none, once(title, day, at: "09:00")) }
  }

  tab = asked_to_print(design)
  expect tab.texts(css(".crowded > *"))
    == ["2 pages have entries that are only counted, as in “+2 more”.", "Turn to page 28"]
  for (from, to, warnings) in [("101", "136", 0), ("29", "94", 0), ("28", "28", 1), ("1", "", 0)] {
    choose(tab, from, to)
    expect tab.count(css(".crowded")) == warnings
  }

  choose(tab, "89", "100")
  expect tab.texts(css(".crowded > *"))
    == ["1 page has entries that are only counted, as in “+2 more”.", "Turn to page 95"]
  tab.click("Turn to page 95")
  expect tab.texts(css(".opening .text-folio")) == ["94", "95"]
}
