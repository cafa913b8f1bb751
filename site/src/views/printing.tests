import json
import test_tabs { BrowserTab, css, open_tab, role, wait }
import ../rules/plan { Plan }
import ../rules/samples { busy_day, once, planner_with }
import ../rules/templates { templates }

with test_tabs

// Prints the 40 pages of March to May 2027.
fn printed(choice: Str) -> BrowserTab {
  tab = open_tab("/")
  tab.click("3 months")
  tab.click("Print…")
  tab.click(role(:radio, choice))
  tab.click("Print or save as PDF")
  wait(1s)
  tab.set_printing(true)
  tab
}

test "the printout is the whole book, at its real size, and nothing else" {
  tab = printed("Pages in order")
  expect tab.texts(css(".printout .text-folio")) == List.filled_by(39, i => "{i + 2}")
  expect tab.count(css(".printed-side")) == 40 and not tab.is_visible(css(".top-bar"))

  // An A5 page is 148 millimeters wide, and an inch is 96 pixels.
  expect tab.bounding_box(css("#page-7 .sheet")).width.round() == 559.0
  expect tab.texts(css("#page-16 .text-date")) == ["29", "30", "31"]
  expect tab.attribute(css("#page-4 a", text: "p. 16"), "href") == "#page-16"
  expect tab.attribute(css("#page-14 a", text: "p. 16"), "href") == "#page-16"
}

test "booklets are printed in the order for folding" {
  numbers = printed("Folded booklets").texts(css(".printout .text-folio"))

  // The cover, which is beside page 16, has no number.
  expect numbers[..7].join(" ") == "16 2 15 14 3 4 13"
  expect numbers[31..].join(" ") == "40 33 34 39 38 35 36 37"
}

test "the dialog counts the paper that's needed" {
  tab = open_tab("/")
  tab.press("ctrl+p")
  expect tab.has_text(role(:dialog), "68 sheets of A5")
    and tab.has_text(role(:dialog), "34 sheets of A4")
  tab.click(role(:radio, "Folded booklets"))
  expect tab.has_text(role(:dialog), "That makes 9 booklets")
  tab.click("Cancel")
  expect tab.count(role(:dialog)) == 0
}

test "the dialog names the paper to load, and the edge to flip it on" {
  tab = open_tab("/")
  for (page, sheet) in [("Half Letter", "Letter"), ("A4", "A3"), ("Letter", "Tabloid")] {
    tab.type("Page size", page)
    tab.click("Print…")
    expect tab.has_text(role(:dialog), "68 sheets of {page}.")
    expect tab.has_text(role(:dialog), "34 sheets of {sheet},")
    tab.click("Cancel")
  }

  tab.click("Print…")
  expect tab.has_text(role(:dialog), "flip on the long edge")
  tab.click(role(:radio, "Folded booklets"))
  expect tab.has_text(role(:dialog), "flip on the short edge")
  expect tab.has_text(role(:dialog), "Take the sheets 4 at a time")
}

// Opens the dialog on a design, and gives it time to go through the pages.
fn asked_to_print(design: Plan) -> BrowserTab {
  tab = open_tab("/")
  tab.store(:unsent, "plan", json.encode(design))
  tab.click("Print…")
  wait(1s)
  tab
}

const timetable = Plan { ..planner_with(busy_day), has_days: true }
const journal = Plan { ..timetable, daily: templates(:daily)[1].layout }

test "the dialog says nothing of counted entries until there are some" {
  tab = asked_to_print(timetable)
  expect tab.count(role(:dialog)) == 1 and tab.count(css(".crowded")) == 0

  // Another tab changes the design while the dialog is open.
  tab.store(:unsent, "plan", json.encode(journal))
  wait(1s)
  expect tab.texts(css(".crowded p"))
    == ["1 page has entries that are only counted, as in “+2 more”."]
  expect not tab.is_disabled("Print or save as PDF")
}

test "the warning's button opens the book at that page, whatever was in its place" {
  set_time_limit(2m)
  tab = asked_to_print(journal)
  tab.click("Cancel")
  tab.click(each("Entries", "Layouts", "All pages"))
  tab.click("Print…")
  wait(1s)
  tab.click("Turn to page 383")
  expect tab.count(role(:dialog)) == 0
  expect tab.texts(css(".opening .text-folio")) == ["382", "383"]
  expect tab.texts(css(".opening .text-entry")) == ["Bins", "Rent", "09:00 Vet", "+2 more"]
}

test "a crowded row counts as a crowded list does, and the button goes to the first page" {
  var design = Plan { ..journal, weekly: templates(:weekly)[1].layout }
  design.put_entry(none, once("Tax", "2027-09-09", at: "09:45"))
  tab = asked_to_print(design)
  expect tab.texts(css(".crowded > *"))
    == ["2 pages have entries that are only counted, as in “+2 more”.", "Turn to page 379"]
  tab.click("Turn to page 379")
  expect tab.texts(css(".text-entry")) == ["Bins", "Rent", "09:00 Vet", "+2 more", "17:00 Piano"]
}
