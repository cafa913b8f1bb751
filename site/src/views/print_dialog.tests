import test_tabs { BrowserTab, css, open_tab, role, wait }
import ../browsing { save_in_another_tab }
import ../rules/plan { Plan }
import ../rules/samples { busy_day, once, planner_with, range, template_named }

with test_tabs

// Prints the 40 pages of March to May 2027.
fn printed(choice: Str) -> BrowserTab {
  tab = open_tab("/")
  tab.click("3 months")
  tab.click("Print…")
  tab.click(role(:radio, choice))
  tab.click("Print or save as PDF")
  wait(1s)
  tab.set_printing(true)
  tab
}

test "the printout is the whole book, at its real size, and nothing else" {
  tab = printed("Pages in order")
  expect tab.texts(css(".printout .text-folio")) == List.filled_by(39, i => "{i + 2}")
  expect tab.count(css(".printed-side")) == 40 and not tab.is_visible(css(".top-bar"))

  // An A5 page is 148 millimeters wide, and an inch is 96 pixels.
  expect tab.bounding_box(css("#page-7 .sheet")).width.round() == 559.0
  expect tab.texts(css("#page-16 .text-date")) == ["29", "30", "31"]
  expect tab.attribute(css("#page-4 a", text: "p. 16"), "href") == "#page-16"
  expect tab.attribute(css("#page-14 a", text: "p. 16"), "href") == "#page-16"
}

test "booklets are printed in the order for folding" {
  numbers = printed("Folded booklets").texts(css(".printout .text-folio"))

  // The cover, which is beside page 16, has no number.
  expect numbers[..7].join(" ") == "16 2 15 14 3 4 13"
  expect numbers[31..].join(" ") == "40 33 34 39 38 35 36 37"
}

test "the dialog counts the paper that's needed" {
  tab = open_tab("/")
  tab.press("ctrl+p")
  expect tab.has_text(role(:dialog), "68 sheets of A5")
    and tab.has_text(role(:dialog), "34 sheets of A4")
  tab.click(role(:radio, "Folded booklets"))
  expect tab.has_text(role(:dialog), "That makes 9 booklets")
  tab.click("Cancel")
  expect tab.count(role(:dialog)) == 0
}

test "the dialog names the paper to load, and the edge to flip it on" {
  tab = open_tab("/")
  for (page, sheet) in [("Half Letter", "Letter"), ("A4", "A3"), ("Letter", "Tabloid")] {
    tab.type("Page size", page)
    tab.click("Print…")
    expect tab.has_text(role(:dialog), "68 sheets of {page}.")
    expect tab.has_text(role(:dialog), "34 sheets of {sheet},")
    tab.click("Cancel")
  }

  tab.click("Print…")
  expect tab.has_text(role(:dialog), "flip on the long edge")
  tab.click(role(:radio, "Folded booklets"))
  expect tab.has_text(role(:dialog), "flip on the short edge")
  expect tab.has_text(role(:dialog), "Take the sheets 4 at a time")
}

// Opens the dialog on a design, and gives it time to go through the pages.
fn asked_to_print(design: Plan) -> BrowserTab {
  tab = open_tab("/")
  save_in_another_tab(tab, design)
  tab.click("Print…")
  wait(1s)
  tab
}

const timetable = Plan { ..planner_with(busy_day), has_days: true }
const journal = Plan { ..timetable, daily: template_named(:daily, "Journal") }

test "the dialog says nothing of counted entries until there are some" {
  tab = asked_to_print(timetable)
  expect tab.count(role(:dialog)) == 1 and tab.count(css(".crowded")) == 0

  save_in_another_tab(tab, journal)
  wait(1s)
  expect tab.texts(css(".crowded p"))
    == ["1 page has entries that are only counted, as in “+2 more”."]
  expect not tab.is_disabled("Print or save as PDF")
}

test "the warning's button opens the book at that page, whatever was in its place" {
  set_time_limit(2m)
  tab = asked_to_print(journal)
  tab.click("Cancel")
  tab.click(each("Entries", "Layouts", "All pages"))
  tab.click("Print…")
  wait(1s)
  tab.click("Turn to page 383")
  expect tab.count(role(:dialog)) == 0
  expect tab.texts(css(".opening .text-folio")) == ["382", "383"]
  expect tab.texts(css(".opening .text-entry")) == ["Bins", "Rent", "09:00 Vet", "+2 more"]
}

test "a crowded row counts as a crowded list does, and the button goes to the first page" {
  var design = Plan { ..journal, weekly: template_named(:weekly, "Columns") }
  design.put_entry(none, once("Tax", "2027-09-09", at: "09:45"))
  tab = asked_to_print(design)
  expect tab.texts(css(".crowded > *"))
    == ["2 pages have entries that are only counted, as in “+2 more”.", "Turn to page 379"]
  tab.click("Turn to page 379")
  expect tab.texts(css(".text-entry")) == ["Bins", "Rent", "09:00 Vet", "+2 more", "17:00 Piano"]
}

// Opens the dialog on a new planner for 2027, which has 136 pages, and chooses some of them.
fn choosing(from: Str, to: Str, format: Str = "Pages in order") -> BrowserTab {
  tab = open_tab("/")
  tab.click("Print…")
  choose(tab, from, to)
  tab.click(role(:radio, format))
  tab
}

fn choose(tab: BrowserTab, from: Str, to: Str) {
  tab.type("From page", from)
  tab.type("To page", to)
}

fn choice_in(tab: BrowserTab) -> (Text, Text) { (tab.value("From page"), tab.value("To page")) }

// The dialog's heading, and its two counts of sheets.
fn counts_in(tab: BrowserTab) -> List<Text> {
  sheets = tab.texts(css(".choice small")).map(it => Text(it.cut('.').0.cut(',').0))
  tab.texts(css("dialog h2")) + sheets
}

fn folding_in(tab: BrowserTab) -> Text { tab.texts(css("dialog li"))[2] }

fn press_print(tab: BrowserTab) {
  tab.click("Print or save as PDF")
  wait(1s)
  tab.set_printing(true)
}

fn folios_printed(tab: BrowserTab) -> Text { tab.texts(css(".printout .text-folio")).join(" ") }

test "the dialog opens on the whole book, with the focus on the format" {
  tab = open_tab("/")
  tab.click("Print…")
  expect choice_in(tab) == ("1", "136") and tab.is_focused(role(:radio, "Pages in order"))
  expect counts_in(tab) == ["Print 136 pages", "68 sheets of A5", "34 sheets of A4"]
}

test "the chosen pages are printed in order, with their own numbers" {
  tab = choosing("89", "100")
  expect counts_in(tab) == ["Print 12 pages", "6 sheets of A5", "3 sheets of A4"]
  press_print(tab)
  expect folios_printed(tab) == "89 90 91 92 93 94 95 96 97 98 99 100"
  expect tab.count(css(".printed-side")) == 12
}

test "a reference is a link only if its page is printed, and is there either way" {
  tab = choosing("89", "100")
  press_print(tab)
  expect tab.texts(css("#page-90 a")) == ["p. 92", "p. 94", "p. 96", "p. 98", "p. 100"]
  expect tab.attribute(css("#page-90 a", text: "p. 100"), "href") == "#page-100"
  expect tab.texts(css("#page-90 .sheet > .text-reference")) == ["August p. 80", "October p. 102"]
}

test "the chosen pages make a booklet of their own" {
  tab = choosing("89", "100", format: "Folded booklets")
  expect folding_in(tab) == "Fold the stack in half, with page 89 outside."
  expect tab.count(css(".blanks")) == 0
  press_print(tab)
  expect folios_printed(tab) == "100 89 90 99 98 91 92 97 96 93 94 95"
}

test "five sheets of chosen pages make two booklets" {
  tab = choosing("89", "108", format: "Folded booklets")
  expect counts_in(tab) == ["Print 20 pages", "10 sheets of A5", "5 sheets of A4"]
  expect folding_in(tab)
    == "Take the sheets 4 at a time, and fold each stack with its lowest page outside. That makes 2 booklets to bind together."
  press_print(tab)
  expect folios_printed(tab).starts_with("104 89 ")
  expect folios_printed(tab).ends_with(" 108 105 106 107")
}

test "a first page that lies on the left gets a blank before it, which the sheets count" {
  tab = choosing("90", "93")
  expect counts_in(tab) == ["Print 4 pages", "3 sheets of A5", "2 sheets of A4"]
  expect tab.texts(css(".blanks")) == ["A blank page goes first, to keep page 90 on the left."]
  press_print(tab)
  expect folios_printed(tab) == "90 91 92 93" and tab.count(css(".printed-side")) == 5
  expect tab.count(css(".printed-side:first-child .sheet")) == 0
}

test "the folding instructions allow for the blanks" {
  tab = choosing("90", "93", format: "Folded booklets")
  expect folding_in(tab) == "Fold the stack in half, with the blank before page 90 outside."
  expect tab.texts(css(".blanks")) == [
    "A blank page goes first, to keep page 90 on the left. 3 blank pages go last, to fill the sheets.",
  ]

  // Sixteen pages would be one booklet, but for the blank.
  tab.type("To page", "105")
  expect folding_in(tab)
    == "Take the sheets 4 at a time, and fold each stack with its lowest page outside. In the first, that's the blank before page 90. That makes 2 booklets to bind together."
  tab.type("From page", "91")
  expect tab.texts(css(".blanks")) == ["1 blank page goes last, to fill the sheets."]
}

test "the dialog says what's wrong with a choice, and won't print until it's mended" {
  tab = open_tab("/")
  tab.click("Print…")
  for (from, to, why) in [
    ("0", "16", "“From page” has to be a page of the book, from 1 to 136."),
    ("1", "137", "“To page” has to be a page of the book, from 1 to 136."),
    ("17", "16", "The last page can't come before the first."),
    ("1.5", "16", "“From page” has to be a whole number."),
    ("1", "", "Fill in “To page”."),
  ] {
    choose(tab, from, to)
    tab.press("enter")
    wait(1s)
    expect tab.texts(css("dialog [role=alert]")) == [why] and choice_in(tab) == (from, to)
    expect counts_in(tab) == ["Print your planner", "Sheets of A5", "Sheets of A4"]
    expect tab.is_disabled("Print or save as PDF") and tab.count(css(".printout")) == 0
  }

  choose(tab, "1", "1")
  expect counts_in(tab) == ["Print 1 page", "1 sheet of A5", "1 sheet of A4"]
  expect tab.count(css("dialog [role=alert]")) == 0 and not tab.is_disabled("Print or save as PDF")
  choose(tab, "133", "136")
  press_print(tab)
  expect folios_printed(tab) == "133 134 135 136"
}

test "a choice is for one printing, and is neither saved nor a step for Undo" {
  set_time_limit(2m)
  tab = open_tab("/")
  tab.click("2028")
  tab.click("2027")
  saved = tab.stored(:unsent, "plan")
  tab.click("Print…")
  choose(tab, "89", "100")
  press_print(tab)
  expect tab.count(css(".printed-side")) == 12
  tab.set_printing(false)
  expect saved is not none and tab.stored(:unsent, "plan") == saved

  // This is the browser's own Print command.
  tab.set_printing(true)
  expect tab.count(css(".printed-side")) == 136
  tab.set_printing(false)

  for _ in 0..2 {
    tab.click("Print…")
    expect choice_in(tab) == ("1", "136")
    choose(tab, "89", "100")
    tab.click("Cancel")
  }

  tab.click("Undo")
  expect tab.value("First day") == "2028-01-01"
}

test "the browser's own Print command ignores a choice that's still in the dialog" {
  tab = open_tab("/")
  tab.click("3 months")
  tab.click("Print…")
  choose(tab, "5", "8")
  tab.set_printing(true)
  expect tab.count(css(".printed-side")) == 40
}

test "the warning counts only the chosen pages, and turns to the first of those" {
  var design = Plan { ..planner_with([]), weekly: template_named(:weekly, "Columns") }
  for day in ["2027-03-03", "2027-09-09"] {
    for title in ["Vet", "Bank", "Tax"] { design.put_entry(none, once(title, day, at: "09:00")) }
  }

  tab = asked_to_print(design)
  expect tab.texts(css(".crowded > *"))
    == ["2 pages have entries that are only counted, as in “+2 more”.", "Turn to page 28"]
  for (from, to, warnings) in [("101", "136", 0), ("29", "94", 0), ("28", "28", 1), ("1", "", 0)] {
    choose(tab, from, to)
    expect tab.count(css(".crowded")) == warnings
  }

  choose(tab, "89", "100")
  expect tab.texts(css(".crowded > *"))
    == ["1 page has entries that are only counted, as in “+2 more”.", "Turn to page 95"]
  tab.click("Turn to page 95")
  expect tab.texts(css(".opening .text-folio")) == ["94", "95"]
}

// This book has 12 pages.
const fortnight = Plan { ..planner_with([]), range: range("2027-05-24", "2027-06-06") }

test "when another tab changes the book, “To page” follows it until it's typed in" {
  tab = asked_to_print(fortnight)
  expect choice_in(tab) == ("1", "12")
  save_in_another_tab(tab, planner_with([]))
  expect choice_in(tab) == ("1", "136")
  tab.type("To page", "100")
  save_in_another_tab(tab, fortnight)
  expect choice_in(tab) == ("1", "100") and tab.is_disabled("Print or save as PDF")
  expect tab.texts(css("dialog [role=alert]"))
    == ["“To page” has to be a page of the book, from 1 to 12."]
}

test "nothing is printed if the design changes just after Print is pressed" {
  tab = choosing("5", "8")
  tab.click("Print or save as PDF")
  save_in_another_tab(tab, fortnight)
  wait(1s)
  expect tab.is_visible("The design has just changed, so nothing was printed.")
  expect tab.count(css(".printout")) == 0
}

test "a choice whose printing never began lapses, when its pages go or the dialog opens" {
  tab = asked_to_print(Plan { ..fortnight, has_days: true })
  choose(tab, "13", "16")
  tab.click("Print or save as PDF")
  wait(1s)
  expect tab.count(css(".printed-side")) == 4
  if each(true, false) {
    save_in_another_tab(tab, fortnight)
    expect tab.count(css(".printed-side .sheet")) == 12
  } else {
    tab.click("Print…")
    tab.click("Cancel")
    tab.set_printing(true)
    expect tab.count(css(".printed-side .sheet")) == 28
  }
}
