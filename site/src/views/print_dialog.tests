import test_tabs { BrowserTab, css, open_tab, role, wait }
import ../browsing { save_in_another_tab }
import ../rules/samples { planner_with }
import ./print_steps {
  asked_to_print, choice_in, choose, choosing, folios_printed, fortnight, press_print,
}

with test_tabs

test "the dialog counts the paper that's needed" {
  tab = open_tab("/")
  tab.press("ctrl+p")
  expect tab.has_text(role(:dialog), "68 sheets of A5")
    and tab.has_text(role(:dialog), "34 sheets of A4")
  tab.click(role(:radio, "Folded booklets"))
  expect tab.has_text(role(:dialog), "That makes 9 booklets")
  tab.click("Cancel")
  expect tab.count(role(:dialog)) == 0
}

test "the dialog names the paper to load, and the edge to flip it on" {
  tab = open_tab("/")
  for (page, sheet) in [("Half Letter", "Letter"), ("A4", "A3"), ("Letter", "Tabloid")] {
    tab.type("Page size", page)
    tab.click("Print…")
    expect tab.has_text(role(:dialog), "68 sheets of {page}.")
    expect tab.has_text(role(:dialog), "34 sheets of {sheet},")
    tab.click("Cancel")
  }

  tab.click("Print…")
  expect tab.has_text(role(:dialog), "flip on the long edge")
  tab.click(role(:radio, "Folded booklets"))
  expect tab.has_text(role(:dialog), "flip on the short edge")
  expect tab.has_text(role(:dialog), "Take the sheets 4 at a time")
}

// The dialog's heading, and its two counts of sheets.
fn counts_in(tab: BrowserTab) -> List<Text> {
  sheets = tab.texts(css(".choice small")).map(it => Text(it.cut('.').0.cut(',').0))
  tab.texts(css("dialog h2")) + sheets
}

fn folding_in(tab: BrowserTab) -> Text { tab.texts(css("dialog li"))[2] }

test "the dialog opens on the whole book, with the focus on the format" {
  tab = open_tab("/")
  tab.click("Print…")
  expect choice_in(tab) == ("1", "136") and tab.is_focused(role(:radio, "Pages in order"))
  expect counts_in(tab) == ["Print 136 pages", "68 sheets of A5", "34 sheets of A4"]
}

test "the chosen pages are printed in order, with their own numbers" {
  tab = choosing("89", "100")
  expect counts_in(tab) == ["Print 12 pages", "6 sheets of A5", "3 sheets of A4"]
  press_print(tab)
  expect folios_printed(tab) == "89 90 91 92 93 94 95 96 97 98 99 100"
  expect tab.count(css(".printed-side")) == 12
}

test "the chosen pages make a booklet of their own" {
  tab = choosing("89", "100", format: "Folded booklets")
  expect folding_in(tab) == "Fold the stack in half, with page 89 outside."
  expect tab.count(css(".blanks")) == 0
  press_print(tab)
  expect folios_printed(tab) == "100 89 90 99 98 91 92 97 96 93 94 95"
}

test "five sheets of chosen pages make two booklets" {
  tab = choosing("89", "108", format: "Folded booklets")
  expect counts_in(tab) == ["Print 20 pages", "10 sheets of A5", "5 sheets of A4"]
  expect folding_in(tab)
    == "Take the sheets 4 at a time, and fold each stack with its lowest page outside. That makes 2 booklets to bind together."
  press_print(tab)
  expect folios_printed(tab).starts_with("104 89 ")
  expect folios_printed(tab).ends_with(" 108 105 106 107")
}

test "a first page that lies on the left gets a blank before it, which the sheets count" {
  tab = choosing("90", "93")
  expect counts_in(tab) == ["Print 4 pages", "3 sheets of A5", "2 sheets of A4"]
  expect tab.texts(css(".blanks")) == ["A blank page goes first, to keep page 90 on the left."]
  press_print(tab)
  expect folios_printed(tab) == "90 91 92 93" and tab.count(css(".printed-side")) == 5
  expect tab.count(css(".printed-side:first-child .sheet")) == 0
}

test "the folding instructions allow for the blanks" {
  tab = choosing("90", "93", format: "Folded booklets")
  expect folding_in(tab) == "Fold the stack in half, with the blank before page 90 outside."
  expect tab.texts(css(".blanks")) == [
    "A blank page goes first, to keep page 90 on the left. 3 blank pages go last, to fill the sheets.",
  ]

  // Sixteen pages would be one booklet, but for the blank.
  tab.type("To page", "105")
  expect folding_in(tab)
    == "Take the sheets 4 at a time, and fold each stack with its lowest page outside. In the first, that's the blank before page 90. That makes 2 booklets to bind together."
  tab.type("From page", "91")
  expect tab.texts(css(".blanks")) == ["1 blank page goes last, to fill the sheets."]
}

test "the dialog says what's wrong with a choice, and won't print until it's mended" {
  tab = open_tab("/")
  tab.click("Print…")
  for (from, to, why) in [
    ("0", "16", "“From page” has to be a page of the book, from 1 to 136."),
    ("1", "137", "“To page” has to be a page of the book, from 1 to 136."),
    ("17", "16", "The last page can't come before the first."),
    ("1.5", "16", "“From page” has to be a whole number."),
    ("1", "", "Fill in “To page”."),
  ] {
    choose(tab, from, to)
    tab.press("enter")
    wait(1s)
    expect tab.texts(css("dialog [role=alert]")) == [why] and choice_in(tab) == (from, to)
    expect counts_in(tab) == ["Print your planner", "Sheets of A5", "Sheets of A4"]
    expect tab.is_disabled("Print or save as PDF") and tab.count(css(".printout")) == 0
  }

  choose(tab, "1", "1")
  expect counts_in(tab) == ["Print 1 page", "1 sheet of A5", "1 sheet of A4"]
  expect tab.count(css("dialog [role=alert]")) == 0 and not tab.is_disabled("Print or save as PDF")
  choose(tab, "133", "136")
  press_print(tab)
  expect folios_printed(tab) == "133 134 135 136"
}

test "when another tab changes the book, “To page” follows it until it's typed in" {
  tab = asked_to_print(fortnight)
  expect choice_in(tab) == ("1", "12")
  save_in_another_tab(tab, planner_with([]))
  expect choice_in(tab) == ("1", "136")
  tab.type("To page", "100")
  save_in_another_tab(tab, fortnight)
  expect choice_in(tab) == ("1", "100") and tab.is_disabled("Print or save as PDF")
  expect tab.texts(css("dialog [role=alert]"))
    == ["“To page” has to be a page of the book, from 1 to 12."]
}
