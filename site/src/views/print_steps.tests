// Steps that the tests of printing share.
import test_tabs { BrowserTab, css, open_tab, role, wait }
import ../browsing { save_in_another_tab }
import ../rules/plan { Plan }
import ../rules/samples { planner_with, range }

// This book has 12 pages.
pub const fortnight = Plan { ..planner_with([]), range: range("2027-05-24", "2027-06-06") }

// Opens the dialog on a design, and gives it time to go through the pages.
pub fn asked_to_print(design: Plan) -> BrowserTab {
  tab = open_tab("/")
  save_in_another_tab(tab, design)
  tab.click("Print…")
  wait(1s)
  tab
}

// Opens the dialog on a new planner for 2027, which has 136 pages, and chooses some of them.
pub fn choosing(from: Str, to: Str, format: Str = "Pages in order") -> BrowserTab {
  tab = open_tab("/")
  tab.click("Print…")
  choose(tab, from, to)
  tab.click(role(:radio, format))
  tab
}

pub fn choose(tab: BrowserTab, from: Str, to: Str) {
  tab.type("From page", from)
  tab.type("To page", to)
}

pub fn choice_in(tab: BrowserTab) -> (Text, Text) { (tab.value("From page"), tab.value("To page")) }

pub fn press_print(tab: BrowserTab) {
  tab.click("Print or save as PDF")
  wait(1s)
  tab.set_printing(true)
}

pub fn folios_printed(tab: BrowserTab) -> Text { tab.texts(css(".printout .text-folio")).join(" ") }
