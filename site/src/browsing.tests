// What page tests in several files do in a tab, or read from it.
import json
import test_tabs { BrowserTab, css, open_tab }
import ./rules/plan { Plan }

pub fn saved_plan(tab: BrowserTab) -> Plan {
  json.decode<Plan>(tab.stored(:unsent, "plan") else "")
}

// A frozen tab doesn't hear of the save.
pub fn save_in_another_tab(tab: BrowserTab, design: Plan, is_heard: Bool = true) {
  tab.store(:unsent, "plan", json.encode(design), is_heard: is_heard)
}

pub fn open_file(tab: BrowserTab, text: Str, name: Str = "planner.json") {
  tab.add_file(name, "application/json", text.bytes)
  tab.type("Open a copy", name)
}

// The figures at the foot of the tools.
pub data Totals { days: Int, weeks: Int, months: Int, pages: Int }

pub const new_planner_totals = Totals { days: 365, weeks: 53, months: 12, pages: 136 }

pub fn totals(tab: BrowserTab) -> Totals {
  figures = tab.texts(css(".totals dd")).map(it => it.to_int() else panic("that isn't a number"))
  [days, weeks, months, pages] = figures else panic("there are four totals")
  Totals { days, weeks, months, pages }
}

// Opens a tab that has saved a plan, at one of its tools.
pub fn open_tool(name: Str) -> BrowserTab {
  tab = open_tab("/")
  tab.click("3 months")
  tab.click(name)
  tab
}
