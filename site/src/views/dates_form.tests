import json
import test_tabs { BrowserTab, css, open_tab, role, wait }
import ../browsing { Totals, new_planner_totals, save_in_another_tab, saved_plan, totals }
import ../rules/plan { Plan }
import ../rules/samples { planner_with, range }

with test_tabs

fn dates_in(tab: BrowserTab) -> Text { "{tab.value("First day")} {tab.value("Last day")}" }

test "a leap year has its leap day, on a week that February and March both point to" {
  tab = open_tab("/")
  expect totals(tab) == new_planner_totals
  tab.click("2028")
  expect totals(tab) == Totals { days: 366, weeks: 53, months: 12, pages: 136 }
    and tab.value("Last day") == "2028-12-31"
  tab.click(each("February 2028", "March 2028"))
  tab.click(css("a", text: "p. 28"))
  expect tab.texts(css(".text-date")) == ["28", "29", "1", "2", "3", "4", "5"]
}

test "dates that make no range leave the book alone until they do" {
  tab = open_tab("/")
  tab.type("First day", "2028-02-01")
  wait(1s)
  expect tab.has_text(role(:alert), "The last day can't come before the first.")
  expect totals(tab) == new_planner_totals
  tab.type("Last day", "2032-02-29")
  tab.focus("Cover title")
  expect tab.has_text(role(:alert), "three years at most")
  tab.type("Last day", "2028-02-29")
  tab.focus("Cover title")
  expect totals(tab) == Totals { days: 29, weeks: 5, months: 1, pages: 16 }
    and tab.count(css(".alert")) == 0
}

test "a blank date leaves the book alone" {
  tab = open_tab("/")
  tab.type("Last day", "")
  wait(1s)
  expect tab.has_text(role(:alert), "Fill in both dates.") and totals(tab) == new_planner_totals
}

test "a date that's typed slowly is one change, though the book follows it" {
  tab = open_tab("/")
  for (on_the_way, days) in [("2027-06-30", 181), ("2027-06-15", 166), ("2028-06-15", 532)] {
    tab.type("Last day", on_the_way)
    wait(1100ms)
    expect totals(tab).days == days
  }

  tab.click("Undo")
  expect dates_in(tab) == "2027-01-01 2027-12-31" and tab.is_disabled("Undo")
  tab.click("Redo")
  expect dates_in(tab) == "2027-01-01 2028-06-15"
}

test "two visits to a date field are two changes" {
  tab = open_tab("/")
  for date in ["2027-10-31", "2027-08-31"] {
    tab.type("Last day", date)
    tab.focus("Cover title")
  }

  for date in ["2027-10-31", "2027-12-31"] {
    tab.click("Undo")
    expect tab.value("Last day") == date
  }
}

// What can be typed in either field. The last is a range only if the other field has moved too.
table Typed | text: Str {
  taken     | "2027-06-15"
  blank     | ""
  too_far   | "2099-01-01"
  next_year | "2028-09-01"
}

// All that Ctrl+Z might change, once any pause is over.
fn settled(tab: BrowserTab) -> (Text, List<Text>, Totals, Text?) {
  wait(1s)
  (dates_in(tab), tab.texts(css(".alert")), totals(tab), tab.stored(:unsent, "plan"))
}

// Two changes for Undo, and then perhaps a date that's refused, and left in its field.
fn with_a_past(browser: Str, left_in_first: Str) -> BrowserTab {
  tab = open_tab("/", browser: browser)
  tab.type("Cover title", "Anna")
  tab.click("Forest")
  tab.type("First day", left_in_first)
  tab.focus("Print…")
  tab
}

test "Ctrl+Z leaves all as it was before the visit, whatever was typed in it" {
  set_time_limit(3m)
  tab = with_a_past("own", each("2027-01-01", "2028-02-01", ""))
  field = each("First day", "Last day")
  before = settled(tab)
  tab.focus(field)
  for earlier in [Typed.taken, :next_year] {
    for latest in Typed.all {
      for pause in [0ms, 1100ms] {
        tab.type(field, earlier.text)
        wait(pause)
        tab.type(field, latest.text)
        tab.press("ctrl+z")
        expect settled(tab) == before
      }
    }
  }
}

test "with nothing typed, or none left, the keys do what the buttons do" {
  set_time_limit(2m)
  left_in_first = each("2027-02-01", "2028-02-01")
  (by_keys, by_buttons) =
    (with_a_past("keys", left_in_first), with_a_past("buttons", left_in_first))
  by_keys.focus("Last day")
  if each(true, false) {
    by_keys.type("Last day", "")
    by_keys.press("ctrl+z")
  }

  for button in ["Undo", "Undo", "Redo", "Undo", "Redo", "Redo"] {
    by_keys.press(if button == "Undo" { "ctrl+z" } else { "ctrl+shift+z" })
    by_buttons.click(button)
    expect settled(by_keys) == settled(by_buttons)
  }
}

test "Ctrl+Shift+Z brings back a date that was taken back, even before the book had followed it" {
  tab = open_tab("/")
  tab.type("Last day", "2027-10-31")
  wait(each(0ms, 1100ms))
  tab.press("ctrl+z")
  expect totals(tab).days == 365
  tab.press("ctrl+shift+z")
  expect dates_in(tab) == "2027-01-01 2027-10-31" and totals(tab).days == 304
  tab.press("ctrl+z")
  expect dates_in(tab) == "2027-01-01 2027-12-31" and tab.is_disabled("Undo")
}

test "Ctrl+Shift+Z with nothing to redo doesn't split a visit in two" {
  tab = open_tab("/")
  for date in ["2027-10-31", "2027-08-31"] {
    tab.type("Last day", date)
    tab.press("ctrl+shift+z")
  }

  tab.press("ctrl+z")
  expect dates_in(tab) == "2027-01-01 2027-12-31" and tab.is_disabled("Undo")
}

test "Ctrl+Z in a date field erases nothing that another tab saved during the visit" {
  tab = with_a_past("own", "2027-01-01")
  tab.type("Last day", "2027-10-31")
  wait(each(0ms, 1100ms))
  theirs = json.encode(Plan { ..planner_with([]), range: range("2028-02-01", "2028-02-29") })
  tab.store(:unsent, "plan", theirs, is_heard: each(true, false))
  tab.press("ctrl+z")
  wait(1s)
  expect dates_in(tab) == "2028-02-01 2028-02-29" and tab.stored(:unsent, "plan") == theirs
}

test "another tab's change doesn't end a visit, so Ctrl+Z still takes back a refused date" {
  tab = with_a_past("own", "2027-01-01")
  tab.type("Last day", "2099-01-01")
  wait(1s)
  theirs = Plan { ..saved_plan(tab), title: "Theirs" }
  save_in_another_tab(tab, theirs)
  expect tab.count(css(".alert")) == 1
  tab.press("ctrl+z")
  wait(1s)
  expect dates_in(tab) == "2027-01-01 2027-12-31" and tab.count(css(".alert")) == 0
  expect saved_plan(tab) == theirs
}
