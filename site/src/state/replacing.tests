// The controls that replace work ask first.
import json
import test_tabs { BrowserTab, css, open_tab }
import ../browsing { open_file, save_in_another_tab, saved_plan }
import ../rules/block { Options }
import ../rules/plan { Plan }
import ../rules/samples { date, template_named }

with test_tabs

const agree_button = css("dialog .danger")

fn is_asking(tab: BrowserTab) -> Bool { tab.count(css("dialog")) == 1 }

fn with_dentist() -> BrowserTab {
  tab = open_tab("/")
  tab.click("Entries")
  tab.click("Add an entry")
  tab.type("Name", "Dentist")
  tab.click("Save entry")
  tab.click("Book")
  tab
}

fn entry_names(tab: BrowserTab) -> List<Text> {
  tab.click("Entries")
  names = tab.texts(css(".entry strong"))
  tab.click("Book")
  names
}

test "Start over asks, offers the design, and is one change" {
  tab = with_dentist()
  tab.click("Start over")
  expect is_asking(tab) and tab.has_text(css("dialog"), "5 entries")
  tab.click("Download it first")
  expect json.decode<Plan>(tab.downloads()[0].text()).entries[4].title == "Dentist"
  expect is_asking(tab)
  tab.press("escape")
  tab.reload()
  expect entry_names(tab).size == 5
  tab.click("Start over")
  tab.click(agree_button)
  expect entry_names(tab).size == 4
  tab.click("Undo")
  expect entry_names(tab)[4] == "Dentist" and tab.is_disabled("Undo")
}

test "a copy replaces an untouched new planner without asking" {
  tab = open_tab("/")
  open_file(tab, json.encode(Plan { ..Plan.starter(date("2027-03-01")), title: "Theirs" }))
  expect not is_asking(tab) and tab.value("Cover title") == "Theirs"
}

test "a bad file, or one with the same design, brings no question" {
  tab = with_dentist()
  tab.click("Download a copy")
  (text, notice) = each(("[]", "isn't a planner"), (tab.downloads()[0].text(), "have already"))
  open_file(tab, text)
  expect not is_asking(tab) and tab.has_text(css(".toast"), notice)
  expect entry_names(tab).size == 5
}

test "one page asks about the blocks on the second, and a template about a layout of your own" {
  tab = open_tab("/")
  for label in ["Layouts", "Daily", "Room to think"] { tab.click(label) }
  expect not is_asking(tab)
  tab.click("Two facing pages")
  expect is_asking(tab) and tab.has_text(css("dialog"), "1 block ")
  tab.click("Cancel")
  expect tab.count(css(".block")) == 5 and tab.is_checked("Two facing pages")
  tab.click("Two facing pages")
  tab.click(agree_button)
  expect tab.count(css(".block")) == 4 and tab.count(css(".leaf")) == 1
  expect not tab.is_checked("Two facing pages")
  tab.click("Journal")
  tab.click(agree_button)
  expect tab.attribute("Journal", "aria-pressed") == "true"
  tab.click("Timetable")
  expect not is_asking(tab) and tab.attribute("Timetable", "aria-pressed") == "true"
}

test "a blank second page comes and goes without a question" {
  tab = open_tab("/")
  for label in ["Layouts", "Daily", "Two facing pages", "Two facing pages"] { tab.click(label) }
  expect not is_asking(tab) and tab.count(css(".leaf")) == 1
}

test "another tab's change ends the question, and both tabs keep it" {
  (first, second) = (with_dentist(), open_tab("/"))
  first.click("Start over")
  second.type("Cover title", "Spring")
  expect not is_asking(first) and first.has_text(css(".toast"), "nothing was replaced")
  for tab in [first, second] {
    expect tab.value("Cover title") == "Spring" and entry_names(tab).has("Dentist")
  }
}

type Control = start_over | open_copy | template | one_page

// Opens a design whose only work is a label on its second daily page, with a block selected and a
// change to undo. Then it goes to the tool that has the control.
fn ready_for(control: Control) -> BrowserTab {
  var mine = Plan.starter(date("2027-03-01"))
  mine.set_layout(template_named(:daily, "Room to think")
    .with_options(4, Options { label: "Dreams" }))
  tab = open_tab("/")
  save_in_another_tab(tab, mine)
  for label in ["Layouts", "Daily", "Notes: Dreams block"] { tab.click(label) }
  tab.type("Label", "Plans")
  if control is :start_over | :open_copy { tab.click("Book") }
  tab
}

fn use_control(tab: BrowserTab, control: Control) {
  match control {
    :start_over => tab.click("Start over")
    :open_copy => open_file(tab, json.encode(Plan.starter(date("2030-01-01"))))
    :template => tab.click("Journal")
    :one_page => tab.click("Two facing pages")
  }
}

test "no control discards work, or changes what's shown, until the person agrees" {
  set_time_limit(3m)
  control = Control.all[each(0..Control.all.size)]
  tab = ready_for(control)
  (mine, screen) = (saved_plan(tab), tab.screen())
  for way_out in ["Cancel", "escape", "enter"] {
    use_control(tab, control)
    expect saved_plan(tab) == mine and tab.is_focused("Cancel")
    tab.press("ctrl+z")
    if way_out == "Cancel" { tab.click(way_out) } else { tab.press(way_out) }
    expect saved_plan(tab) == mine and tab.screen() == screen
  }

  use_control(tab, control)
  tab.click(agree_button)
  expect not json.encode(saved_plan(tab)).contains("Plans") and not is_asking(tab)
  expect not tab.is_visible("Remove block")
  tab.click("Undo")
  expect saved_plan(tab) == mine
}

test "no agreement covers a change that another tab made after the question" {
  set_time_limit(3m)
  control = Control.all[each(0..Control.all.size)]
  tab = ready_for(control)
  theirs = Plan { ..saved_plan(tab), title: "Spring" }
  use_control(tab, control)
  save_in_another_tab(tab, theirs, is_heard: each(true, false))
  if is_asking(tab) { tab.click(agree_button) }
  expect saved_plan(tab) == theirs and not is_asking(tab)
  expect tab.count(css(".toast")) == 1 and tab.has_text(css(".toast"), "nothing was replaced")
}
