// Saving, Undo and other tabs, and the ways that they could lose someone's work.
import json
import test_tabs { BrowserTab, css, open_blank_tab, open_tab, wait }
import ../browsing { Totals, open_tool, save_in_another_tab, saved_plan, totals }
import ../rules/block { Options }
import ../rules/entry { Entry }
import ../rules/samples { date, named, range, template_named }

with test_tabs

test "a run of typing is undone at once, and the plan outlasts a reload" {
  tab = open_tab("/")
  tab.click("School year")
  tab.type("Cover title", "Ada")
  tab.type("Cover title", "Ada's year")
  tab.click("Undo")
  expect tab.texts(css(".text-year, .text-title")) == ["2027–2028", "My Planner"]
  tab.press("ctrl+z")
  expect tab.value("First day") == "2027-01-01" and tab.is_disabled("Undo")
  tab.click("Redo")
  tab.click("Redo")
  tab.reload()
  expect tab.value("Cover title") == "Ada's year" and tab.texts(css(".text-title")) == ["September"]
}

test "Undo takes back one choice at a time, and a key redoes it" {
  tab = open_tab("/")
  tab.click("2028")
  tab.click("School year")
  tab.press("ctrl+z")
  expect tab.value("First day") == "2028-01-01"
  tab.press("ctrl+shift+z")
  expect tab.value("First day") == "2027-09-01" and tab.value("Last day") == "2028-08-31"
}

test "two tabs keep each other's changes, and Undo can't erase them" {
  (first, second) = (open_tab("/"), open_tab("/"))
  first.click("3 months")
  second.type("Cover title", "Spring")
  expect first.value("Cover title") == "Spring"
    and totals(second) == Totals { days: 92, weeks: 14, months: 3, pages: 40 }
  expect first.is_disabled("Undo")
}

test "a tab that missed another's change doesn't erase it by an edit, Undo or Redo" {
  tab = open_tab("/")
  tab.click("School year")
  tab.click("3 months")
  tab.click("Undo")
  theirs = (tab.stored(:unsent, "plan") else "").replace("My Planner", "Spring")
  tab.store(:unsent, "plan", theirs, is_heard: false)
  tab.click(each("Forest", "Undo", "Redo"))
  tab.reload()
  expect tab.value("Cover title") == "Spring"
}

// Another tab saves a change while this one is frozen, so this one doesn't hear of it.
fn miss_a_save(tab: BrowserTab, make_change: fn(edit Plan)) -> Plan {
  var theirs = saved_plan(tab)
  make_change(edit theirs)
  save_in_another_tab(tab, theirs, is_heard: false)
  theirs
}

test "adding a block doesn't erase a label that this tab hadn't heard of" {
  tab = open_tool("Layouts")
  labeled = saved_plan(tab).weekly.with_options(8, Options { label: "Meals" })
  _ = miss_a_save(tab, plan => plan.set_layout(labeled))
  tab.click("Add Notes")
  expect saved_plan(tab).weekly.blocks[8].options.label == "Meals"
}

test "looking at the dates doesn't erase those that this tab hadn't heard of" {
  tab = open_tool("Layouts")
  theirs = miss_a_save(tab, plan => plan.range = range("2028-02-01", "2028-02-29"))
  tab.click("Book")
  wait(1s)
  expect saved_plan(tab).range == theirs.range and tab.count(css(".toast")) == 0
}

test "deleting an entry doesn't delete another that has taken its id" {
  tab = open_tool("Entries")
  _ = miss_a_save(tab, plan => {
    plan.entries = plan.entries.filter(it => it.title != "Payday")
    plan.put_entry(none, named("Choir", :weekly(:monday)))
  })

  tab.click("Delete Payday")
  expect saved_plan(tab).entries.map(it => it.title).has("Choir")
}

// The kinds of control that replace a part of the plan, and the tool that has each.
table Control | tool: Str {
  date        | "Book"
  usual_range | "Book"
  choice      | "Book"
  title       | "Book"
  start_over  | "Book"
  template    | "Layouts"
  spread      | "Layouts"
  drag        | "Layouts"
  arrow       | "Layouts"
  label       | "Layouts"
  remove      | "Layouts"
  reorder     | "Entries"
  delete      | "Entries"
}

fn use_control(tab: BrowserTab, control: Control) {
  if control is :arrow | :label | :remove { tab.click("Notes: To do block") }
  if control == :spread { tab.click("Daily") }
  match control {
    :date => tab.type("First day", "2027-04-01")
    :usual_range => tab.click("School year")
    :choice => tab.type("Page size", "A4")
    :title => tab.press_in("Cover title", "x")
    :start_over => tab.click("Start over")
    :template => tab.click("Compact")
    :spread => tab.click("Two facing pages")
    :drag => tab.drag("Monday block", "Friday block")
    :arrow => tab.press("right")
    :label => tab.press_in("Label", "x")
    :remove => tab.click("Remove block")
    :reorder => tab.drag("Turn to Book club", "Turn to Payday")
    :delete => tab.click("Delete Payday")
  }

  wait(1s)
}

// Changes every part of the plan that those controls reach.
fn rework(edit plan: Plan) {
  (plan.range, plan.paper, plan.title) = (range("2028-02-01", "2028-02-29"), :letter, "Theirs")
  plan.set_layout(template_named(:weekly, "Columns"))
  plan.set_layout(template_named(:daily, "Journal"))
  plan.entries = plan.entries.map(it => Entry { ..it, title: "Their {it.title}" })
}

test "no control replaces a part of the plan that its tab hasn't shown" {
  set_time_limit(2m)
  control = Control.all[each(0..Control.all.size)]
  tab = open_tool(control.tool)
  theirs = miss_a_save(tab, plan => rework(edit plan))
  use_control(tab, control)
  expect saved_plan(tab) == theirs
  expect tab.count(css(".toast")) == 1 and tab.has_text(css(".toast"), "Another tab")
}

test "a tab whose change was refused shows the newer plan, and takes the change the next time" {
  tab = open_tool("Book")
  theirs = miss_a_save(tab, plan => plan.title = "Theirs")
  tab.type("Last day", "2027-04-30")
  wait(1s)
  expect tab.value("Cover title") == "Theirs" and saved_plan(tab) == theirs

  // The date is still in its field, so leaving the field tries it again.
  tab.focus("Cover title")
  expect saved_plan(tab).range == range("2027-03-01", "2027-04-30")
  expect saved_plan(tab).title == "Theirs"
}

test "an entry that's saved in a tab that missed a save is added to the newer plan" {
  tab = open_tool("Entries")
  tab.click("Edit Payday")
  tab.type("Name", "Wages")
  theirs = miss_a_save(tab, plan => rework(edit plan))
  tab.click("Save entry")
  titles = saved_plan(tab).entries.map(it => it.title)
  expect titles == theirs.entries.map(it => it.title) + ["Wages"]
}

test "changes that can't be saved still add up, and the page says that they aren't saved" {
  tab = open_tool("Book")
  tab.set_storage_full(true)
  tab.type("Cover title", "Mine")
  tab.type("Page size", "A4")
  expect tab.value("Cover title") == "Mine" and tab.count(css(".paper-a4")) == 1
  expect tab.has_text(css("body"), "couldn't be saved")
}

test "a plan that an earlier version saved is carried on" {
  tab = open_blank_tab()
  var earlier = Plan.starter(date("2027-01-01"))
  rework(edit earlier)
  tab.store(:local, "plan", json.encode(earlier))
  tab.visit("/")
  tab.type("Cover title", "Mine")
  expect saved_plan(tab) == Plan { ..earlier, title: "Mine" }
  tab.click("Undo")
  expect saved_plan(tab) == earlier
  tab.click("Redo")
  tab.reload()
  expect tab.value("Cover title") == "Mine"
}
