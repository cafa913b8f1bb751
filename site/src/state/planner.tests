// The ways that someone's work could be lost.
import json
import test_tabs { BrowserTab, css, open_blank_tab, open_tab, wait }
import ../browsing { open_file, save_in_another_tab, saved_plan }
import ../rules/block { Options }
import ../rules/calendar
import ../rules/entry { Entry }
import ../rules/samples { date, day, named, range, template_named }

with test_tabs

// Opens a tab that has saved a plan, at one of its tools.
fn open_tool(name: Str) -> BrowserTab {
  tab = open_tab("/")
  tab.click("3 months")
  tab.click(name)
  tab
}

// Another tab saves a change while this one is frozen, so this one doesn't hear of it.
fn miss_a_save(tab: BrowserTab, make_change: fn(edit Plan)) -> Plan {
  var theirs = saved_plan(tab)
  make_change(edit theirs)
  save_in_another_tab(tab, theirs, is_heard: false)
  theirs
}

test "adding a block doesn't erase a label that this tab hadn't heard of" {
  tab = open_tool("Layouts")
  labeled = saved_plan(tab).weekly.with_options(8, Options { label: "Meals" })
  _ = miss_a_save(tab, plan => plan.set_layout(labeled))
  tab.click("Add Notes")
  expect saved_plan(tab).weekly.blocks[8].options.label == "Meals"
}

test "looking at the dates doesn't erase those that this tab hadn't heard of" {
  tab = open_tool("Layouts")
  theirs = miss_a_save(tab, plan => plan.range = range("2028-02-01", "2028-02-29"))
  tab.click("Book")
  wait(1s)
  expect saved_plan(tab).range == theirs.range and tab.count(css(".toast")) == 0
}

test "deleting an entry doesn't delete another that has taken its id" {
  tab = open_tool("Entries")
  _ = miss_a_save(tab, plan => {
    plan.entries = plan.entries.filter(it => it.title != "Payday")
    plan.put_entry(none, named("Choir", :weekly(:monday)))
  })

  tab.click("Delete Payday")
  expect saved_plan(tab).entries.map(it => it.title).has("Choir")
}

// The kinds of control that replace a part of the plan, and the tool that has each.
table Control | tool: Str {
  date        | "Book"
  usual_range | "Book"
  choice      | "Book"
  title       | "Book"
  start_over  | "Book"
  template    | "Layouts"
  spread      | "Layouts"
  drag        | "Layouts"
  arrow       | "Layouts"
  label       | "Layouts"
  remove      | "Layouts"
  reorder     | "Entries"
  delete      | "Entries"
}

fn use_control(tab: BrowserTab, control: Control) {
  if control is :arrow | :label | :remove { tab.click("Notes: To do block") }
  if control == :spread { tab.click("Daily") }
  match control {
    :date => tab.type("First day", "2027-04-01")
    :usual_range => tab.click("School year")
    :choice => tab.type("Page size", "A4")
    :title => tab.press_in("Cover title", "x")
    :start_over => tab.click("Start over")
    :template => tab.click("Compact")
    :spread => tab.click("Two facing pages")
    :drag => tab.drag("Monday block", "Friday block")
    :arrow => tab.press("right")
    :label => tab.press_in("Label", "x")
    :remove => tab.click("Remove block")
    :reorder => tab.drag("Turn to Book club", "Turn to Payday")
    :delete => tab.click("Delete Payday")
  }

  wait(1s)
}

// Changes every part of the plan that those controls reach.
fn rework(edit plan: Plan) {
  (plan.range, plan.paper, plan.title) = (range("2028-02-01", "2028-02-29"), :letter, "Theirs")
  plan.set_layout(template_named(:weekly, "Columns"))
  plan.set_layout(template_named(:daily, "Journal"))
  plan.entries = plan.entries.map(it => Entry { ..it, title: "Their {it.title}" })
}

test "no control replaces a part of the plan that its tab hasn't shown" {
  set_time_limit(2m)
  control = Control.all[each(0..Control.all.size)]
  tab = open_tool(control.tool)
  theirs = miss_a_save(tab, plan => rework(edit plan))
  use_control(tab, control)
  expect saved_plan(tab) == theirs
  expect tab.count(css(".toast")) == 1 and tab.has_text(css(".toast"), "Another tab")
}

test "a tab whose change was refused shows the newer plan, and takes the change the next time" {
  tab = open_tool("Book")
  theirs = miss_a_save(tab, plan => plan.title = "Theirs")
  tab.type("Last day", "2027-04-30")
  wait(1s)
  expect tab.value("Cover title") == "Theirs" and saved_plan(tab) == theirs

  // The date is still in its field, so leaving the field tries it again.
  tab.focus("Cover title")
  expect saved_plan(tab).range == range("2027-03-01", "2027-04-30")
  expect saved_plan(tab).title == "Theirs"
}

test "an entry that's saved in a tab that missed a save is added to the newer plan" {
  tab = open_tool("Entries")
  tab.click("Edit Payday")
  tab.type("Name", "Wages")
  theirs = miss_a_save(tab, plan => rework(edit plan))
  tab.click("Save entry")
  titles = saved_plan(tab).entries.map(it => it.title)
  expect titles == theirs.entries.map(it => it.title) + ["Wages"]
}

test "changes that can't be saved still add up, and the page says that they aren't saved" {
  tab = open_tool("Book")
  tab.set_storage_full(true)
  tab.type("Cover title", "Mine")
  tab.type("Page size", "A4")
  expect tab.value("Cover title") == "Mine" and tab.count(css(".paper-a4")) == 1
  expect tab.has_text(css("body"), "couldn't be saved")
}

test "Undo brings back a list of habits that was typed over later" {
  tab = open_tool("Layouts")
  tab.click("Habit grid: Habits block")
  tab.type("Habits, one to a line", "Floss\nStretch")
  tab.click("Book")
  tab.click("Layouts")
  tab.type("Habits, one to a line", "x")
  tab.click("Undo")
  expect tab.value("Habits, one to a line") == "Floss\nStretch"
}

test "Undo stops at each text that a field was left with" {
  set_time_limit(2m)
  field = each("Cover title", "Label", "Habits, one to a line")
  tool = if field == "Cover title" { "Book" } else { "Layouts" }
  elsewhere = each(tool, "Entries")
  tab = open_tool(tool)
  if tool == "Layouts" { tab.click("Habit grid: Habits block") }

  var left_with = List<Text>()
  for text in ["Ab", "", "Cd"] {
    left_with.push(tab.value(field))
    tab.type(field, text)
    tab.click(elsewhere)
    tab.click(tool)
  }

  for text in reverse left_with {
    tab.click("Undo")
    expect tab.value(field) == text
  }
}

// Every field whose typing changes the design as it goes.
table Field | label: Str              | tool: Str {
  first_day | "First day"             | "Book"
  last_day  | "Last day"              | "Book"
  title     | "Cover title"           | "Book"
  caption   | "Label"                 | "Layouts"
  habits    | "Habits, one to a line" | "Layouts"
}

// Each number gives a text that the field takes, and hasn't had before.
fn text_for(field: Field, number: Int) -> Text {
  match field {
    :first_day => "{calendar.date_of(day("2027-03-01") - number)}"
    :last_day => "{calendar.date_of(day("2027-05-31") + number)}"
    else => "{number}"
  }
}

test "each visit to a field is one change, however slowly it's typed in" {
  set_time_limit(2m)
  field = Field.all[each(0..Field.all.size)]
  tab = open_tool(field.tool)
  if field.tool == "Layouts" { tab.click("Habit grid: Habits block") }

  var plans: List<Plan> = [saved_plan(tab)]
  for pauses in [[0ms, 0ms], [0ms, 1100ms], [1100ms, 0ms], [1100ms, 1m]] {
    for i, pause in pauses {
      tab.type(field.label, text_for(field, 2 * plans.size + i))
      wait(pause)
    }

    tab.focus("Print…")
    expect not plans.has(saved_plan(tab))
    plans.push(saved_plan(tab))
  }

  for plan in reverse plans[..plans.size - 1] {
    tab.click("Undo")
    expect saved_plan(tab) == plan
  }

  for plan in plans[1..] {
    tab.click("Redo")
    expect saved_plan(tab) == plan
  }
}

test "a plan that an earlier version saved is carried on" {
  tab = open_blank_tab()
  var earlier = Plan.starter(date("2027-01-01"))
  rework(edit earlier)
  tab.store(:local, "plan", json.encode(earlier))
  tab.visit("/")
  tab.type("Cover title", "Mine")
  expect saved_plan(tab) == Plan { ..earlier, title: "Mine" }
  tab.click("Undo")
  expect saved_plan(tab) == earlier
  tab.click("Redo")
  tab.reload()
  expect tab.value("Cover title") == "Mine"
}

// The entries of a design, as they were saved before an entry could have times, dates or breaks.
const earlier_entries = [
  `{"id":1,"title":"Piano 17:00","repeat":{"weekly":"thursday"},"is_on_months":true}`,
  `{"id":2,"title":"Vet","repeat":{"once":20825},"is_on_months":false}`,
  `{"id":3,"title":"Bins","repeat":{"every_few_weeks":[2,20826]},"is_on_months":true}`,
  `{"id":4,"title":"Rent","repeat":{"monthly_date":4},"is_on_months":true}`,
  `{"id":5,"title":"Club","repeat":{"monthly_weekday":["first","tuesday"]},"is_on_months":true}`,
  `{"id":6,"title":"Ada","repeat":{"yearly_date":[1,9]},"is_on_months":true}`,
  `{"id":7,"title":"Fair","repeat":{"yearly_weekday":[1,"second","sunday"]},"is_on_months":true}`,
]

test "a design from before entries had times opens, and prints as it did" {
  columns = template_named(:weekly, "Columns")
  text = json.encode(Plan { ..Plan.starter(date("2027-01-01")), weekly: columns, entries: [] })
    .replace(`"entries":[]`, "\"entries\":[{earlier_entries.join(",")}]")
  tab = open_tab("/")
  if each(true, false) {
    tab.store(:unsent, "plan", text)
    tab.reload()
  } else {
    open_file(tab, text)
  }

  tab.click("Entries")
  tab.click("Turn to Piano 17:00")
  expect tab.count(css(".unread")) == 0
  expect tab.texts(css(".text-date, .text-entry")).join(", ")
    == "4, Rent, 5, Club, 6, 7, Piano 17:00, Vet, 8, Bins, 9, Ada, 10, Fair"
  seven = tab.bounding_boxes(css(".right .text-quiet", text: "07"))[0]
  expect tab.bounding_boxes(css(".text-entry")).all(it => it.y < seven.y)
}
