// What's typed in one visit to a field is one change for Undo.
import test_tabs { wait }
import ../browsing { open_tool, saved_plan }
import ../rules/calendar
import ../rules/plan { Plan }
import ../rules/samples { day }

with test_tabs

test "Undo brings back a list of habits that was typed over later" {
  tab = open_tool("Layouts")
  tab.click("Habit grid: Habits block")
  tab.type("Habits, one to a line", "Floss\nStretch")
  tab.click("Book")
  tab.click("Layouts")
  tab.type("Habits, one to a line", "x")
  tab.click("Undo")
  expect tab.value("Habits, one to a line") == "Floss\nStretch"
}

test "Undo stops at each text that a field was left with" {
  set_time_limit(2m)
  field = each("Cover title", "Label", "Habits, one to a line")
  tool = if field == "Cover title" { "Book" } else { "Layouts" }
  elsewhere = each(tool, "Entries")
  tab = open_tool(tool)
  if tool == "Layouts" { tab.click("Habit grid: Habits block") }

  var left_with = List<Text>()
  for text in ["Ab", "", "Cd"] {
    left_with.push(tab.value(field))
    tab.type(field, text)
    tab.click(elsewhere)
    tab.click(tool)
  }

  for text in reverse left_with {
    tab.click("Undo")
    expect tab.value(field) == text
  }
}

// Every field whose typing changes the design as it goes.
table Field | label: Str              | tool: Str {
  first_day | "First day"             | "Book"
  last_day  | "Last day"              | "Book"
  title     | "Cover title"           | "Book"
  caption   | "Label"                 | "Layouts"
  habits    | "Habits, one to a line" | "Layouts"
}

// Each number gives a text that the field takes, and hasn't had before.
fn text_for(field: Field, number: Int) -> Text {
  match field {
    :first_day => "{calendar.date_of(day("2027-03-01") - number)}"
    :last_day => "{calendar.date_of(day("2027-05-31") + number)}"
    else => "{number}"
  }
}

test "each visit to a field is one change, however slowly it's typed in" {
  set_time_limit(2m)
  field = Field.all[each(0..Field.all.size)]
  tab = open_tool(field.tool)
  if field.tool == "Layouts" { tab.click("Habit grid: Habits block") }

  var plans: List<Plan> = [saved_plan(tab)]
  for pauses in [[0ms, 0ms], [0ms, 1100ms], [1100ms, 0ms], [1100ms, 1m]] {
    for i, pause in pauses {
      tab.type(field.label, text_for(field, 2 * plans.size + i))
      wait(pause)
    }

    tab.focus("Print…")
    expect not plans.has(saved_plan(tab))
    plans.push(saved_plan(tab))
  }

  for plan in reverse plans[..plans.size - 1] {
    tab.click("Undo")
    expect saved_plan(tab) == plan
  }

  for plan in plans[1..] {
    tab.click("Redo")
    expect saved_plan(tab) == plan
  }
}
