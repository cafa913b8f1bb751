import ../rules/block { Options }
import ../rules/calendar { DateRange, Weekday, date_of }
import ../rules/outline { Straddle }
import ../rules/plan { Plan }
import ../rules/samples {
  autumn_break, busy_day, day, named, new_planner, piano, planner_with, range, swimming,
  template_named, thanksgiving,
}
import ../rules/templates { templates }
import ./designs { compact_november, drawn }

test "the weekly pages print the range's dates, in order, and no others" (
  start: u8,
  length: u8,
  first_weekday: Weekday,
  straddle: Straddle,
  choice: u8,
) {
  // Most of these ranges have 29 February 2028 in them.
  first = day("2028-03-10") - start / 4
  dates = DateRange { first, last: first + length / 2 }
  plan = Plan {
    ..new_planner(),
    range: dates,
    first_weekday,
    straddle,
    weekly: templates(:weekly)[choice % 3].layout,
  }

  book = plan.book()
  var printed = List<Text>()
  for i, page in book.pages {
    if page.subject is :week(_) {
      printed += draw_page(Scene { plan, book, number: i + 1 }).texts(:date)
    }
  }

  expect printed == date_of(dates.first).through(date_of(dates.last)).map(it => "{it.day}")
}

test "a straddling week names both months, points to both, and has both tabs" {
  left = drawn(new_planner(), 38)
  expect left.texts(:title) == ["March – April 2027"]
  expect left.texts(:caption).has("WEEK 13")
  expect left.texts(:reference) == ["March p. 26", "April p. 36"]
  expect left.labels.filter_map(it => it.link) == [26, 36]
  expect left.texts(:tab).join("") == "MARAPR"
  expect left.texts(:folio) == ["38"]
}

test "May's sixth row points to the week that it shares with June" {
  (may, june) = (drawn(new_planner(), 48), drawn(new_planner(), 58))
  expect may.texts(:title) == ["May"] and june.texts(:title) == ["June"]
  expect may.texts(:reference)[..6] == ["p. 46", "p. 50", "p. 52", "p. 54", "p. 56", "p. 60"]
  expect june.texts(:reference)[0] == "p. 60"
  expect drawn(new_planner(), 60).texts(:date) == ["31", "1", "2"]
}

test "days before the range are undated, and have no habit rings" {
  left = drawn(new_planner(), 6)
  expect left.texts(:date).is_empty() and left.texts(:outside) == ["MONDAY", "TUESDAY", "WEDNESDAY"]
  expect left.texts(:quiet) == ["F", "S", "S"]
  expect drawn(new_planner(), 7).texts(:entry) == ["New Year's Day", "Water the plants"]
}

test "a day that's ruled in hours has two lines for its entries" {
  var plan = Plan { ..new_planner(), weekly: template_named(:weekly, "Columns") }
  plan.put_entry(none, named("Gym", :weekly(:friday)))
  expect drawn(plan, 7).texts(:entry) == ["New Year's Day", "Gym", "Water the plants"]
  plan.put_entry(none, named("Rent", :monthly_date(1)))
  expect drawn(plan, 7).texts(:entry) == ["New Year's Day", "+2 more", "Water the plants"]
}

test "a daily page and its week point to each other" {
  plan = Plan { ..new_planner(), range: range("2027-01-28", "2027-01-30"), has_days: true }
  expect drawn(plan, 7).texts(:reference) == ["p. 8", "p. 9", "p. 10", "January p. 4"]
  friday = drawn(plan, 9)
  expect friday.texts(:title) == ["Friday 29"] and friday.texts(:entry) == ["Payday"]
  expect friday.texts(:reversed) == ["29"]
  expect friday.texts(:reference) == ["p. 4", "p. 6", "January p. 4", "Week 4 p. 6"]
}

test "a month lists its entries, and its habit grid has a column for each day" {
  plan = Plan {
    ..new_planner(),
    range: range("2028-02-01", "2028-03-31"),
    monthly: template_named(:monthly, "With habits"),
  }

  right = drawn(plan, 5)
  expect right.texts(:entry) == ["Tue 8 · Book club", "Fri 25 · Payday"]
  expect right.texts(:quiet) == List.filled_by(29, i => "{i + 1}")
  expect right.texts(:reference) == ["March p. 14"]
}

test "a one-day book at either end of the allowed years can be drawn" {
  only = each("1900-01-01", "2999-12-31")
  plan = Plan { ..new_planner(), range: range(only, only), first_weekday: :sunday, has_days: true }
  dates = List.filled_by(plan.book().pages.size, i => drawn(plan, i + 1).texts(:date).size)

  // The date is once on its month's calendar, and once on its week.
  expect dates.size == 8 and dates.sum() == 2
}

test "a calendar's days point to their own daily pages" {
  plan = Plan { ..new_planner(), range: range("2027-01-28", "2027-01-30"), has_days: true }
  expect drawn(plan, 5).labels.filter(it => it.style is :date | :reference).map(it => it.text)
    == ["29", "p. 9", "30", "p. 10"]
}

test "a week that straddles two years names both" {
  plan = Plan { ..new_planner(), range: range("2027-12-31", "2028-01-01") }
  expect drawn(plan, 6).texts(:title) == ["December 2027 – January 2028"]
  expect drawn(plan, 6).texts(:reference) == ["December p. 4", "January p. 8"]
}

// Where the first label of a style is, in whole millimeters.
fn position(number: Int, style: Style) -> (F64, F64) {
  labels = drawn(new_planner(), number).labels
  label = labels.first_where(it => it.style == style) else panic("none")
  (label.x().floor(), label.baseline().floor())
}

test "page numbers and tabs are at the outer edges, and the wider margin is at the spine" {
  expect position(4, :folio).0 == 11.0 and position(5, :folio).0 == 136.0
  expect position(4, :tab).0 == 5.0 and position(5, :tab).0 == 142.0

  // February's tab is below January's.
  expect position(16, :tab).1 > position(4, :tab).1
}

test "each month's tab is a step below the last one's" {
  book = new_planner().book()
  starts = new_planner().range.months().filter_map(month => book.page_of(:month(month)))
  heights = starts.map(number => position(number, :tab).1)
  for index in 1..12 { expect heights[index] >= heights[index - 1] + 15.0 }
}

// Which of the twelve steps down the edge a month's tab is on, from 0. Each is 187/12 mm high.
fn tab_step(plan: Plan, year: Int, number: Int) -> Int {
  page = plan.book().page_of(:month(Month { year, number })) else panic("the month is missing")
  tab = drawn(plan, page).shapes.last() else panic("the tab is missing")
  ((tab.area.y - 9.5) * 12.0 / 187.0).round().to_int() else panic("the tab is nowhere")
}

test "a school year's tabs start at the top, and so does its thirteenth month" {
  plan = Plan { ..new_planner(), range: range("2027-09-01", "2028-12-31") }
  expect tab_step(plan, 2027, 9) == 0 and tab_step(plan, 2028, 1) == 4
  expect tab_step(plan, 2028, 8) == 11 and tab_step(plan, 2028, 9) == 0
  for number in 1..=12 { expect tab_step(new_planner(), 2027, number) == number - 1 }
}

test "a notes page is dotted" {
  last = drawn(new_planner(), 136)
  expect last.texts(:caption) == ["NOTES"] and last.strokes.count(it => it.pen == :dots) == 36
}

// The lines of a day in the Compact November, with a space before those that are indented.
fn november_lines(number: Int, titles: [Text]) -> List<Text> {
  november = drawn(compact_november(titles.map(title => (number, Str(title)))), 112)
  lines = november.labels.filter(it => it.style == :entry)
  expect november.texts(:title) == ["November"] and lines.all(it => it.size == Style.entry.size)
  lines.map(it => if it.x() > lines[0].x() { " {it.text}" } else { it.text })
}

test "a day's spare lines go to the entry that needs them" {
  long = "Parent-teacher conference"
  expect november_lines(9, [long]) == ["Parent-", " teacher", " conference"]
  expect november_lines(9, [long, "Gym", "Piano"])
    == ["Parent-", " teacher", " conference", "Gym", "Piano"]
  expect november_lines(9, [long, "Gym", "Piano", "Rent"])
    == ["Parent-", " teacher c…", "Gym", "Piano", "Rent"]
  expect november_lines(16, ["Gym", "Piano", "Rent", "Bins", "Vet", "Tax"])
    == ["Gym", "Piano", "Rent", "Bins", "+2 more"]
}

test "a word that's wider than its day is printed whole" {
  expect november_lines(11, ["Geburtstagsfeier"]) == ["Geburtstags-", " feier"]
  expect november_lines(10, ["おばあちゃんの誕生日"]) == ["おばあちゃ", " んの誕生", " 日"]
  expect november_lines(25, ["Thanksgiving"]) == ["Thanksgiving"]
  expect november_lines(17, ["W".repeat(16)]) == ["WWWWW-", " WWWWW-", " WWWWW-", " W"]
  expect november_lines(18, ["Ж".repeat(16)]) == ["ЖЖЖЖЖ-", " ЖЖЖЖЖ-", " ЖЖЖЖЖ-", " Ж"]
  expect november_lines(23, ["@".repeat(16)]) == ["@@@@@", " @@@@@", " @@@@@", " @"]
}

// The date that each line with this text is written after, on the pages of one kind.
fn dates_with(plan: Plan, text: Str, is_wanted: fn(Subject) -> Bool) -> List<Int> {
  var dates = List<Int>(), latest = 0
  for i, page in plan.book().pages {
    if not is_wanted(page.subject) { continue }
    for label in drawn(plan, i + 1).labels {
      if label.style == :date { latest = label.text.to_int() else panic("that isn't a date") }
      if label.text == text { dates.push(latest) }
    }
  }

  dates.sorted()
}

test "a break is on each of its days in the calendars and the weeks, and once in a month's list" {
  plan = Plan {
    ..planner_with([autumn_break]),
    range: range("2027-10-01", "2027-11-30"),
    monthly: template_named(:monthly, "With habits"),
  }

  twelve: List<Int> = [1, 2, 3, 4, 5, 25, 26, 27, 28, 29, 30, 31]
  expect dates_with(plan, "Autumn break", it => it is :week(_)) == twelve

  // The name takes two lines in a calendar.
  expect dates_with(plan, each("Autumn", "break"), it => it is :month(_)) == twelve
  expect drawn(plan, 5).texts(:entry) == ["Mon 25 – Sun 31 · Autumn break"]
  expect drawn(plan, 17).texts(:entry) == ["Mon 1 – Fri 5 · Autumn break"]
}

test "a day that's lost to a break has no circle" {
  plan = Plan { ..planner_with([piano, thanksgiving]), range: range("2027-11-01", "2027-11-30") }
  overview = drawn(plan, 2)
  circled = overview.labels.filter(
    label => overview.shapes.any(it => it.area == label.area.middle_square(5.0))
  )

  expect circled.map(it => it.text) == ["4", "11", "18"]
}

test "a week's list has an entry's start and end, and a calendar just its start" {
  plan = planner_with([swimming])
  expect drawn(plan, 94).texts(:date)[1] == "7"
  expect drawn(plan, 94).texts(:entry) == ["16:30–17:15 Swimming"]
  expect drawn(plan, 90).texts(:title) == ["September"]
  expect drawn(plan, 90).texts(:entry) == List.filled(4, Text("16:30 Swimming"))
}

test "a day lists its untimed entries, and then the timed ones by start" {
  plan = planner_with(busy_day)
  in_order: List<Text> = ["Bins", "Rent", "09:00 Vet", "09:00 Bank", "17:00 Piano"]
  expect drawn(plan, 95).texts(:entry) == in_order and drawn(plan, 90).texts(:entry) == in_order
  journal = Plan { ..plan, has_days: true, daily: template_named(:daily, "Journal") }
  expect drawn(journal, 383).texts(:entry) == ["Bins", "Rent", "09:00 Vet", "+2 more"]
}

test "habits that are counted don't make a page crowded, and nor does a name that reads as a count" {
  var plan = planner_with([named("+2 more", :weekly(:monday))])
  plan.set_layout(plan.weekly.with_options(10, Options { habits: "a\n".repeat(20) }))
  expect drawn(plan, 8).texts(:entry) == ["+2 more"]
    and drawn(plan, 8).texts(:figure).has("+11 more")
  book = plan.book()
  expect not is_crowded(Scene { plan, book, number: 8 })
}
