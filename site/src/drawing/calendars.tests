import ../rules/plan { Plan }
import ../rules/samples { date }

const april = Month { year: 2027, number: 4 }

// Draws one half of April's calendar, which starts on page 36 if weeks start on Monday.
fn april_half(plan: Plan, half: Int) -> Sketch {
  book = plan.book()
  number = (book.page_of(:month(april)) else panic("April is missing")) + half
  var sketch = Sketch {}
  draw_calendar(edit sketch, Scene { plan, book, number }, Frame(0, 3, 20, 15), april)
  sketch
}

test "a calendar is split at the fold, and its first half has the page references" {
  plan = Plan.starter(date("2027-01-01"))
  (left, right) = (april_half(plan, 0), april_half(plan, 1))
  expect left.texts(:caption) == ["MON", "TUE", "WED", "THU"]
  expect left.texts(:date).join(" ") == "5 12 19 26 6 13 20 27 7 14 21 28 1 8 15 22 29"
  expect left.texts(:outside) == ["29", "30", "31"]
  expect left.texts(:quiet) == ["W13", "W14", "W15", "W16", "W17"]
  expect left.texts(:reference) == ["p. 38", "p. 40", "p. 42", "p. 44", "p. 46"]
  expect right.texts(:caption) == ["FRI", "SAT", "SUN"]
  expect right.texts(:date).join(" ") == "2 9 16 23 30 3 10 17 24 4 11 18 25"
  expect right.texts(:reference).is_empty()
}

test "an entry is written just under its date" {
  labels = april_half(Plan.starter(date("2027-01-01")), 1).labels
  entry = labels.first_where(it => it.text == "Payday") else panic("no entry")
  thirtieth = labels.first_where(it => it.text == "30") else panic("no date")
  expect entry.area.x == thirtieth.area.x and entry.area.y == thirtieth.area.bottom()
}

test "the columns follow the first weekday" {
  left = april_half(Plan { ..Plan.starter(date("2027-01-01")), first_weekday: :sunday }, 0)
  expect left.texts(:caption) == ["SUN", "MON", "TUE", "WED"]
  expect left.texts(:date)[..4] == ["4", "11", "18", "25"]
}

test "a small calendar circles its entries, and points to its month and weeks" {
  plan = Plan.starter(date("2027-01-01"))
  book = plan.book()
  var sketch = Sketch {}
  area = Area { x: 0.0, y: 0.0, width: 60.0, height: 50.0 }
  draw_small_month(edit sketch, Scene { plan, book, number: 2 }, area, april)
  expect sketch.texts(:reference) == ["p. 36", "p. 38", "p. 40", "p. 42", "p. 44", "p. 46"]
  circled =
    sketch.labels.filter(label => sketch.shapes.any(it => it.area == label.area.middle_square(5.0)))
  expect circled.map(it => it.text) == ["13", "30"]
}
