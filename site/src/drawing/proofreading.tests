// Reads whole books as their owner would. A proof can say that a date or a reference is written
// somewhere on its page, and this checks what it's written beside.
import time { Date }
import ../rules/block { Block, Options, Ruling }
import ../rules/book { Subject }
import ../rules/calendar { Day, Month, Weekday }
import ../rules/frame { Frame }
import ../rules/layout { Layout }
import ../rules/plan { Paper, Plan, section_of }
import ../rules/samples { range }
import ./area { Area }
import ./designs { Design }
import ./pages { draw_page }
import ./scene { Scene }
import ./sketch { Label, Sketch }

// What's expected comes from the standard calendar and the list of pages, and not from the index.
fn date(day: Day) -> Date { Date.from_day_number(day) }
fn weekday_name(day: Day) -> Text { Weekday.all[date(day).weekday() - 1].title }
fn name_of(month: Month) -> Text { time.month_names[month.number - 1] }
fn month_with(day: Day) -> Month { Month { year: date(day).year, number: date(day).month } }

fn week_with(scene: Scene, day: Day) -> Int {
  var first = day
  while weekday_name(first) != scene.plan.first_weekday.title { first -= 1 }
  first
}

fn number_of_week(week: Day) -> Int {
  numbers = List.filled_by(7, place => date(week + place).iso_week().1)
  numbers.max_by(number => numbers.count(it => it == number)) else panic("a week has days")
}

// Such as "p. 12", or nothing if the book lacks the subject.
fn reference_to(scene: Scene, subject: Subject) -> List<Text> {
  at = scene.book.pages.find_where(page => page.subject == subject) else return []
  ["p. {at + 1}"]
}

fn titles_on(scene: Scene, day: Day, on_calendar: Bool = false) -> List<Text> {
  if not scene.plan.range.has(day) { return [] }
  due = scene.plan.entries.filter(it => it.repeat.falls_on(day))
  due.filter(it => it.is_on_months or not on_calendar).map(it => it.title)
}

// Every title is printed, in order, or else the last line counts those that aren't.
fn check_entries(part: Sketch, titles: [Text]) {
  lines = part.texts(:entry)
  if 0 < lines.size < titles.size {
    shown = lines.size - 1
    expect lines == titles[..shown] + ["+{titles[shown..].size} more"]
  } else {
    expect lines == titles
  }
}

fn holds(outer: Area, inner: Area) -> Bool {
  outer.x <= inner.middle_x() <= outer.right() and outer.y <= inner.middle_y() <= outer.bottom()
}

fn part_in(drawn: Sketch, area: Area) -> Sketch {
  Sketch {
    labels: drawn.labels.filter(it => holds(area, it.area)),
    shapes: drawn.shapes.filter(it => holds(area, it.area)),
  }
}

fn only(labels: [Label]) -> Label {
  expect labels.size == 1
  labels[0]
}

fn check_day(scene: Scene, part: Sketch, day: Day) {
  is_dated = scene.plan.range.has(day)
  name = only(part.labels.filter(it => it.style is :caption | :outside)).text
  expect name.size >= 3 and weekday_name(day).upper_ascii().starts_with(name)
  expect part.texts(:date).join(" ") == if is_dated { "{date(day).day}" } else { "" }
  expect part.texts(:reference) == reference_to(scene, :day(day))
  check_entries(part, titles_on(scene, day))
}

// What's under a date or a week's number, down to the next one.
fn cell_under(part: Sketch, top: Label) -> Sketch {
  column = part_in(part, Area { ..top.area, y: top.area.middle_y() + 0.1, height: 1000.0 })
  next = column.labels.filter(it => it.style is :date | :outside | :quiet).map(it => it.area.y)
  part_in(column, Area { ..top.area, height: (next.min() else 1000.0) - top.area.y })
}

// A calendar can lie on either of its month's pages, or on both. `scene` is the first.
fn check_calendar(scene: Scene, grid: Block, month: Month) {
  var halves = List<Sketch>()
  for number in scene.number..=scene.number + Int(scene.plan.monthly.is_spread) {
    side = Scene { ..scene, number }
    if grid.is_on(side.page().part) {
      halves.push(part_in(draw_page(side), side.area_of(grid.frame)))
    }
  }

  days = scene.plan.range.days().filter(day => month_with(day) == month)
  expect halves.sum(half => half.texts(:date).size) == days.size
  for day in days {
    text = "{date(day).day}"
    half = halves.first_where(it => it.texts(:date).has(text)) else panic("a date is missing")
    figure = only(half.labels.filter(it => it.style == :date and it.text == text))
    above = part_in(half, Area { ..figure.area, y: 0.0, height: figure.area.y })
    expect above.texts(:caption) == [weekday_name(day).first_bytes(3).upper_ascii()]
    expect cell_under(half, figure).texts(:reference) == reference_to(scene, :day(day))
    check_entries(cell_under(half, figure), titles_on(scene, day, on_calendar: true))

    week = week_with(scene, day)
    row = only(halves[0].labels.filter(it => it.style == :quiet and is_level(it, figure)))
    expect row.text == "W{number_of_week(week)}"
    expect cell_under(halves[0], row).texts(:reference) == reference_to(scene, :week(week))
  }
}

fn is_level(one: Label, other: Label) -> Bool {
  (one.area.middle_y() - other.area.middle_y()).abs() < 0.5
}

fn check_block(scene: Scene, part: Sketch, block: Block) {
  match (block.kind, scene.subject()) {
    (:day(place), :week(week)) => check_day(scene, part, week + place)
    (:agenda, :day(day)) => check_entries(part, titles_on(scene, day))
    (:agenda, :month(month)) => check_entries(part, agenda_of(scene, month))
    else => {}
  }
}

fn agenda_of(scene: Scene, month: Month) -> List<Text> {
  var lines = List<Text>()
  for day in month.first_day()..=month.last_day() {
    for title in titles_on(scene, day, on_calendar: true) {
      lines.push("{weekday_name(day).first_bytes(3)} {date(day).day} · {title}")
    }
  }

  lines
}

fn proofread(plan: Plan) {
  book = plan.book()
  for i, page in book.pages {
    scene = Scene { plan, book, number: i + 1 }
    drawn = draw_page(scene)
    section = section_of(page.subject) else continue
    for block in plan.layout(section).blocks {
      if block.is_on(page.part) {
        check_block(scene, part_in(drawn, scene.area_of(block.frame)), block)
      }

      if block.kind == :calendar and page.part != :second_half and page.subject is :month(month) {
        check_calendar(scene, block, month)
      }
    }
  }
}

// From 20 December 2027 to 21 February 2028. January's calendar has six rows.
fn from_templates(choice: u8, paper: Paper = :a5) -> Plan {
  Design {
    start: 0,
    length: 0,
    first_weekday: :monday,
    straddle: :most_days,
    has_cover: true,
    has_days: true,
    paper,
    monthly: choice,
    weekly: choice,
    daily: choice,
    edits: [],
  }.plan()
}

test "any design's book reads true" (design: Design) {
  set_time_limit(2m)
  proofread(design.plan())
}

test "every template reads true on every paper" {
  choice = u8(each(0..3))
  for paper in Paper.all { proofread(from_templates(choice, paper: paper)) }
}

test "a day has its entries however it's ruled" {
  var plan = from_templates(u8(each(0..3)))
  for ruling in Ruling.all {
    plan.set_layout(plan.weekly.with_options(0, Options { ruling }))
    proofread(plan)
  }
}

test "the smallest calendar reads true wherever the fold cuts it" {
  grid = Block { kind: :calendar, frame: Frame(each(0..=16), 0, 8, 8) }
  proofread(Plan {
    ..from_templates(0, paper: :half_letter),
    monthly: Layout.of(:monthly, true, [grid]),
  })
}

test "the longest book reads true" {
  set_time_limit(2m)
  proofread(Plan { ..from_templates(0), range: range("2027-07-01", "2030-06-30") })
}
