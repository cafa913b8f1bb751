// Reads whole books as their owner would. A proof can say that a date or a reference is written
// somewhere on its page, and this checks what it's written beside.
import time { Date }
import ../rules/block { Block, Hours, Kind, Options, Ruling, Section }
import ../rules/book { Subject }
import ../rules/calendar { Day, Month, Weekday }
import ../rules/entry { Entry }
import ../rules/frame { Frame }
import ../rules/layout { Layout }
import ../rules/plan { Paper, Plan, section_of }
import ../rules/samples { range }
import ./area { Area }
import ./designs { Design }
import ./lettering { width_of }
import ./pages { draw_page, is_crowded }
import ./scene { Scene }
import ./sketch { Label, Sketch }

// What's expected comes from the standard calendar and the list of pages, and not from the index.
fn date(day: Day) -> Date { Date.from_day_number(day) }
fn weekday_name(day: Day) -> Text { Weekday.all[date(day).weekday() - 1].title }
fn name_of(month: Month) -> Text { time.month_names[month.number - 1] }
fn month_with(day: Day) -> Month { Month { year: date(day).year, number: date(day).month } }

fn week_with(scene: Scene, day: Day) -> Int {
  var first = day
  while weekday_name(first) != scene.plan.first_weekday.title { first -= 1 }
  first
}

fn number_of_week(week: Day) -> Int {
  numbers = List.filled_by(7, place => date(week + place).iso_week().1)
  numbers.max_by(number => numbers.count(it => it == number)) else panic("a week has days")
}

// Such as "p. 12", or nothing if the book lacks the subject.
fn reference_to(scene: Scene, subject: Subject) -> List<Text> {
  at = scene.book.pages.find_where(page => page.subject == subject) else return []
  ["p. {at + 1}"]
}

fn is_due(entry: Entry, day: Day) -> Bool {
  is_early = entry.first_day is some(first) and day < first
  is_late = entry.last_day is some(last) and day > last
  entry.repeat.falls_on(day) and not is_early and not is_late
}

fn due_on(scene: Scene, day: Day, on_calendar: Bool = false) -> List<Entry> {
  if not scene.plan.range.has(day) { return [] }
  var due = scene.plan.entries.filter(it => is_due(it, day))
  if due.any(it => it.breaks == :is_break) { due.retain(it => it.breaks != :skips) }
  due.retain(it => it.is_on_months or not on_calendar)

  var in_order = due.filter(it => it.times is none)
  while in_order.size < due.size {
    left = due.filter(it => not in_order.has(it))
    earliest = left.filter_map(it => it.times?.start).min()
    in_order += left.filter(it => it.times?.start == earliest)
  }

  in_order
}

fn clock(minute: Int) -> Text {
  "{time.TimeOfDay.from_ms_since_midnight(60_000 * minute)}".first_bytes(5)
}

fn title_of(entry: Entry, with_end: Bool = false) -> Text {
  times = entry.times else return entry.title
  until = if with_end and times.end is some(end) { "–{clock(end)}" } else { "" }
  "{clock(times.start)}{until} {entry.title}"
}

// Each entry's lines. Its later ones are indented.
fn entries_in(part: Sketch) -> List<List<Label>> {
  var entries = List<List<Label>>()
  for line in part.labels.filter(it => it.style == :entry) {
    if entries.is_empty() or line.x() == entries[0][0].x() { entries.push([]) }
    entries[entries.size - 1].push(line)
  }

  entries
}

// A title is on one line if it fits there. entry_lists.tests checks where the others break.
fn check_title(lines: [Label], title: Str) {
  if width_of(title, 2.4) <= lines[0].area.width {
    expect lines.map(it => it.text) == [Text(title)]
    return
  }

  (read, whole) = (lines.map(it => it.text).join("").replace(" ", ""), title.replace(" ", ""))
  expect read == whole or read.strip_suffix("…") is some(start) and whole.starts_with(start)
}

// Every title is printed, in order, or else the last line counts those that aren't.
fn check_entries(part: Sketch, titles: [Text]) {
  var printed = entries_in(part)
  if 0 < printed.size < titles.size {
    last = only(printed.remove(printed.size - 1))
    count = "+{titles[printed.size..].size}"
    is_narrow = last.area.width < width_of("{count} more", 2.4)
    expect last.text == if is_narrow { count } else { "{count} more" }
  } else {
    expect printed.size == titles.size
  }

  for i, lines in printed { check_title(lines, titles[i]) }
}

fn is_within(entry: Entry, hours: Hours) -> Bool {
  entry.times is some(times) and hours.from <= times.start / 60 < hours.to
}

// A day's list has all the entries that none of its rulers has.
fn check_list(part: Sketch, due: [Entry], rulers: [Hours]) {
  left = due.filter(it => rulers.all(hours => not is_within(it, hours)))
  check_entries(part, left.map(it => title_of(it, with_end: true)))
}

// The rows are found by their printed numbers, and the last ends at `foot`.
fn check_ruler(part: Sketch, due: [Entry], hours: Hours, foot: F64) {
  marks = part.labels.filter(it => it.style == :quiet)
  starts = marks.map(it => it.text.to_int() else panic("that isn't an hour")) + [Int(hours.to)]
  tops = marks.map(it => it.area.y) + [foot]
  own = due.filter(it => is_within(it, hours))
  for i, mark in marks {
    row = part_in(part, Area { ..mark.area, width: 1000.0, height: tops[i + 1] - tops[i] })
    in_row = own.filter(it => is_within(it, Hours { from: starts[i], to: starts[i + 1] }))
    check_entries(row, in_row.map(it => title_of(it)))
  }

  // A minute is shaded once if an entry takes it, and otherwise not at all.
  shades = part.shapes.filter(it => it.paint == :shade).map(it => it.area)
  if own.is_empty() {
    expect shades.is_empty()
    return
  }

  per_minute = (tops[1] - tops[0]) / F64(60 * (starts[1] - starts[0]))
  for minute in 0..24 * 60 {
    y = tops[0] + per_minute * (F64(minute - 60 * hours.from) + 0.5)
    is_taken = own.any(it => it.times is some(times) and times.start <= minute < (times.end else 0))
    expect shades.count(it => it.y < y < it.bottom()) == Int(is_taken and y < foot)
  }
}

fn holds(outer: Area, inner: Area) -> Bool {
  outer.x <= inner.middle_x() <= outer.right() and outer.y <= inner.middle_y() <= outer.bottom()
}

fn part_in(drawn: Sketch, area: Area) -> Sketch {
  Sketch {
    labels: drawn.labels.filter(it => holds(area, it.area)),
    shapes: drawn.shapes.filter(it => holds(area, it.area)),
  }
}

fn only(labels: [Label]) -> Label {
  expect labels.size == 1
  labels[0]
}

fn check_day(scene: Scene, part: Sketch, block: Block, day: Day) {
  is_dated = scene.plan.range.has(day)
  name = only(part.labels.filter(it => it.style is :caption | :outside)).text
  expect name.size >= 3 and weekday_name(day).upper_ascii().starts_with(name)
  expect part.texts(:date).join(" ") == if is_dated { "{date(day).day}" } else { "" }
  expect part.texts(:reference) == reference_to(scene, :day(day))

  (due, area) = (due_on(scene, day), scene.area_of(block.frame))
  if block.options.ruling != :hours { return check_list(part, due, []) }
  head = part.labels.first_where(it => it.style == :quiet) else panic("the ruler is missing")
  check_list(part_in(part, area.top_strip(head.area.y - area.y)), due, [block.options.hours])
  check_ruler(part, due, block.options.hours, area.bottom())
}

// What's under a date or a week's number, down to the next one.
fn cell_under(part: Sketch, top: Label) -> Sketch {
  column = part_in(part, Area { ..top.area, y: top.area.middle_y() + 0.1, height: 1000.0 })
  next = column.labels.filter(it => it.style is :date | :outside | :quiet).map(it => it.area.y)
  part_in(column, Area { ..top.area, height: (next.min() else 1000.0) - top.area.y })
}

// A calendar can lie on either of its month's pages, or on both. `scene` is the first.
fn check_calendar(scene: Scene, grid: Block, month: Month) {
  var halves = List<Sketch>()
  for number in scene.number..=scene.number + Int(scene.plan.monthly.is_spread) {
    side = Scene { ..scene, number }
    if grid.is_on(side.page().part) {
      halves.push(part_in(draw_page(side), side.area_of(grid.frame)))
    }
  }

  days = scene.plan.range.days().filter(day => month_with(day) == month)
  expect halves.sum(half => half.texts(:date).size) == days.size
  for day in days {
    text = "{date(day).day}"
    half = halves.first_where(it => it.texts(:date).has(text)) else panic("a date is missing")
    figure = only(half.labels.filter(it => it.style == :date and it.text == text))
    above = part_in(half, Area { ..figure.area, y: 0.0, height: figure.area.y })
    expect above.texts(:caption) == [weekday_name(day).first_bytes(3).upper_ascii()]
    expect cell_under(half, figure).texts(:reference) == reference_to(scene, :day(day))
    check_entries(
      cell_under(half, figure),
      due_on(scene, day, on_calendar: true).map(it => title_of(it)),
    )
    expect half.shapes.any(it => holds(it.area, figure.area)) == (date(day).weekday() >= 6)

    week = week_with(scene, day)
    row = only(halves[0].labels.filter(it => it.style == :quiet and is_level(it, figure)))
    expect row.text == "W{number_of_week(week)}"
    expect cell_under(halves[0], row).texts(:reference) == reference_to(scene, :week(week))
  }
}

fn is_level(one: Label, other: Label) -> Bool {
  (one.area.middle_y() - other.area.middle_y()).abs() < 0.5
}

fn check_small_month(scene: Scene, part: Sketch, month: Month, has_weeks: Bool) {
  caption = only(part.labels.filter(it => it.style == :caption))
  expect name_of(month).upper_ascii().starts_with(caption.text)
  expect references_beside(part, caption) == reference_to(scene, :month(month))

  figures = part.labels.filter(it => it.style is :figure | :reversed)
  expect figures.map(it => it.text) == List.filled_by(month.length(), i => "{i + 1}")
  for i, figure in figures {
    day = month.first_day() + i
    above = part_in(part, Area { ..figure.area, y: 0.0, height: figure.area.y })
    expect above.texts(:quiet).join("") == weekday_name(day).first_bytes(1)
    expect references_beside(part, figure)
      == reference_to(scene, :week(week_with(scene, day))).filter(_ => has_weeks)

    is_own = scene.subject() == :day(day)
    is_circled = is_own or not due_on(scene, day, on_calendar: true).is_empty()
    expect part_in(part, figure.area).shapes.size == Int(is_circled)
    expect (figure.style == :reversed) == is_own
  }
}

fn references_beside(part: Sketch, label: Label) -> List<Text> {
  part.labels.filter(it => it.style == :reference and is_level(it, label)).map(it => it.text)
}

fn check_overview(scene: Scene, drawn: Sketch, position: Int) {
  months = months_among(scene.plan.range.days())
  captions = drawn.labels.filter(it => it.style == :caption and it.text != "AT A GLANCE")
  expect captions.size == min(6, months.size - 6 * position)
  for i, caption in captions {
    bottom = captions.get(i + 2)?.area.y else scene.body().bottom()
    part = part_in(drawn, Area { ..caption.area, height: bottom - caption.area.y })
    check_small_month(scene, part, months[6 * position + i], has_weeks: true)
  }
}

// The range's days that a page is about.
fn days_of(scene: Scene) -> List<Int> {
  scene.plan.range.days().filter(day => match scene.subject() {
    :month(month) => month_with(day) == month
    :week(week) => week <= day < week + 7
    :day(own) => day == own
    else => false
  })
}

fn months_among(days: [Int]) -> List<Month> {
  days.filter(day => day == days[0] or date(day).day == 1).map(day => month_with(day))
}

fn months_after(month: Month, count: Int) -> Month {
  month_with(month.first_day() + 15 + 30 * count)
}

fn check_heading(scene: Scene, part: Sketch) {
  months = months_among(days_of(scene))
  (first, last) = (months[0], months[months.size - 1])
  expected = match scene.subject() {
    :day(day) => "{name_of(first).upper_ascii()} {first.year} / {weekday_name(day)} {date(day).day}"
    :week(week) => {
      year = if first.year == last.year { "" } else { " {first.year}" }
      from = if first == last { "" } else { "{name_of(first)}{year} – " }
      "WEEK {number_of_week(week)} / {from}{name_of(last)} {last.year}"
    }
    else => "{first.year} / {name_of(first)}"
  }

  expect part.labels.map(it => it.text).join(" / ") == expected
}

// Each of the page's dates has a column, in order, with a ring beside every habit.
fn check_habits(scene: Scene, part: Sketch) {
  days = days_of(scene)
  marks = part.labels.filter(it => it.style == :quiet).sorted_by(it => it.area.x)
  expect marks.map(it => it.text) == match scene.subject() {
    :month(_) => days.map(day => "{date(day).day}")
    :week(_) => days.map(day => Text(weekday_name(day).first_bytes(1)))
    else => []
  }

  expect part.texts(:figure) == ["Move", "Read", "Sleep by 11"]
  for name in part.labels.filter(it => it.style == :figure) {
    rings = part_in(part, Area { ..name.area, width: 1000.0 }).shapes
    expect rings.size == days.size
    for i, mark in marks { expect (rings[i].area.middle_x() - mark.x()).abs() < 0.01 }
  }
}

// The footer's number and references, and the thumb tabs.
fn check_margins(scene: Scene, drawn: Sketch) {
  own = months_among(days_of(scene))
  expect drawn.texts(:tab).join("")
    == own.map(it => name_of(it).first_bytes(3).upper_ascii()).join("")

  // The edge has twelve steps, which the book's months take in turn.
  book_months = months_among(scene.plan.range.days())
  edge = scene.sheet().trim(top: 9.0, bottom: 14.0)
  for i, letter in drawn.labels.filter(it => it.style == :tab) {
    place = book_months.find(own[i / 3]) else panic("the month isn't in the book")
    expect holds(edge.row(place % 12, 12), letter.area)
  }

  var months = own, expected: List<Text> = ["{scene.number}"]
  if scene.subject() is :month(month) { months = [months_after(month, -1), months_after(month, 1)] }
  for month in months {
    expected += reference_to(scene, :month(month)).map(it => "{name_of(month)} {it}")
  }

  if scene.subject() is :day(day) {
    week = week_with(scene, day)
    expected += reference_to(scene, :week(week)).map(it => "Week {number_of_week(week)} {it}")
  }

  footer = part_in(drawn, scene.sheet().bottom_strip(12.0))
  expect footer.labels.map(it => it.text) == expected
}

// The room that a label's letters take.
fn ink_of(label: Label) -> Area {
  width = width_of(label.text, label.size * label.style.spread)
  x = label.x() - width * F64(Int(label.align)) / 2.0
  Area { x, y: label.baseline() - 0.7 * label.size, width, height: 0.7 * label.size }
}

// All text is legible, clear of other text, and within a printer's reach. A link goes where it
// says.
fn check_lettering(scene: Scene, drawn: Sketch) {
  reach = scene.sheet().inset(4.0)
  inks = drawn.labels.map(ink_of)
  for i, label in drawn.labels {
    ink = inks[i]
    expect label.size >= 1.4
    expect reach.x <= ink.x and ink.right() <= reach.right()
    expect reach.y <= ink.y and ink.bottom() <= reach.bottom()
    expect inks[..i].all(
      it => it.right() <= ink.x
        or ink.right() <= it.x
        or it.bottom() <= ink.y
        or ink.bottom() <= it.y
    )

    expect (label.link is some(page) and label.text.ends_with("p. {page}"))
      == (label.style == :reference)
  }
}

fn check_block(scene: Scene, part: Sketch, block: Block) {
  match (block.kind, scene.subject()) {
    (:day(place), :week(week)) => check_day(scene, part, block, week + place)
    (:hours, :day(day)) => check_ruler(
      part,
      due_on(scene, day),
      block.options.hours,
      scene.area_of(block.frame).bottom(),
    )
    (:hours | :notes, _) =>
      expect part.texts(:entry).is_empty() and part.shapes.all(it => it.paint != :shade)
    (:agenda, :day(day)) => {
      rulers = scene.plan.daily.blocks.filter(it => it.kind == :hours).map(it => it.options.hours)
      check_list(part, due_on(scene, day), rulers)
    }
    (:agenda, :month(month)) => check_entries(part, agenda_of(scene, month))
    (:habits, _) => check_habits(scene, part)
    (:heading, _) => check_heading(scene, part)
    (:small_month, _) => {
      month = months_after(month_with(days_of(scene)[0]), Int(block.options.month) - 1)
      check_small_month(scene, part, month, has_weeks: scene.area_of(block.frame).width >= 45.0)
    }
    else => {}
  }
}

// Each of several days lengthens the line that ended the day before, if there is one.
fn agenda_of(scene: Scene, month: Month) -> List<Text> {
  var lines = List<(Entry, Int, Int)>()
  for day in month.first_day()..=month.last_day() {
    for entry in due_on(scene, day, on_calendar: true) {
      if entry.repeat == :several_days
          and lines.find_where(it => it.0 == entry and it.2 == day - 1) is some(index) {
        lines[index].2 = day
      } else {
        lines.push((entry, day, day))
      }
    }
  }

  lines.map(((entry, first, last)) => {
    ends: List<Int> = if first == last { [first] } else { [first, last] }
    dates = ends.map(day => "{weekday_name(day).first_bytes(3)} {date(day).day}")
    "{dates.join(" – ")} · {title_of(entry)}"
  })
}

fn proofread(plan: Plan) {
  book = plan.book()
  for i, page in book.pages {
    scene = Scene { plan, book, number: i + 1 }
    drawn = draw_page(scene)
    check_lettering(scene, drawn)
    expect is_crowded(scene) == drawn.texts(:entry).any(it => it.starts_with("+"))
    if page.subject != :cover { check_margins(scene, drawn) }
    if page.subject is :overview(position) { check_overview(scene, drawn, position) }

    section = section_of(page.subject) else continue
    for block in plan.layout(section).blocks {
      if block.is_on(page.part) {
        check_block(scene, part_in(drawn, scene.area_of(block.frame)), block)
      }

      if block.kind == :calendar and page.part != :second_half and page.subject is :month(month) {
        check_calendar(scene, block, month)
      }
    }
  }
}

// From 20 December 2027 to 21 February 2028. January's calendar has six rows.
fn from_templates(choice: u8, paper: Paper = :a5) -> Plan {
  Design {
    start: 0,
    length: 0,
    first_weekday: :monday,
    straddle: :most_days,
    has_cover: true,
    has_days: true,
    paper,
    monthly: choice,
    weekly: choice,
    daily: choice,
    edits: [],
  }.plan()
}

test "any design's book reads true" (design: Design) {
  set_time_limit(2m)
  proofread(design.plan())
}

test "every template reads true on every paper" {
  choice = u8(each(0..3))
  for paper in Paper.all { proofread(from_templates(choice, paper: paper)) }
}

test "a day has its entries however it's ruled" {
  var plan = from_templates(u8(each(0..3)))
  for ruling in Ruling.all {
    plan.set_layout(plan.weekly.with_options(0, Options { ruling }))
    proofread(plan)
  }
}

test "a day has its entries whatever hours its rulers have" {
  (from, to) = each((0, 24), (6, 9), (9, 10), (10, 23), (21, 24))
  options = Options { ruling: :hours, hours: Hours { from, to } }
  var plan = Plan { ..from_templates(u8(each(0..3))), range: range("2027-12-20", "2028-01-03") }
  plan.set_layout(plan.weekly.with_options(0, options))
  plan.set_layout(plan.daily.with_options(1, options))
  proofread(plan)
}

test "the smallest calendar reads true wherever the fold cuts it" {
  grid = Block { kind: :calendar, frame: Frame(each(0..=16), 0, 8, 8) }
  proofread(Plan {
    ..from_templates(0, paper: :half_letter),
    monthly: Layout.of(:monthly, true, [grid]),
  })
}

test "a crowded day is legible in the narrowest column that the fold can leave" {
  // The crowded day is a Monday, so it's alone on the second page.
  grid = Block { kind: :calendar, frame: Frame(0, 0, 13, 8) }
  proofread(Plan {
    ..from_templates(0, paper: :half_letter),
    first_weekday: :tuesday,
    monthly: Layout.of(:monthly, true, [grid]),
  })
}

test "each block reads true at its smallest, with a long label" {
  section = each(Section.monthly, :daily)
  kind = each(Kind.heading, :small_month, :hours, :habits, :agenda, :notes)
  frame = Frame(0, 0, kind.min_width_in(section), kind.min_height)
  options = Options { label: "A rather long label for so small a block", ruling: :hours }
  var blocks: List<Block> = [Block { kind, frame, options }]
  if section == :monthly {
    blocks.push(Block { kind: :calendar, frame: Frame(0, 8, 12, 10) })
  }

  var plan = from_templates(0, paper: each(Paper.a5, :half_letter))
  plan.set_layout(Layout.of(section, false, blocks))
  proofread(plan)
}

test "the longest book reads true" {
  set_time_limit(2m)
  proofread(Plan { ..from_templates(0), range: range("2027-07-01", "2030-06-30") })
}
