// Fills a layout's block with what it holds on one page.
import ../rules/block { Block, Hours, Options }
import ../rules/calendar { DateRange, Month, date_of, month_of, week_number, weekday_of }
import ../rules/entry { Entry }
import ../rules/ruler { left_in_list }
import ../rules/runs { runs_in }
import ./area { Area, steps_in }
import ./calendars { draw_calendar, draw_reference, draw_small_month, points_to_weeks }
import ./lettering { at_most, shortened }
import ./rulings { draw_caption, draw_entries, draw_hours, draw_ruling, lines_in }
import ./scene { Scene }
import ./sketch { Sketch, Style }

// The day of the month that a block has to show in a week, or nothing if it has no date.
pub spec fn date_shown(block: Block, week: Int, range: DateRange) -> [Text] {
  if block.date_in(week, range) is some(day) { ["{date_of(day).day}"] } else { [] }
}

pub fn draw_block(edit sketch: Sketch, scene: Scene, block: Block) {
  claim if scene.subject() is :month(own)
      and block.kind == :calendar
      and scene.has_start_of(block.frame) {
    points_to_weeks(sketch, scene, own)
  }

  claim if scene.subject() is :week(week) and block.kind != :calendar {
    sketch.texts(:date) == old sketch.texts(:date) + date_shown(block, week, scene.plan.range)
  }

  claim sketch.keeps(old sketch)

  options = block.options
  var area = scene.area_of(block.frame)
  if block.kind.has_label() { area = draw_caption(edit sketch, area, options.label) }
  month = scene.months()[0]

  match block.kind {
    :heading => draw_heading(edit sketch, scene, area)
    :calendar => draw_calendar(edit sketch, scene, block.frame, month)
    :day(place) => draw_day(edit sketch, scene, area, block, place)
    :small_month => draw_small_month(edit sketch, scene, area, options.month.from(month))
    :hours => draw_hours(edit sketch, area, options.hours, entries: own_entries(scene))
    :habits => draw_habits(edit sketch, scene, area, options.habits)
    :agenda => draw_agenda(edit sketch, scene, area)
    :notes => draw_ruling(edit sketch, area, options)
  }
}

pub fn draw_title(edit sketch: Sketch, area: Area, above: Str, title: Str) {
  sketch.write(above.upper_ascii(), :caption, area.top_strip(4.0))
  size = min(0.55 * area.height, 14.0)
  sketch.write(title, :title, area.trim(top: 4.0).top_strip(1.15 * size), size: size)
}

// Such as "March 2027", "March – April 2027" or "December 2027 – January 2028".
pub fn months_title(months: [Month]) -> Text {
  (first, last) = (months[0], months[months.size - 1])
  if first == last { return last.title() }
  "{if first.year == last.year { first.name() } else { first.title() }} – {last.title()}"
}

// A week's heading names its months and not its dates, which are printed once, in the day blocks.
fn draw_heading(edit sketch: Sketch, scene: Scene, area: Area) {
  months = scene.months()
  match scene.subject() {
    :week(week) => draw_title(edit sketch, area, "Week {week_number(week)}", months_title(months))
    :day(day) => draw_title(
      edit sketch,
      area,
      month_of(day).title(),
      "{weekday_of(day).title} {date_of(day).day}",
    )
    else => draw_title(edit sketch, area, "{months[0].year}", months[0].name())
  }
}

fn draw_day(edit sketch: Sketch, scene: Scene, area: Area, block: Block, place: Int) {
  claim if scene.subject() is :week(start) {
    sketch.texts(:date) == old sketch.texts(:date) + date_shown(block, start, scene.plan.range)
  }

  claim sketch.keeps(old sketch)

  :week(week) = scene.subject() else panic("only a weekly layout has day blocks")
  (header, body) = (area.top_strip(6.0), area.trim(top: 6.0))
  weekday = weekday_of(week + place)
  name = if area.width < 45.0 { weekday.short().upper_ascii() } else { weekday.title.upper_ascii() }

  day = block.date_in(week, scene.plan.range) else {
    sketch.write(name, :outside, header)
    sketch.underline(header, :hairline)
    draw_day_body(edit sketch, body, block.options, [])
    return
  }

  sketch.write("{date_of(day).day}", :date, header.left_strip(6.0), size: 4.4)
  sketch.write(name, :caption, header.trim(left: 7.0))
  sketch.underline(header, :rule)
  draw_reference(edit sketch, header.right_strip(8.0), scene.book.page_of(:day(day)))
  draw_day_body(edit sketch, body, block.options, scene.plan.entries_on(day))
}

fn draw_day_body(edit sketch: Sketch, body: Area, options: Options, entries: [Entry]) {
  claim sketch.adds_no_date_to(old sketch)

  if options.ruling != :hours {
    draw_ruling(edit sketch, body, options)
    draw_entries(edit sketch, body.trim(left: 7.0), listed(entries, []), lines_in(body)[0].height)
    return
  }

  // Hours start below a band for the list, so that they line up from one day to the next.
  band = body.top_strip(min(7.0, body.height / 2.0))
  sketch.fill(band, :wash)
  draw_entries(edit sketch, band.trim(left: 0.8), listed(entries, [options.hours]), 3.5)
  draw_hours(edit sketch, body.trim(top: band.height), options.hours, entries: entries)
}

// What the list of a day with these rulers says.
fn listed(entries: [Entry], rulers: [Hours]) -> List<Text> {
  left_in_list(entries, rulers).map(entry => entry.title_with_times())
}

// A week's or a month's own rulers belong to no day, so they stay empty.
fn own_entries(scene: Scene) -> List<Entry> {
  if scene.subject() is :day(day) { scene.plan.entries_on(day) } else { [] }
}

fn draw_agenda(edit sketch: Sketch, scene: Scene, area: Area) {
  titles = if scene.subject() is :day(_) {
    rulers = scene.plan.daily.blocks.filter(block => block.kind == :hours)
    listed(own_entries(scene), rulers.map(block => block.options.hours))
  } else {
    runs_in(scene.plan, scene.months()[0]).map(run => run.text())
  }

  draw_ruling(edit sketch, area, Options { ruling: :lines })
  draw_entries(edit sketch, area, titles, lines_in(area)[0].height)
}

// Each habit has a row, with a ring for each of the page's days. Spare rows are left to write in.
fn draw_habits(edit sketch: Sketch, scene: Scene, area: Area, habits: Str) {
  claim sketch.adds_no_date_to(old sketch)

  days = scene.days()
  header_height = if days.size > 1 { 4.5 } else { 0.0 }
  body = area.trim(top: header_height)
  rings = area.right_strip(min(5.0 * F64(days.size), area.width - 18.0))
  names = habits.lines().filter(line => not line.is_blank()).map(line => Text(line.trim()))
  rows = names.size.clamp(lines_in(body).size, steps_in(body.height, 3.2))

  for index in 0..rows { sketch.underline(body.row(index, rows), :hairline) }
  margin = body.trim(right: rings.width + 0.5)
  for index, name in at_most(names, Style.figure.size, margin.width, rows) {
    cell = margin.row(index, rows)
    sketch.write(shortened(name, Style.figure.size, cell.width), :figure, cell)
  }

  for index, day in days {
    if not scene.plan.range.has(day) { continue }
    column = rings.column(index, days.size)
    if days.size > 1 {
      mark = if days.size == 7 { weekday_of(day).initial() } else { "{date_of(day).day}" }
      sketch.write(
        mark,
        :quiet,
        column.top_strip(header_height),
        align: :middle,
        size: min(2.2, 0.6 * column.width),
      )
    }

    for row in 0..rows {
      sketch.circle(
        column.trim(top: header_height).row(row, rows),
        min(2.6, 0.75 * column.width),
        :ring,
      )
    }
  }
}
