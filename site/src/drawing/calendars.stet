// A month's full calendar, and the small one that other pages have.
import ../rules/calendar { Day, Month, date_of, week_number, weekday_of }
import ../rules/frame { Frame, page_columns }
import ../rules/outline { WeekRow, week_rows }
import ./area { Area }
import ./rulings { draw_caption, draw_entries }
import ./scene { Scene }
import ./sketch { Align, Sketch }

const header_height = 5.5
const reference_width = 8.5
const date_height = 5.5

// Writes "p. 12" as a link to that page, or nothing if the book has no such page.
pub fn draw_reference(edit sketch: Sketch, area: Area, page: Int?, align: Align = :end) {
  if page is some(number) {
    sketch.write("p. {number}", :reference, area, align: align, link: number)
  }
}

// Whether a sketch gives the page of each of a month's weeks that the book has.
pub spec fn points_to_weeks(sketch: Sketch, scene: Scene, month: Month) -> Bool {
  every row in week_rows(scene.book, month, scene.plan.first_weekday) {
    if row.page is some(page) { sketch.points_to(page) }
  }
}

pub fn draw_calendar(edit sketch: Sketch, scene: Scene, frame: Frame, month: Month) {
  claim if scene.has_start_of(frame) { points_to_weeks(sketch, scene, month) }
  claim sketch.keeps(old sketch)

  rows = week_rows(scene.book, month, scene.plan.first_weekday)
  var area = scene.area_of(frame)
  is_continued = frame.crosses_fold() and scene.page().part == :second_half
  (from, to) = if is_continued {
    (days_before_fold(frame), 7)
  } else {
    (0, days_before_fold(frame))
  }

  sketch.underline(area.top_strip(header_height), :accent)
  if not is_continued {
    draw_week_references(
      edit sketch,
      area.left_strip(min(reference_width, area.width)).trim(top: header_height),
      rows,
    )
    area = area.trim(left: reference_width)
  }

  for place in from..to {
    column = area.column(place - from, to - from)
    name = weekday_of(rows[0].week + place).short().upper_ascii()
    sketch.write(name, :caption, column.top_strip(header_height).trim(left: 1.2))
    for index, row in rows {
      cell = column.trim(top: header_height).row(index, rows.size)
      draw_cell(edit sketch, scene, cell, month, row.week + place)
    }
  }
}

// A calendar that crosses the fold is split between two weekdays, so that no day is cut in half.
fn days_before_fold(frame: Frame) -> Int {
  if frame.crosses_fold() { 7 * (page_columns - frame.left) / frame.width() } else { 7 }
}

fn draw_week_references(edit sketch: Sketch, area: Area, rows: [WeekRow]) {
  claim every row in rows {
    if row.page is some(page) { sketch.points_to(page) }
  }

  claim sketch.keeps(old sketch)

  for index, row in rows {
    cell = area.row(index, rows.size)
    sketch.underline(cell, :hairline)
    sketch.write("W{week_number(row.week)}", :quiet, cell.trim(top: 0.5).top_strip(date_height))
    draw_reference(
      edit sketch,
      cell.trim(top: 5.0, right: 1.0).top_strip(3.0),
      row.page,
      align: :start,
    )
  }
}

fn draw_cell(edit sketch: Sketch, scene: Scene, cell: Area, month: Month, day: Day) {
  claim sketch.keeps(old sketch)

  if weekday_of(day).is_weekend() { sketch.fill(cell, :wash) }
  sketch.underline(cell, :hairline)
  sketch.line_left_of(cell, :hairline)

  inside = cell.trim(left: 1.2, top: 0.5, right: 0.8)
  top = inside.top_strip(date_height)
  is_own = month.has(day) and scene.plan.range.has(day)
  sketch.write("{date_of(day).day}", if is_own { :date } else { :outside }, top)
  if not is_own { return }

  var below = inside.trim(top: date_height)
  if scene.book.page_of(:day(day)) is some(page) {
    draw_reference(edit sketch, below.bottom_strip(3.5), page)
    below = below.trim(bottom: 3.5)
  }

  titles = scene.plan.month_entries_on(day).map(entry => entry.title_with_start())
  draw_entries(edit sketch, below, titles, 3.0)
}

// Entries are circled, and so is a daily page's own day. If there's room, weeks have their pages.
pub fn draw_small_month(edit sketch: Sketch, scene: Scene, area: Area, month: Month) {
  claim sketch.adds_no_date_to(old sketch)

  is_wide = area.width >= 45.0
  body =
    draw_caption(edit sketch, area, if area.width < 35.0 { month.short() } else { month.name() })
  draw_reference(
    edit sketch,
    area.top_strip(header_height).right_strip(10.0),
    scene.book.page_of(:month(month)),
  )

  days = if is_wide { body.trim(right: reference_width) } else { body }
  rows = week_rows(scene.book, month, scene.plan.first_weekday)
  for place in 0..7 {
    initial = weekday_of(rows[0].week + place).initial()
    sketch.write(initial, :quiet, days.row(0, 7).column(place, 7), align: :middle)
  }

  for index, row in rows {
    for place in 0..7 {
      if month.has(row.week + place) {
        draw_small_day(
          edit sketch,
          scene,
          days.row(index + 1, 7).column(place, 7),
          row.week + place,
        )
      }
    }

    if is_wide {
      draw_reference(
        edit sketch,
        body.row(index + 1, 7).right_strip(reference_width - 1.0),
        row.page,
      )
    }
  }
}

fn draw_small_day(edit sketch: Sketch, scene: Scene, cell: Area, day: Day) {
  diameter = min(min(cell.width, cell.height), 5.0)
  is_own = scene.subject() == :day(day)
  if is_own {
    sketch.circle(cell, diameter, :solid)
  } else if not scene.plan.month_entries_on(day).is_empty() {
    sketch.circle(cell, diameter, :tint)
  }

  sketch.write("{date_of(day).day}", if is_own { :reversed } else { :figure }, cell, align: :middle)
}
