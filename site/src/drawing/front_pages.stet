// The cover, and the overview of the months that serves as the table of contents.
import ../rules/calendar { Month, date_text, weekday_of }
import ../rules/outline { months_per_overview }
import ./area { Area }
import ./blocks { draw_title, months_title }
import ./calendars { draw_small_month }
import ./lettering { Line, width_of, wrapped }
import ./scene { Scene }
import ./sketch { Paint, Sketch, Style }

// Each of the title's lines is this many times as high as its type.
const title_line_spacing = 1.2

// At its largest, the title's area is this many times as high as its type. Two lines then fit, with
// a little to spare.
const title_area_in_sizes = 2.6

// Each size that's tried for the title is this much of the one before.
const title_shrinkage = 0.9

// The first size below this many millimeters is taken whether it fits or not, since smaller type
// would be hard to read.
const title_small_print = 3.0

pub fn draw_cover(edit sketch: Sketch, scene: Scene) {
  panel = scene.sheet().inset(10.0)
  inside = panel.inset(0.09 * panel.width)
  range = scene.plan.range
  sketch.fill(panel, :wash, radius: 2.0)
  sketch.write(range.years(), :year, inside.row(0, 5), size: inside.height / 5.0)
  draw_book_title(edit sketch, inside.row(1, 5), scene.plan.title)

  dates = inside.bottom_strip(6.0)
  sketch.write("{date_text(range.first)} – {date_text(range.last)}", :subtitle, dates)
  draw_dots_of_days(edit sketch, scene, inside.row(1, 2).trim(bottom: 12.0))
}

fn draw_book_title(edit sketch: Sketch, area: Area, title: Str) {
  (size, lines) = fitted_title(title, area)
  for index, line in lines {
    sketch.write(line.text, :title, area.line(index, title_line_spacing * size), size: size)
  }
}

// Returns a title's size, and its lines at that size. A long title is set smaller until all of it
// fits. That keeps its words whole, unless one would then be smaller than the dates. Such a word
// goes over several lines.
fn fitted_title(title: Str, area: Area) -> (F64, List<Line>) {
  (dates_size, spread) = (Style.subtitle.size, Style.title.spread)
  words = title.words().list()
  kept_whole = words.filter(word => width_of(word, dates_size * spread) <= area.width)

  // A full line is written a little smaller, which would show between the parts of one word.
  width = if kept_whole.size == words.size { area.width } else { area.width / spread }
  var size = area.height / title_area_in_sizes
  loop {
    lines = wrapped(title, size, width)
    if size < title_small_print { return (size, lines) }

    smaller = size * title_shrinkage
    breaks_a_word = kept_whole.any(word => width_of(word, size) > width)
    shrinks_for_a_word = breaks_a_word and smaller >= dates_size
    is_too_tall = F64(lines.size) * title_line_spacing * size > area.height
    if not (shrinks_for_a_word or is_too_tall) { return (size, lines) }
    size = smaller
  }
}

// The cover's pattern is the planner itself: a row for each month, and a dot for each day, with the
// weekends filled in.
fn draw_dots_of_days(edit sketch: Sketch, scene: Scene, area: Area) {
  months = scene.plan.range.months()
  step = min(area.height / F64(months.size), 1.6 * area.width / 31.0)
  rows = area.bottom_strip(step * F64(months.size))
  for index, month in months {
    for offset in 0..month.length() {
      day = month.first_day() + offset
      if not scene.plan.range.has(day) { continue }
      cell = rows.line(index, step).column(offset, 31)
      paint: Paint = if weekday_of(day).is_weekend() { :solid } else { :tint }
      sketch.circle(cell, 0.75 * min(cell.width, step), paint)
    }
  }
}

pub fn draw_overview(edit sketch: Sketch, scene: Scene, position: Int) {
  all = scene.plan.range.months()
  from = position * months_per_overview
  months = all[from..min(from + months_per_overview, all.size)]
  draw_title(edit sketch, scene.body().top_strip(18.0), "At a glance", months_title(months))

  below = scene.body().trim(left: -3.0, top: 18.0, right: -3.0)
  for index, month in months {
    draw_small_month(
      edit sketch,
      scene,
      below.column(index % 2, 2).row(index / 2, 3).inset(3.0),
      month,
    )
  }
}
