// The parts of a page that are there to be written on, and their captions.
import unicode
import ../rules/block { Hours, Options }
import ../rules/entry { Entry }
import ../rules/ruler { Ruler }
import ./area { Area, steps_in }
import ./entry_lists { fitted, indent_at }
import ./lettering { shortened }
import ./sketch { Sketch, Style }

const caption_height = 5.5
const least_line_height = 5.4
const hour_width = 4.0
const row_line_height = 3.0

// The style sheet spaces the dots along each row by this much too.
const grid_step = 5.0

// Draws a block's label, if it has one, and returns the area that's left below it.
pub fn draw_caption(edit sketch: Sketch, area: Area, label: Str) -> Area {
  if label.is_blank() { return area }
  strip = area.top_strip(caption_height)
  size = Style.caption.size * Style.caption.spread
  sketch.write(shortened(unicode.upper(label.trim()), size, area.width), :caption, strip)
  sketch.underline(strip, :accent)
  area.trim(top: caption_height)
}

pub fn draw_ruling(edit sketch: Sketch, area: Area, options: Options) {
  claim sketch.adds_no_date_to(old sketch)

  match options.ruling {
    :lines => for line in lines_in(area) { sketch.underline(line, :hairline) }
    :checklist => draw_checklist(edit sketch, area)
    :dots => draw_dots(edit sketch, area)
    :squares => draw_squares(edit sketch, area)
    :hours => draw_hours(edit sketch, area, options.hours)
    :blank => {}
  }
}

// The lines stretch a little, so that the last one is the area's bottom edge.
pub fn lines_in(area: Area) -> List<Area> {
  count = max(1, steps_in(area.height, least_line_height))
  List.filled_by(count, index => area.row(index, count))
}

fn draw_checklist(edit sketch: Sketch, area: Area) {
  for line in lines_in(area) {
    sketch.fill(line.left_strip(3.0).middle_square(2.6), :ring, radius: 0.5)
    sketch.underline(line, :hairline)
  }
}

// The largest grid of whole squares that fits, in the middle of the area.
fn whole_squares(area: Area) -> Area {
  width = F64(steps_in(area.width - 0.5, grid_step)) * grid_step
  height = F64(steps_in(area.height - 2.0, grid_step)) * grid_step
  Area { x: area.middle_x() - width / 2.0, y: area.bottom() - height, width, height }
}

fn draw_dots(edit sketch: Sketch, area: Area) {
  // A row runs a hair past its last dot, which rounding would otherwise drop.
  grid = whole_squares(area).trim(right: -0.1)
  for row in 0..=steps_in(grid.height, grid_step) {
    sketch.underline(grid.top_strip(F64(row) * grid_step), :dots)
  }
}

fn draw_squares(edit sketch: Sketch, area: Area) {
  grid = whole_squares(area)
  for row in 0..=steps_in(grid.height, grid_step) {
    sketch.underline(grid.top_strip(F64(row) * grid_step), :hairline)
  }

  for column in 0..=steps_in(grid.width, grid_step) {
    sketch.line_left_of(grid.trim(left: F64(column) * grid_step), :hairline)
  }
}

// A short ruler marks only every second or third hour, and a tall one adds the half hours. It shows
// those of `entries` that start within its hours.
pub fn draw_hours(edit sketch: Sketch, area: Area, hours: Hours, entries: [Entry] = []) {
  claim sketch.adds_no_date_to(old sketch)

  ruler = Ruler.of(hours, steps_in(area.height, 3.5))
  for shade in ruler.shades(entries) {
    (top, bottom) = (ruler.depth_of(shade.start), ruler.depth_of(shade.end))
    strip =
      area.trim(left: hour_width, top: top * area.height, bottom: (1.0 - bottom) * area.height)
    sketch.fill(strip, :shade)
  }

  for index in 0..ruler.row_count() {
    titles = ruler.entries_in(index, entries).map(entry => entry.title_with_start())
    draw_hour(edit sketch, area.row(index, ruler.row_count()), ruler.hour_of(index), titles)
  }
}

fn draw_hour(edit sketch: Sketch, row: Area, hour: Int, titles: [Text]) {
  claim sketch.adds_no_date_to(old sketch)

  number = row.top_strip(min(row.height, 4.5)).left_strip(hour_width)
  sketch.write(hour.zero_pad(2), :quiet, number)

  // The first line is level with the number, and the half hour gives way to lines that reach it.
  list = row.trim(left: hour_width + 0.5, top: (number.height - row_line_height) / 2.0)
  lines = draw_entries(edit sketch, list, titles, row_line_height)
  if row.height >= 9.0 and list.y + F64(lines) * row_line_height <= row.middle_y() {
    sketch.underline(row.row(0, 2).trim(left: 6.0), :dotted)
  }

  sketch.underline(row, :hairline)
}

// Writes entries' titles from the top of an area, and returns how many lines they took.
pub fn draw_entries(
  edit sketch: Sketch,
  area: Area,
  titles: [Text],
  line_height: F64,
) -> ignorable Size {
  claim sketch.adds_no_date_to(old sketch)

  size = Style.entry.size
  lines = fitted(titles, size, area.width, max(1, steps_in(area.height, line_height)))
  for index, line in lines {
    place = area.line(index, line_height).trim(left: indent_at(line.start, size))
    sketch.write(line.text, :entry, place)
  }

  if titles.size > lines.size { sketch.is_crowded = true }
  lines.size
}
