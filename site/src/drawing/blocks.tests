// Tries layouts that nobody has looked at: templates after a run of random edits.
import ../rules/block { Hours, Kind, Ruling, Section }
import ../rules/calendar { Weekday }
import ../rules/frame { Frame }
import ../rules/layout { Layout }
import ../rules/plan { Paper, Plan, section_of }
import ../rules/samples { date, range }
import ../rules/templates { templates }
import ./designs { Edit, edited }
import ./sketch { Pen }

fn contains(outer: Area, x: F64, y: F64) -> Bool {
  outer.x - 0.01 <= x <= outer.right() + 0.01 and outer.y - 0.01 <= y <= outer.bottom() + 0.01
}

// Returns the dates that a block prints, having checked that it's legible and keeps to its frame.
fn checked_dates(scene: Scene, block: Block) -> List<Int> {
  if not block.is_on(scene.page().part) { return [] }
  var sketch = Sketch {}
  draw_block(edit sketch, scene, block)
  area = scene.area_of(block.frame)
  for it in sketch.labels { expect it.size >= 1.4 }
  for it in sketch.strokes {
    expect contains(area, it.x, it.y) and contains(area, it.to_x, it.to_y)
  }

  for it in sketch.labels.map(label => label.area) + sketch.shapes.map(shape => shape.area) {
    expect contains(area, it.x, it.y) and contains(area, it.right(), it.bottom())
  }

  sketch.texts(:date).filter_map(text => text.to_int())
}

test "however a layout is edited, its blocks fit and every date is printed once" (
  section: Section,
  choice: u8,
  steps: List<Edit>,
  paper: Paper,
  first_weekday: Weekday,
) {
  var design = copy templates(section)[choice % 3].layout
  for step in steps {
    design = edited(design, step) catch _ { continue }
  }

  var plan = Plan {
    ..Plan.starter(date("2028-01-01")),
    range: range("2028-02-27", "2028-03-01"),
    has_days: true,
    paper,
    first_weekday,
  }

  plan.set_layout(design)
  book = plan.book()
  var dates = List<Int>()
  for i, page in book.pages {
    if section_of(page.subject) != section { continue }
    for block in design.blocks {
      dates += checked_dates(Scene { plan, book, number: i + 1 }, block)
    }
  }

  if section != :daily { expect dates.sorted() == [1, 27, 28, 29] }
}

test "the smallest calendar fits wherever the fold cuts it" {
  calendar = Block { kind: :calendar, frame: Frame(each(0..=16), 0, 8, 8) }
  var plan = Plan {
    ..Plan.starter(date("2027-01-01")),
    has_days: true,
    paper: each(Paper.a5, :half_letter),
  }

  plan.set_layout(Layout.of(:monthly, true, [calendar]))
  book = plan.book()
  number = book.page_of(:month(Month { year: 2027, number: 5 })) else panic("May is missing")
  dates =
    [number, number + 1].flat_map(it => checked_dates(Scene { plan, book, number: it }, calendar))
  expect dates.sorted() == List.filled_by(31, i => i + 1)
}

// Draws a block of 60.5 by 39 millimeters on the week of 4 January 2027.
fn drawn_alone(kind: Kind, options: Options) -> Sketch {
  plan = Plan.starter(date("2027-01-01"))
  book = plan.book()
  block = Block { kind, frame: Frame(0, 0, 6, 4), options }
  var sketch = Sketch {}
  draw_block(edit sketch, Scene { plan, book, number: 8 }, block)
  sketch
}

// How many plain lines, rows of dots and boxes to tick a notes area has.
fn marks_of(ruling: Ruling) -> (Int, Int, Int) {
  drawn = drawn_alone(:notes, Options { ruling })
  (strokes(drawn, :hairline), strokes(drawn, :dots), drawn.shapes.size)
}

fn strokes(drawn: Sketch, pen: Pen) -> Int { drawn.strokes.count(it => it.pen == pen) }

test marks_of {
  :lines     => (7, 0, 0)
  :checklist => (7, 0, 7)
  :dots      => (0, 8, 0)
  :squares   => (21, 0, 0)
  :blank     => (0, 0, 0)
}

test "a ruler, a notes area and a day all have the hours that were chosen, with their halves" {
  options = Options { ruling: :hours, hours: Hours { from: 22, to: 24 } }
  drawn = drawn_alone(each(Kind.hours, :notes, :day(0)), options)
  expect drawn.texts(:quiet) == ["22", "23"] and strokes(drawn, :dotted) == 2
}

fn habit_names(habits: Str) -> Text {
  drawn_alone(:habits, Options { habits: habits.replace(" ", "\n") }).texts(:figure).join(" ")
}

test "a habit grid closes up its rows before it leaves a habit out" {
  expect habit_names("a b c d e f g h i j") == "a b c d e f g h i j"
  expect habit_names("a b c d e f g h i j k") == "a b c d e f g h i +2 more"
}
