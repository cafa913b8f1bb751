// Tries layouts that nobody has looked at: templates after a run of random edits.
import ../rules/block { Section }
import ../rules/calendar { Weekday }
import ../rules/frame { Frame }
import ../rules/layout { Layout }
import ../rules/plan { Paper, Plan, section_of }
import ../rules/samples { date, range }
import ../rules/templates { templates }
import ./designs { Edit, edited }

fn contains(outer: Area, x: F64, y: F64) -> Bool {
  outer.x - 0.01 <= x <= outer.right() + 0.01 and outer.y - 0.01 <= y <= outer.bottom() + 0.01
}

// Returns the dates that a block prints, having checked that it's legible and keeps to its frame.
fn checked_dates(scene: Scene, block: Block) -> List<Int> {
  if not block.is_on(scene.page().part) { return [] }
  var sketch = Sketch {}
  draw_block(edit sketch, scene, block)
  area = scene.area_of(block.frame)
  for it in sketch.labels { expect it.size >= 1.4 }
  for it in sketch.strokes {
    expect contains(area, it.x, it.y) and contains(area, it.to_x, it.to_y)
  }

  for it in sketch.labels.map(label => label.area) + sketch.shapes.map(shape => shape.area) {
    expect contains(area, it.x, it.y) and contains(area, it.right(), it.bottom())
  }

  sketch.texts(:date).filter_map(text => text.to_int())
}

test "however a layout is edited, its blocks fit and every date is printed once" (
  section: Section,
  choice: u8,
  steps: List<Edit>,
  paper: Paper,
  first_weekday: Weekday,
) {
  var design = copy templates(section)[choice % 3].layout
  for step in steps {
    design = edited(design, step) catch _ { continue }
  }

  var plan = Plan {
    ..Plan.starter(date("2028-01-01")),
    range: range("2028-02-27", "2028-03-01"),
    has_days: true,
    paper,
    first_weekday,
  }

  plan.set_layout(design)
  book = plan.book()
  var dates = List<Int>()
  for i, page in book.pages {
    if section_of(page.subject) != section { continue }
    for block in design.blocks {
      dates += checked_dates(Scene { plan, book, number: i + 1 }, block)
    }
  }

  if section != :daily { expect dates.sorted() == [1, 27, 28, 29] }
}

test "the smallest calendar fits wherever the fold cuts it" {
  calendar = Block { kind: :calendar, frame: Frame(each(0..=16), 0, 8, 8) }
  var plan = Plan {
    ..Plan.starter(date("2027-01-01")),
    has_days: true,
    paper: each(Paper.a5, :half_letter),
  }

  plan.set_layout(Layout.of(:monthly, true, [calendar]))
  book = plan.book()
  number = book.page_of(:month(Month { year: 2027, number: 5 })) else panic("May is missing")
  dates =
    [number, number + 1].flat_map(it => checked_dates(Scene { plan, book, number: it }, calendar))
  expect dates.sorted() == List.filled_by(31, i => i + 1)
}
