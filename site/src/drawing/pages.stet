// Draws a whole page: its layout's blocks, and the footer and tabs around them.
import ../rules/block { Block, Options }
import ../rules/book { Subject }
import ../rules/calendar { Month, month_of, week_number, week_of }
import ../rules/layout { Layout }
import ../rules/plan { section_of }
import ./blocks { date_shown, draw_block }
import ./calendars { points_to_weeks }
import ./front_pages { draw_cover, draw_overview }
import ./lettering { width_of }
import ./rulings { draw_caption, draw_ruling }
import ./scene { Scene }
import ./sketch { Sketch, Style }

spec fn dates_shown(scene: Scene, blocks: [Block], week: Int) -> [Text] {
  blocks.flat_map(block => if block.is_on(scene.page().part) {
    date_shown(block, week, scene.plan.range)
  } else {
    []
  })
}

pub fn draw_page(scene: Scene) -> Sketch {
  // A weekly page writes the dates of the blocks that are on it, each once, and no others.
  claim if scene.subject() is :week(week) {
    result.texts(:date) == dates_shown(scene, scene.plan.weekly.blocks, week)
  }

  // The page where a month's calendar starts points to each of its weeks.
  claim if scene.subject() is :month(own) {
    every block in scene.plan.monthly.blocks {
      if block.kind == :calendar and scene.has_start_of(block.frame) {
        points_to_weeks(result, scene, own)
      }
    }
  }

  // A reference is only true if the page bears the number that it has in the book.
  claim if scene.subject() != :cover { result.is_numbered(scene.number) }

  var sketch = Sketch {}
  match scene.subject() {
    :cover => draw_cover(edit sketch, scene)
    :overview(position) => draw_overview(edit sketch, scene, position)
    :month(_) => draw_layout(edit sketch, scene, scene.plan.monthly)
    :week(_) => draw_layout(edit sketch, scene, scene.plan.weekly)
    :day(_) => draw_layout(edit sketch, scene, scene.plan.daily)
    :notes => {
      below = draw_caption(edit sketch, scene.body(), "Notes")
      draw_ruling(edit sketch, below, Options { ruling: :dots })
    }
  }

  if scene.subject() != :cover { draw_footer(edit sketch, scene) }
  if scene.plan.has_tabs {
    for month in scene.months() { draw_tab(edit sketch, scene, month) }
  }

  sketch
}

fn draw_layout(edit sketch: Sketch, scene: Scene, layout: Layout) {
  claim if scene.subject() is :month(month) {
    every block in layout.blocks {
      if block.kind == :calendar and scene.has_start_of(block.frame) {
        points_to_weeks(sketch, scene, month)
      }
    }
  }

  claim if scene.subject() is :week(week) and layout.section == :weekly {
    sketch.texts(:date) == old sketch.texts(:date) + dates_shown(scene, layout.blocks, week)
  }

  for block in layout.blocks {
    if block.is_on(scene.page().part) { draw_block(edit sketch, scene, block) }
  }
}

// The pages that someone would turn to from this one.
fn related(scene: Scene) -> List<(Text, Subject)> {
  var found = scene.months().map(month => (month.name(), Subject.month(month)))
  match scene.subject() {
    :month(own) =>
      found = [own.previous(), own.next()].map(month => (month.name(), Subject.month(month)))
    :day(day) => {
      week = week_of(day, scene.plan.first_weekday)
      found.push(("Week {week_number(week)}", :week(week)))
    }
    else => {}
  }

  found
}

// The page's number goes in its outer corner, and its references run up to the inner one.
fn draw_footer(edit sketch: Sketch, scene: Scene) {
  claim sketch.adds_no_date_to(old sketch)
  claim sketch.is_numbered(scene.number)

  footer = scene.body().trim(bottom: -7.5).bottom_strip(4.0)
  sketch.write("{scene.number}", :folio, footer, align: if scene.is_left() { :start } else { :end })

  gap = 4.0
  references = related(scene).filter_map(
    ((name, subject)) => scene.book.page_of(subject).map(number => ("{name} p. {number}", number))
  )
  total = references.map(it => width_of(it.0, Style.reference.size) + gap).sum() - gap
  var rest = if scene.is_left() { footer.right_strip(total) } else { footer }
  for (text, number) in references {
    width = width_of(text, Style.reference.size)
    sketch.write(text, :reference, rest.left_strip(width), link: number)
    rest = rest.trim(left: width + gap)
  }
}

// Tabs step down the outer edge, a month at a time, from the book's first month. Their letters keep
// clear of the last four millimeters, which most printers can't reach.
fn draw_tab(edit sketch: Sketch, scene: Scene, month: Month) {
  claim sketch.adds_no_date_to(old sketch)

  step = (month.number - month_of(scene.plan.range.first).number).floor_mod(12)
  row = scene.sheet().trim(top: 9.0, bottom: 14.0).row(step, 12).trim(top: 0.5, bottom: 0.5)
  tab = if scene.is_left() { row.left_strip(8.0) } else { row.right_strip(8.0) }
  letters =
    (if scene.is_left() { tab.right_strip(4.5) } else { tab.left_strip(4.5) }).middle_square(8.4)
  sketch.fill(tab, :tint)
  name = month.short().upper_ascii()
  for index, letter in name.bytes {
    sketch.write("{Char(letter)}", :tab, letters.row(index, 3), align: :middle)
  }
}

// Whether a page has entries that are only counted. To be quick, this draws only the blocks that
// can have entries.
pub fn is_crowded(scene: Scene) -> Bool {
  section = section_of(scene.subject()) else return false
  var sketch = Sketch {}
  for block in scene.plan.layout(section).blocks {
    if block.kind is :calendar | :day(_) | :hours | :agenda and block.is_on(scene.page().part) {
      draw_block(edit sketch, scene, block)
    }
  }

  sketch.is_crowded
}
