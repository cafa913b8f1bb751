// The proofs and the proofreading end at a page's sketch. This checks that the browser shows it.
import test_tabs { BrowserTab, css, open_tab }
import ../browsing { save_in_another_tab }
import ../drawing/area { Area }
import ../drawing/designs { compact_november }
import ../rules/plan { Paper }
import ../rules/samples { date }

with test_tabs

// Where the matches are on an A5 page, in millimeters.
fn areas_on(tab: BrowserTab, side: Str, selector: Str) -> List<Area> {
  paper = tab.bounding_box(css("{side} .sheet"))
  scale = 148.0 / paper.width
  tab.bounding_boxes(css("{side} .sheet {selector}")).map(box => Area {
    x: (box.x - paper.x) * scale,
    y: (box.y - paper.y) * scale,
    width: box.width * scale,
    height: box.height * scale,
  })
}

fn is_near(one: F64, other: F64) -> Bool { (one - other).abs() < 0.75 }

test "a page shows each text, shape and line of its sketch, in its place" {
  tab = open_tab("/")
  plan = Plan.starter(date("2027-03-01"))
  book = plan.book()
  for (side, number) in [(".left", 4), (".right", 5)] {
    drawn = draw_page(Scene { plan, book, number })
    expect tab.texts(css("{side} .sheet text")) == drawn.labels.map(it => it.text)
    for i, area in areas_on(tab, side, "text") {
      label = drawn.labels[i]
      expect is_near(Label { ..label, area }.x(), label.x())
      expect area.middle_y() < label.baseline() < area.bottom()
    }

    shapes = areas_on(tab, side, "rect")
    expect shapes.size == drawn.shapes.size
    for i, area in shapes {
      wanted = drawn.shapes[i].area
      expect is_near(area.x, wanted.x) and is_near(area.right(), wanted.right())
      expect is_near(area.y, wanted.y) and is_near(area.bottom(), wanted.bottom())
    }

    for pen in Pen.all {
      expect tab.attribute(css("{side} .pen-{pen.name}"), "d") == drawn.path(pen)
    }
  }
}

// How many references the pages in a part of the screen have, and how many links.
fn references_and_links(tab: BrowserTab, part: Str) -> (Int, Int) {
  (tab.count(css("{part} .text-reference")), tab.count(css("{part} .sheet a")))
}

test "references are links in the open book, but not among all the pages or in the designer" {
  tab = open_tab("/")
  expect references_and_links(tab, ".opening") == (8, 8)
  expect tab.count(css(".opening a .text-reference")) == 8
  tab.click("All pages")
  expect references_and_links(tab, ".miniature[aria-current=true]") == (8, 0)
  expect references_and_links(tab, ".gallery").1 == 0
  tab.click("Layouts")
  expect references_and_links(tab, ".design") == (2, 0)
}

test "an entry of wide letters ends inside its day" {
  (number, letter) = each((17, "W"), (18, "Ж"), (23, "@"))
  tab = open_tab("/")
  save_in_another_tab(tab, compact_november([(number, letter.repeat(16))]))
  tab.click("November 2027")

  // The month starts on a Monday, whose column is 20 millimeters from the edge and 16.5 wide.
  left = 20.0 + 16.5 * F64((number - 1) % 7)
  for line in areas_on(tab, ".left", ".text-entry") {
    expect left < line.x and line.right() < left + 16.5
  }
}

test "a long title shows whole, on the cover's panel and clear of its dots and dates" {
  set_time_limit(2m)
  tab = open_tab("/")
  tab.type("Lettering", each("Classic", "Modern"))
  titles: List<Text> = [
    "山".repeat(80),
    "W".repeat(80),
    "สมุดวางแผนการเรียนประจำปีการศึกษาของฉัน",
    List.filled(8, "Schuljahr").join("-"),
  ]

  for title in titles {
    tab.type("Cover title", "")
    tab.paste("Cover title", title)
    for paper in Paper.all {
      tab.type("Page size", paper.title)
      expect tab.texts(css(".text-title")).join("").replace("W-", "W") == title
      panel = tab.bounding_box(css(".paint-wash"))
      others = tab.bounding_boxes(css(".text-subtitle, .paint-solid"))
      for line in tab.bounding_boxes(css(".text-title")) {
        expect panel.x < line.x and line.x + line.width < panel.x + panel.width
        expect others.all(it => not it.overlaps(line))
      }
    }
  }
}
