// What's printed on a page, as plain values that a view draws and a test can read.
import ./area { Area }
import ./lettering { width_of }

pub type Pen = hairline | dotted | dots | rule | accent
pub type Paint = tint | shade | wash | solid | ring
pub type Align = start | middle | end

// `spread` is how much wider than plain text the style's weight and spacing make it.
pub table Style | size: F64 | spread: F64 {
  year          | 32.0      | 1.05
  title         | 9.0       | 1.1
  subtitle      | 4.2       | 1.08
  caption       | 2.4       | 1.2
  date          | 3.4       | 1.1
  outside       | 2.6       | 1.0
  entry         | 2.4       | 1.0
  figure        | 2.3       | 1.0
  reversed      | 2.3       | 1.1
  quiet         | 2.2       | 1.0
  reference     | 2.4       | 1.0
  tab           | 2.3       | 1.1
  folio         | 3.0       | 1.1
}

pub data Stroke { pen: Pen, x: F64, y: F64, to_x: F64, to_y: F64 }
pub data Shape { paint: Paint, area: Area, radius: F64 }

// A line of text, halfway down its area. `link` is the page that it refers to.
pub data Label { text: Text, style: Style, area: Area, align: Align, size: F64, link: Int? }

// A sketch is crowded if some entries are only counted on it, as in "+2 more".
pub data Sketch {
  shapes: List<Shape> = [],
  strokes: List<Stroke> = [],
  labels: List<Label> = [],
  is_crowded: Bool = false,
}

pub fn Sketch.fill(edit self, area: Area, paint: Paint, radius: F64 = 0.0) {
  @shapes.push(Shape { paint, area, radius })
}

pub fn Sketch.circle(edit self, around: Area, diameter: F64, paint: Paint) {
  @fill(around.middle_square(diameter), paint, radius: diameter / 2.0)
}

pub fn Sketch.underline(edit self, area: Area, pen: Pen) {
  @strokes.push(Stroke {
    pen,
    x: area.x,
    y: area.bottom(),
    to_x: area.right(),
    to_y: area.bottom(),
  })
}

pub fn Sketch.line_left_of(edit self, area: Area, pen: Pen) {
  @strokes.push(Stroke { pen, x: area.x, y: area.y, to_x: area.x, to_y: area.bottom() })
}

// Text that's too large for its area is set smaller, so a date or a page number is never cut.
pub fn Sketch.write(
  edit self,
  text: Str,
  style: Style,
  area: Area,
  align: Align = :start,
  size: F64? = none,
  link: Int? = none,
) {
  claim @keeps(old self)
  claim if style != :date { @texts(:date) == old @texts(:date) }
  claim if style == :date and not text.is_empty() {
    @texts(:date) == old @texts(:date) + [Text(text)]
  }

  claim if not text.is_empty() {
    any label in @labels {
      label.link == link and label.text == text and label.style == style
    }
  }

  if text.is_empty() { return }
  largest = min(area.width / width_of(text, style.spread), area.height)
  @labels.push(Label { text, style, area, align, size: min(size else style.size, largest), link })
}

pub fn Sketch.texts(self, style: Style) -> List<Text> {
  @labels.filter(label => label.style == style).map(label => label.text)
}

// Whether "p. 12", say, is written somewhere as a link to page 12.
pub spec fn Sketch.points_to(self, page: Int) -> Bool {
  any label in @labels { label.link == page and label.text == "p. {page}" }
}

pub spec fn Sketch.is_numbered(self, page: Int) -> Bool {
  any label in @labels { label.style == :folio and label.text == "{page}" }
}

// Whether all that was written earlier is still there.
pub spec fn Sketch.keeps(self, earlier: Sketch) -> Bool { earlier.labels.is_prefix_of(@labels) }

pub spec fn Sketch.adds_no_date_to(self, earlier: Sketch) -> Bool {
  @keeps(earlier) and @texts(:date) == earlier.texts(:date)
}

// All of one pen's strokes make one SVG path, which keeps a book of hundreds of pages light.
pub fn Sketch.path(self, pen: Pen) -> Text {
  var path = ""
  for it in @strokes {
    if it.pen == pen {
      path.add("M{it.x.to_fixed(2)} {it.y.to_fixed(2)}L{it.to_x.to_fixed(2)} {it.to_y.to_fixed(2)}")
    }
  }

  path
}

pub fn Label.x(self) -> F64 {
  match @align {
    :start => @area.x
    :middle => @area.middle_x()
    :end => @area.right()
  }
}

// Capitals are about 0.7 of the size high, so this centers them.
pub fn Label.baseline(self) -> F64 { @area.middle_y() + 0.35 * @size }
