// One page of a book, with all that's needed to draw it, and where things go on it.
import ../rules/book { Book, Page, Subject, is_left_page }
import ../rules/calendar { Month, month_of }
import ../rules/frame { Frame, page_columns, page_rows }
import ../rules/plan { Paper, Plan }
import ./area { Area }

// Margins are in millimeters. The inner one leaves room for a binding, and the outer for tabs.
const inner_margin = 11.0
const outer_margin = 10.0
const top_margin = 8.0
const bottom_margin = 13.0
pub const block_padding = 1.5

pub data Scene { plan: read Plan, book: read Book, number: Int }

pub fn Scene.page(self) -> Page { @book.pages[@number - 1] }
pub fn Scene.subject(self) -> Subject { @page().subject }

pub fn Scene.is_left(self) -> Bool {
  claim result == (@number % 2 == 0)

  is_left_page(@number)
}

pub fn Scene.sheet(self) -> Area {
  Area { x: 0.0, y: 0.0, width: @plan.paper.width, height: @plan.paper.height }
}

// The part of the page that the layout's grid covers.
pub fn Scene.grid(self) -> Area {
  (left, right) = if @is_left() {
    (outer_margin, inner_margin)
  } else {
    (inner_margin, outer_margin)
  }

  @sheet().trim(left: left, top: top_margin, right: right, bottom: bottom_margin)
}

pub fn Scene.body(self) -> Area { @grid().inset(block_padding) }

// Where this page has a frame, or its share of one that crosses the fold.
pub fn Scene.area_of(self, frame: Frame) -> Area {
  first_column = if @page().part == :second_half { page_columns } else { 0 }
  left = max(frame.left - first_column, 0)
  right = min(frame.right - first_column, page_columns)
  cell = @grid().column(left, page_columns).row(frame.top, page_rows)
  Area {
    ..cell,
    width: cell.width * F64(right - left),
    height: cell.height * F64(frame.height()),
  }.inset(block_padding)
}

// Whether a frame's left edge is on this page, and not on the one that faces it.
pub spec fn Scene.has_start_of(self, frame: Frame) -> Bool {
  (frame.left >= page_columns) == (@page().part == :second_half)
}

// The days that the page is about, whether or not they're in the range.
pub fn Scene.days(self) -> List<Int> {
  match @subject() {
    :month(month) => List.filled_by(month.length(), offset => month.first_day() + offset)
    :week(week) => List.filled_by(7, offset => week + offset)
    :day(day) => [day]
    :cover | :overview(_) | :notes => []
  }
}

// The book's months that the page belongs to. A straddling week has two.
pub fn Scene.months(self) -> List<Month> {
  claim if @subject() is :month(own) {
    every month in result { month == own }
  }

  var months = List<Month>()
  for day in @days() {
    if @plan.range.has(day) and not months.has(month_of(day)) { months.push(month_of(day)) }
  }

  months
}
