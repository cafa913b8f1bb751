// Rectangles on the grid that layouts are designed on. A two-page layout has one grid, twice as
// wide as a page's, with the fold down its middle.
pub const page_columns = 12
pub const page_rows = 18

pub type Column = Int where 0 <= it <= 2 * page_columns
pub type Row = Int where 0 <= it <= page_rows

pub data Frame { left: Column, top: Row, right: Column, bottom: Row }
  where left < right and top < bottom

// Returns none for a rectangle that's empty or off the grid.
pub fn Frame.of(left: Int, top: Int, right: Int, bottom: Int) -> Frame? {
  if left >= right or top >= bottom { return none }
  Frame {
    left: try Column.of(left),
    top: try Row.of(top),
    right: try Column.of(right),
    bottom: try Row.of(bottom),
  }
}

pub fn Frame.new(left: Int, top: Int, width: Int, height: Int) -> Frame {
  Frame.of(left, top, left + width, top + height) else panic("the frame is off the grid")
}

pub fn Frame.width(self) -> Int { @right - @left }
pub fn Frame.height(self) -> Int { @bottom - @top }
pub fn Frame.area(self) -> Int { @width() * @height() }
pub fn Frame.crosses_fold(self) -> Bool { @left < page_columns < @right }

pub fn Frame.overlaps(self, other: Frame) -> Bool {
  claim result
    == (max(@left, other.left) < min(@right, other.right)
      and max(@top, other.top) < min(@bottom, other.bottom))

  @left < other.right and other.left < @right and @top < other.bottom and other.top < @bottom
}

pub fn Frame.area_shared_with(self, other: Frame) -> Int {
  width = min(@right, other.right) - max(@left, other.left)
  height = min(@bottom, other.bottom) - max(@top, other.top)
  max(width, 0) * max(height, 0)
}
