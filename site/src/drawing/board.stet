// A layout's one or two pages side by side, as the designer shows them. This converts between the
// layout's grid and millimeters, stepping over the margins at the fold.
import ../rules/frame { Frame, page_columns, page_rows }
import ./area { Area }
import ./scene { Scene }

pub type Board { pub width: F64, pub height: F64, first: Area, second: Area }

// `scene` is the layout's first page.
pub fn Board.new(scene: Scene) -> Board {
  (sheet, first) = (scene.sheet(), scene.grid())
  pages = if scene.page().part == :whole { 1.0 } else { 2.0 }
  second = Area { ..first, x: 2.0 * sheet.width - first.right() }
  Board { width: pages * sheet.width, height: sheet.height, first, second }
}

fn Board.cell(self, column: Int, row: Int) -> Area {
  grid = if column < page_columns { @first } else { @second }
  grid.column(column % page_columns, page_columns).row(row, page_rows)
}

// Where a frame is, in percent of the board's width and height.
pub fn Board.place_of(self, frame: Frame) -> Area {
  (from, to) = (@cell(frame.left, frame.top), @cell(frame.right - 1, frame.bottom - 1))
  Area {
    x: 100.0 * from.x / @width,
    y: 100.0 * from.y / @height,
    width: 100.0 * (to.right() - from.x) / @width,
    height: 100.0 * (to.bottom() - from.y) / @height,
  }
}

// The column and row, with their fractions, at a share of the board's width and height.
pub fn Board.grid_point(self, across: F64, down: F64) -> (F64, F64) {
  x = across * @width
  pages = (min(x, @first.right()) - @first.x + max(x - @second.x, 0.0)) / @first.width
  (pages * F64(page_columns), (down * @height - @first.y) / @first.height * F64(page_rows))
}
