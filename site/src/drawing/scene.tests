import ../rules/samples { date }
import ./board { Board }

fn edges(area: Area) -> Text {
  [area.x, area.y, area.right(), area.bottom()].map(it => it.to_fixed(1)).join(" ")
}

// On A5, the grid is 127 by 189 millimeters, and starts 8 from the top.
test "a frame has its share of the page, less the padding" {
  plan = Plan.starter(date("2027-01-01"))
  book = plan.book()
  (left, right) = (Scene { plan, book, number: 4 }, Scene { plan, book, number: 5 })
  expect edges(left.area_of(Frame(0, 0, 12, 18))) == "11.5 9.5 135.5 195.5"
  expect edges(left.area_of(Frame(6, 12, 12, 2))) == "75.0 135.5 135.5 153.5"
  expect edges(right.area_of(Frame(6, 12, 12, 2))) == "12.5 135.5 73.0 153.5"
}

test "the designer's handles and its pointer keep to the same grid" {
  plan = Plan.starter(date("2027-01-01"))
  book = plan.book()
  surface = Board(Scene { plan, book, number: 4 })

  // That's from 73.5 to 222.5 of 296 millimeters across, and from 134 to 155 of 210 down.
  expect edges(surface.place_of(Frame(6, 12, 12, 2))) == "24.8 63.8 75.2 73.8"
  (column, row) = surface.grid_point(222.5 / 296.0, 155.0 / 210.0)
  expect column.to_fixed(2) == "18.00" and row.to_fixed(2) == "14.00"
}
