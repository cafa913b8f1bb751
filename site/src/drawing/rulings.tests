fn hour_marks(height: F64) -> List<Text> {
  var sketch = Sketch {}
  draw_hours(edit sketch, Area { x: 0.0, y: 0.0, width: 40.0, height }, Hours { from: 8, to: 13 })
  sketch.texts(:quiet)
}

expect hour_marks(50.0) == ["08", "09", "10", "11", "12"]
expect hour_marks(12.0) == ["08", "10", "12"]

test "lines fill their area evenly" {
  var sketch = Sketch {}
  draw_ruling(edit sketch, Area { x: 10.0, y: 20.0, width: 30.0, height: 12.0 }, Options {})
  expect sketch.path(:hairline) == "M10.00 26.00L40.00 26.00M10.00 32.00L40.00 32.00"
}

test "squares are five millimeters wide, and only whole ones are drawn" {
  var sketch = Sketch {}
  draw_squares(edit sketch, Area { x: 0.0, y: 0.0, width: 12.0, height: 9.0 })
  expect sketch.strokes.map(it => (it.x, it.y))
    == [(1.0, 4.0), (1.0, 9.0), (1.0, 4.0), (6.0, 4.0), (11.0, 4.0)]
}
