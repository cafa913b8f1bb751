// A rectangle on a page, in millimeters from its top left corner.
pub data Area { x: F64, y: F64, width: F64, height: F64 }

pub fn Area.right(self) -> F64 { @x + @width }
pub fn Area.bottom(self) -> F64 { @y + @height }
pub fn Area.middle_x(self) -> F64 { @x + @width / 2.0 }
pub fn Area.middle_y(self) -> F64 { @y + @height / 2.0 }

pub fn Area.top_strip(self, height: F64) -> Area { Area { ..self, height } }

pub fn Area.bottom_strip(self, height: F64) -> Area {
  Area { ..self, y: @bottom() - height, height }
}

pub fn Area.left_strip(self, width: F64) -> Area { Area { ..self, width } }
pub fn Area.right_strip(self, width: F64) -> Area { Area { ..self, x: @right() - width, width } }

pub fn Area.trim(
  self,
  left: F64 = 0.0,
  top: F64 = 0.0,
  right: F64 = 0.0,
  bottom: F64 = 0.0,
) -> Area {
  Area { x: @x + left, y: @y + top, width: @width - left - right, height: @height - top - bottom }
}

pub fn Area.inset(self, margin: F64) -> Area {
  @trim(left: margin, top: margin, right: margin, bottom: margin)
}

pub fn Area.column(self, index: Int, count: Int) -> Area {
  width = @width / F64(count)
  Area { ..self, x: @x + width * F64(index), width }
}

pub fn Area.row(self, index: Int, count: Int) -> Area { @line(index, @height / F64(count)) }

pub fn Area.line(self, index: Int, height: F64) -> Area {
  Area { ..self, y: @y + height * F64(index), height }
}

pub fn Area.middle_square(self, side: F64) -> Area {
  Area { x: @middle_x() - side / 2.0, y: @middle_y() - side / 2.0, width: side, height: side }
}

// How many whole steps fit in a length. The allowance keeps rounding from losing an exact fit.
pub fn steps_in(length: F64, step: F64) -> Size {
  (length / step + 0.001).floor().to_int_clamped(0, 1000)
}
