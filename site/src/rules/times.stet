// When an entry starts and ends, within its day.

// A count of minutes from midnight.
pub type Minute = Int where 0 <= it < 24 * 60

pub data Times { start: Minute, end: Minute? = none }
  where if end is some(finish) { start < finish }

pub fn clock_text(minute: Minute) -> Text {
  "{(minute / 60).zero_pad(2)}:{(minute % 60).zero_pad(2)}"
}

// Such as "16:30–17:15", or "16:30" with no end.
pub fn Times.text(self) -> Text {
  if @end is some(end) { "{clock_text(@start)}–{clock_text(end)}" } else { clock_text(@start) }
}

expect Times { start: 0, end: 1439 }.text() == "00:00–23:59"
expect Times { start: 545 }.text() == "09:05"
