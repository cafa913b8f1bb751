// Shares out a day's entries between the rows of an hour ruler and the day's list.
import ./block { Hours }
import ./entry { Entry }
import ./times { Minute }

type Step = Int where 1 <= it <= 24

// Each row has `step` hours. If those don't go evenly, the last row runs on past the ruler's hours.
pub data Ruler { hours: Hours, step: Step }

// A short ruler has two hours or more to a row.
pub fn Ruler.of(hours: Hours, most_rows: Size) -> Ruler {
  Ruler { hours, step: (hours.to - hours.from).ceil_div(max(1, most_rows)) }
}

pub fn Ruler.row_count(self) -> Int { (@hours.to - @hours.from).ceil_div(@step) }

// The hour that a row is marked with.
pub fn Ruler.hour_of(self, row: Int) -> Int { @hours.from + row * @step }

// How far down the ruler a time is, from 0 at its head to 1 at its foot, where later times stop.
pub fn Ruler.depth_of(self, minute: Minute) -> F64 {
  min(F64(minute - 60 * @hours.from) / F64(60 * @step * @row_count()), 1.0)
}

fn starts_within(entry: Entry, hours: Hours) -> Bool {
  entry.times is some(times) and 60 * hours.from <= times.start < 60 * hours.to
}

fn Ruler.row_of(self, entry: Entry) -> Int? {
  times = try entry.times
  if starts_within(entry, @hours) { (times.start / 60 - @hours.from) / @step } else { none }
}

pub fn Ruler.entries_in(self, row: Int, entries: [Entry]) -> List<Entry> {
  entries.filter(it => @row_of(it) == row)
}

// The entries that stay in the list of a day which has these rulers.
pub fn left_in_list(entries: [Entry], rulers: [Hours]) -> List<Entry> {
  entries.filter(it => not rulers.any(hours => starts_within(it, hours)))
}

pub data Shade { start: Minute, end: Minute }

// The stretches that the ruler's own entries take, merged where they meet. The entries come in
// order of time, as a day has them.
pub fn Ruler.shades(self, entries: [Entry]) -> List<Shade> {
  var shades = List<Shade>()
  for entry in entries {
    if not starts_within(entry, @hours) { continue }
    times = entry.times else continue
    end = times.end else continue
    if shades.last() is some(last) and times.start <= last.end {
      shades[shades.size - 1].end = max(last.end, end)
    } else {
      shades.push(Shade { start: times.start, end })
    }
  }

  shades
}
