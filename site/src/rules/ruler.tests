import ./samples { day, once, planner_with }
import ./times { Times }

const usual_hours = Hours { from: 7, to: 21 }

// A day's entries, each named by its times.
fn day_with(times: [Str]) -> List<Entry> {
  planner_with(times.map(it => once(it, "2027-09-08", at: it))).entries_on(day("2027-09-08"))
}

// The hour of the row that has an entry, or "list".
fn place_of(time: Str, most_rows: Size) -> Text {
  (ruler, entries) = (Ruler.of(usual_hours, most_rows), day_with([time]))
  var places = left_in_list(entries, [usual_hours]).map(_ => Text("list"))
  for row in 0..ruler.row_count() {
    places += ruler.entries_in(row, entries).map(_ => ruler.hour_of(row).zero_pad(2))
  }

  places.join(" and ")
}

test place_of {
  "06:59", 14 => "list"
  "07:00", 14 => "07"
  "20:59", 14 => "20"
  "21:00", 14 => "list"
  "08:59", 7  => "07"
  "09:00", 7  => "09"
  "20:59", 5  => "19"
  "21:00", 5  => "list"
  "20:59", 0  => "07"
}

fn shades_of(times: [Str]) -> Text {
  shades = Ruler.of(usual_hours, 14).shades(day_with(times))
  shades.map(it => Times { start: it.start, end: it.end }.text()).join(" ")
}

test "shades merge where they overlap or meet" {
  expect shades_of(["10:30-12:00", "09:00-11:00", "09:15-09:30"]) == "09:00–12:00"
  expect shades_of(["09:00-10:00", "10:00-11:00", "11:01-12:00"]) == "09:00–11:00 11:01–12:00"
}

test "an entry with no end has no shade, and nor has one that stays in the list" {
  expect shades_of(["09:00", "06:00-08:00", "21:00-22:00"]) == ""
}

test "a last row with fewer hours keeps the scale of the others" {
  // The rows are 07, 10, 13, 16 and 19, so the foot is at 22:00.
  ruler = Ruler.of(usual_hours, 5)
  expect [7, 10, 19, 22, 23].map(hour => ruler.depth_of(60 * hour)) == [0.0, 0.2, 0.8, 1.0, 1.0]
}
