// Reads generated lists of entries back from their lines.
import ./area { Area }
import ./lettering { width_of }
import ./read_back { Glyph, fits, is_whole, spelled, tidied }
import ./rulings { draw_entries }
import ./sketch { Label, Sketch, Style }

type Room = Int where 1 <= it <= 9
type Width = Int where 11 <= it <= 30

test "a list has every entry, whole while there's room, or else counts it" (
  typed: List<List<Glyph>>,
  room: Room,
  width: Width,
) {
  names = typed.map(it => tidied(it))
  area = Area { x: 10.0, y: 0.0, width: F64(width), height: 3.0 * F64(room) }
  var sketch = Sketch {}
  draw_entries(edit sketch, area, names.map(it => spelled(it)), 3.0)

  // An entry starts at each line that isn't indented.
  var entries = List<List<Label>>()
  for i, line in sketch.labels {
    expect line.size == Style.entry.size and line.area.y == 3.0 * F64(i) and i < room
    expect area.x <= line.x() < area.x + 2.0 and line.area.right() < area.right() + 0.001
    if line.x() == area.x { entries.push([line]) } else { entries[entries.size - 1].push(line) }
  }

  expect entries.size == min(names.size, room)
  if names.size > room {
    last = entries.remove(room - 1)[0]
    count = "+{names.size - room + 1}"
    expect last.text == if fits("{count} more", last) { "{count} more" } else { count }
  }

  for i, lines in entries {
    if is_whole(lines, names[i]) { continue }
    expect sketch.labels.size == room and entries[i + 1..].all(later => later.size == 1)
  }
}

fn lines_of(names: [Text], width: F64, room: Size) -> List<Text> {
  fitted(names, 2.0, width, room).map(line => line.text)
}

test "a crowded list gives up wrapping before it gives up items" {
  items: List<Text> = ["Water the plants", "Gym", "Rent"]
  expect lines_of(items, 10.0, 4) == ["Water the", "plants", "Gym", "Rent"]
  expect lines_of(items, 10.0, 3) == ["Water th…", "Gym", "Rent"]
  expect lines_of(items, 10.0, 2) == ["Water th…", "+2 more"]
  expect lines_of(items, 5.0, 1) == ["+3"]
}

test "any list keeps to its room" (items: List<Text>, extra_lines: u8) {
  lines = fitted(items, 2.0, 20.0, Int(extra_lines) + 1)
  expect lines.size <= Int(extra_lines) + 1
  expect lines.all(line => indent_at(line.start, 2.0) + width_of(line.text, 2.0) <= 20.0)
}

// The first entry is served first, even if the second needs fewer lines.
expect lines_of(["one two three", "four five"], 6.0, 4) == ["one", "two", "three", "four…"]

// Spare spaces take no room, and a character that's wider than a line still gets one.
expect lines_of(["  Water   the  plants "], 10.0, 2) == ["Water the", "plants"]
expect lines_of(["WW @"], 1.0, 5) == ["W-", "W", "@"]
expect lines_of(["", "Gym"], 10.0, 5) == ["", "Gym"]
