// Sets the names of entries in the lines that a day or a list has for them.
import ./lettering { Line, are_one_text, at_most, shortened, single_spaced, wrapped }

// An entry's later lines are indented, so that they aren't taken for other entries.
fn indent_for(size: F64) -> F64 { size / 2.0 }

pub fn indent_at(start: Size, size: F64) -> F64 {
  if start == 0 { 0.0 } else { indent_for(size) }
}

fn name_lines(name: Str, size: F64, width: F64, room: Size) -> List<Line> {
  wrapped(name, size, width, indent: indent_for(size), room: room)
}

// Each entry gets a line, and the spare ones go to those that need them, in order. If there are
// more entries than lines, the last line says how many were left out.
pub fn fitted(names: [Text], size: F64, width: F64, room: Size) -> List<Line> {
  require room > 0
  claim result.size <= room

  // No entry is cut short while the list has an empty line.
  claim result.size == room or result == names.flat_map(name => name_lines(name, size, width, room))

  // Every entry starts a line, unless there are too few for that.
  claim result.count(line => line.start == 0) == min(names.size, room)

  // Then the last line counts all those that have none.
  claim if names.size > room {
    result.size == room
      and (result[room - 1].text == "+{names[room - 1..].size} more"
        or result[room - 1].text == "+{names[room - 1..].size}")
  }

  if names.size > room {
    one_each = names.map(name => shortened(name, size, width))
    return at_most(one_each, size, width, room).map(text => Line { text })
  }

  var lines = List<Line>()
  for index, name in names {
    invariant lines.size + names.size - index <= room
    invariant lines.size + names.size - index == room
      or lines == names[..index].flat_map(it => name_lines(it, size, width, room))

    later = names.size - index - 1
    wanted = name_lines(name, size, width, room)
    lines += cut_to(room - lines.size - later, wanted, name, size, width)
  }

  lines
}

// At most `room` of a name's lines. If it has more, the last gets all that fits, and an ellipsis.
fn cut_to(room: Size, lines: [Line], name: Str, size: F64, width: F64) -> List<Line> {
  require room > 0
  proved require are_one_text(lines)
  claim result.count(line => line.start == 0) == 1

  if lines.size <= room { return lines }
  start = lines[room - 1].start
  text = shortened(single_spaced(name)[start..], size, width - indent_at(start, size))
  lines[..room - 1] + [Line { text, start }]
}
