// Sets the names of entries in the lines that a day or a list has for them.
import ./lettering { at_most, ended_at, line_end, shortened, single_spaced }

// `start` is how many bytes of its entry's name come before it.
pub data Line { text: Text, start: Size = 0 }

// An entry's later lines are indented, so that they aren't taken for other entries.
pub fn indent_at(start: Size, size: F64) -> F64 {
  if start == 0 { 0.0 } else { size / 2.0 }
}

// Each entry gets a line, and the spare ones go to those that need them, in order. If there are
// more entries than lines, the last line says how many were left out.
pub fn fitted(names: [Text], size: F64, width: F64, room: Size) -> List<Line> {
  require room > 0
  claim result.size <= room

  // No entry is cut short while the list has an empty line.
  claim result.size == room or result == names.flat_map(name => broken(name, size, width, room))

  // Every entry starts a line, unless there are too few for that.
  claim result.count(line => line.start == 0) == min(names.size, room)

  // Then the last line counts all those that have none.
  claim if names.size > room {
    result.size == room
      and (result[room - 1].text == "+{names[room - 1..].size} more"
        or result[room - 1].text == "+{names[room - 1..].size}")
  }

  if names.size > room {
    one_each = names.map(name => shortened(name, size, width))
    return at_most(one_each, size, width, room).map(text => Line { text })
  }

  var lines = List<Line>()
  for index, name in names {
    invariant lines.size + names.size - index <= room
    invariant lines.size + names.size - index == room
      or lines == names[..index].flat_map(it => broken(it, size, width, room))

    later = names.size - index - 1
    wanted = broken(name, size, width, room)
    lines += cut_to(room - lines.size - later, wanted, name, size, width)
  }

  lines
}

// At most `room` of a name's lines. If it has more, the last gets all that fits, and an ellipsis.
fn cut_to(room: Size, lines: [Line], name: Str, size: F64, width: F64) -> List<Line> {
  require room > 0
  proved require are_one_entry(lines)
  claim result.count(line => line.start == 0) == 1

  if lines.size <= room { return lines }
  start = lines[room - 1].start
  text = shortened(single_spaced(name)[start..], size, width - indent_at(start, size))
  lines[..room - 1] + [Line { text, start }]
}

spec fn are_one_entry(lines: [Line]) -> Bool {
  lines.size > 0 and every index, line in lines { (line.start == 0) == (index == 0) }
}

// All of a name's lines. A name can be any length, so this stops once it has more than `room`.
fn broken(name: Str, size: F64, width: F64, room: Size) -> List<Line> {
  claim are_one_entry(result)

  text = single_spaced(name)
  var lines = List<Line>(), start: Size = 0
  loop {
    rest = text[start..]
    end = line_end(rest, size, width - indent_at(start, size))
    lines.push(Line { text: ended_at(rest, end), start })
    if end == rest.size or lines.size > room { return lines }
    start += end
  }
}
