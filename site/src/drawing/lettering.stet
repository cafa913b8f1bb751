// Fits text into a width. Nothing is measured in the browser, so the screen and the paper break
// their lines alike. The widths are roughly those of Helvetica and Arial. Most are rounded up, but
// a few wide letters, such as O, @ and Ж, take more room than they're given.

// In hundredths of the font's size.
table advance(letter: Char) -> Int {
  'i' or 'j' or 'l' or 'f' or 't' or 'I' or ' ' or '.' or ',' or ':' or '\'' or '·' => 28
  'r' or '-' or '(' or ')' => 34
  'm' or 'M' or 'W' or '%' => 92
  'w' or '&' or 'A'..='Z'  => 74
  '!'..='~'                => 56
  '¡'..='ӿ'                => 74
  else                     => 120
}

pub fn width_of(text: Str, size: F64) -> F64 {
  var total = 0
  for letter in text.chars { total += advance(letter) }
  F64(total) * size / 100.0
}

// Cuts text that's too wide, and ends it with an ellipsis.
pub fn shortened(text: Str, size: F64, width: F64) -> Text {
  if width_of(text, size) <= width { return text }
  var kept = ""
  for letter in text.chars {
    if width_of("{kept}{letter}…", size) > width { break }
    kept.push_char(letter)
  }

  "{kept.trim()}…"
}

pub fn wrapped(text: Str, size: F64, width: F64) -> List<Text> {
  var lines = List<Text>(), line = ""
  for word in text.words() {
    if line.is_empty() {
      line = word
    } else if width_of("{line} {word}", size) <= width {
      line.add(" {word}")
    } else {
      lines.push(replace(edit line, word))
    }
  }

  if not line.is_empty() { lines.push(line) }
  lines.map(it => shortened(it, size, width))
}

// Sets a list in `room` lines. Items wrap if they all can, and otherwise get a line each. If even
// that's too many, the last line says how many were left out.
pub fn fitted(items: [Text], size: F64, width: F64, room: Size) -> List<Text> {
  claim result.size <= room

  lines = items.flat_map(item => wrapped(item, size, width))
  if lines.size <= room { return lines }
  at_most(items.map(item => shortened(item, size, width)), size, width, room)
}

// A narrow column gets a bare count, since the word wouldn't fit at a size that can be read.
pub fn at_most(items: [Text], size: F64, width: F64, room: Size) -> List<Text> {
  require room > 0

  // No item goes missing without being counted.
  claim if items.size <= room {
    result == items
  } else {
    result.size == room
      and result[..room - 1] == items[..room - 1]
      and (result[room - 1] == "+{items[room - 1..].size} more"
        or result[room - 1] == "+{items[room - 1..].size}")
  }

  if items.size <= room { return items }
  left_out = items.size - room + 1
  more = "+{left_out} more"
  items[..room - 1] + [if width_of(more, size) <= width { more } else { "+{left_out}" }]
}
