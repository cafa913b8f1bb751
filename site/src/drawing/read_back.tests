// Reads generated words back from their lines, one character at a time.
import ./lettering { width_of }
import ./sketch { Label }

// What a reader takes for one character. Only the Latin, Greek and Cyrillic letters take a hyphen.
pub table Glyph | text: Str                    | takes_hyphen: Bool {
  wide          | "W"                          | true
  narrow        | "i"                          | true
  accented      | "e\u{301}"                   | true
  greek         | "λ"                          | true
  cyrillic      | "Ж"                          | true
  kana          | "あ"                         | false
  digit         | "7"                          | false
  hyphen        | "-"                          | false
  flag          | "🇳🇴"                         | false
  astronaut     | "\u{1f469}\u{200d}\u{1f680}" | false
  space         | " "                          | false
}

pub fn spelled(glyphs: [Glyph]) -> Text { glyphs.map(it => Text(it.text)).join("") }

pub fn fits(text: Str, line: Label) -> Bool {
  width_of(text, line.size * line.style.spread) <= line.area.width
}

// As it should be read: with one space between its words, and at least one word.
pub fn tidied(typed: [Glyph]) -> List<Glyph> {
  var name = List<Glyph>()
  for glyph in typed {
    if glyph != :space or name.last() is some(last) and last != :space { name.push(glyph) }
  }

  if name.is_empty() or name.last() == :space { name.push(:digit) }
  name
}

// Returns how many of a name's characters start the line, and what follows them there.
fn read_line(line: Label, name: [Glyph]) -> (Size, Text) {
  var count: Size = 0
  while count < name.size and line.text.starts_with(spelled(name[..count + 1])) { count += 1 }
  (count, line.text[spelled(name[..count]).size..])
}

// Checks a line that ends inside a word, after `count` of the characters that were left.
fn check_break(line: Label, left: [Glyph], count: Size, added: Str) {
  word = left[..left.find(:space) else left.size]
  expect 0 < count < word.size and not fits(spelled(word), line)
  expect added == if word[count - 1].takes_hyphen and word[count].takes_hyphen { "-" } else { "" }

  // A hyphen that starts a word is no place to break it.
  for end in 2..word.size {
    if word[end - 1] == :hyphen and fits(spelled(word[..end]), line) {
      expect word[count - 1] == :hyphen and count >= end
    }
  }
}

// Checks that the lines spell a name, or else its start and "…". Returns whether it's whole.
pub fn is_whole(lines: [Label], name: [Glyph]) -> Bool {
  var left = name
  for i, line in lines {
    (count, added) = read_line(line, left)
    if i == lines.size - 1 {
      expect added == if count == left.size { "" } else { "…" }
      expect count == left.size or not fits(spelled(left), line)
      return count == left.size
    }

    if left[count] == :space {
      expect added == ""
      left = left[count + 1..]
    } else {
      check_break(line, left, count, added)
      left = left[count..]
    }
  }

  panic("an entry has no line")
}
