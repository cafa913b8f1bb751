// Fits text into a width. Nothing is measured in the browser, so the screen and the paper break
// their lines alike.
import unicode

// The room that letters take in Helvetica and Arial, upright or italic, in hundredths of the font's
// size. Each is rounded up, far enough that a style's `spread` covers its bold and serif forms.
// test/letter_widths.mjs checks all that `advance` gives against the browser.
const letters_by_width: List<(Int, Text)> = [
  (26, "ijlįĵĺļłſΐίιϊіј"),
  (29, "'ìíîïĩīĭıїỉị"),
  (32, " ,./I\\ft|¦·ÌÍÎÏĨĪĬĮİţŧțΙΪІЇ‘’‚\u{a0}"),
  (37, "!()-:;[]`r¡¨²³´¸¹ľŕŗřỈỊ‐‑‹›"),
  (44, "\{}ª°ºŀťτѓґ•"),
  (48, "\"*Ίέεζξзкќ"),
  (51, "cksvxyzçýÿćĉċčĳķśŝşšŷźżžșγκλνςгсухѕўҐỳ“”„"),
  (56, "#$0123456789J_abdeghnopqu¢£¤¥§«¯±¶»àáâãäåèéêëðñòóôõö÷ùúûüþāăąđēĕėęěĝğġģĥ"),
  (56, "ħĴĸńņňŋōŏőũūŭůűųήΰδηθουχϋόύЃЈГавеийнопрчьэяѐёђєћџ–€"),
  (59, "+<=>^~¬µ×Γάαβμρбдлцѝ−"),
  (62, "?FLTZ¿ßøĹĻĽĿŁŢŤŦŹŻŽơȚΖΣΤЌЗКТғқҮүҰұәө"),
  (62, "ạảấầẩẫậắằẳẵặẹẻẽếềểễệọỏốồổỗộớờởỡợỴỵỶỷỸỹ"),
  (67, "EPSVXYÈÉÊËÝÞďĒĔĖĘĚŉŚŜŞŠŶŸưȘΕΛΞΡΥΧΫσφЀЁЅЎЕРУХъңһẸẺẼẾỀỂỄỆụủứừửữựỲ"),
  (69, "ABKÀÁÂÃÄÅĀĂĄĶΆΑΒΔΚАБВЛЧЬжмҒҺẠẢẤẦẨẪẬẮẰẲẴẶ"),
  (73, "&CDHNRUwÇÐÑÙÚÛÜĆĈĊČĎĐĤĦŃŅŇŊŔŖŘŨŪŬŮŰŲŵΗΝΠπψЄЍЏДИЙНПСЭЯҚ"),
  (78, "GOQ©®ÒÓÔÕÖØĜĞĠĢĲŌŎŐΘΟΩОЦыюҢỤỦ"),
  (84, "Mm¼½¾ΈΌΏΜΦΨωώМФЪтфшњӘӨỌỎỐỒỔỖỘ"),
  (89, "%æƯΉΎЂЋщỨỪỬỮỰ"),
  (95, "WœŴƠЖШЩЫљỚỜỞỠỢ"),
  (102, "@ÆŒЊ—…™"),
  (109, "ЉЮ№"),
  (145, "ǄǅǱǲꙬꚘꜲꜴꝎ"),
]

const widths = Map.of(
  letters_by_width.flat_map(((width, letters)) => letters.chars.list().map(it => (it, width))),
  pair => pair,
)

fn advance(letter: Char) -> Int {
  widths.get(letter) else match letter {
    '\u{300}'..='\u{36f}' => 37  // An accent can widen the letter that it's on.
    '\u{2190}'..='\u{2bff}' | '\u{1f000}'..='\u{1faff}' => 125  // These are symbols and emoji.
    '\u{200d}' => 0  // This joins emoji, each of which keeps its room, in case a font can't.
    else => 120
  }
}

pub fn width_of(text: Str, size: F64) -> F64 {
  var total = 0
  for letter in text.chars { total += advance(letter) }
  F64(total) * size / 100.0
}

// Cuts text that's too wide, and ends it with an ellipsis.
pub fn shortened(text: Str, size: F64, width: F64) -> Text {
  if width_of(text, size) <= width { return text }
  var kept = ""
  for character in unicode.graphemes(text) {
    if width_of("{kept}{character}…", size) > width { break }
    kept.add(character)
  }

  "{kept.trim()}…"
}

// `start` is how many bytes of its text come before it, once that's single-spaced.
pub data Line { text: Text, start: Size = 0 }

pub spec fn are_one_text(lines: [Line]) -> Bool {
  lines.size > 0 and every index, line in lines { (line.start == 0) == (index == 0) }
}

// A text's lines, of which all but the first are narrower by `indent`. A blank text has one, which
// is empty. A text can be any length, so given a `room`, this stops once it has more lines than
// that.
pub fn wrapped(
  text: Str,
  size: F64,
  width: F64,
  indent: F64 = 0.0,
  room: Size? = none,
) -> List<Line> {
  claim are_one_text(result)

  spaced = single_spaced(text)
  var lines = List<Line>(), start: Size = 0
  loop {
    rest = spaced[start..]
    end = line_end(rest, size, if start == 0 { width } else { width - indent })
    lines.push(Line { text: ended_at(rest, end), start })
    if end == rest.size or (room is some(most) and lines.size > most) { return lines }
    start += end
  }
}

pub fn single_spaced(text: Str) -> Text { text.words().list().join(" ") }

// Where a text's first line ends. That's after its last whole word, or else after the first word's
// last hyphen that fits, or else between two characters. A line takes one character at least.
fn line_end(text: Str, size: F64, width: F64) -> Size {
  claim result > 0 or text.is_empty()

  var after_word: Size? = none, after_hyphen: Size? = none, inside_word: Size = 0
  var at: Size = 0
  for character in unicode.graphemes(text) {
    end = at + character.size
    if at > 0 {
      if character == " " { after_word = end }
      if inside_word == 0 or width_of(ended_at(text, at), size) <= width { inside_word = at }
      if width_of(text[..end], size) > width {
        return after_word else after_hyphen else inside_word
      }

      if character is "-" | "\u{2010}" { after_hyphen = end }
    }

    at = end
  }

  text.size
}

// The start of a text as a line, with a hyphen if the break comes between two letters.
fn ended_at(text: Str, end: Size) -> Text {
  is_in_word = 0 < end < text.size
    and takes_hyphen(text[unicode.grapheme_start(text, end - 1)..])
    and takes_hyphen(text[end..])
  if is_in_word { "{text[..end]}-" } else { text[..end].trim() }
}

// Whether a text starts with a Latin, Greek or Cyrillic letter.
fn takes_hyphen(text: Str) -> Bool {
  for first in text.chars {
    return unicode.is_letter(first) and unicode.script(first) is :latin | :greek | :cyrillic
  }

  false
}

// A narrow column gets a bare count, since the word wouldn't fit at a size that can be read.
pub fn at_most(items: [Text], size: F64, width: F64, room: Size) -> List<Text> {
  require room > 0

  // No item goes missing without being counted.
  claim if items.size <= room {
    result == items
  } else {
    result.size == room
      and result[..room - 1] == items[..room - 1]
      and (result[room - 1] == "+{items[room - 1..].size} more"
        or result[room - 1] == "+{items[room - 1..].size}")
  }

  if items.size <= room { return items }
  left_out = items.size - room + 1
  more = "+{left_out} more"
  items[..room - 1] + [if width_of(more, size) <= width { more } else { "+{left_out}" }]
}
