// Fits text into a width. Nothing is measured in the browser, so the screen and the paper break
// their lines alike.
import unicode

// The room that letters take in Helvetica and Arial, upright or italic, in hundredths of the font's
// size. Each is rounded up, far enough that a style's `spread` covers its bold and serif forms.
// test/letter_widths.mjs checks all that `advance` gives against the browser.
const letters_by_width: List<(Int, Text)> = [
  (26, "ijlįĵĺļłſΐίιϊіј"),
  (29, "'ìíîïĩīĭıїỉị"),
  (32, " ,./I\\ft|¦·ÌÍÎÏĨĪĬĮİţŧțΙΪІЇ‘’‚\u{a0}"),
  (37, "!()-:;[]`r¡¨²³´¸¹ľŕŗřỈỊ‐‑‹›"),
  (44, "\{}ª°ºŀťτѓґ•"),
  (48, "\"*Ίέεζξзкќ"),
  (51, "cksvxyzçýÿćĉċčĳķśŝşšŷźżžșγκλνςгсухѕўҐỳ“”„"),
  (56, "#$0123456789J_abdeghnopqu¢£¤¥§«¯±¶»àáâãäåèéêëðñòóôõö÷ùúûüþāăąđēĕėęěĝğġģĥ"),
  (56, "ħĴĸńņňŋōŏőũūŭůűųήΰδηθουχϋόύЃЈГавеийнопрчьэяѐёђєћџ–€"),
  (59, "+<=>^~¬µ×Γάαβμρбдлцѝ−"),
  (62, "?FLTZ¿ßøĹĻĽĿŁŢŤŦŹŻŽơȚΖΣΤЌЗКТғқҮүҰұәө"),
  (62, "ạảấầẩẫậắằẳẵặẹẻẽếềểễệọỏốồổỗộớờởỡợỴỵỶỷỸỹ"),
  (67, "EPSVXYÈÉÊËÝÞďĒĔĖĘĚŉŚŜŞŠŶŸưȘΕΛΞΡΥΧΫσφЀЁЅЎЕРУХъңһẸẺẼẾỀỂỄỆụủứừửữựỲ"),
  (69, "ABKÀÁÂÃÄÅĀĂĄĶΆΑΒΔΚАБВЛЧЬжмҒҺẠẢẤẦẨẪẬẮẰẲẴẶ"),
  (73, "&CDHNRUwÇÐÑÙÚÛÜĆĈĊČĎĐĤĦŃŅŇŊŔŖŘŨŪŬŮŰŲŵΗΝΠπψЄЍЏДИЙНПСЭЯҚ"),
  (78, "GOQ©®ÒÓÔÕÖØĜĞĠĢĲŌŎŐΘΟΩОЦыюҢỤỦ"),
  (84, "Mm¼½¾ΈΌΏΜΦΨωώМФЪтфшњӘӨỌỎỐỒỔỖỘ"),
  (89, "%æƯΉΎЂЋщỨỪỬỮỰ"),
  (95, "WœŴƠЖШЩЫљỚỜỞỠỢ"),
  (102, "@ÆŒЊ—…™"),
  (109, "ЉЮ№"),
  (145, "ǄǅǱǲꙬꚘꜲꜴꝎ"),
]

const widths = Map.of(
  letters_by_width.flat_map(((width, letters)) => letters.chars.list().map(it => (it, width))),
  pair => pair,
)

fn advance(letter: Char) -> Int {
  widths.get(letter) else match letter {
    '\u{300}'..='\u{36f}' => 37  // An accent can widen the letter that it's on.
    '\u{2190}'..='\u{2bff}' | '\u{1f000}'..='\u{1faff}' => 125  // These are symbols and emoji.
    '\u{200d}' => 0  // This joins emoji, each of which keeps its room, in case a font can't.
    else => 120
  }
}

pub fn width_of(text: Str, size: F64) -> F64 {
  var total = 0
  for letter in text.chars { total += advance(letter) }
  F64(total) * size / 100.0
}

// Cuts text that's too wide, and ends it with an ellipsis.
pub fn shortened(text: Str, size: F64, width: F64) -> Text {
  if width_of(text, size) <= width { return text }
  var kept = ""
  for character in unicode.graphemes(text) {
    if width_of("{kept}{character}…", size) > width { break }
    kept.add(character)
  }

  "{kept.trim()}…"
}

// Breaks only at spaces, as the cover's title does.
pub fn wrapped(text: Str, size: F64, width: F64) -> List<Text> {
  var lines = List<Text>(), line = ""
  for word in text.words() {
    if line.is_empty() {
      line = word
    } else if width_of("{line} {word}", size) <= width {
      line.add(" {word}")
    } else {
      lines.push(replace(edit line, word))
    }
  }

  if not line.is_empty() { lines.push(line) }
  lines.map(it => shortened(it, size, width))
}

// A narrow column gets a bare count, since the word wouldn't fit at a size that can be read.
pub fn at_most(items: [Text], size: F64, width: F64, room: Size) -> List<Text> {
  require room > 0

  // No item goes missing without being counted.
  claim if items.size <= room {
    result == items
  } else {
    result.size == room
      and result[..room - 1] == items[..room - 1]
      and (result[room - 1] == "+{items[room - 1..].size} more"
        or result[room - 1] == "+{items[room - 1..].size}")
  }

  if items.size <= room { return items }
  left_out = items.size - room + 1
  more = "+{left_out} more"
  items[..room - 1] + [if width_of(more, size) <= width { more } else { "+{left_out}" }]
}
