import json

// test/letter_widths.mjs calls this with texts, as code points, and the widths that the browser
// gave them at a size of 100. The browser's figures are only good to a twentieth.
fn too_wide(style: Style, measured: Str) -> List<Text> {
  var found = List<Text>()
  for (codes, drawn) in json.decode<List<(List<u32>, F64)>>(measured) {
    text = codes.map(code => "{Char.of(code) else panic("that isn't a character")}").join("")
    if drawn > width_of(text, 100.0 * style.spread) + 0.05 { found.push(text) }
  }

  found
}

expect too_wide(:entry, "[[[87], 200.0], [[105], 20.0]]") == ["W"]
