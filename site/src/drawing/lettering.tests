expect shortened("Payday", 2.0, 20.0) == "Payday"
expect shortened("Parents evening", 2.0, 10.0) == "Parents…"
expect shortened("WWWe\u{301}WW", 2.0, 9.0) == "WWW…"

fn texts(lines: [Line]) -> List<Text> { lines.map(it => it.text) }

expect texts(wrapped("Water the plants", 2.0, 10.0)) == ["Water the", "plants"]
expect texts(wrapped("  ", 2.0, 10.0)) == [""]
expect texts(wrapped("a b c d e", 2.0, 4.0)) == ["a b", "c d", "e"]
expect texts(wrapped("a b c d e", 2.0, 4.0, indent: 2.0)) == ["a b", "c", "d", "e"]
expect texts(wrapped("a b c d e", 2.0, 4.0, room: 1)) == ["a b", "c d"]
