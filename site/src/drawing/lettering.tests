expect shortened("Payday", 2.0, 20.0) == "Payday"
expect shortened("Parents evening", 2.0, 10.0) == "Parents…"
expect shortened("WWWe\u{301}WW", 2.0, 9.0) == "WWW…"
expect wrapped("Water the plants", 2.0, 10.0) == ["Water the", "plants"]
expect wrapped("  ", 2.0, 10.0).is_empty()
