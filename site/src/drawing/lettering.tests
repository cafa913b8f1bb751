expect shortened("Payday", 2.0, 20.0) == "Payday"
expect shortened("Parents evening", 2.0, 10.0) == "Parents…"
expect wrapped("Water the plants", 2.0, 10.0) == ["Water the", "plants"]
expect wrapped("  ", 2.0, 10.0).is_empty()

test "a crowded list gives up wrapping before it gives up items" {
  items: List<Text> = ["Water the plants", "Gym", "Rent"]
  expect fitted(items, 2.0, 10.0, 4) == ["Water the", "plants", "Gym", "Rent"]
  expect fitted(items, 2.0, 10.0, 3) == ["Water th…", "Gym", "Rent"]
  expect fitted(items, 2.0, 10.0, 2) == ["Water th…", "+2 more"]
  expect fitted(items, 2.0, 5.0, 1) == ["+3"]
}

test "any list keeps to its room" (items: List<Text>, extra_lines: u8) {
  lines = fitted(items, 2.0, 20.0, Int(extra_lines) + 1)
  expect lines.size <= Int(extra_lines) + 1 and lines.all(line => width_of(line, 2.0) <= 20.0)
}
