fn name_of(page: Int?) -> Text {
  if page is some(number) { "{number}" } else { "_" }
}

fn sides_in_order(first: Size, last: Size) -> Text {
  in_order(PageRange { first, last }).map(name_of).join(" ")
}

fn sides_folded(first: Size, last: Size) -> Text {
  folded(PageRange { first, last }).map(it => "{name_of(it.left)} {name_of(it.right)}").join(", ")
}

expect sides_in_order(1, 1) == "1"
expect sides_in_order(89, 92) == "89 90 91 92"
expect sides_in_order(90, 93) == "_ 90 91 92 93"
expect sides_in_order(136, 136) == "_ 136"

expect sides_folded(1, 1) == "_ 1, _ _"
expect sides_folded(90, 91) == "_ _, 90 91"
expect sides_folded(90, 93) == "_ _, 90 _, _ 91, 92 93"
expect sides_folded(89, 100) == "100 89, 90 99, 98 91, 92 97, 96 93, 94 95"
expect sides_folded(89, 108).starts_with("104 89, ")
expect sides_folded(89, 108).ends_with(", 108 105, 106 107")

// Reads a folded booklet: the outer sheet's first leaf, all that's inside it, and its second leaf.
fn read_through(stack: [Pair]) -> List<Int?> {
  [front, back, ..] = stack else return []
  [front.right, back.left] + read_through(stack[2..]) + [back.right, front.left]
}

test "either format reads straight through, on just the sheets that are counted" {
  for first in 1..=40 {
    for last in first..=80 {
      pages = PageRange { first, last }
      var wanted = List<Int?>()
      if first % 2 == 0 { wanted.push(none) }
      for number in first..=last { wanted.push(number) }
      expect in_order(pages) == wanted and sheets_in_order(pages) == wanted.chunks(2).list().size

      var found = List<Int?>()
      for stack in folded(pages).chunks(8) { found += read_through(stack) }
      expect found == wanted + List<Int?>.filled(blanks_after(pages), none)
      expect sheets_folded(pages) == wanted.chunks(4).list().size
        and found.size == 4 * sheets_folded(pages)
    }
  }
}
