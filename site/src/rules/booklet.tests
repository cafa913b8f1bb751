expect sides(8).map(it => (it.left, it.right)) == [(8, 1), (2, 7), (6, 3), (4, 5)]

// Reads a folded booklet: the outer sheet's first leaf, all that's inside it, and its second leaf.
fn read_through(stack: [Side]) -> List<Int> {
  [front, back, ..] = stack else return []
  [front.right, back.left] + read_through(stack[2..]) + [back.right, front.left]
}

test "the booklets, folded and stacked, read from the first page to the last" (sheets: u8) {
  page_count = 4 * Int(sheets)
  var pages = List<Int>()
  for stack in sides(page_count).chunks(8) { pages += read_through(stack) }
  expect pages == List.filled_by(page_count, i => i + 1)
}
