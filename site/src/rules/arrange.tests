import ./block { Section }
import ./samples { template_named }
import ./templates { templates }

fn notes(frames: [Frame]) -> Layout {
  Layout.of(:daily, false, frames.map(frame => Block { kind: :notes, frame }))
}

fn frames(of: Layout) -> List<Frame> { of.blocks.map(it => it.frame) }

test "a block stops at the edge of the page" {
  alone = notes([Frame(2, 2, 4, 4)])
  expect frames(dragged(alone, 0, :body, 1, 2)) == [Frame(3, 4, 4, 4)]
  expect frames(dragged(alone, 0, :body, 50, -50)) == [Frame(8, 0, 4, 4)]
  expect frames(dragged(alone, 0, :bottom_left, -50, 50)) == [Frame(0, 2, 6, 16)]
  expect frames(dragged(alone, 0, :top_right, 1, 1)) == [Frame(2, 3, 5, 3)]
  expect frames(dragged(alone, 0, :top_left, -1, -2)) == [Frame(1, 0, 5, 6)]
  expect dragged(alone, 0, :top_left, each(3, 4, 9), 0) fails Refusal.too_small
}

test "a growing block shrinks its neighbor, but never swallows it" {
  pair = notes([Frame(0, 0, 12, 6), Frame(0, 6, 12, 12)])
  expect frames(dragged(pair, 0, :bottom_right, 0, 10))
    == [Frame(0, 0, 12, 16), Frame(0, 16, 12, 2)]
  expect dragged(pair, 0, :bottom_right, 0, 11) fails Refusal.no_room
}

test "a neighbor keeps its largest side, right up to the block that came in" {
  pair = notes([Frame(0, 0, 2, 2), Frame(0, 6, 12, 12)])
  expect frames(dragged(pair, 0, :body, 2, 11))[1] == Frame(4, 6, 8, 12)
  expect frames(dragged(pair, 0, :body, 8, 11))[1] == Frame(0, 6, 8, 12)
  expect frames(dragged(pair, 0, :body, 5, 8))[1] == Frame(0, 10, 12, 8)
  expect frames(dragged(pair, 0, :body, 5, 14))[1] == Frame(0, 6, 12, 8)
}

test "a block that's dropped on another changes places with it, but not if it only grazes it" {
  pair = notes([Frame(0, 0, 12, 6), Frame(0, 6, 12, 2)])
  expect frames(dragged(pair, 0, :body, 0, 6)) == [Frame(0, 6, 12, 2), Frame(0, 0, 12, 6)]
  expect dragged(pair, 0, :body, 0, 1) fails Refusal.no_room
}

test "a new block takes the largest gap, or else half of a notes area" {
  expect frames(with_new(notes([Frame(0, 4, 12, 4)]), :hours))[1] == Frame(0, 8, 12, 10)
  expect frames(with_new(notes([Frame(0, 0, 12, 18)]), :hours))
    == [Frame(0, 0, 12, 9), Frame(0, 9, 12, 9)]
  expect with_new(template_named(:weekly, "Boxes"), :small_month) fails Refusal.no_room
}

test "a new block takes its room from the notes, even if another block is larger" {
  full = Layout.of(:daily, false, [
    Block { kind: :hours, frame: Frame(0, 0, 12, 12) },
    Block { kind: :notes, frame: Frame(0, 12, 12, 6) },
  ])

  expect frames(with_new(full, :agenda))
    == [Frame(0, 0, 12, 12), Frame(0, 12, 12, 3), Frame(0, 15, 12, 3)]
}

test "the arrow keys take a lone block wherever a drag can" (
  start: (u8, u8),
  size: (u8, u8),
  drag: (i8, i8),
) {
  (left, top) = (start.0 % 11, start.1 % 17)
  frame = Frame(left, top, 2 + size.0 % (11 - left), 2 + size.1 % (17 - top))
  home = notes([frame]).with_spread(true)
  away = dragged(home, 0, :body, drag.0 % 24, drag.1 % 18) catch _ { return }
  expect walked(home, away) == away and walked(away, home) == home
}

// Presses the arrows that lead toward a goal, as many times as the grid has columns.
fn walked(take from: Layout, goal: Layout) -> Layout {
  for _ in 0..24 {
    (here, there) = (frames(from)[0], frames(goal)[0])
    from = nudged(from, 0, :body, (there.left - here.left).clamp(-1, 1), 0)
    from = nudged(from, 0, :body, 0, (there.top - here.top).clamp(-1, 1))
  }

  from
}

test "in a full layout, an arrow key is refused only where no drag that way would work" {
  (across, down) = each((1, 0), (-1, 0), (0, 1), (0, -1))
  for template in Section.all.flat_map(section => templates(section)) {
    for index in 0..template.layout.blocks.size {
      _ = nudged(template.layout, index, :body, across, down) catch _ {
        for cells in 1..=24 {
          expect dragged(template.layout, index, :body, cells * across, cells * down) fails _
        }
      }
    }
  }
}
