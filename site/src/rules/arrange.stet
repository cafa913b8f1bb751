// Moves, resizes and adds blocks. Layouts are usually full, so the other blocks make way. These
// functions only propose an arrangement, and `Layout.of` decides whether it's allowed.
import ./block { Block, Kind, Options }
import ./frame { Frame, page_columns, page_rows }
import ./layout { Layout, Refusal, columns, misfit }

// Where a block is held, and which of its edges follow the pointer.
pub table Grip | left: Int | top: Int | right: Int | bottom: Int {
  body         | 1         | 1        | 1          | 1
  top_left     | 1         | 1        | 0          | 0
  top_right    | 0         | 1        | 1          | 0
  bottom_left  | 1         | 0        | 0          | 1
  bottom_right | 0         | 0        | 1          | 1
}

// Drags a block by a number of cells. Its neighbors shrink out of the way, and if it's moved onto
// one that can't, the two change places.
pub fn dragged(from: Layout, index: Size, grip: Grip, across: Int, down: Int) -> Layout {
  frame =
    dragged_frame(from, from.blocks[index].frame, grip, across, down) else fail Refusal.too_small
  var blocks = from.blocks
  blocks[index].frame = frame
  making_way(from, blocks, index) catch refusal {
    if grip != :body { fail refusal }
    swapped(from, index, most_covered(from, index, frame) else fail refusal)
  }
}

// Moves or resizes a block as an arrow key does. If a block can't move by one cell, it goes on to
// the first place that takes it, as when it crosses the fold or changes places with a neighbor.
pub fn nudged(from: Layout, index: Size, grip: Grip, across: Int, down: Int) -> Layout {
  dragged(from, index, grip, across, down) catch refusal {
    if grip != :body { fail refusal }
    for cells in 2..=2 * page_columns {
      return dragged(from, index, grip, cells * across, cells * down) catch _ { continue }
    }

    fail refusal
  }
}

// The edges of the layout stop the drag.
fn dragged_frame(within: Layout, frame: Frame, grip: Grip, across: Int, down: Int) -> Frame? {
  var x = across, y = down
  if grip.left == 1 { x = max(x, -frame.left) }
  if grip.right == 1 { x = min(x, columns(within.is_spread) - frame.right) }
  if grip.top == 1 { y = max(y, -frame.top) }
  if grip.bottom == 1 { y = min(y, page_rows - frame.bottom) }
  Frame.of(
    frame.left + grip.left * x,
    frame.top + grip.top * y,
    frame.right + grip.right * x,
    frame.bottom + grip.bottom * y,
  )
}

fn making_way(from: Layout, take blocks: List<Block>, index: Size) -> Layout {
  taken = blocks[index].frame
  for i, edit other in blocks {
    if i != index and other.frame.overlaps(taken) {
      other.frame = largest_rest(from, other, taken) else fail Refusal.no_room
    }
  }

  from.with_blocks(blocks)
}

// The largest part of a block that lies to one side of `taken`, and is still large enough for it.
fn largest_rest(within: Layout, shrinking: Block, taken: Frame) -> Frame? {
  Frame { left, top, right, bottom } = shrinking.frame
  sides = [
    Frame.of(left, top, right, taken.top),
    Frame.of(left, taken.bottom, right, bottom),
    Frame.of(left, top, taken.left, bottom),
    Frame.of(taken.right, top, right, bottom),
  ]

  sides
    .filter_map(side => side)
    .filter(frame => misfit(Block { ..shrinking, frame }, within.section, within.is_spread) is none)
    .max_by(frame => frame.area())
}

// The block that a moved one mostly lies on, unless that's its own old place.
fn most_covered(within: Layout, index: Size, frame: Frame) -> Size? {
  covered = within.blocks.map(it => it.frame.area_shared_with(frame))
  most = try covered.max()
  if most > covered[index] { covered.find(most) } else { none }
}

fn swapped(from: Layout, one: Size, other: Size) -> Layout {
  var blocks = from.blocks
  blocks[one].frame = from.blocks[other].frame
  blocks[other].frame = from.blocks[one].frame
  from.with_blocks(blocks) catch _ { fail Refusal.no_room }
}

// Adds a block, last in the list. It takes the largest empty space, or else part of another block,
// and of a notes area for choice.
pub fn with_new(from: Layout, kind: Kind) -> Layout {
  donors = from.blocks.sorted_by(it => (it.kind != :notes, -it.frame.area()))
  for frame in empty_frames(from) + donors.flat_map(
    it => shares_of(it.frame, kind.min_width_in(from.section), kind.min_height)
  ) {
    added = Block { kind, frame, options: Options { label: kind.usual_label() } }
    if misfit(added, from.section, from.is_spread) is not none { continue }
    return making_way(from, copy from.blocks + [added], from.blocks.size) catch _ { continue }
  }

  fail Refusal.no_room
}

// The bottom half of a frame and its right half, each grown to the least size if that fits in it.
fn shares_of(frame: Frame, min_width: Int, min_height: Int) -> List<Frame> {
  Frame { left, top, right, bottom } = frame
  halves = [
    Frame.of(left, max(top, bottom - max(frame.height() / 2, min_height)), right, bottom),
    Frame.of(max(left, right - max(frame.width() / 2, min_width)), top, right, bottom),
  ]

  halves.filter_map(half => half)
}

// The empty rectangles on each page that can't grow downward, with the largest first.
fn empty_frames(within: Layout) -> List<Frame> {
  var frames = List<Frame>()
  for left in 0..columns(within.is_spread) {
    for right in left + 1..=(left / page_columns + 1) * page_columns {
      for top in 0..page_rows {
        strip = Frame { left, top, right, bottom: page_rows }
        tops = within.blocks.filter_map(it => if it.frame.overlaps(strip) {
          some(it.frame.top)
        } else {
          none
        })

        if Frame.of(left, top, right, tops.min() else page_rows) is some(frame) {
          frames.push(frame)
        }
      }
    }
  }

  frames.sorted_by(frame => -frame.area())
}
