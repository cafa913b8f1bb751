// A drag in the designer. The plan changes only at the drop, so a drag is one step for Undo, and
// one that's interrupted changes nothing.
import ../rules/arrange { Grip }
import ../rules/layout { Layout, Refusal }
import ../rules/plan { Plan }
import ./designing

// `start` is in columns and rows. `result` is what a drop would give, which is also what's shown.
type Drag {
  index: Size,
  grip: Grip,
  start: (F64, F64),
  before: Layout,
  result: Layout,
  refusal: Refusal? = none,
}

var drag: Drag? = none

// If Undo or another tab changes the layout under a drag, the drag is over.
live active: Drag? = if @drag?.before == designing.edited { @drag } else { none }

pub live refusal: Refusal? = if @active is some(held) { held.refusal } else { none }
pub live shown_plan = with_drag(designing.sample_plan, @active)

fn with_drag(take shown: Plan, held: Drag?) -> Plan {
  if held is some(it) { shown.set_layout(it.result) }
  shown
}

pub fn start(index: Size, grip: Grip, point: (F64, F64)) {
  designing.select(index)
  @drag = Drag { index, grip, start: point, before: designing.edited, result: designing.edited }
}

pub fn move_to(point: (F64, F64)) {
  if edit @drag is some(held) { held.follow(point) }
}

fn Drag.follow(edit self, point: (F64, F64)) {
  (across, down) = (whole_cells(point.0 - @start.0), whole_cells(point.1 - @start.1))
  @refusal = none
  @result = arrange.dragged(@before, @index, @grip, across, down) catch reason {
    @refusal = reason

    // A corner that's pulled too far stays at the last size that fitted, but a block goes back.
    if @grip != :body { return }
    @before
  }
}

fn whole_cells(distance: F64) -> Int { distance.round().to_int_clamped(-100, 100) }

pub fn drop() {
  if @active is some(held) { designing.attempt(() => held.result) }
  cancel()
}

pub fn cancel() { @drag = none }
