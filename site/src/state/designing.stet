// The layout that's being designed, and the block that's selected in it.
import widgets/toasts
import ../rules/arrange
import ../rules/block { Kind, Options, Section }
import ../rules/book { Subject }
import ../rules/calendar { month_of, week_of }
import ../rules/layout { Layout, Refusal }
import ../rules/plan { Plan }
import ./planner
import ./replacing

pub var section = Section.weekly
pub var selected: Size? = none

pub live edited: Layout = planner.current.layout(@section)

// The layout is shown on real pages from the book. The daily one can be seen while it's left out.
pub live sample_plan = Plan {
  ..planner.current,
  has_days: planner.current.has_days or @section == :daily,
}

pub live sample_book = @sample_plan.book()
pub live sample_page = @sample_book.page_of(@sample_subject) else panic("the book lacks its sample")

// The first week is often only partly dated, so the second makes a better sample.
live sample_day = min(planner.current.range.first + 7, planner.current.range.last)

live sample_subject: Subject = match @section {
  :monthly => :month(month_of(@sample_day))
  :weekly => :week(week_of(@sample_day, planner.current.first_weekday))
  :daily => :day(@sample_day)
}

pub fn show(chosen: Section) { (@section, @selected) = (chosen, none) }
pub fn select(index: Size?) { @selected = index }

// Returns false, and says why, if the change isn't made, as when it would break a layout's rules.
pub fn attempt(propose: fn() -> Layout fails Refusal, typed_in: Text? = none) -> ignorable Bool {
  proposed = propose() catch refusal {
    explain(refusal)
    return false
  }

  planner.change(plan => plan.set_layout(proposed), typed_in: typed_in)
}

// A held key can be refused many times a second, which needs only one notice.
action explain(refusal: Refusal) {
  skip if running for refusal

  toasts.show(refusal.message, kind: :warning, duration: 4s)
  await sleep(4s)
}

pub fn set_spread(is_spread: Bool) {
  proposed = @edited.with_spread(is_spread) catch refusal {
    explain(refusal)
    return
  }

  replacing.propose(:pages(proposed))
}

pub fn add(kind: Kind) {
  if attempt(() => arrange.with_new(@edited, kind)) { @selected = @edited.blocks.size - 1 }
}

pub fn remove(index: Size) {
  if attempt(() => @edited.without(index)) { @selected = none }
}

pub fn set_options(index: Size, options: Options, typed_in: Str? = none) {
  field = typed_in.map(name => "{@section.name} {index} {name}")
  attempt(() => @edited.with_options(index, options), typed_in: field)
}

pub fn nudge(index: Size, grip: arrange.Grip, across: Int, down: Int) {
  @selected = index
  attempt(() => arrange.nudged(@edited, index, grip, across, down))
}
