// The plan that's being worked on, which is saved in the browser, and the book that it makes.
import locale
import storage
import time
import extra/undo { History }
import widgets/toasts
import ../rules/plan { Plan }
import ./visit

pub var today = locale.local_date(Clock.now()) else time.date(Clock.now())

var history = History<Plan>.new(max_steps: 200)

// Unlike the usual area, `:unsent` outlasts a crash of the browser.
live saved =
  storage.slot("plan", Plan.starter(@today), area: :unsent, on.outside_change: forget_history())

// Earlier versions of the page saved here. Their plan is used until this one has saved.
live inherited = storage.slot("plan", Plan.starter(@today))
live has_saved = @saved.found is not none or @saved.is_unreadable

pub live current = if @has_saved { @saved.value } else { @inherited.value }
pub live book = @current.book()
pub live can_undo = @history.can_undo()
pub live can_redo = @history.can_redo()

// A frozen tab doesn't hear of other tabs' saves.
pub fn catch_up() { @saved.read_again() }

// Saves the new planner that stands in for an unreadable one. With nothing saved, an earlier
// version's plan would come back.
pub fn save_if_unreadable() {
  catch_up()
  if @saved.is_unreadable { @saved.set(@current) }
}

// If a newer plan has been saved than the one that's shown, this shows it, and says so.
pub fn shows_the_latest() -> Bool {
  shown = copy @current
  catch_up()
  if @current == shown { return true }
  toasts.show("Another tab changed the design. Here it is, so try that again.", kind: :warning)
  false
}

// A change is made to the plan that's shown. If a newer one has been saved, the change could erase
// work that this person hasn't seen, so it's refused, and this returns false.
pub fn change(make_change: fn(edit Plan), typed_in: Text? = none) -> ignorable Bool {
  var changed = copy @current
  make_change(edit changed)
  if changed == @current { return true }
  if not shows_the_latest() { return false }

  if not visit.has_step_from(typed_in) { @history.record(@current) }
  visit.note_change(typed_in)
  @saved.set(changed)
  true
}

pub fn go_back() {
  catch_up()
  var earlier = copy @current
  if @history.undo(edit earlier) { @saved.set(earlier) }
  visit.end()
}

// An Undo that reaches no further back than this visit, whose typing may have changed nothing.
pub fn take_back_visit(field: Str) {
  if visit.has_step_from(field) { go_back() } else { visit.end() }
}

pub fn go_forward() {
  catch_up()
  var later = copy @current
  if @history.redo(edit later) { @saved.set(later) }
  visit.end()
}

// Once another tab has changed the plan, Undo here would erase that tab's work.
fn forget_history() {
  @history.clear()
  visit.forget_step()
}
