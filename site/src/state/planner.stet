// The plan that's being worked on, which is saved in the browser, and the book that it makes.
import locale
import storage
import time
import extra/undo { History }
import ../rules/plan { Plan }

pub var today = locale.local_date(Clock.now()) else time.date(Clock.now())

var history = History<Plan>.new(max_steps: 200)

// The field that made the latest change, if it was typed. Undo takes back a run of typing at once.
var last_field: Text? = none

live saved = storage.slot("plan", Plan.starter(@today), on.outside_change: forget_history())

pub live current = @saved.value
pub live book = @current.book()
pub live is_unreadable = @saved.is_unreadable
pub live can_undo = @history.can_undo()
pub live can_redo = @history.can_redo()

pub fn change(make_change: fn(edit Plan), typed_in: Text? = none) {
  @saved.read_again()
  var changed = copy @current
  make_change(edit changed)
  if changed == @current { return }

  if typed_in is none or typed_in != @last_field { @history.record(@current) }
  @last_field = typed_in
  @saved.set(changed)
}

pub fn go_back() {
  @saved.read_again()
  var earlier = copy @current
  if @history.undo(edit earlier) { @saved.set(earlier) }
  @last_field = none
}

pub fn go_forward() {
  @saved.read_again()
  var later = copy @current
  if @history.redo(edit later) { @saved.set(later) }
  @last_field = none
}

// Once another tab has changed the plan, Undo here would erase that tab's work.
fn forget_history() {
  @history.clear()
  @last_field = none
}
