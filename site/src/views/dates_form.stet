// The planner's first and last days.
import browser
import time { Date }
import widgets/shortcuts
import ../rules/calendar { DateRange, date_of, date_text }
import ../state/planner
import ../state/visit

const typed_in = "dates"

// The fields may disagree for a while, as when the first day is moved past the last. The book
// follows them only while they make a range. `agreed` is the last one that it and they both had.
data Draft { first: Date?, last: Date?, problem: Text = "", agreed: DateRange }

fn Draft.of(range: DateRange) -> Draft {
  Draft { first: date_of(range.first), last: date_of(range.last), agreed: range }
}

pub view DatesForm() {
  live range = planner.current.range

  var draft = Draft.of(planner.current.range)

  // Ctrl+Z goes back to how the visit began.
  var before_visit = Draft.of(planner.current.range)

  fn begin_visit() { @before_visit = @draft }

  fn show_range() {
    (@draft, @before_visit) = (Draft.of(@range), Draft.of(@range))
  }

  fn follow_range() {
    if @range != @draft.agreed { show_range() }
  }

  task follow_plan {
    restart on @range

    follow_range()
  }

  fn apply() {
    (some(from), some(to)) = (@draft.first, @draft.last) else {
      @draft.problem = "Fill in both dates."
      return
    }

    chosen = DateRange.between(from, to) catch refusal {
      @draft.problem = refusal.message
      return
    }

    @draft.problem = ""
    if planner.change(plan => plan.range = chosen, typed_in: typed_in) { @draft.agreed = chosen }
  }

  // A date passes through other dates as it's typed, so it's applied after a pause or on leaving.
  task apply_after_pause {
    restart on @draft.first, @draft.last

    await sleep(800ms)
    apply()
  }

  // The page's shortcuts leave these keys to a field, and a date field has no Undo of its own. Each
  // applies the date first, as leaving the field for a button would.
  fn press(event: KeyEvent, date_before: Date?) {
    if is_typing(event) { visit.note_typing() }
    keys = shortcuts.keys_of(event) else return
    if keys is not ("mod+z" | "mod+shift+z") { return }
    event.prevent_default()
    apply()

    if keys == "mod+shift+z" {
      if not planner.can_redo { return }
      planner.go_forward()
      follow_range()
      begin_visit()
    } else if visit.has_typed {
      planner.take_back_visit(typed_in)
      @draft = @before_visit
      overwrite_field(event, date_before)
    } else {
      planner.go_back()
    }
  }

  <div class="pair" on.focusin={begin_visit()} on.input={visit.note_typing()}>
    <label>
      "First day"
      <input
        type="date"
        value={edit @draft.first}
        on.blur={apply()}
        on.keydown={press(event, @before_visit.first)}
      />
    </label>
    <label>
      "Last day"
      <input
        type="date"
        value={edit @draft.last}
        on.blur={apply()}
        on.keydown={press(event, @before_visit.last)}
      />
    </label>
  </div>
  if not @draft.problem.is_empty() {
    <p class="alert warning" role="alert">
      "{@draft.problem} The book still runs from {date_text(@range.first)} to {date_text(@range.last)}."
    </p>
  }
  <div class="chips">
    for (name, usual) in calendar.usual_ranges(planner.today) key name {
      <button
        class="small"
        aria-pressed={usual == @range}
        on.click={
          planner.change(plan => plan.range = usual)
          show_range()
        }
      >
        {name}
      </button>
    }
  </div>
}

// A key that leaves the date unfinished, or as it was, sends no input event.
fn is_typing(event: KeyEvent) -> Bool {
  not (event.ctrl or event.meta)
    and (event.key.char_count() == 1
      or event.key is "Backspace" | "Delete" | "ArrowUp" | "ArrowDown")
}

// An unfinished date is in no var, and nor is a digit that waits for a second one. Emptying the
// field itself drops both.
fn overwrite_field(event: KeyEvent, date: Date?) {
  field = browser.event_of(event.handle)?.target?.as<HTMLInputElement>() else return
  field.value = ""
  if date is some(it) { field.value = "{it}" }
}
