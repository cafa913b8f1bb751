// The planner's first and last days.
import time { Date }
import ../rules/calendar { DateRange, date_of, date_text }
import ../state/planner

pub view DatesForm() {
  live range = planner.current.range

  // The fields may disagree for a while, as when the first day is moved past the last. The book
  // follows them only while they make a range.
  var first: Date? = none
  var last: Date? = none
  var problem = ""

  fn show_range() {
    (@first, @last, @problem) = (date_of(@range.first), date_of(@range.last), "")
  }

  task follow_plan {
    restart on @range

    show_range()
  }

  fn apply() {
    (some(from), some(to)) = (@first, @last) else {
      @problem = "Fill in both dates."
      return
    }

    chosen = DateRange.between(from, to) catch refusal {
      @problem = refusal.message
      return
    }

    @problem = ""
    planner.change(plan => plan.range = chosen, typed_in: "dates")
  }

  // A date passes through other dates as it's typed, so it's applied after a pause or on leaving.
  task apply_after_pause {
    restart on @first, @last

    await sleep(800ms)
    apply()
  }

  <div class="pair">
    <label>"First day" <input type="date" value={edit @first} on.blur={apply()}/></label>
    <label>"Last day" <input type="date" value={edit @last} on.blur={apply()}/></label>
  </div>
  if not @problem.is_empty() {
    <p class="alert warning" role="alert">
      "{@problem} The book still runs from {date_text(@range.first)} to {date_text(@range.last)}."
    </p>
  }
  <div class="chips">
    for (name, usual) in calendar.usual_ranges(planner.today) key name {
      <button
        class="small"
        aria-pressed={usual == @range}
        on.click={
          planner.change(plan => plan.range = usual)
          show_range()
        }
      >
        {name}
      </button>
    }
  </div>
}
