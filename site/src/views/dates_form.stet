// The planner's first and last days.
import ../rules/calendar { DateRange, date_text }
import ../state/date_fields
import ../state/planner
import ./date_input { DateInput }

pub view DatesForm() {
  var fields = date_fields.from_book()
  live range = planner.current.range

  fn apply() { @fields = date_fields.apply(@fields) }
  fn undo() { @fields = date_fields.undo(@fields) }
  fn redo() { @fields = date_fields.redo(@fields) }

  task follow_book {
    restart on @range

    @fields = date_fields.follow_book(@fields)
  }

  // A date passes through other dates as it's typed, so it's applied after a pause or on leaving.
  task apply_after_pause {
    restart on @fields.draft.first, @fields.draft.last

    await sleep(800ms)
    apply()
  }

  <div class="pair" on.focusin={@fields = date_fields.begin_visit(@fields)}>
    <DateInput
      label="First day"
      date={edit @fields.draft.first}
      on.leave={apply()}
      on.undo={undo()}
      on.redo={redo()}
    />
    <DateInput
      label="Last day"
      date={edit @fields.draft.last}
      on.leave={apply()}
      on.undo={undo()}
      on.redo={redo()}
    />
  </div>
  if not @fields.draft.problem.is_empty() {
    <p class="alert warning" role="alert">
      "{@fields.draft.problem} The book still runs from {date_text(@range.first)} to {date_text(@range.last)}."
    </p>
  }
  <UsualRanges on.choose={@fields = date_fields.choose(value)}/>
}

view UsualRanges(on.choose: DateRange) {
  <div class="chips">
    for (name, usual) in calendar.usual_ranges(planner.today) key name {
      <button
        class="small"
        aria-pressed={usual == planner.current.range}
        on.click={on.choose(usual)}
      >
        {name}
      </button>
    }
  </div>
}
