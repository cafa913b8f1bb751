// The form for a new entry or an old one, which shows the dates that it will fall on.
import widgets/dialog { AlertDialog }
import ../rules/calendar { Weekday, date_of, date_text, month_name, weekday_of }
import ../rules/entry { BreakPart, Entry, Ordinal }
import ../rules/entry_draft { Dates, EntryDraft, Pattern }
import ../state/planner
import ../state/reading

const dates_shown = 3

fn first_draft(original: Entry?) -> EntryDraft {
  first = date_of(planner.current.range.first)
  edited = original else return EntryDraft { own_dates: Dates { first } }
  EntryDraft.of(edited, first)
}

pub view EntryDialog(original: Entry?, on.close) {
  var draft = first_draft(original)

  // Once these fields are shown they stay, so that nothing out of sight is saved.
  var shows_extras = first_draft(original).has_extras()

  live heading = if original is none { "New entry" } else { "Edit entry" }

  fn show_extras() {
    @shows_extras = true
    Window.focus("start-time")
  }

  fn save() {
    saved = @draft.entry() catch _ { return }

    // Saving an entry erases no other, so it can go into a plan that this tab hasn't shown.
    planner.catch_up()
    planner.change(plan => plan.put_entry(original, saved))
    reading.turn_to_first(saved)
    on.close()
  }

  <AlertDialog aria-label={@heading} on.close={on.close()}>
    <form on.submit={save()}>
      <h2>{@heading}</h2>
      <label>
        "Name" <input autofocus placeholder="Rent, choir, a birthday…" value={edit @draft.title}/>
      </label>
      <label>
        "Repeats"
        <select value={edit @draft.pattern}>
          for pattern in Pattern.all { <option value={pattern.name}>{pattern.title}</option> }
        </select>
      </label>
      <PatternFields draft={edit @draft}/>
      if @shows_extras {
        <ExtraFields draft={edit @draft}/>
      } else {
        <button type="button" class="link extras" on.click={show_extras()}>
          "Add times, dates or breaks"
        </button>
      }
      <label>
        <input type="checkbox" checked={edit @draft.is_on_months}/>"Show it on the calendars too"
      </label>
      <Preview original={original} draft={@draft}/>
      <footer>
        <button type="button" on.click={on.close()}>"Cancel"</button>
        <button class="primary" disabled={@draft.title.is_blank() or @draft.mistake() is not none}>
          "Save entry"
        </button>
      </footer>
    </form>
  </AlertDialog>
}

view PatternFields(edit draft: EntryDraft) {
  <div class="fields">
    if @draft.pattern == :several_days {
      <label>"First date" <input type="date" value={edit @draft.own_dates.first}/></label>
      <label>"Last date" <input type="date" value={edit @draft.own_dates.last}/></label>
    }
    if @draft.pattern == :weekly { <WeekdayChoices draft={edit @draft}/> }
    if @draft.pattern == :every_few_weeks {
      <label>"Weeks apart" <input inputmode="numeric" value={edit @draft.weeks}/></label>
    }
    if @draft.pattern is :once | :every_few_weeks {
      <label>
        if @draft.pattern == :once { "Date" } else { "Starting on" }
        <input type="date" value={edit @draft.own_dates.first}/>
      </label>
    }
    if @draft.pattern is :monthly_weekday | :yearly_weekday {
      <label>
        "Which"
        <select value={edit @draft.ordinal}>
          for ordinal in Ordinal.all { <option value={ordinal.name}>"The {ordinal.name}"</option> }
        </select>
      </label>
      <label>
        "Weekday"
        <select value={edit @draft.weekday}>
          for weekday in Weekday.all { <option value={weekday.name}>{weekday.title}</option> }
        </select>
      </label>
    }
    if @draft.pattern is :monthly_date | :yearly_date {
      <label>"Day of the month" <input inputmode="numeric" value={edit @draft.date}/></label>
    }
    if @draft.pattern is :yearly_date | :yearly_weekday {
      <label>
        "Month"
        <select value={edit @draft.month}>
          for number in 1..=12 { <option value="{number}">{month_name(number)}</option> }
        </select>
      </label>
    }
  </div>
}

view WeekdayChoices(edit draft: EntryDraft) {
  <fieldset class="weekdays">
    <legend>"Weekdays"</legend>
    for weekday in Weekday.all {
      <label>
        <input
          type="checkbox"
          aria-label={weekday.title}
          checked={@draft.weekdays.has(weekday)}
          on.change={@draft.tick(weekday, checked)}
        />
        {weekday.short()}
      </label>
    }
  </fieldset>
}

view ExtraFields(edit draft: EntryDraft) {
  <div class="pair">
    <label>"Start time" <input id="start-time" type="time" value={edit @draft.start_time}/></label>
    <label>"End time" <input type="time" value={edit @draft.end_time}/></label>
  </div>
  if @draft.pattern.last_date == :limit {
    <div class="pair">
      if @draft.pattern.first_date == :limit {
        <label>"First date" <input type="date" value={edit @draft.limits.first}/></label>
      }
      <label>"Last date" <input type="date" value={edit @draft.limits.last}/></label>
    </div>
  }
  <label>
    "Breaks"
    <select value={edit @draft.breaks}>
      for part in BreakPart.all { <option value={part.name}>{part.title}</option> }
    </select>
  </label>
}

view Preview(original: Entry?, draft: EntryDraft) {
  <div class="preview" role="status">
    if draft.mistake() is some(mistake) {
      <strong>{mistake.advice}</strong>
    } else {
      chosen = draft.entry() catch _ { panic("the form has no mistake") }
      days = planner.current.days_if_put(original, chosen)
      first =
        days[..min(days.size, dates_shown)].map(day => "{weekday_of(day).short()} {date_text(day)}")
      if days.is_empty() {
        <strong>"It doesn't fall on any of this book's dates."</strong>
      } else {
        <strong>"{days.size.with_noun("time", "times")} in this book"</strong>
        <span>
          {first.join(", ")} if days.size > dates_shown { "…" }
        </span>
      }
      if chosen.repeat is :monthly_date(29..=31) | :yearly_date(2, 29) {
        <small>"In a month that's too short, it goes on the last day."</small>
      }
    }
  </div>
}
