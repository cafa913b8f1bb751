// What a month's entry list has in it.
import ./calendar { Day, Month, date_of, weekday_of }
import ./entry { Entry }
import ./plan { Plan }

// An entry, on every day from `first` to `last`.
pub data Run { entry: Entry, first: Day, last: Day }

// A run spans no day that its entry isn't on, such as one that a break took.
spec fn Run.is_true_to(self, plan: Plan, month: Month) -> Bool {
  month.first_day() <= @first <= @last <= month.last_day()
    and every day in @first..=@last { plan.calls_for(@entry, day) }
}

// An entry of several days has one run for each unbroken stretch, and any other has one a day.
pub fn runs_in(plan: Plan, month: Month) -> List<Run> {
  claim every run in result { run.is_true_to(plan, month) }

  var runs = List<Run>()
  for day in month.first_day()..=month.last_day() {
    invariant every run in runs { run.is_true_to(plan, month) }

    for entry in plan.month_entries_on(day) {
      if joins(plan, month, entry, day - 1) { continue }
      var last = day
      while joins(plan, month, entry, last + 1) {
        invariant day <= last <= month.last_day()
        invariant every it in day..=last { plan.calls_for(entry, it) }

        last += 1
      }

      runs.push(Run { entry, first: day, last })
    }
  }

  runs
}

// Whether a day belongs in the same run as the one beside it.
fn joins(plan: Plan, month: Month, entry: Entry, day: Int) -> Bool {
  entry.repeat == :several_days and month.has(day) and plan.has_on(entry, day)
}

// Such as "Mon 25 – Fri 29 · Camp".
pub fn Run.text(self) -> Text {
  until = if @last == @first { "" } else { " – {short_date(@last)}" }
  "{short_date(@first)}{until} · {@entry.title_with_start()}"
}

fn short_date(day: Day) -> Text { "{weekday_of(day).short()} {date_of(day).day}" }
