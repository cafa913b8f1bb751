// What someone who trusts a printed timetable relies on. Nothing here runs in the page.
import ./block { Hours }
import ./calendar { PlannerDay }
import ./entry { Entry }
import ./plan { Plan }
import ./ruler { Ruler, left_in_list }

// Nobody is sent to a lesson on a day that's printed as a break, or outside the lesson's own dates.
pub proof fn no_lesson_out_of_term(plan: Plan, day: PlannerDay, lesson: Entry, other: Entry) {
  require plan.entries_on(day).has(lesson)
  claim if plan.entries_on(day).has(other) and other.breaks == :is_break { lesson.breaks != :skips }
  claim if lesson.first_day is some(first) { first <= day }
  claim if lesson.last_day is some(last) { day <= last }
}

// The count and the preview go by the same days as the pages.
pub proof fn counted_days_are_printed(plan: Plan, entry: Entry, day: PlannerDay) {
  require plan.entries.has(entry)
  claim plan.days_of(entry).has(day) == plan.entries_on(day).has(entry)

  // A day in the range is found by counting from its first.
  if plan.range.has(day) { prove plan.range.days()[day - plan.range.first] == day }
}

// An entry is in the list, or else in a row of one of the day's rulers, and never in both.
pub proof fn listed_or_on_a_ruler(entries: [Entry], rulers: [Hours], entry: Entry) {
  require entries.has(entry)
  claim left_in_list(entries, rulers).has(entry) != any hours in rulers {
    entry.times is some(times) and hours.from <= times.start / 60 < hours.to
  }
}

// However many rows a ruler has room for, an entry that starts within its hours is in just one of
// them, which is the one that holds its start. Any other entry is in none.
pub proof fn in_its_own_row(entries: [Entry], hours: Hours, most_rows: Size, entry: Entry) {
  require entries.has(entry)

  spec ruler = Ruler.of(hours, most_rows)
  claim if entry.times is some(times) and hours.from <= times.start / 60 < hours.to {
    spec own = (times.start / 60 - hours.from) / ruler.step
    0 <= own < ruler.row_count()
      and ruler.hour_of(own) <= times.start / 60 < ruler.hour_of(own + 1)
      and every row in 0..ruler.row_count() {
        ruler.entries_in(row, entries).has(entry) == (row == own)
      }
  } else {
    every row in 0..ruler.row_count() { not ruler.entries_in(row, entries).has(entry) }
  }
}
