// Short ways for tests to write their dates and entries.
import time { Date }
import ./calendar { DateRange, Day }
import ./entry { Entry, Repeat }
import ./plan { Plan }

pub fn date(text: Str) -> Date { Date.parse(text) else panic("that isn't a date") }
pub fn day(text: Str) -> Day { date(text).day_number() }
pub fn range(from: Str, to: Str) -> DateRange { DateRange.between(date(from), date(to)) }
pub fn named(title: Str, repeat: Repeat) -> Entry { Entry { id: 0, title, repeat } }

pub fn trimmed(entry: Entry, from: Str, to: Str) -> Entry {
  Entry { ..entry, first_day: day(from), last_day: day(to) }
}

pub fn several_days(title: Str, from: Str, to: Str) -> Entry {
  Entry { id: 0, title, repeat: :several_days, first_day: day(from), last_day: day(to) }
}

// A new planner for 2027, with these entries in place of its own.
pub fn planner_with(entries: [Entry]) -> Plan {
  var plan = Plan { ..Plan.starter(date("2027-01-01")), entries: [] }
  for entry in entries { plan.put_entry(none, entry) }
  plan
}

// An autumn term's lessons, and its two breaks.
pub const piano = Entry {
  ..trimmed(named("Piano", :weekly(:thursday)), "2027-09-09", "2027-12-16"),
  breaks: :skips,
}

pub const autumn_break = Entry {
  ..several_days("Autumn break", "2027-10-25", "2027-11-05"),
  breaks: :is_break,
}

pub const thanksgiving = Entry {
  ..named("Thanksgiving", :yearly_weekday(11, :fourth, :thursday)),
  is_on_months: false,
  breaks: :is_break,
}
