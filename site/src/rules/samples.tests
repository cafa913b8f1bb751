// Short ways for tests to write their dates, entries and layouts.
import time { Date, TimeOfDay }
import ./block { Section }
import ./calendar { DateRange, Day }
import ./entry { Entry, Repeat }
import ./layout { Layout }
import ./plan { Plan }
import ./templates { templates }
import ./times { Minute, Times }

pub fn date(text: Str) -> Date { Date.parse(text) else panic("that isn't a date") }
pub fn day(text: Str) -> Day { date(text).day_number() }
pub fn range(from: Str, to: Str) -> DateRange { DateRange.between(date(from), date(to)) }
pub fn named(title: Str, repeat: Repeat) -> Entry { Entry { id: 0, title, repeat } }

pub fn trimmed(entry: Entry, from: Str, to: Str) -> Entry {
  Entry { ..entry, first_day: day(from), last_day: day(to) }
}

fn minute(text: Str) -> Minute {
  clock = TimeOfDay.parse(text) else panic("that isn't a time")
  60 * clock.hour + clock.minute
}

// `times` is like "16:30" or "16:30-17:15".
pub fn timed(entry: Entry, times: Str) -> Entry {
  (start, end) = times.cut('-')
  Entry { ..entry, times: Times { start: minute(start), end: end.map(it => minute(it)) } }
}

pub fn once(title: Str, on: Str, at: Str? = none) -> Entry {
  entry = named(title, :once(day(on)))
  if at is some(times) { timed(entry, times) } else { entry }
}

pub fn several_days(title: Str, from: Str, to: Str) -> Entry {
  Entry { id: 0, title, repeat: :several_days, first_day: day(from), last_day: day(to) }
}

// The layout of the template that has this name in the Layouts panel.
pub fn template_named(section: Section, name: Str) -> Layout {
  templates(section).first_where(it => it.name == name)?.layout else panic("no such template")
}

pub fn new_planner() -> Plan { Plan.starter(date("2027-01-01")) }

// A new planner for 2027, with these entries in place of its own.
pub fn planner_with(entries: [Entry]) -> Plan {
  var plan = Plan { ..new_planner(), entries: [] }
  for entry in entries { plan.put_entry(none, entry) }
  plan
}

// An autumn term's lessons, and its two breaks.
pub const piano = Entry {
  ..trimmed(named("Piano", :weekly(:thursday)), "2027-09-09", "2027-12-16"),
  breaks: :skips,
}

pub const autumn_break = Entry {
  ..several_days("Autumn break", "2027-10-25", "2027-11-05"),
  breaks: :is_break,
}

pub const thanksgiving = Entry {
  ..named("Thanksgiving", :yearly_weekday(11, :fourth, :thursday)),
  is_on_months: false,
  breaks: :is_break,
}

pub const swimming = timed(named("Swimming", :weekly(:tuesday)), "16:30-17:15")

// A day whose entries aren't in order of time, and two of which tie.
pub const busy_day: List<Entry> = [
  once("Piano", "2027-09-09", at: "17:00"),
  once("Bins", "2027-09-09"),
  once("Vet", "2027-09-09", at: "09:00"),
  once("Bank", "2027-09-09", at: "09:00"),
  once("Rent", "2027-09-09"),
]
