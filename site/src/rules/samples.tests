// Short ways for tests to write their dates and entries.
import time { Date }
import ./calendar { DateRange, Day }
import ./entry { Entry, Repeat }

pub fn date(text: Str) -> Date { Date.parse(text) else panic("that isn't a date") }
pub fn day(text: Str) -> Day { date(text).day_number() }
pub fn range(from: Str, to: Str) -> DateRange { DateRange.between(date(from), date(to)) }
pub fn named(title: Str, repeat: Repeat) -> Entry { Entry { id: 0, title, repeat } }

pub fn trimmed(entry: Entry, from: Str, to: Str) -> Entry {
  Entry { ..entry, first_day: day(from), last_day: day(to) }
}
