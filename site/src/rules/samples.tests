// Short ways for tests to write their dates.
import time { Date }
import ./calendar { DateRange, Day }

pub fn date(text: Str) -> Date { Date.parse(text) else panic("that isn't a date") }
pub fn day(text: Str) -> Day { date(text).day_number() }
pub fn range(from: Str, to: Str) -> DateRange { DateRange.between(date(from), date(to)) }
