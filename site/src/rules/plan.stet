// A plan is everything that the person chose. It's what is saved, and what Undo goes back to.
import json { Json }
import time { Date }
import ./block { Section }
import ./book { Book, Subject }
import ./calendar { DateRange, Day, Month, Weekday }
import ./entry { Entry }
import ./layout { Layout }
import ./outline { Outline, Straddle }
import ./templates { templates }

// Sizes are in millimeters. `sheet` is the paper that two pages fit on side by side.
pub table Paper | title: Str    | width: F64 | height: F64 | sheet: Str {
  a5            | "A5"          | 148.0      | 210.0       | "A4"
  half_letter   | "Half Letter" | 139.7      | 215.9       | "Letter"
  a4            | "A4"          | 210.0      | 297.0       | "A3"
  letter        | "Letter"      | 215.9      | 279.4       | "Tabloid"
}

pub table Ink | title: Str {
  brick       | "Brick"
  ochre       | "Ochre"
  forest      | "Forest"
  indigo      | "Indigo"
  plum        | "Plum"
  graphite    | "Graphite"
}

pub table Typeface | title: Str {
  serif            | "Classic"
  sans             | "Modern"
}

pub data Plan {
  title: Text = "My Planner",
  range: DateRange,
  first_weekday: Weekday = :monday,
  straddle: Straddle = :most_days,
  has_cover: Bool = true,
  has_overview: Bool = true,
  has_days: Bool = false,
  has_tabs: Bool = true,
  paper: Paper = :a5,
  ink: Ink = :brick,
  typeface: Typeface = :serif,
  monthly: Layout,
  weekly: Layout,
  daily: Layout,
  entries: List<Entry> = [],
}
  where monthly.section == :monthly
    and weekly.section == :weekly
    and daily.section == :daily
    and have_own_ids(entries)

pub Plan is Json

fn have_own_ids(entries: [Entry]) -> Bool {
  every later in 0..entries.size {
    every earlier in 0..later { entries[earlier].id != entries[later].id }
  }
}

// A new planner covers this year, or from October on, the next. Its entries are examples.
pub fn Plan.starter(today: Date) -> Plan {
  year = (if today.month >= 10 { today.year + 1 } else { today.year }).clamp(1900, 2999)
  Plan {
    range: DateRange.of_months(Month { year, number: 1 }, 12),
    monthly: templates(:monthly)[0].layout,
    weekly: templates(:weekly)[0].layout,
    daily: templates(:daily)[0].layout,
    entries: [
      Entry { id: 1, title: "Payday", repeat: :monthly_weekday(:last, :friday) },
      Entry { id: 2, title: "Book club", repeat: :monthly_weekday(:second, :tuesday) },
      Entry { id: 3, title: "New Year's Day", repeat: :yearly_date(1, 1) },
      Entry { id: 4, title: "Water the plants", repeat: :weekly(:sunday), is_on_months: false },
    ],
  }
}

pub fn Plan.layout(self, section: Section) -> read Layout {
  match section {
    :monthly => @monthly
    :weekly => @weekly
    :daily => @daily
  }
}

pub fn Plan.set_layout(edit self, take replacement: Layout) {
  match replacement.section {
    :monthly => @monthly = replacement
    :weekly => @weekly = replacement
    :daily => @daily = replacement
  }
}

// Returns none for the pages whose design is fixed.
pub fn section_of(subject: Subject) -> Section? {
  match subject {
    :month(_) => :monthly
    :week(_) => :weekly
    :day(_) => :daily
    :cover | :overview(_) | :notes => none
  }
}

pub fn Plan.outline(self) -> Outline {
  Outline {
    range: @range,
    first_weekday: @first_weekday,
    straddle: @straddle,
    has_cover: @has_cover,
    has_overview: @has_overview,
    has_days: @has_days,
    is_month_spread: @monthly.is_spread,
    is_week_spread: @weekly.is_spread,
    is_day_spread: @daily.is_spread,
  }
}

pub fn Plan.book(self) -> Book {
  claim every day in @range.first..=@range.last { result.has(:day(day)) == @has_days }

  @outline().bind()
}

// Whether an entry belongs on a day of this book.
pub spec fn Plan.calls_for(self, entry: Entry, day: Day) -> Bool {
  @range.first <= day <= @range.last
    and entry.is_due(day)
    and if entry.breaks == :skips {
      every other in @entries { other.breaks != :is_break or not other.is_due(day) }
    }
}

pub fn Plan.has_on(self, entry: Entry, day: Day) -> Bool {
  claim result == @calls_for(entry, day)

  @range.has(day) and entry.falls_on(day) and not (entry.breaks == :skips and @has_break_on(day))
}

fn Plan.has_break_on(self, day: Day) -> Bool {
  @entries.any(it => it.breaks == :is_break and it.falls_on(day))
}

pub fn Plan.days_of(self, entry: Entry) -> List<Int> {
  claim result == @range.days().filter(day => @calls_for(entry, day))

  @range.days().filter(day => @has_on(entry, day))
}

pub fn Plan.entries_on(self, day: Day) -> List<Entry> {
  spec due = @entries.filter(it => @calls_for(it, day))
  claim is_permutation(result, due)

  // The untimed come first, then the timed by start, and ties stay in the person's order.
  claim every i in 1..result.size {
    if result[i - 1].times is some(earlier) {
      result[i].times is some(later) and earlier.start <= later.start
    }
  }

  claim keeps_ties(result, due, (one, other) => one.rank() < other.rank())

  @entries.filter(it => @has_on(it, day)).sorted_by(it => it.rank())
}

// The entries that a calendar shows, which leave out the small routines.
pub fn Plan.month_entries_on(self, day: Day) -> List<Entry> {
  claim every it: Entry {
    result.has(it) == (it.is_on_months and @entries_on(day).has(it))
  }

  @entries_on(day).filter(it => it.is_on_months)
}

// The days that an entry would have once it's saved. It may be the break that it now skips.
pub fn Plan.days_if_put(self, original: Entry?, saved: Entry) -> List<Int> {
  var trial = self
  trial.put_entry(original, saved)
  trial.days_of(saved)
}

// Replaces `original`. If there's none, or another tab has changed it since, this adds an entry.
// Either way, it's the plan that chooses the id.
pub fn Plan.put_entry(edit self, original: Entry?, saved: Entry) {
  claim any it in @entries { it == Entry { ..saved, id: it.id } }

  // No other entry is lost, changed or moved.
  claim every i, other in old @entries { other == original or @entries.get(i) == other }

  // An edit leaves no second copy of its entry.
  claim if old @entries.any(it => it == original) { @entries.size == old @entries.size }

  if @entries.find_where(it => it == original) is some(index) {
    @entries[index] = Entry { ..saved, id: @entries[index].id }
    return
  }

  var free = 1
  while @entries.any(it => it.id == free) { free += 1 }
  @entries.push(Entry { ..saved, id: free })
}
