// Designs for tests to generate: any of the book's choices, and templates after a run of edits.
// `drawn` gives a page of any design.
import ../rules/arrange { Grip }
import ../rules/block { Hours, Kind, Options, Ruling, Section }
import ../rules/calendar { DateRange, Weekday }
import ../rules/entry { Entry }
import ../rules/layout { Layout }
import ../rules/outline { Straddle }
import ../rules/plan { Paper, Plan }
import ../rules/samples { day, named, new_planner, template_named, timed }
import ../rules/templates { templates }
import ./pages { draw_page }
import ./scene { Scene }
import ./sketch { Sketch }

pub type Step = Int where -12 <= it <= 12

pub type Edit =
  | drag(u8, Grip, Step, Step)
  | add(Kind)
  | remove(u8)
  | rule(u8, Ruling)
  | set_hours(u8, Hours)
  | spread(Bool)

pub fn edited(before: Layout, step: Edit) -> Layout {
  count = before.blocks.size
  match step {
    :add(kind) => arrange.with_new(before, kind)
    :spread(is_spread) => before.with_spread(is_spread)
    _ if count == 0 => before
    :drag(which, grip, across, down) => arrange.dragged(before, which % count, grip, across, down)
    :remove(which) => before.without(which % count)
    :rule(which, ruling) =>
      before.with_options(which % count, Options { label: "A rather long label", ruling })
    :set_hours(which, hours) =>
      before.with_options(which % count, Options { ruling: :hours, hours })
  }
}

pub data Design {
  start: u16,
  length: u8,
  first_weekday: Weekday,
  straddle: Straddle,
  has_cover: Bool,
  has_days: Bool,
  paper: Paper,
  monthly: u8,
  weekly: u8,
  daily: u8,
  edits: List<(Section, Edit)>,
}

// The book has up to 64 days, and starts in the four years from December 2027.
pub fn Design.plan(self) -> Plan {
  first = day("2027-12-20") + @start % 1461
  var plan = Plan {
    range: DateRange { first, last: first + 63 - @length % 64 },
    first_weekday: @first_weekday,
    straddle: @straddle,
    has_cover: @has_cover,
    has_days: @has_days,
    paper: @paper,
    monthly: templates(:monthly)[@monthly % 3].layout,
    weekly: templates(:weekly)[@weekly % 3].layout,
    daily: templates(:daily)[@daily % 3].layout,
    entries: entries_from(first),
  }

  for (section, step) in @edits {
    layout = edited(plan.layout(section), step) catch _ { continue }
    plan.set_layout(layout)
  }

  plan
}

// The first day is crowded, and many have nothing. A title of one letter is never cut or wrapped,
// unless it has a time before it.
fn entries_from(first: Int) -> List<Entry> {
  [
    Entry { id: 1, title: "E", repeat: :once(first) },
    Entry { id: 2, title: "B", repeat: :every_few_weeks(1, first), is_on_months: false },
    Entry { id: 3, title: "D", repeat: :every_few_weeks(3, first - 21) },
    Entry { id: 4, title: "A", repeat: :every_few_weeks(4, first) },
    Entry { id: 5, title: "C", repeat: :monthly_date(31) },
    Entry { id: 6, title: "F", repeat: :monthly_weekday(:last, :friday) },
    Entry {
      id: 7,
      title: "G",
      repeat: :weekly_on([:tuesday, :saturday]),
      first_day: first + 8,
      last_day: first + 29,
      breaks: :skips,
    },
    Entry {
      id: 8,
      title: "H",
      repeat: :several_days,
      first_day: first + 9,
      last_day: first + 14,
      breaks: :skips,
    },
    Entry {
      id: 9,
      title: "K",
      repeat: :every_few_weeks(2, first + 11),
      is_on_months: false,
      breaks: :is_break,
    },
    timed(Entry { id: 10, title: "L", repeat: :weekly_on([:monday, :thursday]) }, "20:30-23:00"),
    timed(Entry { id: 11, title: "J", repeat: :every_few_weeks(2, first) }, "09:45-11:10"),
    timed(
      Entry { id: 12, title: "I", repeat: :every_few_weeks(1, first), breaks: :skips },
      "09:00-10:00",
    ),
    timed(Entry { id: 13, title: "P", repeat: :every_few_weeks(4, first) }, "09:00"),
    timed(Entry { id: 14, title: "S", repeat: :monthly_weekday(:first, :monday) }, "06:59-08:00"),
    timed(Entry { id: 15, title: "T", repeat: :monthly_date(2) }, "21:00"),
  ]
}

// 2027 on A5 with the Compact month, and just these entries, each on a date in November. That's
// page 112, and each of its days has five lines.
pub fn compact_november(entries: [(Int, Str)]) -> Plan {
  var plan = Plan { ..new_planner(), monthly: template_named(:monthly, "Compact"), entries: [] }

  for (number, title) in entries {
    plan.put_entry(none, named(title, :once(day("2027-10-31") + number)))
  }

  plan
}

pub fn drawn(plan: Plan, number: Int) -> Sketch {
  book = plan.book()
  draw_page(Scene { plan, book, number })
}
