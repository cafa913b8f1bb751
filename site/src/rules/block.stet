// The blocks that layouts are made of.
import ./book { Part }
import ./calendar { DateRange, Day, Month, Place, Weekday }
import ./frame { Frame, page_columns }

pub table Section | title: Str {
  monthly         | "Monthly"
  weekly          | "Weekly"
  daily           | "Daily"
}

pub table Kind      | title: Str       | min_width: Int | min_height: Int {
  heading           | "Heading"        | 3              | 2
  calendar          | "Calendar"       | 8              | 8
  day(place: Place) | "Day"            | 3              | 2
  small_month       | "Small calendar" | 3              | 3
  hours             | "Hour ruler"     | 3              | 4
  habits            | "Habit grid"     | 4              | 3
  agenda            | "Entry list"     | 3              | 2
  notes             | "Notes"          | 2              | 2
}

// The blocks that carry the dates and the page references, which a layout can't do without.
pub fn Kind.is_required(self) -> Bool { self is :calendar | :day(_) }

// The label that a new block has. The kinds that print their own captions have none.
pub fn Kind.usual_label(self) -> Text {
  match self {
    :hours => "Schedule"
    :habits => "Habits"
    :agenda => "Entries"
    :notes => "Notes"
    :heading | :calendar | :day(_) | :small_month => ""
  }
}

pub fn Kind.has_label(self) -> Bool { not @usual_label().is_empty() }

// A weekly layout takes no block that would print its dates a second time.
pub table allows(section: Section, kind: Kind) -> Bool {
  _                  | :heading or :hours or :habits or :notes => true
  :monthly           | :calendar                               => true
  :weekly            | :day(_)                                 => true
  :monthly or :daily | :small_month or :agenda                 => true
  _                  | _                                       => false
}

// A month's habit grid has 31 columns, so it needs more room than a week's.
pub fn Kind.min_width_in(self, section: Section) -> Int {
  if self == :habits and section == :monthly { 10 } else { @min_width }
}

pub table Ruling | title: Str {
  lines          | "Lines"
  dots           | "Dots"
  squares        | "Squares"
  checklist      | "Checklist"
  hours          | "Hours"
  blank          | "Blank"
}

pub table Nearby | title: Str {
  previous       | "Last month"
  current        | "This month"
  next           | "Next month"
}

pub fn Nearby.from(self, month: Month) -> Month {
  match self {
    :previous => month.previous()
    :current => month
    :next => month.next()
  }
}

pub type Hour = Int where 0 <= it <= 24
pub data Hours { from: Hour, to: Hour } where from < to

// What the person can choose about a block. Each kind reads only the options that suit it.
pub data Options {
  label: Text = "",
  ruling: Ruling = :lines,
  hours: Hours = Hours { from: 7, to: 21 },
  habits: Text = "Move\nRead\nSleep by 11",
  month: Nearby = :current,
}

pub data Block { kind: Kind, frame: Frame, options: Options = Options {} }

pub fn Block.is_on(self, part: Part) -> Bool {
  if part == :second_half { @frame.right > page_columns } else { @frame.left < page_columns }
}

// Returns the date that this block prints in a week. A day outside the range is left undated.
pub fn Block.date_in(self, week: Int, range: DateRange) -> Day? {
  claim every day: Day {
    (result == day) == (@kind is :day(it) and day == week + it and range.first <= day <= range.last)
  }

  :day(place) = @kind else return none
  if range.first - place <= week <= range.last - place { week + place } else { none }
}

// What the designer calls a block, such as "Tuesday" or "Notes: To do".
pub fn Block.name(self, first_weekday: Weekday) -> Text {
  if @kind is :day(place) { return Weekday.all[(Int(first_weekday) + place) % 7].title }
  label = @options.label.trim()
  if label.is_empty() or label == @kind.title { @kind.title } else { "{@kind.title}: {label}" }
}
