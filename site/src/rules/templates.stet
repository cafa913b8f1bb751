// Layouts to start from. The first of each section is the one that a new planner has.
import ./block { Block, Kind, Nearby, Options, Ruling, Section }
import ./frame { Frame }
import ./layout { Layout }

pub data Template { name: Text, layout: Layout }

pub fn templates(section: Section) -> List<Template> {
  match section {
    :monthly => [wide_month(), month_and_habits(), one_page_month()]
    :weekly => [week_in_boxes(), week_in_columns(), one_page_week()]
    :daily => [timetable(), journal(), two_page_day()]
  }
}

fn template(name: Str, section: Section, pages: Int, take blocks: List<Block>) -> Template {
  layout = Layout.of(section, pages == 2, blocks) catch _ { panic("a template breaks the rules") }
  Template { name, layout }
}

fn plain(kind: Kind, frame: Frame, label: Str = "") -> Block {
  Block { kind, frame, options: Options { label } }
}

fn notes(frame: Frame, label: Str, ruling: Ruling) -> Block {
  Block { kind: :notes, frame, options: Options { label, ruling } }
}

fn small_month(frame: Frame, month: Nearby) -> Block {
  Block { kind: :small_month, frame, options: Options { month } }
}

fn seven_days(ruling: Ruling, frame_at: fn(Int) -> Frame) -> List<Block> {
  List.filled_by(7, place => Block {
    kind: :day(place),
    frame: frame_at(place),
    options: Options { ruling },
  })
}

fn wide_month() -> Template {
  template("Wide calendar", :monthly, pages: 2, blocks: [
    plain(:heading, Frame(0, 0, 12, 3)),
    plain(:calendar, Frame(0, 3, 20, 15)),
    notes(Frame(12, 0, 8, 3), "Focus", :lines),
    small_month(Frame(20, 0, 4, 4), :next),
    notes(Frame(20, 4, 4, 7), "Goals", :checklist),
    notes(Frame(20, 11, 4, 7), "Notes", :dots),
  ])
}

fn month_and_habits() -> Template {
  template("With habits", :monthly, pages: 2, blocks: [
    plain(:heading, Frame(0, 0, 12, 2)),
    plain(:calendar, Frame(0, 2, 12, 16)),
    plain(:agenda, Frame(12, 0, 6, 8), "This month"),
    notes(Frame(18, 0, 6, 8), "Goals", :checklist),
    plain(:habits, Frame(12, 8, 12, 5), "Habits"),
    notes(Frame(12, 13, 12, 5), "Notes", :dots),
  ])
}

fn one_page_month() -> Template {
  template("Compact", :monthly, pages: 1, blocks: [
    plain(:heading, Frame(0, 0, 12, 2)),
    plain(:calendar, Frame(0, 2, 12, 12)),
    notes(Frame(0, 14, 8, 4), "Notes", :dots),
    small_month(Frame(8, 14, 4, 4), :next),
  ])
}

fn week_in_boxes() -> Template {
  days = seven_days(:lines, place => match place {
    0..=2 => Frame(0, 2 + 4 * place, 12, 4)
    3..=4 => Frame(12, 2 + 4 * (place - 3), 12, 4)
    else => Frame(12 + 6 * (place - 5), 10, 6, 4)
  })

  template(
    "Boxes",
    :weekly,
    pages: 2,
    blocks: days + [
      plain(:heading, Frame(0, 0, 12, 2)),
      notes(Frame(12, 0, 12, 2), "This week", :lines),
      notes(Frame(0, 14, 6, 4), "To do", :checklist),
      plain(:habits, Frame(6, 14, 6, 4), "Habits"),
      notes(Frame(12, 14, 12, 4), "Notes", :dots),
    ],
  )
}

fn week_in_columns() -> Template {
  days = seven_days(:hours, place => Frame(3 + 3 * place, 2, 3, 12))
  template(
    "Columns",
    :weekly,
    pages: 2,
    blocks: days + [
      plain(:heading, Frame(0, 0, 12, 2)),
      notes(Frame(12, 0, 12, 2), "This week", :lines),
      notes(Frame(0, 2, 3, 12), "To do", :checklist),
      notes(Frame(0, 14, 12, 4), "Notes", :dots),
      plain(:habits, Frame(12, 14, 6, 4), "Habits"),
      notes(Frame(18, 14, 6, 4), "Next week", :lines),
    ],
  )
}

fn one_page_week() -> Template {
  days = seven_days(:lines, place => Frame(6 * (place % 2), 2 + 4 * (place / 2), 6, 4))
  template(
    "Compact",
    :weekly,
    pages: 1,
    blocks: days + [plain(:heading, Frame(0, 0, 12, 2)), notes(Frame(6, 14, 6, 4), "Notes", :dots)],
  )
}

fn timetable() -> Template {
  template("Timetable", :daily, pages: 1, blocks: [
    plain(:heading, Frame(0, 0, 12, 2)),
    plain(:hours, Frame(0, 2, 7, 16), "Schedule"),
    plain(:agenda, Frame(7, 2, 5, 3), "Today"),
    notes(Frame(7, 5, 5, 6), "To do", :checklist),
    plain(:habits, Frame(7, 11, 5, 3), "Habits"),
    small_month(Frame(7, 14, 5, 4), :current),
  ])
}

fn journal() -> Template {
  template("Journal", :daily, pages: 1, blocks: [
    plain(:heading, Frame(0, 0, 12, 2)),
    plain(:agenda, Frame(0, 2, 6, 3), "Today"),
    notes(Frame(6, 2, 6, 3), "Grateful for", :lines),
    notes(Frame(0, 5, 12, 13), "", :dots),
  ])
}

fn two_page_day() -> Template {
  template("Room to think", :daily, pages: 2, blocks: [
    plain(:heading, Frame(0, 0, 12, 2)),
    plain(:hours, Frame(0, 2, 7, 16), "Schedule"),
    plain(:agenda, Frame(7, 2, 5, 4), "Today"),
    notes(Frame(7, 6, 5, 12), "To do", :checklist),
    notes(Frame(12, 0, 12, 18), "Notes", :squares),
  ])
}
