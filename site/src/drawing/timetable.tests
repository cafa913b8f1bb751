// Reads entries back from the hour rulers of whole pages.
import ../rules/block { Block, Hours, Kind, Options }
import ../rules/entry { Entry }
import ../rules/frame { Frame }
import ../rules/layout { Layout }
import ../rules/plan { Plan }
import ../rules/samples { busy_day, day, once, planner_with, swimming, template_named }
import ./designs { drawn }
import ./sketch { Sketch }

fn in_columns(entries: [Entry]) -> Plan {
  Plan { ..planner_with(entries), weekly: template_named(:weekly, "Columns") }
}

// Each line of an entry, after the hour that it's beside, or after "list" if there's none.
fn places(page: Sketch) -> List<Text> {
  page.labels.filter(it => it.style == :entry).map(line => {
    hour = page.labels.last_where(
      it => it.style == :quiet
        and it.area.y <= line.area.y
        and 0.0 < line.x() - it.area.right() < 2.0
    )

    "{hour?.text else "list"}: {line.text}"
  })
}

// Where each shade starts and ends, in rows from the head of the page's first ruler.
fn shades(page: Sketch) -> List<Text> {
  tops = page.labels.filter(it => it.style == :quiet).map(it => it.area.y)
  page.shapes
    .filter(it => it.paint == :shade)
    .map(
      it => [it.area.y, it.area.bottom()]
        .map(y => ((y - tops[0]) / (tops[1] - tops[0])).to_fixed(2))
        .join(" to ")
    )
}

test "a timed entry leaves the list for its row, and is shaded to scale" {
  page = drawn(in_columns([swimming]), 94)
  expect places(page) == ["16: 16:30 Swimming"] and shades(page) == ["9.50 to 10.25"]
}

test "a ruler takes the entries that start within its hours, and its shades stop at its foot" {
  var plan = in_columns([
    once("Run", "2027-09-08", at: "06:59"),
    once("Call", "2027-09-08", at: "07:00"),
    once("Film", "2027-09-08", at: "20:59-23:00"),
    once("Pills", "2027-09-08", at: "21:00"),
  ])

  expect places(drawn(plan, 94))
    == ["list: 06:59 Run", "list: 21:00 Pills", "07: 07:00 Call", "20: 20:59 Film"]
  expect shades(drawn(plan, 94)) == ["13.98 to 14.00"]

  longer = Options { ruling: :hours, hours: Hours { from: 6, to: 22 } }
  plan.set_layout(plan.weekly.with_options(2, longer))
  expect places(drawn(plan, 94))
    == ["06: 06:59 Run", "07: 07:00 Call", "20: 20:59 Film", "21: 21:00 Pills"]
}

test "a row of two hours holds both" {
  plan = Plan {
    ..planner_with([once("Vet", "2027-09-09", at: "08:59")]),
    weekly: template_named(:weekly, "Compact").with_options(0, Options { ruling: :hours }),
  }

  page = drawn(plan, plan.book().page_of(:week(day("2027-09-06"))) else panic("no such week"))
  expect page.texts(:quiet)[..7].join(" ") == "07 09 11 13 15 17 19"
  expect places(page) == ["07: 08:59 Vet"]
}

test "a row wraps, cuts and counts as a list does" {
  expect places(drawn(in_columns(busy_day + [once("Tax", "2027-09-09", at: "09:45")]), 95))
    == ["list: Bins", "list: Rent", "09: 09:00 Vet", "09: +2 more", "17: 17:00 Piano"]
  long = once("Parent-teacher conference", "2027-09-09", at: "17:30")
  expect places(drawn(in_columns([long]), 95)) == ["17: 17:30 Parent-teacher", "17: conference"]
  expect places(drawn(in_columns([long, busy_day[0]]), 95))
    == ["17: 17:00 Piano", "17: 17:30 Parent-teach…"]
}

test "a daily page's ruler takes the timed entries from its list" {
  page = drawn(Plan { ..planner_with(busy_day), has_days: true }, 383)
  expect places(page)
    == ["09: 09:00 Vet", "09: 09:00 Bank", "17: 17:00 Piano", "list: Bins", "list: Rent"]

  // Only row 09 has a line where its half hour would be.
  expect page.strokes.count(it => it.pen == :dotted) == 13
}

fn ruled(kind: Kind, frame: Frame, from: Int, to: Int) -> Block {
  Block { kind, frame, options: Options { ruling: :hours, hours: Hours { from, to } } }
}

test "two daily rulers both show an hour that they share, and a facing list leaves it out" {
  plan = Plan {
    ..planner_with(busy_day + [once("Lunch", "2027-09-09", at: "12:00-13:00")]),
    has_days: true,
    daily: Layout.of(:daily, true, [
      ruled(:hours, Frame(0, 0, 6, 18), 7, 10),
      ruled(:hours, Frame(6, 0, 6, 18), 9, 13),
      ruled(:notes, Frame(12, 0, 6, 18), 7, 21),
      Block { kind: :agenda, frame: Frame(18, 0, 6, 18) },
    ]),
  }

  left = plan.book().page_of(:day(day("2027-09-09"))) else panic("no such day")
  expect places(drawn(plan, left))
    == ["09: 09:00 Vet", "09: 09:00 Bank", "09: 09:00 Vet", "09: 09:00 Bank", "12: 12:00 Lunch"]
  expect places(drawn(plan, left + 1)) == ["list: Bins", "list: Rent", "list: 17:00 Piano"]
  expect shades(drawn(plan, left + 1)).is_empty()
}
