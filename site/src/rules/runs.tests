import ./samples { day, named, once, planner_with, range, several_days, timed, trimmed }

fn list_of(plan: Plan, number: Int) -> List<Text> {
  runs_in(plan, Month { year: 2027, number }).map(run => run.text())
}

test "a run is listed once in each month, and is trimmed to the month and the book" {
  plan = planner_with([
    several_days("Autumn break", "2027-10-25", "2027-11-05"),
    several_days("Ski trip", "2027-12-31", "2028-01-03"),
  ])

  expect list_of(plan, 10) == ["Mon 25 – Sun 31 · Autumn break"]
  expect list_of(plan, 11) == ["Mon 1 – Fri 5 · Autumn break"]
  expect list_of(plan, 12) == ["Fri 31 · Ski trip"]
  expect plan.entries.map(it => plan.days_of(it).size) == [12, 1]
  expect list_of(Plan { ..plan, range: range("2027-10-27", "2027-10-28") }, 10)
    == ["Wed 27 – Thu 28 · Autumn break"]
}

test "a run stands at its first day, and only an entry of several days makes one" {
  plan = planner_with([
    named("Vet", :once(day("2027-03-02"))),
    several_days("Camp", "2027-03-01", "2027-03-03"),
    several_days("Camp", "2027-03-04", "2027-03-05"),
    trimmed(named("Gym", :weekly_on([:monday, :tuesday])), "2027-03-08", "2027-03-09"),
    Entry { ..several_days("Pills", "2027-03-01", "2027-03-09"), is_on_months: false },
  ])

  expect list_of(plan, 3).join(", ")
    == "Mon 1 – Wed 3 · Camp, Tue 2 · Vet, Thu 4 – Fri 5 · Camp, Mon 8 · Gym, Tue 9 · Gym"
}

test "several days can be more than a book holds" {
  plan = planner_with([several_days("Life", "1900-01-01", "2999-12-31")])
  expect list_of(plan, 2) == ["Mon 1 – Sun 28 · Life"]
}

test "a break splits the run of an entry that skips it" {
  plan = planner_with([
    Entry { ..several_days("Course", "2027-03-01", "2027-03-12"), breaks: :skips },
    Entry {
      ..named("Closed", :weekly_on([:tuesday, :sunday])),
      is_on_months: false,
      breaks: :is_break,
    },
  ])

  expect list_of(plan, 3).join(", ")
    == "Mon 1 · Course, Wed 3 – Sat 6 · Course, Mon 8 · Course, Wed 10 – Fri 12 · Course"
}

test "a month's list has only an entry's start, and each day's are in order of time" {
  plan = planner_with([
    timed(several_days("Camp", "2027-03-03", "2027-03-05"), "09:00-15:00"),
    once("Dentist", "2027-03-03", at: "08:00-08:30"),
  ])

  expect list_of(plan, 3) == ["Wed 3 · 08:00 Dentist", "Wed 3 – Fri 5 · 09:00 Camp"]
}
