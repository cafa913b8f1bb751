import ./samples { day, range }

expect weekday_of(day("2027-01-08")) == :friday
expect weekday_of(day("1900-01-01")) == :monday
expect date_text(day("2028-02-29")) == "29 Feb 2028"

test "a week starts on the chosen weekday" (any_day: PlannerDay, first_weekday: Weekday) {
  expect date_of(week_of(any_day, first_weekday)).weekday() == Int(first_weekday) + 1
}

test "weeks are numbered by the ISO week that has most of their days" {
  expect week_number(day("2026-12-28")) == 53
  expect week_number(day("2027-01-04")) == 1
  expect week_number(day("2027-01-03")) == 1
  expect week_number(day("2027-01-01")) == 1
  expect week_number(day("2026-12-31")) == 53
}

test "a month has four to six rows" {
  february = Month { year: 2027, number: 2 }
  expect february.weeks(:monday).map(week => date_of(week).day) == [1, 8, 15, 22]
  expect february.weeks(:sunday).map(week => date_of(week).day) == [31, 7, 14, 21, 28]
  expect Month { year: 2027, number: 5 }.weeks(:monday).size == 6
}

test "a range counts its leap days" {
  expect range("2028-01-01", "2028-12-31").length() == 366
  expect range("2100-01-01", "2100-12-31").length() == 365
  expect range("2000-02-28", "2000-03-01").days().map(it => date_of(it).day) == [28, 29, 1]
}

test "a range has every month that it touches" {
  winter = range("2027-12-31", "2028-02-01")
  expect winter.months().map(it => it.title()) == ["December 2027", "January 2028", "February 2028"]
  expect winter.years() == "2027–2028"
}

test "a range is refused just past each limit" {
  expect range("2027-01-01", "2029-12-31").length() == 1096
  expect range("2027-01-01", "2030-01-01") fails RangeProblem.too_long
  expect range("2027-01-02", "2027-01-01") fails RangeProblem.backward
  expect range("1900-01-01", "1900-01-01").length() == 1
  expect range("1899-12-31", "1900-01-01") fails RangeProblem.far_off
  expect range("2999-12-31", "2999-12-31").length() == 1
  expect range("2999-12-31", "3000-01-01") fails RangeProblem.far_off
}
