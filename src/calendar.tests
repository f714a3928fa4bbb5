// It's half past midnight on 2027-11-02 in Berlin, and still the day before in UTC.
fn berlin() -> Calendar {
  Calendar {
    zone: zone.parse_posix("CET-1CEST,M3.5.0,M10.5.0/3") else panic("not a zone"),
    now: time.parse("2027-11-01T23:30:00Z") else panic("not a time"),
  }
}

fn day(word: Str) -> time.Date { berlin().parse_day(word) else panic("not a day") }

fn lengths(first: Str, last: Str) -> List<Text> {
  periods = berlin().elapsed(Days { first: day(first), last: day(last) })
  periods.map(period => duration_text(period.to - period.from))
}

expect day("Today") == day("2027-11-02") and day("yesterday") == day("2027-11-01")
expect berlin().parse_day(each("2027-02-30", "9999-12-31", "monday")) is none

expect lengths("2027-03-27", "2027-03-28") == ["24:00:00", "23:00:00"]
expect lengths("2027-10-31", "2027-11-05") == ["25:00:00", "24:00:00", "0:30:00"]
expect lengths("0000-01-01", "0000-01-01") == ["24:00:00"]

test "the hour that comes twice is shown with its offset" {
  midnight = berlin().whole_day(day("2027-10-31")).from
  expect [1, 2, 3, 4].map(hours => berlin().time_text(midnight + hours * 3_600)) == [
    "2027-10-31 01:00:00",
    "2027-10-31 02:00:00+02:00",
    "2027-10-31 02:00:00+01:00",
    "2027-10-31 03:00:00",
  ]
}

test "a time has to name one moment" {
  (spring, fall) = (day("2027-03-28"), day("2027-10-31"))
  midnight = berlin().whole_day(fall).from
  expect berlin().parse_time(fall, "00:01:02") == midnight + 62
  expect berlin().parse_time(fall, "02:00+02:00") == midnight + 2 * 3_600
  expect berlin().parse_time(fall, "02:00+01:00") == midnight + 3 * 3_600
  expect berlin().parse_time(fall, "24:00") == midnight + 25 * 3_600
  expect berlin().parse_time(fall, each("02:00", "09:00+02:00", "24:01", "09:00:00.5", "")) is none
  expect berlin().parse_time(spring, "02:30") is none
}
