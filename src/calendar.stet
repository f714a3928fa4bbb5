// Her local days and clock times, as seconds from 1970.
import time
import zone { Zone }

const offset_signs = ascii_set("+-")

// It includes `from`, and not `to`.
pub data Period { from: Int, to: Int } where from <= to

// Both days are included.
pub data Days { first: time.Date, last: time.Date }

pub fn Days.count(self) -> Int { time.days_between(@first, @last) + 1 }

pub fn Days.has(self, date: time.Date) -> Bool { @first <= date <= @last }

pub fn Days.dates(self) -> List<time.Date> { @first.through(@last) }

// Adds the day before and the day after, unless the calendar has no such whole day.
pub fn Days.with_neighbors(self) -> Days {
  after = if @last.plus_days(2) is none { none } else { @last.plus_days(1) }
  Days { first: @first.plus_days(-1) else @first, last: after else @last }
}

pub data Calendar { zone: Zone, now: Moment }

pub fn second_of(moment: Moment) -> Int { moment.ms().floor_div(1_000) }

pub fn Calendar.present(self) -> Int { second_of(@now) }

pub fn Calendar.parse_day(self, word: Str) -> time.Date? {
  today = @zone.to_local(@now).date
  date = try match word.lower_ascii() {
    "today" => today
    "yesterday" => today.plus_days(-1)
    else => time.Date.parse(word)
  }

  // A day ends where the next begins, so the calendar's last has no end.
  if date.plus_days(1) is none { none } else { date }
}

// When the clocks change, this isn't 24 hours.
pub fn Calendar.whole_day(self, date: time.Date) -> Period {
  next = date.plus_days(1) else panic("parse_day refuses the last day")
  Period { from: second_of(@zone.start_of_day(date)), to: second_of(@zone.start_of_day(next)) }
}

pub fn Calendar.whole_days(self, days: Days) -> Period {
  Period { from: @whole_day(days.first).from, to: @whole_day(days.last).to }
}

// Reads HH:MM or HH:MM:SS, where 24:00 is the day's end. It may end with an offset such as +01:00,
// which it needs in the hour that comes twice. Returns none for a time that the clocks didn't show.
pub fn Calendar.parse_time(self, date: time.Date, word: Str) -> Int? {
  if word is "24:00" | "24:00:00" { return @whole_day(date).to }
  split_at = word.bytes.find_in(offset_signs) else word.size
  (clock, offset) = (word[..split_at], word[split_at..])
  if clock.has('.') { return none }
  moments: List<Moment> = match @zone.to_moment(zone.LocalTime {
    date,
    time: try time.TimeOfDay.parse(clock),
  }) {
    :unique(moment) => [moment]
    :ambiguous(earlier, later) => [earlier, later]
    :skipped(_, _) => []
  }

  [moment] = moments.filter(it => offset.is_empty() or @zone.format("%:z", it) == offset)[..]
    else return none
  second_of(moment)
}

// Returns the part of each day that has already passed.
pub fn Calendar.elapsed(self, days: Days) -> List<Period> {
  now = @present()
  days.first.through(days.last)
    .map(date => @whole_day(date))
    .filter(day => day.from < now)
    .map(day => Period { from: day.from, to: min(day.to, now) })
}

// A time that the clocks show twice, as they go back, ends with its offset from UTC.
pub fn Calendar.time_text(self, second: Int) -> Text {
  moment = Moment.from_seconds(second)
  is_ambiguous = @zone.to_moment(@zone.to_local(moment)) is :ambiguous(_, _)
  if is_ambiguous { return @zone.format("%F %T%:z", moment) }

  // The zone's own `format` clamps a moment that's before the year 0 in UTC.
  zone.format("%F %T", moment + Duration.from_seconds(@zone.offset_at(moment).seconds))
}

pub fn duration_text(seconds: Int) -> Text {
  (sign, size) = (if seconds < 0 { "-" } else { "" }, seconds.abs())
  "{sign}{size / 3_600}:{(size / 60 % 60).zero_pad(2)}:{(size % 60).zero_pad(2)}"
}
