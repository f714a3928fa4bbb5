// Helpers that read and write the times in tests. They call none of the program's code, so the slow
// models can use them.
import time

// A Desk is at noon on this day, and a scene's server starts on the morning after it.
pub const test_day = "2027-02-28"

// Takes HH:MM or HH:MM:SS, in UTC.
pub fn at(time_of_day: Str, date: Str = test_day) -> Moment {
  seconds = if time_of_day.count(":") == 1 { ":00" } else { "" }
  time.parse("{date}T{time_of_day}{seconds}Z") else panic("not a time")
}

pub fn date_of(moment: Moment) -> Text { "{moment}"[..10] }

// Returns HH:MM:SS.
pub fn clock(moment: Moment) -> Text { "{moment}"[11..19] }

// Returns H:MM:SS, as a reply has it.
pub fn duration_of(seconds: Int) -> Text {
  past_the_hour = clock(Moment.from_seconds(seconds.abs()))[2..]
  "{if seconds < 0 { "-" } else { "" }}{seconds.abs() / 3_600}{past_the_hour}"
}

pub fn seconds_in(duration: Str) -> Int {
  parts = duration.split(':').map(part => part.to_int() else panic("not a number"))
  parts[0] * 3_600 + parts[1] * 60 + parts[2]
}
