// Turns a project's time on each day into rounded hours. Exact and rounded times are both seconds.
import time

// The minutes that hours are rounded to. Each is a whole number of hundredths of an hour.
pub type Step = Int where it is 6 | 15 | 30 | 60

pub const default_step: Step = 15

pub data Line { date: time.Date, exact: Int, rounded: Int }
pub data Sheet { lines: List<Line> }

pub fn Sheet.exact(self) -> Int { @lines.sum(line => line.exact) }

pub fn Sheet.rounded(self) -> Int { @lines.sum(line => line.rounded) }

// `times` has the project's time on each day, in order of date.
pub fn draw_up(times: Map<time.Date, Int>, step: Step) -> Sheet {
  var lines = List<Line>(), owed = 0
  for date, exact in times {
    if exact == 0 { continue }
    rounded = round(owed + exact, step)
    lines.push(Line { date, exact, rounded })
    owed += exact - rounded
  }

  Sheet { lines }
}

// A half goes to the greater number, also below zero.
fn round(seconds: Int, step: Step) -> Int { (seconds + step * 30).floor_div(step * 60) * step * 60 }

pub fn hours_text(rounded: Int) -> Text {
  hundredths = rounded.abs() / 36
  "{if rounded < 0 { "-" } else { "" }}{hundredths / 100}.{(hundredths % 100).zero_pad(2)}"
}
