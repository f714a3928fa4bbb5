// Turns a project's time on each day into rounded hours, less what's been billed. Exact and rounded
// times are both in seconds.
import time
import ./calendar { Days }
import ./projects { ProjectId }

// The minutes that hours are rounded to. Each is a whole number of hundredths of an hour.
pub type Step = Int where it is 6 | 15 | 30 | 60

const default_step: Step = 15

pub type Kind = new | changed
pub data Line { date: time.Date, kind: Kind, exact: Int, rounded: Int }

// `rounding` settles what a bill with a larger step left over, and comes before the lines.
pub data Sheet { rounding: Int, lines: List<Line> }

pub fn Sheet.exact(self) -> Int { @lines.sum(line => line.exact) }

pub fn Sheet.rounded(self) -> Int { @rounding + @lines.sum(line => line.rounded) }

pub data Bill { project: ProjectId, days: Days, step: Step, sheet: Sheet }

// What one project's bills come to.
pub type Ledger {
  covered: Set<time.Date> = Set(),
  billed: Map<time.Date, Int> = Map(),  // The exact time on them for each day.
  owed: Int = 0,                        // Their exact times, less their rounded ones.
  pub readonly step: Step = default_step,
}

// The bills are in the order that she made them.
pub fn Ledger.new(bills: [Bill]) -> Ledger {
  var ledger = Ledger {}
  for bill in bills {
    ledger.covered.extend(bill.days.dates())
    for line in bill.sheet.lines { ledger.billed.get_or_insert(line.date, 0) += line.exact }
    ledger.owed += bill.sheet.exact() - bill.sheet.rounded()
    ledger.step = bill.step
  }

  ledger
}

// Returns the days that a sheet looks at, in order.
pub fn Ledger.dates_with(self, asked: Days) -> List<time.Date> {
  @covered.union(Set.of(asked.dates())).keys().sorted()
}

// `times` has the project's time on each day that the sheet looks at, in order.
pub fn Ledger.draw_up(self, times: Map<time.Date, Int>, step: Step) -> Sheet {
  rounding = round(@owed, step)
  var lines = List<Line>(), owed = @owed - rounding
  for date, seconds in times {
    exact = seconds - (@billed.get(date) else 0)
    if exact == 0 { continue }
    rounded = round(owed + exact, step)
    lines.push(Line {
      date,
      kind: if @covered.has(date) { :changed } else { :new },
      exact,
      rounded,
    })

    owed += exact - rounded
  }

  Sheet { rounding, lines }
}

// A half goes to the greater number, also below zero.
fn round(seconds: Int, step: Step) -> Int { (seconds + step * 30).floor_div(step * 60) * step * 60 }

pub fn hours_text(rounded: Int) -> Text {
  hundredths = rounded.abs() / 36
  "{if rounded < 0 { "-" } else { "" }}{hundredths / 100}.{(hundredths % 100).zero_pad(2)}"
}
