// Turns a project's time on each day into rounded hours, less what's been billed. Exact and rounded
// times are both in seconds.
import time
import ./calendar { Days }
import ./labels { LabelId }
import ./projects { ProjectId }

// The minutes that hours are rounded to. Each is a whole number of hundredths of an hour.
pub type Step = Int where it is 6 | 15 | 30 | 60

const default_step: Step = 15

// All of a project's time on one day, billed or not.
pub data Work { seconds: Int = 0, reminder: LabelId? = none }

pub type Kind = new | changed

pub data SheetLine {
  date: time.Date,
  kind: Kind,
  exact: Int,
  rounded: Int,
  reminder: LabelId? = none,  // It isn't a text, so that a later mark erases it from a bill too.
}

// `rounding` settles what a bill with a larger step left over, and comes before the lines.
pub data Sheet { rounding: Int, lines: List<SheetLine> }

pub fn Sheet.exact(self) -> Int { @lines.sum(line => line.exact) }

pub fn Sheet.rounded(self) -> Int { @rounding + @lines.sum(line => line.rounded) }

pub data Bill { project: ProjectId, days: Days, step: Step, sheet: Sheet }

spec fn exact_on(lines: [SheetLine], date: time.Date) -> Int {
  lines.sum(line => if line.date == date { line.exact } else { 0 })
}

spec fn billed_on(bills: [Bill], date: time.Date) -> Int {
  bills.sum(bill => exact_on(bill.sheet.lines, date))
}

spec fn are_covering(bills: [Bill], date: time.Date) -> Bool {
  any bill in bills { bill.days.first <= date <= bill.days.last }
}

// The exact time that rounding has left out of the hours. It's below zero if they're ahead.
spec fn left_by_lines(lines: [SheetLine]) -> Int {
  lines.sum(line => line.exact) - lines.sum(line => line.rounded)
}

spec fn left_by_bills(bills: [Bill]) -> Int {
  bills.sum(bill => left_by_lines(bill.sheet.lines) - bill.sheet.rounding)
}

// What's left after rounding to the nearest step, where a half goes up.
spec fn is_remainder(seconds: Int, step: Step) -> Bool { -step * 60 <= 2 * seconds < step * 60 }

// What one project's bills come to.
pub type Ledger {
  covered: Set<time.Date> = Set(),
  billed: Map<time.Date, Int> = Map(),  // The exact time on them for each day.
  owed: Int = 0,                        // Their exact times, less their rounded ones.
  pub readonly step: Step = default_step,
}

// The bills are in the order that she made them.
pub fn Ledger.new(bills: [Bill]) -> Ledger {
  claim every date: time.Date { result.covered.has(date) == are_covering(bills, date) }
  claim every date: time.Date { (result.billed.get(date) else 0) == billed_on(bills, date) }
  claim result.owed == left_by_bills(bills)
  claim result.step == (bills.last()?.step else 15)

  var ledger = Ledger {}
  for bill in bills {
    ledger.covered.extend(bill.days.dates())
    add_up(edit ledger.billed, bill.sheet.lines)
    ledger.owed += bill.sheet.exact() - bill.sheet.rounded()
    ledger.step = bill.step
  }

  ledger
}

fn add_up(edit times: Map<time.Date, Int>, lines: [SheetLine]) {
  claim every date: time.Date {
    (times.get(date) else 0) == ((old times).get(date) else 0) + exact_on(lines, date)
  }

  for line in lines { times.get_or_insert(line.date, 0) += line.exact }
}

// Returns the days that a sheet looks at, in order.
pub fn Ledger.dates_with(self, asked: Days) -> List<time.Date> {
  claim every date: time.Date {
    result.has(date) == (@covered.has(date) or asked.first <= date <= asked.last)
  }

  @covered.union(Set.of(asked.dates())).keys().sorted()
}

// `times` has the project's time on each day that the sheet looks at, in order.
pub fn Ledger.draw_up(self, times: Map<time.Date, Work>, step: Step) -> Sheet {
  // Each day gets just its unbilled time, and no other day gets any.
  claim every date: time.Date {
    exact_on(result.lines, date)
      == if times.get(date) is some(work) { work.seconds - (@billed.get(date) else 0) } else { 0 }
  }

  claim every line in result.lines {
    line.exact != 0 and (line.kind is :changed) == @covered.has(line.date)
  }

  // A row has its own day's reminder.
  claim every line in result.lines {
    times.get(line.date) is some(work) and line.reminder == work.reminder
  }

  // The hours are whole steps, and rounding hasn't piled up at any row.
  claim result.rounding % (step * 60) == 0
    and every line in result.lines { line.rounded % (step * 60) == 0 }
  claim every count in 0..=result.lines.size {
    is_remainder(@owed - result.rounding + left_by_lines(result.lines[..count]), step)
  }

  rounding = round(@owed, step)
  var lines = List<SheetLine>(), owed = @owed - rounding
  for date, work in times {
    invariant owed == @owed - rounding + left_by_lines(lines)

    exact = work.seconds - (@billed.get(date) else 0)
    if exact == 0 { continue }
    rounded = round(owed + exact, step)
    kind: Kind = if @covered.has(date) { :changed } else { :new }
    lines.push(SheetLine { date, kind, exact, rounded, reminder: work.reminder })
    owed += exact - rounded
  }

  Sheet { rounding, lines }
}

// Whatever the earlier bills were, one more brings each of its days to just the time that it has.
pub proof fn no_time_is_billed_twice_or_lost(
  earlier: [Bill],
  times: Map<time.Date, Work>,
  bill: Bill,
) {
  require bill.sheet == Ledger(earlier).draw_up(times, bill.step)
  claim every date, work in times { billed_on(earlier + [bill], date) == work.seconds }
  claim left_by_bills(earlier + [bill]).abs() <= bill.step * 30
}

// A half goes to the greater number, also below zero.
fn round(seconds: Int, step: Step) -> Int {
  claim result % (step * 60) == 0 and is_remainder(seconds - result, step)

  (seconds + step * 30).floor_div(step * 60) * step * 60
}

pub fn hours_text(rounded: Int) -> Text {
  hundredths = rounded.abs() / 36
  "{if rounded < 0 { "-" } else { "" }}{hundredths / 100}.{(hundredths % 100).zero_pad(2)}"
}
