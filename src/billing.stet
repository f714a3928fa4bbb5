// Works out what she'd bill from what's stored, and records it.
import time
import ./calendar { Calendar, Days }
import ./day
import ./projects { ProjectId }
import ./protocol { SheetRequest }
import ./rejection { Rejection }
import ./sheets { Bill, Ledger, Sheet, Step }
import ./state { State }

const max_covered_days = 3_660

// The seconds of one day that TOTALS gives a project, and those that UNSORTED adds up to.
data DayTime { worked: Int = 0, unsorted: Int = 0 }

fn time_on(state: State, project: ProjectId, date: time.Date, calendar: Calendar) -> DayTime {
  [period] = calendar.elapsed(Days { first: date, last: date })[..] else return DayTime {}
  entries = day.work_out(state, period, calendar.present()).entries
  DayTime {
    worked: entries.count(entry => entry.owner == :project(project)),
    unsorted: entries.count(entry => entry.basis is :unsorted),
  }
}

// A request, along with what its project's bills add to it.
data Plan { project: ProjectId, ledger: Ledger, step: Step, dates: List<time.Date> }

fn plan_for(state: State, request: SheetRequest) -> Plan {
  project = state.projects.find(request.project) else fail Rejection.project
  ledger = Ledger(state.bills_of(project))
  Plan {
    project,
    step: request.step else ledger.step,
    dates: ledger.dates_with(request.days),
    ledger,
  }
}

// Also returns the unsorted time of the days that she asked for.
pub fn preview(state: State, request: SheetRequest, calendar: Calendar) -> (Sheet, Int) {
  plan = plan_for(state, request)
  var times = Map<time.Date, Int>(), unsorted = 0
  for date in plan.dates {
    found = time_on(state, plan.project, date, calendar)
    times[date] = found.worked
    if request.days.has(date) { unsorted += found.unsorted }
  }

  (plan.ledger.draw_up(times, plan.step), unsorted)
}

// Returns the reply.
pub fn record(edit state: State, request: SheetRequest, calendar: Calendar) -> Text {
  plan = plan_for(state, request)
  if calendar.whole_days(request.days).to > calendar.present() { fail Rejection.open }
  times = Map.of(plan.dates, date => (date, time_on(state, plan.project, date, calendar).worked))
  sheet = plan.ledger.draw_up(times, plan.step)
  if sheet.lines.is_empty() { fail Rejection.empty }
  if plan.dates.size > max_covered_days { fail Rejection.full }
  hours = sheets.hours_text(sheet.rounded())
  id = state.add_bill(Bill { project: plan.project, days: request.days, step: plan.step, sheet })
  "OK #{id} billed {hours}"
}
