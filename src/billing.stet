// Works out what she'd bill from what's stored, and records it.
import time
import ./calendar { Calendar, Days }
import ./day
import ./projects { ProjectId }
import ./protocol { SheetRequest }
import ./rejection { Rejection }
import ./reminders
import ./sheets { Bill, Ledger, Sheet, Step, Work }
import ./state { State }

const max_covered_days = 3_660

// What TOTALS gives a project of one day, and the seconds that UNSORTED adds up to.
data DayTime { worked: Work = Work {}, unsorted: Int = 0 }

fn time_on(state: State, project: ProjectId, date: time.Date, calendar: Calendar) -> DayTime {
  [period] = calendar.elapsed(Days { first: date, last: date })[..] else return DayTime {}
  entries = day.work_out(state, period, calendar.present()).entries
  DayTime {
    worked: Work {
      seconds: entries.count(entry => entry.owner == :project(project)),
      reminder: reminders.pick(entries, project, state.labels),
    },
    unsorted: entries.count(entry => entry.basis is :unsorted),
  }
}

// A request, along with what its project's bills add to it.
data Plan { project: ProjectId, ledger: Ledger, step: Step, dates: List<time.Date> }

fn plan_for(state: State, request: SheetRequest) -> Plan {
  project = state.projects.find(request.project) else fail Rejection.project
  ledger = Ledger(state.bills_of(project))
  Plan {
    project,
    step: request.step else ledger.step,
    dates: ledger.dates_with(request.days),
    ledger,
  }
}

// Also returns the unsorted time of the days that she asked for.
pub fn preview(state: State, request: SheetRequest, calendar: Calendar) -> (Sheet, Int) {
  plan = plan_for(state, request)
  var times = Map<time.Date, Work>(), unsorted = 0
  for date in plan.dates {
    found = time_on(state, plan.project, date, calendar)
    times[date] = found.worked
    if request.days.has(date) { unsorted += found.unsorted }
  }

  (plan.ledger.draw_up(times, plan.step), unsorted)
}

// The days that have been worked out for one BILL, each as of its own version.
pub type Tally { days: Map<time.Date, TalliedDay> = Map() }

data TalliedDay { version: day.Version, worked: Work }

pub fn Tally.new() -> Tally { Tally {} }

fn version_of(state: State, date: time.Date, calendar: Calendar) -> day.Version {
  day.version(state, calendar.whole_day(date), calendar.present())
}

// Returns the days that it lacks, or that may have changed since.
fn Tally.stale(self, state: State, plan: Plan, calendar: Calendar) -> List<time.Date> {
  plan.dates.filter(date => @days.get(date)?.version != version_of(state, date, calendar))
}

fn Tally.update(
  edit self,
  state: State,
  project: ProjectId,
  dates: [time.Date],
  calendar: Calendar,
) {
  for date in dates {
    worked = time_on(state, project, date, calendar).worked
    @days[date] = TalliedDay { version: version_of(state, date, calendar), worked }
  }
}

fn Tally.worked_on(self, date: time.Date) -> Work {
  @days.get(date)?.worked else panic("the tally was brought up to date")
}

// Does the long part of a BILL, which only reads.
pub fn prepare(
  state: State,
  request: SheetRequest,
  calendar: Calendar,
  take tally: Tally,
) -> Tally {
  plan = plan_to_bill(state, request, calendar)
  tally.update(state, plan.project, tally.stale(state, plan, calendar), calendar)
  tally
}

// Records the sheet as it is now, and returns the reply. Returns none, and changes nothing, if that
// would take working out more than `max_days` that the tally doesn't have right.
pub fn record(
  edit state: State,
  request: SheetRequest,
  calendar: Calendar,
  take tally: Tally,
  max_days: Int,
) -> Text? {
  // It changes nothing that a day is worked out from, and no earlier bill.
  claim identical(state.samples, (old state).samples)
    and identical(state.labels, (old state).labels)
  claim identical(state.window_rules, (old state).window_rules)
    and identical(state.corrections, (old state).corrections)
  claim identical(state.projects, (old state).projects)
  claim every id: Int {
    if (old state).bills.row(id) is some(bill) { state.bills.row(id) == bill }
  }

  // A BILL that's accepted is stored, for just the days that she gave.
  claim if succeeds and result is not none {
    any id: Int {
      (old state).bills.row(id) is none
        and state.bills.row(id)?.days == request.days
        and state.bills.differs_only_at((old state).bills, id)
    }
  } else {
    identical(state.bills, (old state).bills)
  }

  plan = plan_to_bill(state, request, calendar)
  stale = tally.stale(state, plan, calendar)
  if stale.size > max_days { return none }
  tally.update(state, plan.project, stale, calendar)
  sheet = plan.ledger.draw_up(Map.of(plan.dates, date => (date, tally.worked_on(date))), plan.step)
  if sheet.lines.is_empty() { fail Rejection.empty }
  if plan.dates.size > max_covered_days { fail Rejection.full }
  hours = sheets.hours_text(sheet.rounded())
  id = state.add_bill(Bill { project: plan.project, days: request.days, step: plan.step, sheet })
  "OK #{id} billed {hours}"
}

fn plan_to_bill(state: State, request: SheetRequest, calendar: Calendar) -> Plan {
  plan = plan_for(state, request)
  if calendar.whole_days(request.days).to > calendar.present() { fail Rejection.open }
  plan
}
