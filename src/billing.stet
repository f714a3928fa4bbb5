// Works out what she'd bill from what's stored.
import time
import ./calendar { Calendar, Days }
import ./day
import ./projects { ProjectId }
import ./protocol { SheetRequest }
import ./rejection { Rejection }
import ./sheets { Sheet }
import ./state { State }

// The seconds of one day that TOTALS gives a project, and those that UNSORTED adds up to.
data DayTime { worked: Int = 0, unsorted: Int = 0 }

fn time_on(state: State, project: ProjectId, date: time.Date, calendar: Calendar) -> DayTime {
  [period] = calendar.elapsed(Days { first: date, last: date })[..] else return DayTime {}
  entries = day.work_out(state, period, calendar.present()).entries
  DayTime {
    worked: entries.count(entry => entry.owner == :project(project)),
    unsorted: entries.count(entry => entry.basis is :unsorted),
  }
}

// Also returns the unsorted time of the days that she asked for.
pub fn preview(state: State, request: SheetRequest, calendar: Calendar) -> (Sheet, Int) {
  project = state.projects.find(request.project) else fail Rejection.project
  var times = Map<time.Date, Int>(), unsorted = 0
  for date in request.days.dates() {
    found = time_on(state, project, date, calendar)
    times[date] = found.worked
    unsorted += found.unsorted
  }

  (sheets.draw_up(times, request.step else sheets.default_step), unsorted)
}
