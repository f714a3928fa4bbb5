// The commands that only read. Each returns a table.
import unicode
import ./account { Entry }
import ./billing
import ./calendar { Calendar, Days, Period, duration_text }
import ./day
import ./interruptions
import ./labels { LabelId }
import ./protocol { Query, SheetRequest, Verb }
import ./rejection { Rejection }
import ./sheets { Sheet, hours_text }
import ./state { State }
import ./stretches

type Row = List<Text>

// Returns the reply, which is OK and a count of the lines that follow.
pub fn run(state: State, query: Query, calendar: Calendar) -> Text {
  rows = match query {
    :help => help()
    :totals(days) => totals(state, days, calendar)
    :screens(days) => screens(state, days, calendar)
    :stretches(days) => long_stretches(state, days, calendar)
    :interruptions(days) => interrupted_work(state, days, calendar)
    :timeline(days) => calendar.elapsed(days).flat_map(period => timeline(state, period, calendar))
    :unsorted(days) => unsorted(state, days, calendar)
    :rules => rules(state)
    :fixes(days) => fixes(state, days, calendar)
    :sheet(request) => preview(state, request, calendar)
    :bills => bills(state)
    :bill(id) => sheet_rows(state, (state.bills.get(id) else fail Rejection.missing).sheet)
  }

  "OK {rows.size}\n{unicode.format_table(rows, [])}".trim_end()
}

fn help() -> List<Row> {
  Verb.all.map(verb => ["{verb.name.upper_ascii()} {verb.arguments}", "{verb.purpose}"])
}

// The longest comes first.
fn ranked(times: List<(Text, Int)>) -> List<Row> {
  times
    .sorted_by(((name, seconds)) => (-seconds, name[..]))
    .map(((name, seconds)) => [duration_text(seconds), name])
}

fn totals(state: State, days: Days, calendar: Calendar) -> List<Row> {
  times = day.totals(state, calendar.elapsed(days), calendar.present())
  ranked(times.map((owner, seconds) => (state.projects.name_of(owner), seconds)))
}

fn screens(state: State, days: Days, calendar: Calendar) -> List<Row> {
  var times = Map<Text, Int>()
  for period in calendar.elapsed(days) {
    worked = day.work_out(state, period, calendar.present())
    for entry in worked.entries {
      if entry.focus.sight() is some(sight) { times.increment(worked.screens[sight.screen]) }
    }
  }

  ranked(times.map((screen, seconds) => (screen, seconds)))
}

fn long_stretches(state: State, days: Days, calendar: Calendar) -> List<Row> {
  found = stretches.find(day.spans(state, calendar.elapsed(days), calendar.present()))
  found.filter(stretch => stretch.is_long()).map(stretch => [
    calendar.time_text(stretch.from),
    duration_text(stretch.seconds()),
    state.projects.name_of(:project(stretch.project)),
  ])
}

fn interrupted_work(state: State, days: Days, calendar: Calendar) -> List<Row> {
  asked = calendar.whole_days(days)
  spans = day.spans(state, calendar.elapsed(days.with_neighbors()), calendar.present())
  interruptions.find(spans).filter(it => asked.from <= it.at < asked.to).map(it => {
    cause = state.projects.name_of(it.cause.owner)
    [
      calendar.time_text(it.at),
      state.projects.name_of(:project(it.project)),
      if it.cause.is_call { "by a call ({cause})" } else { "by {cause}" },
      "for {duration_text(it.cause.to - it.cause.from)}",
      match it.outcome {
        :back(second) => "back after {duration_text(second - it.at)}"
        :not_yet => "not yet"
        :not_back => "not back"
      },
    ]
  })
}

fn timeline(state: State, period: Period, calendar: Calendar) -> List<Row> {
  worked = day.work_out(state, period, calendar.present())
  var rows = List<Row>(), start = period.from
  for run in with_private_labels_alike(state, worked.entries).chunks_by(entry => entry) {
    entry = run[0]
    var row: Row = [
      calendar.time_text(start),
      duration_text(run.size),
      state.projects.name_of(entry.owner),
    ]
    if entry.basis is not :absent { row.push(entry.basis.name) }
    if entry.focus.sight() is some(sight) {
      kind = if entry.focus is :call(_) { "call" } else { "window" }
      row.extend([worked.screens[sight.screen], kind, state.labels.text(sight.label)])
    }

    rows.push(row)
    start += run.size
  }

  rows
}

// Each erased label keeps its own id, which mustn't show when she moved from one to another.
fn with_private_labels_alike(state: State, take entries: List<Entry>) -> List<Entry> {
  var private = Set.of(entries.filter_map(entry => entry.focus.sight()?.label))
  private.retain(id => state.labels.row(id) is :hidden(_))
  common = private.keys().first() else return entries
  for edit entry in entries {
    if edit entry.focus is :window(sight) | :call(sight) and private.has(sight.label) {
      sight.label = common
    }
  }

  entries
}

fn unsorted(state: State, days: Days, calendar: Calendar) -> List<Row> {
  var times = Map<LabelId, Int>()
  for period in calendar.elapsed(days) {
    account.add_up_unsorted(edit times, day.work_out(state, period, calendar.present()).entries)
  }

  ranked(times.map((label, seconds) => (state.labels.text(label), seconds)))
}

// Each is shown as the command that would make it, without any quotes that were dropped.
fn rules(state: State) -> List<Row> {
  plain: List<Row> = state.window_rules.all().to_list().map(((id, rule)) => match rule.effect {
    :project(project) => ["#{id}", "RULE", state.projects.name_of(:project(project)), rule.text]
    :shared => ["#{id}", "SHARED", "", rule.text]
    :remote(screen) => ["#{id}", "REMOTE", screen, rule.text]
  })

  private: List<Row> = state.labels.marks.all().to_list().map(((id, mark)) => {
    ["#{id}", "PRIVATE", state.projects.name_of(:project(mark.project)), "(private)"]
  })

  plain + private
}

fn fixes(state: State, days: Days, calendar: Calendar) -> List<Row> {
  asked = calendar.whole_days(days)
  state.corrections.all()
    .to_list()
    .filter(((_, fix)) => fix.from < asked.to and asked.from < fix.to)
    .map(((id, fix)) => [
      "#{id}",
      calendar.time_text(fix.from),
      duration_text(fix.to - fix.from),
      state.projects.name_of(fix.owner),
    ])
}

fn preview(state: State, request: SheetRequest, calendar: Calendar) -> List<Row> {
  (sheet, unsorted_time) = billing.preview(state, request, calendar)
  sheet_rows(state, sheet) + [["unsorted", "", duration_text(unsorted_time)]]
}

fn bills(state: State) -> List<Row> {
  state.bills.all().to_list().map(((id, bill)) => [
    "#{id}",
    state.projects.name_of(:project(bill.project)),
    "{bill.days.first}",
    "{bill.days.last}",
    "{bill.step}",
    hours_text(bill.sheet.rounded()),
  ])
}

fn sheet_rows(state: State, sheet: Sheet) -> List<Row> {
  var rows = List<Row>()
  if sheet.rounding != 0 {
    rows.push(["rounding", "", duration_text(0), hours_text(sheet.rounding)])
  }

  for line in sheet.lines {
    var row: Row = [
      "{line.date}",
      line.kind.name,
      duration_text(line.exact),
      hours_text(line.rounded),
    ]
    if line.reminder is some(label) { row.push(state.labels.text(label)) }
    rows.push(row)
  }

  rows.push(["total", "", duration_text(sheet.exact()), hours_text(sheet.rounded())])
  rows
}
