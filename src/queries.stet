// The commands that only read. Each returns a table.
import ./account { Entry }
import ./billing
import ./calendar { Calendar, Days, Period, duration_text }
import ./day
import ./interruptions
import ./labels { LabelId }
import ./protocol { Query, SheetRequest, Verb }
import ./rejection { Rejection }
import ./replies { ReplyLine, Row }
import ./sheets { Sheet, hours_text }
import ./state { State }
import ./stretches

// Returns the reply, which is OK and a count of the lines that follow.
pub fn run(state: State, query: Query, calendar: Calendar) -> List<ReplyLine> {
  rows = match query {
    :help => help()
    :totals(days) => totals(state, days, calendar)
    :screens(days) => screens(state, days, calendar)
    :stretches(days) => long_stretches(state, days, calendar)
    :interruptions(days) => interrupted_work(state, days, calendar)
    :timeline(days) => calendar.elapsed(days).flat_map(period => timeline(state, period, calendar))
    :unsorted(days) => unsorted(state, days, calendar)
    :rules => rules(state)
    :fixes(days) => fixes(state, days, calendar)
    :sheet(request) => preview(state, request, calendar)
    :bills => bills(state)
    :rows_of_bill(id) => sheet_rows((state.bills.get(id) else fail Rejection.missing).sheet)
  }

  replies.listing(rows)
}

fn help() -> List<Row> {
  Verb.all.map(verb => Row {
    cells: ["{verb.name.upper_ascii()} {verb.arguments}", "{verb.purpose}"],
  })
}

// The longest comes first.
fn ranked(times: List<(Text, Int)>) -> List<Row> {
  times
    .sorted_by(((name, seconds)) => (-seconds, name[..]))
    .map(((name, seconds)) => Row { cells: [duration_text(seconds), name] })
}

fn totals(state: State, days: Days, calendar: Calendar) -> List<Row> {
  times = day.totals(state, calendar.elapsed(days), calendar.present())
  ranked(times.map((owner, seconds) => (state.projects.name_of(owner), seconds)))
}

fn screens(state: State, days: Days, calendar: Calendar) -> List<Row> {
  var times = Map<Text, Int>()
  for period in calendar.elapsed(days) {
    worked = day.work_out(state, period, calendar.present())
    for entry in worked.entries {
      if entry.focus.sight() is some(sight) { times.increment(worked.screens[sight.screen]) }
    }
  }

  ranked(times.map((screen, seconds) => (screen, seconds)))
}

fn long_stretches(state: State, days: Days, calendar: Calendar) -> List<Row> {
  found = stretches.find(day.spans(state, calendar.elapsed(days), calendar.present()))
  found.filter(stretch => stretch.is_long()).map(stretch => Row {
    cells: [
      calendar.time_text(stretch.from),
      duration_text(stretch.seconds()),
      state.projects.name_of(:project(stretch.project)),
    ],
  })
}

fn interrupted_work(state: State, days: Days, calendar: Calendar) -> List<Row> {
  asked = calendar.whole_days(days)
  spans = day.spans(state, calendar.elapsed(days.with_neighbors()), calendar.present())
  interruptions.find(spans).filter(it => asked.from <= it.at < asked.to).map(it => {
    cause = state.projects.name_of(it.cause.owner)
    Row {
      cells: [
        calendar.time_text(it.at),
        state.projects.name_of(:project(it.project)),
        if it.cause.is_call { "by a call ({cause})" } else { "by {cause}" },
        "for {duration_text(it.cause.to - it.cause.from)}",
        match it.outcome {
          :back(second) => "back after {duration_text(second - it.at)}"
          :not_yet => "not yet"
          :not_back => "not back"
        },
      ],
    }
  })
}

fn timeline(state: State, period: Period, calendar: Calendar) -> List<Row> {
  worked = day.work_out(state, period, calendar.present())
  var rows = List<Row>(), start = period.from
  for run in with_private_labels_alike(state, worked.entries).chunks_by(entry => entry) {
    entry = run[0]
    var cells: List<Text> = [
      calendar.time_text(start),
      duration_text(run.size),
      state.projects.name_of(entry.owner),
    ]
    if entry.basis is not :absent { cells.push(entry.basis.name) }
    if entry.focus.sight() is some(sight) {
      kind = if entry.focus is :call(_) { "call" } else { "window" }
      cells.extend([worked.screens[sight.screen], kind])
    }

    rows.push(Row { cells, label: entry.focus.sight()?.label })
    start += run.size
  }

  rows
}

// Each erased label keeps its own id, which mustn't show when she moved from one to another.
fn with_private_labels_alike(state: State, take entries: List<Entry>) -> List<Entry> {
  var private = Set.of(entries.filter_map(entry => entry.focus.sight()?.label))
  private.retain(id => state.labels.row(id) is :hidden(_))
  common = private.keys().first() else return entries
  for edit entry in entries {
    if edit entry.focus is :window(sight) | :call(sight) and private.has(sight.label) {
      sight.label = common
    }
  }

  entries
}

fn unsorted(state: State, days: Days, calendar: Calendar) -> List<Row> {
  var times = Map<LabelId, Int>()
  for period in calendar.elapsed(days) {
    account.add_up_unsorted(edit times, day.work_out(state, period, calendar.present()).entries)
  }

  var order = times.map((label, seconds) => (-seconds, state.labels.text(label), label))
  order.sort()
  order.map(((_, _, label)) => Row { cells: [duration_text(times[label])], label })
}

// Each is shown as the command that would make it, without any quotes that were dropped.
fn rules(state: State) -> List<Row> {
  plain: List<List<Text>> = state.window_rules.all()
    .to_list()
    .map(((id, rule)) => match rule.effect {
      :project(project) => ["#{id}", "RULE", state.projects.name_of(:project(project)), rule.text]
      :shared => ["#{id}", "SHARED", "", rule.text]
      :remote(screen) => ["#{id}", "REMOTE", screen, rule.text]
    })

  private: List<List<Text>> = state.labels.marks.all().to_list().map(((id, mark)) => {
    ["#{id}", "PRIVATE", state.projects.name_of(:project(mark.project)), "(private)"]
  })

  (plain + private).map(cells => Row { cells })
}

fn fixes(state: State, days: Days, calendar: Calendar) -> List<Row> {
  asked = calendar.whole_days(days)
  state.corrections.all()
    .to_list()
    .filter(((_, fix)) => fix.from < asked.to and asked.from < fix.to)
    .map(((id, fix)) => Row {
      cells: [
        "#{id}",
        calendar.time_text(fix.from),
        duration_text(fix.to - fix.from),
        state.projects.name_of(fix.owner),
      ],
    })
}

fn preview(state: State, request: SheetRequest, calendar: Calendar) -> List<Row> {
  (sheet, unsorted_time) = billing.preview(state, request, calendar)
  sheet_rows(sheet) + [Row { cells: ["unsorted", "", duration_text(unsorted_time)] }]
}

fn bills(state: State) -> List<Row> {
  state.bills.all().to_list().map(((id, bill)) => Row {
    cells: [
      "#{id}",
      state.projects.name_of(:project(bill.project)),
      "{bill.days.first}",
      "{bill.days.last}",
      "{bill.step}",
      hours_text(bill.sheet.rounded()),
    ],
  })
}

fn sheet_rows(sheet: Sheet) -> List<Row> {
  var rows = List<Row>()
  if sheet.rounding != 0 {
    rows.push(Row { cells: ["rounding", "", duration_text(0), hours_text(sheet.rounding)] })
  }

  for line in sheet.lines {
    rows.push(Row {
      cells: ["{line.date}", line.kind.name, duration_text(line.exact), hours_text(line.rounded)],
      label: line.reminder,
    })
  }

  rows.push(Row { cells: ["total", "", duration_text(sheet.exact()), hours_text(sheet.rounded())] })
  rows
}
