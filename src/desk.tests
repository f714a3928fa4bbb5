// Helpers for the tests that work on a plain State, with no network or disk.
import zone { Zone }
import ./billing
import ./calendar { Calendar }
import ./commands
import ./fingerprints { Salt }
import ./protocol
import ./queries
import ./reports { Label, Report, ScreenName }
import ./state { State }
import ./times { at }

pub type Desk {
  pub state: State = State(),
  pub zone: Zone = Zone.new_utc(),
  pub now: Moment = at("12:00"),
}

// Runs her commands, each of which has to succeed.
pub fn desk_with(lines: [Str]) -> Desk {
  var desk = Desk {}
  for line in lines { expect desk.ask(line).starts_with("OK") }

  desk
}

// It's noon on `test_day` in UTC, unless a test sets `now`. The reply's columns are one space
// apart.
pub fn Desk.ask(edit self, line: Str) -> Text {
  var draft = copy @state
  reply = respond(edit draft, line, Calendar { zone: @zone, now: @now }) catch e {
    return "ERR {e.name}"
  }

  @state = draft
  reply.lines().map(row => row.words().list().join(" ")).join("\n")
}

// Returns the lines of a listing.
pub fn Desk.rows(edit self, line: Str) -> List<Text> {
  lines = @ask(line).lines().map(row => "{row}")
  expect lines[0] == "OK {lines.size - 1}"
  copy lines[1..]
}

fn respond(edit state: State, line: Str, calendar: Calendar) -> Text {
  match protocol.parse(line, calendar) {
    :query(query) => queries.run(state, query, calendar).map(it => it.text(state.labels)).join("\n")
    :command(command) => {
      id = commands.run(edit state, command, Salt { bytes: [7; 16] })
      if command is :private(_, _) { state.labels.hide(id, 1, state.labels.count()) }
      commands.reply(state, command, id)
    }
    :bill(request) => {
      tally = billing.prepare(state, request, calendar, billing.Tally())
      billing.record(edit state, request, calendar, tally, 0)
        else panic("nothing changed meanwhile")
    }
    :quit => "OK"
  }
}

// A screen says the same from one time up to another.
pub data Part { from: Text, to: Text, window: Label?, call: Label? = none, pulse: Bool = true }

// Returns a report for every 5 seconds of the parts, and then one of a locked screen.
pub fn reports_of(date: Str, parts: [Part]) -> List<Report> {
  var sent = List<Report>()
  for part in parts {
    var next = Report {
      at: at(part.from, date),
      window: part.window,
      call: part.call,
      pulse: part.pulse,
    }

    while next.at < at(part.to, date) {
      sent.push(next)
      next.at += 5s
    }
  }

  if parts.last() is some(last) { sent.push(Report { at: at(last.to, date) }) }
  sent
}

pub fn Desk.receive(edit self, screen: ScreenName, sent: [Report]) {
  for report in sent { @state.record(screen, report) }
}

// This ends by locking the screen, so to do something in the middle of a day, `receive` its reports
// in two parts.
pub fn Desk.play(edit self, screen: ScreenName, date: Str, parts: [Part]) {
  @receive(screen, reports_of(date, parts))
}

pub fn reports_of_doctors() -> List<Report> {
  reports_of("2026-03-02", [
    Part { from: "09:00", to: "09:10", window: "Dr O’Brien: biopsy" },
    Part { from: "09:10", to: "09:20", window: "Dr O'Brien: bill" },
    Part { from: "09:20", to: "09:30", window: "Dr Lee: scan" },
    Part { from: "09:30", to: "09:40", window: "Dr Smith\u{2013}Jones: bloods" },
    Part { from: "09:40", to: "09:50", window: "Dr O’Brien: biopsy" },
    Part { from: "09:50", to: "10:00", window: "OBrien Motors" },
  ])
}
