import ./desk { Desk, Part, desk_with }
import ./generated { Burst, Minute }
import ./reports { Label, Report }
import ./times { at, seconds_in }

test "what a rule gave to calls isn't unsorted, until the rule is undone" {
  var desk = desk_with(["RULE calls standup", "RULE calls zoom meetings"])
  desk.play("laptop", "2026-03-02", [
    Part { from: "09:00", to: "09:30", window: "Zoom", call: "Daily standup" },
    Part { from: "09:30", to: "09:40", window: "Zoom Meetings home" },
    Part { from: "09:40", to: "10:00", window: "Zoom", call: "Call with Sam" },
  ])
  expect desk.rows("UNSORTED 2026-03-02") == ["0:20:00 Call with Sam"]
  expect desk.rows("TOTALS 2026-03-02") == ["22:59:00 unknown", "1:00:00 calls", "0:01:00 away"]

  expect desk.ask("UNDO 1") == "OK"
  expect desk.rows("UNSORTED 2026-03-02") == ["0:30:00 Daily standup", "0:20:00 Call with Sam"]
}

test "what a correction gave to calls isn't unsorted" {
  var desk = desk_with(["RULE acme acme"])
  desk.play("laptop", "2026-03-02", [Part { from: "09:00", to: "10:00", window: "acme/main.c" }])
  expect desk.ask("FIX 2026-03-02 09:10 09:30 calls") == "OK #2"
  expect desk.ask("UNSORTED 2026-03-02") == "OK 0"
  expect desk.rows("TOTALS 2026-03-02")
    == ["22:59:00 unknown", "0:40:00 acme", "0:20:00 calls", "0:01:00 away"]
}

test "what a private mark gave to calls isn't unsorted, and nor is the corrected part of a call" {
  var desk = desk_with(["PRIVATE calls therapist", "FIX 2026-03-02 10:30 10:35 calls"])
  desk.play("laptop", "2026-03-02", [
    Part { from: "10:00", to: "10:30", window: "Zoom", call: "My therapist" },
    Part { from: "10:30", to: "10:50", window: "Zoom", call: "Call with Sam" },
  ])
  expect desk.rows("UNSORTED 2026-03-02") == ["0:15:00 Call with Sam"]
}

test "what the surrounding work gave to calls isn't unsorted" {
  var desk = desk_with(["RULE calls zoom", "SHARED notes"])
  desk.play("laptop", "2026-03-02", [
    Part { from: "09:00", to: "09:10", window: "Zoom" },
    Part { from: "09:10", to: "09:30", window: "Notes" },
  ])
  expect desk.rows("UNSORTED 2026-03-02") == ["0:05:00 Notes"]
}

type Title = standup | notes | notes_standup | viewer
type Project = acme | calls

type Step =
  | report(burst: Burst, window: Title?, call: Title?)
  | rule(Project, Title)
  | shared(Title)
  | remote
  | private(Project, Title)
  | fix(start: Minute, minutes: Minute, project: Project?)
  | undo(Minute)

// Reports begin five minutes before midnight. A command may be refused, as an UNDO of nothing is.
fn take_step(edit desk: Desk, step: Step) {
  line = match step {
    :report(burst, window, call) => {
      first = Report {
        at: at("00:00") - 5m,
        window: window.map(it => Label(it.name)),
        call: call.map(it => Label(it.name)),
        pulse: true,
      }

      return desk.receive(burst.screen.name, burst.copies_of(first))
    }
    :rule(project, title) => "RULE {project.name} {title.name}"
    :shared(title) => "SHARED {title.name}"
    :remote => "REMOTE cloud viewer"
    :private(project, title) => "PRIVATE {project.name} {title.name}"
    :fix(start, minutes, project) => {
      (from, to) = (start.zero_pad(2), (start + minutes + 1).zero_pad(2))
      "FIX today 00:{from} 00:{to} {project?.name else "unknown"}"
    }
    :undo(id) => "UNDO {id}"
  }

  _ = desk.ask(line)
}

test "UNSORTED has just the time that TIMELINE calls unsorted, label by label" (steps: List<Step>) {
  var desk = desk_with([])
  for step in steps { take_step(edit desk, step) }

  var expected = Map<Text, Int>(), listed = Map<Text, Int>()
  for row in desk.rows("TIMELINE yesterday") + desk.rows("TIMELINE today") {
    [_, _, duration, _, "unsorted", ..] = row.words().list()[..] else continue
    expected.get_or_insert(row.cut_last(' ').1 else "", 0) += seconds_in(duration)
  }

  for row in desk.rows("UNSORTED yesterday today") {
    (duration, label) = row.cut(' ')
    listed.get_or_insert(label else "", 0) += seconds_in(duration)
  }

  expect listed == expected
}

test "rows with the same time are in the order of their bytes, and not of their first seconds" {
  var desk = desk_with(["RULE zeta zeta", "RULE acme acme"])
  desk.play("laptop", "2026-03-02", [
    Part { from: "09:00", to: "09:10", window: "zeta plan" },
    Part { from: "09:10", to: "09:20", window: "news" },
    Part { from: "09:20", to: "09:30", window: "Weather" },
  ])
  desk.play("desktop", "2026-03-02", [
    Part { from: "10:00", to: "10:10", window: "acme/main.c" },
    Part { from: "10:10", to: "10:20", window: "apple" },
    Part { from: "10:20", to: "10:30", window: "Zoo" },
  ])
  expect desk.rows("TOTALS 2026-03-02")
    == ["23:38:00 unknown", "0:10:00 acme", "0:10:00 zeta", "0:02:00 away"]
  expect desk.rows("SCREENS 2026-03-02") == ["0:30:00 desktop", "0:30:00 laptop"]
  expect desk.rows("UNSORTED 2026-03-02")
    == ["0:10:00 Weather", "0:10:00 Zoo", "0:10:00 apple", "0:10:00 news"]
}

test "RULES lists the marks after the rules, even one that's older" {
  var desk = desk_with(["PRIVATE health clinic", "RULE acme acme", "SHARED terminal"])
  expect desk.rows("RULES")
    == ["#2 RULE acme acme", "#3 SHARED terminal", "#1 PRIVATE health (private)"]
}
