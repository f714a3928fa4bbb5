// A call with nothing to see is no call, whether it's reported now or an earlier version stored it.
import ./desk { Desk, Part, desk_with, reports_of }
import ./generated { Burst }
import ./labels
import ./projects
import ./protocol { Verb }
import ./reports { Label, Report, ScreenName }
import ./state { record_as_before }
import ./times { at }

table Title | label: Str {
  acme      | "acme.c"
  sam       | "Call with Sam"
  viewer    | "viewer"
  clinic    | "clinic"
  untitled  | ""
}

table Unseen       | code: Str {
  space            | " "
  newline          | "\n"
  no_break_space   | "\u{A0}"
  wide_space       | "\u{3000}"
  soft_hyphen      | "\u{AD}"
  zero_width_space | "\u{200B}"
  direction_mark   | "\u{200E}"
  byte_order_mark  | "\u{FEFF}"
  selector         | "\u{FE0F}"
  hangul_filler    | "\u{3164}"
  tag              | "\u{E0020}"
}

type Call = real(Title) | blank(List<Unseen>)

data Visit { burst: Burst, window: Title?, call: Call, pulse: Bool, is_old_version: Bool }

fn record(edit desk: Desk, is_old_version: Bool, screen: ScreenName, report: Report) {
  if is_old_version {
    record_as_before(edit desk.state, screen, report)
  } else {
    desk.state.record(screen, report)
  }
}

test "a blank call is no call, even if an earlier version stored it" {
  var desk = desk_with(["RULE acme acme"])
  call = Label(each("", " ", "\u{200B}"))
  is_old_version = each(false, true)
  for (screen, part) in [
    ("desktop", Part { from: "09:00", to: "17:00", window: none, call, pulse: false }),
    ("laptop", Part { from: "16:00", to: "17:00", window: "acme/main.c", call }),
  ] {
    for report in reports_of("2026-03-02", [part]) {
      record(edit desk, is_old_version, screen, report)
    }
  }

  expect desk.rows("TOTALS 2026-03-02") == ["15:59:00 unknown", "7:01:00 away", "1:00:00 acme"]
  expect desk.rows("STRETCHES 2026-03-02") == ["2026-03-02 16:00:00 1:00:00 acme"]
  expect desk.rows("UNSORTED 2026-03-02") == []
}

test "a blank call doesn't hide a real one on another screen" {
  var desk = desk_with(["RULE acme acme"])
  desk.play("laptop", "2026-03-02", [
    Part { from: "09:00", to: "10:00", window: "acme/main.c", call: "" },
  ])
  desk.play("desktop", "2026-03-02", [
    Part { from: "09:20", to: "09:30", window: "Zoom", call: "Call with Sam", pulse: false },
  ])
  expect desk.rows("TOTALS 2026-03-02")
    == ["22:59:00 unknown", "0:50:00 acme", "0:10:00 calls", "0:01:00 away"]
  expect desk.rows("SCREENS 2026-03-02") == ["0:50:00 laptop", "0:10:00 desktop"]
  expect desk.rows("UNSORTED 2026-03-02") == ["0:10:00 Call with Sam"]
}

test "a private mark doesn't make a call of a blank one" {
  // Earlier versions took a mark that has nothing to see.
  var desk = desk_with([])
  labels.add_mark_as_before(edit desk.state.labels, 1, "\u{FE0F}", projects.calls)
  desk.play("laptop", "2026-03-02", [
    Part { from: "09:00", to: "09:10", window: none, call: "\u{FE0F}" },
  ])
  expect desk.rows("TOTALS 2026-03-02") == ["23:49:00 unknown", "0:11:00 away"]
}

test "a window with no title isn't a locked screen" {
  var desk = desk_with([])
  desk.play("laptop", "2026-03-02", [Part { from: "09:00", to: "09:10", window: "" }])
  expect desk.rows("SCREENS 2026-03-02") == ["0:10:00 laptop"]
  expect desk.rows("TOTALS 2026-03-02") == ["23:59:00 unknown", "0:01:00 away"]
}

test "every command answers the same for a blank call as for none" (visits: List<Visit>) {
  var blanked = desk_with(["RULE acme acme", "REMOTE cloud viewer", "PRIVATE health clinic"])
  var plain = copy blanked
  for visit in visits {
    written: Label = match visit.call {
      :real(title) => title.label
      :blank(unseen) => unseen.first_items(200).map(it => it.code).join("")
    }

    meant = if visit.call is :blank(_) | :real(:untitled) { none } else { some(written) }
    window = visit.window.map(title => Label(title.label))
    first = Report { at: at("10:00"), window, call: meant, pulse: visit.pulse }
    screen = visit.burst.screen.name
    for report in visit.burst.copies_of(first) {
      plain.state.record(screen, report)
      record(edit blanked, visit.is_old_version, screen, Report { ..report, call: written })
    }
  }

  for verb in Verb.all { expect blanked.ask(verb.name) == plain.ask(verb.name) }
}
