import ./desk { Part, desk_with, reports_of }
import ./generated { Burst }
import ./protocol { Verb }
import ./reports { Label }
import ./times { at }

// Earlier versions stored a call's label even if it was blank, and her data still has those.
fn State.record_as_before(edit self, screen: ScreenName, report: Report) {
  at_ms = report.at.ms()
  window = if report.window is some(label) { @labels.admit(label) } else { none }
  call = if report.call is some(label) { @labels.admit(label) } else { none }
  arrived = Sample { at_ms, window, call, has_pulse: report.pulse }
  key: SampleKey = (at_ms.floor_div(1_000), screen)
  @samples.put(key, reports.merge(@samples.get(key) else arrived, arrived))
}

fn State.record_by(edit self, is_old_version: Bool, screen: ScreenName, report: Report) {
  if is_old_version { @record_as_before(screen, report) } else { @record(screen, report) }
}

test "a blank call is no call, even if an earlier version stored it" {
  var desk = desk_with(["RULE acme acme"])
  call = Label(each("", " ", "\u{200B}"))
  is_old_version = each(false, true)
  for (screen, part) in [
    ("desktop", Part { from: "09:00", to: "17:00", window: none, call, pulse: false }),
    ("laptop", Part { from: "16:00", to: "17:00", window: "acme/main.c", call }),
  ] {
    for report in reports_of("2026-03-02", [part]) {
      desk.state.record_by(is_old_version, screen, report)
    }
  }

  expect desk.rows("TOTALS 2026-03-02") == ["15:59:00 unknown", "7:01:00 away", "1:00:00 acme"]
  expect desk.rows("STRETCHES 2026-03-02") == ["2026-03-02 16:00:00 1:00:00 acme"]
  expect desk.rows("UNSORTED 2026-03-02") == []
}

test "a blank call doesn't hide a real one on another screen" {
  var desk = desk_with(["RULE acme acme"])
  desk.play("laptop", "2026-03-02", [
    Part { from: "09:00", to: "10:00", window: "acme/main.c", call: "" },
  ])
  desk.play("desktop", "2026-03-02", [
    Part { from: "09:20", to: "09:30", window: "Zoom", call: "Call with Sam", pulse: false },
  ])
  expect desk.rows("TOTALS 2026-03-02")
    == ["22:59:00 unknown", "0:50:00 acme", "0:10:00 calls", "0:01:00 away"]
  expect desk.rows("SCREENS 2026-03-02") == ["0:50:00 laptop", "0:10:00 desktop"]
  expect desk.rows("UNSORTED 2026-03-02") == ["0:10:00 Call with Sam"]
}

test "a private mark doesn't make a call of a blank one" {
  // Earlier versions took a mark that has nothing to see.
  var desk = desk_with([])
  labels.add_mark_as_before(edit desk.state.labels, 1, "\u{FE0F}", projects.calls)
  desk.play("laptop", "2026-03-02", [
    Part { from: "09:00", to: "09:10", window: none, call: "\u{FE0F}" },
  ])
  expect desk.rows("TOTALS 2026-03-02") == ["23:49:00 unknown", "0:11:00 away"]
}

test "a window with no title isn't a locked screen" {
  var desk = desk_with([])
  desk.play("laptop", "2026-03-02", [Part { from: "09:00", to: "09:10", window: "" }])
  expect desk.rows("SCREENS 2026-03-02") == ["0:10:00 laptop"]
  expect desk.rows("TOTALS 2026-03-02") == ["23:59:00 unknown", "0:01:00 away"]
}

table Title | label: Str {
  acme      | "acme.c"
  sam       | "Call with Sam"
  viewer    | "viewer"
  clinic    | "clinic"
  untitled  | ""
}

table Unseen       | code: Str {
  space            | " "
  newline          | "\n"
  no_break_space   | "\u{A0}"
  wide_space       | "\u{3000}"
  soft_hyphen      | "\u{AD}"
  zero_width_space | "\u{200B}"
  direction_mark   | "\u{200E}"
  byte_order_mark  | "\u{FEFF}"
  selector         | "\u{FE0F}"
  hangul_filler    | "\u{3164}"
  tag              | "\u{E0020}"
}

type Call = real(Title) | blank(List<Unseen>)

data Visit { burst: Burst, window: Title?, call: Call, pulse: Bool, is_old_version: Bool }

test "every command answers the same for a blank call as for none" (visits: List<Visit>) {
  var blanked = desk_with(["RULE acme acme", "REMOTE cloud viewer", "PRIVATE health clinic"])
  var plain = copy blanked
  for visit in visits {
    written: Label = match visit.call {
      :real(title) => title.label
      :blank(unseen) => unseen.first_items(200).map(it => it.code).join("")
    }

    meant = if visit.call is :blank(_) | :real(:untitled) { none } else { some(written) }
    window = visit.window.map(title => Label(title.label))
    first = Report { at: at("10:00"), window, call: meant, pulse: visit.pulse }
    screen = visit.burst.screen.name
    for report in visit.burst.copies_of(first) {
      plain.state.record(screen, report)
      blanked.state.record_by(visit.is_old_version, screen, Report { ..report, call: written })
    }
  }

  for verb in Verb.all { expect blanked.ask(verb.name) == plain.ask(verb.name) }
}

// Returns the name of the store's rule that refuses an edit.
fn rule_against(change: fn(edit State)) -> Text? {
  var before = desk_with([
    "FIX yesterday 09:00 10:00 acme",
    "PRIVATE health clinic",
    "BILL acme yesterday yesterday",
  ]).state
  before.record("laptop", Report { at: Moment.from_ms(5_500), window: "notes", pulse: true })
  var after = copy before, tx = saved_state.fake_tx("", at("12:00"))
  change(edit after)
  saved_state.run_rules(before, after, edit tx)
  tx.broken_rule.map(failure => "{failure.text()}")
}

test "the store refuses to lose a report, rewrite a correction or a bill, or spell out a private text" {
  key: SampleKey = (5, "laptop")
  lost = "no report or pulse is lost"
  expect rule_against(state => state.samples.remove(key)) == lost
  expect rule_against(state => {
    _ = state.samples.update(key, it => { it.at_ms -= 1 })
  }) == lost

  expect rule_against(state => {
    _ = state.samples.update(key, it => { it.window = none })
  }) == lost

  expect rule_against(state => {
    _ = state.samples.update(key, it => { it.has_pulse = false })
  }) == lost

  expect rule_against(state => state.corrections.put(1, Correction {
    from: 0,
    to: 1,
    owner: :away,
  })) == "a correction is never rewritten"

  expect rule_against(state => {
    _ = state.bills.update(3, it => { it.sheet.lines[0].rounded = 0 })
  }) == "a bill is never rewritten"

  expect rule_against(state => state.window_rules.put(4, Rule {
    effect: :shared,
    text: "my clinic",
  })) == "no new rule has a private text"

  expect rule_against(state => state.record("laptop", Report { at: Moment.from_ms(5_600) })) is none
  expect rule_against(state => state.undo(1)) is none
}
