import ./desk { desk_with }
import ./times { at }

// Earlier versions stored a call's label even if it was blank, and her data still has those.
pub fn record_as_before(edit state: State, screen: ScreenName, report: Report) {
  at_ms = report.at.ms()
  window = if report.window is some(label) { state.labels.admit(label) } else { none }
  call = if report.call is some(label) { state.labels.admit(label) } else { none }
  arrived = Sample { at_ms, window, call, has_pulse: report.pulse }
  key: SampleKey = (at_ms.floor_div(1_000), screen)
  state.samples.put(key, reports.merge(state.samples.get(key) else arrived, arrived))
}

// Returns the name of the store's rule that refuses an edit.
fn rule_against(change: fn(edit State)) -> Text? {
  var before = desk_with([
    "FIX yesterday 09:00 10:00 acme",
    "PRIVATE health clinic",
    "BILL acme yesterday yesterday",
  ]).state
  before.record("laptop", Report { at: Moment.from_ms(5_500), window: "notes", pulse: true })
  var after = copy before, tx = saved_state.fake_tx("", at("12:00"))
  change(edit after)
  saved_state.run_rules(before, after, edit tx)
  tx.broken_rule.map(failure => "{failure.text()}")
}

test "the store refuses to lose a report, rewrite a correction or a bill, or spell out a private text" {
  key: SampleKey = (5, "laptop")
  lost = "no report or pulse is lost"
  expect rule_against(state => state.samples.remove(key)) == lost
  expect rule_against(state => {
    _ = state.samples.update(key, it => { it.at_ms -= 1 })
  }) == lost

  expect rule_against(state => {
    _ = state.samples.update(key, it => { it.window = none })
  }) == lost

  expect rule_against(state => {
    _ = state.samples.update(key, it => { it.has_pulse = false })
  }) == lost

  expect rule_against(state => state.corrections.put(1, Correction {
    from: 0,
    to: 1,
    owner: :away,
  })) == "a correction is never rewritten"

  expect rule_against(state => {
    _ = state.bills.update(3, it => { it.sheet.lines[0].rounded = 0 })
  }) == "a bill is never rewritten"

  expect rule_against(state => state.window_rules.put(4, Rule {
    effect: :shared,
    text: "my clinic",
  })) == "no new rule has a private text"

  expect rule_against(state => state.record("laptop", Report { at: Moment.from_ms(5_600) })) is none
  expect rule_against(state => state.undo(1)) is none
}
