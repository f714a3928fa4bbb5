// The stored data, and the rules that every change to it has to follow.
import server/saved_state
import server/store
import ./labels { Labels }
import ./reports { Report, Sample, ScreenName }

// Samples sort by their second, counted from 1970, and then by screen.
pub type SampleKey = (Int, ScreenName)

pub type State {
  pub readonly samples: store.Table<SampleKey, Sample, store.OnDisk> = store.Table(),
  pub readonly labels: Labels = Labels(),
}

pub State is store.Tables

pub const database = saved_state.Database<State>.new()

pub fn State.new() -> State { State {} }

pub State is saved_state.Stored {
  // This runs after every change, and nothing is saved if a rule is broken.
  fn rules(before: State, after: State, edit tx: saved_state.Tx) {
    samples_stay = after.samples.all_changes(before.samples, (_, _, sample) => sample is not none)
    tx.guard_rule("a sample is never removed", samples_stay)
  }
}

pub fn State.record(edit self, screen: ScreenName, report: Report) {
  at_ms = report.at.ms()
  window = if report.window is some(label) { @labels.admit(label) } else { none }
  arrived = Sample { at_ms, window, has_pulse: report.pulse }
  key: SampleKey = (at_ms.floor_div(1_000), screen)
  stored = @samples.get(key) else return @samples.insert(key, arrived)
  merged = reports.merge(stored, arrived)
  if merged != stored { @samples.put(key, merged) }
}
