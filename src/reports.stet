// What a helper says about its screen, and what's kept of it.
import json { Json }
import ./labels { LabelId, Labels }
import ./texts

// An earlier `send` sent labels of up to this size, so the server takes them. Today's withholds one
// that wouldn't fit in a datagram, which is sooner, as src/outgoing.stet tells.
pub const max_label_size = 1_000

// A screen's name is also part of its key's name, which is an environment variable.
pub type ScreenName = Text where is_screen_name(it)
pub type Label = Text where it.size <= max_label_size

fn is_screen_name(text: Str) -> Bool {
  1 <= text.size <= 32 and text.bytes.all(c => c is 'a'..='z' | '0'..='9' | '_')
}

// One look at a screen. It's complete by itself, so that reports can arrive in any order.
pub data Report is Json {
  at: Moment,
  window: Label? = none,  // The window in front, or none if the screen is locked.
  call: Label? = none,    // The call that she's in, in front or not. A blank one is no call.
  pulse: Bool = false,    // Whether she has used the keyboard or mouse since the last report.
}

// All that's kept of one second on one screen.
pub data Sample {
  at_ms: Int,  // The time of the second's last report.
  window: LabelId?,
  call: LabelId?,
  has_pulse: Bool,
}

// Returns all that's kept of a report, and stores those of its labels that may be stored.
pub fn admit(edit known: Labels, report: Report) -> Sample {
  claim result.at_ms == report.at.ms() and result.has_pulse == report.pulse
  claim (result.window is none) == (report.window is none)

  // A blank call is no call, and any other is one.
  claim (result.call is not none) == (report.call is some(label) and not texts.is_blank(label))

  window = if report.window is some(label) { known.admit(label) } else { none }
  call = if report.call is some(label) and not texts.is_blank(label) {
    known.admit(label)
  } else {
    none
  }

  Sample { at_ms: report.at.ms(), window, call, has_pulse: report.pulse }
}

// Combines two samples of the same second. The later look wins, and a pulse is never lost.
pub fn merge(stored: Sample, arrived: Sample) -> Sample {
  claim result.has_pulse == (stored.has_pulse or arrived.has_pulse)
  claim result.at_ms == max(stored.at_ms, arrived.at_ms)
  claim if arrived.at_ms > stored.at_ms {
    result.window == arrived.window and result.call == arrived.call
  } else {
    result.window == stored.window and result.call == stored.call
  }

  latest = if arrived.at_ms > stored.at_ms { arrived } else { stored }
  Sample { ..latest, has_pulse: stored.has_pulse or arrived.has_pulse }
}

pub proof fn repeats_change_nothing(a: Sample, b: Sample) {
  claim merge(a, a) == a
  claim merge(merge(a, b), a) == merge(a, b) and merge(merge(a, b), b) == merge(a, b)
}

pub proof fn order_makes_no_difference(stored: Sample, a: Sample, b: Sample) {
  require a.at_ms != b.at_ms
  claim merge(a, b) == merge(b, a)
  claim merge(merge(stored, a), b) == merge(merge(stored, b), a)
}
