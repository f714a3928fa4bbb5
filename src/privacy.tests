import ./desk { Desk, at, desk_with }
import ./protocol { Verb }

type ScreenId = cloud | desktop | laptop
type Minute = Int where 0 <= it <= 15
type Title = acme | terminal | viewer | private(Text)

// A report every minute.
data Burst { screen: ScreenId, start: Minute, minutes: Minute, window: Title?, call: Title? }

const rules: List<Text> = ["RULE acme acme", "SHARED terminal", "REMOTE cloud viewer"]
const mark = "PRIVATE health clinic"

// If `is_wordy` is false, every private label is just the marked text.
fn label_of(title: Title, is_wordy: Bool) -> Label {
  match title {
    :acme => "acme"
    :terminal => "terminal"
    :viewer => "viewer"
    :private(words) if is_wordy => Label("{words.first_bytes(900)} CLINIC acme viewer")
    :private(_) => "clinic"
  }
}

fn report_all(edit desk: Desk, bursts: [Burst], is_wordy: Bool) {
  for burst in bursts {
    for minute in burst.start..=burst.start + burst.minutes {
      desk.state.record(burst.screen.name, Report {
        at: at("10:00") + 1m * minute,
        window: burst.window.map(title => label_of(title, is_wordy)),
        call: burst.call.map(title => label_of(title, is_wordy)),
        pulse: true,
      })
    }
  }
}

fn answers(edit desk: Desk) -> List<Text> {
  var replies = List<Text>()
  for verb in Verb.all { replies.push(desk.ask(verb.name)) }

  replies
}

test "no answer depends on a private label's words" (bursts: List<Burst>) {
  var wordy = desk_with(rules + [mark]), plain = desk_with(rules + [mark])
  report_all(edit wordy, bursts, true)
  report_all(edit plain, bursts, false)
  expect answers(edit wordy) == answers(edit plain)
}
