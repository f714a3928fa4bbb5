import ./desk { Desk, Part, desk_with, reports_of }
import ./generated { Burst }
import ./protocol { Verb }
import ./times { at, test_day }

type Title = acme | terminal | viewer | private(Text)

data Visit { burst: Burst, window: Title?, call: Title? }

const rules: List<Text> = ["RULE acme acme", "SHARED terminal", "REMOTE cloud viewer"]
const mark = "PRIVATE health clinic"

// If `is_wordy` is false, every private label is just the marked text.
fn label_of(title: Title, is_wordy: Bool) -> Label {
  match title {
    :acme => "acme"
    :terminal => "terminal"
    :viewer => "viewer"
    :private(words) if is_wordy => Label("{words.first_bytes(900)} CLINIC acme viewer")
    :private(_) => "clinic"
  }
}

fn report_all(edit desk: Desk, visits: [Visit], is_wordy: Bool) {
  for visit in visits {
    first = Report {
      at: at("10:00"),
      window: visit.window.map(title => label_of(title, is_wordy)),
      call: visit.call.map(title => label_of(title, is_wordy)),
      pulse: true,
    }

    desk.receive(visit.burst.screen.name, visit.burst.copies_of(first))
  }
}

fn answers(edit desk: Desk) -> List<Text> {
  var replies = List<Text>()
  for verb in Verb.all { replies.push(desk.ask(verb.name)) }
  for project in ["acme", "health"] { replies.push(desk.ask("SHEET {project} today today")) }

  replies
}

test "no answer depends on a private label's words" (visits: List<Visit>) {
  var wordy = desk_with(rules + [mark]), plain = desk_with(rules + [mark])
  report_all(edit wordy, visits, true)
  report_all(edit plain, visits, false)
  expect answers(edit wordy) == answers(edit plain)
}

fn mark_and_erase(edit desk: Desk) {
  known = copy desk.state.labels
  texts = List.filled_by(known.count(), i => known.text(labels.LabelId(i + 1)))
  private = texts.count(text => text.lower_ascii().contains("clinic"))
  expect desk.ask(mark) == "OK #4 erased {private}"
}

test "the timeline doesn't show when she moved between two labels that were erased" {
  var desk = desk_with(rules)
  sent = reports_of(test_day, [
    Part { from: "11:00", to: "11:20", window: "Clinic results" },
    Part { from: "11:20", to: "12:00", window: "Clinic bill" },
  ])
  desk.receive("laptop", sent.filter(it => it.at < at("11:40")))
  mark_and_erase(edit desk)
  desk.receive("laptop", sent.filter(it => it.at >= at("11:40")))
  expect desk.rows("TIMELINE")[1..]
    == ["2027-02-28 11:00:00 1:00:00 health rule laptop window (private)"]
}

test "no answer depends on whether a report came before its mark or after" (
  earlier: List<Visit>,
  later: List<Visit>,
) {
  var erased = desk_with(rules), withheld = desk_with(rules + [mark])
  report_all(edit erased, earlier, true)
  mark_and_erase(edit erased)
  report_all(edit erased, later, true)
  report_all(edit withheld, earlier + later, true)
  expect answers(edit erased) == answers(edit withheld)
}
