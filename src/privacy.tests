import ./desk { Desk, Part, desk_with, reports_of, reports_of_doctors }
import ./generated { Burst }
import ./projects
import ./protocol { Verb }
import ./times { at, test_day }

type Title = acme | terminal | viewer | private(Text)

data Visit { burst: Burst, window: Title?, call: Title? }

const rules: List<Text> = ["RULE acme acme", "SHARED terminal", "REMOTE cloud viewer"]
const mark = "PRIVATE health clinic"

// If `is_wordy` is false, every private label is just the marked text.
fn label_of(title: Title, is_wordy: Bool) -> Label {
  match title {
    :acme => "acme"
    :terminal => "terminal"
    :viewer => "viewer"
    :private(words) if is_wordy => Label("{words.first_bytes(900)} CLINIC acme viewer")
    :private(_) => "clinic"
  }
}

fn report_all(edit desk: Desk, visits: [Visit], is_wordy: Bool) {
  for visit in visits {
    first = Report {
      at: at("10:00"),
      window: visit.window.map(title => label_of(title, is_wordy)),
      call: visit.call.map(title => label_of(title, is_wordy)),
      pulse: true,
    }

    desk.receive(visit.burst.screen.name, visit.burst.copies_of(first))
  }
}

fn answers(edit desk: Desk) -> List<Text> {
  var replies = List<Text>()
  for verb in Verb.all { replies.push(desk.ask(verb.name)) }
  for project in ["acme", "health"] { replies.push(desk.ask("SHEET {project} today today")) }

  replies
}

test "no answer depends on a private label's words" (visits: List<Visit>) {
  var wordy = desk_with(rules + [mark]), plain = desk_with(rules + [mark])
  report_all(edit wordy, visits, true)
  report_all(edit plain, visits, false)
  expect answers(edit wordy) == answers(edit plain)
}

fn mark_and_erase(edit desk: Desk) {
  known = copy desk.state.labels
  texts = List.filled_by(known.count(), i => known.text(labels.LabelId(i + 1)))
  private = texts.count(text => text.lower_ascii().contains("clinic"))
  expect desk.ask(mark) == "OK #4 erased {private}"
}

test "the timeline doesn't show when she moved between two labels that were erased" {
  var desk = desk_with(rules)
  sent = reports_of(test_day, [
    Part { from: "11:00", to: "11:20", window: "Clinic results" },
    Part { from: "11:20", to: "12:00", window: "Clinic bill" },
  ])
  desk.receive("laptop", sent.filter(it => it.at < at("11:40")))
  mark_and_erase(edit desk)
  desk.receive("laptop", sent.filter(it => it.at >= at("11:40")))
  expect desk.rows("TIMELINE")[1..]
    == ["2027-02-28 11:00:00 1:00:00 health rule laptop window (private)"]
}

test "no answer depends on whether a report came before its mark or after" (
  earlier: List<Visit>,
  later: List<Visit>,
) {
  var erased = desk_with(rules), withheld = desk_with(rules + [mark])
  report_all(edit erased, earlier, true)
  mark_and_erase(edit erased)
  report_all(edit erased, later, true)
  report_all(edit withheld, earlier + later, true)
  expect answers(edit erased) == answers(edit withheld)
}

test "a label that reads the same as its mark isn't stored" {
  (text, label) = each(
    ("\u{2764} Kim", "\u{2764}\u{FE0F} Kim - Messages"),
    ("Kim \u{2764}\u{FE0F}", "Kim \u{2764} - Messages"),
    ("clinic", "The Cli\u{34F}nic"),
    ("Dr Işık", "DR IŞIK - Results"),
    ("ipek", "İPEK - Messages"),
  )

  var desk = desk_with(["PRIVATE health {text}"])
  desk.play("laptop", test_day, [Part { from: "11:00", to: "12:00", window: Label(label) }])
  expect desk.rows("TIMELINE")[1..]
    == ["2027-02-28 11:00:00 1:00:00 health rule laptop window (private)"]
}

test "a label isn't stored for having a curly apostrophe or a long dash" {
  (text, label) = each(("O'Brien", "Dr O’Brien: biopsy"), ("Smith-Jones", "Dr Smith–Jones: bloods"))
  var desk = desk_with(["PRIVATE health {text}"])
  desk.play("laptop", test_day, [Part { from: "11:00", to: "12:00", window: Label(label) }])
  expect desk.rows("TIMELINE")[1..]
    == ["2027-02-28 11:00:00 1:00:00 health rule laptop window (private)"]
}

test "a label isn't stored for lacking the quotes that she put around its mark" {
  var desk = desk_with([`PRIVATE health "Dr Lee"`])
  desk.play("laptop", test_day, [Part { from: "11:00", to: "12:00", window: "Dr Lee: scan" }])
  expect desk.rows("TIMELINE")[1..]
    == ["2027-02-28 11:00:00 1:00:00 health rule laptop window (private)"]
}

test "the marks of an earlier version erase what they missed, and go on matching" {
  var desk = desk_with([])
  desk.receive("laptop", reports_of_doctors())
  for id, (name, text) in [("health", "O'Brien"), ("diary", "Ann’s")] {
    project = desk.state.projects.id_of(projects.ProjectName(name))
    labels.add_mark_as_before(edit desk.state.labels, id, text, project, version: 2)
  }

  for id in desk.state.labels.marks_to_erase() {
    desk.state.labels.hide(id, 1, desk.state.labels.count())
  }

  expect not desk.ask("TIMELINE 2026-03-02").contains("biopsy")
  expect desk.rows("TOTALS 2026-03-02") == ["23:29:00 unknown", "0:30:00 health", "0:01:00 away"]
  desk.play("laptop", test_day, [Part { from: "11:00", to: "12:00", window: "Ann’s secrets" }])
  expect desk.rows("TIMELINE")[1..]
    == ["2027-02-28 11:00:00 1:00:00 diary rule laptop window (private)"]
}

test "a mark that lacks its project is refused, and none of it is kept" {
  var desk = desk_with([])
  for line in [
    `PRIVATE "Dr Lee"`,
    "PRIVATE 'Dr Lee'",
    "PRIVATE “my health” oncology",
    `RULE "big client" widget`,
    "RULE „acme“ acme",
    `FIX 2026-03-02 12:00 13:00 "acme"`,
  ] {
    expect desk.ask(line) == "ERR name"
  }

  expect desk.ask("RULES") == "OK 0"
  expect desk.ask(`PRIVATE health "Dr Lee"`) == "OK #1 erased 0"
  expect desk.ask("RULE o'brien obrien") == "OK #2"
}

table Quote    | code: Str {
  single       | "'"
  left_single  | "‘"
  right_single | "’"
  modifier     | "ʼ"
  double       | `"`
  left_double  | "“"
  right_double | "”"
  low_double   | "„"
}

// Whatever follows the quote, accepting it would keep a part of her text as a project's name.
test "no part of a text in quotes is ever taken for a project" (
  opening: Quote,
  words: List<Text>,
  closing: Quote,
  rest: Text,
) {
  var desk = desk_with([])
  start = each("RULE", "PRIVATE", "FIX today 09:00 10:00")
  unseen = each("", "\u{200B}", "\u{FE0F}")
  quoted = "{unseen}{opening.code}{words.join(" ")}{closing.code}"
  expect desk.ask("{start} {quoted} {rest}") == "ERR name"
  expect desk.ask("RULES") == "OK 0" and desk.ask("FIXES") == "OK 0"
}

test "a project may have a quote anywhere but at its start" (quote: Quote) {
  name = each("o{quote.code}brien", "jones{quote.code}")
  var desk = desk_with(["RULE {name} a", "PRIVATE {name} b", "FIX today 09:00 10:00 {name}"])
  expect desk.rows("TOTALS")[1] == "1:00:00 {name}"
}
