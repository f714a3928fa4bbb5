// Rules and marks that an earlier version saved. Its blank calls are in blank_calls.tests.
import unicode
import ./desk { Part, desk_with, reports_of_doctors }
import ./labels { add_mark_as_before }
import ./projects { ProjectName }
import ./sorting { Rule, Rules, meaning_of }
import ./texts { Glyph }
import ./times { test_day }

test "a mark from an earlier version goes on covering its text, and not every label" {
  text = each("Dr Işık", "\u{2764}\u{FE0F} Kim", "\u{FE0F}")
  var known = Labels()
  add_mark_as_before(edit known, 1, text, ProjectId(4))
  expect known.mark_on("To {text}") is not none and known.mark_on("Inbox") is none
}

test "a mark from an earlier version is erased again, for the spellings that it let through" {
  var known = Labels()
  id = known.admit("The Cli\u{34F}nic")
  add_mark_as_before(edit known, 1, "clinic", ProjectId(4))
  expect known.marks_to_erase() == [1]
  known.hide(1, 1, known.count())
  expect known.row(id) == :hidden(ProjectId(4))
}

test "a mark from an earlier version covers every form of the punctuation that it has plain" {
  (text, label) = each(
    ("O'Brien", "Dr O’Brien – Mail"),
    ("Ann’s", "Ann’s – Mail"),
    ("Ann’s - Docs", "Ann’s — Docs"),
    ("\"Dr Işık\"", "Call „Dr Işık“"),
    ("\u{2764}\u{FE0F} Kim's", "\u{2764}\u{FE0F} Kim’s"),
  )

  var known = Labels()
  id = known.admit(label)
  add_mark_as_before(edit known, 1, text, ProjectId(4), version: each(1, 2))
  expect known.mark_on(text) is not none and known.mark_on("Ann — “Inbox”") is none
  expect known.marks_to_erase() == [1]
  known.hide(1, 1, known.count())
  expect known.row(id) == :hidden(ProjectId(4))
}

test "the marks of an earlier version erase what they missed, and go on matching" {
  var desk = desk_with([])
  desk.receive("laptop", reports_of_doctors())
  for id, (name, text) in [("health", "O'Brien"), ("diary", "Ann’s")] {
    project = desk.state.projects.id_of(ProjectName(name))
    add_mark_as_before(edit desk.state.labels, id, text, project, version: 2)
  }

  for id in desk.state.labels.marks_to_erase() {
    desk.state.labels.hide(id, 1, desk.state.labels.count())
  }

  expect not desk.ask("TIMELINE 2026-03-02").contains("biopsy")
  expect desk.rows("TOTALS 2026-03-02") == ["23:29:00 unknown", "0:30:00 health", "0:01:00 away"]
  desk.play("laptop", test_day, [Part { from: "11:00", to: "12:00", window: "Ann’s secrets" }])
  expect desk.rows("TIMELINE")[1..]
    == ["2027-02-28 11:00:00 1:00:00 diary rule laptop window (private)"]
}

test "a rule that an earlier version kept goes on matching its text, and not every label" {
  text = each("Dr Işık", "\u{2764}\u{FE0F} Kim", "\u{FE0F}")
  rules = Rules([Rule { effect: :shared, text: unicode.name_key(text) }])
  expect meaning_of("To {text}", rules) is :shared and meaning_of("Inbox", rules) is :unlisted
}

test "a rule that an earlier version kept matches every form of its punctuation" {
  name = each("Ann", "Işık")
  rules = Rules([Rule { effect: :shared, text: unicode.name_key("{name}{each("'", "’")}s") }])
  expect meaning_of("{name}{each("'", "’", "ʼ")}s plan", rules) is :shared
}

test "a mark from an earlier version is found in any text that it was, a label's or a new rule's" (
  glyphs: List<Glyph>,
) {
  text = "a{texts.as_typed(glyphs)}b"
  var desk = desk_with([])
  add_mark_as_before(edit desk.state.labels, 1, text, ProjectId(1), version: 2)
  expect desk.state.labels.mark_on("“Re” – {text}’s") is not none
  expect desk.ask("RULE acme {text}") == "ERR clash"
}
