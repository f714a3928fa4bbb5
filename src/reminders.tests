import ./desk { Desk, Part, desk_with }
import ./reports { Report }
import ./times { at }

const sheet = "SHEET acme 2026-03-02 2026-03-06"
const bill = "BILL acme 2026-03-02 2026-03-06"

fn day_rows(edit desk: Desk, line: Str = sheet) -> List<Text> {
  desk.rows(line).filter(row => row.starts_with("2026"))
}

test "a row has the label with the most of its day, and a bill keeps the one that it had" {
  var desk = desk_with(["RULE acme acme", "RULE globex globex"])
  desk.play("laptop", "2026-03-02", [
    Part { from: "09:00", to: "09:30", window: "acme/db.c" },
    Part { from: "09:30", to: "09:50", window: "acme/main.c" },
  ])
  desk.play("laptop", "2026-03-02", [Part { from: "10:00", to: "12:00", window: "Globex audit" }])
  desk.play("desktop", "2026-03-02", [Part { from: "13:00", to: "13:15", window: "acme/main.c" }])
  billed: List<Text> = ["2026-03-02 new 1:05:00 1.00 acme/main.c", "total 1:05:00 1.00"]
  expect desk.rows(sheet) == billed + ["unsorted 0:00:00"]
  expect desk.ask(bill) == "OK #3 billed 1.00"

  desk.play("desktop", "2026-03-02", [Part { from: "14:00", to: "14:10", window: "acme/db.c" }])
  expect day_rows(edit desk) == ["2026-03-02 changed 0:10:00 0.25 acme/db.c"]
  expect desk.rows("BILLS 3") == billed

  expect desk.ask("FIX 2026-03-02 00:00 24:00 away") == "OK #4"
  expect day_rows(edit desk) == ["2026-03-02 changed -1:05:00 -1.00"]
  expect desk.rows("BILLS 3") == billed
}

test "the earliest label wins a tie, and a day gets no row for a new reminder alone" {
  var desk = desk_with(["RULE acme acme"])
  desk.play("laptop", "2026-03-02", [
    Part { from: "09:00", to: "09:15", window: "acme/z.c" },
    Part { from: "09:15", to: "09:30", window: "acme/a.c" },
  ])
  expect desk.ask(bill) == "OK #2 billed 0.50"
  billed: List<Text> = ["2026-03-02 new 0:30:00 0.50 acme/z.c", "total 0:30:00 0.50"]
  expect desk.rows("BILLS 2") == billed

  desk.play("desktop", "2026-03-02", [Part { from: "09:00", to: "09:15", window: "acme/a.c" }])
  expect day_rows(edit desk) == [] and desk.ask(bill) == "ERR empty"
  expect desk.rows("BILLS 2") == billed
}

test "a second that doesn't count breaks no tie" {
  var desk = desk_with(["RULE acme acme", "FIX 2026-03-02 09:00 09:10 acme"])
  desk.play("laptop", "2026-03-02", [
    Part { from: "09:00", to: "09:10", window: "acme/a.c" },
    Part { from: "09:10", to: "09:20", window: "acme/z.c" },
    Part { from: "09:20", to: "09:30", window: "acme/a.c" },
  ])
  expect day_rows(edit desk) == ["2026-03-02 new 0:30:00 0.50 acme/z.c"]
}

test "neither a window that follows the surrounding work nor a viewer is a reminder" {
  var desk = desk_with(["RULE acme acme", "SHARED terminal", "REMOTE cloud remote desktop"])
  desk.play("laptop", "2026-03-02", [
    Part { from: "09:00", to: "09:05", window: "acme/main.c" },
    Part { from: "09:05", to: "09:15", window: "Terminal" },
  ])
  viewer = Part { from: "09:00", to: "09:30", window: "acme - Remote Desktop" }
  desk.play("laptop", "2026-03-03", [viewer])
  desk.play("cloud", "2026-03-03", [Part { ..viewer, window: "acme/api.c" }])
  expect day_rows(edit desk)
    == ["2026-03-02 new 0:15:00 0.25 acme/main.c", "2026-03-03 new 0:30:00 0.50 acme/api.c"]
}

test "a call counts even in corrected time, and a window there doesn't" {
  var desk = desk_with(["RULE acme acme"])
  news = Part { from: "09:00", to: "10:00", window: "News" }
  desk.play("laptop", "2026-03-02", [
    news,
    Part { from: "10:00", to: "10:30", window: "Zoom", call: "Zoom Meeting" },
  ])
  desk.play("laptop", "2026-03-03", [news])
  expect day_rows(edit desk, "SHEET calls 2026-03-02 2026-03-06")
    == ["2026-03-02 new 0:30:00 0.50 Zoom Meeting"]

  expect desk.ask("FIX 2026-03-02 09:00 10:30 acme") == "OK #2"
  expect desk.ask("FIX 2026-03-03 09:00 10:00 acme") == "OK #3"
  expect day_rows(edit desk)
    == ["2026-03-02 new 1:30:00 1.50 Zoom Meeting", "2026-03-03 new 1:00:00 1.00"]
}

test "a label's time ends at midnight, and it's written as it was reported" {
  var desk = desk_with(["RULE acme acme"])
  evening = at("23:00", "2026-03-02")
  for second in 0..3_600 by 5 {
    desk.state.record("laptop", Report {
      at: evening + 1s * second,
      window: "acme/main.c",
      pulse: true,
    })
  }

  desk.play("laptop", "2026-03-03", [
    Part { from: "00:00", to: "00:10", window: "acme/main.c" },
    Part { from: "00:10", to: "00:30", window: "ACME Müller’s plan" },
  ])
  expect day_rows(edit desk)
    == ["2026-03-02 new 1:00:00 1.00 acme/main.c", "2026-03-03 new 0:30:00 0.50 ACME Müller’s plan"]
}

test "a mark hides the reminder of a bill that came before it, for good" {
  var desk = desk_with(["RULE acme acme"])
  desk.play("laptop", "2026-03-02", [
    Part { from: "09:00", to: "10:00", window: "Acme merger plan" },
  ])
  expect desk.ask(bill) == "OK #2 billed 1.00"
  expect desk.ask("PRIVATE {each("acme", "secret")} merger") == "OK #3 erased 1"
  hidden: List<Text> = ["2026-03-02 new 1:00:00 1.00 (private)", "total 1:00:00 1.00"]
  expect desk.rows("BILLS 2") == hidden

  expect desk.ask("UNDO 3") == "OK"
  desk.play("laptop", "2026-03-02", [
    Part { from: "10:01", to: "11:00", window: "Acme merger plan" },
  ])
  expect desk.rows("BILLS 2") == hidden
}

test "a project's private labels add up as one, whichever mark hid them and when" {
  marks: List<Str> = ["PRIVATE acme merger", "PRIVATE acme layoffs", "PRIVATE health clinic"]
  early = each(0..=3)
  var desk = desk_with(["RULE acme acme"])
  for mark in marks[..early] { expect desk.ask(mark).starts_with("OK") }

  // Another project's private time neither adds to it nor breaks a tie.
  (end, reminder) = each(("10:29", "acme/main.c"), ("10:30", "acme/main.c"), ("10:31", "(private)"))
  desk.play("laptop", "2026-03-02", [
    Part { from: "09:00", to: "09:30", window: "Clinic" },
    Part { from: "09:30", to: "10:00", window: "acme/main.c" },
    Part { from: "10:00", to: "10:10", window: "Merger plan" },
    Part { from: "10:10", to: "10:20", window: "Merger terms" },
    Part { from: "10:20", to: end, window: "Zoom", call: "Layoffs" },
  ])
  for mark in marks[early..] { expect desk.ask(mark).starts_with("OK") }

  expect day_rows(edit desk)[0].ends_with(" 1.00 {reminder}")
}
