import zone
import ./commands
import ./desk { Desk, Part, desk_with }
import ./fingerprints
import ./projects
import ./reports { Report }
import ./times { at, test_day }

fn desk_with_a_week() -> Desk {
  var desk = desk_with(["RULE acme acme", "RULE globex globex"])
  for (date, part) in [
    ("2026-03-02", Part { from: "09:00", to: "10:07", window: "acme/main.c" }),
    ("2026-03-02", Part { from: "11:00", to: "11:30", window: "Zoom", call: "Zoom Meeting" }),
    ("2026-03-03", Part { from: "09:00", to: "10:07", window: "acme/main.c" }),
    ("2026-03-03", Part { from: "14:00", to: "15:00", window: "Globex audit" }),
    ("2026-03-05", Part { from: "09:00", to: "09:05", window: "acme/main.c" }),
  ] {
    desk.play("laptop", date, [part])
  }

  desk
}

const first_week: List<Text> = [
  "2026-03-02 new 1:07:00 1.00 acme/main.c",
  "2026-03-03 new 1:07:00 1.25 acme/main.c",
  "2026-03-05 new 0:05:00 0.00 acme/main.c",
  "total 2:19:00 2.25",
]

test "a sheet rounds each day, and carries what's left to the next" {
  var desk = desk_with_a_week()
  expect desk.rows("SHEET acme 2026-03-02 2026-03-06") == first_week + ["unsorted 0:30:00"]
  expect desk.rows("SHEET acme 2026-03-02 2026-03-06 6") == [
    "2026-03-02 new 1:07:00 1.10 acme/main.c",
    "2026-03-03 new 1:07:00 1.10 acme/main.c",
    "2026-03-05 new 0:05:00 0.10 acme/main.c",
    "total 2:19:00 2.30",
    "unsorted 0:30:00",
  ]
}

test "a sheet counts up to the present" {
  var desk = desk_with(["FIX today 11:00 13:00 acme", "FIX 2027-03-01 09:00 10:00 acme"])
  expect desk.rows("SHEET acme today 2027-03-05 30")
    == ["2027-02-28 new 1:00:00 1.00", "total 1:00:00 1.00", "unsorted 0:00:00"]
}

test "a sheet or a bill that's refused is told why" {
  var desk = desk_with(["FIX yesterday 09:00 10:00 Acme"])
  expect desk.rows("SHEET ACME yesterday today")[0] == "2027-02-27 new 1:00:00 1.00"
  expect desk.rows("SHEET calls yesterday yesterday") == ["total 0:00:00 0.00", "unsorted 0:00:00"]
  for (arguments, rejection) in [
    ("acne yesterday yesterday", "project"),
    ("away yesterday yesterday", "name"),
    ("Unknown yesterday yesterday", "name"),
    ("acme yesterday", "args"),
    ("acme yesterday yesterday 10", "args"),
    ("acme yesterday yesterday 0", "args"),
    ("acme yesterday yesterday -15", "args"),
    ("acme yesterday yesterday 15 15", "args"),
    ("acme yesterday 15", "date"),
    ("acme today yesterday", "order"),
    ("acme 2025-01-01 2026-01-02", "long"),
  ] {
    for verb in ["SHEET", "BILL"] { expect desk.ask("{verb} {arguments}") == "ERR {rejection}" }
  }

  expect desk.ask("BILL acme {each("yesterday today", "2027-03-01 2027-03-01")}") == "ERR open"
  expect desk.ask("BILLS {each("x", "1 2")}") == "ERR args"
  expect desk.ask("BILLS") == "OK 0"
}

test "of several reasons to refuse a bill, the line's comes first, then `project`, `open` and `empty`" {
  var desk = desk_with(["FIX 2026-03-02 09:00 10:00 acme"])
  expect desk.ask("BILL acne today today 10") == "ERR args"
  expect desk.ask("BILL acne today today") == "ERR project"
  expect desk.ask("BILL acme today today") == "ERR open"
  expect desk.ask("BILL acme 2026-03-03 2026-03-03") == "ERR empty"
}

test "a project exists once a command that names it has been accepted, even if that's undone" {
  var desk = desk_with(["PRIVATE health clinic", "RULE acme acme", "UNDO 1", "PRIVATE a secret"])
  expect desk.ask("RULE book secret") == "ERR clash" and desk.ask("UNDO 2") == "OK"
  expect desk.ask("SHEET book today today") == "ERR project"
  expect desk.rows("SHEET {each("health", "acme")} today today").size == 2
}

test "a day can be billed from the moment that it ends" {
  var desk = desk_with(["FIX 2027-02-27 23:00 24:00 acme"])
  desk.now = at("00:00") - 1ms
  expect desk.ask("BILL acme 2027-02-27 2027-02-27") == "ERR open"
  desk.now = at("00:00")
  expect desk.ask("BILL acme 2027-02-27 2027-02-27") == "OK #2 billed 1.00"
}

fn desk_with_two_bills() -> Desk {
  var desk = desk_with_a_week()
  expect desk.ask("BILL acme 2026-03-02 2026-03-06") == "OK #3 billed 2.25"
  expect desk.ask("BILL globex 2026-03-02 2026-03-06 60") == "OK #4 billed 1.00"
  desk
}

test "a bill records its sheet, and that time isn't billed again" {
  var desk = desk_with_two_bills()
  expect desk.ask("BILL acme 2026-03-02 2026-03-06") == "ERR empty"
  expect desk.rows("SHEET acme 2026-03-02 2026-03-06") == ["total 0:00:00 0.00", "unsorted 0:30:00"]
  expect desk.rows("BILLS")
    == ["#3 acme 2026-03-02 2026-03-06 15 2.25", "#4 globex 2026-03-02 2026-03-06 60 1.00"]
  expect desk.rows("BILLS 3") == first_week and desk.rows("BILLS #3") == first_week
  expect desk.ask("BILLS 1") == "ERR missing"
}

fn desk_with_a_changed_past() -> Desk {
  var desk = desk_with_two_bills()
  expect desk.ask("FIX 2026-03-02 11:00 11:30 acme") == "OK #5"
  expect desk.ask("FIX 2026-03-03 09:00 10:00 globex") == "OK #6"
  desk.play("desktop", "2026-03-04", [Part { from: "09:00", to: "09:20", window: "acme/main.c" }])
  desk.play("laptop", "2026-03-09", [Part { from: "09:00", to: "10:00", window: "acme/main.c" }])
  desk
}

const second_week: List<Text> = [
  "2026-03-02 changed 0:30:00 0.50 acme/main.c",
  "2026-03-03 changed -1:00:00 -1.00 acme/main.c",
  "2026-03-04 changed 0:20:00 0.50 acme/main.c",
  "2026-03-09 new 1:00:00 1.00 acme/main.c",
  "total 0:50:00 1.00",
  "unsorted 0:00:00",
]

test "what changes on a billed day is on the next sheet, and the bill stays as it was" {
  var desk = desk_with_a_changed_past()
  expect desk.rows("SHEET acme {each("2026-03-09", "2026-03-05")} 2026-03-13") == second_week
  expect desk.rows("SHEET globex 2026-03-09 2026-03-13")
    == ["2026-03-03 changed 1:00:00 1.00 Globex audit", "total 1:00:00 1.00", "unsorted 0:00:00"]
  expect desk.rows("BILLS 3") == first_week
}

test "a half step rounds up, also below zero" {
  var desk = desk_with(["FIX 2026-03-02 09:00 09:07:30 acme", "FIX 2026-03-03 09:00 09:07:30 acme"])
  expect desk.ask("BILL acme 2026-03-02 2026-03-06") == "OK #3 billed 0.25"
  expect desk.rows("BILLS 3")
    == ["2026-03-02 new 0:07:30 0.25", "2026-03-03 new 0:07:30 0.00", "total 0:15:00 0.25"]

  expect desk.ask("UNDO 2") == "OK"
  expect desk.rows("SHEET acme 2026-03-09 2026-03-13")
    == ["2026-03-03 changed -0:07:30 0.00", "total -0:07:30 0.00", "unsorted 0:00:00"]

  expect desk.ask("UNDO 1") == "OK"
  expect desk.rows("SHEET acme 2026-03-09 2026-03-13") == [
    "2026-03-02 changed -0:07:30 0.00",
    "2026-03-03 changed -0:07:30 -0.25",
    "total -0:15:00 -0.25",
    "unsorted 0:00:00",
  ]
  expect desk.ask("BILL acme 2026-03-09 2026-03-13") == "OK #4 billed -0.25"
}

test "a sheet keeps the last bill's step, and a smaller one settles what that left over" {
  var desk = desk_with([])
  desk.zone = zone.parse_posix("CET-1CEST,M3.5.0,M10.5.0/3") else panic("not a zone")
  expect desk.ask("FIX 2026-10-25 00:00 24:00 acme") == "OK #1"
  expect desk.ask("FIX 2026-10-26 09:00 09:25 acme") == "OK #2"
  expect desk.ask("BILL acme 2026-10-25 2026-10-26 60") == "OK #3 billed 25.00"
  expect desk.rows("BILLS 3")
    == ["2026-10-25 new 25:00:00 25.00", "2026-10-26 new 0:25:00 0.00", "total 25:25:00 25.00"]

  expect desk.ask("FIX 2026-10-27 09:00 10:00 acme") == "OK #4"
  expect desk.rows("SHEET acme 2026-10-27 2026-10-27")
    == ["2026-10-27 new 1:00:00 1.00", "total 1:00:00 1.00", "unsorted 0:00:00"]
  finer: List<Text> = ["rounding 0:00:00 0.40", "2026-10-27 new 1:00:00 1.00", "total 1:00:00 1.40"]
  expect desk.rows("SHEET acme 2026-10-27 2026-10-27 6") == finer + ["unsorted 0:00:00"]
  expect desk.ask("BILL acme 2026-10-28 2026-10-28 6") == "ERR empty"

  expect desk.ask("BILL acme 2026-10-27 2026-10-27 6") == "OK #5 billed 1.40"
  expect desk.rows("BILLS 5") == finer
}

test "a project's latest bill can be withdrawn, as if she'd never made it" {
  var desk = desk_with_a_changed_past()
  expect desk.ask("BILL acme 2026-03-09 2026-03-13") == "OK #7 billed 1.00"
  expect desk.ask("UNDO 3") == "ERR later"
  expect desk.ask("UNDO 7") == "OK" and desk.rows("SHEET acme 2026-03-09 2026-03-13") == second_week

  expect desk.ask("UNDO 3") == "OK"
  expect desk.rows("BILLS") == ["#4 globex 2026-03-02 2026-03-06 60 1.00"]
  expect desk.rows("SHEET acme 2026-03-02 2026-03-06") == [
    "2026-03-02 new 1:37:00 1.50 acme/main.c",
    "2026-03-03 new 0:07:00 0.25 acme/main.c",
    "2026-03-04 new 0:20:00 0.25 acme/main.c",
    "2026-03-05 new 0:05:00 0.25 acme/main.c",
    "total 2:09:00 2.25",
    "unsorted 0:00:00",
  ]
  expect desk.ask("{each("UNDO", "BILLS")} 3") == "ERR missing"
}

test "a withdrawn bill's step goes with it, and its number isn't used again" {
  var desk =
    desk_with(["FIX yesterday 09:00 09:20 acme", "BILL acme yesterday yesterday 60", "UNDO 2"])
  expect desk.ask("BILL acme yesterday yesterday") == "OK #3 billed 0.25"
}

// Takes a BILL in its two parts, with something else in between. Returns the reply.
fn bill_around(edit desk: Desk, line: Str, max_days: Int, meanwhile: fn(edit Desk)) -> Text? {
  before = Calendar { zone: desk.zone, now: desk.now }
  :bill(request) = protocol.parse(line, before) else panic("not a BILL")
  tally = prepare(desk.state, request, before, Tally())
  meanwhile(edit desk)
  record(edit desk.state, request, Calendar { ..before, now: desk.now }, tally, max_days)
}

test "a bill has what she said while it was being worked out" {
  (line, reply) = each(
    ("RULE acme zoom", "OK #5 billed 3.80"),
    ("UNDO 1", "OK #4 billed 1.00"),
    ("PRIVATE acme globex audit", "OK #5 billed 4.30"),
    ("FIX 2026-03-02 09:00 10:00 away", "OK #5 billed 2.30"),
    ("UNDO 3", "OK #4 billed 2.30"),
    ("BILL acme 2026-03-02 2026-03-03 6", "OK #5 billed 1.10"),
    ("BILL acme 2026-03-01 2026-03-02 60", "OK #5 billed 2.30"),
  )

  var desk = desk_with_a_week()
  expect desk.ask("FIX 2026-03-06 09:00 10:00 acme") == "OK #3"
  expect bill_around(edit desk, "BILL acme 2026-03-02 2026-03-06 6", 5, it => {
    expect it.ask(line).starts_with("OK")
  }) == reply
}

test "a bill has a late report from the day before or after, which its own windows follow" {
  var desk = desk_with(["RULE acme acme", "SHARED terminal"])
  midnight = at("00:00") - 48h
  (terminal, late) = each((midnight, midnight - 1m), (midnight + 24h - 1m, midnight + 24h))
  desk.state.record("laptop", Report { at: terminal, window: "Terminal", pulse: true })
  expect bill_around(edit desk, "BILL acme 2027-02-26 2027-02-26", 1, it => {
    it.state.record("laptop", Report { at: late, window: "acme", pulse: true })
  }) is not none

  expect desk.rows("BILLS 3")[0] == "2027-02-26 new 0:01:00 0.00"
}

test "a bill has the reminder of the moment that it's saved, though the day's time is the same" {
  var desk = desk_with_a_week()
  (is_marked, reminder) = each((false, "acme/db.c"), (true, "(private)"))
  expect bill_around(edit desk, "BILL acme 2026-03-02 2026-03-02", 1, it => {
    it.play("desktop", "2026-03-02", [Part { from: "09:00", to: "10:00", window: "acme/db.c" }])
    if is_marked { expect it.ask("PRIVATE acme db.c").starts_with("OK") }
  }) is not none

  expect desk.rows("BILLS {if is_marked { 4 } else { 3 }}")[0]
    == "2026-03-02 new 1:07:00 1.00 {reminder}"
}

test "a change isn't held up for more days than it's allowed, and live reports cost it none" {
  var desk = desk_with_a_week()
  line = "BILL acme 2026-03-02 2026-03-06"
  expect bill_around(edit desk, line, 4, it => { _ = it.ask("SHARED terminal") }) is none
  expect desk.rows("BILLS") == []
  expect bill_around(edit desk, line, 0, it => {
    it.play("laptop", test_day, [Part { from: "11:00", to: "12:00", window: "acme" }])
    it.now += 1m
  }) == "OK #4 billed 2.25"
}

test "a bill for yesterday has a correction of today whose time has just come" {
  var desk = desk_with(["SHARED terminal", "FIX today 00:00 01:00 acme"])
  desk.play("laptop", "2027-02-27", [Part { from: "23:50", to: "23:59", window: "Terminal" }])
  desk.state.record("laptop", Report { at: at("00:00") - 59.5s, window: "Terminal", pulse: true })
  desk.now = at("00:00")
  expect bill_around(edit desk, "BILL acme yesterday yesterday", 1, it => { it.now += 1s })
    == "OK #3 billed 0.25"
}

test "a bill from an earlier version has no reminders, and its day's next row has one" {
  var desk = desk_with(["RULE acme acme"])
  desk.play("laptop", "2026-03-02", [Part { from: "09:00", to: "10:00", window: "acme/main.c" }])
  date = time.Date.parse("2026-03-02") else panic("not a date")
  _ = desk.state.add_bill(Bill {
    project: desk.state.projects.id_of("acme"),
    days: Days { first: date, last: date.plus_days(4) else panic("not a date") },
    step: 15,
    sheet: Sheet {
      rounding: 0,
      lines: [sheets.SheetLine { date, kind: :new, exact: 3_600, rounded: 3_600 }],
    },
  })

  desk.play("desktop", "2026-03-02", [Part { from: "14:00", to: "14:30", window: "acme/db.c" }])
  expect desk.rows("BILLS 2") == ["2026-03-02 new 1:00:00 1.00", "total 1:00:00 1.00"]
  expect desk.rows("SHEET acme 2026-03-02 2026-03-06")[0]
    == "2026-03-02 changed 0:30:00 0.50 acme/main.c"
}

test "a project that an earlier version let begin with a quote is still billed" {
  var desk = desk_with([])
  _ = commands.run(edit desk.state, :rule(`"acme"`, "acme"), fingerprints.Salt { bytes: [0; 16] })
  desk.play("laptop", "2026-03-02", [Part { from: "09:00", to: "10:00", window: "acme/main.c" }])
  days = `"acme" 2026-03-02 2026-03-02`
  expect desk.ask("BILL {days}") == "OK #2 billed 1.00"

  desk.play("desktop", "2026-03-02", [Part { from: "14:00", to: "14:30", window: "acme/db.c" }])
  expect desk.rows("SHEET {days}")[0] == "2026-03-02 changed 0:30:00 0.50 acme/main.c"
  expect desk.ask("BILL {days}") == "OK #3 billed 0.50"
}

// Adds a bill with no rows, which no command could make.
fn cover(edit desk: Desk, first: Str, count: Int) {
  date = time.Date.parse(first) else panic("not a date")
  days = Days { first: date, last: date.plus_days(count - 1) else panic("not a date") }
  _ = desk.state.add_bill(Bill {
    project: projects.calls,
    days,
    step: 15,
    sheet: Sheet { rounding: 0, lines: [] },
  })
}

test "a project's bills may cover 3,660 days, each counted once" {
  var desk = desk_with(["FIX yesterday 09:00 10:00 calls", "FIX yesterday 10:00 11:00 acme"])
  for _ in 0..2 { cover(edit desk, "2030-01-01", 3_659) }  // Days to come take no working out.
  expect desk.ask("BILL calls 2027-02-26 yesterday") == "ERR full"
  expect desk.rows("SHEET calls 2027-02-26 yesterday").size == 3
  expect desk.ask("BILL calls yesterday yesterday") == "OK #5 billed 1.00"
  expect desk.ask("BILL acme 2027-02-26 yesterday") == "OK #6 billed 1.00"

  expect desk.ask("FIX yesterday 09:00 09:30 away") == "OK #7"
  expect desk.ask("BILL calls yesterday yesterday") == "OK #8 billed -0.50"
}

test "there's room for 5,000 bills" {
  var desk = desk_with(["FIX yesterday 09:00 10:00 acme", "FIX yesterday 10:00 11:00 book"])
  for _ in 0..4_999 { cover(edit desk, "2026-01-01", 1) }
  expect desk.ask("BILL acme yesterday yesterday") == "OK #5002 billed 1.00"
  expect desk.ask("BILL book yesterday yesterday") == "ERR full"
  expect desk.ask("UNDO 5002") == "OK"
  expect desk.ask("BILL book yesterday yesterday") == "OK #5003 billed 1.00"
}
