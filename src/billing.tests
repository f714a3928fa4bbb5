import ./desk { Desk, Part, desk_with }

fn desk_with_a_week() -> Desk {
  var desk = desk_with(["RULE acme acme", "RULE globex globex"])
  for (date, part) in [
    ("2026-03-02", Part { from: "09:00", to: "10:07", window: "acme/main.c" }),
    ("2026-03-02", Part { from: "11:00", to: "11:30", window: "Zoom", call: "Zoom Meeting" }),
    ("2026-03-03", Part { from: "09:00", to: "10:07", window: "acme/main.c" }),
    ("2026-03-03", Part { from: "14:00", to: "15:00", window: "Globex audit" }),
    ("2026-03-05", Part { from: "09:00", to: "09:05", window: "acme/main.c" }),
  ] {
    desk.play("laptop", [part], date)
  }

  desk
}

const first_week: List<Text> = [
  "2026-03-02 new 1:07:00 1.00",
  "2026-03-03 new 1:07:00 1.25",
  "2026-03-05 new 0:05:00 0.00",
  "total 2:19:00 2.25",
]

test "a sheet rounds each day, and carries what's left to the next" {
  var desk = desk_with_a_week()
  expect desk.rows("SHEET acme 2026-03-02 2026-03-06") == first_week + ["unsorted 0:30:00"]
  expect desk.rows("SHEET acme 2026-03-02 2026-03-06 6") == [
    "2026-03-02 new 1:07:00 1.10",
    "2026-03-03 new 1:07:00 1.10",
    "2026-03-05 new 0:05:00 0.10",
    "total 2:19:00 2.30",
    "unsorted 0:30:00",
  ]
}

test "a sheet counts up to the present" {
  var desk = desk_with(["FIX today 11:00 13:00 acme", "FIX 2027-03-01 09:00 10:00 acme"])
  expect desk.rows("SHEET acme today 2027-03-05 30")
    == ["2027-02-28 new 1:00:00 1.00", "total 1:00:00 1.00", "unsorted 0:00:00"]
}

test "a sheet that's refused is told why" {
  var desk = desk_with(["FIX yesterday 09:00 10:00 Acme"])
  expect desk.rows("SHEET ACME yesterday today")[0] == "2027-02-27 new 1:00:00 1.00"
  expect desk.rows("SHEET calls yesterday yesterday") == ["total 0:00:00 0.00", "unsorted 0:00:00"]
  for (arguments, rejection) in [
    ("acne yesterday yesterday", "project"),
    ("away yesterday yesterday", "name"),
    ("Unknown yesterday yesterday", "name"),
    ("acme yesterday", "args"),
    ("acme yesterday yesterday 10", "args"),
    ("acme yesterday yesterday 0", "args"),
    ("acme yesterday yesterday -15", "args"),
    ("acme yesterday yesterday 15 15", "args"),
    ("acme yesterday 15", "date"),
    ("acme today yesterday", "order"),
    ("acme 2025-01-01 2026-01-02", "long"),
  ] {
    expect desk.ask("SHEET {arguments}") == "ERR {rejection}"
  }
}

test "a project exists once a command that names it has been accepted, even if that's undone" {
  var desk = desk_with(["PRIVATE health clinic", "RULE acme acme", "UNDO 1", "PRIVATE a secret"])
  expect desk.ask("RULE book secret") == "ERR clash" and desk.ask("UNDO 2") == "OK"
  expect desk.ask("SHEET book today today") == "ERR project"
  expect desk.rows("SHEET {each("health", "acme")} today today").size == 2
}
