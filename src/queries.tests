import ./desk { Part, desk_with }

test "what a rule gave to calls isn't unsorted, until the rule is undone" {
  var desk = desk_with(["RULE calls standup", "RULE calls zoom meetings"])
  desk.play("laptop", [
    Part { from: "09:00", to: "09:30", window: "Zoom", call: "Daily standup" },
    Part { from: "09:30", to: "09:40", window: "Zoom Meetings home" },
    Part { from: "09:40", to: "10:00", window: "Zoom", call: "Call with Sam" },
  ])
  expect desk.rows("UNSORTED 2026-03-02") == ["0:20:00 Call with Sam"]
  expect desk.rows("TOTALS 2026-03-02") == ["22:59:00 unknown", "1:00:00 calls", "0:01:00 away"]

  expect desk.ask("UNDO 1") == "OK"
  expect desk.rows("UNSORTED 2026-03-02") == ["0:30:00 Daily standup", "0:20:00 Call with Sam"]
}

test "what a correction gave to calls isn't unsorted" {
  var desk = desk_with(["RULE acme acme"])
  desk.play("laptop", [Part { from: "09:00", to: "10:00", window: "acme/main.c" }])
  expect desk.ask("FIX 2026-03-02 09:10 09:30 calls") == "OK #2"
  expect desk.ask("UNSORTED 2026-03-02") == "OK 0"
  expect desk.rows("TOTALS 2026-03-02")
    == ["22:59:00 unknown", "0:40:00 acme", "0:20:00 calls", "0:01:00 away"]
}

test "what a private mark gave to calls isn't unsorted, and nor is the corrected part of a call" {
  var desk = desk_with(["PRIVATE calls therapist", "FIX 2026-03-02 10:30 10:35 calls"])
  desk.play("laptop", [
    Part { from: "10:00", to: "10:30", window: "Zoom", call: "My therapist" },
    Part { from: "10:30", to: "10:50", window: "Zoom", call: "Call with Sam" },
  ])
  expect desk.rows("UNSORTED 2026-03-02") == ["0:15:00 Call with Sam"]
}

test "what the surrounding work gave to calls isn't unsorted" {
  var desk = desk_with(["RULE calls zoom", "SHARED notes"])
  desk.play("laptop", [
    Part { from: "09:00", to: "09:10", window: "Zoom" },
    Part { from: "09:10", to: "09:30", window: "Notes" },
  ])
  expect desk.rows("UNSORTED 2026-03-02") == ["0:05:00 Notes"]
}
