import time
import zone
import ./desk { Part, desk_with, reports_of }
import ./reports { Report }
import ./times { at, test_day }

test "a request that's rejected is told why" {
  var desk = desk_with([])
  for (line, rejection) in [
    ("", "unknown"),
    ("NOPE", "unknown"),
    ("HELP me", "args"),
    ("TOTALS 2027-02-30", "date"),
    ("TOTALS today yesterday", "order"),
    ("TOTALS 2026-01-01 2027-01-02", "long"),
    ("STRETCHES 2027-01-01 2027-02-01", "long"),
    ("INTERRUPTIONS 2027-01-01 2027-02-01", "long"),
    ("TIMELINE yesterday today", "long"),
    ("TOTALS today today today", "args"),
    ("RULE acme", "args"),
    ("RULE acme \u{200B}", "args"),
    (`PRIVATE health ""`, "args"),
    ("SHARED ' '", "args"),
    ("RULE Away lunch", "name"),
    ("RULE {"a".repeat(65)} lunch", "name"),
    ("REMOTE my-box viewer", "screen"),
    ("FIX today 09:00 10:00", "args"),
    ("FIX today 9 10 acme", "time"),
    ("FIX today 09:00 10 acme", "time"),
    ("FIX today 10:00 10:00 acme", "order"),
    ("UNDO x", "args"),
    ("UNDO 1", "missing"),
  ] {
    expect desk.ask(line) == "ERR {rejection}"
  }
}

test "HELP says what UNSORTED lists" {
  var desk = desk_with([])
  expect desk.rows("HELP").has("UNSORTED [DAY [DAY]] the windows and calls that still need a rule")
}

test "two screens that each claim the whole morning add up to one" {
  var desk = desk_with(["RULE acme acme", "RULE Book chapter"])
  desk.play("laptop", test_day, [
    Part { from: "09:00", to: "10:00", window: "ACME/main.c - Editor" },
    Part { from: "10:00", to: "11:00", window: "ACME/main.c - Editor", pulse: false },
  ])
  desk.play("desktop", test_day, [
    Part { from: "09:00", to: "10:00", window: "Chapter 3", pulse: false },
    Part { from: "10:00", to: "10:40", window: "Chapter 3" },
    Part { from: "10:40", to: "11:00", window: none, pulse: false },
  ])
  expect desk.rows("TOTALS") == ["9:59:00 unknown", "1:00:00 acme", "0:40:00 book", "0:21:00 away"]
  expect desk.rows("SCREENS") == ["1:00:00 laptop", "0:40:00 desktop"]
}

test "a rule applies to earlier days too, until it's undone" {
  var desk = desk_with([])
  desk.play("laptop", test_day, [Part { from: "11:00", to: "12:00", window: "Chapter 3" }])
  expect desk.rows("UNSORTED") == ["1:00:00 Chapter 3"]

  expect desk.ask("RULE book  CHAPTER 3") == "OK #1"
  expect desk.rows("RULES") == ["#1 RULE book chapter 3"]
  expect desk.rows("TOTALS yesterday today") == ["35:00:00 unknown", "1:00:00 book"]
  expect desk.rows("UNSORTED") == []

  expect desk.ask("UNDO #1") == "OK"
  expect desk.rows("TOTALS") == ["12:00:00 unknown"]
  expect desk.ask("RULE book chapter") == "OK #2"
}

test "a remote session and its viewer count once, and only while she's looking" {
  var desk = desk_with(["REMOTE cloud build-box", "RULE acme acme", "RULE book chapter"])
  desk.play("cloud", test_day, [
    Part { from: "00:00", to: "12:00", window: "me@build-box: ~/acme" },
  ])
  desk.play("laptop", test_day, [
    Part { from: "10:00", to: "11:00", window: "build-box - Remote Desktop" },
    Part { from: "11:00", to: "12:00", window: "Chapter 3" },
  ])
  expect desk.rows("TOTALS") == ["10:00:00 unknown", "1:00:00 acme", "1:00:00 book"]
  expect desk.rows("SCREENS") == ["1:00:00 cloud", "1:00:00 laptop"]
  expect desk.rows("RULES")[0] == "#1 REMOTE cloud build-box"
}

test "a call goes to its own project, or else to calls, and not to what she types meanwhile" {
  var desk = desk_with(["RULE acme acme", "RULE book chapter"])
  desk.play("desktop", test_day, [Part { from: "10:00", to: "12:00", window: "Chapter 3" }])
  desk.play("laptop", test_day, [
    Part { from: "10:30", to: "11:00", window: "Acme standup", call: "Acme standup", pulse: false },
    Part { from: "11:00", to: "11:10", window: "Zoom", call: "Call with Sam", pulse: false },
    Part { from: "11:10", to: "12:00", window: "Inbox", pulse: false },
  ])
  expect desk.rows("TOTALS")
    == ["10:00:00 unknown", "1:20:00 book", "0:30:00 acme", "0:10:00 calls"]
  expect desk.rows("SCREENS") == ["1:20:00 desktop", "0:40:00 laptop"]
  expect desk.rows("UNSORTED") == ["0:10:00 Call with Sam"]
}

test "the timeline says why each part of the day has its owner" {
  var desk = desk_with(["RULE acme acme", "SHARED terminal"])
  desk.play("laptop", test_day, [
    Part { from: "11:00", to: "11:10", window: "acme.c" },
    Part { from: "11:20", to: "11:30", window: "Sam", call: "Sam", pulse: false },
    Part { from: "11:30", to: "12:00", window: none, pulse: false },
  ])
  desk.play("desktop", test_day, [
    Part { from: "11:10", to: "11:20", window: "Terminal" },
    Part { from: "11:20", to: "12:00", window: none, pulse: false },
  ])
  expect desk.rows("TIMELINE") == [
    "2027-02-28 00:00:00 11:00:00 unknown",
    "2027-02-28 11:00:00 0:10:00 acme rule laptop window acme.c",
    "2027-02-28 11:10:00 0:10:00 acme context desktop window Terminal",
    "2027-02-28 11:20:00 0:10:00 calls unsorted laptop call Sam",
    "2027-02-28 11:30:00 0:30:00 away",
  ]
  expect desk.rows("TIMELINE 2027-03-01") == []
}

test "a correction outlasts late reports and new rules" {
  var desk = desk_with(["FIX today 11:00 11:30 book", "FIX today 11:30 11:40 Away"])
  desk.play("laptop", test_day, [Part { from: "11:00", to: "12:00", window: "acme.c" }])
  desk.play("desktop", test_day, [
    Part { from: "11:20", to: "11:35", window: "Sam", call: "Sam", pulse: false },
  ])
  expect desk.ask("RULE acme acme") == "OK #3"
  expect desk.rows("TOTALS") == ["11:00:00 unknown", "0:30:00 book", "0:20:00 acme", "0:10:00 away"]
  expect desk.rows("SCREENS") == ["0:40:00 laptop", "0:10:00 desktop"]
}

test "time that she says wasn't work is on no screen, and isn't a call" {
  var desk = desk_with(["FIX today 11:00 11:20 {each("away", "unknown")}"])
  desk.play("laptop", test_day, [
    Part { from: "11:00", to: "12:00", window: "Sam", call: "Sam", pulse: false },
  ])
  expect desk.rows("SCREENS") == ["0:40:00 laptop"]
}

test "the later correction wins, and undoing it brings back the earlier" {
  var desk = desk_with(["FIX today 09:00 24:00 book", "FIX today 10:00 10:15 calls"])
  expect desk.rows("TOTALS") == ["9:00:00 unknown", "2:45:00 book", "0:15:00 calls"]
  expect desk.rows("FIXES")
    == ["#1 2027-02-28 09:00:00 15:00:00 book", "#2 2027-02-28 10:00:00 0:15:00 calls"]
  expect desk.rows("FIXES {each("yesterday", "2027-03-01")}") == []

  expect desk.ask("UNDO 2") == "OK"
  expect desk.rows("TOTALS") == ["9:00:00 unknown", "3:00:00 book"]
}

test "a private label's time goes to its mark's project, whatever the rules say" {
  var desk = desk_with(["RULE web browser", "PRIVATE health Dr Müller", "PRIVATE other müller"])
  desk.play("laptop", test_day, [
    Part { from: "11:00", to: "11:30", window: "Results from DR\u{A0}MÜLLER - Browser" },
    Part { from: "11:30", to: "12:00", window: "dr müller", call: "dr müller", pulse: false },
  ])
  expect desk.rows("TIMELINE")[1..] == [
    "2027-02-28 11:00:00 0:30:00 health rule laptop window (private)",
    "2027-02-28 11:30:00 0:30:00 health rule laptop call (private)",
  ]
  expect desk.rows("RULES")
    == ["#1 RULE web browser", "#2 PRIVATE health (private)", "#3 PRIVATE other (private)"]

  expect desk.ask("UNDO 2") == "OK"
  expect desk.rows("TOTALS") == ["11:00:00 unknown", "1:00:00 health"]
}

test "undoing a mark brings no label back, and later ones are stored" {
  var desk = desk_with(["PRIVATE health clinic"])
  sent = reports_of(test_day, [Part { from: "11:00", to: "12:00", window: "Clinic" }])
  desk.receive("laptop", sent.filter(it => it.at < at("11:30")))
  expect desk.ask("UNDO 1") == "OK" and desk.rows("RULES") == []
  desk.receive("laptop", sent.filter(it => it.at >= at("11:30")))
  expect desk.rows("TIMELINE")[1..] == [
    "2027-02-28 11:00:00 0:30:00 health rule laptop window (private)",
    "2027-02-28 11:30:00 0:30:00 unknown unsorted laptop window Clinic",
  ]
}

test "RULES shows each rule as the command that would make it" {
  var desk = desk_with(["SHARED Terminal", "REMOTE Cloud build-box", "RULE Acme acme/"])
  expect desk.rows("RULES")
    == ["#1 SHARED terminal", "#2 REMOTE cloud build-box", "#3 RULE acme acme/"]
}

test "no rule spells out a private text" {
  var desk = desk_with(["RULE health Oncology results", "PRIVATE money overdraft"])
  expect desk.ask("PRIVATE health oncology") == "ERR clash"
  expect desk.ask("{each("RULE bank", "SHARED", "REMOTE cloud")} my Overdraft") == "ERR clash"
}

test "a stretch goes on across screens and past midnight, and a short one isn't listed" {
  var desk = desk_with(["RULE acme acme", "RULE book chapter", "FIX yesterday 23:30 24:00 acme"])
  desk.play("laptop", test_day, [Part { from: "00:00", to: "00:20", window: "acme.c" }])
  desk.play("desktop", test_day, [
    Part { from: "00:20", to: "00:45", window: "Acme wiki" },
    Part { from: "00:45", to: "00:48", window: "Chapter 3" },
  ])
  expect desk.rows("STRETCHES yesterday today") == ["2027-02-27 23:30:00 1:15:00 acme"]
  expect desk.rows("STRETCHES") == ["2027-02-28 00:00:00 0:45:00 acme"]
}

test "an interruption says what it was, and how long she took to return" {
  var desk = desk_with(["RULE acme acme", "RULE book chapter"])
  desk.play("laptop", test_day, [
    Part { from: "10:00", to: "10:30", window: "acme.c" },
    Part { from: "10:30", to: "10:40", window: "Sam", call: "Sam", pulse: false },
    Part { from: "10:40", to: "10:47", window: "News" },
    Part { from: "10:47", to: "11:30", window: "acme.c" },
    Part { from: "11:30", to: "12:00", window: "Chapter 3" },
  ])
  expect desk.rows("INTERRUPTIONS") == [
    "2027-02-28 10:30:00 acme by a call (calls) for 0:10:00 back after 0:17:00",
    "2027-02-28 11:30:00 acme by book for 0:30:00 not yet",
  ]
}

test "the first and last days of the calendar work in any zone" {
  var desk = desk_with([])
  desk.zone = zone.parse_posix(each("UTC0", "EAST-14", "WEST12")) else panic("not a zone")
  day = each("0000-01-01", "1969-12-31", "9999-12-30")
  expect desk.ask("FIX {day} 00:00 24:00 acme") == "OK #1"
  expect desk.rows("FIXES {day}") == ["#1 {day} 00:00:00 24:00:00 acme"]
  for verb in ["TOTALS", "TIMELINE", "STRETCHES"] {
    expect desk.rows("{verb} {day}").size == if day == "9999-12-30" { 0 } else { 1 }
  }

  expect desk.rows("INTERRUPTIONS {day}") == []
}

type Word = day | time | number | other(Text)

test "any line gets a reply" (verb: protocol.Verb, words: List<Word>) {
  var desk = desk_with(["RULE acme acme"])
  arguments = words.map(word => match word {
    :day => "today"
    :time => "10:00"
    :number => "1"
    :other(text) => text
  })

  reply = desk.ask("{verb.name} {arguments.join(" ")}")
  expect reply.starts_with("OK") or reply.starts_with("ERR ")
}

test "the windows after a correction follow it, until it's undone" {
  var desk = desk_with(["RULE acme acme", "SHARED terminal"])
  desk.play("laptop", "2026-03-02", [
    Part { from: "09:00", to: "10:00", window: "acme/main.c" },
    Part { from: "10:00", to: "10:20", window: "Terminal" },
  ])
  timeline = desk.rows("TIMELINE 2026-03-02")
  expect timeline[2] == "2026-03-02 10:00:00 0:15:00 acme context laptop window Terminal"

  expect desk.ask("FIX 2026-03-02 09:00 10:00 book") == "OK #3"
  expect desk.rows("TOTALS 2026-03-02") == ["22:44:00 unknown", "1:15:00 book", "0:01:00 away"]
  expect desk.rows("STRETCHES 2026-03-02") == ["2026-03-02 09:00:00 1:15:00 book"]
  expect desk.rows("UNSORTED 2026-03-02") == ["0:05:00 Terminal"]
  expect desk.rows("TIMELINE 2026-03-02")[2]
    == "2026-03-02 10:00:00 0:15:00 book context laptop window Terminal"

  expect desk.ask("FIX 2026-03-02 09:55 10:00 away") == "OK #4"
  expect desk.rows("TOTALS 2026-03-02") == ["22:59:00 unknown", "0:55:00 book", "0:06:00 away"]
  expect desk.rows("UNSORTED 2026-03-02") == ["0:20:00 Terminal"]

  expect desk.ask("UNDO 3") == "OK" and desk.ask("UNDO 4") == "OK"
  expect desk.rows("TOTALS 2026-03-02") == ["22:44:00 unknown", "1:15:00 acme", "0:01:00 away"]
  expect desk.rows("TIMELINE 2026-03-02") == timeline
}

test "a window follows a correction across midnight, though nothing was reported for it" {
  var desk = desk_with(["SHARED terminal", "FIX 2026-03-01 23:00 24:00 book"])
  desk.play("laptop", "2026-03-02", [Part { from: "00:00", to: "00:10", window: "Terminal" }])
  expect desk.rows("TOTALS 2026-03-02") == ["23:49:00 unknown", "0:10:00 book", "0:01:00 away"]
}

test "no window follows a call that she corrected" {
  var desk = desk_with(["SHARED terminal", "FIX 2026-03-02 09:00 09:30 acme"])
  desk.play("laptop", "2026-03-02", [
    Part { from: "09:00", to: "09:30", window: "Zoom", call: "Call with Sam" },
    Part { from: "09:30", to: "09:40", window: "Terminal" },
  ])
  expect desk.rows("TOTALS 2026-03-02") == ["23:29:00 unknown", "0:30:00 acme", "0:01:00 away"]
  expect desk.ask("STRETCHES 2026-03-02") == "OK 0"
  expect desk.rows("UNSORTED 2026-03-02") == ["0:10:00 Terminal"]
}

test "a correction for the future steers nothing until its time has come" {
  var desk = desk_with(["SHARED terminal", "FIX today 12:00 13:00 book"])
  desk.play("laptop", test_day, [Part { from: "11:50", to: "12:00", window: "Terminal" }])
  expect desk.rows("TOTALS") == ["12:00:00 unknown"]
  desk.now += 1s
  expect desk.rows("TOTALS") == ["11:50:00 unknown", "0:10:01 book"]
}

test "nor does a correction for the future come between windows, if a helper's clock is ahead" {
  var desk = desk_with(["RULE acme acme", "SHARED terminal", "FIX today 12:00 12:00:10 away"])
  desk.play("laptop", test_day, [
    Part { from: "11:50", to: "12:00:20", window: "Terminal" },
    Part { from: "12:00:20", to: "12:00:25", window: "acme" },
  ])
  expect desk.rows("TOTALS") == ["11:50:00 unknown", "0:10:00 acme"]
  desk.now += 1s
  expect desk.rows("TOTALS") == ["12:00:00 unknown", "0:00:01 away"]
}

test "yesterday's last windows follow a correction of today, just when its time has come" {
  var desk = desk_with(["SHARED terminal", "FIX 2026-03-03 00:00 01:00 book"])
  desk.play("laptop", "2026-03-02", [Part { from: "23:40", to: "23:59", window: "Terminal" }])
  midnight = time.parse("2026-03-03T00:00:00Z") else panic("not a time")
  desk.state.record("laptop", Report { at: midnight - 59.5s, window: "Terminal", pulse: true })
  desk.now = midnight
  expect desk.rows("TOTALS yesterday") == ["24:00:00 unknown"]
  desk.now += 1s
  expect desk.rows("TOTALS yesterday") == ["23:45:00 unknown", "0:15:00 book"]
}
