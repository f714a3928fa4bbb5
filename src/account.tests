import ./desk { Part, desk_with }
import ./reports { Label }
import ./times { at, clock, test_day }

// She works through these windows from 10:00, each for some minutes. Returns the totals of the
// projects.
fn totals_after(windows: [(Str, Int)]) -> List<Text> {
  var desk =
    desk_with(["RULE acme acme", "RULE book chapter", "RULE chat slack", "SHARED terminal"])
  var parts = List<Part>(), start = at("10:00")
  for (window, minutes) in windows {
    (from, to) = (clock(start), clock(start + 1m * minutes))
    parts.push(match window {
      "(locked)" => Part { from, to, window: none, pulse: false }
      "(call)" => Part { from, to, window: "Sam", call: "Sam", pulse: false }
      else => Part { from, to, window: Label(window) }
    })

    start += 1m * minutes
  }

  desk.play("laptop", test_day, parts)
  desk.rows("TOTALS").filter(row => not row.ends_with("away") and not row.ends_with("unknown"))
}

test "a shared window goes with the work before it, or else the work after it" {
  expect totals_after([("acme", 9), ("terminal", 5), ("chapter", 1)])
    == ["0:14:00 acme", "0:01:00 book"]
  expect totals_after([("terminal", 5), ("chapter", 1)]) == ["0:06:00 book"]
  expect totals_after([("terminal", 5)]) == []
}

test "the surrounding work reaches for 15 minutes" {
  expect totals_after([("acme", 2), ("terminal", 60), ("chapter", 1)])
    == ["0:17:00 acme", "0:16:00 book"]
}

test "the surrounding work doesn't reach across a break or a call" {
  expect totals_after([("acme", 2), ("(locked)", 1), ("terminal", 5)]) == ["0:02:00 acme"]
  expect totals_after([("acme", 2), ("(call)", 1), ("terminal", 5)])
    == ["0:02:00 acme", "0:01:00 calls"]
}

test "a window with no rule joins a project only as a short detour from it" {
  expect totals_after([("acme", 1), ("news", 5), ("acme", 1)]) == ["0:07:00 acme"]
  expect totals_after([("acme", 1), ("news", 6), ("acme", 1)]) == ["0:02:00 acme"]
  expect totals_after([("acme", 2), ("news", 1), ("chapter", 1)])
    == ["0:02:00 acme", "0:01:00 book"]
}

test "where rules disagree, the surrounding work chooses among them, or else the oldest does" {
  expect totals_after([("slack", 1), ("slack #acme", 5)]) == ["0:06:00 chat"]
  expect totals_after([("chapter", 1), ("slack #acme", 5), ("slack", 1)])
    == ["0:06:00 chat", "0:01:00 book"]
  expect totals_after([("chapter", 1), ("slack #acme", 5)]) == ["0:05:00 acme", "0:01:00 book"]
}

test "a project's rule beats a shared one" {
  expect totals_after([("chapter", 1), ("terminal ~/acme", 5)]) == ["0:05:00 acme", "0:01:00 book"]
}
