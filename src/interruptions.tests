import ./desk { Desk, Part, desk_with }
import ./reports { Label, Report }
import ./times { at, clock, date_of, duration_of, test_day }
import ./stretches {
  acme, Activity, ModelStretch, Turn, model_stretches, parts_of, seconds_of, spans_of,
}

// Returns, for each interruption of acme, when it came, when its cause began and when she was back.
fn times(parts: [(Activity, Int)]) -> List<(Int, Int, Int?)> {
  find(spans_of(parts))
    .filter(it => it.project == acme)
    .map(it => (it.at, it.cause.from, it.outcome.returned_at()))
}

test "the time to return includes what she drifted to afterward" {
  expect times([(:acme, 300), (:acme_call, 100), (:book, 200), (:acme, 60)]) == [(300, 300, 600)]
}

test "looking in isn't returning" {
  expect times([(:acme, 300), (:away, 100), (:acme, 59), (:book, 41), (:acme, 60)])
    == [(300, 300, 500)]
}

test "the cause is the call, and not the glance that led to it" {
  expect times([(:acme, 300), (:unknown, 5), (:acme_call, 95), (:acme, 60)]) == [(300, 305, 400)]
}

test "a short stretch, a glance and the end of her work aren't interruptions" {
  expect times([(:acme, 299), (:book, 100), (:acme, 60)]) == []
  expect times([(:acme, 300), (:book, 10), (:acme, 60)]) == []
  expect times([(:acme, 300), (:away, 14_401), (:acme, 60)]) == []
  expect times([(:acme, 300), (:away, 14_400), (:acme, 60)]) == [(300, 300, 14_700)]
}

test "an interruption that she never returned from is listed" {
  expect times([(:acme, 300), (each(:book, :acme_call), 100)]) == [(300, 300, none)]
}

data ModelInterruption { ended: ModelStretch, cause: ModelStretch, returned_at: Int? }

// A slow model, which is written from NOTES.md's words and calls none of the program's code.
fn model_interruptions(seconds: [Activity]) -> List<ModelInterruption> {
  all = model_stretches(seconds)
  var found = List<ModelInterruption>()
  for ended in all.filter(it => it.to - it.from >= 5 * 60 and it.to < seconds.size) {
    deadline = ended.to + 4 * 60 * 60
    returned_at = all
      .filter(it => it.work == ended.work and it.to - it.from >= 60)
      .map(it => it.from)
      .filter(from => ended.to <= from <= deadline)
      .min()

    var things = List<ModelStretch>(), from = ended.to
    for run in seconds[ended.to..].chunks_by(it => it) {
      if from >= (returned_at else deadline) { break }
      things.push(ModelStretch { work: run[0], from, to: from + run.size })
      from += run.size
    }

    cause = things.first_where(it => {
      it.work is :acme_call or (it.work != ended.work and it.to - it.from > 30)
    }) else things[0]

    is_over = returned_at is none and cause.work is :away | :unknown
    if not is_over { found.push(ModelInterruption { ended, cause, returned_at }) }
  }

  found
}

// Whether it's too late for a return, even if she works on the project from now on.
fn model_is_too_late(seconds: [Activity], ended: ModelStretch) -> Bool {
  deadline = ended.to + 4 * 60 * 60
  seconds.size > deadline
    and not model_stretches(seconds + List.filled(60, ended.work)).any(
      it => it.work == ended.work and it.to - it.from >= 60 and ended.to <= it.from <= deadline
    )
}

fn expect_as_modeled(parts: [(Activity, Int)]) {
  seconds = seconds_of(parts)
  expected = model_interruptions(seconds).map(it => {
    outcome: Outcome = match it.returned_at {
      some(second) => :back(second)
      none => if model_is_too_late(seconds, it.ended) { :not_back } else { :not_yet }
    }

    (it.ended.to, it.cause.from, it.cause.to, outcome)
  })

  expect find(spans_of(parts)).map(it => (it.at, it.cause.from, it.cause.to, it.outcome))
    == expected
}

test "interruptions agree with the model" (turns: List<Turn>) { expect_as_modeled(parts_of(turns)) }

test "interruptions agree with the model for every two things that come between" {
  resumed = each(59, 60)
  for first in Activity.all {
    for second in Activity.all {
      for (a, b) in [(30, 30), (30, 31), (31, 30), (31, 59), (1, 60)] {
        expect_as_modeled([(:acme, 300), (first, a), (second, b), (:acme, resumed)])
      }
    }
  }
}

test "nothing from four hours on is a cause, and nothing after them is a return" {
  // None of these is a return, or lasts long enough to be a cause.
  flitting: List<(Activity, Int)> =
    List.filled_by(480, i => (if i % 2 == 0 { :away } else { :book }, 30))
  (late, next) = (each(0, 1), each(Activity.acme, :acme_call))
  expect_as_modeled([(Activity.acme, 300)] + flitting + [(Activity.unknown, late), (next, 60)])
}

test "work that began at the end of the four hours is waited for just while it can go on" {
  (late, other) = (each(-1, 0, 1), each(Activity.book, :acme_call, :away))
  for (work, glance) in [(0, 0), (1, 0), (9, 1), (10, 1), (59, 0), (59, 5), (59, 6), (60, 6)] {
    expect_as_modeled([(:acme, 300), (:book, 14_400 + late), (:acme, work), (other, glance)])
  }
}

// Second 0 is ten minutes before midnight.
fn moment(second: Int) -> Text {
  it = at("00:00") + 1s * (second - 600)
  "{date_of(it)} {clock(it)}"
}

test "STRETCHES and INTERRUPTIONS print the model's answers, across screens and midnight" (
  turns: List<Turn>,
  asked_after: u16?,
) {
  // Only silence is unknown here, and that comes a minute after the last report.
  drawn = seconds_of(parts_of(turns.first_items(12)))
    .map(it => if it is :unknown { Activity.away } else { it })
  var desk = desk_with(["RULE acme acme", "RULE book book"])
  for second, activity in drawn + [Activity.away] {
    desk.state.record(if second / 100 % 2 == 0 { "laptop" } else { "desktop" }, Report {
      at: at("00:00") + 1s * (second - 600),
      window: if activity is :away { none } else { reports.Label(activity.name) },
      pulse: true,
    })

    // A call is on a screen of its own, which has to say when it's over.
    call = if activity is :acme_call { some(reports.Label("acme")) } else { none }
    desk.state.record("phone", Report { at: at("00:00") + 1s * (second - 600), call })
  }

  seconds = drawn + List.filled(60, Activity.away) + List.filled(15_000, Activity.unknown)
  expect desk.rows("STRETCHES yesterday today")
    == model_stretches(seconds)
      .filter(it => it.to - it.from >= 300)
      .map(it => "{moment(it.from)} {duration_of(it.to - it.from)} {it.work.name}")

  // She may ask at any time, and about either day or both.
  past = seconds[..asked_after.map(it => Int(it) % (drawn.size + 60)) else seconds.size]
  if asked_after is not none { desk.now = at("00:00") + 1s * (past.size - 600) }
  rows = model_interruptions(past).map(it => {
    cause = if it.cause.work is :acme_call { "a call (acme)" } else { "{it.cause.work.name}" }
    end = match it.returned_at {
      some(second) => "back after {duration_of(second - it.ended.to)}"
      none => if model_is_too_late(past, it.ended) { "not back" } else { "not yet" }
    }

    "{moment(it.ended.to)} {it.ended.work.name} by {cause} for {duration_of(it.cause.to - it.cause.from)} {end}"
  })

  expect desk.rows("INTERRUPTIONS 2027-02-27 2027-02-28") == rows
  for day in ["2027-02-27", "2027-02-28"] {
    expect desk.rows("INTERRUPTIONS {day}") == rows.filter(row => row.starts_with(day))
  }
}

// She works on acme, turns to chat, and works on acme again. Times are minutes from midnight.
fn desk_with_chat(start: Int, left: Int, back: Int, end: Int) -> Desk {
  var desk = desk_with(["RULE acme acme", "RULE chat slack"])
  for second in start * 60..end * 60 by 5 {
    window: Label = if left * 60 <= second < back * 60 { "Slack" } else { "acme/main.c" }
    desk.state.record("laptop", Report { at: at("00:00") + 1s * second, window, pulse: true })
  }

  desk.state.record("laptop", Report { at: at("00:00") + 1m * end })
  desk
}

test "a return after midnight is a return" {
  var desk = desk_with_chat(-60, -10, 2, 40)
  expect desk.rows("INTERRUPTIONS yesterday")
    == ["2027-02-27 23:50:00 acme by chat for 0:12:00 back after 0:12:00"]
}

test "an interruption just after midnight is listed on its own day" {
  var desk = desk_with_chat(-60, 3, 6, 40)
  expect desk.ask("INTERRUPTIONS yesterday") == "OK 0"
  expect desk.rows("INTERRUPTIONS today")
    == ["2027-02-28 00:03:00 acme by chat for 0:03:00 back after 0:03:00"]
  expect desk.rows("STRETCHES today") == ["2027-02-28 00:06:00 0:34:00 acme"]
}

test "she's not called \"not back\" while she has time to return" {
  var desk = desk_with_chat(0, 20, 30, 30)
  (now, end) = each(("00:40", "not yet"), ("05:40", "not back"))
  desk.now = at(now)
  expect desk.rows("INTERRUPTIONS yesterday today")
    == ["2027-02-28 00:20:00 acme by chat for 0:10:00 {end}"]
}

test "\"not back\" is never taken back, though she returns at the last moment" {
  // She leaves at 20:00, so the four hours end with the day.
  back = each(-1, 0, 1)
  var desk = desk_with_chat(-260, -240, -230, -230)
  for second in back..back + 90 by 30 {
    desk.state.record("laptop", Report {
      at: at("00:00") + 1s * second,
      window: "acme",
      pulse: true,
    })
  }

  for now in [-1, 0, 1, 2, 58, 59, 60, 61, 120] {
    desk.now = at("00:00") + 1s * now
    end = if back > 0 {
      if now > 0 { "not back" } else { "not yet" }
    } else {
      if now >= back + 60 { "back after {duration_of(14_400 + back)}" } else { "not yet" }
    }

    expect desk.rows("INTERRUPTIONS 2027-02-27")
      == ["2027-02-27 20:00:00 acme by chat for 0:10:00 {end}"]
  }
}

test "an interruption that begins at midnight is the new day's" {
  var desk = desk_with_chat(-60, 0, 3, 40)
  expect desk.rows("INTERRUPTIONS 2027-01-28 yesterday") == []
  expect desk.rows("INTERRUPTIONS 2027-01-29 today")
    == ["2027-02-28 00:00:00 acme by chat for 0:03:00 back after 0:03:00"]
}

test "time away is listed only once she's back, even on the next day" {
  var desk = desk_with_chat(-60, -10, -10, -10)
  desk.now = at("00:30")
  expect desk.rows("INTERRUPTIONS yesterday") == []
  desk.play("laptop", test_day, [Part { from: "00:29", to: "00:30", window: "acme/main.c" }])
  expect desk.rows("INTERRUPTIONS yesterday")
    == ["2027-02-27 23:50:00 acme by away for 0:01:00 back after 0:39:00"]
}
