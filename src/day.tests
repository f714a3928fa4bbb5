// Compares a worked-out period with a slow model, which is written from README.md's words and calls
// none of the program's code.
import random
import ./desk { Desk, desk_with }
import ./generated { ScreenId }
import ./reports { Report }
import ./times { at, clock }

type Window = acme | book | acme_book | terminal | news | viewer | clinic | standup | blank
type Said = acme | book | calls | away | unknown
type Slot = Int where 0 <= it <= 40
type Count = Int where 1 <= it <= 25

// A report every 45 seconds, beginning in one of the period's slots of 40 seconds.
data Series {
  screen: ScreenId,
  slot: Slot,
  count: Count,
  window: Window?,
  call: Window?,
  rarity: Count,
  pulse: Bool,
}

data Fix { slot: Slot, count: Count, said: Said }

data Look { screen: ScreenId, ms: Int, window: Window?, call: Window?, pulse: Bool }
type Seen = window(Window) | call(Window) | away | unknown

const period_seconds = 2_000
const margin = 1_000

// Each series has a millisecond of its own, so no two looks at a screen contradict each other.
fn looks_of(drawn: [Series]) -> List<Look> {
  var looks = List<Look>()
  for index, series in drawn.first_items(12) {
    call = if series.rarity % 4 == 0 { series.call } else { none }  // Calls hide all else.
    for i in 0..series.count {
      ms = (series.slot * 40 + i * 45) * 1_000 + index
      looks.push(Look {
        screen: series.screen,
        ms,
        window: series.window,
        call,
        pulse: series.pulse,
      })
    }
  }

  looks
}

fn label_of(window: Window) -> reports.Label {
  if window is :blank { "" } else { window.name }
}

fn model_call(look: Look?) -> Window? {
  call = try look?.call
  if call is :blank { none } else { call }
}

fn model_seen(looks: [Look], now: Int) -> Seen {
  recent = looks.filter(look => now - 180 < look.ms / 1_000 <= now)
  current = ScreenId.all.map(screen => {
    var fresh = recent.filter(look => look.screen == screen and now - 60 < look.ms / 1_000)
    fresh.sort_by(look => look.ms)
    fresh.pop()
  })

  // A pulse counts from its screen's last look in that second.
  touches = recent.filter(look => {
    look.screen is not :cloud
      and recent.any(
        it => it.pulse and it.screen == look.screen and it.ms / 1_000 == look.ms / 1_000
      )
  })

  hers = touches.max_by(look => look.ms)?.screen
  session = current[Int(ScreenId.cloud)]
  for screen in (if hers is some(it) { List.filled(1, it) } else { [] }) + ScreenId.all {
    call = model_call(current[Int(screen)]) else continue
    return :call(if call is :viewer { model_call(session) else call } else { call })
  }

  screen = hers
    else return if current[1..].any(look => look is not none) { :away } else { :unknown }
  look = current[Int(screen)] else return :unknown
  window = look.window else return :away
  :window(if window is :viewer { session?.window else window } else { window })
}

table clear_project(window: Window) -> Str? {
  :acme    => "acme"
  :book    => "book"
  :clinic  => "health"
  :standup => "calls"
  else     => none
}

// Returns the nearest clear project in one direction, and its second.
fn model_neighbor(seen: [Seen], said: [Said?], from: Int, direction: Int) -> (Text, Int)? {
  for distance in 1..=900 {
    index = from + direction * distance
    if said[index] is some(word) {
      return if word is :away | :unknown or seen[index] is :call(_) {
        none
      } else {
        (word.name, index)
      }
    }

    :window(window) = seen[index] else return none
    if clear_project(window) is some(project) { return (project, index) }
  }

  none
}

fn model_owner(seen: [Seen], said: [Said?], index: Int) -> Text {
  if said[index] is some(word) { return word.name }
  window = match seen[index] {
    :away => return "away"
    :unknown => return "unknown"
    :call(call) => return if call is :acme_book { "acme" } else { clear_project(call) else "calls" }
    :window(window) => window
  }

  if clear_project(window) is some(project) { return project }
  sides = [-1, 1].filter_map(direction => model_neighbor(seen, said, index, direction))
  names = sides.map(side => side.0)
  match window {
    :acme_book => names.first_where(name => name is "acme" | "book") else "acme"
    :terminal => names.first() else "unknown"
    else => if sides[..] is [(left, since), (resumed, until)]
        and left == resumed
        and until - since - 1 <= 300 {
      left
    } else {
      "unknown"
    }
  }
}

fn model_is_unsorted(seen: [Seen], said: [Said?], index: Int) -> Bool {
  if said[index] is not none { return false }
  match seen[index] {
    :call(call) => call is not :acme_book and clear_project(call) is none
    :window(_) => model_owner(seen, said, index) == "unknown"
    :away | :unknown => false
  }
}

fn start_of(slot: Int) -> Moment { at("10:00") + 40s * slot }

fn fix_line(from_slot: Int, to_slot: Int, said: Said) -> Text {
  "FIX today {clock(start_of(from_slot))} {clock(start_of(to_slot))} {said.name}"
}

// Returns each second's owner, and whether it's unsorted.
fn owners(state: State, from: Int, to: Int) -> List<(Text, Bool)> {
  start = at("10:00").seconds()
  entries =
    work_out(state, Period { from: start + from, to: start + to }, at("12:00").seconds()).entries
  entries.map(entry => (state.projects.name_of(entry.owner), entry.basis is :unsorted))
}

test "a period agrees with the model, in whatever order and however often reports arrive" (
  drawn: List<Series>,
  fixes: List<Fix>,
  seed: u64,
  cut: Slot,
) {
  var desk = desk_with([
    "RULE acme acme",
    "RULE book book",
    "SHARED terminal",
    "REMOTE cloud viewer",
    "PRIVATE health clinic",
    "RULE calls standup",
  ])
  looks = looks_of(drawn)
  seen = List.filled_by(period_seconds + 2 * margin, i => model_seen(looks, i - margin))
  var said = List.filled<Said?>(seen.size, none)
  for fix in fixes.first_items(3) {
    end = min(fix.slot + fix.count, 50)
    expect desk.ask(fix_line(fix.slot, end, fix.said)).starts_with("OK")
    for second in fix.slot * 40..end * 40 { said[second + margin] = fix.said }
  }

  expected = List.filled_by(
    period_seconds,
    i => (model_owner(seen, said, i + margin), model_is_unsorted(seen, said, i + margin)),
  )

  var arrivals = looks + looks.first_items(20), rng = random.new(seed)
  rng.shuffle(edit arrivals)
  for look in arrivals {
    desk.state.record(look.screen.name, Report {
      at: at("10:00") + Duration.from_ms(look.ms),
      window: look.window.map(it => label_of(it)),
      call: look.call.map(it => label_of(it)),
      pulse: look.pulse,
    })
  }

  expect owners(desk.state, 0, period_seconds) == expected

  // Days add up to their week, since it makes no difference where a period is cut.
  expect owners(desk.state, 0, cut * 40) + owners(desk.state, cut * 40, period_seconds) == expected
}

// A window for one slot. If she corrected that slot, `other` might just as well have been in front.
data Visit { window: Window, other: Window, said: Said? }

test "no total depends on which window was in front in time that she corrected" (
  visits: List<Visit>,
  seconds_left: Slot,
) {
  var one = desk_with(["RULE acme acme", "RULE book book", "SHARED terminal"])

  // The last slot may be in the future, as a helper's clock may be ahead.
  slots = visits.first_items(40)
  one.now = at("10:00") + 1s * (slots.size * 40 - seconds_left)
  var other = copy one
  for slot, visit in slots {
    if visit.said is some(said) {
      line = fix_line(slot, slot + 1, said)
      expect one.ask(line).starts_with("OK") and other.ask(line).starts_with("OK")
    }

    instead = if visit.said is none { visit.window } else { visit.other }
    look(edit one, "laptop", slot * 40, label_of(visit.window))
    look(edit other, "laptop", slot * 40, label_of(instead))
  }

  expect one.rows("TOTALS") == other.rows("TOTALS")
}

fn look(
  edit desk: Desk,
  screen: ScreenName,
  second: Int,
  window: reports.Label,
  pulse: Bool = true,
) {
  desk.state.record(screen, Report { at: at("10:00") + 1s * second, window, pulse })
}

// Reports a window in each of these seconds.
fn stay(edit desk: Desk, from: Int, to: Int, window: reports.Label, pulse: Bool = true) {
  for second in from..to { look(edit desk, "laptop", second, window, pulse) }
}

fn owner_in(desk: Desk, second: Int) -> Text { owners(desk.state, second, second + 1)[0].0 }

test "a period's first second is decided by a touch from as far back as can matter" {
  var desk = desk_with(["RULE acme acme", "SHARED terminal"])

  // Her last second on acme counts only by a touch 179 seconds before it.
  look(edit desk, "laptop", -1_079, "acme")
  stay(edit desk, -1_078, -899, "acme", pulse: false)
  stay(edit desk, -899, 2, "terminal")
  expect owner_in(desk, 0) == "acme" and owner_in(desk, 1) == "unknown"
}

test "a period's last second is decided by work from as far ahead as can matter" {
  var desk = desk_with(["RULE acme acme", "SHARED terminal"])
  stay(edit desk, -1, 900, "terminal")
  look(edit desk, "laptop", 900, "acme")
  expect owner_in(desk, 0) == "acme" and owner_in(desk, -1) == "unknown"
}

test "a detour may last five minutes, to the second" {
  (seconds, owner) = each((300, "acme"), (301, "unknown"))
  var desk = desk_with(["RULE acme acme"])
  look(edit desk, "laptop", -1, "acme")
  stay(edit desk, 0, seconds, "news")
  look(edit desk, "laptop", seconds, "acme")
  expect owner_in(desk, 0) == owner and owner_in(desk, seconds - 1) == owner
}

test "a window for two projects follows the work before it, though the other comes after" {
  var desk = desk_with(["RULE acme acme", "RULE book book"])
  for second, window in ["book", "acme book", "acme"] {
    look(edit desk, "laptop", second, reports.Label(window))
  }

  expect owner_in(desk, 1) == "book"
}

test "the first screen by name wins a tie between touches, whichever reported first" {
  var desk = desk_with(["RULE acme acme", "RULE book book"])
  look(edit desk, each("desktop", "laptop"), 0, "news")
  look(edit desk, "laptop", 1, "acme")
  look(edit desk, "desktop", 1, "book")
  expect owner_in(desk, 1) == "book"
}

test "a viewer that two rules match shows the session of the older" {
  var desk =
    desk_with(["REMOTE west viewer", "REMOTE east view", "RULE acme acme", "RULE book book"])
  look(edit desk, "west", 0, "acme")
  look(edit desk, "east", 0, "book")
  look(edit desk, "laptop", 0, "viewer")
  expect owner_in(desk, 0) == "acme"
}
