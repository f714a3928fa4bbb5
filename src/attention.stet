// Decides where her attention was in each second. Screens are numbered from 0, and seconds from
// 1970.
import ./labels { LabelId }
import ./reports { Sample }

// A report is believed for this many seconds, unless its screen sends another.
pub const report_lifetime = 60

// She's still at a screen for this many seconds after she touched it, since she may be reading.
pub const pulse_lifetime = 180

// No sample further back than this has any effect on a second.
pub const lookback = max(report_lifetime, pulse_lifetime)

pub data Event { second: Int, screen: Size, sample: Sample }

pub data Sight { screen: Size, label: LabelId }
pub type Focus = window(Sight) | call(Sight) | away | unknown

data Pulse { second: Int, at_ms: Int }

// The labels of the windows that show a remote session, each with the screen that it shows.
pub type Viewers = Map<LabelId, Size>

// The latest that's known of one screen.
data Screen { is_remote: Bool, latest: Event? = none, pulse: Pulse? = none }

fn Screen.hear(edit self, event: Event) {
  @latest = event
  if event.sample.has_pulse {
    @pulse = Pulse { second: event.second, at_ms: event.sample.at_ms }
  }
}

// Returns none if the screen has gone silent.
fn Screen.sample_at(self, now: Int) -> Sample? {
  event = try @latest
  if now < event.second + report_lifetime { event.sample } else { none }
}

// A remote session may go on reporting with nobody there, so it says nothing about where she is.
fn Screen.is_witness(self, now: Int) -> Bool { not @is_remote and @sample_at(now) is not none }

// Returns the time of her last touch, unless that was too long ago. A remote session's pulses are
// only echoes of those on the screen that shows it.
fn Screen.touched_ms(self, now: Int) -> Int? {
  if @is_remote { return none }
  pulse = try @pulse
  if now < pulse.second + pulse_lifetime { pulse.at_ms } else { none }
}

// Returns the screen that she touched last. The first wins a tie.
fn attended(screens: [Screen], now: Int) -> Size? {
  claim (result is none) == screens.all(screen => not is_at(screen, now))
  claim if result is some(chosen) { is_hers(screens, chosen, now) }

  var chosen: Size? = none, latest = 0
  for index, screen in screens {
    invariant if chosen is some(at) {
      at < index and is_at(screens[at], now) and screens[at].pulse?.at_ms == latest
    }

    ms = screen.touched_ms(now) else continue
    if chosen is none or ms > latest {
      chosen = index
      latest = ms
    }
  }

  chosen
}

fn session_behind(label: LabelId, screens: [Screen], viewers: Viewers) -> Size? {
  screen = try viewers.get(label)
  if not screens[screen].is_remote { panic("only a remote session has a viewer") }
  screen
}

// If a label is a viewer's, returns the window that she sees through it.
fn window_behind(label: LabelId, screens: [Screen], viewers: Viewers, now: Int) -> Sight? {
  screen = try session_behind(label, screens, viewers)
  Sight { screen, label: try screens[screen].sample_at(now)?.window }
}

fn call_on(screen: Size, screens: [Screen], now: Int) -> Sight? {
  Sight { screen, label: try screens[screen].sample_at(now)?.call }
}

// Of several calls she's in just one, which is the one on the screen that she's at, or else the
// first. A viewer that carries a session's sound is that session's call.
fn current_call(screens: [Screen], viewers: Viewers, now: Int) -> Sight? {
  first = try screens.find_where(screen => screen.sample_at(now)?.call is not none)
  nearest = call_on(attended(screens, now) else first, screens, now)
  call = nearest else call_on(first, screens, now) else panic("the first has a call")
  session = session_behind(call.label, screens, viewers) else return call
  call_on(session, screens, now) else call
}

spec fn is_in_call(screen: Screen, now: Int) -> Bool {
  screen.latest is some(event) and now - event.second < 60 and event.sample.call is not none
}

spec fn window_on(screen: Screen, now: Int) -> LabelId? {
  if screen.latest is some(event) and now - event.second < 60 { event.sample.window } else { none }
}

spec fn is_at(screen: Screen, now: Int) -> Bool {
  not screen.is_remote and screen.pulse is some(pulse) and now - pulse.second < 180
}

spec fn is_reporting(screen: Screen, now: Int) -> Bool {
  screen.latest is some(event) and now - event.second < 60
}

// Whether this is the screen that she touched last. The first wins a tie.
spec fn is_hers(screens: [Screen], index: Int, now: Int) -> Bool {
  0 <= index < screens.size
    and is_at(screens[index], now)
    and screens[index].pulse is some(hers)
    and every i, other in screens {
      if is_at(other, now) and other.pulse is some(pulse) {
        pulse.at_ms < hers.at_ms or (pulse.at_ms == hers.at_ms and index <= i)
      }
    }
}

// Whether the focus is what she sees on a screen. Through a viewer, that's the session's window.
spec fn is_seen_on(
  focus: Focus,
  screens: [Screen],
  index: Int,
  viewers: Viewers,
  now: Int,
) -> Bool {
  if not is_reporting(screens[index], now) { return focus is :unknown }
  label = window_on(screens[index], now) else return focus is :away
  :window(sight) = focus else return false
  if viewers.get(label) is some(shown)
      and screens.get(shown) is some(session)
      and window_on(session, now) is some(behind) {
    sight.screen == shown and sight.label == behind
  } else {
    sight.screen == index and sight.label == label
  }
}

// Whether a call is the one that a screen is in. Through a viewer, that's the session's call.
spec fn is_heard_on(
  call: Sight,
  screens: [Screen],
  index: Int,
  viewers: Viewers,
  now: Int,
) -> Bool {
  label = screens[index].latest?.sample.call else return false
  if viewers.get(label) is some(shown)
      and screens.get(shown) is some(session)
      and is_in_call(session, now) {
    call.screen == shown and call.label == session.latest?.sample.call
  } else {
    call.screen == index and call.label == label
  }
}

fn focus_at(screens: [Screen], viewers: Viewers, now: Int) -> Focus {
  // She's never away during a call, however still she sits.
  claim (result is :call(_)) == screens.any(screen => is_in_call(screen, now))

  // The call is the one on the screen that she touched last, or else the first.
  claim if result is :call(call) {
    every i, screen in screens {
      if is_in_call(screen, now) and is_hers(screens, i, now) {
        is_heard_on(call, screens, i, viewers, now)
      }
    }
  }

  claim if result is :call(call)
      and every i, screen in screens { not (is_in_call(screen, now) and is_hers(screens, i, now)) }
      and screens.find_where(screen => is_in_call(screen, now)) is some(first) {
    is_heard_on(call, screens, first, viewers, now)
  }

  // Outside a call, what she sees on the screen that she touched last has to count.
  claim if result is not :call(_) {
    every i in 0..screens.size {
      if is_hers(screens, i, now) { is_seen_on(result, screens, i, viewers, now) }
    }
  }

  // There is such a screen if she has touched any. If not, silence isn't taken for time away.
  claim if screens.any(screen => is_at(screen, now)) {
    any i in 0..screens.size { is_hers(screens, i, now) }
  } else if result is not :call(_) {
    (result is :away) == screens.any(screen => not screen.is_remote and is_reporting(screen, now))
  }

  // A window that's merely open earns no time.
  claim if result is :window(_) { screens.any(screen => is_at(screen, now)) }

  // A remote session's window counts only while she's at a screen that shows it.
  claim if result is :window(sight) and screens[sight.screen].is_remote {
    any screen in screens {
      is_at(screen, now)
        and window_on(screen, now) is some(label)
        and viewers.get(label) == sight.screen
    }
  }

  // A viewer counts only if the session behind it has no window to count.
  claim if result is :window(sight)
      and not screens[sight.screen].is_remote
      and viewers.get(sight.label) is some(shown) {
    window_on(screens[shown], now) is none
  }

  if current_call(screens, viewers, now) is some(call) { return :call(call) }

  index = attended(screens, now) else {
    return if screens.any(screen => screen.is_witness(now)) { :away } else { :unknown }
  }

  sample = screens[index].sample_at(now) else return :unknown

  // If she locked the screen that she was at, she left, however lately she had touched another.
  label = sample.window else return :away
  :window(window_behind(label, screens, viewers, now) else Sight { screen: index, label })
}

// Returns her focus in each second of from..to. The events are in order of time, and begin
// `lookback` seconds earlier. `is_remote` has an item for each screen.
pub fn follow(
  events: [Event],
  is_remote: [Bool],
  viewers: Viewers,
  from: Int,
  to: Int,
) -> List<Focus> {
  require from <= to
  claim result.size == to - from

  var screens = is_remote.map(it => Screen { is_remote: it }), focuses = List<Focus>(), next = 0
  for now in from..to {
    while events.get(next) is some(event) and event.second <= now {
      screens[event.screen].hear(event)
      next += 1
    }

    focuses.push(focus_at(screens, viewers, now))
  }

  focuses
}

pub fn Focus.sight(self) -> Sight? {
  match self {
    :window(sight) | :call(sight) => sight
    :away | :unknown => none
  }
}
