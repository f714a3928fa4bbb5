// Decides where her attention was in each second. Screens are numbered from 0, and seconds from
// 1970.
import ./labels { LabelId }
import ./reports { Sample }

// A report is believed for this many seconds, unless its screen sends another.
pub const report_lifetime = 60

// She's still at a screen for this many seconds after she touched it, since she may be reading.
pub const pulse_lifetime = 180

// No sample further back than this has any effect on a second.
pub const lookback = max(report_lifetime, pulse_lifetime)

pub data Event { second: Int, screen: Size, sample: Sample }

pub data Sight { screen: Size, label: LabelId }
pub type Focus = window(Sight) | away | unknown

data Pulse { second: Int, at_ms: Int }

// The latest that's known of one screen.
data Screen { latest: Event? = none, pulse: Pulse? = none }

fn Screen.hear(edit self, event: Event) {
  @latest = event
  if event.sample.has_pulse {
    @pulse = Pulse { second: event.second, at_ms: event.sample.at_ms }
  }
}

// Returns none if the screen has gone silent.
fn Screen.sample_at(self, now: Int) -> Sample? {
  event = try @latest
  if now < event.second + report_lifetime { event.sample } else { none }
}

// Returns the time of her last touch, unless that was too long ago.
fn Screen.touched_ms(self, now: Int) -> Int? {
  pulse = try @pulse
  if now < pulse.second + pulse_lifetime { pulse.at_ms } else { none }
}

// Returns the screen that she touched last. The first wins a tie.
fn attended(screens: [Screen], now: Int) -> Size? {
  claim (result is none) == screens.all(screen => screen.touched_ms(now) is none)
  claim if result is some(chosen) {
    chosen < screens.size
      and screens[chosen].touched_ms(now) is some(latest)
      and every screen in screens {
        if screen.touched_ms(now) is some(ms) { ms <= latest }
      }
  }

  var chosen: Size? = none, latest = 0
  for index, screen in screens {
    invariant if chosen is some(at) { at < index and screens[at].touched_ms(now) == latest }
    invariant every i in 0..index {
      if screens[i].touched_ms(now) is some(ms) { chosen is not none and ms <= latest }
    }

    ms = screen.touched_ms(now) else continue
    if chosen is none or ms > latest {
      chosen = index
      latest = ms
    }
  }

  chosen
}

fn focus_at(screens: [Screen], now: Int) -> Focus {
  // A window that's merely open earns no time.
  claim if result is :window(_) { screens.any(screen => screen.touched_ms(now) is not none) }

  index = attended(screens, now) else {
    return if screens.any(screen => screen.sample_at(now) is not none) { :away } else { :unknown }
  }

  sample = screens[index].sample_at(now) else return :unknown

  // If she locked the screen that she was at, she left, however lately she had touched another.
  label = sample.window else return :away
  :window(Sight { screen: index, label })
}

// Returns her focus in each second of from..to. The events are in order of time, and begin
// `lookback` seconds earlier.
pub fn follow(events: [Event], screen_count: Size, from: Int, to: Int) -> List<Focus> {
  require from <= to
  claim result.size == to - from

  var screens = List.filled(screen_count, Screen {}), focuses = List<Focus>(), next = 0
  for now in from..to {
    while events.get(next) is some(event) and event.second <= now {
      screens[event.screen].hear(event)
      next += 1
    }

    focuses.push(focus_at(screens, now))
  }

  focuses
}
