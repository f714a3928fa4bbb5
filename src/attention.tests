const laptop = 0
const desktop = 1

// Each screen has one window, whose label's id is the screen's number.
fn idle(screen: Size, second: Int) -> Event {
  sample = Sample { at_ms: second * 1_000, window: LabelId(screen), has_pulse: false }
  Event { second, screen, sample }
}

fn touch(screen: Size, second: Int, ms: Int = 0) -> Event {
  var event = idle(screen, second)
  event.sample.at_ms += ms
  event.sample.has_pulse = true
  event
}

fn lock(screen: Size, second: Int) -> Event {
  var event = touch(screen, second)
  event.sample.window = none
  event
}

fn window_of(screen: Size) -> Focus { :window(Sight { screen, label: LabelId(screen) }) }

fn focus(events: [Event], second: Int) -> Focus { follow(events, 2, second, second + 1)[0] }

test "the screen that she touched last has her attention" {
  events = [touch(laptop, 0), idle(desktop, 5), touch(desktop, 10), idle(laptop, 15)]
  expect follow(events, 2, 9, 11) == [window_of(laptop), window_of(desktop)]
  expect focus(events, 20) == window_of(desktop)
}

test "within a second the later touch wins, and the first screen wins a tie" {
  expect focus([touch(laptop, 0, 100), touch(desktop, 0, 200)], 0) == window_of(desktop)
  expect focus([touch(laptop, 0, 200), touch(desktop, 0, 100)], 0) == window_of(laptop)
  expect focus([touch(laptop, 0), touch(desktop, 0)], 0) == window_of(laptop)
}

test "she's away three minutes after her last touch" {
  events = [touch(laptop, 0), idle(laptop, 170)]
  expect follow(events, 2, 179, 181) == [window_of(laptop), :away]
}

test "locking her screen means that she left, though another is open" {
  expect focus([touch(desktop, 0), lock(laptop, 10)], 10) == :away
}

test "silence is unknown" {
  expect focus([], 0) == :unknown
  expect follow([touch(laptop, 0), idle(desktop, 50)], 2, 59, 61) == [window_of(laptop), :unknown]
  expect follow([idle(laptop, 0)], 2, 59, 61) == [:away, :unknown]
}
