const laptop = 0
const desktop = 1
const cloud = 2

// Each screen has one window, whose label's id is the screen's number.
fn idle(screen: Size, second: Int) -> Event {
  sample = Sample { at_ms: second * 1_000, window: LabelId(screen), call: none, has_pulse: false }
  Event { second, screen, sample }
}

fn touch(screen: Size, second: Int, ms: Int = 0) -> Event {
  var event = idle(screen, second)
  event.sample.at_ms += ms
  event.sample.has_pulse = true
  event
}

fn lock(screen: Size, second: Int) -> Event {
  var event = touch(screen, second)
  event.sample.window = none
  event
}

fn window_of(screen: Size) -> Focus { :window(Sight { screen, label: LabelId(screen) }) }

// The cloud is a remote session, and the window with this label shows it.
const viewer = LabelId(9)

fn view(screen: Size, second: Int) -> Event {
  var event = touch(screen, second)
  event.sample.window = viewer
  event
}

fn focuses(events: [Event], from: Int, to: Int) -> List<Focus> {
  follow(events, [false, false, true], Map.of_pairs([(viewer, Size(cloud))]), from, to)
}

fn focus(events: [Event], second: Int) -> Focus { focuses(events, second, second + 1)[0] }

test "the screen that she touched last has her attention" {
  events = [touch(laptop, 0), idle(desktop, 5), touch(desktop, 10), idle(laptop, 15)]
  expect focuses(events, 9, 11) == [window_of(laptop), window_of(desktop)]
  expect focus(events, 20) == window_of(desktop)
}

test "within a second the later touch wins, and the first screen wins a tie" {
  expect focus([touch(laptop, 0, 100), touch(desktop, 0, 200)], 0) == window_of(desktop)
  expect focus([touch(laptop, 0, 200), touch(desktop, 0, 100)], 0) == window_of(laptop)
  expect focus([touch(laptop, 0), touch(desktop, 0)], 0) == window_of(laptop)
}

test "she's away three minutes after her last touch" {
  events = [touch(laptop, 0), idle(laptop, 170)]
  expect focuses(events, 179, 181) == [window_of(laptop), :away]
}

test "locking her screen means that she left, though another is open" {
  expect focus([touch(desktop, 0), lock(laptop, 10)], 10) == :away
}

test "silence is unknown" {
  expect focus([], 0) == :unknown
  expect focuses([touch(laptop, 0), idle(desktop, 50)], 59, 61) == [window_of(laptop), :unknown]
  expect focuses([idle(laptop, 0)], 59, 61) == [:away, :unknown]
}

test "a viewer gives its time to the session's window, whichever screen it's on" {
  expect focus([view(each(laptop, desktop), 0), each(idle(cloud, 0), touch(cloud, 1))], 1)
    == window_of(cloud)
}

test "a busy session earns nothing while she isn't looking at it" {
  expect focus([touch(laptop, 0), touch(cloud, 5)], 5) == window_of(laptop)
  expect focus([view(laptop, 0), touch(desktop, 2), touch(cloud, 5)], 5) == window_of(desktop)
  expect focus([idle(laptop, 0), touch(cloud, 5)], 5) == :away
  expect focus([touch(cloud, 5)], 5) == :unknown
}

test "the viewer of a session that's silent or locked is a window like any other" {
  itself = Focus.window(Sight { screen: laptop, label: viewer })
  expect focus([touch(cloud, 0), view(laptop, 60)], 60) == itself
  expect focus([lock(cloud, 0), view(laptop, 0)], 0) == itself
}

fn calling(take event: Event, label: LabelId = LabelId(7)) -> Event {
  event.sample.call = label
  event
}

fn call_of(screen: Size) -> Focus { :call(Sight { screen, label: LabelId(7) }) }

test "a call has her attention, whatever her hands are doing, until it ends or goes silent" {
  call = calling(each(idle(laptop, 0), lock(laptop, 0)))
  expect focus([call], 59) == call_of(laptop)
  expect focus([call, touch(desktop, 5)], 5) == call_of(laptop)
  expect focus([call, touch(desktop, 5), idle(laptop, 6)], 6) == window_of(desktop)
  expect focus([call, touch(desktop, 5)], 60) == window_of(desktop)
}

test "a call on two screens is one call" {
  expect focus([calling(idle(laptop, 0)), calling(idle(desktop, 0))], 0) == call_of(laptop)
  expect focus([calling(idle(laptop, 0)), calling(touch(desktop, 0))], 0) == call_of(desktop)
  expect focus([calling(view(laptop, 0), viewer), calling(idle(cloud, 0))], 0) == call_of(cloud)
}
