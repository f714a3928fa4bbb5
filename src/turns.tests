shared port Files = FakeFiles { rewrite, version }

type FakeFiles { rewrites: Int = 0 }

fn FakeFiles.rewrite(edit self) { @rewrites += 1 }

fn FakeFiles.version(self) -> Int { @rewrites }

with Files = FakeFiles {}

fn erase(time: Duration) {
  _turn = wait_to_rewrite()
  _ = tasks.sleep(time)
  Files.rewrite()
}

// Any rewrite meanwhile ends it. Returns how many tries it took.
fn request(time: Duration) -> Int {
  var tries = Tries(), count = 0
  tries.run(() => {
    count += 1
    version = Files.version()
    _ = tasks.sleep(time)
    if Files.version() != version { fail error.unavailable("the read was ended") }
    count
  })
}

type Seconds = Int where 0 <= it <= 100

data Session { is_marking: Bool, start: Seconds, takes: Seconds }

test "whatever marks are made, every request ends by its second try, and every mark ends" (
  consoles: List<Session>,
) {
  _ = tasks.map(consoles, it => {
    _ = tasks.sleep(1s * it.start)
    for _ in 0..3 {
      if it.is_marking { erase(1s * it.takes) } else { expect request(1s * it.takes) <= 2 }
    }
  })

  expect Files.version() == 3 * consoles.count(it => it.is_marking)
}

test "a mark doesn't wait for a request's first try" {
  start = Clock.monotonic()
  _ = tasks.all(
    () => request(1m),
    () => {
      erase(1s)
      expect Clock.monotonic() - start < 2s
    },
  )
}

test "a request gives up on a bad disk, and holds up no mark afterwards" {
  (failure, expected) = each(
    (error.unavailable("it can't be read"), 5),
    (error.other("it's damaged"), 1),
    (error.outcome_unknown("it may have been saved", :unknown, :store), 1),
  )

  var count = 0
  {
    var tries = Tries()
    expect tries.run(() => {
      count += 1
      if count < 99 { fail copy failure }
    }) fails _
  }

  expect count == expected
  erase(1s)
}

test "a mark waits for a request that has started again by itself, as a bill does" {
  start = Clock.monotonic()
  _ = tasks.all(
    () => {
      var tries = Tries()
      tries.start_again()
      tries.run(() => { _ = tasks.sleep(1m) })
    },
    () => {
      _ = tasks.sleep(1s)
      erase(1s)
      expect Clock.monotonic() - start > 1m
    },
  )
}
