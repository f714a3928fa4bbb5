import ./stretches { acme, Activity, spans_of }

// Returns, for each interruption of acme, when it came, when its cause began and when she was back.
fn times(parts: [(Activity, Int)]) -> List<(Int, Int, Int?)> {
  find(spans_of(parts))
    .filter(it => it.project == acme)
    .map(it => (it.at, it.cause.from, it.returned_at))
}

test "the time to return includes what she drifted to afterward" {
  expect times([(:acme, 300), (:acme_call, 100), (:book, 200), (:acme, 60)]) == [(300, 300, 600)]
}

test "looking in isn't returning" {
  expect times([(:acme, 300), (:away, 100), (:acme, 59), (:book, 41), (:acme, 60)])
    == [(300, 300, 500)]
}

test "the cause is the call, and not the glance that led to it" {
  expect times([(:acme, 300), (:unknown, 5), (:acme_call, 95), (:acme, 60)]) == [(300, 305, 400)]
}

test "a short stretch, a glance and the end of her work aren't interruptions" {
  expect times([(:acme, 299), (:book, 100), (:acme, 60)]) == []
  expect times([(:acme, 300), (:book, 10), (:acme, 60)]) == []
  expect times([(:acme, 300), (:away, 14_401), (:acme, 60)]) == []
  expect times([(:acme, 300), (:away, 14_400), (:acme, 60)]) == [(300, 300, 14_700)]
}

test "an interruption that she never returned from is listed" {
  expect times([(:acme, 300), (each(:book, :acme_call), 100)]) == [(300, 300, none)]
}
