// Lets long requests and the erasing of labels take turns. Erasing has the store rewrite its files,
// and the store then ends any read that needs the old ones for over 10 s. That's rare, so the two
// run side by side until a request has to start again. Rewriting then waits for that request.
import error
import tasks

// The store also ends a read for a large merge of its own, and a bad disk looks the same.
const max_failed_tries = 5

// The store gives this status, in HTTP's numbers, to a read that it ended.
const service_unavailable = 503

const turn_ended = tasks.Notify.new()

shared port Turns = Roster { join_requests, join_rewrites, is_rewriting, leave }
default Turns = Roster {}

type Roster { requests: Set<Int> = Set(), rewrites: Set<Int> = Set(), last_id: Int = 0 }

pub unique type Turn { id: Int } cleanup Turns.leave(id)

fn Roster.join_requests(edit self) -> Turn {
  @last_id += 1
  @requests.add(@last_id)
  Turn { id: @last_id }
}

fn Roster.join_rewrites(edit self) -> Turn? {
  if not @requests.is_empty() { return none }
  @last_id += 1
  @rewrites.add(@last_id)
  Turn { id: @last_id }
}

fn Roster.is_rewriting(self) -> Bool { not @rewrites.is_empty() }

fn Roster.leave(edit self, id: Int) {
  @requests.swap_remove(id)
  @rewrites.swap_remove(id)
  turn_ended.wake_all()
}

// No request's second try is under way for as long as the result is kept.
pub fn wait_to_rewrite() -> Turn {
  :ok(turn) = turn_ended.wait_for_item(() => Turns.join_rewrites()) else fail stopped()
  turn
}

fn hold_off_rewrites() -> Turn {
  turn = Turns.join_requests()
  if not turn_ended.wait_until(forever, () => not Turns.is_rewriting()) { fail stopped() }
  turn
}

fn stopped() -> error.Error { error.stopped("it was waiting for its turn") }

// One request's tries. Once it has had to start again, rewriting waits for as long as this is kept.
pub type Tries { turn: Turn? = none, failures: Int = 0 }

pub fn Tries.new() -> Tries { Tries {} }

pub fn Tries.start_again(edit self) {
  if @turn is none { @turn = hold_off_rewrites() }
}

// Calls `attempt`, and again if the store ended its read.
pub fn Tries.run<T: Owned, E>(edit self, attempt: fn() -> T fails E | error.Error) -> T {
  loop {
    return attempt() catch error.Error(failure) {
      @failures += 1
      if not may_be_an_ended_read(failure) or @failures == max_failed_tries { fail failure }
      @start_again()
      continue
    }
  }
}

// This leaves out a full store, which `error.is_unavailable` counts, since no try would mend that.
fn may_be_an_ended_read(failure: error.Error) -> Bool {
  failure.status == service_unavailable and failure.had_no_effect() and not tasks.is_canceled()
}
