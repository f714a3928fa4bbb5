// Labels stay in memory for good, so reports could leave none for her requests.
import error
import runtime
import tasks
import server/config
import ./rejection { Rejection }

// This is enough to work out a day on which three screens reported every second.
const kept_for_requests = 128 << 20

shared port Intake = Valve { is_shut, set_shut }
default Intake = Valve {}

type Valve { shut: Bool = false }

fn Valve.is_shut(self) -> Bool { @shut }

fn Valve.set_shut(edit self, shut: Bool) { @shut = shut }

pub fn has_room_for_reports() -> Bool {
  limit = runtime.read(:memory_limit) else return true
  kept = min(kept_for_requests, limit / 5)  // A small machine still stores up to half its limit.

  // What's in use wavers. Without a margin, reports would trickle in, and `send` would say nothing.
  margin = if Intake.is_shut() { limit / 32 } else { 0 }
  has_room = config.has_memory_for_growth(kept + margin)
  Intake.set_shut(not has_room)
  has_room
}

pub data Shortage { had_effect: Bool }

// Runs `work` so that a lack of memory stops just that, and not the connection that it's for.
pub fn contain<T: Copy + Owned>(work: concurrent fn() -> T fails Rejection | error.Error) -> T {
  tasks.isolated(work) catch e {
    match e {
      Rejection(reason) => fail reason
      error.Error(failure) => {
        if failure.cause is :no_memory { fail Shortage { had_effect: not failure.had_no_effect() } }
        fail failure
      }
      tasks.StopReport(stop) => {
        if stop.reason is :memory { fail Shortage { had_effect: stop.had_side_effect } }
        fail error.other("it was stopped: {stop}")
      }
    }
  }
}
