// Labels stay in memory for good, so reports could leave none for her requests.
import error
import runtime
import tasks
import server/config
import ./rejection { Rejection }

// This is enough to work out a day on which three screens reported every second.
const kept_for_requests = 128 << 20

// Whether reports are being taken in.
pub type Flow = open | shut

shared port Intake = Valve { flow, set }
default Intake = Valve {}

type Valve { setting: Flow = :open }

fn Valve.flow(self) -> Flow { @setting }

fn Valve.set(edit self, flow: Flow) { @setting = flow }

// Opens or shuts the intake of reports by how much memory is left, and returns which it did.
pub fn adjust_intake() -> Flow {
  limit = runtime.read(:memory_limit) else return :open
  kept = min(kept_for_requests, limit / 5)  // A small machine still stores up to half its limit.

  // What's in use wavers. Without a margin, reports would trickle in, and `send` would say nothing.
  margin = if Intake.flow() is :shut { limit / 32 } else { 0 }
  flow: Flow = if config.has_memory_for_growth(kept + margin) { :open } else { :shut }
  Intake.set(flow)
  flow
}

pub data Shortage { had_effect: Bool }

// Runs `work` so that a lack of memory stops just that, and not the connection that it's for.
pub fn contain<T: Copy + Owned>(work: concurrent fn() -> T fails Rejection | error.Error) -> T {
  tasks.isolated(work) catch e {
    match e {
      Rejection(reason) => fail reason
      error.Error(failure) => {
        if failure.cause is :no_memory { fail Shortage { had_effect: not failure.had_no_effect() } }
        fail failure
      }
      tasks.StopReport(stop) => {
        if stop.reason is :memory { fail Shortage { had_effect: stop.had_side_effect } }
        fail error.other("it was stopped: {stop}")
      }
    }
  }
}
