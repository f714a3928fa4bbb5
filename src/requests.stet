// Runs one of her requests on the store. Its work goes through `read` or `change`, so that a lack
// of memory ends just the request, and one that reads is tried again if the store ends its read.
// Only erasing has its own way, since it can't be refused.
import error
import zone { Zone }
import server/saved_state
import server/store
import ./billing
import ./calendar { Calendar }
import ./commands
import ./erasing
import ./fingerprints { Salt }
import ./memory
import ./protocol { Command, Query, SheetRequest }
import ./queries
import ./rejection { Rejection }
import ./replies { ReplyLine }
import ./state { change_even_if_full, database, State }
import ./turns { Tries }

// A listing comes with the state that it was read from, which has its labels.
pub type Reply = line(Text) | listing(List<ReplyLine>, Frozen<State>) | goodbye

pub fn respond(line: [u8], calendar: Calendar) -> Reply {
  run(line, calendar) catch e {
    rejection: Rejection = match e {
      Rejection(reason) => reason
      memory.Shortage(shortage) => if shortage.had_effect { :down } else { :memory }
      error.Error(failure) => {
        Log.line("a request failed: {failure}")
        :down
      }
    }

    :line(rejection.reply())
  }
}

fn run(line: [u8], calendar: Calendar) -> Reply {
  match protocol.parse(line, calendar) {
    :query(query) => run_query(query, calendar)
    :command(command) => :line(run_command(command))
    :bill(request) => :line(run_bill(request, calendar.zone))
    :quit => :goodbye
  }
}

fn run_query(query: Query, calendar: Calendar) -> Reply {
  var tries = Tries()
  tries.run(() => {
    snapshot = database.state()
    Reply.listing(read(snapshot, state => queries.run(state, query, calendar)), snapshot)
  })
}

// Returns the reply once the change is on disk.
fn run_command(command: Command) -> Text {
  claim if succeeds and command is :private(_, _) { erasing.finish returned _ }

  salt = random_salt()
  id = change((state, _) => commands.run(edit state, command, salt))
  if command is :private(_, _) { erasing.finish() }
  commands.reply(database.state(), command, id)
}

// Reports wait for a change, so the days are worked out in a read, and again for as long as they
// keep changing. Each round lets its change work out one more day itself, so that a steady stream
// of reports can't put the bill off for good.
fn run_bill(request: SheetRequest, zone: Zone) -> Text {
  var tries = Tries(), tally = billing.Tally(), max_days = 0
  loop {
    recorded = tries.run(() => {
      calendar = Calendar { zone: copy zone, now: Clock.now() }
      tally = read(database.state(), state => billing.prepare(state, request, calendar, tally))
      change((state, tx) => {
        billing.record(edit state, request, Calendar { zone, now: tx.now }, tally, max_days)
      })
    })

    if recorded is some(reply) { return reply }
    max_days += 1
    tries.start_again()
  }
}

fn read<T: Copy + Owned>(
  snapshot: Frozen<State>,
  work: fn(State) -> T fails Rejection | error.Error,
) -> T {
  memory.contain(() => store.read_state(snapshot, work))
}

fn change<T: Copy + Owned>(work: saved_state.Edit<State, T, Rejection>) -> T {
  memory.contain(() => change_even_if_full(work))
}

fn random_salt() -> Salt {
  var salt = Salt { bytes: [0; 16] }
  for index, byte in Random.bytes(16) { salt.bytes[index] = byte }

  salt
}
