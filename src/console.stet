// Handles one connection from her: a token, and then a line for each request.
import error
import net
import settings
import zone { Zone }
import server/auth_throttle
import server/config
import server/listener
import server/rules
import server/saved_state
import server/store
import ./billing
import ./calendar { Calendar }
import ./commands
import ./erasing
import ./fingerprints { Salt }
import ./labels { Labels }
import ./memory
import ./protocol
import ./queries
import ./rejection { Rejection }
import ./replies { Line }
import ./state { database, State }
import ./turns

const max_line_size = 2_048
const max_token_size = max_line_size - "AUTH ".size
const lines_per_send = 16

pub const options: listener.Options = listener.Options {
  max_connections: 32,
  idle_timeout: 30m,
  request_read_timeout: 30s,
  shutdown_timeout: 4s,
  http: true,  // Her token may make a line look like HTTP. A browser is turned away for lacking it.
}

// Fails unless she could give the token after AUTH. The library refuses one that isn't UTF-8, or
// has a control character, or has blanks around it.
pub fn read_token() -> config.Tokens {
  tokens = config.token_from_env("CONSOLE_TOKEN", "owner")
  if settings.secret("CONSOLE_TOKEN") is some(token) and token.expose().size > max_token_size {
    fail config.invalid("CONSOLE_TOKEN", "it can have at most {max_token_size} bytes")
  }

  tokens
}

pub fn handle_connection(edit connection: listener.Connection, tokens: config.Tokens, zone: Zone) {
  // Nothing is read or changed for a caller who hasn't shown her token.
  claim before respond(_, _) { signs_in returned true }
  claim never uses saved_state.Store except [respond]

  if not signs_in(edit connection, tokens) { return connection.send("{Rejection.auth.reply()}\n") }

  connection.send("OK\n")
  loop {
    connection.mark_idle()  // A shutdown doesn't wait for a connection that is between requests.
    line = connection.read_line(max_line_size)
    reply = respond(line, Calendar { zone: copy zone, now: Clock.now() }) catch e {
      rejection: Rejection = match e {
        Rejection(reason) => reason
        memory.Shortage(shortage) => if shortage.had_effect { :down } else { :memory }
        error.Error(failure) => {
          Log.line("a request failed: {failure}")
          :down
        }
      }

      :line(rejection.reply())
    }

    match reply {
      :line(text) => connection.send("{text}\n")
      :listing(lines, state) => send_listing(edit connection, lines, state.labels)
      :goodbye => return connection.send("OK\n")
    }
  }
}

fn send_listing(edit connection: listener.Connection, lines: [Line], known: Labels) {
  for group in lines.chunks(lines_per_send) {
    connection.send(group.map(line => "{line.text(known)}\n").join(""))
  }
}

fn signs_in(edit connection: listener.Connection, tokens: config.Tokens) -> Bool {
  claim if succeeds and result { auth_throttle.verify_token_text returned :valid(_) }

  bytes = connection.read_line(max_line_size)
  line = bytes.trim().utf8() else return false
  verb = line.words().first() else return false
  token = line[verb.size..].trim()
  verb.equals_no_case_ascii("AUTH")
    and auth_throttle.verify_token_text(connection.socket, token, tokens) is :valid(_)
}

// A listing comes with the state that it was read from, which has its labels.
type Reply = line(Text) | listing(List<Line>, Frozen<State>) | goodbye

fn respond(line: [u8], calendar: Calendar) -> Reply {
  match protocol.parse(line, calendar) {
    :query(query) => turns.keep_trying(() => some(read(query, calendar)))
    :command(command) => :line(change(command))
    :bill(request) => :line(bill(request, calendar.zone))
    :quit => :goodbye
  }
}

fn read(query: protocol.Query, calendar: Calendar) -> Reply {
  snapshot = database.state()
  lines =
    memory.contain(() => store.read_state(snapshot, state => queries.run(state, query, calendar)))
  :listing(lines, snapshot)
}

// Returns the reply once the change is on disk.
fn change(command: protocol.Command) -> Text {
  claim if succeeds and command is :private(_, _) { erasing.finish returned _ }

  salt = random_salt()
  id = memory.contain(() => database.change(rules.no_caller(), (state, tx) => {
    tx.allow_when_full()  // Reports that have filled the store mustn't lock her out.
    commands.run(edit state, command, salt)
  }))

  if command is :private(_, _) { erasing.finish() }
  commands.reply(database.state(), command, id)
}

// Reports wait for a change, so the days are worked out in a read, and again for as long as they
// keep changing. Each try lets its change work out one more day itself, so that a steady stream of
// reports can't put the bill off for good.
fn bill(request: protocol.SheetRequest, zone: Zone) -> Text {
  var tally = billing.Tally(), tries = 0
  turns.keep_trying(() => {
    calendar = Calendar { zone: copy zone, now: Clock.now() }
    tally = memory.contain(
      () => store.read_state(
        database.state(),
        state => billing.prepare(state, request, calendar, tally),
      )
    )
    reply = memory.contain(() => database.change(rules.no_caller(), (state, tx) => {
      tx.allow_when_full()
      billing.record(edit state, request, Calendar { zone, now: tx.now }, tally, tries)
    }))

    tries += 1
    reply
  })
}

fn random_salt() -> Salt {
  var salt = Salt { bytes: [0; 16] }
  for index, byte in Random.bytes(16) { salt.bytes[index] = byte }

  salt
}

pub fn send_goodbye(socket: net.Conn, reason: listener.EndReason) {
  match reason {
    :too_long => _ = Net.write(socket, "{Rejection.line.reply()}\n")
    :full | :draining | :idle | :stopped(_) | :closed | :aborted => {}
  }
}
