// Handles one connection from her: a token, and then a line for each request.
import net
import settings
import zone { Zone }
import server/auth_throttle
import server/config
import server/listener
import server/saved_state
import ./calendar { Calendar }
import ./labels { Labels }
import ./rejection { Rejection }
import ./replies { ReplyLine }
import ./requests { respond }

const max_line_size = 2_048
const max_token_size = max_line_size - "AUTH ".size
const lines_per_send = 16

pub const options: listener.Options = listener.Options {
  max_connections: 32,
  idle_timeout: 30m,
  request_read_timeout: 30s,
  shutdown_timeout: 4s,
  http: true,  // Her token may make a line look like HTTP. A browser is turned away for lacking it.
}

// Fails unless she could give the token after AUTH. The library refuses one that isn't UTF-8, or
// has a control character, or has blanks around it.
pub fn read_token() -> config.Tokens {
  tokens = config.token_from_env("CONSOLE_TOKEN", "owner")
  if settings.secret("CONSOLE_TOKEN") is some(token) and token.expose().size > max_token_size {
    fail config.invalid("CONSOLE_TOKEN", "it can have at most {max_token_size} bytes")
  }

  tokens
}

pub fn handle_connection(edit connection: listener.Connection, tokens: config.Tokens, zone: Zone) {
  // Nothing is read or changed for a caller who hasn't shown her token.
  claim before respond(_, _) { signs_in returned true }
  claim never uses saved_state.Store except [respond]

  if not signs_in(edit connection, tokens) { return connection.send("{Rejection.auth.reply()}\n") }

  connection.send("OK\n")
  loop {
    connection.mark_idle()  // A shutdown doesn't wait for a connection that is between requests.
    line = connection.read_line(max_line_size)
    match respond(line, Calendar { zone: copy zone, now: Clock.now() }) {
      :line(text) => connection.send("{text}\n")
      :listing(lines, state) => send_listing(edit connection, lines, state.labels)
      :goodbye => return connection.send("OK\n")
    }
  }
}

fn send_listing(edit connection: listener.Connection, lines: [ReplyLine], known: Labels) {
  for group in lines.chunks(lines_per_send) {
    connection.send(group.map(line => "{line.text(known)}\n").join(""))
  }
}

fn signs_in(edit connection: listener.Connection, tokens: config.Tokens) -> Bool {
  claim if succeeds and result { auth_throttle.verify_token_text returned :valid(_) }

  bytes = connection.read_line(max_line_size)
  line = bytes.trim().utf8() else return false
  verb = line.words().first() else return false
  token = line[verb.size..].trim()
  verb.equals_no_case_ascii("AUTH")
    and auth_throttle.verify_token_text(connection.socket, token, tokens) is :valid(_)
}

pub fn send_goodbye(socket: net.Conn, reason: listener.EndReason) {
  match reason {
    :too_long => _ = Net.write(socket, "{Rejection.line.reply()}\n")
    :full | :draining | :idle | :stopped(_) | :closed | :aborted => {}
  }
}
