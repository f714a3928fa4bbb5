// Merges reports from several screens into one account of a day. README.md says how to use it.
import cli
import io
import net
import settings
import system
import tasks
import zone
import server/listener
import server/saved_state
import server/saved_state_disk
import ./collector
import ./commands
import ./console
import ./erasing
import ./helper
import ./privacy
import ./queries
import ./reports { ScreenName }
import ./state { database }
import ./wire

// Merges window and activity reports from several computers into one account of your day.
type Program is cli.Cli =
  | serve(ServeOptions)  // collect reports, and answer your commands
  | send(SendOptions)    // send one screen's reports, which are lines of JSON on standard input

data SendOptions {
  to: settings.Peer,   // where the server listens
  screen: ScreenName,  // this screen's name, such as laptop, whose key is in STET_KEY_LAPTOP
}

data ServeOptions {
  listen: net.Address,  // where helpers send their datagrams
  console: net.Port,    // the TCP port for your commands, on this machine only
  data: cli.File?,      // the folder that holds the reports (data by default)
}

// Her day is read and corrected only on the console, and reports come in only by the collector.
claim never uses queries.run except [console.handle_connection]
claim never uses commands.run except [console.handle_connection]
claim never uses state.State.add_bill except [console.handle_connection]
claim never uses state.State.record except [collector.answer]

// The files are rewritten only in their turn.
claim never uses saved_state.Database.erase_removed_data except [erasing.rewrite_files]

fn serve(options: ServeOptions) {
  system.private_file_modes()  // so that this machine's other users can't read what it saves
  tokens = console.read_token()
  her_zone = zone.local(system.time_zone())
  data: Path = options.data?.path() else "data"
  with saved_state.Store = saved_state_disk.open_in(database, data) {
    socket = net.listen_udp(options.listen.host, options.listen.port)
    database.upkeep().run(() => {
      has_listened = listener.serve(
        "127.0.0.1",
        options.console,
        console.options,
        _ => Console.line("ready"),
        connection => console.handle_connection(edit connection, tokens, her_zone),
        console.send_goodbye,
        background: () => { _ = tasks.all(() => collect(socket), erasing.keep_finishing) },
      )
      if not has_listened { tasks.quit(1) }
    })
  }
}

// A server that can't hear its helpers mustn't look healthy.
fn collect(socket: net.Socket) {
  collector.serve(socket)
  if not tasks.is_canceled() {
    Log.line("the socket for reports failed")
    tasks.quit(1)
  }
}

fn send(options: SendOptions) -> u8 {
  // It doesn't know which labels are private, so it saves none.
  claim never uses files except [files.read]

  channel = wire.channel_of(options.screen) else return io.report(
    2,
    "oneday: {wire.key_name(options.screen)} needs a key of 16 bytes or more",
  )

  if helper.run(options.to, channel) { 0 } else { 1 }
}

fn main() -> u8 {
  match cli.read<Program>("oneday") {
    :serve(options) => {
      serve(options)
      0
    }
    :send(options) => send(options)
  }
}
