// Merges reports from several screens into one account of a day. README.md says how to use it.
import cli
import net
import serving
import system
import tasks
import server/saved_state
import server/saved_state_disk
import ./collector
import ./state { database }

// Merges window and activity reports from several computers into one account of your day.
type Program is cli.Cli =
  | serve(ServeOptions)  // collect reports

data ServeOptions {
  listen: net.Address,  // where helpers send their datagrams
  data: cli.File?,      // the folder that holds the reports (data by default)
}

fn serve(options: ServeOptions) {
  system.private_file_modes()  // so that this machine's other users can't read what it saves
  data: Path = options.data?.path() else "data"
  with saved_state.Store = saved_state_disk.open_in(database, data) {
    _serving = serving.begin()
    socket = net.listen_udp(options.listen.host, options.listen.port)
    Console.line("ready")
    database.upkeep().run(() => {
      tasks.cancel_when(() => collector.serve(socket), () => { _ = Signal.wait_for_term() })
    })
  }
}

fn main() {
  match cli.read<Program>("oneday") {
    :serve(options) => serve(options)
  }
}
