// checkpointd --listen HOST:PORT --config FILE [--data FOLDER]
//
// A UDP server that tells long computing jobs when to save their state.
import cli
import net
import serving
import settings
import tasks
import server/config
import server/saved_state
import ./center { Center }
import ./server
import ./state { database }

data Options is cli.Cli {
  listen: net.Address,  // where jobs send their requests
  config: cli.File,     // the JSON file that describes the center
  data: cli.File?,      // the folder that holds the approved saves (data by default)
}

fn serve_until_stopped(address: net.Address, center: Center) {
  socket = net.listen_udp(address.host, address.port)
  Console.line("listening on {address}")
  was_told_to_stop =
    tasks.cancel_when(() => server.serve(socket, center), () => { _ = Signal.wait_for_term() })
  if not was_told_to_stop { fail config.exit_error(1, "the socket failed") }
}

// The exit code is 2 for a bad setting, 3 if the data is in use, 4 if it's damaged, and 1 for any
// other failure.
fn main() {
  options = cli.read<Options>("checkpointd")
  center = settings.json_file<Center>(options.config.path())
  data: Path = options.data?.path() else "data"
  _serving = serving.begin()
  with saved_state.Store = database.open_in(data, saved_state.Options {}) {
    database.upkeep().run(() => serve_until_stopped(options.listen, center))
  }
}
