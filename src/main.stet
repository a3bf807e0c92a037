// checkpointd --listen HOST:PORT --config FILE [--data FOLDER]
//
// A UDP server that tells long computing jobs when to save their state.
import cli
import net
import serving
import settings
import tasks
import server/config
import server/saved_state
import ./center { Center, Config, LoadedConfig }
import ./server
import ./state { database }

const config_check_interval = 2s

data Options is cli.Cli {
  listen: net.Address,  // where jobs send their requests
  config: cli.File,     // the JSON file that describes the center
  data: cli.File?,      // the folder that holds the approved saves (data by default)
}

fn serve_until_stopped(address: net.Address) {
  socket = net.listen_udp(address.host, address.port)
  Console.line("listening on {address}")
  was_told_to_stop =
    tasks.cancel_when(() => server.serve(socket), () => { _ = Signal.wait_for_term() })
  if not was_told_to_stop { fail config.exit_error(1, "the socket failed") }
}

// A shutdown can be announced without a restart. A bad edit is logged, and changes nothing.
fn follow_config(file: Path) {
  settings.on_reload(
    [file],
    config_check_interval,
    _ => settings.json_file<Center>(file),
    center => Config.replace(center),
  )
}

// The exit code is 2 for a bad setting, 3 if the data is in use, 4 if it's damaged, and 1 for any
// other failure.
fn main() {
  options = cli.read<Options>("checkpointd")
  config_file = options.config.path()
  center = settings.json_file<Center>(config_file)
  data: Path = options.data?.path() else "data"
  _serving = serving.begin()
  with saved_state.Store = database.open_in(data, saved_state.Options {}),
      Config = LoadedConfig { latest: Frozen.of(center) } {
    database.upkeep().run(() => {
      tasks.cancel_when(() => serve_until_stopped(options.listen), () => follow_config(config_file))
    })
  }
}
