// A peer that keeps an observer's tallies of migrating birds.
import cli
import io
import net
import serving
import system
import tasks
import server/saved_state
import ./peer
import ./state { database }
import ./tally { Author, Observer }

data Options is cli.Cli {
  observer: Observer,      // whose device this is
  local: net.Port = 7401,  // the port for entries, which only this device can reach
  data: cli.File?,         // the folder for the tallies (data by default)
}

fn serve(options: Options) -> u8 {
  author = Author { observer: options.observer, run: Random.below(Int.max_value()) }
  _serving = serving.begin()
  local = net.listen_udp("127.0.0.1", options.local)
  Console.line("ready")
  was_told_to_stop = tasks.cancel_when(
    () => {
      peer.serve(local, author)
      tasks.is_canceled()
    },
    () => { _ = Signal.wait_for_term() },
  )
  if was_told_to_stop { 0 } else { io.report(1, "a socket failed") }
}

fn main() -> u8 {
  system.private_file_modes()
  options = cli.read<Options>("hawks") catch e { return cli.report(e) }
  data: Path = options.data?.path() else "data"
  with saved_state.Store = database.open_in(data) { database.upkeep().run(() => serve(options)) }
}
