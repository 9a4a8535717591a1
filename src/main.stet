// SUPPORT_TOKEN=… FEED_TOKEN=… solarbox --listen HOST:PORT [--data DIR]
//
// Plays a household's solar control box, over UDP. README.md describes the protocol.
import cli
import net
import serving
import system
import tasks
import server/saved_state
import ./access
import ./state { database }
import ./talk

// Plays a household's solar control box, over UDP.
data Options is cli.Cli {
  listen: net.Address,  // where requests arrive
  data: cli.File?,      // the folder that holds the box's memory (data by default)
}

fn serve_until_stopped(address: net.Address, tokens: access.Tokens) {
  // The saved data is read and changed only for a request whose token `answer` has checked.
  claim never uses saved_state.Store except [talk.carry_out]
  claim never uses talk.carry_out except [talk.answer]

  _serving = serving.begin()
  socket = net.listen_udp(address.host, address.port)
  Console.line("ready")
  was_told_to_stop = tasks.cancel_when(
    () => {
      talk.serve(socket, tokens)
      tasks.is_canceled()
    },
    () => { _ = Signal.wait_for_term() },
  )
  if not was_told_to_stop {
    Log.line("the socket failed")
    tasks.quit(1)
  }
}

// README.md gives the exit codes, most of which come from the libraries' failures.
fn main() {
  system.private_file_modes()  // A household's habits aren't for this machine's other users.
  options = cli.read<Options>("solarbox")
  tokens = access.read_tokens()
  data: Path = options.data?.path() else "data"
  with saved_state.Store = database.open_in(data) {
    database.upkeep().run(() => serve_until_stopped(options.listen, tokens))
  }
}
