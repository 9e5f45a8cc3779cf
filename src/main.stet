// running-order --listen HOST:PORT [--data DIR]
//
// Mirrors a news bulletin's running order to its studios and prompters. README.md has the protocol.
import cli
import net
import system
import tasks
import server/config
import server/listener
import server/saved_state
import server/slots
import ./auth
import ./protocol
import ./state { database }
import ./talk
import ./version

// Every change is a command, so the claims on `commands.run` cover them all.
claim never uses saved_state.Database.change except [talk.run_and_save]
claim never uses saved_state.Database.write

// A version is the costliest thing that a client can ask for, so each has to wait its turn.
claim before version.version_of(_, _, _, _) inside slots.run_when_free { true }

// No request is served unless its connection is counted against a limit.
claim before protocol.parse(_) inside slots.try_run { true }

data Options is cli.Cli {
  listen: net.Address,  // where clients connect
  data: cli.File?,      // the folder that holds the bulletins (data by default)
}

fn serve(address: net.Address, tokens: config.Tokens, limits: listener.Options) {
  max_connections = limits.effective_max_connections()
  has_listened = listener.serve(
    address.host,
    address.port,
    limits,
    port => Console.line("listening on {address.line_with_port(port)}"),
    connection => talk.handle_connection(edit connection, tokens, max_connections),
    talk.send_goodbye,
  )
  if not has_listened { tasks.quit(1) }
}

// The exit code is 2 for a bad setting, 3 if the data is in use, 4 if it's damaged, and 1 for any
// other failure.
fn main() { run(talk.options) }

fn run(limits: listener.Options) {
  system.private_file_modes()  // so that this machine's other users can't read the scripts
  options = cli.read<Options>("running-order")
  tokens = auth.read_tokens()
  data: Path = options.data?.path() else "data"
  with saved_state.Store = database.open_in(data, saved_state.Options {}) {
    database.upkeep().run(() => serve(options.listen, tokens, limits))
  }
}
