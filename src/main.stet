import cli
import net
import system
import tasks
import server/listener
import ./roster
import ./talk

// Relays each machine's messages to its own handful of workers.
data Options is cli.Cli {
  listen: net.Address,  // where machines, workers and operators connect
  roster: cli.File,     // who may connect: a name, a role and a token on each line
}

// The exit code is 2 for a bad option or roster, and 1 for any other failure.
fn main() {
  system.private_file_modes()  // so that this machine's other users can't read what it saves
  options = cli.read<Options>("relay")
  callers = roster.load(options.roster.path())
  address = options.listen
  has_listened = listener.serve(
    address.host,
    address.port,
    talk.options,
    port => Console.line("listening on {address.line_with_port(port)}"),
    connection => talk.handle_connection(edit connection, callers),
    talk.send_goodbye,
  )
  if not has_listened { tasks.quit(1) }
}
