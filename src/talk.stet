// The start and the end of every connection: who is calling, and why the relay hung up.
import net
import server/listener
import ./machines
import ./operators
import ./roster { Roster }
import ./workers

const max_hello_size = 1_024

pub const options: listener.Options = listener.Options {
  idle_timeout: 10s,  // This is the time to sign in. Each role then sets its own.
  read_timeout: 60s,
  shutdown_timeout: 4s,
  files_per_connection: 0,
  memory_per_connection: 3 * machines.max_message_size,
}

pub fn handle_connection(edit connection: listener.Connection, roster: Roster) {
  connection.mark_idle()
  hello = connection.read_line(max_hello_size).utf8_lossy()
  token = hello.strip_prefix("HELLO ") else return connection.send("ERR bad-command\n")
  caller = roster.sign_in(connection.socket, token) else return connection.send("ERR denied\n")
  connection.send("OK {caller.role.word} {caller.name}\n")
  connection.flush()
  match caller.role {
    :machine => machines.serve(edit connection, caller.name)
    :worker | :test_worker => workers.serve(edit connection, caller.name)
    :operator => operators.serve(edit connection, caller.name, roster)
  }
}

pub fn send_goodbye(socket: net.Conn, reason: listener.EndReason) {
  match reason {
    :full => _ = Net.write(socket, "ERR full\n")
    :too_long => _ = Net.write(socket, "ERR too-long\n")
    :draining | :idle | :stopped(_) | :closed | :aborted => {}
  }
}
