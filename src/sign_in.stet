// The start and the end of every connection: who is calling, and why the relay hung up.
import net
import shared_state
import tasks
import server/listener
import ./board { Live }
import ./machines { Seated }
import ./operators
import ./roster { Caller, Roster, Withdrawn }
import ./workers

const max_hello_size = 1_024

pub const options: listener.Options = listener.Options {
  idle_timeout: 10s,  // This is the time to sign in. Each role then sets its own.
  read_timeout: 60s,
  shutdown_timeout: 4s,
  files_per_connection: 0,
  memory_per_connection: 3 * machines.max_message_size,
}

// How many machines may be connected. The other slots are kept for workers and operators, or a
// worker that crashed could lose its slot to a machine, and never get back in.
fn seats_for_machines(slot_count: Int, roster: Roster) -> Int {
  slot_count - min(roster.staff_count, slot_count / 2)
}

pub fn handle_connection(edit connection: listener.Connection, slot_count: Int) {
  connection.mark_idle()
  hello = connection.read_line(max_hello_size).utf8_lossy()
  token = hello.strip_prefix("HELLO ") else return connection.send("ERR bad-command\n")
  roster = shared_state.read(Live, live => live.roster)
  caller = roster.sign_in(connection.socket, token) else return connection.send("ERR denied\n")
  serve(edit connection, caller, seats_for_machines(slot_count, roster)) catch Withdrawn(_) {
    dismiss(edit connection)
  }
}

// Ends a connection whose token has been withdrawn.
fn dismiss(edit connection: listener.Connection) {
  tasks.limit_waits(100ms, () => {
    connection.send("ERR denied\n")
    connection.flush()
    connection.mark_idle()
  })

  // The listener then lingers for half a second at most. After a return, it could for eight.
  fail listener.EndReason.closed
}

fn serve(edit connection: listener.Connection, caller: Caller, seat_count: Int) {
  match caller.role {
    :machine => machines.with_seat(edit connection, caller, seat_count, serve_machine)
    :worker | :test_worker => {
      greet(edit connection, caller)
      workers.serve(edit connection, caller)
    }
    :operator => {
      greet(edit connection, caller)
      operators.serve(edit connection, caller)
    }
  }
}

fn serve_machine(edit connection: listener.Connection, edit seated: Seated) {
  greet(edit connection, seated.caller)
  machines.serve(edit connection, edit seated)
}

fn greet(edit connection: listener.Connection, caller: Caller) {
  connection.send("OK {caller.role.word} {caller.name}\n")
  connection.flush()
}

pub fn send_goodbye(socket: net.Conn, reason: listener.EndReason) {
  match reason {
    :full => _ = Net.write(socket, "ERR full\n")
    :too_long => _ = Net.write(socket, "ERR too-long\n")
    :draining | :idle | :stopped(_) | :closed | :aborted => {}
  }
}
