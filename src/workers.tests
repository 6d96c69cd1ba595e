import sim
import tasks
import server/scenarios { close, write_bytes }
import ./board { Board, Timeouts }
import ./plan { Limits }
import ./roster { Withdrawn }
import ./helpers/scene {
  caller_with, hear, lineup_of, numbered, roster_of, say, tell, token_of, write_roster,
}
import ./sign_in

with scenarios

// A scene's process has no memory limit, so this relay gives a small one to each connection. A
// caller's first line is its name, and an operator is told how many failures are held against m1.
fn cramped_relay() -> u8 {
  first = lineup_of(roster_of(numbered(1, 2)), Limits { handful_size: 2, overlap_limit: 1 })
  options = listener.Options { ..sign_in.options, limits: tasks.Limits { memory: 100_000 } }
  with Live = Board(first, Timeouts { answer: 1h, patience: 1h }, Map()).share() {
    _ = listener.serve(
      "127.0.0.1",
      8090,
      options,
      _ => {},
      connection => greet(edit connection) catch Withdrawn(_) { panic("no token is withdrawn") },
      sign_in.send_goodbye,
    )
  }

  0
}

fn greet(edit connection: listener.Connection) {
  match connection.read_line(100).utf8_lossy() {
    "m1" => machines.with_seat(
      edit connection,
      caller_with(token_of("m1"), "m1", :machine),
      1,
      machines.serve,
    )
    "w1" => serve(edit connection, caller_with(token_of("w1"), "w1", :worker))
    else => {
      failures = shared_state.read(Live, live => live.inquiry.failures_of("m1").size)
      connection.send("{failures}\n")
    }
  }
}

test "a worker that the relay cuts off for lack of memory hasn't failed, and its job is tried again" {
  sim.allow_panics(1)
  scenarios.run(cramped_relay, () => {
    tell("m1", "m1\nstatus")
    expect say("w1", "w1") == "JOB 3 m1 status"
    expect write_bytes("w1", "DONE 3 {"x".repeat(65_000)}\n", 1s).is_closed()
    expect say("olga", "failures") == "0"
    expect say("again", "w1") == "JOB 5 m1 status"
  })
}
