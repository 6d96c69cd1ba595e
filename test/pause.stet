// Suspends the built relay again and again, for longer than --timeout, while 600 machines send flat
// out to 100 workers. Only the one worker that really freezes may fail.
import exec
import net
import settings
import tasks
import ./client { ask, say, sign_in, start_relay, stop_relay, write_roster }
import ./pool { numbered_workers, Reaction, run_workers }

const machine_count = 600
const worker_count = 100

type Switches { is_frozen: Bool = false, is_over: Bool = false }

shared port Stage = Switches { freeze, is_frozen, end, is_over }

fn Switches.freeze(edit self) { @is_frozen = true }

fn Switches.is_frozen(self) -> Bool { @is_frozen }

fn Switches.end(edit self) { @is_over = true }

fn Switches.is_over(self) -> Bool { @is_over }

fn react(worker: Str, message: Str) -> Reaction {
  if worker == "w0" and Stage.is_frozen() { :freeze } else { :reply(message) }
}

fn talk(port: net.Port, name: Str) {
  socket = net.connect("127.0.0.1", port)
  var connection = sign_in(socket, name)
  while not Stage.is_over() {
    if say(edit connection, name) != "REPLY {name}" { panic("a machine lost a message") }
  }
}

fn pause(relay: exec.Child) {
  if Exec.signal(relay, :stop, false) is not :done { panic("the relay wasn't suspended") }
  _ = tasks.sleep(3s)
  if Exec.signal(relay, :cont, false) is not :done { panic("the relay wasn't resumed") }
}

fn is_w0_down(port: net.Port) -> Bool { ask(port, "WORKERS")[0].starts_with("w0 state=down") }

fn check_pauses(port: net.Port, relay: exec.Child) {
  _ = tasks.sleep(2s)
  for _ in 0..10 {
    pause(relay)
    _ = tasks.sleep(500ms)
  }

  Stage.freeze()
  pause(relay)
  deadline = Clock.monotonic() + 4s
  while not is_w0_down(port) {
    if Clock.monotonic() > deadline { panic("the frozen worker didn't fail") }
    _ = tasks.sleep(100ms)
  }

  if not ask(port, "QUARANTINED").is_empty() { panic("a machine was quarantined") }
  Stage.end()
}

fn main() {
  port = settings.port("PORT") else panic("PORT isn't set")
  write_roster(machine_count, worker_count)
  relay = start_relay(port, "--timeout 2s")
  with Stage = Switches {} {
    tasks.cancel_when(
      () => {
        _ = tasks.sleep(1s)  // so that every worker is up, and gets its share of the machines
        _ = tasks.all(
          () => check_pauses(port, relay),
          () => tasks.map_index(machine_count, i => talk(port, "m{i}")),
        )
      },
      () => run_workers(port, numbered_workers(worker_count), react),
    )
  }

  stop_relay(relay)
}
