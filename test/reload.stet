// Reloads the built relay, with 10,000 machines and 100 workers, while 300 of the machines each
// send a message every second. No worker may fail, and every reply has to come within half a
// second.
import net
import settings
import tasks
import ./client { ask, hear, say, sign_in, with_relay, write_roster }

const machine_count = 9_900
const added_count = 100
const worker_count = 100
const replaced_count = 5
const talker_count = 300
const options = "--handful 4 --overlap 2 --timeout 1s"

// Echoes each message, until the task is canceled or the relay says BYE to a worker that's
// replaced.
fn work(port: net.Port, number: Int) {
  socket = net.connect("127.0.0.1", port)
  var connection = sign_in(socket, "w{number}")
  loop {
    match hear(edit connection).words().list() {
      ["PING"] => connection.send("PONG\n")
      ["JOB", id, _, message] => connection.send("DONE {id} {message}\n")
      ["BYE"] if number < replaced_count => return
      else => panic("a worker got a line that it didn't expect")
    }
  }
}

fn talk(port: net.Port, number: Int) {
  socket = net.connect("127.0.0.1", port)
  var connection = sign_in(socket, "m{number}")
  var pause = 1s * number / talker_count
  while tasks.sleep(pause) is :woke {
    sent_at = Clock.monotonic()
    if say(edit connection, "m{number}") != "REPLY m{number}" { panic("a machine lost a message") }
    time = Clock.monotonic() - sent_at
    if time > 500ms { panic("a reply took {time}") }
    pause = 1s - time
  }
}

fn run_callers(port: net.Port) {
  _ = tasks.map_index(worker_count + talker_count, i => {
    {
      if i < worker_count { work(port, i) } else { talk(port, i - worker_count) }
    } catch _ {
      if not tasks.is_canceled() { panic("a caller was cut off") }
    }
  })
}

fn handfuls(port: net.Port) -> Map<Text, List<Text>> {
  Map.of(ask(port, "MACHINES"), line => {
    [machine, handful, "status=ok"] = line.words().list() else panic("a machine was blamed")
    (Text(machine), handful.trim_prefix("handful=").split(',').map(worker => Text(worker)))
  })
}

fn check_reload(port: net.Port) {
  before = handfuls(port)
  _ = tasks.sleep(2s)
  write_roster(machine_count + added_count, worker_count, first_worker: replaced_count)
  changes = ask(port, "RELOAD")
  _ = tasks.sleep(3s)

  replaced = List.filled_by(replaced_count, i => "w{i}")
  var expected = replaced.map(worker => "{worker} removed")
  for i in 0..replaced_count { expected.push("w{worker_count + i} added") }
  after = handfuls(port)
  for machine, handful in after {
    if before.get(machine) is some(earlier) {
      kept = earlier.filter(worker => not replaced.has(worker))
      if not kept.all(worker => handful.has(worker)) { panic("a machine lost a worker") }
      if kept != earlier { expected.push("{machine} moved handful={handful.join(",")}") }
    } else {
      expected.push("{machine} added handful={handful.join(",")}")
    }
  }

  if after.size != machine_count + added_count { panic("a machine has no handful") }
  if changes != expected.sorted() { panic("the wrong changes were listed") }
}

fn main() {
  port = settings.port("PORT") else panic("PORT isn't set")
  write_roster(machine_count, worker_count)
  with_relay(port, options, () => {
    tasks.cancel_when(() => check_reload(port), () => run_callers(port))
  })
}
