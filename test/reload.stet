// Reloads the built relay, with 10,000 machines and 100 workers, while 300 of the machines each
// send a message every second. No worker may fail, and every reply has to come within half a
// second.
import net
import settings
import tasks
import ./client { ask, handfuls, say, sign_in, with_relay, write_roster }
import ./pool { run_workers, Worker }

const machine_count = 9_900
const added_count = 100
const worker_count = 100
const replaced_count = 5
const talker_count = 300
const options = "--handful 4 --overlap 2 --timeout 1s"

fn talk(port: net.Port, number: Int) {
  socket = net.connect("127.0.0.1", port)
  var connection = sign_in(socket, "m{number}")
  var delay = 1s * number / talker_count
  while tasks.sleep(delay) is :woke {
    sent_at = Clock.monotonic()
    if say(edit connection, "m{number}") != "REPLY m{number}" { panic("a machine lost a message") }
    time = Clock.monotonic() - sent_at
    if time > 500ms { panic("a reply took {time}") }
    delay = 1s - time
  }
}

fn run_talkers(port: net.Port) {
  _ = tasks.map_index(talker_count, i => talk(port, i) catch _ {
    if not tasks.is_canceled() { panic("a machine was cut off") }
  })
}

// Sign-ins wait in line, so an early message would be timed while its workers were still in it.
fn wait_for_workers(port: net.Port) {
  while ask(port, "WORKERS").count(line => line.contains("state=up")) < worker_count {}
}

fn check_reload(port: net.Port) {
  before = handfuls(port)
  _ = tasks.sleep(2s)
  write_roster(machine_count + added_count, worker_count, first_worker: replaced_count)
  changes = ask(port, "RELOAD")
  _ = tasks.sleep(3s)

  replaced = List.filled_by(replaced_count, i => "w{i}")
  var expected = replaced.map(worker => "{worker} removed")
  for i in 0..replaced_count { expected.push("w{worker_count + i} added") }
  after = handfuls(port)
  for machine, handful in after {
    if before.get(machine) is some(earlier) {
      kept = earlier.filter(worker => not replaced.has(worker))
      if not kept.all(worker => handful.has(worker)) { panic("a machine lost a worker") }
      if kept != earlier { expected.push("{machine} moved handful={handful.join(",")}") }
    } else {
      expected.push("{machine} added handful={handful.join(",")}")
    }
  }

  if after.size != machine_count + added_count { panic("a machine has no handful") }
  if changes != expected.sorted() { panic("the wrong changes were listed") }
}

fn main() {
  port = settings.port("PORT") else panic("PORT isn't set")
  write_roster(machine_count, worker_count)
  workers = List.filled_by(worker_count, i => {
    Worker { name: "w{i}", may_be_dismissed: i < replaced_count }
  })

  with_relay(port, options, () => {
    tasks.cancel_when(
      () => {
        wait_for_workers(port)
        tasks.cancel_when(() => check_reload(port), () => run_talkers(port))
      },
      () => run_workers(port, workers, (_, message) => :reply(message)),
    )
  })
}
