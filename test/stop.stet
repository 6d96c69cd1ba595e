// Stops the built relay while 10,000 machines each have a message waiting, and no worker is up.
// Then it does the same with a reload that removes them all. The log has to name each machine once.
// It needs a limit of over 10,100 open files, and 4 GB of memory.
import io
import net
import settings
import tasks
import ./client { ask, sign_in, start_relay, stop_relay, write_roster }

const machine_count = 10_000
const worker_count = 100
const options = "--handful 4 --overlap 2 --patience 10m"

fn send_and_hang_up(port: net.Port, machine: Str) {
  socket = net.connect("127.0.0.1", port)
  _ = sign_in(socket, machine)
  socket.add("one\n")
}

fn check_log() {
  log = io.read_text("log")
  named = log.lines().filter_map(line => line.strip_prefix("dropped messages from "))
  if named.map(name => Text(name)).sorted() != List.filled_by(machine_count, i => "m{i}").sorted() {
    panic("the log's {named.size} lines don't name each machine once")
  }
}

fn check_drops(port: net.Port, is_withdrawn: Bool) {
  write_roster(machine_count, worker_count)
  relay = start_relay(port, options, log: :file("log", :truncate))
  _ = tasks.map_index(machine_count, max_tasks: 50, i => send_and_hang_up(port, "m{i}"))
  _ = tasks.sleep(2s)
  if is_withdrawn {
    write_roster(0, worker_count)
    _ = ask(port, "RELOAD")
    _ = tasks.sleep(1s)
    check_log()
  }

  stopped_at = Clock.monotonic()
  stop_relay(relay)
  time = Clock.monotonic() - stopped_at
  if time > 5s { panic("the stop took {time}") }
  check_log()
}

fn main() {
  port = settings.port("PORT") else panic("PORT isn't set")
  check_drops(port, is_withdrawn: false)
  check_drops(port, is_withdrawn: true)
}
