// Runs the built relay with 10,000 machines and 100 workers, which take 100 ms a job. The machines
// send their messages before any worker has dialed in, as after a restart. It needs a
// limit of over 10,100 open files, and 4 GB of memory.
import net
import settings
import tasks
import server/listener
import ./client { handfuls, hear, sign_in, with_relay, write_roster }
import ./pool { run_workers, Worker }

const machine_count = 10_000
const worker_count = 100
const options = "--handful 4 --overlap 2"

type Count { total: Int = 0 }

shared port Jobs = Count { add, get }

fn Count.add(edit self) { @total += 1 }

fn Count.get(self) -> Int { @total }

// A worker's reply is its own name.
fn run_late_workers(port: net.Port) {
  workers = List.filled_by(worker_count, i => {
    Worker { name: "w{i}", job_time: 100ms, dials_after: 500ms + 10ms * i }
  })

  run_workers(port, workers, (worker, _) => {
    Jobs.add()
    :reply(worker)
  })
}

// Has every machine whose handful `is_sender` picks send one message.
fn check_backlog(port: net.Port, limit: Duration, is_sender: fn([Text]) -> Bool) {
  var senders = List<(Text, List<Text>)>()
  for machine, handful in handfuls(port) {
    if is_sender(handful) { senders.push((machine, handful)) }
  }

  var sockets = List<net.Conn>()
  for (machine, _) in senders {
    socket = net.connect("127.0.0.1", port)
    _ = sign_in(socket, machine)
    sockets.push(socket)
  }

  started_at = Clock.monotonic()
  for socket in sockets { socket.add("status\n") }
  with Jobs = Count {} {
    tasks.cancel_when(
      () => for i, (_, handful) in senders {
        var connection = listener.wrap_outgoing(sockets[i].id(), 60s)
        answer = hear(edit connection)
        if not handful.any(worker => answer == "REPLY {worker}") { panic("a machine got {answer}") }
      },
      () => run_late_workers(port),
    )

    if Jobs.get() != senders.size { panic("a message reached two workers") }
  }

  time = Clock.monotonic() - started_at
  if time > limit { panic("{senders.size} replies took {time}") }
}

fn main() {
  port = settings.port("PORT") else panic("PORT isn't set")
  write_roster(machine_count, worker_count)
  with_relay(port, options, () => check_backlog(port, 10s, handful => handful.has("w0")))
  with_relay(port, options, () => check_backlog(port, 20s, _ => true))
}
