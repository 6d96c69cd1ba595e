// Helpers for scenes in which many machines and workers act at once, each in a task of its own.
import tasks
import server/listener
import ./scene { dial_socket }

// A worker that takes its jobs and pings in turn. Its reply is its name and then the message.
// It crashes on `garble`, and 300 ms after it has answered `fuse`, and then dials in again.
pub data Echo {
  name: Text,
  job_time: Duration = 0s,
  ping_time: Duration = 0s,
  dials_after: Duration = 0s,
}

pub fn echoes(names: [Text], job_time: Duration = 0s) -> List<Echo> {
  names.map(name => Echo { name, job_time })
}

pub type Deliveries { workers: Map<Text, List<Text>> = Map(), in_order: List<Text> = [] }

// The workers that each machine's messages have reached, and those messages.
pub shared port Reached = Deliveries { add, workers_of, messages }

pub fn no_deliveries() -> Deliveries { Deliveries {} }

pub fn Deliveries.add(edit self, machine: Str, worker: Str, message: Str) {
  @workers.get_or_insert(machine, []).push(worker)
  @in_order.push(message)
}

pub fn Deliveries.messages(self) -> List<Text> { @in_order }

pub fn Deliveries.workers_of(self, machine: Str) -> List<Text> { @workers.get(machine) else [] }

// Runs the scene beside these workers. The test fails if the relay drops one of them.
pub fn with_workers(workers: [Echo], scene: concurrent fn()) {
  tasks.cancel_when(scene, () => {
    _ = tasks.map(workers, worker => if tasks.sleep(worker.dials_after) is :woke {
      while not tasks.is_canceled() {
        worker.work() catch _ { expect tasks.is_canceled() }
      }
    })

    _ = tasks.sleep(forever)  // There may be no workers.
  })
}

fn Echo.work(self) {
  socket = dial_socket(@name)
  var connection = listener.wrap_outgoing(socket.id(), 1h)
  loop {
    match connection.read_line(100).utf8_lossy().words().list() {
      ["PING"] => {
        if @ping_time > 0s { _ = tasks.sleep(@ping_time) }
        connection.send("PONG\n")
      }
      ["JOB", _, _, "garble"] => return
      ["JOB", id, _, "fuse"] => {
        connection.send("DONE {id} {@name} fuse\n")
        connection.flush()
        _ = tasks.sleep(300ms)
        return
      }
      ["JOB", id, machine, message] => {
        Reached.add(machine, @name, message)
        if @job_time > 0s { _ = tasks.sleep(@job_time) }
        connection.send("DONE {id} {@name} {message}\n")
      }
      else => panic("that isn't a job or a ping")
    }

    connection.flush()
  }
}

// Has a machine dial in and send one message, and returns the answer.
pub fn answer_to(machine: Str, message: Str) -> Text {
  socket = dial_socket(machine)
  var connection = listener.wrap_outgoing(socket.id(), 1h)
  connection.send("{message}\n")
  connection.read_line(100).utf8_lossy()
}

// Has these machines each send their own name at the same moment, and expects every reply in time.
pub fn expect_replies(machines: [Text], limit: Duration) {
  deadline = Clock.monotonic() + limit
  answers = tasks.map(machines, machine => answer_to(machine, machine))
  for i, answer in answers {
    expect answer.starts_with("REPLY ") and answer.ends_with(" {machines[i]}")
  }

  expect Clock.monotonic() <= deadline
}
