// The workers that the scripts run, each in a task of its own.
import net
import tasks
import ./client { hear, sign_in }

// It takes its jobs and pings in turn.
pub data Worker {
  name: Text,
  job_time: Duration = 0s,
  dials_after: Duration = 0s,
  may_be_dismissed: Bool = false,
}

// What a job does to its worker. One that crashes dials in again at once.
pub type Reaction = reply(Text) | crash | freeze

type Ending = crashed | dismissed

pub fn numbered_workers(count: Size) -> List<Worker> {
  List.filled_by(count, i => Worker { name: "w{i}" })
}

// Runs the workers until the task is canceled, and panics if the relay drops one. `react` is given
// the worker's name and the job's message.
pub fn run_workers(port: net.Port, workers: [Worker], react: concurrent fn(Str, Str) -> Reaction) {
  _ = tasks.map(workers, worker => {
    if worker.dials_after > 0s { _ = tasks.sleep(worker.dials_after) }
    {
      while worker.work(port, react) is :crashed {}
    } catch _ {
      if not tasks.is_canceled() { panic("a worker was cut off") }
    }
  })
}

fn Worker.work(self, port: net.Port, react: concurrent fn(Str, Str) -> Reaction) -> Ending {
  socket = net.connect("127.0.0.1", port)
  var connection = sign_in(socket, @name)
  loop {
    match hear(edit connection).words().list() {
      ["PING"] => connection.send("PONG\n")
      ["JOB", id, _, message] => match react(@name, message) {
        :reply(reply) => {
          if @job_time > 0s {
            connection.flush()
            _ = tasks.sleep(@job_time)
          }

          connection.send("DONE {id} {reply}\n")
        }
        :crash => return :crashed
        :freeze => { _ = tasks.sleep(forever) }
      }
      ["BYE"] if @may_be_dismissed => return :dismissed
      else => panic("a worker got a line that it didn't expect")
    }
  }
}
