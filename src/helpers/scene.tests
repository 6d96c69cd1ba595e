// Helpers for tests that run the real main on a simulated network, disk and clock. Each connection
// is named after its caller.
import net
import sha256
import tasks
import server/config
import server/scenarios { close, write_bytes, write_bytes_until, write_file }
import ../lineup { Lineup }
import ../plan { Limits }
import ../roster { Caller, Name, Role, Roster }

// A short time, for a test to draw.
pub type TenthsOfSecond = Int where 0 <= it <= 9

pub fn token_of(name: Str) -> Text { "{name}-0123456789abcdef" }

// Lists the test worker lab, the operator olga and these names. Those that begin with w are
// workers, and the rest are machines.
pub fn roster_of(names: Str) -> Text {
  var text = "lab 3 {token_of("lab")}\nolga 4 {token_of("olga")}\n"
  for name in names.words() {
    text.add("{name} {if name.starts_with("w") { 2 } else { 1 }} {token_of(name)}\n")
  }

  text
}

pub fn write_roster(names: Str) { write_file("roster", roster_of(names)) }

pub fn machines_up_to(count: Size) -> List<Text> { List.filled_by(count, i => "m{i + 1}") }

pub fn workers_up_to(count: Size) -> List<Text> { List.filled_by(count, i => "w{i + 1}") }

// Returns the names m1, m2 and so on, and then w1, w2 and so on.
pub fn numbered(machines: Size, workers: Size) -> Text {
  (machines_up_to(machines) + workers_up_to(workers)).join(" ")
}

// Deals for a test that makes its own board, and so signs nobody in.
pub fn lineup_of(
  text: Str,
  limits: Limits,
  earlier: Map<Name, List<Name>> = Map(),
  redeal: Bool = false,
) -> Lineup {
  callers = Roster(text, config.empty_tokens()) catch _ { panic("the roster is bad") }
  Lineup(callers, limits, earlier, redeal)
}

pub fn caller_with(token: Str, name: Name, role: Role) -> Caller {
  Caller { name, role, token_hash: sha256.sha256(token) }
}

// Sends a line, and returns the lines that arrive right away.
pub fn say(connection: Str, line: Str) -> Text { exchange(connection, "{line}\n") }

fn exchange(connection: Str, text: Str) -> Text {
  write_bytes(connection, text, 20ms).bytes().utf8_lossy().trim_suffix("\n")
}

pub fn dial_as(connection: Str, name: Str) {
  expect say(connection, "HELLO {token_of(name)}").starts_with("OK ")
}

pub fn dial(name: Str) { dial_as(name, name) }

// Sends a command as olga, and returns the lines of the listing.
pub fn ask(command: Str) -> List<Text> {
  lines = say("olga", command).lines().map(line => Text(line))
  expect lines[0] == "OK {lines.size - 1}"
  copy lines[1..]
}

pub fn names_in(listing: [Text]) -> List<Text> { listing.map(line => Text(line.cut(' ').0)) }

// Returns the value of `key=value` in a line of a listing.
pub fn field(line: Str, key: Str) -> Text {
  for word in line.words() {
    if word.strip_prefix("{key}=") is some(value) { return value }
  }

  panic("the line has no such field")
}

pub fn handful_of(machine: Str) -> List<Text> {
  field(ask("MACHINE {machine}")[0], "handful").split(',').map(name => Text(name))
}

pub fn dial_all(names: [Text]) {
  for name in names { dial(name) }
}

// Returns the lines that have arrived on a connection.
pub fn hear(connection: Str) -> Text { exchange(connection, "") }

pub data SeenJob { worker: Text, id: Text, machine: Text, message: Text }

// Returns the jobs that have reached these workers, which answer any pings on the way.
pub fn jobs_at(workers: [Text]) -> List<SeenJob> {
  var jobs = List<SeenJob>()
  for worker in workers { add_jobs(edit jobs, worker, hear(worker)) }
  jobs
}

fn add_jobs(edit jobs: List<SeenJob>, worker: Str, received: Str) {
  for line in received.lines() {
    match line.split(' ').list() {
      ["JOB", id, machine, message] => jobs.push(SeenJob { worker, id, machine, message })
      ["PING"] => add_jobs(edit jobs, worker, say(worker, "PONG"))
      else => panic("that isn't a job or a ping")
    }
  }
}

// Dials in as a worker, and returns the jobs that were waiting for it.
pub fn dial_for_jobs(worker: Str) -> List<SeenJob> {
  var jobs = List<SeenJob>()
  add_jobs(edit jobs, worker, say(worker, "HELLO {token_of(worker)}").cut('\n').1 else "")
  jobs
}

// Sends a line as a worker, and returns the jobs that come of it.
pub fn jobs_after(worker: Str, line: Str) -> List<SeenJob> {
  var jobs = List<SeenJob>()
  add_jobs(edit jobs, worker, say(worker, line))
  jobs
}

// Expects just one job to have reached these workers.
pub fn only_job_at(workers: [Text]) -> SeenJob {
  jobs = jobs_at(workers)
  expect jobs.size == 1
  jobs[0]
}

// Sends a line, and leaves any answer unread.
pub fn tell(connection: Str, line: Str) { expect exchange(connection, "{line}\n") == "" }

// Sends a line if there is one, and expects these last words and the end of the connection.
pub fn expect_last_words(connection: Str, sent: Str, expected: Str) {
  reply = write_bytes_until(connection, sent, 1s, so_far => so_far.is_closed())
  expect reply.bytes() == expected and reply.is_closed()
}

pub fn SeenJob.finish(self, reply: Str) { tell(@worker, "DONE {@id} {reply}") }

pub fn status_of(machine: Str) -> Text { field(ask("MACHINE {machine}")[0], "status") }

// Crashes the worker that has the only job, and starts it again. Returns its name.
pub fn crash_one_of(workers: [Text]) -> Text {
  worker = only_job_at(workers).worker
  close(worker)
  dial(worker)
  worker
}

// Has a machine dial in and crash two of its workers, which have to be down, and are left so. Its
// message is then waiting for the test worker.
pub fn quarantine(machine: Str) {
  dial(machine)
  tell(machine, "garble")
  for worker in handful_of(machine)[..2] {
    expect dial_for_jobs(worker).size == 1
    close(worker)
  }

  expect status_of(machine) == "quarantined"
}

pub fn quarantined() -> List<Text> { names_in(ask("QUARANTINED")) }

// Lets this much time pass, in which these workers answer pings and get no jobs.
pub fn stand_by(workers: [Text], time: Duration) {
  until = Clock.monotonic() + time
  while Clock.monotonic() < until { expect jobs_at(workers).is_empty() }
}

// Lets time pass, in which w1 has to stay connected. It answers pings, and no job.
pub fn keep_working(time: Duration) {
  until = Clock.monotonic() + time
  var pongs = ""
  while Clock.monotonic() < until or pongs != "" {
    received = write_bytes("w1", pongs, 20ms)
    expect not received.is_closed()
    pongs = "PONG\n".repeat(received.bytes().utf8_lossy().count("PING\n"))
  }
}

// Has w1 dial in, and returns the job that a message of atm1's gives it.
pub fn hold_one() -> SeenJob {
  dial_all(["w1", "atm1"])
  tell("atm1", "one")
  only_job_at(["w1"])
}

// Has atm1 send `hi`, which w1 answers with the job's own message.
pub fn expect_echo() {
  tell("atm1", "hi")
  job = only_job_at(["w1"])
  job.finish(job.message)
  expect hear("atm1") == "REPLY hi"
}

// Returns the workers in the `failures` of a line of a listing.
pub fn failed_workers(line: Str) -> List<Text> {
  field(line, "failures").split(',').map(failure => Text(failure.cut('@').0))
}

// ## Callers that leave input unread

// The helpers above read all that has arrived. This socket only reads when it's told to, so the
// relay's writes to it wait once 64 KB is unread.
pub fn dial_socket(name: Str) -> net.Conn {
  socket = net.connect("127.0.0.1", 8090)
  socket.add("HELLO {token_of(name)}\n")
  expect read_bytes(socket, 3) == "OK "
  while read_bytes(socket, 1) != "\n" {}
  socket
}

pub fn read_bytes(socket: net.Conn, count: Size) -> Text {
  var bytes = List<u8>()
  while bytes.size < count {
    expect Net.read(socket, edit bytes, count - bytes.size) is :ok(_)
  }

  bytes.utf8_lossy()
}

// Returns all that arrives until the relay hangs up.
pub fn read_to_end(socket: net.Conn) -> Text {
  var bytes = List<u8>()
  while Net.read(socket, edit bytes, 1 << 20) is :ok(_) {}
  bytes.utf8_lossy()
}

// What a machine may have sent on a connection that it never reads.
pub type Noise = message | carriage_return | start_of_line | overlong_line | line_end

fn Noise.text(self) -> Text {
  match self {
    :message => "status\n"
    :carriage_return => "a\rb\n"
    :start_of_line => "sta"
    :overlong_line => "x".repeat(70_000)
    :line_end => "\n"
  }
}

// With `is_answered`, w1 gives each message a large reply.
pub fn make_noise(socket: net.Conn, noises: [Noise], is_answered: Bool) {
  for noise in noises.first_items(6) {
    // The relay may have stopped reading, until its replies are read.
    if tasks.limit_waits(100ms, () => Net.write(socket, noise.text())) is not :sent { break }
    if is_answered {
      for job in jobs_at(["w1"]) { _ = say("w1", "DONE {job.id} {"y".repeat(65_000)}") }
    }
  }
}
