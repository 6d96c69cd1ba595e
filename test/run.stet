// Runs the built relay on real sockets, with a roster of 10,000 machines and 60 workers. 300 of the
// machines talk at once, and one of them crashes every worker that it reaches.
import exec
import io
import net
import settings
import tasks
import server/listener { Connection }

const machine_count = 10_000
const worker_count = 60
const talker_count = 300
const culprit = "m7"
const max_message_size = 65_536
const max_line_size = max_message_size + 200

fn token_of(name: Str) -> Text { "{name}-0123456789abcdef" }

fn write_roster() {
  var text = "lab 3 {token_of("lab")}\nolga 4 {token_of("olga")}\n"
  for i in 0..machine_count { text.add("m{i} 1 {token_of("m{i}")}\n") }
  for i in 0..worker_count { text.add("w{i} 2 {token_of("w{i}")}\n") }
  io.save("roster", text)
}

fn hear(edit connection: Connection) -> Text { connection.read_line(max_line_size).utf8_lossy() }

fn say(edit connection: Connection, line: Str) -> Text {
  connection.send("{line}\n")
  hear(edit connection)
}

fn sign_in(socket: net.Conn, name: Str) -> Connection {
  var connection = listener.wrap_outgoing(socket.id(), 60s)
  if not say(edit connection, "HELLO {token_of(name)}").starts_with("OK ") { panic("refused") }
  connection
}

// Echoes each message, and returns when one crashes it.
fn work_until_crash(port: net.Port, name: Str) {
  socket = net.connect("127.0.0.1", port)
  var connection = sign_in(socket, name)
  loop {
    match hear(edit connection).words().list() {
      ["PING"] => connection.send("PONG\n")
      ["JOB", _, _, "garble"] => return
      ["JOB", id, _, message] => connection.send("DONE {id} {message}\n")
      else => panic("a worker got a line that it didn't expect")
    }
  }
}

fn run_workers(port: net.Port) {
  _ = tasks.map_index(worker_count + 1, i => {
    name: Text = if i == worker_count { "lab" } else { "w{i}" }
    while not tasks.is_canceled() {
      work_until_crash(port, name) catch _ {
        if not tasks.is_canceled() { panic("a worker was cut off") }
      }
    }
  })
}

fn talk(port: net.Port, name: Str) {
  socket = net.connect("127.0.0.1", port)
  var connection = sign_in(socket, name)
  for round in 0..30 {
    if name == culprit and round >= 10 {
      if say(edit connection, "garble") != "FAILED crashed" { panic("a garble was answered") }
      continue
    }

    message = "{name}-{round}".pad_end(if round == 0 { max_message_size } else { 100 }, '.')
    if say(edit connection, message) != "REPLY {message}" { panic("a machine lost a message") }
  }
}

fn ask(port: net.Port, command: Str) -> List<Text> {
  socket = net.connect("127.0.0.1", port)
  var connection = sign_in(socket, "olga")
  count = say(edit connection, command).strip_prefix("OK ")?.to_int() else panic("no listing")
  var lines = List<Text>()
  for _ in 0..count { lines.push(hear(edit connection)) }
  lines
}

// Starts the relay, and stops it once `check` has returned.
fn with_relay<E>(port: net.Port, check: fn() fails E) {
  program = Env.get("PROGRAM") else panic("PROGRAM isn't set")
  command = exec.any_program(program, [
    "--listen",
    "127.0.0.1:{port}",
    "--roster",
    "roster",
    "--handful",
    "5",
    "--overlap",
    "3",
  ])
  :started(relay) = exec.start(command, exec.Start { output: :pipe, error: :inherit })
    else panic("the relay didn't start")
  if Exec.stream(relay, :output)?.next() is none { panic("the relay didn't start") }

  check()
  if exec.stop(relay, :term, 10s) is not :exited(0) { panic("the relay didn't stop cleanly") }
}

fn check_listings(port: net.Port) {
  quarantined = ask(port, "QUARANTINED").map(line => Text(line.cut(' ').0))
  if quarantined != [culprit] { panic("the wrong machines are in quarantine") }
  if ask(port, "MACHINES").size != machine_count { panic("a machine has no handful") }
  if ask(port, "EXPOSED {culprit}").is_empty() { panic("nobody is exposed") }
  if not ask(port, "WARNINGS").is_empty() { panic("there was room for every handful") }
}

fn main() {
  port = settings.port("PORT") else panic("PORT isn't set")
  write_roster()
  with_relay(port, () => {
    tasks.cancel_when(
      () => {
        _ = tasks.map_index(talker_count, i => talk(port, "m{i}"))
        check_listings(port)
      },
      () => run_workers(port),
    )
  })

  with_relay(port, () => check_listings(port))
}
