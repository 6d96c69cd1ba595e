// What the scripts share: starting the built relay, and calling it on real sockets.
import exec
import io
import net
import server/listener { Connection }

pub const max_message_size = 65_536
const max_line_size = max_message_size + 200

pub fn token_of(name: Str) -> Text { "{name}-0123456789abcdef" }

pub fn write_roster(machine_count: Size, worker_count: Size, first_worker: Size = 0) {
  var text = "lab 3 {token_of("lab")}\nolga 4 {token_of("olga")}\n"
  for i in 0..machine_count { text.add("m{i} 1 {token_of("m{i}")}\n") }
  for i in first_worker..first_worker + worker_count { text.add("w{i} 2 {token_of("w{i}")}\n") }
  io.save("roster", text)
}

pub fn hear(edit connection: Connection) -> Text {
  connection.read_line(max_line_size).utf8_lossy()
}

pub fn say(edit connection: Connection, line: Str) -> Text {
  connection.send("{line}\n")
  hear(edit connection)
}

pub fn sign_in(socket: net.Conn, name: Str) -> Connection {
  var connection = listener.wrap_outgoing(socket.id(), 60s)
  if not say(edit connection, "HELLO {token_of(name)}").starts_with("OK ") { panic("refused") }
  connection
}

pub fn ask(port: net.Port, command: Str) -> List<Text> {
  socket = net.connect("127.0.0.1", port)
  var connection = sign_in(socket, "olga")
  count = say(edit connection, command).strip_prefix("OK ")?.to_int() else panic("no listing")
  var lines = List<Text>()
  for _ in 0..count { lines.push(hear(edit connection)) }
  lines
}

// Returns each machine's handful, and panics if any is a suspect or in quarantine.
pub fn handfuls(port: net.Port) -> Map<Text, List<Text>> {
  Map.of(ask(port, "MACHINES"), line => {
    [machine, handful, "status=ok"] = line.words().list() else panic("a machine was blamed")
    (Text(machine), handful.trim_prefix("handful=").split(',').map(worker => Text(worker)))
  })
}

pub fn start_relay(
  port: net.Port,
  options: Str,
  settings: List<exec.EnvVar> = [],
  log: exec.Stdio = :inherit,
) -> exec.Child {
  program = Env.get("PROGRAM") else panic("PROGRAM isn't set")
  arguments = "--listen 127.0.0.1:{port} --roster roster {options}".words().map(word => Text(word))
  start = exec.Start { output: :pipe, error: log, settings }
  :started(relay) =
    exec.start(exec.any_program(program, arguments), start) else panic("the relay didn't start")
  if Exec.stream(relay, :output)?.next() is none { panic("the relay didn't start") }
  relay
}

pub fn stop_relay(take relay: exec.Child) {
  if exec.stop(relay, :term, 10s) is not :exited(0) { panic("the relay didn't stop cleanly") }
}

// Starts the relay, and stops it once `check` has returned.
pub fn with_relay<E>(
  port: net.Port,
  options: Str,
  settings: List<exec.EnvVar> = [],
  check: fn() fails E,
) {
  relay = start_relay(port, options, settings)
  check()
  stop_relay(relay)
}
