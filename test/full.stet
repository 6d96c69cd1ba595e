// Runs the built relay in 32 MB, and uses up its connection slots and then its memory. It has to
// refuse what doesn't fit, keep what it has accepted, and recover once there's room.
import exec
import net
import settings
import tasks
import server/listener { Connection }
import ./client { ask, hear, max_message_size, say, sign_in, token_of, with_relay, write_roster }

const machine_count = 1_500

// Nothing times out, however slowly this runs.
const options = "--overlap 2 --timeout 1h --patience 1h"

fn require_line(line: Str, expected: Str) {
  if line != expected {
    panic("expected {expected.first_bytes(40)}, and got {line.first_bytes(40)}")
  }
}

// Answers a worker's next job, and returns its machine and its message.
fn answer_job(edit worker: Connection) -> (Text, Text) {
  var line = hear(edit worker)
  while line == "PING" { line = say(edit worker, "PONG") }
  ["JOB", id, machine, message] = line.words().list() else panic("that isn't a job")
  worker.send("DONE {id} noted\n")
  worker.flush()
  (machine, message)
}

// Returns the relay's greeting, and the socket, which holds its slot until it's dropped.
fn knock(port: net.Port, name: Str) -> (Text, net.Conn) {
  socket = net.connect("127.0.0.1", port)
  var connection = listener.wrap_outgoing(socket.id(), 60s)
  (say(edit connection, "HELLO {token_of(name)}"), socket)
}

// Dials in until the relay has no slot left, and returns the sockets that it let in.
fn take_slots(port: net.Port) -> List<net.Conn> {
  var sockets = List<net.Conn>()
  for i in 1..machine_count {
    (greeting, socket) = knock(port, "m{i}")
    if greeting == "ERR full" { return sockets }
    require_line(greeting, "OK machine m{i}")
    sockets.push(socket)
  }

  panic("the slots never ran out")
}

fn check_slots(port: net.Port) {
  worker_socket = net.connect("127.0.0.1", port)
  var worker = sign_in(worker_socket, "w0")
  machine_socket = net.connect("127.0.0.1", port)
  var machine = sign_in(machine_socket, "m0")

  var sockets = take_slots(port)

  // Half of the memory has room for 85 connections. Five are kept for others, and m0 has one.
  if sockets.size != 79 { panic("machines got {sockets.size + 1} slots") }

  // Those who are in are still served.
  machine.send("status\n")
  machine.flush()
  if answer_job(edit worker) != ("m0", "status") { panic("the worker got the wrong job") }
  require_line(hear(edit machine), "REPLY noted")

  // The other workers and the operator can still get in, all at once.
  for name in ["w1", "w2", "lab", "olga"] {
    (greeting, socket) = knock(port, name)
    if not greeting.starts_with("OK ") { panic("machines locked {name} out") }
    sockets.insert(0, socket)
  }

  // The relay takes a moment to notice that a slot is free.
  _ = sockets.pop()
  for _ in 0..1_000 {
    (greeting, _) = knock(port, "m1000")
    if greeting != "ERR full" { return require_line(greeting, "OK machine m1000") }
    _ = tasks.sleep(10ms)
  }

  panic("a slot that was given up wasn't used again")
}

fn large_message(label: Str) -> Text { label.pad_end(max_message_size, '.') }

// Leaves large messages waiting for a worker until one is refused, and returns its machine.
fn take_memory(port: net.Port) -> Text {
  for i in 0..machine_count {
    name = "m{i}"
    socket = net.connect("127.0.0.1", port)
    var machine = sign_in(socket, name)
    machine.send("{large_message(name)}\n")
    machine.flush()
    _ = tasks.sleep(5ms)

    // Dialing again frees the slot, and leaves the message behind.
    require_line(knock(port, name).0, "OK machine {name}")
    line = hear(edit machine)
    if line == "FAILED full" { return name }
    require_line(line, "ERR replaced")
  }

  panic("the memory never ran out")
}

fn check_memory(port: net.Port) {
  refused = take_memory(port)
  worker_socket = net.connect("127.0.0.1", port)
  var worker = sign_in(worker_socket, "w0")
  machine_socket = net.connect("127.0.0.1", port)
  var machine = sign_in(machine_socket, refused)

  // The waiting messages arrive whole, and the refused one doesn't. A hundred make room again.
  for count in 1..=machine_count {
    (sender, message) = answer_job(edit worker)
    if sender == refused {
      require_line(message, large_message("again"))
      break
    }

    require_line(message, large_message(sender))
    if count == 100 {
      machine.send("{large_message("again")}\n")
      machine.flush()
    }
  }

  require_line(hear(edit machine), "REPLY noted")
  if not ask(port, "MACHINES").all(line => line.ends_with("=ok")) { panic("a machine was blamed") }
}

// Asks for a roster that's far too large, in which m0 is the same and w0 has been replaced.
fn check_reload(port: net.Port) {
  operator_socket = net.connect("127.0.0.1", port)
  var operator = sign_in(operator_socket, "olga")
  worker_socket = net.connect("127.0.0.1", port)
  var worker = sign_in(worker_socket, "w0")
  machine_socket = net.connect("127.0.0.1", port)
  var machine = sign_in(machine_socket, "m0")
  machine.send("status\n")
  machine.flush()

  write_roster(100_000, 3, first_worker: 1)
  require_line(say(edit operator, "RELOAD"), "ERR full")

  // Nothing has changed, and all three are still connected.
  require_line(say(edit operator, "MACHINE m0"), "OK 1")
  require_line(hear(edit operator), "m0 handful=w0,w1,w2 status=ok")
  require_line(say(edit operator, "MACHINE m{machine_count}"), "ERR unknown-machine")
  require_line(knock(port, "w3").0, "ERR denied")
  if answer_job(edit worker) != ("m0", "status") { panic("the worker got the wrong job") }
  require_line(hear(edit machine), "REPLY noted")

  // There's room again for a roster that fits.
  write_roster(machine_count, 4)
  require_line(say(edit operator, "RELOAD"), "OK 1")
  require_line(hear(edit operator), "w3 added")
}

fn main() {
  port = settings.port("PORT") else panic("PORT isn't set")
  write_roster(machine_count, 3)
  memory: List<exec.EnvVar> = [exec.EnvVar { name: "STET_MEMORY", value: "32M" }]
  with_relay(port, options, memory, () => check_slots(port))
  with_relay(port, options, memory, () => check_memory(port))
  with_relay(port, options, memory, () => check_reload(port))
}
