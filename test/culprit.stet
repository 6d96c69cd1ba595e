// Runs the built relay on real sockets, with a roster of 10,000 machines and 60 workers. 300 of the
// machines talk at once, and one of them crashes every worker that it reaches. Then all 300 are
// quarantined, and earn their way out.
import net
import settings
import tasks
import server/listener { Connection }
import ./client { ask, max_message_size, say, sign_in, with_relay, write_roster }
import ./pool { numbered_workers, run_workers, Worker }

const machine_count = 10_000
const worker_count = 60
const talker_count = 300
const culprit = "m7"
const options = "--handful 5 --overlap 3"

fn run_fragile_workers(port: net.Port) {
  workers = numbered_workers(worker_count) + [Worker { name: "lab" }]
  run_workers(port, workers, (_, message) => {
    if message == "garble" { :crash } else { :reply(message) }
  })
}

fn garble(edit connection: Connection) {
  if say(edit connection, "garble") != "FAILED crashed" { panic("a garble was answered") }
}

fn talk(port: net.Port, name: Str, is_culprit: Bool) {
  socket = net.connect("127.0.0.1", port)
  var connection = sign_in(socket, name)
  for round in 0..30 {
    if is_culprit and round >= 10 {
      garble(edit connection)
      continue
    }

    message = "{name}-{round}".pad_end(if round == 0 { max_message_size } else { 100 }, '.')
    if say(edit connection, message) != "REPLY {message}" { panic("a machine lost a message") }
  }
}

fn check_listings(port: net.Port) {
  quarantined = ask(port, "QUARANTINED").map(line => Text(line.cut(' ').0))
  if quarantined != [culprit] { panic("the wrong machines are in quarantine") }
  if ask(port, "MACHINES").size != machine_count { panic("a machine has no handful") }
  if ask(port, "EXPOSED {culprit}").is_empty() { panic("nobody is exposed") }
  if not ask(port, "WARNINGS").is_empty() { panic("there was room for every handful") }
}

fn check_earned_releases(port: net.Port) {
  for i in 0..talker_count {
    socket = net.connect("127.0.0.1", port)
    var connection = sign_in(socket, "m{i}")
    garble(edit connection)
  }

  if ask(port, "QUARANTINED").size != talker_count { panic("a machine wasn't quarantined") }
  _ = tasks.map_index(talker_count, i => talk(port, "m{i}", is_culprit: false))
  _ = tasks.sleep(2s)
  if not ask(port, "QUARANTINED").is_empty() { panic("a machine wasn't released") }
}

fn main() {
  port = settings.port("PORT") else panic("PORT isn't set")
  write_roster(machine_count, worker_count)
  with_relay(port, options, () => {
    tasks.cancel_when(
      () => {
        _ = tasks.map_index(talker_count, i => talk(port, "m{i}", is_culprit: "m{i}" == culprit))
        check_listings(port)
      },
      () => run_fragile_workers(port),
    )
  })

  with_relay(port, options, () => {
    check_listings(port)
    if ask(port, "RELEASE-ALL") != [culprit] { panic("the wrong machines were released") }
  })

  with_relay(port, "{options} --release-after 10", () => {
    tasks.cancel_when(() => check_earned_releases(port), () => run_fragile_workers(port))
  })
}
