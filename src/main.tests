// These tests run the real main on a simulated network, disk and clock.
import tasks
import server/scenarios { checkpoint, close, run_command, start, wait, write_bytes, write_file }
import ./helpers/crowd { Echo, echoes, expect_replies, no_deliveries, Reached, with_workers }
import ./helpers/relay { arguments, arguments_with, defaults, restart, with_relay }
import ./helpers/scene {
  ask, crash_one_of, dial, dial_all, dial_as, dial_socket, field, handful_of, hear, jobs_at,
  machines_up_to, make_noise, Noise, numbered, only_job_at, read_bytes, roster_of, say, stand_by,
  status_of, tell, TenthsOfSecond, token_of, workers_up_to,
}

with scenarios, Reached = no_deliveries()

// ## Signing in

test "a token decides its caller's name and role" {
  with_relay(numbered(1, 3), () => {
    expect say("a", "HELLO {token_of("m1")}") == "OK machine m1"
    expect say("b", "HELLO {token_of("w2")}") == "OK worker w2"
    expect say("c", "HELLO {token_of("lab")}") == "OK test-worker lab"
    expect say("d", "HELLO {token_of("olga")}") == "OK operator olga"
  })
}

test "a stranger is turned away, and what it sends next isn't read" {
  with_relay(numbered(1, 3), () => {
    (first_line, answer) = each(("HELLO guess", "ERR denied\n"), ("WORKERS", "ERR bad-command\n"))
    reply = write_bytes("stranger", "{first_line}\nHELLO {token_of("olga")}\n", 1s)
    expect reply.bytes() == answer
    expect reply.is_closed()
  })
}

test "the relay doesn't start with a bad roster" {
  (extra_line, reason) = each(
    ("m,2 1 {token_of("x")}", "isn't 1 to 63 letters"),
    ("x 5 {token_of("x")}", "needs a role from 1 to 4"),
    ("olga 0 {token_of("x")}", "needs a role from 1 to 4"),
    ("m1 2 {token_of("x")}", "has two roles"),
    ("x 3 {token_of("x")}", "exactly one test worker"),
  )
  scenarios.run(main, autostart: false, () => {
    write_file("roster", "{roster_of(numbered(1, 3))}{extra_line}\n")
    run = run_command(arguments)
    expect run.exit_code == 2
    expect run.stderr.contains(reason)
  })
}

table Listed | role: Int {
  m1         | 1
  w1         | 2
  lab        | 3
  olga       | 4
}

type RoleNumber = Int where 0 <= it <= 1 << 30

test "a name's second token is accepted only with the same role as its first" (
  listed: Listed,
  role: RoleNumber,
  is_first: Bool,
) {
  scenarios.run(main, autostart: false, () => {
    line = "{listed.name}\t{role} {token_of("x")}\n"
    others = "# role 0 comment\n#retired 0 {token_of("y")}\n{roster_of(numbered(1, 3))}"
    write_file("roster", if is_first { line + others } else { others + line })
    if role == listed.role {
      start(arguments_with(defaults))
      expect say("x", "HELLO {token_of("x")}").ends_with(" {listed.name}")
    } else {
      expect run_command(arguments).exit_code == 2
    }
  })
}

test "the relay doesn't start with limits that it can't keep" {
  (option, reason) = each(
    ("--handful 4", "there are 3 workers, and a handful takes 4"),
    ("--handful 1 --overlap 0", "at least 2"),
    ("--overlap 3", "--overlap has to be less than --handful"),
  )
  scenarios.run(main, autostart: false, files: [("roster", roster_of(numbered(1, 3)))], () => {
    run = run_command("{arguments} {option}")
    expect run.exit_code == 2
    expect run.stderr.contains(reason)
  })
}

test "--release-after takes only a whole number from 1 up" {
  scenarios.run(main, autostart: false, files: [("roster", roster_of(numbered(1, 3)))], () => {
    value = each("0", "-1", "soon", "1.5", "")
    run = run_command("{arguments} --release-after {value}")
    expect run.exit_code == 2 and run.stderr.contains("--release-after")
  })
}

// ## Handfuls

test "an operator sees everyone who is exposed to a machine, with the most exposed first" {
  with_relay(numbered(12, 7), () => {
    expect ask("MACHINES").size == 12
    handful = handful_of("m1")
    listed = ask("EXPOSED m1")

    var expected = List<Text>()
    for i in 2..=12 {
      shared = handful_of("m{i}").filter(worker => handful.has(worker))
      if shared.size > 0 {
        expected.push("m{i} shares={shared.join(",")} keeps={3 - shared.size}")
      }
    }

    expect listed.sorted() == expected.sorted()
    expect listed.map(line => field(line, "keeps")).is_sorted()
  })
}

test "handfuls that fit raise no warning" {
  with_relay(numbered(12, 12), () => { expect ask("WARNINGS").is_empty() })
}

test "an overlap beyond the limit is logged at every start, and listed" {
  with_relay(numbered(2, 3), () => {
    since = checkpoint()
    restart()
    expect since.was_logged("warning: the handful of m1 overlaps that of m2 beyond the limit")
    expect ask("WARNINGS") == ["m1 overlaps=m2 shares=w1,w2,w3", "m2 overlaps=m1 shares=w1,w2,w3"]
  })
}

test "an operator's mistake is refused, and the connection stays open" {
  with_relay(numbered(1, 3), () => {
    for command in ["", "EXPOSED", "WARNINGS now", "DANCE"] {
      expect say("olga", command) == "ERR bad-command"
    }

    for name in ["m9", "w1", "m,1"] {
      expect say("olga", "EXPOSED {name}") == "ERR unknown-machine"
    }

    expect ask("EXPOSED m1").is_empty()
  })
}

// ## Relaying

test "a message reaches one worker in its machine's handful, and the reply comes back" {
  with_relay(numbered(2, 6), () => {
    everyone = workers_up_to(6) + ["lab"]
    dial_all(everyone + ["m1", "m2"])
    for machine in ["m1", "m2"] {
      tell(machine, "cash-low")
      job = only_job_at(everyone)
      expect job.machine == machine and job.message == "cash-low"
      expect handful_of(machine).has(job.worker)
      job.finish("noted {machine}")
      expect hear(machine) == "REPLY noted {machine}"
    }
  })
}

test "machines that talk at once each get their own reply, though a worker crashes meanwhile" {
  with_relay(numbered(3, 3), () => {
    machines: List<Text> = ["m1", "m2", "m3"]
    dial_all(machines + ["w1", "w2"])
    simulate(only: [], () => {
      _ = tasks.all(
        () => tasks.map(machines, machine => tell(machine, "from-{machine}")),
        () => close("w1"),
      )
      for job in jobs_at(["w2"]) { job.finish(job.message) }
    })

    for machine in machines { expect hear(machine) == "REPLY from-{machine}" }
  })
}

test "a machine's messages go one at a time, and wait for a worker" {
  with_relay(numbered(1, 3), () => {
    dial("m1")
    tell("m1", "first\nsecond")
    expect say("w2", "HELLO {token_of("w2")}") == "OK worker w2\nJOB 3 m1 first"
    expect say("w2", "DONE 3 one") == "JOB 4 m1 second"
    tell("w2", "DONE 4")
    expect hear("m1") == "REPLY one\nREPLY "
  })
}

test "garbled bytes pass through unchanged" {
  with_relay(numbered(1, 3), () => {
    dial_all(["w1", "m1"])
    garble: List<u8> = [0, 255, ' ', 27, 128, ' ']
    _ = write_bytes("m1", concat([garble, "\n"]), 20ms)
    expect write_bytes("w1", concat(["DONE 3 ", garble, "\n"]), 1s).bytes()
      == concat(["JOB 3 m1 ", garble, "\n"])
    expect write_bytes("m1", "", 1s).bytes() == concat(["REPLY ", garble, "\n"])
  })
}

test "a message that's too long, or could pass for another machine's job, reaches nobody" {
  with_relay(numbered(1, 3), () => {
    dial_all(["w1", "m1"])
    expect say("m1", "x\rJOB 9 m2 garble") == "FAILED carriage-return"
    size: Size = each(65_537, 131_072, 131_073, 300_000)
    expect say("m1", "x".repeat(size)) == "FAILED too-long"
    tell("m1", "fine")
    expect only_job_at(["w1"]).message == "fine"
  })
}

test "a reply that could pass for two answers is withheld, and nobody is blamed" {
  with_relay(numbered(1, 3), () => {
    dial_all(workers_up_to(3) + ["m1"])
    for (reply, answer) in [("ok\rREPLY extra", "FAILED bad-reply"), ("fine\r", "REPLY fine")] {
      tell("m1", "status")
      only_job_at(workers_up_to(3)).finish(reply)
      expect hear("m1") == answer
      expect jobs_at(workers_up_to(3)).is_empty()
    }

    expect ask("WORKERS")[..3].all(line => field(line, "state") == "up")
    expect status_of("m1") == "ok"
  })
}

type ReplyByte = letter | space | carriage_return

test "a reply is passed on exactly when it has no CR, apart from that of a closing CR LF" (
  bytes: List<ReplyByte>,
) {
  with_relay(numbered(1, 3), () => {
    dial_all(["w1", "m1"])
    tell("m1", "status")
    sent = bytes
      .map(byte => match byte {
        :letter => "x"
        :space => " "
        :carriage_return => "\r"
      })
      .join("")

    only_job_at(["w1"]).finish(sent)
    reply = sent.trim_suffix("\r")
    expected: Text = if reply.has('\r') { "FAILED bad-reply" } else { "REPLY {reply}" }
    expect hear("m1") == expected
  })
}

test "a machine that falls silent partway through an overlong line is disconnected" {
  with_relay(numbered(1, 3), () => {
    dial("m1")
    size: Size = each(65_538, 131_072)
    expect not write_bytes("m1", "x".repeat(size), 59s).is_closed()
    expect write_bytes("m1", "", 2s).is_closed()
  })
}

test "a worker has at most 16 jobs at once, and may answer them in any order" {
  with_relay(numbered(17, 3), () => {
    dial("w1")
    for i in 1..=17 {
      dial("m{i}")
      tell("m{i}", "status")
    }

    jobs = jobs_at(["w1"])
    expect jobs.size == 16
    expect say("w1", "DONE {jobs[5].id} sixth").ends_with(" m17 status")
    expect hear("m6") == "REPLY sixth" and hear("m1") == ""
  })
}

test "a worker can't answer a job that it wasn't given" {
  with_relay(numbered(1, 3), () => {
    dial_all(["w1", "m1"])
    tell("m1", "status")
    job = only_job_at(["w1"])
    dial("w2")
    expect say("w2", "DONE {job.id} forged") == "ERR unknown-job"
    expect hear("m1") == ""
  })
}

test "a machine that dials again takes over, and doesn't get the old connection's reply" {
  with_relay(numbered(1, 3), () => {
    dial_all(["w1", "m1"])
    tell("m1", "old")
    old_job = only_job_at(["w1"])
    expect say("again", "HELLO {token_of("m1")}\nnew") == "OK machine m1"
    expect hear("m1") == "ERR replaced"

    new_job = say("w1", "DONE {old_job.id} for-old").split(' ').list()
    tell("w1", "DONE {new_job[1]} for-new")
    expect hear("again") == "REPLY for-new"
  })
}

test "a machine that dials again ends its old connection, though that's partway through a long line" {
  with_relay(numbered(1, 3), () => {
    dial("m1")
    expect write_bytes("m1", "x".repeat(70_000), 20ms).bytes().is_empty()
    dial_as("again", "m1")
    last_words = write_bytes("m1", "", 1s)
    expect last_words.bytes() == "ERR replaced\n" and last_words.is_closed()
  })
}

test "a machine that dials again ends its old connection, whatever that was doing" (
  noises: List<Noise>,
  is_answered: Bool,
) {
  with_relay(numbered(1, 3), () => {
    dial("w1")
    old_socket = dial_socket("m1")
    make_noise(old_socket, noises, is_answered)
    dial_as("again", "m1")
    expect tasks.limit_waits(5s, () => Net.wait_for_close(old_socket)) is :closed
  })
}

// ## Workers that leave

test "when a worker crashes, the message goes to another in the same handful" {
  with_relay(numbered(1, 6), () => {
    dial_all(workers_up_to(6) + ["m1"])
    tell("m1", "status")
    first = only_job_at(workers_up_to(6))
    close(first.worker)
    dial(first.worker)

    second = only_job_at(workers_up_to(6))
    expect second.worker != first.worker and handful_of("m1").has(second.worker)
    second.finish("noted")
    expect hear("m1") == "REPLY noted"
  })
}

test "a message gets as many tries as its handful has workers" {
  with_relay(numbered(1, 3), () => {
    dial_all(["w1", "m1"])
    tell("m1", "garble")
    expect only_job_at(["w1"]).message == "garble"
    for _ in 0..2 {
      close("w1")
      expect say("w1", "HELLO {token_of("w1")}").ends_with(" m1 garble")
    }

    close("w1")
    expect hear("m1") == "FAILED crashed"
  })
}

test "a worker that talks nonsense, or dials in again, loses its jobs" {
  with_relay(numbered(1, 3), () => {
    dial_all(["w1", "m1"])
    tell("m1", "status")
    _ = only_job_at(["w1"])
    dial("w2")
    if each(true, false) {
      expect say("w1", "DONE soon") == "ERR bad-command"
    } else {
      dial_as("again", "w1")
      expect hear("w1") == "ERR dropped"
    }

    expect only_job_at(["w2"]).message == "status"
  })
}

test "a worker whose answer is too long has failed, and none of it reaches the machine" {
  with_relay(numbered(1, 3), () => {
    dial_all(["w1", "m1"])
    tell("m1", "status")
    expect say("w1", "DONE {only_job_at(["w1"]).id} {"x".repeat(66_000)}") == "ERR too-long"
    expect hear("m1") == "" and status_of("m1") == "suspect"
  })
}

test "a worker that says goodbye finishes its jobs, and gets no more" {
  with_relay(numbered(2, 3), () => {
    dial_all(["w1", "m1", "m2"])
    tell("m1", "status")
    job = only_job_at(["w1"])
    tell("w1", "BYE")
    tell("m2", "status")
    expect say("w1", "DONE {job.id} noted") == "BYE"
    expect hear("m1") == "REPLY noted"
    expect say("w2", "HELLO {token_of("w2")}").ends_with(" m2 status")
  })
}

test "an operator sees which workers are up" {
  with_relay(numbered(2, 3), () => {
    dial_all(["w1", "m1"])
    tell("m1", "status")
    _ = only_job_at(["w1"])
    tell("w1", "BYE")
    dial("w2")
    expect ask("WORKERS") == [
      "w1 state=leaving machines=2 jobs=1",
      "w2 state=up machines=2 jobs=0",
      "w3 state=down machines=2 jobs=0",
      "lab state=down machines=0 jobs=0",
    ]
  })
}

// ## Time

test "a message fails when its handful is down, though other workers are idle" {
  with_relay(numbered(1, 6), () => {
    dial("m1")
    handful = handful_of("m1")
    outsiders = workers_up_to(6).filter(worker => not handful.has(worker)) + ["lab"]
    dial_all(outsiders)
    tell("m1", "status")
    wait(29s)
    expect hear("m1") == ""
    wait(1s)
    expect hear("m1") == "FAILED no-worker"

    // It isn't delivered after that, either.
    expect say(handful[0], "HELLO {token_of(handful[0])}") == "OK worker {handful[0]}"
    expect jobs_at(outsiders).is_empty()
  })
}

test "a worker that sits on a job is dropped, even if it answers others and its pings" {
  with_relay(numbered(2, 3), "--timeout 10s", () => {
    dial_all(["w1", "m1", "m2"])
    tell("m1", "stuck")
    _ = only_job_at(["w1"])
    wait(8s)
    tell("m2", "quick")
    only_job_at(["w1"]).finish("noted")
    wait(1200ms)
    expect hear("w1") == "PING"
    tell("w1", "PONG")
    wait(600ms)
    expect hear("w1") == "ERR dropped"
    expect say("w2", "HELLO {token_of("w2")}").ends_with(" m1 stuck")
  })
}

test "a worker that's only slow isn't dropped" {
  with_relay(numbered(3, 3), "--timeout 10s", () => {
    dial_all(["w1", "m1", "m2", "m3"])
    for machine in ["m1", "m2", "m3"] { tell(machine, "status") }
    for i, job in jobs_at(["w1"]) {
      wait(8s)
      expect say("w1", "DONE {job.id} noted") == if i == 1 { "PING" } else { "" }
      expect hear(job.machine) == "REPLY noted"
    }

    // It comes to the ping after the jobs that it was sent first.
    wait(8s)
    tell("w1", "PONG")
  })
}

// Has a worker read one job at a time, and spend `pause` on each. All the jobs are waiting when it
// dials in, and each machine has to get its reply as soon as the worker has given it.
fn expect_steady_worker_is_heard(timeout: Str, pause: Duration, sizes: [Size]) {
  with_relay(numbered(sizes.size, 3), "--timeout {timeout}", () => {
    for i, size in sizes {
      dial("m{i + 1}")
      tell("m{i + 1}", "x".repeat(size))
    }

    worker = dial_socket("w1")
    for i, size in sizes {
      id = sizes.size + 2 + i  // The connections have taken the earlier ids.
      job = "JOB {id} m{i + 1} {"x".repeat(size)}\n"
      expect read_bytes(worker, job.size) == job
      wait(pause, jumps: 1)
      worker.add("DONE {id} noted\n")
      expect hear("m{i + 1}") == "REPLY noted"
    }
  })
}

test "a worker that's only slow isn't dropped, though its jobs don't fit in its socket" {
  expect_steady_worker_is_heard("10s", 4s, List.filled(6, 65_536))
}

test "a worker may leave its socket full for as long as --timeout allows" {
  expect_steady_worker_is_heard("5m", 70s, List.filled(3, 65_536))
}

table Bulk | size: Size {
  empty    | 0
  small    | 100
  medium   | 30_000
  largest  | 65_536
}

type Bulks = List<Bulk> where it.size <= 16
type TenthsOfTimeout = Int where 0 <= it <= 8

test "a worker that answers each job in time is heard at once, whatever it has yet to read" (
  bulks: Bulks,
  tenths: TenthsOfTimeout,
) {
  expect_steady_worker_is_heard("1s", 100ms * tenths, bulks.map(bulk => bulk.size))
}

test "a worker that's dropped partway through a job isn't sent a line that could pass for it" {
  with_relay(numbered(1, 3), "--timeout 10s", () => {
    dial("m1")
    tell("m1", "x".repeat(65_536))
    worker = dial_socket("w1")
    wait(11s)

    var received = List<u8>()
    while Net.read(worker, edit received, 1 << 20) is :ok(_) {}
    expect "JOB 3 m1 {"x".repeat(65_536)}".starts_with(received.utf8_lossy())
  })
}

test "a worker that answers jobs without reading them is dropped" {
  with_relay(numbered(1, 3), () => {
    dial("m1")
    worker = dial_socket("w1")

    // One job is stuck in the socket, and seventeen more fill the outbox.
    for id in 3..21 {
      tell("m1", "x".repeat(65_536))
      worker.add("DONE {id} noted\n")
      expect hear("m1") == "REPLY noted"
    }

    tell("m1", "status")
    expect field(ask("WORKERS")[0], "state") == "down"
  })
}

test "an idle worker is pinged, and gets no job until it answers" {
  with_relay(numbered(1, 3), "--timeout 10s", () => {
    dial_all(["w1", "m1"])
    wait(5s)
    expect hear("w1") == "PING"
    tell("m1", "status")
    expect hear("w1") == ""
    expect say("w1", "PONG") == "JOB 3 m1 status"
    tell("w1", "DONE 3 noted")

    wait(16s)
    expect hear("w1") == "PING\nERR dropped"
  })
}

// ## Waiting for a worker

test "messages that were waiting for the workers don't all stay with the first to dial in" {
  with_relay(numbered(120, 8), "--handful 4 --overlap 2 --patience 5s", () => {
    workers = List.filled_by(8, i => {
      Echo { name: "w{i + 1}", job_time: 100ms, dials_after: 500ms + 10ms * i }
    })

    with_workers(workers, () => expect_replies(machines_up_to(120), 3s))
    for machine in machines_up_to(120) {
      [worker] = Reached.workers_of(machine) else panic("it didn't reach exactly one worker")
      expect handful_of(machine).has(worker)
    }
  })
}

test "messages don't wait for a slow worker while the others are idle" {
  with_relay(numbered(120, 3), defaults, () => {
    with_workers([Echo { name: "w1", job_time: 2s }] + echoes(["w2", "w3"]), () => {
      wait(100ms)
      expect_replies(machines_up_to(120), 33s)  // The 16 jobs that w1 holds stay there.
    })

    for machine in machines_up_to(120) { expect Reached.workers_of(machine).size == 1 }
  })
}

test "a message doesn't wait for a frozen worker while the others are idle" {
  (options, pause, timeout) = each(("--patience 3s", 6s, 10s), ("--timeout 120s", 61s, 120s))
  with_relay(numbered(1, 3), options, () => {
    dial_all(workers_up_to(3) + ["m1"])
    tell("m1", "status")
    first = only_job_at(workers_up_to(3))
    first.finish("noted")
    expect hear("m1") == "REPLY noted"
    stand_by(workers_up_to(3), 2s)

    awake = workers_up_to(3).filter(worker => worker != first.worker)
    stand_by(awake, pause)
    tell("m1", "next")
    wait(500ms)
    only_job_at(awake).finish("again")
    expect hear("m1") == "REPLY again"

    stand_by(awake, timeout)
    expect hear(first.worker) == "PING\nERR dropped" and status_of("m1") == "ok"
  })
}

test "a suspect waits half of its patience for a worker that hasn't failed under it, and no longer" {
  with_relay(numbered(1, 3), "--timeout 1h --patience 4s", () => {
    dial_all(["w1", "w2", "w3", "m1"])
    tell("m1", "status")
    expect crash_one_of(["w1"]) == "w1"  // The other two leave their pings unanswered.
    stand_by(["w1"], 1500ms)
    wait(600ms)
    only_job_at(["w1"]).finish("noted")
    expect hear("m1") == "REPLY noted"
  })
}

test "a message fails if all of its workers are too busy for it, and then reaches none of them" {
  with_relay(numbered(33, 3), "--timeout 1h --patience 3s", () => {
    dial_all(["w1", "w2"] + machines_up_to(33))
    for machine in machines_up_to(33) { tell(machine, "status") }
    wait(2800ms)
    expect hear("m33") == ""
    wait(300ms)
    expect hear("m33") == "FAILED no-worker"
    for job in jobs_at(["w1", "w2"]) { job.finish("noted") }
  })
}

test "a message keeps its place in one line when the worker of another leaves" {
  with_relay(numbered(34, 3), () => {
    dial_all(["w1", "w2"] + machines_up_to(34))
    for machine in machines_up_to(34) { tell(machine, "status") }
    wait(300ms)
    first = jobs_at(["w1", "w2"])[0]
    tell("w2", "BYE")
    expect say("w1", "DONE {first.id} noted").ends_with(" m33 status")
  })
}

type Habit = prompt | late | slow | frozen | absent
type CrowdSize = Int where 1 <= it <= 60

test "a machine that has one good worker gets its reply, whatever its others are doing" (
  habits: [Habit; 5],
  crowd_size: CrowdSize,
) {
  with_relay(numbered(crowd_size, 5), "--timeout 20s --patience 2s", () => {
    var workers = List<Echo>(), good = Set<Text>()
    for i, name in workers_up_to(5) {
      match habits[i] {
        :prompt => workers.push(Echo { name })
        :late => workers.push(Echo { name, dials_after: 12s })
        :slow => workers.push(Echo { name, job_time: 500ms })
        :frozen => dial(name)
        :absent => {}
      }

      if habits[i] is :prompt | :late { good.add(name) }
    }

    senders = machines_up_to(crowd_size)
      .filter(machine => { handful_of(machine).any(worker => good.has(worker)) })

    with_workers(workers, () => {
      wait(11s)  // The frozen ones now owe a ping, and so are given no job.

      // A slow worker keeps its first 16 jobs, and the two that it takes before a late one is up.
      expect_replies(senders, 18 * 500ms + 100ms)
      wait(2s)  // A late worker mustn't be stopped while it's signing in.
    })

    for machine in senders { expect Reached.workers_of(machine).size == 1 }
  })
}

// ## Pauses

fn pause_relay(time: Duration) {
  scenarios.main_host().pause(time)
  _ = tasks.sleep(time)
}

test "a pause of the relay fails neither its workers nor the messages that are waiting" {
  with_relay(numbered(120, 3), "--timeout 2s --patience 3s", () => {
    with_workers(echoes(workers_up_to(3), 50ms), () => {
      _ = tasks.all(
        () => expect_replies(machines_up_to(120), 7s),
        () => {
          _ = tasks.sleep(300ms)
          pause_relay(4s)
        },
      )
    })
  })
}

table Stop  | time: Duration {
  brief     | 300ms
  long      | 1100ms
  very_long | 6s
}

// The relay runs for a while, and is then paused.
data Spell { running: TenthsOfSecond, stop: Stop }

type Spells = List<Spell> where it.size <= 6

test "however the relay is paused, a worker that answers in time serves every message" (
  spells: Spells,
  job_tenths: TenthsOfSecond,
) {
  with_relay(numbered(20, 3), "--timeout 1s --patience 5s", () => {
    with_workers(echoes(["w1"], 100ms * job_tenths), () => {
      _ = tasks.all(
        () => expect_replies(machines_up_to(20), 1m),
        () => for spell in spells {
          _ = tasks.sleep(100ms * spell.running + 10ms)
          pause_relay(spell.stop.time)
        },
      )
    })
  })
}

test "however the relay is paused, a worker that has hung fails once the relay has run for --timeout" (
  spells: Spells,
) {
  with_relay(numbered(1, 3), "--timeout 2s", () => {
    dial_all(["w1", "m1"])
    since = checkpoint()
    tell("m1", "status")
    var running = 0s
    for spell in spells {
      _ = tasks.sleep(100ms * spell.running + 10ms)
      running += 100ms * spell.running
      pause_relay(spell.stop.time)
      if running < 1500ms { expect not since.was_logged("failed") }
    }

    wait(max(2s - running, 0s) + 200ms * (spells.size + 1))  // A pause may cost it a tick or two.
    expect since.was_logged("worker w1 failed")
  })
}

test "a pause doesn't count as time for which a worker has survived its answer" {
  with_relay(numbered(2, 3), () => {
    dial_all(["w1", "m1", "m2"])
    for machine in ["m1", "m2"] { tell(machine, "status") }
    [first, second] = jobs_at(["w1"]) else panic("a job is missing")
    first.finish("noted")
    _ = tasks.all(
      () => pause_relay(each(Stop.all).time),
      () => {
        second.finish("noted")
        close("w1")
      },
    )

    expect status_of("m1") == "suspect"
  })
}

test "a pause doesn't fail a worker that the relay had read partway through a line" {
  with_relay(numbered(1, 3), () => {
    dial_all(["w1", "m1"])
    tell("m1", "status")
    expect write_bytes("w1", "DONE {only_job_at(["w1"]).id} no", 20ms).bytes().is_empty()
    _ = tasks.all(() => pause_relay(2m), () => write_bytes("w1", "t", 20ms))
    wait(1s)
    tell("w1", "ed")
    expect hear("m1") == "REPLY noted"

    // Real silence still ends the connection.
    stand_by(["w1"], 2s)
    expect not write_bytes("w1", "PO", 59s).is_closed()
    expect write_bytes("w1", "", 2s).is_closed()
  })
}
