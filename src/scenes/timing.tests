// Deadlines: a worker's --timeout, and a message's --patience.
import tasks
import server/scenarios { checkpoint, close, wait, write_bytes }
import ../helpers/crowd { Echo, echoes, expect_replies, no_deliveries, Reached, with_workers }
import ../helpers/relay { defaults, with_relay }
import ../helpers/scene {
  ask, crash_one_of, dial, dial_all, dial_for_jobs, dial_socket, failed_workers, field, handful_of,
  hear, jobs_at, machines_up_to, numbered, only_job_at, read_bytes, read_to_end, say, stand_by,
  status_of, tell, TenthsOfSecond, token_of, workers_up_to,
}

with scenarios, Reached = no_deliveries()

test "a message fails when its handful is down, though other workers are idle" {
  with_relay(numbered(1, 6), () => {
    dial("m1")
    handful = handful_of("m1")
    outsiders = workers_up_to(6).filter(worker => not handful.has(worker)) + ["lab"]
    dial_all(outsiders)
    tell("m1", "status")
    wait(29s)
    expect hear("m1") == ""
    wait(1s)
    expect hear("m1") == "FAILED no-worker"

    // It isn't delivered after that, either.
    expect say(handful[0], "HELLO {token_of(handful[0])}") == "OK worker {handful[0]}"
    expect jobs_at(outsiders).is_empty()
  })
}

test "a worker that sits on a job is dropped, even if it answers others and its pings" {
  with_relay(numbered(2, 3), "--timeout 10s", () => {
    dial_all(["w1", "m1", "m2"])
    tell("m1", "stuck")
    _ = only_job_at(["w1"])
    wait(8s)
    tell("m2", "quick")
    only_job_at(["w1"]).finish("noted")
    wait(1200ms)
    expect hear("w1") == "PING"
    tell("w1", "PONG")
    wait(600ms)
    expect hear("w1") == "ERR dropped"
    expect say("w2", "HELLO {token_of("w2")}").ends_with(" m1 stuck")
  })
}

test "a worker that's only slow isn't dropped" {
  with_relay(numbered(3, 3), "--timeout 10s", () => {
    dial_all(["w1", "m1", "m2", "m3"])
    for machine in ["m1", "m2", "m3"] { tell(machine, "status") }
    for i, job in jobs_at(["w1"]) {
      wait(8s)
      expect say("w1", "DONE {job.id} noted") == if i == 1 { "PING" } else { "" }
      expect hear(job.machine) == "REPLY noted"
    }

    // It comes to the ping after the jobs that it was sent first.
    wait(8s)
    tell("w1", "PONG")
  })
}

// Has a worker read one job at a time, and spend `job_time` on each. All the jobs are waiting when
// it dials in, and each machine has to get its reply as soon as the worker has given it.
fn expect_steady_worker_is_heard(timeout: Str, job_time: Duration, sizes: [Size]) {
  with_relay(numbered(sizes.size, 3), "--timeout {timeout}", () => {
    for i, size in sizes {
      dial("m{i + 1}")
      tell("m{i + 1}", "x".repeat(size))
    }

    worker = dial_socket("w1")
    for i, size in sizes {
      id = sizes.size + 2 + i  // The connections have taken the earlier ids.
      job = "JOB {id} m{i + 1} {"x".repeat(size)}\n"
      expect read_bytes(worker, job.size) == job
      wait(job_time, jumps: 1)
      worker.add("DONE {id} noted\n")
      expect hear("m{i + 1}") == "REPLY noted"
    }
  })
}

test "a worker that's only slow isn't dropped, though its jobs don't fit in its socket" {
  expect_steady_worker_is_heard("10s", 4s, List.filled(6, 65_536))
}

test "a worker may leave its socket full for as long as --timeout allows" {
  expect_steady_worker_is_heard("5m", 70s, List.filled(3, 65_536))
}

table Bulk | size: Size {
  empty    | 0
  small    | 100
  medium   | 30_000
  largest  | 65_536
}

type Bulks = List<Bulk> where it.size <= 16
type TenthsOfTimeout = Int where 0 <= it <= 8

test "a worker that answers each job in time is heard at once, whatever it has yet to read" (
  bulks: Bulks,
  tenths: TenthsOfTimeout,
) {
  expect_steady_worker_is_heard("1s", 100ms * tenths, bulks.map(bulk => bulk.size))
}

test "a worker that's dropped partway through a job isn't sent a line that could pass for it" {
  with_relay(numbered(1, 3), "--timeout 10s", () => {
    dial("m1")
    tell("m1", "x".repeat(65_536))
    worker = dial_socket("w1")
    wait(11s)
    expect "JOB 3 m1 {"x".repeat(65_536)}".starts_with(read_to_end(worker))
  })
}

test "a worker that answers jobs without reading them is dropped" {
  with_relay(numbered(1, 3), () => {
    dial("m1")
    worker = dial_socket("w1")

    // One job is stuck in the socket, and seventeen more fill the outbox.
    for id in 3..21 {
      tell("m1", "x".repeat(65_536))
      worker.add("DONE {id} noted\n")
      expect hear("m1") == "REPLY noted"
    }

    tell("m1", "status")
    expect field(ask("WORKERS")[0], "state") == "down"
  })
}

test "an idle worker is pinged, and gets no job until it answers" {
  with_relay(numbered(1, 3), "--timeout 10s", () => {
    dial_all(["w1", "m1"])
    wait(5s)
    expect hear("w1") == "PING"
    tell("m1", "status")
    expect hear("w1") == ""
    expect say("w1", "PONG") == "JOB 3 m1 status"
    tell("w1", "DONE 3 noted")

    wait(16s)
    expect hear("w1") == "PING\nERR dropped"
  })
}

// ## Waiting for a worker

test "messages that were waiting for the workers don't all stay with the first to dial in" {
  with_relay(numbered(120, 8), "--handful 4 --overlap 2 --patience 5s", () => {
    workers = List.filled_by(8, i => {
      Echo { name: "w{i + 1}", job_time: 100ms, dials_after: 500ms + 10ms * i }
    })

    with_workers(workers, () => expect_replies(machines_up_to(120), 3s))
    for machine in machines_up_to(120) {
      [worker] = Reached.workers_of(machine) else panic("it didn't reach exactly one worker")
      expect handful_of(machine).has(worker)
    }
  })
}

test "messages don't wait for a slow worker while the others are idle" {
  with_relay(numbered(120, 3), defaults, () => {
    with_workers([Echo { name: "w1", job_time: 2s }] + echoes(["w2", "w3"]), () => {
      wait(100ms)
      expect_replies(machines_up_to(120), 33s)  // The 16 jobs that w1 holds stay there.
    })

    for machine in machines_up_to(120) { expect Reached.workers_of(machine).size == 1 }
  })
}

test "a message doesn't wait for a frozen worker while the others are idle" {
  (options, idle_time, timeout) = each(("--patience 3s", 6s, 10s), ("--timeout 120s", 61s, 120s))
  with_relay(numbered(1, 3), options, () => {
    dial_all(workers_up_to(3) + ["m1"])
    tell("m1", "status")
    first = only_job_at(workers_up_to(3))
    first.finish("noted")
    expect hear("m1") == "REPLY noted"
    stand_by(workers_up_to(3), 2s)

    awake = workers_up_to(3).filter(worker => worker != first.worker)
    stand_by(awake, idle_time)
    tell("m1", "next")
    wait(500ms)
    only_job_at(awake).finish("again")
    expect hear("m1") == "REPLY again"

    stand_by(awake, timeout)
    expect hear(first.worker) == "PING\nERR dropped" and status_of("m1") == "ok"
  })
}

test "a suspect waits half of its patience for a worker that hasn't failed under it, and no longer" {
  with_relay(numbered(1, 3), "--timeout 1h --patience 4s", () => {
    dial_all(["w1", "w2", "w3", "m1"])
    tell("m1", "status")
    expect crash_one_of(["w1"]) == "w1"  // The other two leave their pings unanswered.
    stand_by(["w1"], 1500ms)
    wait(600ms)
    only_job_at(["w1"]).finish("noted")
    expect hear("m1") == "REPLY noted"
  })
}

test "a culprit crashes the same worker while its others are frozen, and is caught once one wakes" {
  with_relay("atm1 w1 w2 w3", "--timeout 1h --patience 4s", () => {
    dial_all(["w1", "lab", "atm1"])
    tell("atm1", "garble")
    expect only_job_at(["w1"]).message == "garble"
    dial_all(["w2", "w3"])

    close("w1")
    first_crash_at = Clock.monotonic()
    for due in [2s, 4s] {
      var jobs = dial_for_jobs("w1")
      while jobs.is_empty() and Clock.monotonic() - first_crash_at < 5s { jobs = jobs_at(["w1"]) }
      expect jobs.map(job => job.message) == ["garble"]
      expect due <= Clock.monotonic() - first_crash_at < due + 500ms
      close("w1")
    }

    dial("w1")
    expect hear("atm1") == "FAILED crashed" and status_of("atm1") == "suspect"
    expect hear("w2") == "PING" and hear("w3") == "PING"

    tell("w2", "PONG")
    tell("atm1", "garble")
    expect crash_one_of(["w1", "w2"]) == "w2"
    expect status_of("atm1") == "quarantined"
    expect failed_workers(ask("QUARANTINED")[0]) == ["w1", "w2"]
  })
}

test "a message fails if all of its workers are too busy for it, and then reaches none of them" {
  with_relay(numbered(33, 3), "--timeout 1h --patience 3s", () => {
    dial_all(["w1", "w2"] + machines_up_to(33))
    for machine in machines_up_to(33) { tell(machine, "status") }
    wait(2800ms)
    expect hear("m33") == ""
    wait(300ms)
    expect hear("m33") == "FAILED no-worker"
    for job in jobs_at(["w1", "w2"]) { job.finish("noted") }
  })
}

test "a message keeps its place in one line when the worker of another leaves" {
  with_relay(numbered(34, 3), () => {
    dial_all(["w1", "w2"] + machines_up_to(34))
    for machine in machines_up_to(34) { tell(machine, "status") }
    wait(300ms)
    first = jobs_at(["w1", "w2"])[0]
    tell("w2", "BYE")
    expect say("w1", "DONE {first.id} noted").ends_with(" m33 status")
  })
}

type Habit = prompt | late | slow | frozen | absent
type CrowdSize = Int where 1 <= it <= 60

test "a machine that has one good worker gets its reply, whatever its others are doing" (
  habits: [Habit; 5],
  crowd_size: CrowdSize,
) {
  with_relay(numbered(crowd_size, 5), "--timeout 20s --patience 2s", () => {
    var workers = List<Echo>(), good = Set<Text>()
    for i, name in workers_up_to(5) {
      match habits[i] {
        :prompt => workers.push(Echo { name })
        :late => workers.push(Echo { name, dials_after: 12s })
        :slow => workers.push(Echo { name, job_time: 500ms })
        :frozen => dial(name)
        :absent => {}
      }

      if habits[i] is :prompt | :late { good.add(name) }
    }

    senders = machines_up_to(crowd_size)
      .filter(machine => { handful_of(machine).any(worker => good.has(worker)) })

    with_workers(workers, () => {
      wait(11s)  // The frozen ones now owe a ping, and so are given no job.

      // A slow worker keeps its first 16 jobs, and the two that it takes before a late one is up.
      expect_replies(senders, 18 * 500ms + 100ms)
      wait(2s)  // A late worker mustn't be stopped while it's signing in.
    })

    for machine in senders { expect Reached.workers_of(machine).size == 1 }
  })
}

// ## Pauses

fn pause_relay(time: Duration) {
  scenarios.main_host().pause(time)
  _ = tasks.sleep(time)
}

test "a pause of the relay fails neither its workers nor the messages that are waiting" {
  with_relay(numbered(120, 3), "--timeout 2s --patience 3s", () => {
    with_workers(echoes(workers_up_to(3), 50ms), () => {
      _ = tasks.all(
        () => expect_replies(machines_up_to(120), 7s),
        () => {
          _ = tasks.sleep(300ms)
          pause_relay(4s)
        },
      )
    })
  })
}

table Pause | time: Duration {
  brief     | 300ms
  long      | 1100ms
  very_long | 6s
}

// The relay runs for a while, and is then paused.
data Spell { running: TenthsOfSecond, pause: Pause }

type Spells = List<Spell> where it.size <= 6

test "however the relay is paused, a worker that answers in time serves every message" (
  spells: Spells,
  job_tenths: TenthsOfSecond,
) {
  with_relay(numbered(20, 3), "--timeout 1s --patience 5s", () => {
    with_workers(echoes(["w1"], 100ms * job_tenths), () => {
      _ = tasks.all(
        () => expect_replies(machines_up_to(20), 1m),
        () => for spell in spells {
          _ = tasks.sleep(100ms * spell.running + 10ms)
          pause_relay(spell.pause.time)
        },
      )
    })
  })
}

test "however the relay is paused, a worker that has hung fails once the relay has run for --timeout" (
  spells: Spells,
) {
  with_relay(numbered(1, 3), "--timeout 2s", () => {
    dial_all(["w1", "m1"])
    since = checkpoint()
    tell("m1", "status")
    var running = 0s
    for spell in spells {
      _ = tasks.sleep(100ms * spell.running + 10ms)
      running += 100ms * spell.running
      pause_relay(spell.pause.time)
      if running < 1500ms { expect not since.was_logged("failed") }
    }

    wait(max(2s - running, 0s) + 200ms * (spells.size + 1))  // A pause may cost it a tick or two.
    expect since.was_logged("worker w1 failed")
  })
}

test "a pause doesn't count as time for which a worker has survived its answer" {
  with_relay(numbered(2, 3), () => {
    dial_all(["w1", "m1", "m2"])
    for machine in ["m1", "m2"] { tell(machine, "status") }
    [first, second] = jobs_at(["w1"]) else panic("a job is missing")
    first.finish("noted")
    _ = tasks.all(
      () => pause_relay(each(Pause.all).time),
      () => {
        second.finish("noted")
        close("w1")
      },
    )

    expect status_of("m1") == "suspect"
  })
}

test "a pause doesn't fail a worker that the relay had read partway through a line" {
  with_relay(numbered(1, 3), () => {
    dial_all(["w1", "m1"])
    tell("m1", "status")
    expect write_bytes("w1", "DONE {only_job_at(["w1"]).id} no", 20ms).bytes().is_empty()
    _ = tasks.all(() => pause_relay(2m), () => write_bytes("w1", "t", 20ms))
    wait(1s)
    tell("w1", "ed")
    expect hear("m1") == "REPLY noted"

    // Real silence still ends the connection.
    stand_by(["w1"], 2s)
    expect not write_bytes("w1", "PO", 59s).is_closed()
    expect write_bytes("w1", "", 2s).is_closed()
  })
}
