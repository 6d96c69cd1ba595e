// How a culprit is found, and what becomes of it.
import tasks
import server/scenarios { checkpoint, close, wait }
import ../helpers/crowd {
  answer_to, Echo, echoes, expect_replies, no_deliveries, Reached, with_workers,
}
import ../helpers/relay { defaults, with_relay }
import ../helpers/scene {
  ask, crash_one_of, dial, dial_all, dial_for_jobs, failed_workers, field, handful_of, hear,
  jobs_at, machines_up_to, numbered, only_job_at, quarantine, quarantined, say, SeenJob, stand_by,
  status_of, tell, workers_up_to,
}

with scenarios, Reached = no_deliveries()

test "a machine that crashes two workers in turn is moved to the test worker" {
  with_relay(numbered(2, 6), () => {
    everyone = workers_up_to(6) + ["lab"]
    dial_all(everyone + ["m1", "m2"])
    since = checkpoint()
    tell("m1", "garble")
    first = crash_one_of(everyone)
    expect status_of("m1") == "suspect"
    expect quarantined().is_empty()

    second = crash_one_of(everyone)
    expect status_of("m1") == "quarantined" and since.was_logged("quarantined m1")
    expect failed_workers(ask("QUARANTINED")[0]) == [first, second]

    // The test worker gets one try at each message, and a crash there isn't passed on.
    expect crash_one_of(everyone) == "lab"
    expect hear("m1") == "FAILED crashed"
    tell("m1", "status")
    job = only_job_at(everyone)
    expect job.worker == "lab"
    job.finish("noted")
    expect hear("m1") == "REPLY noted"

    expect ask("QUARANTINED")[0].ends_with(" test-answers=1 test-failures=1")

    tell("m2", "status")
    expect handful_of("m2").has(only_job_at(everyone).worker)
  })
}

test "a machine in quarantine doesn't fall back on its handful when the test worker is down" {
  with_relay(numbered(1, 3), () => {
    dial_all(workers_up_to(3) + ["m1"])
    tell("m1", "garble")
    for _ in 0..2 { _ = crash_one_of(workers_up_to(3)) }
    wait(30s)
    expect hear("m1") == "FAILED no-worker"
    expect jobs_at(workers_up_to(3)).is_empty()
  })
}

test "a machine is caught even if its workers crash just after they answer, and it has hung up" {
  with_relay(numbered(1, 3), () => {
    dial_all(workers_up_to(3))
    for _ in 0..2 {
      dial("m1")
      tell("m1", "garble")
      close("m1")
      job = only_job_at(workers_up_to(3))
      job.finish("noted")
      close(job.worker)
      dial(job.worker)
      wait(1m)
    }

    expect status_of("m1") == "quarantined"
  })
}

test "a machine that's unlucky twice isn't quarantined, if it was harmless in between" {
  with_relay(numbered(1, 3), () => {
    dial_all(workers_up_to(3) + ["m1"])
    for _ in 0..3 {
      tell("m1", "status")
      _ = crash_one_of(workers_up_to(3))
      only_job_at(workers_up_to(3)).finish("noted")
      expect hear("m1") == "REPLY noted"
      stand_by(workers_up_to(3), 2s)
      expect status_of("m1") == "ok"
    }
  })
}

test "a worker's goodbye counts against nobody, unless it walks out on a job" {
  with_relay(numbered(1, 3), () => {
    dial_all(["w1", "m1"])
    tell("m1", "status")
    only_job_at(["w1"]).finish("noted")
    expect say("w1", "BYE") == "BYE"
    expect hear("m1") == "REPLY noted" and status_of("m1") == "ok"

    dial("w2")
    tell("m1", "garble")
    _ = only_job_at(["w2"])
    tell("w2", "BYE")
    close("w2")
    expect status_of("m1") == "suspect"
  })
}

// Has w1 say goodbye, and answer m1 but not m2. Then m1 sends again, while w2 is idle.
fn send_past_a_leaving_worker() -> SeenJob {
  dial_all(["w1", "m1", "m2"])
  for machine in ["m1", "m2"] { tell(machine, "status") }
  [first, second] = jobs_at(["w1"]) else panic("a job is missing")
  tell("w1", "BYE")
  dial("w2")
  first.finish("noted")
  expect say("m1", "next") == "REPLY noted"
  expect jobs_at(["w2"]).is_empty()
  second
}

test "a machine stays with a leaving worker that has just answered it, and is blamed if it crashes" {
  with_relay(numbered(2, 3), () => {
    _ = send_past_a_leaving_worker()
    close("w1")
    expect status_of("m1") == "suspect"
    expect jobs_at(["w2"]).size == 2
  })
}

test "a machine moves on once its worker has left or is heard from a second later, however short its patience" {
  with_relay(numbered(2, 3), "--patience 1s", () => {
    last_job = send_past_a_leaving_worker()
    if each(true, false) {
      expect say("w1", "DONE {last_job.id} noted") == "BYE"
    } else {
      wait(each(1s, 5s))
      expect hear("w1") == "PING" and jobs_at(["w2"]).is_empty()
      tell("w1", "PONG")
      wait(100ms)
    }

    expect only_job_at(["w2"]).message == "next"
  })
}

test "a worker that leaves right after its answer doesn't clear a suspect" {
  with_relay(numbered(1, 3), () => {
    dial_all(["w1", "m1"])
    tell("m1", "garble")
    close("w1")
    dial_for_jobs("w2")[0].finish("noted")
    expect say("w2", "BYE") == "BYE"
    wait(1m)
    expect status_of("m1") == "suspect"
  })
}

test "an outage that silences every worker at once counts as one failure" {
  with_relay(numbered(1, 3), "--timeout 10s", () => {
    dial_all(workers_up_to(3) + ["m1"])
    tell("m1", "status")
    wait(1m)
    expect hear("m1") == "FAILED no-worker"
    expect workers_up_to(3).count(worker => hear(worker).contains("JOB")) == 1
    expect status_of("m1") == "suspect"
  })
}

test "two suspects with the same handful take turns, until one stands out" {
  with_relay(numbered(2, 3), () => {
    (culprit, bystander) = each(("m1", "m2"), ("m2", "m1"))
    dial_all(["w1", "m1", "m2"])
    tell(culprit, "garble")
    tell(bystander, "status")
    close("w1")
    expect dial_for_jobs("w2").size == 2
    close("w2")
    expect status_of("m1") == "suspect" and status_of("m2") == "suspect"

    jobs = dial_for_jobs("w3")
    expect jobs.map(job => job.machine) == ["m1"]
    if bystander == "m1" {
      jobs[0].finish("noted")
      expect hear("m1") == "REPLY noted"
      wait(1s)
      expect only_job_at(["w3"]).machine == "m2"
    }

    close("w3")
    expect status_of(culprit) == "quarantined" and status_of(bystander) == "ok"
  })
}

test "machines in quarantine are exposed to each other, though their handfuls are apart" {
  with_relay(numbered(3, 9), () => {
    dial_all(workers_up_to(9) + ["m1", "m2"])
    for machine in ["m1", "m2"] {
      expect ask("EXPOSED {machine}").is_empty()
      tell(machine, "garble")
      for _ in 0..2 { _ = crash_one_of(workers_up_to(9)) }
    }

    expect ask("EXPOSED m1") == ["m2 shares=lab keeps=0"]
    expect ask("EXPOSED m3").is_empty()
  })
}

test "a machine in quarantine is still shown with those that share its handful" {
  with_relay(numbered(2, 3), () => {
    quarantine("m1")
    expect ask("EXPOSED m1") == ["m2 shares=w1,w2,w3 keeps=0"]
    expect ask("EXPOSED m2") == ["m1 shares=w1,w2,w3 keeps=0"]
  })
}

// ## Workers that freeze after they answer

// Has one of these workers answer the machine, and returns its name. It's dropped from the list,
// and falls silent after `delay`. The others answer pings until 3.5 seconds after the answer.
fn freeze_one_of(edit workers: List<Text>, machine: Str, delay: Duration = 0s) -> Text {
  tell(machine, "freeze")
  job = only_job_at(workers)
  job.finish("noted")
  until = Clock.monotonic() + 3500ms
  expect hear(machine) == "REPLY noted"
  stand_by(workers, delay)

  workers.retain(worker => worker != job.worker)
  if workers.is_empty() { wait(until - Clock.monotonic()) }
  stand_by(workers, until - Clock.monotonic())
  job.worker
}

test "a machine is caught if its workers freeze just after they answer, and the test worker's freeze is counted" {
  with_relay(numbered(2, 3), "--timeout 2s", () => {
    var awake = workers_up_to(3) + ["lab"]
    dial_all(["m1"] + awake)
    delay = each(0s, 400ms)  // Reading the reply takes another 100 ms.
    first = freeze_one_of(edit awake, "m1", delay)
    expect ask("WORKERS").any(line => line.starts_with("{first} state=down "))
    expect status_of("m1") == "suspect" and failed_workers(ask("MACHINE m1")[0]) == [first]

    second = freeze_one_of(edit awake, "m1", delay)
    expect ask("QUARANTINED").map(line => failed_workers(line)) == [[first, second]]
    expect status_of("m1") == "quarantined"

    expect freeze_one_of(edit awake, "m1", delay) == "lab"
    [line] = ask("QUARANTINED") else panic("m1 isn't alone in quarantine")
    expect line.ends_with(" test-answers=1 test-failures=1")
    expect failed_workers(line) == [first, second]
  })
}

test "a worker's disconnection counts against a machine until it has been heard from after its answer" {
  with_relay(numbered(2, 3), "--timeout 10s", () => {
    dial_all(["w1", "m1"])
    tell("m1", "status")
    only_job_at(["w1"]).finish("noted")
    is_frozen = each(true, false)
    if is_frozen { wait(3s) } else { stand_by(["w1"], 2s) }

    close("w1")
    expect status_of("m1") == if is_frozen { "suspect" } else { "ok" }
    if is_frozen { expect failed_workers(ask("MACHINE m1")[0]) == ["w1"] }
  })
}

test "a bystander at a frozen worker is cleared, and the culprit alone is quarantined" {
  with_relay(numbered(2, 3), "--timeout 2s", () => {
    dial_all(["m1", "m2", "w1"])
    tell("m2", "hello")
    only_job_at(["w1"]).finish("noted")
    var awake: List<Text> = ["w1"]
    _ = freeze_one_of(edit awake, "m1")
    expect status_of("m1") == "suspect" and status_of("m2") == "suspect"

    awake.push("w2")
    dial("w2")
    expect say("m2", "hello") == "REPLY noted"
    only_job_at(awake).finish("noted")
    stand_by(awake, 1700ms)
    expect status_of("m2") == "ok"

    _ = freeze_one_of(edit awake, "m1")
    expect quarantined() == ["m1"]
  })
}

test "a message waits out its machine's frozen worker, however short its patience, and then moves on" {
  with_relay(numbered(1, 3), "--timeout 4s --patience 1s", () => {
    dial_all(["m1", "w1"])
    tell("m1", "status")
    only_job_at(["w1"]).finish("noted")
    dial("w2")
    stand_by(["w2"], 1200ms)
    expect say("m1", "next") == "REPLY noted"
    stand_by(["w2"], 3s)
    wait(1s)
    only_job_at(["w2"]).finish("again")
    expect hear("m1") == "REPLY again"
  })
}

test "a worker's last word clears a suspect, if it comes a second after the answer" {
  with_relay(numbered(1, 3), () => {
    dial_all(["w1", "m1"])
    tell("m1", "status")
    close("w1")
    dial_for_jobs("w2")[0].finish("noted")
    wait(2s)
    expect say("w2", each("BYE", "PONG\nnonsense")).starts_with("PING\n")
    expect status_of("m1") == "ok"
  })
}

// ## A crowd of suspects

// Has w1 and then w2 answer all of these machines, and die at once.
fn crash_two_under(machines: [Text]) {
  for worker in ["w1", "w2"] {
    with_workers(echoes([worker]), () => expect_replies(machines, 1s))
    wait(10ms)
  }

  expect ask("MACHINES").all(line => field(line, "status") == "suspect")
}

// The culprit keeps sending its message, and each of the others sends one.
fn expect_culprit_is_singled_out(machines: [Text], culprit: Str, message: Str) {
  _ = tasks.all(
    () => expect_replies(machines.filter(machine => machine != culprit), 1m),
    () => for _ in 0..20 {
      if quarantined().is_empty() { _ = answer_to(culprit, message) }
    },
  )

  wait(2s)
  expect quarantined() == [culprit]
}

test "after two crashes under a crowd, every machine soon has its reply" {
  with_relay(numbered(120, 3), defaults, () => {
    crash_two_under(machines_up_to(120))
    with_workers(echoes(workers_up_to(3)), () => {
      expect_replies(machines_up_to(120), 15s)
      expect quarantined().is_empty()
    })
  })
}

test "a culprit is singled out of a crowd of suspects, and the others get their replies" {
  with_relay(numbered(120, 3), defaults, () => {
    crash_two_under(machines_up_to(120))
    with_workers(echoes(workers_up_to(3) + ["lab"]), () => {
      expect_culprit_is_singled_out(machines_up_to(120), "m60", "garble")
    })
  })
}

test "two crashes under steady traffic from a crowd cost no message" {
  set_time_limit(120s)
  with_relay(numbered(600, 3), defaults, () => {
    with_workers(workers_up_to(3).map(name => Echo { name, dials_after: 2s }), () => {
      _ = tasks.all(
        () => tasks.map(
          machines_up_to(600),
          machine => for _ in 0..6 {
            expect_replies([machine], 15s)
            _ = tasks.sleep(500ms)
          },
        ),
        () => for worker in ["w1", "w2"] {
          with_workers(echoes([worker]), () => { _ = tasks.sleep(800ms) })
        },
      )
    })

    expect quarantined().is_empty()
  })
}

test "a suspect that's waiting for its turn doesn't lose patience while the worker answers a ping" {
  with_relay(numbered(6, 3), "--patience 1s", () => {
    crash_two_under(machines_up_to(6))
    with_workers(
      [Echo { name: "w3", ping_time: 700ms }],
      () => expect_replies(machines_up_to(6), 15s),
    )
  })
}

test "a suspect does lose patience with a worker that has hung on the turn before" {
  with_relay(numbered(2, 3), "--timeout 1h --patience 2s", () => {
    crash_two_under(["m1", "m2"])
    dial_all(["w3", "m1", "m2"])
    for machine in ["m1", "m2"] { tell(machine, "status") }
    wait(2200ms)
    expect hear("m2") == "FAILED no-worker" and only_job_at(["w3"]).machine == "m1"
  })
}

type TieSize = Int where 2 <= it <= 70
type Culprit = nobody | garble | fuse

test "a tie of any size is settled soon, and costs only a real culprit its message" (
  size: TieSize,
  culprit: Culprit,
  position: TieSize,
  has_pairs: Bool,
  are_all_back: Bool,
) {
  set_time_limit(120s)
  handful = if has_pairs { 2 } else { 3 }
  with_relay(numbered(size, handful), "--handful {handful} --patience 1s", () => {
    machines = machines_up_to(size)
    crash_two_under(machines)
    with_workers(echoes(workers_up_to(if are_all_back { handful } else { 1 }) + ["lab"]), () => {
      if culprit is :nobody {
        expect_replies(machines, 15s)
        expect quarantined().is_empty()
      } else {
        expect_culprit_is_singled_out(machines, machines[position % size], culprit.name)
      }
    })
  })
}
