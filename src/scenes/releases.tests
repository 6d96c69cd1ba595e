// The ways out of quarantine.
import tasks
import server/listener
import server/scenarios { checkpoint, close, power_loss, set_disk_fault, wait, write_bytes }
import ../helpers/crowd { echoes, no_deliveries, Reached, with_workers }
import ../helpers/relay { pairs, reload_with, restart, with_relay }
import ../helpers/scene {
  ask, crash_one_of, dial, dial_all, dial_as, dial_for_jobs, dial_socket, hear, machines_up_to,
  numbered, only_job_at, quarantine, quarantined, say, stand_by, status_of, tell, workers_up_to,
}

with scenarios, Reached = no_deliveries()

// ## An operator's release

test "a released machine goes back to its handful, and starts with a clean record" {
  with_relay(numbered(1, 3), () => {
    quarantine("m1")
    dial("w3")
    expect ask("RELEASE m1").is_empty()
    expect say("olga", "RELEASE m1") == "ERR not-quarantined"
    expect status_of("m1") == "ok"
    expect dial_for_jobs("lab").is_empty()
    expect crash_one_of(["w3"]) == "w3"
    expect status_of("m1") == "suspect"
  })
}

test "only an operator can release a machine" {
  with_relay(numbered(2, 3), () => {
    quarantine("m1")
    dial_all(["m2", "w3"])
    command = each("RELEASE m1", "RELEASE-ALL")
    tell("m2", command)
    expect hear("w3").ends_with(" m2 {command}")
    dial("w1")
    expect say("w1", command) == "ERR bad-command"
    _ = dial_for_jobs("lab")
    expect say("lab", command) == "ERR bad-command"
    expect status_of("m1") == "quarantined"
  })
}

test "a release doesn't give another try to a message that has used up its handful's" {
  with_relay(numbered(1, 3), () => {
    dial("m1")
    tell("m1", "garble")
    for worker in ["w1", "w1", "w2"] {
      expect dial_for_jobs(worker).size == 1
      close(worker)
    }

    expect ask("RELEASE m1").is_empty()
    expect dial_for_jobs("w3").is_empty()
    expect hear("m1") == "FAILED crashed"
  })
}

test "a released machine's message doesn't wait for the test worker to finish another's" {
  with_relay(numbered(2, 3), () => {
    quarantine("m1")
    expect dial_for_jobs("lab").size == 1
    quarantine("m2")
    dial("w3")
    expect ask("RELEASE m2").is_empty()
    expect only_job_at(["w3"]).machine == "m2"
  })
}

test "a message that's in line for the test worker doesn't go there after a release" {
  with_relay(numbered(2, 3), () => {
    quarantine("m1")
    [first] = dial_for_jobs("lab") else panic("no job")
    quarantine("m2")
    expect hear("lab") == ""  // It has one job at a time.
    dial("w3")
    expect ask("RELEASE m2").is_empty()
    first.finish("noted")
    expect only_job_at(["w3", "lab"]).worker == "w3"
  })
}

test "releasing all sends each waiting message to its handful, and leaves a suspect as it is" {
  with_relay(numbered(3, 3), () => {
    quarantine("m1")
    quarantine("m2")
    dial_all(["w1", "m3"])
    tell("m3", "status")
    close("w1")

    expect ask("RELEASE-ALL") == ["m1", "m2"]
    expect dial_for_jobs("lab").is_empty()
    expect dial_for_jobs("w3").map(job => job.machine) == ["m1", "m2", "m3"]
    expect ["m1", "m2", "m3"].map(machine => status_of(machine)) == ["ok", "ok", "suspect"]
  })
}

test "operators who release all at once are told of each machine just once" {
  with_relay(numbered(2, 3), () => {
    quarantine("m1")
    quarantine("m2")
    dial_as("otto", "olga")
    replies = simulate(only: [], () => tasks.map(["olga", "otto"], operator => {
      write_bytes(operator, "RELEASE-ALL\n", 10s).bytes().utf8_lossy()
    }))

    expect replies.sorted() == ["OK 0\n", "OK 2\nm1\nm2\n"]
  })
}

// ## Earning a release

const pair_and_lab: List<Text> = ["w1", "w2", "lab"]

const trial_options = "--handful 2 --timeout 1h --release-after 3"

fn begin_trial() {
  dial_all(pair_and_lab + ["atm1"])
  crash_the_pair()
}

// Has atm1 crash w1 and w2 with one message, which lab then answers.
fn crash_the_pair() {
  tell("atm1", "garble")
  for _ in 0..2 { _ = crash_one_of(pair_and_lab) }
  answer_at_lab()
}

fn answer_at_lab() {
  only_job_at(["lab"]).finish("noted")
  expect hear("atm1") == "REPLY noted"
}

fn exchange_with_lab(count: Size) {
  for _ in 0..count {
    tell("atm1", "status")
    answer_at_lab()
  }
}

fn expect_still_in_quarantine(counts: Str) {
  stand_by(pair_and_lab, 3s)
  [line] = ask("QUARANTINED") else panic("atm1 isn't in quarantine")
  expect line.starts_with("atm1 ") and line.ends_with(" {counts}")
}

// Call this just after an answer. The rest of the two seconds is for the scene's own steps.
fn expect_release(awake: [Text] = pair_and_lab) {
  stand_by(awake, 1500ms)
  expect say("olga", "QUARANTINED") == "OK 0"
}

test "a run of test answers releases a machine, which keeps its connection, and that's saved" {
  with_relay("atm1 w1 w2", trial_options, () => {
    begin_trial()
    exchange_with_lab(1)
    expect_still_in_quarantine("test-answers=2 test-failures=0")

    since = checkpoint()
    exchange_with_lab(1)
    expect_release()
    expect ask("MACHINE atm1") == ["atm1 handful=w1,w2 status=ok"]
    expect since.log_lines() == ["released atm1, after 3 test answers"]

    tell("atm1", "status")
    job = only_job_at(pair_and_lab)
    expect job.worker != "lab"
    job.finish("noted")
    expect hear("atm1") == "REPLY noted"

    if each(true, false) { power_loss() }
    restart()
    expect status_of("atm1") == "ok"
  })
}

test "without --release-after, no number of test answers releases a machine" {
  with_relay("atm1 w1 w2", pairs, () => {
    begin_trial()
    exchange_with_lab(50)
    expect_still_in_quarantine("test-answers=51 test-failures=0")
  })
}

test "with --release-after 1, the first test answer is enough" {
  with_relay("atm1 w1 w2", "{pairs} --release-after 1", () => {
    begin_trial()
    expect_release()
  })
}

test "a failure of the test worker starts the run again" {
  with_relay("atm1 w1 w2", trial_options, () => {
    begin_trial()
    exchange_with_lab(1)
    tell("atm1", "garble")
    _ = crash_one_of(["lab"])
    expect hear("atm1") == "FAILED crashed"
    exchange_with_lab(2)
    expect_still_in_quarantine("test-answers=4 test-failures=1")

    exchange_with_lab(1)
    expect_release()
  })
}

test "a crash just after the run's last answer starts the run again too" {
  with_relay("atm1 w1 w2", trial_options, () => {
    begin_trial()
    stand_by(pair_and_lab, 2s)
    exchange_with_lab(2)
    stand_by(pair_and_lab, each(0s, 700ms))
    close("lab")
    dial("lab")
    exchange_with_lab(2)
    expect_still_in_quarantine("test-answers=5 test-failures=1")
  })
}

test "a machine that hangs the test worker isn't released by the answers that came first" {
  with_relay("atm1 w1 w2", "--handful 2 --timeout 5s --release-after 3", () => {
    begin_trial()
    exchange_with_lab(2)
    if each(true, false) { tell("atm1", "status") }
    stand_by(["w1", "w2"], 7s)
    expect ask("QUARANTINED")[0].ends_with(" test-answers=3 test-failures=1")
  })
}

test "a release doesn't wait for a silent test worker, if that has survived an answer of the run" {
  with_relay("atm1 w1 w2", trial_options, () => {
    begin_trial()
    stand_by(pair_and_lab, 2s)
    exchange_with_lab(2)
    expect_release(["w1", "w2"])
  })
}

test "a release comes in time though the test worker holds the next message, which is still answered" {
  with_relay("atm1 w1 w2", trial_options, () => {
    begin_trial()
    exchange_with_lab(2)
    tell("atm1", "slow")
    job = only_job_at(["lab"])
    expect_release()
    job.finish("at last")
    expect hear("atm1") == "REPLY at last"
  })
}

test "a release comes in time though the test worker says goodbye, whether or not it comes back" {
  with_relay("atm1 w1 w2", trial_options, () => {
    begin_trial()
    exchange_with_lab(2)
    expect say("lab", "BYE") == "BYE"
    close("lab")
    if each(true, false) {
      dial("lab")
      expect_release()
    } else {
      expect_release(["w1", "w2"])
    }
  })
}

test "a bad reply counts in the run, and a reload or a message that reaches nobody leaves it alone" {
  with_relay("atm1 w1 w2", trial_options, () => {
    begin_trial()
    tell("atm1", "status")
    only_job_at(["lab"]).finish("no\rted")
    expect hear("atm1") == "FAILED bad-reply"
    expect say("atm1", "sta\rtus") == "FAILED carriage-return"
    expect reload_with("atm1 atm2 w1 w2") == ["atm2 added handful=w1,w2"]
    expect_still_in_quarantine("test-answers=2 test-failures=0")

    exchange_with_lab(1)
    close("atm1")
    expect_release()
  })
}

test "a machine is released though it leaves the roster, before or after the run's last answer" {
  with_relay("atm1 w1 w2", trial_options, () => {
    begin_trial()
    exchange_with_lab(1)
    tell("atm1", "status")
    job = only_job_at(["lab"])
    is_removed_first = each(true, false)
    if is_removed_first { _ = reload_with("w1 w2") }
    job.finish("noted")
    if not is_removed_first { _ = reload_with("w1 w2") }
    expect_release()
  })
}

test "a restart starts the run again, and a release takes effect on a full disk" {
  with_relay("atm1 w1 w2", trial_options, () => {
    begin_trial()
    exchange_with_lab(1)
    restart()
    for name in pair_and_lab + ["atm1"] {
      close(name)
      dial(name)
    }

    exchange_with_lab(2)
    expect_still_in_quarantine("test-answers=2 test-failures=0")

    set_disk_fault(:full)
    exchange_with_lab(1)
    expect_release()

    set_disk_fault(:ok)
    wait(10s)
    power_loss()
    restart()
    expect status_of("atm1") == "ok"
  })
}

// Sends messages at this pace, and returns the worker that answered each. Every message has to get
// its own reply before the next is due.
fn send_steadily(machine: Str, count: Size, pace: Duration) -> List<Text> {
  socket = dial_socket(machine)
  var connection = listener.wrap_outgoing(socket.id(), pace), workers = List<Text>()
  for i in 0..count {
    if i > 0 { _ = tasks.sleep(pace) }
    connection.send("{machine}-{i}\n")
    reply = connection.read_line(100).utf8_lossy()
    ["REPLY", worker, message] = reply.words().list() else panic("that isn't a reply")
    expect message == "{machine}-{i}"
    workers.push(worker)
  }

  workers
}

test "a machine that goes on sending is released in time and no sooner, and each message gets its reply" {
  with_relay("atm1 w1 w2", "{pairs} --release-after 20", () => {
    begin_trial()
    for worker in pair_and_lab { expect say(worker, "BYE") == "BYE" }
    with_workers(echoes(pair_and_lab), () => {
      workers = send_steadily("atm1", 100, 50ms)
      at_lab = workers.count(worker => worker == "lab")
      expect 19 <= at_lab <= 19 + 2_000 / 50  // Its first message was the first of the twenty.
      expect not workers[at_lab..].has("lab")
    })
  })
}

test "machines that were in quarantine at a start earn their releases at once, each by its own run" {
  with_relay(numbered(45, 20), () => {
    for machine in machines_up_to(45) { quarantine(machine) }
    restart("--release-after 5")
    expect quarantined().size == 45
    with_workers(echoes(workers_up_to(20) + ["lab"]), () => {
      _ = tasks.map_index(45, i => send_steadily("m{i + 1}", if i == 6 { 4 } else { 5 }, 1s))
      wait(2s)
      expect quarantined() == ["m7"]
    })
  })
}

test "a released machine can be quarantined again, with a new run" {
  with_relay("atm1 w1 w2", trial_options, () => {
    begin_trial()
    exchange_with_lab(2)
    expect_release()
    crash_the_pair()
    expect_still_in_quarantine("test-answers=1 test-failures=0")
    expect say("olga", "RELEASE atm1") == "OK 0"
  })
}
