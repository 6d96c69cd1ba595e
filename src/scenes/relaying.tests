// Passing messages to workers, and their replies back.
import tasks
import server/scenarios { close, write_bytes }
import ../helpers/relay { with_relay }
import ../helpers/scene {
  ask, dial, dial_all, dial_as, dial_socket, field, handful_of, hear, jobs_at, make_noise, Noise,
  numbered, only_job_at, say, status_of, tell, token_of, workers_up_to,
}

with scenarios

test "a message reaches one worker in its machine's handful, and the reply comes back" {
  with_relay(numbered(2, 6), () => {
    everyone = workers_up_to(6) + ["lab"]
    dial_all(everyone + ["m1", "m2"])
    for machine in ["m1", "m2"] {
      tell(machine, "cash-low")
      job = only_job_at(everyone)
      expect job.machine == machine and job.message == "cash-low"
      expect handful_of(machine).has(job.worker)
      job.finish("noted {machine}")
      expect hear(machine) == "REPLY noted {machine}"
    }
  })
}

test "machines that talk at once each get their own reply, though a worker crashes meanwhile" {
  with_relay(numbered(3, 3), () => {
    machines: List<Text> = ["m1", "m2", "m3"]
    dial_all(machines + ["w1", "w2"])
    simulate(only: [], () => {
      _ = tasks.all(
        () => tasks.map(machines, machine => tell(machine, "from-{machine}")),
        () => close("w1"),
      )
      for job in jobs_at(["w2"]) { job.finish(job.message) }
    })

    for machine in machines { expect hear(machine) == "REPLY from-{machine}" }
  })
}

test "a machine's messages go one at a time, and wait for a worker" {
  with_relay(numbered(1, 3), () => {
    dial("m1")
    tell("m1", "first\nsecond")
    expect say("w2", "HELLO {token_of("w2")}") == "OK worker w2\nJOB 3 m1 first"
    expect say("w2", "DONE 3 one") == "JOB 4 m1 second"
    tell("w2", "DONE 4")
    expect hear("m1") == "REPLY one\nREPLY "
  })
}

test "garbled bytes pass through unchanged" {
  with_relay(numbered(1, 3), () => {
    dial_all(["w1", "m1"])
    garble: List<u8> = [0, 255, ' ', 27, 128, ' ']
    _ = write_bytes("m1", concat([garble, "\n"]), 20ms)
    expect write_bytes("w1", concat(["DONE 3 ", garble, "\n"]), 1s).bytes()
      == concat(["JOB 3 m1 ", garble, "\n"])
    expect write_bytes("m1", "", 1s).bytes() == concat(["REPLY ", garble, "\n"])
  })
}

test "a message that's too long, or could pass for another machine's job, reaches nobody" {
  with_relay(numbered(1, 3), () => {
    dial_all(["w1", "m1"])
    expect say("m1", "x\rJOB 9 m2 garble") == "FAILED carriage-return"
    size: Size = each(65_537, 131_072, 131_073, 300_000)
    expect say("m1", "x".repeat(size)) == "FAILED too-long"
    tell("m1", "fine")
    expect only_job_at(["w1"]).message == "fine"
  })
}

test "a reply that could pass for two answers is withheld, and nobody is blamed" {
  with_relay(numbered(1, 3), () => {
    dial_all(workers_up_to(3) + ["m1"])
    for (reply, answer) in [("ok\rREPLY extra", "FAILED bad-reply"), ("fine\r", "REPLY fine")] {
      tell("m1", "status")
      only_job_at(workers_up_to(3)).finish(reply)
      expect hear("m1") == answer
      expect jobs_at(workers_up_to(3)).is_empty()
    }

    expect ask("WORKERS")[..3].all(line => field(line, "state") == "up")
    expect status_of("m1") == "ok"
  })
}

type ReplyByte = letter | space | carriage_return

test "a reply is passed on exactly when it has no CR, apart from that of a closing CR LF" (
  bytes: List<ReplyByte>,
) {
  with_relay(numbered(1, 3), () => {
    dial_all(["w1", "m1"])
    tell("m1", "status")
    sent = bytes
      .map(byte => match byte {
        :letter => "x"
        :space => " "
        :carriage_return => "\r"
      })
      .join("")

    only_job_at(["w1"]).finish(sent)
    reply = sent.trim_suffix("\r")
    expected: Text = if reply.has('\r') { "FAILED bad-reply" } else { "REPLY {reply}" }
    expect hear("m1") == expected
  })
}

test "a machine that falls silent partway through an overlong line is disconnected" {
  with_relay(numbered(1, 3), () => {
    dial("m1")
    size: Size = each(65_538, 131_072)
    expect not write_bytes("m1", "x".repeat(size), 59s).is_closed()
    expect write_bytes("m1", "", 2s).is_closed()
  })
}

test "a worker has at most 16 jobs at once, and may answer them in any order" {
  with_relay(numbered(17, 3), () => {
    dial("w1")
    for i in 1..=17 {
      dial("m{i}")
      tell("m{i}", "status")
    }

    jobs = jobs_at(["w1"])
    expect jobs.size == 16
    expect say("w1", "DONE {jobs[5].id} sixth").ends_with(" m17 status")
    expect hear("m6") == "REPLY sixth" and hear("m1") == ""
  })
}

test "a worker can't answer a job that it wasn't given" {
  with_relay(numbered(1, 3), () => {
    dial_all(["w1", "m1"])
    tell("m1", "status")
    job = only_job_at(["w1"])
    dial("w2")
    expect say("w2", "DONE {job.id} forged") == "ERR unknown-job"
    expect hear("m1") == ""
  })
}

test "a machine that dials again takes over, and doesn't get the old connection's reply" {
  with_relay(numbered(1, 3), () => {
    dial_all(["w1", "m1"])
    tell("m1", "old")
    old_job = only_job_at(["w1"])
    expect say("again", "HELLO {token_of("m1")}\nnew") == "OK machine m1"
    expect hear("m1") == "ERR replaced"

    new_job = say("w1", "DONE {old_job.id} for-old").split(' ').list()
    tell("w1", "DONE {new_job[1]} for-new")
    expect hear("again") == "REPLY for-new"
  })
}

test "a machine that dials again ends its old connection, though that's partway through a long line" {
  with_relay(numbered(1, 3), () => {
    dial("m1")
    expect write_bytes("m1", "x".repeat(70_000), 20ms).bytes().is_empty()
    dial_as("again", "m1")
    last_words = write_bytes("m1", "", 1s)
    expect last_words.bytes() == "ERR replaced\n" and last_words.is_closed()
  })
}

test "a machine that dials again ends its old connection, whatever that was doing" (
  noises: List<Noise>,
  is_answered: Bool,
) {
  with_relay(numbered(1, 3), () => {
    dial("w1")
    old_socket = dial_socket("m1")
    make_noise(old_socket, noises, is_answered)
    dial_as("again", "m1")
    expect tasks.limit_waits(5s, () => Net.wait_for_close(old_socket)) is :closed
  })
}

// ## Workers that leave

test "when a worker crashes, the message goes to another in the same handful" {
  with_relay(numbered(1, 6), () => {
    dial_all(workers_up_to(6) + ["m1"])
    tell("m1", "status")
    first = only_job_at(workers_up_to(6))
    close(first.worker)
    dial(first.worker)

    second = only_job_at(workers_up_to(6))
    expect second.worker != first.worker and handful_of("m1").has(second.worker)
    second.finish("noted")
    expect hear("m1") == "REPLY noted"
  })
}

test "a message gets as many tries as its handful has workers" {
  with_relay(numbered(1, 3), () => {
    dial_all(["w1", "m1"])
    tell("m1", "garble")
    expect only_job_at(["w1"]).message == "garble"
    for _ in 0..2 {
      close("w1")
      expect say("w1", "HELLO {token_of("w1")}").ends_with(" m1 garble")
    }

    close("w1")
    expect hear("m1") == "FAILED crashed"
  })
}

test "a worker that talks nonsense, or dials in again, loses its jobs" {
  with_relay(numbered(1, 3), () => {
    dial_all(["w1", "m1"])
    tell("m1", "status")
    _ = only_job_at(["w1"])
    dial("w2")
    if each(true, false) {
      expect say("w1", "DONE soon") == "ERR bad-command"
    } else {
      dial_as("again", "w1")
      expect hear("w1") == "ERR dropped"
    }

    expect only_job_at(["w2"]).message == "status"
  })
}

test "a worker whose answer is too long has failed, and none of it reaches the machine" {
  with_relay(numbered(1, 3), () => {
    dial_all(["w1", "m1"])
    tell("m1", "status")
    expect say("w1", "DONE {only_job_at(["w1"]).id} {"x".repeat(66_000)}") == "ERR too-long"
    expect hear("m1") == "" and status_of("m1") == "suspect"
  })
}

test "a worker that says goodbye finishes its jobs, and gets no more" {
  with_relay(numbered(2, 3), () => {
    dial_all(["w1", "m1", "m2"])
    tell("m1", "status")
    job = only_job_at(["w1"])
    tell("w1", "BYE")
    tell("m2", "status")
    expect say("w1", "DONE {job.id} noted") == "BYE"
    expect hear("m1") == "REPLY noted"
    expect say("w2", "HELLO {token_of("w2")}").ends_with(" m2 status")
  })
}

test "an operator sees which workers are up" {
  with_relay(numbered(2, 3), () => {
    dial_all(["w1", "m1"])
    tell("m1", "status")
    _ = only_job_at(["w1"])
    tell("w1", "BYE")
    dial("w2")
    expect ask("WORKERS") == [
      "w1 state=leaving machines=2 jobs=1",
      "w2 state=up machines=2 jobs=0",
      "w3 state=down machines=2 jobs=0",
      "lab state=down machines=0 jobs=0",
    ]
  })
}
