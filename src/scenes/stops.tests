// What SIGTERM does to workers and their jobs. drops.tests has the messages that it drops.
import tasks
import server/scenarios { checkpoint, close, send_sigterm, set_disk_fault, wait }
import ../helpers/relay { defaults, pairs, reload_with, restart, stop_within, with_relay }
import ../helpers/scene {
  crash_one_of, dial, dial_all, dial_as, hear, hold_one, jobs_at, keep_working, numbered,
  only_job_at, say, status_of, tell, TenthsOfSecond, write_roster,
}

with scenarios

test "a shutdown lets a worker finish the jobs that it has" {
  with_relay(numbered(2, 3), () => {
    dial_all(["w1", "m1", "m2"])
    for machine in ["m1", "m2"] { tell(machine, "status") }
    jobs = jobs_at(["w1"])
    since = checkpoint()
    _ = tasks.all(send_sigterm, () => {
      for job in jobs {
        wait(500ms)
        job.finish("noted")
      }
    })

    expect hear("m1") == "REPLY noted" and hear("m2") == "REPLY noted"
    expect since.exit_codes() == [0]
  })
}

test "a shutdown doesn't wait for a worker that isn't there" {
  with_relay(numbered(1, 3), () => {
    dial("m1")
    tell("m1", "status")
    since = checkpoint()
    send_sigterm()
    expect since.exit_codes() == [0]
    expect checkpoint().at - since.at < 4_000
  })
}

test "a shutdown that cuts a worker off isn't evidence" {
  with_relay(numbered(1, 3), () => {
    dial_all(["w1", "w2", "m1"])
    tell("m1", "status")
    _ = crash_one_of(["w1", "w2"])
    _ = only_job_at(["w1", "w2"])
    restart()
    expect status_of("m1") == "ok"
  })
}

test "a shutdown in the middle of reloads is a clean one" {
  with_relay("atm1 w1 w2", pairs, () => {
    dial_as("otto", "olga")
    write_roster("atm1 w2 w3")
    set_disk_fault(:slow(3s))
    for operator in ["olga", "otto"] { tell(operator, "RELOAD") }
    since = checkpoint()
    set_disk_fault(:ok)
    send_sigterm()
    expect since.exit_codes() == [0]
  })
}

test "a stop lets a worker finish its job, though the machine has dialed in again" {
  with_relay("atm1 w1 w2 w3", defaults, () => {
    since = checkpoint()
    job = hold_one()
    dial_as("again", "atm1")
    wait(300ms)
    _ = tasks.all(
      () => stop_within(3s),
      () => {
        keep_working(2s)
        job.finish("noted")
      },
    )

    expect hear("again") == ""
    expect not since.was_logged("dropped messages") and not since.was_logged("failed")
  })
}

test "a stop doesn't wait for workers that have no job, or for a machine that has had its reply" {
  with_relay("atm1 w1 w2 w3", defaults, () => {
    since = checkpoint()
    job = hold_one()
    dial_all(["w2", "w3"])
    job.finish("noted")
    expect hear("atm1") == "REPLY noted"
    stop_within(1s)
    expect not since.was_logged("dropped messages")
  })
}

// What has become of the connection that sent a job's message.
type Fate = open | hung_up | replaced | withdrawn

data HeldJob { fate: Fate, time: TenthsOfSecond }

type HeldJobs = List<HeldJob> where it.size <= 3

// What else a worker has to do with. It's pinged a second after an answer.
type Distraction = nothing | earlier_answer | later_job | saying_bye | being_withdrawn

test "a stop waits for the jobs that a worker holds, whatever else goes on, and fails no worker" (
  held: HeldJobs,
  distraction: Distraction,
) {
  with_relay("atm0 atm1 atm2 other w1 w2", pairs, () => {
    since = checkpoint()
    dial_all(["w1", "other"])
    if distraction is :earlier_answer {
      tell("other", "status")
      only_job_at(["w1"]).finish("noted")
    }

    for i in 0..held.size {
      dial("atm{i}")
      tell("atm{i}", "status")
    }

    jobs = jobs_at(["w1"])
    var names: List<Text> = ["other", "w2"]
    for i, job in held {
      if job.fate is :hung_up { close("atm{i}") }
      if job.fate is :replaced { dial_as("again{i}", "atm{i}") }
      if job.fate is not :withdrawn { names.push("atm{i}") }
    }

    names.push(if distraction is :being_withdrawn { "w3" } else { "w1" })
    _ = reload_with(names.join(" "))
    if distraction is :saying_bye { _ = say("w1", "BYE") }
    has_later_job = distraction is :later_job and not held.is_empty()
    work_time = held.sum(job => job.time) * 90ms
    _ = tasks.all(
      () => stop_within(if has_later_job { 5s } else { work_time + 1500ms }),
      () => {
        if has_later_job { tell("other", "status") }
        for i, job in held {
          keep_working(job.time * 90ms + 10ms)
          _ = say("w1", "DONE {jobs[i].id} noted")
        }
      },
    )

    for i, job in held {
      if job.fate is :open { expect hear("atm{i}") == "REPLY noted" }
      if job.fate is :replaced { expect hear("again{i}") == "" }
    }

    expect not since.was_logged("failed")
  })
}
