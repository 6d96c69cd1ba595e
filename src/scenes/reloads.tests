// Reading the roster again while the relay runs.
import codec
import net
import sha256
import tasks
import server/scenarios {
  checkpoint, close, kill, power_loss, remove_file, send_sigterm, set_disk_fault, wait, write_bytes,
  write_file,
}
import ../helpers/relay { defaults, pairs, reload_with, restart, with_relay }
import ../helpers/scene {
  ask, dial, dial_all, dial_as, dial_for_jobs, dial_socket, expect_echo, expect_last_words,
  failed_workers, field, handful_of, hear, jobs_at, make_noise, Noise, numbered, only_job_at,
  quarantine, roster_of, say, stand_by, status_of, tell, token_of, write_roster,
}

with scenarios

fn expect_denied(token: Str) {
  expect say("stranger", "HELLO {token}") == "ERR denied"
  close("stranger")
}

test "a reload lets new callers in, and leaves the others as they were" {
  with_relay("atm1 w1 w2", pairs, () => {
    dial("atm1")
    expect say("olga", "RELOAD") == "OK 0"
    write_roster("atm1 atm2 w1 w2 w3")
    for name in ["atm2", "w3"] { expect_denied(token_of(name)) }

    changes = ask("RELOAD")
    expect changes == ["atm2 added handful=w1,w3", "w3 added"]
      or changes == ["atm2 added handful=w2,w3", "w3 added"]
    expect handful_of("atm1") == ["w1", "w2"]

    dial_all(["atm2", "w3", "w1"])
    for machine in ["atm2", "atm1"] {
      tell(machine, "status")
      only_job_at(["w1", "w3"]).finish("noted")
      expect hear(machine) == "REPLY noted"
    }
  })
}

test "a worker that's replaced finishes its job and leaves, and the new handful outlasts a kill" {
  with_relay("atm1 w1 w2", pairs, () => {
    dial_all(["w1", "atm1"])
    tell("atm1", "status")
    job = only_job_at(["w1"])
    expect reload_with("atm1 w2 w3") == ["atm1 moved handful=w2,w3", "w1 removed", "w3 added"]
    others: List<Text> = [
      "w2 state=down machines=1 jobs=0",
      "w3 state=down machines=1 jobs=0",
      "lab state=down machines=0 jobs=0",
    ]

    expect ask("WORKERS")[0] == "w1 state=leaving machines=0 jobs=1"
    expect ask("WORKERS")[1..] == others
    expect say("w1", "DONE {job.id} noted") == "BYE"
    expect hear("atm1") == "REPLY noted" and status_of("atm1") == "ok"
    expect ask("WORKERS") == others
    expect_denied(token_of("w1"))

    write_roster("atm1 w1 w2 w3")  // A gap could now be filled with w1.
    kill()
    restart()
    expect handful_of("atm1") == ["w2", "w3"]
  })
}

test "a waiting message goes to the new handful" {
  with_relay("atm1 w1 w2", pairs, () => {
    dial("atm1")
    tell("atm1", "status")
    _ = reload_with("atm1 w2 w3")
    [job] = dial_for_jobs("w3") else panic("no job")
    expect job.machine == "atm1" and job.message == "status"
    job.finish("noted")
    wait(1m)
    expect hear("atm1") == "REPLY noted"
  })
}

test "a reload that's refused changes nothing, and its reason is logged" {
  with_relay("atm1 w1 w2", pairs, () => {
    before = (ask("MACHINES"), ask("WORKERS"))
    grown = roster_of("atm1 atm2 w1 w2")
    with_w3 = roster_of("atm1 atm2 w1 w2 w3")
    for (text, refusal, reason) in [
      (some("{grown}olga 0 {token_of("x")}\n"), "bad-roster", `"olga" needs a role from 1 to 4`),
      (some(roster_of("atm1 atm2 w1")), "bad-roster", "there are 1 workers"),
      (some(grown.replace("w2 2", "w2 1")), "bad-roster", "there are 1 workers"),
      (none, "bad-roster", "can't be read"),
      (some(with_w3.replace("w2 2", "w2 1")), "needs-restart", `"w2" has changed its role`),
      (some(grown.replace("lab 3", "lab2 3")), "needs-restart", "test worker has changed its name"),
      (some(grown), "cannot-save", "got ERR cannot-save"),
    ] {
      set_disk_fault(:ok)
      if text is some(contents) { write_file("roster", contents) } else { remove_file("roster") }
      set_disk_fault(:full, optional: true)
      since = checkpoint()
      expect say("olga", "RELOAD") == "ERR {refusal}"
      expect since.was_logged(reason)
      expect_denied(token_of("atm2"))
      expect (ask("MACHINES"), ask("WORKERS")) == before
    }

    set_disk_fault(:ok)
    for command in ["RELOAD now", "RELOAD redeal now"] {
      expect say("olga", command) == "ERR bad-command"
    }

    expect ask("RELOAD") == ["atm2 added handful=w1,w2"]
  })
}

test "a reload that changes no handful works on a full disk" {
  with_relay("atm1 w1 w2", pairs, () => {
    write_file("roster", roster_of("atm1 w1 w2 w3").replace(token_of("atm1"), token_of("new")))
    set_disk_fault(:full, optional: true)
    expect ask("RELOAD") == ["w3 added"]
    expect_denied(token_of("atm1"))
  })
}

test "a reload forgets no suspect, quarantine or count" {
  with_relay("atm1 w1 w2", pairs, () => {
    dial_all(["w1", "lab", "atm1"])
    tell("atm1", "garble")
    _ = only_job_at(["w1"])
    close("w1")
    _ = reload_with("atm1 w2 w3")
    expect status_of("atm1") == "suspect" and failed_workers(ask("MACHINE atm1")[0]) == ["w1"]

    expect dial_for_jobs("w2").size == 1
    close("w2")
    expect ask("QUARANTINED").map(line => failed_workers(line)) == [["w1", "w2"]]
    only_job_at(["lab"]).finish("noted")
    expect hear("atm1") == "REPLY noted"

    before = ask("QUARANTINED")
    expect reload_with("w2 w3") == ["atm1 removed"]
    expect ask("QUARANTINED") == before and field(before[0], "test-answers") == "1"

    expect reload_with("atm1 w2 w3") == ["atm1 added handful=w2,w3"]
    close("atm1")
    dial_all(["w2", "w3", "atm1"])
    tell("atm1", "status")
    expect only_job_at(["w2", "w3", "lab"]).worker == "lab"
  })
}

test "warnings outlast a reload, and are logged again, until the handfuls are dealt again" {
  with_relay("atm1 atm2 w1 w2", pairs, () => {
    since = checkpoint()
    expect reload_with("atm1 atm2 w1 w2 w3 w4") == ["w3 added", "w4 added"]
    expect ask("WARNINGS").size == 2
    expect since.was_logged("warning: the handful of atm1 overlaps that of atm2 beyond the limit")

    changes = ask("RELOAD redeal")
    moved = ["atm1", "atm2"].filter(machine => handful_of(machine) != ["w1", "w2"])
    expect changes
      == moved.map(machine => "{machine} moved handful={handful_of(machine).join(",")}")
    expect ask("WARNINGS").is_empty()
  })
}

test "reloads that overlap run in turn, and traffic keeps to the old handfuls until the new are saved" {
  with_relay("atm1 w1 w2", pairs, () => {
    dial_as("otto", "olga")
    dial_all(["w1", "atm1"])
    write_roster("atm1 w2 w3")
    set_disk_fault(:slow(5s))
    tell("olga", "RELOAD")
    tell("otto", "RELOAD")
    write_roster("atm1 w2 w3 w4")

    expect_denied(token_of("w3"))
    tell("atm1", "status")
    only_job_at(["w1"]).finish("noted")
    expect hear("atm1") == "REPLY noted"

    set_disk_fault(:ok)
    wait(20s)
    expect hear("olga") == "OK 3\natm1 moved handful=w2,w3\nw1 removed\nw3 added"
    expect hear("otto") == "OK 1\nw4 added"
  })
}

test "while operators reload and machines talk at once, each change and each reply comes once" {
  with_relay("atm1 atm2 w1 w2", pairs, () => {
    dial_as("otto", "olga")
    dial_all(["w2", "atm1", "atm2"])
    write_roster("atm1 atm2 w2 w3")
    (replies, _) = simulate(
      only: [],
      () => tasks.all(
        () => tasks.map(["olga", "otto"], operator => {
          write_bytes(operator, "RELOAD\n", 10s).bytes().utf8_lossy()
        }),
        () => tasks.map(["atm1", "atm2"], machine => tell(machine, "from-{machine}")),
      ),
    )

    expect replies.map(reply => Text(reply.cut('\n').0)).sorted() == ["OK 0", "OK 4"]
    for job in jobs_at(["w2"]) { job.finish(job.message) }
    for machine in ["atm1", "atm2"] { expect hear(machine) == "REPLY from-{machine}" }
  })
}

test "whatever fails, a reload's handfuls are all kept or none are, as its answer says" {
  with_relay("atm1 atm2 atm3 w1 w2", pairs, () => {
    // The file doesn't change after this, so a restart keeps whatever was saved.
    _ = reload_with("atm1 atm2 atm3 w1 w2 w3 w4 w5 w6")
    before = ask("MACHINES")
    reply = simulate(() => write_bytes("olga", "RELOAD redeal\n", 10s).bytes())
    power_loss()
    restart()
    if ask("MACHINES") == before {
      expect not reply.starts_with("OK")
    } else {
      expect not reply.starts_with("ERR") and ask("EXPOSED atm1") + ask("EXPOSED atm2") == []
    }
  })
}

test "handfuls that couldn't be saved don't turn up after a restart" {
  with_relay("atm1 w1 w2", pairs, () => {
    write_roster("atm1 w3 w4")
    set_disk_fault(each(scenarios.DiskFault.full, :error))
    expect write_bytes("olga", "RELOAD\n", 10s).bytes() == "ERR cannot-save\n"
    set_disk_fault(:ok)
    expect handful_of("atm1") == ["w1", "w2"]

    write_roster("atm1 w1 w2 w3 w4")
    match each("kill", "power", "stop") {
      "kill" => kill()
      "power" => power_loss()
      else => send_sigterm()
    }

    restart()
    expect handful_of("atm1") == ["w1", "w2"]
  })
}

// ## Withdrawn tokens

// Writes a roster in which this name has a new token, and the others have their usual ones.
fn change_token(name: Str, names: Str) {
  write_file("roster", roster_of(names).replace(token_of(name), token_of("new")))
}

test "a connection ends when its own token is withdrawn, and the operator who asked is answered first" {
  with_relay("atm1 w1 w2", pairs, () => {
    write_file("roster", "{roster_of("atm1 w1 w2")}atm1 1 {token_of("spare")}\n")
    restart()
    dial_all(["w1", "atm1"])
    expect reload_with("atm1 w1 w2").is_empty()
    expect_denied(token_of("spare"))
    tell("atm1", "status")
    only_job_at(["w1"]).finish("noted")
    expect hear("atm1") == "REPLY noted"

    text = roster_of("atm1 w1 w2").replace(token_of("atm1"), token_of("new"))
    write_file("roster", text.replace(token_of("olga"), token_of("otto")))
    expect_last_words("olga", "RELOAD\nMACHINES\n", "OK 0\nERR denied\n")
    expect_last_words("atm1", "", "ERR denied\n")
    for name in ["atm1", "olga"] { expect_denied(token_of(name)) }

    expect say("again", "HELLO {token_of("new")}") == "OK machine atm1"
    dial("otto")
    expect say("otto", "MACHINES") == "OK 1\natm1 handful=w1,w2 status=ok"
  })
}

test "a token that's replaced by its hash isn't withdrawn, and the hash signs nobody in" {
  with_relay("atm1 w1 w2 w3", defaults, () => {
    dial_all(["w1", "atm1"])
    hash = "sha256:{codec.hex(sha256.sha256(token_of("atm1")))}"
    text = roster_of("atm1 w1 w2 w3").replace(token_of("atm1"), hash)
    write_file("roster", "# the night shift\n\n{text}")
    expect say("olga", "RELOAD") == "OK 0"

    stand_by(["w1"], 1500ms)
    expect_echo()
    expect_denied(hash)
    expect say("again", "HELLO {token_of("atm1")}") == "OK machine atm1"
  })
}

test "a token that goes to another name is withdrawn" {
  with_relay("atm1 w1 w2", pairs, () => {
    dial("atm1")
    write_file("roster", roster_of("atm1 w1 w2").replace("atm1 1", "atm2 1"))
    expect ask("RELOAD") == ["atm1 removed", "atm2 added handful=w1,w2"]
    expect_last_words("atm1", "", "ERR denied\n")
    expect say("again", "HELLO {token_of("atm1")}") == "OK machine atm2"
  })
}

test "a withdrawn machine's message is handed out no more, and its reply is dropped" {
  with_relay("atm1 w1 w2", pairs, () => {
    is_held = each(true, false)
    if is_held { dial("w1") }
    dial("atm1")
    tell("atm1", "first\nsecond")
    held = if is_held { jobs_at(["w1"]) } else { [] }
    change_token("atm1", "atm1 w1 w2")
    expect ask("RELOAD").is_empty()
    expect_last_words("atm1", "", "ERR denied\n")

    dial_as("again", "new")
    for job in held {
      if each(true, false) { job.finish("noted") } else { close("w1") }
    }

    expect dial_for_jobs("w2").is_empty() and hear("again") == ""
  })
}

test "a message goes by the token that it was sent with, though its machine has dialed in with another" {
  with_relay("atm1 w1 w2", pairs, () => {
    write_file("roster", "{roster_of("atm1 w1 w2")}atm1 1 {token_of("new")}\n")
    expect ask("RELOAD").is_empty()
    dial("atm1")
    tell("atm1", "first")
    dial_as("again", "new")
    tell("again", "second")

    is_sender_withdrawn = each(true, false)
    write_roster("atm1 w1 w2")
    if is_sender_withdrawn { change_token("atm1", "atm1 w1 w2") }
    expect ask("RELOAD").is_empty()
    expect dial_for_jobs("w1")[0].message == if is_sender_withdrawn { "second" } else { "first" }
    expect hear("again") == if is_sender_withdrawn { "" } else { "ERR denied" }
  })
}

test "a withdrawn machine is disconnected within a second, whatever it was doing" (
  noises: List<Noise>,
  is_answered: Bool,
) {
  with_relay("atm1 w1 w2", pairs, () => {
    dial("w1")
    socket = dial_socket("atm1")
    make_noise(socket, noises, is_answered)
    write_roster("w1 w2")
    expect_reload_disconnects(socket)
  })
}

test "a withdrawn operator is disconnected within a second, though it isn't reading" {
  with_relay("atm1 w1 w2", pairs, () => {
    write_file("roster", "{roster_of("atm1 w1 w2")}otto 4 {token_of("otto")}\n")
    expect ask("RELOAD") == ["otto added"]
    socket = dial_socket("otto")
    socket.add("WORKERS\n".repeat(each(0, 1, 2_000)))
    wait(1s)
    write_roster("atm1 w1 w2")
    expect_reload_disconnects(socket)
  })
}

fn expect_reload_disconnects(socket: net.Conn) {
  deadline = Clock.monotonic() + 1s
  _ = ask("RELOAD")
  expect tasks.limit_waits(deadline - Clock.monotonic(), () => Net.wait_for_close(socket))
    is :closed
}

test "a withdrawn operator isn't kept waiting for a release to be saved" {
  with_relay(numbered(1, 3), () => {
    quarantine("m1")
    write_file("roster", "{roster_of(numbered(1, 3))}otto 4 {token_of("otto")}\n")
    expect ask("RELOAD") == ["otto added"]
    dial("otto")
    write_roster(numbered(1, 3))
    set_disk_fault(:slow(1m))
    tell("otto", "RELEASE m1")
    expect ask("RELOAD") == ["otto removed"]
    expect_last_words("otto", "", "ERR denied\n")
    set_disk_fault(:ok)
  })
}

test "a reload that's waiting its turn is dropped if an earlier one withdraws its operator" {
  with_relay("atm1 atm2 w1 w2", pairs, () => {
    write_file("roster", "{roster_of("atm1 atm2 w1 w2")}otto 4 {token_of("otto")}\n")
    expect ask("RELOAD") == ["otto added"]
    dial("otto")
    write_roster("atm1 atm2 atm3 w1 w2 w3 w4")
    set_disk_fault(:slow(2s))
    tell("olga", "RELOAD")
    tell("otto", "RELOAD redeal")
    set_disk_fault(:ok)
    wait(10s)
    expect hear("olga").starts_with("OK 4\n")
    expect_last_words("otto", "", "ERR denied\n")
    expect ask("WARNINGS").size == 2
  })
}

test "a withdrawn worker finishes its job and gets no more, and fails only if it crashes or hangs" {
  with_relay("atm1 atm2 w1 w2", "--handful 2 --timeout 10s", () => {
    dial_all(["w1", "atm1", "atm2"])
    tell("atm1", "status")
    job = only_job_at(["w1"])
    change_token("w1", "atm1 atm2 w1 w2")
    expect ask("RELOAD").is_empty()
    expect ask("WORKERS")[0] == "w1 state=leaving machines=2 jobs=1"
    tell("atm2", "status")
    expect hear("w1") == ""

    ending = each("answer", "crash", "hang")
    match ending {
      "answer" => expect say("w1", "DONE {job.id} noted") == "BYE"
      "crash" => close("w1")
      else => wait(10s)
    }

    expect status_of("atm1") == if ending == "answer" { "ok" } else { "suspect" }
    expect status_of("atm2") == "ok"
    expect say("again", "HELLO {token_of("new")}").contains(" atm2 status")
  })
}

test "an idle worker or test worker whose token is withdrawn is told BYE" {
  with_relay("atm1 w1 w2", pairs, () => {
    worker = each("w1", "lab")
    dial(worker)
    since = checkpoint()
    change_token(worker, "atm1 w1 w2")
    expect ask("RELOAD").is_empty()
    expect_last_words(worker, "", "BYE\n")
    expect not since.was_logged("failed")
  })
}
