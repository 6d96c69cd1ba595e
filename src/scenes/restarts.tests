// What outlasts a restart, a power failure or a bad disk.
import server/scenarios {
  close, power_loss, set_disk_fault, start, stored_rows, wait, write_bytes, write_file,
}
import ../helpers/relay { restart, with_relay }
import ../helpers/scene {
  ask, dial_all, dial_for_jobs, handful_of, names_in, numbered, only_job_at, quarantine,
  quarantined, roster_of, say, status_of, tell, write_roster,
}

with scenarios

test "handfuls outlast a power failure, though the roster has grown" {
  with_relay(numbered(5, 7), () => {
    before = ask("MACHINES")
    write_roster(numbered(9, 20))
    power_loss()
    restart()
    expect ask("MACHINES").size == 9
    expect ask("MACHINES")[..5] == before
  })
}

test "a restart with the same roster changes no handful, and needs no room on the disk" {
  with_relay(numbered(12, 7), () => {
    before = ask("MACHINES")
    set_disk_fault(:full, optional: true)
    restart()
    expect ask("MACHINES") == before
  })
}

test "a handful that shrinks keeps the workers whose names sort first" {
  with_relay("atm1 w1 w2 w9 w10", "--handful 4", () => {
    expect ask("MACHINE atm1") == ["atm1 handful=w1,w10,w2,w9 status=ok"]
    restart("--handful 2")
    expect ask("MACHINE atm1") == ["atm1 handful=w1,w10 status=ok"]
  })
}

test "a worker that becomes the test worker leaves every handful, and the others stay" {
  with_relay(numbered(1, 3), () => {
    write_file(
      "roster",
      roster_of(numbered(1, 3)).replace("lab 3", "lab 2").replace("w1 2", "w1 3"),
    )
    restart()
    expect handful_of("m1") == ["lab", "w2", "w3"]
  })
}

test "a machine that leaves the roster loses its handful, but not its quarantine" {
  with_relay(numbered(1, 3), () => {
    quarantine("m1")
    before = ask("QUARANTINED")
    write_roster(numbered(0, 3))
    restart()
    expect ask("MACHINES").is_empty() and stored_rows("handfuls").is_empty()
    expect ask("QUARANTINED") == before

    write_roster(numbered(1, 3))
    restart("--redeal")
    expect status_of("m1") == "quarantined"
  })
}

test "whatever fails while the roster grows, the earlier handfuls and quarantines are kept" {
  with_relay(numbered(3, 3), () => {
    quarantine("m1")
    before = ask("MACHINES")
    write_roster(numbered(6, 9))
    simulate(() => start([]))
    power_loss()
    restart()
    expect ask("MACHINES")[..3] == before
  })
}

test "a warning stays when workers are added, until the handfuls are dealt again" {
  with_relay(numbered(3, 3), () => {
    write_roster(numbered(3, 9))
    restart()
    expect ask("WARNINGS").size == 3

    restart("--redeal")
    expect ask("WARNINGS").is_empty()
  })
}

test "dealing again leaves alone the machines that have no warning" {
  with_relay(numbered(7, 8), () => {
    write_roster(numbered(10, 8))
    restart()
    warned = names_in(ask("WARNINGS"))
    unwarned = ask("MACHINES").filter(line => not warned.has(line.cut(' ').0))
    expect not warned.is_empty() and not unwarned.is_empty()

    write_roster(numbered(10, 20))
    restart("--redeal")
    expect Set.of(ask("MACHINES")).has_all(Set.of(unwarned))
  })
}

test "a quarantine outlasts a power failure, and so does a release" {
  with_relay(numbered(1, 3), () => {
    quarantine("m1")
    before = ask("QUARANTINED")
    power_loss()
    restart()
    expect ask("QUARANTINED") == before

    close("m1")
    dial_all(["w1", "lab", "m1"])
    tell("m1", "garble")
    expect only_job_at(["w1", "lab"]).worker == "lab"

    expect ask("RELEASE m1").is_empty()
    power_loss()
    restart()
    expect status_of("m1") == "ok"
  })
}

test "releasing all includes a machine that has left the roster, and outlasts a power failure" {
  with_relay(numbered(2, 3), () => {
    for machine in ["m2", "m1"] { quarantine(machine) }
    write_roster(numbered(1, 3))
    restart()
    expect say("olga", "RELEASE-ALL m1") == "ERR bad-command"
    expect say("olga", "RELEASE-ALL") == "OK 2\nm1\nm2"

    close("m1")
    dial_all(["w1", "lab", "m1"])
    tell("m1", "status")
    expect only_job_at(["w1", "lab"]).worker == "w1"

    power_loss()
    restart()
    for command in ["QUARANTINED", "RELEASE-ALL"] { expect say("olga", command) == "OK 0" }
  })
}

test "a quarantine takes effect while the disk is full or broken, and is saved once it's mended" {
  with_relay(numbered(1, 3), () => {
    set_disk_fault(each(scenarios.DiskFault.full, :error))
    quarantine("m1")
    expect dial_for_jobs("lab").size == 1
    set_disk_fault(:ok)
    if each(true, false) {
      wait(10s)
      power_loss()
    }

    restart()
    expect status_of("m1") == "quarantined"
  })
}

test "an operator is told if a release can't be saved" {
  with_relay(numbered(1, 3), () => {
    quarantine("m1")
    set_disk_fault(:slow(1m))
    command = each("RELEASE m1", "RELEASE-ALL")
    expect write_bytes("olga", "{command}\n", 10s).bytes() == "ERR not-saved\n"
    expect ask("RELEASE-ALL").is_empty()
    set_disk_fault(:ok)
    expect status_of("m1") == "ok"
  })
}

test "whatever fails, a release that was confirmed is kept" {
  with_relay(numbered(1, 3), () => {
    quarantine("m1")
    reply = simulate(() => write_bytes("olga", "RELEASE m1\n", 10s).bytes())
    power_loss()
    restart()
    expect status_of("m1") == "ok" or (status_of("m1") == "quarantined" and reply != "OK 0\n")
  })
}

test "whatever fails, releasing all is kept for every machine or for none, and for all if confirmed" {
  with_relay(numbered(2, 3), () => {
    quarantine("m1")
    quarantine("m2")
    reply = simulate(() => write_bytes("olga", "RELEASE-ALL\n", 10s).bytes())
    power_loss()
    restart()
    count = quarantined().size
    expect count == 0 or (count == 2 and not reply.starts_with("OK"))
  })
}
