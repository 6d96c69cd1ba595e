// The log's line for a connection that loses messages.
import net
import tasks
import server/scenarios { checkpoint, close, wait }
import ../helpers/crowd { answer_to, echoes, no_deliveries, Reached, with_workers }
import ../helpers/relay { defaults, drops_since, pairs, reload_with, stop_within, with_relay }
import ../helpers/scene {
  dial, dial_as, dial_for_jobs, dial_socket, hear, hold_one, jobs_after, jobs_at, keep_working,
  machines_up_to, numbered, quarantine, read_to_end, say, SeenJob, tell, TenthsOfSecond,
  workers_up_to,
}

with scenarios, Reached = no_deliveries()

// ## Machines that don't wait for answers

fn send_and_hang_up(text: Str) { dial_socket("m1").add(text) }

test "a connection's whole messages are either delivered, or logged once as dropped" {
  with_relay(numbered(1, 3), defaults, () => with_workers(echoes(workers_up_to(3), 2s), () => {
    since = checkpoint()
    for text in ["one\n", "two\n"] {
      send_and_hang_up(text)
      wait(300ms)
    }

    expect answer_to("m1", "three").ends_with(" three")
    expect Reached.messages() == ["one", "three"] and drops_since(since) == 1

    send_and_hang_up(List.filled_by(10, i => "short{i}\n").join(""))
    wait(30s)
    expect Reached.messages()[2] == "short0"
    drops = if Reached.messages().size == 12 { 1 } else { 2 }
    expect drops_since(since) == drops

    send_and_hang_up("whole\nhal")
    wait(10s)
    expect Reached.messages().last() == "whole" and drops_since(since) == drops
  }))
}

type MessageCount = Int where 0 <= it <= 3

// One connection of a machine that never reads. It may stop partway through a line. If it doesn't
// hang up, it writes twice, and the next one replaces it. After a hang-up, the network's reset may
// wipe out a second write before the relay has read it.
data Visit { counts: [MessageCount; 2], has_half_line: Bool, hangs_up: Bool, gap: TenthsOfSecond }

type Visits = List<Visit> where it.size <= 6

test "the log has one line for each connection that sent a whole message that no worker got" (
  visits: Visits,
  has_worker: Bool,
) {
  with_relay(numbered(1, 3), "--patience 7s", () => {
    with_workers(if has_worker { echoes(["w1"], 450ms) } else { [] }, () => {
      since = checkpoint()
      var sent = List<List<Text>>(), open = List<net.Conn>()
      for i, visit in visits {
        socket = dial_socket("m1")
        sent.push([])
        for count in visit.counts.first_items(if visit.hangs_up { 1 } else { 2 }) {
          messages = List.filled_by(count, j => "{i}-{sent[i].size + j}")
          socket.add(messages.map(message => "{message}\n").join(""))
          sent[i].append(messages)
          _ = tasks.sleep(10ms)
        }

        if visit.has_half_line { socket.add("hal") }
        if visit.hangs_up { _ = take socket } else { open.push(socket) }
        _ = tasks.sleep(100ms * visit.gap + 10ms)
      }

      send_and_hang_up("")
      wait(1m)
      delivered = Set.of(Reached.messages())
      expect drops_since(since) == sent.count(messages => not delivered.has_all(Set.of(messages)))
    })
  })
}

test "a machine that waits for its answer has lost nothing, even if that's FAILED" {
  with_relay(numbered(1, 3), "--patience 1s", () => {
    since = checkpoint()
    expect answer_to("m1", "status") == "FAILED no-worker"
    wait(1m)
    expect drops_since(since) == 0
  })
}

// Has atm1 send this in one write, and close only its sending side.
fn send_and_half_close(text: Str) -> net.Conn {
  socket = dial_socket("atm1")
  socket.add(text)
  Net.shutdown(socket)
  socket
}

test "a machine that closes only its sending side gets its replies, and has lost nothing" {
  with_relay("atm1 w1 w2 w3", defaults, () => {
    since = checkpoint()
    dial("w1")
    socket = send_and_half_close("a\nb\nc\n")
    var jobs = jobs_at(["w1"])
    while jobs.pop() is some(job) {
      wait(200ms)
      jobs = jobs_after("w1", "DONE {job.id} {job.message}")
    }

    expect read_to_end(socket) == "REPLY a\nREPLY b\nREPLY c\n"
    expect not since.was_logged("dropped messages")
  })
}

test "a machine that closes only its sending side is told of each failure, and is logged once" {
  with_relay("atm1 w1 w2 w3", "--patience 1s", () => {
    since = checkpoint()
    expect read_to_end(send_and_half_close("a\nb\n")) == "FAILED no-worker\n".repeat(2)
    wait(1m)
    expect drops_since(since, "atm1") == 1
  })
}

test "a connection is logged once, though it drops one message and then runs out of patience with another" {
  with_relay(numbered(1, 3), "--patience 1s", () => {
    since = checkpoint()
    send_and_hang_up("first\nsecond\n")
    for text in ["third\n", ""] {
      wait(100ms)
      send_and_hang_up(text)
    }

    wait(1m)
    expect drops_since(since) == 2
  })
}

// ## Messages that a stop or a withdrawal drops

// Has atm1 send while no worker is up, in each of four ways, and then waits half a second.
fn leave_waiting() {
  way = each("stays", "hangs up", "dials again", "sends three")
  dial("atm1")
  tell("atm1", if way == "sends three" { "one\ntwo\nthree" } else { "one" })
  if way == "hangs up" { close("atm1") }
  if way == "dials again" { dial_as("again", "atm1") }
  wait(500ms)
}

fn remove_atm1() { expect reload_with("w1 w2 w3") == ["atm1 removed"] }

test "a stop logs a waiting message once, whatever has become of its connection" {
  with_relay("atm1 w1 w2 w3", defaults, () => {
    since = checkpoint()
    leave_waiting()
    stop_within(5s)
    expect drops_since(since, "atm1") == 1
  })
}

test "a withdrawal logs a waiting message once, whatever has become of its connection" {
  with_relay("atm1 w1 w2 w3", defaults, () => {
    since = checkpoint()
    leave_waiting()
    remove_atm1()
    wait(800ms)
    expect drops_since(since, "atm1") == 1
    expect dial_for_jobs("w1").is_empty()
    stop_within(5s)
    expect drops_since(since, "atm1") == 1
  })
}

test "a stop or a withdrawal logs a message that's waiting for its second try" {
  with_relay("atm1 w1 w2 w3", defaults, () => {
    since = checkpoint()
    _ = hold_one()
    close("w1")
    wait(500ms)
    if each(true, false) { stop_within(5s) } else { remove_atm1() }
    expect drops_since(since, "atm1") == 1
  })
}

test "a stop logs each of two connections that lose a message" {
  with_relay("atm1 w1 w2 w3", defaults, () => {
    since = checkpoint()
    dial("atm1")
    tell("atm1", "one")
    wait(300ms)
    dial_as("again", "atm1")
    tell("again", "two")
    wait(500ms)
    stop_within(5s)
    expect drops_since(since, "atm1") == 2
  })
}

test "a stop doesn't log a message that its worker answers in time" {
  with_relay("atm1 w1 w2 w3", defaults, () => {
    since = checkpoint()
    job = hold_one()
    _ = tasks.all(
      () => stop_within(5s),
      () => {
        keep_working(1500ms)
        job.finish("noted")
      },
    )

    expect hear("atm1") == "REPLY noted" and drops_since(since, "atm1") == 0
  })
}

test "a stop logs a message that its worker never answers, on any try, and fails no worker" {
  with_relay("atm1 w1 w2 w3", defaults, () => {
    _ = hold_one()
    for _ in 0..each(0, 2) {
      close("w1")
      expect dial_for_jobs("w1").size == 1
    }

    since = checkpoint()
    stop_within(5s)
    expect drops_since(since, "atm1") == 1 and not since.was_logged("failed")
    expect hear("atm1") == ""
  })
}

test "a stop logs a message that the test worker never answers" {
  with_relay(numbered(1, 3), () => {
    quarantine("m1")
    tell("m1", "status")
    expect dial_for_jobs("lab").size == 1
    since = checkpoint()
    stop_within(5s)
    expect drops_since(since) == 1 and hear("m1") == ""
  })
}

test "a withdrawn message that a worker holds is logged only if a stop finds it unanswered" {
  with_relay("atm1 w1 w2 w3", defaults, () => {
    since = checkpoint()
    job = hold_one()
    remove_atm1()
    wait(1s)
    expect drops_since(since, "atm1") == 0

    is_answered = each(true, false)
    if is_answered { job.finish("noted") }
    stop_within(5s)
    expect drops_since(since, "atm1") == if is_answered { 0 } else { 1 }
  })
}

type Parting = stop | withdrawal | redial

// The relay looks for messages that have waited too long every 100 ms, so one of these moments is
// the very one at which it finds this one.
test "a message that runs out of patience just as its connection ends is either answered or logged" {
  parting = each(Parting.all)
  offset = 1ms * each(0..100)
  with_relay(numbered(1, 3), "--patience 4s", () => {
    since = checkpoint()
    dial("m1")
    tell("m1", "status")
    _ = tasks.sleep(offset + if parting is :stop { 580ms } else { 3980ms })
    match parting {
      :stop => stop_within(5s)
      :withdrawal => { _ = reload_with("w1 w2 w3") }
      :redial => dial_as("again", "m1")
    }

    wait(1s)
    is_told = hear("m1").starts_with("FAILED no-worker")
    expect drops_since(since) == if is_told { 0 } else { 1 }
  })
}

test "each of a crowd whose patience runs out as the relay exits is either answered or logged" {
  with_relay(numbered(400, 20), "--patience 4s", () => {
    machines = machines_up_to(400)
    sockets = machines.map(machine => dial_socket(machine))
    since = checkpoint()
    (received, _) = tasks.all(
      () => tasks.map_index(400, i => {
        _ = tasks.sleep(300ms * i / 400)
        sockets[i].add("status\n")
        read_to_end(sockets[i])
      }),
      () => {
        _ = tasks.sleep(750ms)
        stop_within(5s)
      },
    )

    for i, machine in machines {
      ending = (received[i], drops_since(since, machine))
      expect ending == ("FAILED no-worker\n", 0) or ending == ("", 1)
    }

    expect received.has("FAILED no-worker\n") and received.has("")  // The exit came in between.
  })
}

type Atm = atm1 | atm2

// A connection writes once, and never reads. w1 is the only worker.
type Incident =
  | call(Atm, MessageCount, hangs_up: Bool)
  | start_worker
  | answer_job
  | crash_worker
  | withdraw(Atm)

type Incidents = List<Incident> where it.size <= 12

// What a scene has seen of the messages, which is all that it needs to say what the log must hold.
data Ledger {
  connections: List<(Text, List<Text>)> = [],  // each one's machine and messages
  open: List<net.Conn> = [],
  is_worker_up: Bool = false,
  held: List<SeenJob> = [],
  on_last_try: Set<Text> = Set(),
  settled: Set<Text> = Set(),  // answered, or ended as crashed
}

// Returns how many of a machine's connections sent a message that's neither settled nor excused.
fn Ledger.losers(self, machine: Str, excused: [Text] = []) -> Int {
  @connections.count(((sender, messages)) => {
    sender == machine
      and messages.any(message => not @settled.has(message) and not excused.has(message))
  })
}

fn Ledger.answer_job(edit self) {
  if @held.is_empty() { return }
  job = @held.remove(0)
  @settled.add(job.message)
  @held.append(jobs_after("w1", "DONE {job.id} noted"))
}

fn Ledger.play(edit self, incident: Incident, since: scenarios.Checkpoint) {
  match incident {
    :call(atm, count, hangs_up) => {
      messages = List.filled_by(count, i => "{@connections.size}-{i}")
      @connections.push((atm.name, messages))
      socket = dial_socket(atm.name)
      socket.add(messages.map(message => "{message}\n").join(""))
      if not hangs_up { @open.push(socket) }
    }
    :start_worker => if not replace(edit @is_worker_up, true) { @held = dial_for_jobs("w1") }
    :answer_job => @answer_job()
    :crash_worker => if @is_worker_up {
      close("w1")
      for job in replace(edit @held, []) {
        if not @on_last_try.add(job.message) { @settled.add(job.message) }
      }

      @held = dial_for_jobs("w1")
    }
    :withdraw(atm) => {
      _ = reload_with("atm1 atm2 w1 w2".replace(atm.name, ""))
      wait(800ms)
      kept = @held.filter(job => job.machine == atm.name).map(job => job.message)
      @on_last_try.extend(kept)
      expect drops_since(since, atm.name) == @losers(atm.name, kept)
      _ = reload_with("atm1 atm2 w1 w2")
    }
  }

  wait(20ms)
  if @is_worker_up { @held.append(jobs_at(["w1"])) }
}

test "after a withdrawal or a stop, the log has one line for each connection that lost a message" (
  incidents: Incidents,
  starts_with_worker: Bool,
  last_answers: MessageCount,
) {
  with_relay("atm1 atm2 w1 w2", pairs, () => {
    since = checkpoint()
    var ledger = Ledger {}
    if starts_with_worker { ledger.play(:start_worker, since) }
    for incident in incidents { ledger.play(incident, since) }

    last_jobs = ledger.held.first_items(last_answers)
    _ = tasks.all(
      () => stop_within(5s),
      () => for job in last_jobs {
        keep_working(700ms)
        _ = say("w1", "DONE {job.id} noted")
      },
    )

    ledger.settled.extend(last_jobs.map(job => job.message))
    for atm in Atm.all {
      expect drops_since(since, atm.name) == ledger.losers(atm.name)
    }
  })
}
