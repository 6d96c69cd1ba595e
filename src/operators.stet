// An operator's connection. Each reply is `ERR reason`, or `OK n` followed by n lines.
import shared_state
import tasks
import server/listener
import ./board { Board, Live, roster_news }
import ./inquiry { Failures }
import ./plan { Plan }
import ./reload
import ./refusal { Refusal }
import ./roster { Caller, Name, Withdrawn }
import ./saved

const max_line_size = 1_024

pub fn serve(edit connection: listener.Connection, operator: Caller) {
  connection.idle_timeout = 1h

  // Once its token is withdrawn, it gets a moment to take an answer that's on its way.
  tasks.cancel_when(
    () => converse(edit connection, operator),
    () => if wait_until_withdrawn(operator) { _ = tasks.sleep(400ms) },
  )
}

fn is_withdrawn(operator: Caller) -> Bool {
  not shared_state.read(Live, live => live.roster.admits(operator))
}

fn wait_until_withdrawn(operator: Caller) -> Bool {
  roster_news.wait_until(forever, () => is_withdrawn(operator))
}

fn converse(edit connection: listener.Connection, operator: Caller) {
  loop {
    board.check_token(operator)
    connection.mark_idle()
    line = connection.read_line_or(max_line_size, roster_news, () => is_withdrawn(operator))
      else continue

    // A withdrawal ends the command's wait for the disk, or for its turn to reload.
    reply = tasks.cancel_when(
      () => listing(run(operator, line.utf8_lossy())),
      () => { _ = wait_until_withdrawn(operator) },
    ) catch Refusal(refusal) {
      "ERR {refusal.word}\n"
    }

    connection.send(reply)
    connection.flush()  // The next command may be a long one.
  }
}

fn listing(lines: [Text]) -> Text {
  var reply = "OK {lines.size}\n"
  for line in lines { reply.add("{line}\n") }
  reply
}

fn run(operator: Caller, line: Str) -> List<Text> {
  // An operator whose token is withdrawn releases nobody, and is shown nothing.
  claim before Board.release_all(live, _) { live.roster.admits(operator) }
  claim before query(live, _) { live.roster.admits(operator) }

  words = line.words().list()
  match words {
    ["RELEASE", name] => {
      release(operator, Name.of(name) else fail Refusal.not_quarantined)
      []
    }
    ["RELEASE-ALL"] => release_all(operator)
    ["RELOAD"] => ask_for_reload(operator, redeal: false)
    ["RELOAD", "redeal"] => ask_for_reload(operator, redeal: true)
    else => shared_state.read(Live, live => {
      live.roster.check(operator)
      query(live, words)
    })
  }
}

fn ask_for_reload(operator: Caller, redeal: Bool) -> List<Text> {
  answer = reload.ask(operator, redeal) else {
    board.check_token(operator)
    fail listener.EndReason.draining
  }

  match answer {
    :done(changes) => changes.value
    :refused(refusal) => fail refusal
    :withdrawn => fail Withdrawn {}
  }
}

fn release(operator: Caller, machine: Name) {
  claim before Board.release(live, _, _) { live.roster.admits(operator) }

  was_quarantined = shared_state.change(Live, (live, tx) => {
    live.roster.check(operator)
    live.release(edit tx, machine)
  })

  if not was_quarantined { fail Refusal.not_quarantined }
  confirm_release(operator, [machine])
}

fn release_all(operator: Caller) -> List<Text> {
  machines = shared_state.change(Live, (live, tx) => {
    live.roster.check(operator)
    live.release_all(edit tx)
  })

  if not machines.is_empty() { confirm_release(operator, machines) }
  machines.map(machine => Text(machine))
}

fn confirm_release(operator: Caller, machines: [Name]) {
  for machine in machines { Log.line("operator {operator.name} released {machine}") }
  if saved.wait_until_saved(5s) { return }
  board.check_token(operator)
  fail Refusal.not_saved
}

fn query(live: Board, words: [Str]) -> List<Text> {
  plan = live.plan
  match words {
    ["MACHINES"] => plan.handfuls.keys().map(machine => describe_machine(live, machine))
    ["MACHINE", name] => [describe_machine(live, find_machine(plan, name))]
    ["QUARANTINED"] =>
      live.quarantines.keys().sorted().map(machine => describe_quarantine(live, machine))
    ["EXPOSED", name] => list_exposed(live, find_machine(plan, name))
    ["WARNINGS"] => plan.warnings.keys().sorted().map(machine => describe_warning(plan, machine))
    ["WORKERS"] => list_workers(live)
    else => fail Refusal.bad_command
  }
}

fn find_machine(plan: Plan, text: Str) -> Name {
  if Name.of(text) is some(name) and plan.handfuls.has(name) { return name }
  fail Refusal.unknown_machine
}

fn describe_machine(live: Board, machine: Name) -> Text {
  failures = live.inquiry.failures_of(machine)
  status: Text = if live.quarantines.has(machine) {
    "quarantined"
  } else if failures.is_empty() {
    "ok"
  } else {
    "suspect failures={describe_failures(failures)}"
  }

  "{machine} handful={live.plan.handfuls[machine].join(",")} status={status}"
}

fn describe_quarantine(live: Board, machine: Name) -> Text {
  failures = describe_failures(live.quarantines.at(machine).failures)
  trial = live.trials.at(machine)
  "{machine} failures={failures} test-answers={trial.answers} test-failures={trial.failures}"
}

fn describe_failures(failures: Failures) -> Text {
  failures.map((worker, time) => "{worker}@{time}").join(",")
}

// The most exposed come first.
fn list_exposed(live: Board, machine: Name) -> List<Text> {
  lines = live.exposed_to(machine).map((other, shared) => {
    // `keeps` is how many workers are out of the machine's reach. The test worker has no stand-in.
    are_both_quarantined = live.quarantines.has(machine) and live.quarantines.has(other)
    keeps = if are_both_quarantined { 0 } else { live.plan.handfuls[other].size - shared.size }
    (keeps, "{other} shares={shared.join(",")} keeps={keeps}")
  })

  lines.sorted_by(((keeps, _)) => keeps).map(((_, line)) => line)
}

fn describe_warning(plan: Plan, machine: Name) -> Text {
  other = plan.warnings[machine]
  shared = plan.handfuls[machine].filter(worker => plan.handfuls[other].has(worker))
  "{machine} overlaps={other} shares={shared.join(",")}"
}

fn list_workers(live: Board) -> List<Text> {
  roster = live.roster
  var users = Map<Name, Int>()
  for _, handful in live.plan.handfuls {
    for worker in handful { users.increment(worker) }
  }

  users[roster.test_worker] = live.quarantines.size()

  // One that has been removed is listed until it has gone.
  var workers = Set.of(roster.names(:worker) + live.connected_workers())
  workers.swap_remove(roster.test_worker)
  (workers.keys().sorted() + [roster.test_worker]).map(worker => {
    status = live.worker_status(worker)
    "{worker} state={status.state.name} machines={users.get(worker) else 0} jobs={status.jobs}"
  })
}
