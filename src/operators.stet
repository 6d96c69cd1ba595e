// An operator's connection. Each reply is `ERR reason`, or `OK n` followed by n lines.
import shared_state
import server/listener
import ./board { Board, Live }
import ./inquiry { Failures }
import ./plan { Plan }
import ./roster { Name }

const max_line_size = 1_024

table Refusal     | word: Str {
  bad_command     | "bad-command"
  unknown_machine | "unknown-machine"
}

pub fn serve(edit connection: listener.Connection) {
  connection.idle_timeout = 1h
  loop {
    connection.mark_idle()
    line = connection.read_line(max_line_size).utf8_lossy()
    reply = listing(shared_state.read(Live, live => run(live, line))) catch refusal {
      "ERR {refusal.word}\n"
    }

    connection.send(reply)
  }
}

fn listing(lines: [Text]) -> Text {
  var reply = "OK {lines.size}\n"
  for line in lines { reply.add("{line}\n") }
  reply
}

fn run(live: Board, line: Str) -> List<Text> {
  plan = live.plan
  match line.words().list() {
    ["MACHINES"] => plan.handfuls.keys().map(machine => describe_machine(live, machine))
    ["MACHINE", name] => [describe_machine(live, find_machine(plan, name))]
    ["QUARANTINED"] =>
      live.quarantines.keys().sorted().map(machine => describe_quarantine(live, machine))
    ["EXPOSED", name] => list_exposed(plan, find_machine(plan, name))
    ["WARNINGS"] => plan.warnings.keys().sorted().map(machine => describe_warning(plan, machine))
    else => fail Refusal.bad_command
  }
}

fn find_machine(plan: Plan, text: Str) -> Name {
  if Name.of(text) is some(name) and plan.handfuls.has(name) { return name }
  fail Refusal.unknown_machine
}

fn describe_machine(live: Board, machine: Name) -> Text {
  failures = live.inquiry.failures_of(machine)
  status: Text = if live.quarantines.has(machine) {
    "quarantined"
  } else if failures.is_empty() {
    "ok"
  } else {
    "suspect failures={describe_failures(failures)}"
  }

  "{machine} handful={live.plan.handfuls[machine].join(",")} status={status}"
}

fn describe_quarantine(live: Board, machine: Name) -> Text {
  "{machine} failures={describe_failures(live.quarantines.at(machine).failures)}"
}

fn describe_failures(failures: Failures) -> Text {
  failures.map((worker, time) => "{worker}@{time}").join(",")
}

// The most exposed come first. `keeps` is how many workers are out of the machine's reach.
fn list_exposed(plan: Plan, machine: Name) -> List<Text> {
  exposed = plan.exposed_to(machine).entry_list().sorted_by(entry => -entry.value.size)
  exposed.map(entry => {
    keeps = plan.handfuls[entry.key].size - entry.value.size
    "{entry.key} shares={entry.value.join(",")} keeps={keeps}"
  })
}

fn describe_warning(plan: Plan, machine: Name) -> Text {
  other = plan.warnings[machine]
  shared = plan.handfuls[machine].filter(worker => plan.handfuls[other].has(worker))
  "{machine} overlaps={other} shares={shared.join(",")}"
}
