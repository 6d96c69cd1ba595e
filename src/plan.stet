// Each machine's handful, and the warnings about them. A plan is made at startup, and never
// changes.
import ./dealer { Dealer }
import ./roster { Name }

pub data Limits { handful_size: Size, overlap_limit: Size }

data Assignment { machine: Name, workers: List<Name> }

pub type Plan {
  pub readonly overlap_limit: Size,
  pub readonly handfuls: Map<Name, List<Name>>,
  // a machine, and one that it shares too many workers with
  pub readonly warnings: Map<Name, Name>,
}
  // If two handfuls overlap beyond the limit, there's a warning about both.
  claim every machine, handful in @handfuls {
    every other, theirs in @handfuls {
      if other != machine and overlap(handful, theirs) > @overlap_limit { @warnings.has(machine) }
    }
  }
  // Every warning is true.
  claim are_true(@warnings, @handfuls, @overlap_limit)

spec fn overlap(handful: [Name], other: [Name]) -> Int {
  handful.count(worker => other.has(worker))
}

// Gives every machine a handful, and keeps as much of its `earlier` one as it can.
pub fn deal(
  machines: [Name],
  workers: [Name],
  limits: Limits,
  earlier: Map<Name, List<Name>> = Map(),
) -> Plan {
  var kept = Map<Name, List<Size>>()
  for machine in machines {
    remaining = (earlier.get(machine) else []).filter_map(worker => workers.find(worker))
    kept[machine] = remaining.first_items(limits.handful_size).map(i => Size(i))
  }

  // The handfuls with the least left to choose go first, so that the others can avoid them.
  var dealer = Dealer(workers.size, limits.handful_size, limits.overlap_limit)
  var dealt = Map<Name, List<Name>>()
  for machine in machines.sorted_by(machine => -kept[machine].size) {
    dealt[machine] = dealer.deal(kept[machine]).map(i => workers[i]).sorted()
  }

  Plan(Map.of(machines, machine => (machine, dealt[machine])), limits.overlap_limit)
}

pub fn Plan.new(take handfuls: Map<Name, List<Name>>, overlap_limit: Size) -> Plan {
  claim result.handfuls == handfuls and result.overlap_limit == overlap_limit

  // Comparing just the machines that have a worker in common is much quicker than every pair.
  workers = workers_in(handfuls)
  var warnings = Map<Name, Name>()
  for at, worker in workers {
    invariant every done in workers[..at] { cover(warnings, handfuls, overlap_limit, done) }

    warn_users_of(worker, handfuls, overlap_limit, edit warnings)
  }

  Plan { overlap_limit, handfuls, warnings }
}

spec fn are_true(warnings: Map<Name, Name>, handfuls: Map<Name, List<Name>>, limit: Int) -> Bool {
  every machine, other in warnings {
    other != machine
      and handfuls.get(machine) is some(handful)
      and handfuls.get(other) is some(theirs)
      and overlap(handful, theirs) > limit
  }
}

// Whether the warnings cover all the overlaps that this worker is part of.
spec fn cover(
  warnings: Map<Name, Name>,
  handfuls: Map<Name, List<Name>>,
  limit: Int,
  worker: Name,
) -> Bool {
  every machine, handful in handfuls {
    every other, theirs in handfuls {
      if other != machine
          and handful.has(worker)
          and theirs.has(worker)
          and overlap(handful, theirs) > limit {
        warnings.has(machine)
      }
    }
  }
}

fn warn_users_of(
  worker: Name,
  handfuls: Map<Name, List<Name>>,
  limit: Size,
  edit warnings: Map<Name, Name>,
) {
  proved require are_true(warnings, handfuls, limit)
  claim are_true(warnings, handfuls, limit) and cover(warnings, handfuls, limit, worker)
  claim every machine, _ in old warnings { warnings.has(machine) }

  users = users_of(worker, handfuls)
  for at, user in users {
    invariant every done in users[..at] {
      warnings.has(done.machine) or every other in users { not done.clashes_with(other, limit) }
    }

    if warnings.has(user.machine) { continue }
    other = users.first_where(other => user.clashes_with(other, limit)) else continue
    warnings[user.machine] = other.machine
  }
}

fn Assignment.clashes_with(self, other: Assignment, limit: Size) -> Bool {
  claim result == (other.machine != @machine and overlap(@workers, other.workers) > limit)

  @workers.count(worker => other.workers.has(worker)) > limit and other.machine != @machine
}

fn workers_in(handfuls: Map<Name, List<Name>>) -> List<Name> {
  claim every _, handful in handfuls {
    every worker in handful { result.has(worker) }
  }

  var workers = Set<Name>()
  for _, handful in handfuls { workers.extend(handful) }
  workers.keys()
}

fn users_of(worker: Name, handfuls: Map<Name, List<Name>>) -> List<Assignment> {
  claim every user in result { handfuls.get(user.machine) == user.workers }
  claim every machine, workers in handfuls {
    if workers.has(worker) { result.has(Assignment { machine, workers }) }
  }

  var users = List<Assignment>()
  for machine, workers in handfuls {
    if workers.has(worker) { users.push(Assignment { machine, workers }) }
  }

  users
}

// Returns the other machines that share workers with this one, each with the workers that it
// shares.
pub fn Plan.exposed_to(self, machine: Name) -> Map<Name, List<Name>> {
  require @handfuls.has(machine)
  claim every other: Name, worker: Name {
    (result.get(other) is some(shared) and shared.has(worker))
      == (other != machine
        and @handfuls[machine].has(worker)
        and @handfuls.get(other) is some(theirs)
        and theirs.has(worker))
  }

  claim every _, shared in result { not shared.is_empty() }

  handful = @handfuls[machine]
  var exposed = Map<Name, List<Name>>()
  for other, theirs in @handfuls {
    shared = theirs.filter(worker => handful.has(worker))
    if other != machine and not shared.is_empty() { exposed[other] = shared }
  }

  exposed
}
