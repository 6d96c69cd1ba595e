// Each machine's handful, and the warnings about them. A plan never changes, and a reload makes a
// new one.
import ./dealer { Dealer }
import ./roster { Name }

pub data Limits { handful_size: Size, overlap_limit: Size }

data Assignment { machine: Name, workers: List<Name> }

pub type Plan {
  pub readonly overlap_limit: Size,
  pub readonly handfuls: Map<Name, List<Name>>,
  // a machine, and one that it shares too many workers with
  pub readonly warnings: Map<Name, Name>,
}
  // If two handfuls overlap beyond the limit, there's a warning about both.
  claim every machine, handful in @handfuls {
    every other, theirs in @handfuls {
      if other != machine and overlap(handful, theirs) > @overlap_limit { @warnings.has(machine) }
    }
  }
  // Every warning is true.
  claim are_true(@warnings, @handfuls, @overlap_limit)

spec fn overlap(handful: [Name], other: [Name]) -> Int {
  handful.count(worker => other.has(worker))
}

// Gives every machine a handful, and keeps as much of its `earlier` one as it can.
pub fn deal(
  machines: [Name],
  workers: [Name],
  limits: Limits,
  earlier: Map<Name, List<Name>> = Map(),
) -> Plan {
  proved require workers.all_distinct(each => each)
  claim result.overlap_limit == limits.overlap_limit
  claim every machine: Name { result.handfuls.has(machine) == machines.has(machine) }

  // **Handfuls.** Each is the right number of different workers, from among those given.
  claim every _, handful in result.handfuls { is_handful(handful, workers, limits.handful_size) }

  // **No reshuffling.** A machine keeps all of its earlier workers that are left, unless handfuls
  // have become smaller.
  claim every machine, handful in result.handfuls {
    if earlier.get(machine) is some(before) { keeps(handful, before, workers) }
  }

  var kept = Map<Name, List<Size>>()
  for machine in machines {
    invariant every done, positions in kept {
      are_kept(positions, earlier.get(done) else [], workers, limits.handful_size)
    }

    kept[machine] = positions_to_keep(earlier.get(machine) else [], workers, limits.handful_size)
  }

  // The handfuls with the least left to choose go first, so that the others can avoid them.
  var dealer = Dealer(workers.size, limits.handful_size, limits.overlap_limit)
  var dealt = Map<Name, List<Name>>()
  for machine in machines.sorted_by(machine => -kept[machine].size) {
    invariant every done, handful in dealt {
      is_handful(handful, workers, limits.handful_size)
        and if earlier.get(done) is some(before) { keeps(handful, before, workers) }
    }

    dealt[machine] = names_at(dealer.deal(kept[machine]), workers)
  }

  Plan(Map.of(machines, machine => (machine, dealt[machine])), limits.overlap_limit)
}

pub spec fn is_handful(handful: [Name], workers: [Name], size: Int) -> Bool {
  handful.size == size
    and handful.all_distinct(each => each)
    and every worker in handful { workers.has(worker) }
}

pub spec fn keeps(handful: [Name], before: [Name], workers: [Name]) -> Bool {
  handful.size < before.size or every worker in before {
    if workers.has(worker) { handful.has(worker) }
  }
}

spec fn are_kept(positions: [Size], before: [Name], workers: [Name], size: Int) -> Bool {
  positions.size <= size
    and positions.all_distinct(each => each)
    and every at in positions { at < workers.size }
    and (size < before.size or every worker in before {
      if workers.has(worker) {
        any at in positions { workers[at] == worker }
      }
    })
}

// Returns where the earlier workers are in `workers`, up to `size` of them.
fn positions_to_keep(before: [Name], workers: [Name], size: Size) -> List<Size> {
  claim are_kept(result, before, workers, size)

  var positions = List<Size>()
  for i, worker in before {
    invariant positions.size <= i
      and positions.size <= size
      and positions.all_distinct(each => each)

    at = workers.find(worker) else continue
    if positions.size < size and not positions.has(at) { positions.push(at) }
  }

  positions
}

fn names_at(positions: [Size], workers: [Name]) -> List<Name> {
  proved require positions.all_distinct(each => each) and workers.all_distinct(each => each)
  claim is_handful(result, workers, positions.size)
  claim every at in positions { result.has(workers[at]) }

  positions.map(at => workers[at]).sorted()
}

pub fn Plan.new(take handfuls: Map<Name, List<Name>>, overlap_limit: Size) -> Plan {
  claim result.handfuls == handfuls and result.overlap_limit == overlap_limit

  // Comparing just the machines that have a worker in common is much quicker than every pair.
  workers = workers_in(handfuls)
  var warnings = Map<Name, Name>()
  for at, worker in workers {
    invariant every done in workers[..at] { cover(warnings, handfuls, overlap_limit, done) }

    warn_users_of(worker, handfuls, overlap_limit, edit warnings)
  }

  Plan { overlap_limit, handfuls, warnings }
}

spec fn are_true(warnings: Map<Name, Name>, handfuls: Map<Name, List<Name>>, limit: Int) -> Bool {
  every machine, other in warnings {
    other != machine
      and handfuls.get(machine) is some(handful)
      and handfuls.get(other) is some(theirs)
      and overlap(handful, theirs) > limit
  }
}

// Whether the warnings cover all the overlaps that this worker is part of.
spec fn cover(
  warnings: Map<Name, Name>,
  handfuls: Map<Name, List<Name>>,
  limit: Int,
  worker: Name,
) -> Bool {
  every machine, handful in handfuls {
    every other, theirs in handfuls {
      if other != machine
          and handful.has(worker)
          and theirs.has(worker)
          and overlap(handful, theirs) > limit {
        warnings.has(machine)
      }
    }
  }
}

fn warn_users_of(
  worker: Name,
  handfuls: Map<Name, List<Name>>,
  limit: Size,
  edit warnings: Map<Name, Name>,
) {
  proved require are_true(warnings, handfuls, limit)
  claim are_true(warnings, handfuls, limit) and cover(warnings, handfuls, limit, worker)
  claim every machine, _ in old warnings { warnings.has(machine) }

  users = users_of(worker, handfuls)
  for at, user in users {
    invariant every done in users[..at] {
      warnings.has(done.machine) or every other in users { not done.clashes_with(other, limit) }
    }

    if warnings.has(user.machine) { continue }
    other = users.first_where(other => user.clashes_with(other, limit)) else continue
    warnings[user.machine] = other.machine
  }
}

fn Assignment.clashes_with(self, other: Assignment, limit: Size) -> Bool {
  claim result == (other.machine != @machine and overlap(@workers, other.workers) > limit)

  @workers.count(worker => other.workers.has(worker)) > limit and other.machine != @machine
}

fn workers_in(handfuls: Map<Name, List<Name>>) -> List<Name> {
  claim every _, handful in handfuls {
    every worker in handful { result.has(worker) }
  }

  var workers = Set<Name>()
  for _, handful in handfuls { workers.extend(handful) }
  workers.keys()
}

fn users_of(worker: Name, handfuls: Map<Name, List<Name>>) -> List<Assignment> {
  claim every user in result { handfuls.get(user.machine) == user.workers }
  claim every machine, workers in handfuls {
    if workers.has(worker) { result.has(Assignment { machine, workers }) }
  }

  var users = List<Assignment>()
  for machine, workers in handfuls {
    if workers.has(worker) { users.push(Assignment { machine, workers }) }
  }

  users
}

// Returns the other machines that share workers with this one, each with the workers that it
// shares.
pub fn Plan.exposed_to(self, machine: Name) -> Map<Name, List<Name>> {
  require @handfuls.has(machine)
  claim every other: Name, worker: Name {
    (result.get(other) is some(shared) and shared.has(worker))
      == (other != machine
        and @handfuls[machine].has(worker)
        and @handfuls.get(other) is some(theirs)
        and theirs.has(worker))
  }

  claim every _, shared in result { not shared.is_empty() }

  handful = @handfuls[machine]
  var exposed = Map<Name, List<Name>>()
  for other, theirs in @handfuls {
    shared = theirs.filter(worker => handful.has(worker))
    if other != machine and not shared.is_empty() { exposed[other] = shared }
  }

  exposed
}
