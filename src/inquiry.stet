// Works out which machine is behind a run of worker failures. Every machine that was talking to a
// failed worker is a suspect, until a worker answers it and survives. Handfuls overlap little, so
// the suspects scatter, and the next failure has only the culprit in common with the first.
import shared_state { Table, Visitor }
import server/store
import ./roster { Name }

// A worker may crash or hang just after an answer. It has survived one only once it's heard from
// this much later, and until then the machine is still talking to it.
pub const aftermath = 1s

// However many suspects are level, they're tried in at most this many groups. Each group takes a
// worker over a second, and each failure leaves only its own group in the tie.
const max_groups = 8

// Suspects may be tried together only if they're level, or a failure would single out whichever
// happened to be ahead.
pub data Tie { strikes: Int, group_size: Int }

// A worker's answer to a machine.
pub data WorkerAnswer { worker: Name, answered_at: MonotonicTime }

// The workers that failed while a machine was talking to them, each with its latest failure. One
// worker may just be flaky, so it counts once however often it fails.
pub type Failures = Map<Name, Moment>

// Only an inquiry can make one, or the store, which tests the claim as it reads.
pub type Quarantine { pub readonly failures: Failures }
  // **Evidence.** Quarantine takes the failures of at least two different workers.
  claim @failures.size >= 2

pub Quarantine is store.Row

pub data Verdict { machine: Name, quarantine: Quarantine }

data Suspect {
  failures: Failures,
  strikes: Int,                  // how many failures it was at, counting repeats
  latest: Int,                   // the number of its latest failure
  answer: WorkerAnswer? = none,  // its first after that
  peers: Int,                    // how many were level at that failure, counting itself
}

pub type Inquiry { suspects: Table<Name, Suspect> = Table(), pub readonly failure_count: Int = 0 }
  // Nothing but a failure adds to the evidence.
  claim every method except [record_failure] {
    every machine: Name, worker: Name {
      if @blames(machine, worker) { (old self).blames(machine, worker) }
    }
  }

pub fn Inquiry.new() -> Inquiry { Inquiry {} }

pub fn Inquiry.visit_tables(edit self, edit visitor: Visitor) { @suspects.visit(edit visitor) }

pub fn Inquiry.failures_of(self, machine: Name) -> Failures {
  if @suspects.get(machine) is some(suspect) { suspect.failures } else { Map() }
}

// Returns the `failure_count` as of the latest failure that's held against this machine.
pub fn Inquiry.latest_failure(self, machine: Name) -> Int? { @suspects.get(machine)?.latest }

// Whether there's enough evidence against this machine, but the pattern fitted another as well.
pub fn Inquiry.is_tied(self, machine: Name) -> Bool {
  @suspects.get(machine) is some(suspect) and suspect.failures.size >= 2
}

pub fn Inquiry.tied_suspects(self) -> List<Name> {
  @suspects.keys_where((machine, _) => @is_tied(machine))
}

pub fn Inquiry.tie_of(self, machine: Name) -> Tie? {
  if not @is_tied(machine) { return none }
  suspect = @suspects.at(machine)
  Tie { strikes: suspect.strikes, group_size: suspect.peers.ceil_div(max_groups) }
}

// Records that a worker failed while `talkers` were talking to it. Returns the machine to
// quarantine, if the pattern points to just one.
pub fn Inquiry.record_failure(
  edit self,
  worker: Name,
  talkers: Set<Name>,
  now: Moment,
) -> Verdict? {
  // A failure is held against a machine only if that was talking to the worker.
  claim every machine: Name, failed: Name {
    if @blames(machine, failed) {
      (old self).blames(machine, failed) or (failed == worker and talkers.has(machine))
    }
  }

  claim if result is some(verdict) {
    talkers.has(verdict.machine) and every failed, _ in verdict.quarantine.failures {
      failed == worker or (old self).blames(verdict.machine, failed)
    }
  }

  // A machine is quarantined exactly when two workers have failed under it, and any other talker
  // with that much against it was at fewer failures. Repeats count in that comparison, or in a
  // crowded pool new bystanders could keep drawing level with the culprit.
  claim every machine in talkers {
    (result?.machine == machine)
      == ((old self).has_case_after(machine, worker) and every other in talkers {
        other == machine
          or not (old self).has_case_after(other, worker)
          or (old self).strikes_of(other) < (old self).strikes_of(machine)
      })
  }

  // **Bystanders.** A machine isn't quarantined while another has been at all of its failures.
  claim every culprit in talkers {
    every other: Name {
      if other != culprit and (old self).overshadows(culprit, other) { result?.machine != other }
    }
  }

  @failure_count += 1
  levels = @count_by_strikes(talkers)
  var accused = Map<Name, Int>()
  for machine in talkers {
    invariant every other: Name {
      if talkers.has(other) and not _rest.has(other) {
        accused.has(other) == (old self).has_case_after(other, worker)
          and if accused.has(other) {
            accused[other] == (old self).strikes_of(other) + 1
              and @suspects.get(other) is some(suspect)
              and suspect.failures.size >= 2
          }
      } else {
        not accused.has(other) and identical(@suspects.get(other), (old @suspects).get(other))
      }
    }

    invariant every other: Name, failed: Name {
      if @blames(other, failed) {
        (old self).blames(other, failed) or (failed == worker and talkers.has(other))
      }
    }

    var failures = @failures_of(machine)
    failures[worker] = now
    strikes = (@suspects.get(machine)?.strikes else 0) + 1
    peers = levels[strikes - 1]
    if failures.size >= 2 { accused[machine] = strikes }
    @suspects.put(machine, Suspect { failures, strikes, latest: @failure_count, peers })
  }

  machine = try sole_leader(accused)
  failures = @failures_of(machine)
  @strike_out(failures)
  Verdict { machine, quarantine: Quarantine { failures } }
}

pub spec fn Inquiry.blames(self, machine: Name, worker: Name) -> Bool {
  @suspects.get(machine) is some(suspect) and suspect.failures.has(worker)
}

spec fn Inquiry.strikes_of(self, machine: Name) -> Int { @suspects.get(machine)?.strikes else 0 }

fn Inquiry.count_by_strikes(self, machines: Set<Name>) -> Map<Int, Int> {
  var counts = Map<Int, Int>()
  for machine in machines { counts.increment(@suspects.get(machine)?.strikes else 0) }
  counts
}

// Whether two different workers will have failed under this machine, once this one has.
spec fn Inquiry.has_case_after(self, machine: Name, worker: Name) -> Bool {
  suspect = @suspects.get(machine) else return false
  suspect.failures.size >= if suspect.failures.has(worker) { 2 } else { 1 }
}

spec fn Inquiry.overshadows(self, culprit: Name, other: Name) -> Bool {
  @strikes_of(culprit) >= @strikes_of(other) and every worker: Name {
    if @blames(other, worker) { @blames(culprit, worker) }
  }
}

fn sole_leader(strikes: Map<Name, Int>) -> Name? {
  claim if result is some(machine) { strikes.has(machine) }
  claim every machine, count in strikes {
    (result == machine) == every other, theirs in strikes { other == machine or theirs < count }
  }

  most = try strikes.values().max()
  [leader] = strikes.keys().filter(machine => strikes[machine] == most) else return none
  leader
}

// These failures have been explained, so they no longer count against anyone.
fn Inquiry.strike_out(edit self, explained: Failures) {
  claim every machine: Name, worker: Name {
    if @blames(machine, worker) { (old self).blames(machine, worker) }
  }

  for machine in @suspects.keys() {
    edit suspect = @suspects.at_to_edit(machine)
    suspect.failures.retain((worker, _) => not explained.has(worker))
    suspect.strikes = suspect.failures.size  // Any of its repeats may have been explained too.
    if suspect.failures.is_empty() { @suspects.remove(machine) }
  }
}

pub fn Inquiry.record_answer(edit self, machine: Name, answer: WorkerAnswer) {
  edit suspect = @suspects.get_to_edit(machine) else return
  if suspect.answer is none { suspect.answer = answer }
}

pub fn Inquiry.forget_answer(edit self, machine: Name) {
  edit suspect = @suspects.get_to_edit(machine) else return
  suspect.answer = none
}

// Visits the answers that would clear a suspect, if their workers survived them.
pub fn Inquiry.each_answer(self, visit: fn(WorkerAnswer)) {
  @suspects.each((_, suspect) => if suspect.answer is some(answer) { visit(answer) })
}

// Clears each suspect whose worker has answered it and survived.
pub fn Inquiry.clear_harmless(edit self, is_survived: fn(WorkerAnswer) -> Bool) {
  @suspects.retain((_, suspect) => not (suspect.answer is some(answer) and is_survived(answer)))
}
