// Going into and out of quarantine. Both take effect at once, and are saved in the background, so
// that a broken disk doesn't leave a culprit with its handful.
part of board

pub const quarantine_news = tasks.Notify.new()

// How a machine has done on the test worker, since the relay started.
pub data Trial { answers: Int = 0, failures: Int = 0, run: Run? = none }

pub type RunLength = Int where it >= 1

// The test worker's answers to a machine since the last failure. It stops at `release_after`, so
// that a machine doesn't put off its release by going on sending.
pub data Run { length: RunLength, first_at: MonotonicTime, last_at: MonotonicTime }

fn Trial.count_answer(edit self, now: MonotonicTime, release_after: RunLength?) {
  @answers += 1
  goal = release_after else return
  length = @run?.length else 0
  if length == goal { return }
  @run = Run { length: length + 1, first_at: @run?.first_at else now, last_at: now }
}

fn Trial.count_failure(edit self) {
  @failures += 1
  @run = none
}

spec fn Board.run_length(self, machine: Name) -> Int {
  if @trials.get(machine) is some(trial) and trial.run is some(run) { run.length } else { 0 }
}

spec fn Board.has_earned_release(self, machine: Name) -> Bool {
  @release_after is some(goal) and @run_length(machine) >= goal
}

// Whether each trial is as it was, or else has no run.
spec fn Board.adds_to_no_run(self, before: Board) -> Bool {
  every machine: Name {
    @run_length(machine) == 0 or identical(@trials.get(machine), before.trials.get(machine))
  }
}

fn Board.quarantine(edit self, edit tx: Tx, verdict: Verdict) {
  claim @run_length(verdict.machine) == 0

  @leave_all_lines(verdict.machine)  // Dropping the failed worker then finds it a new place.
  @quarantines.put(verdict.machine, verdict.quarantine)
  @trials.put(verdict.machine, Trial {})
  @note_quarantine_edit(edit tx)
  failed = verdict.quarantine.failures.keys().join(",")
  tx.log_after_commit("quarantined {verdict.machine}, after the failures of {failed}")
}

// Returns false if the machine isn't in quarantine.
pub fn Board.release(edit self, edit tx: Tx, machine: Name) -> Bool {
  claim result == (old @quarantines).has(machine) and not @quarantines.has(machine)
  claim every other: Name {
    other == machine or identical(@quarantines.get(other), (old @quarantines).get(other))
  }

  claim every other: Name {
    other == machine or identical(@trials.get(other), (old @trials).get(other))
  }

  if not @quarantines.has(machine) { return false }
  @leave_all_lines(machine)
  @quarantines.remove(machine)
  @trials.remove(machine)
  @note_quarantine_edit(edit tx)

  if @calls.get(machine) is some(call) and call.place is :unplaced {
    if @tries_left(machine) > 0 {
      @join_line(edit tx, machine)
    } else {
      @finish(edit tx, machine, :crashed)  // It had only its try on the test worker left.
    }
  }

  true
}

// Returns the machines that were in quarantine, in order.
pub fn Board.release_all(edit self, edit tx: Tx) -> List<Name> {
  claim every machine: Name {
    result.has(machine) == (old @quarantines).has(machine) and not @quarantines.has(machine)
  }

  var machines = @quarantines.keys()
  prove every machine: Name { machines.has(machine) == @quarantines.has(machine) }
  machines.sort()
  for i, machine in machines {
    invariant every other: Name {
      @quarantines.has(other) == ((old @quarantines).has(other) and not machines[..i].has(other))
    }

    _ = @release(edit tx, machine)
  }

  machines
}

// Whether the test worker may have hung within a second of this run's first answer. A machine that
// hangs each worker can get any number of answers before that shows. The last answer isn't held to
// this, or a test worker that's slow over its next job would make every release late.
fn Board.may_have_hung(self, run: Run) -> Bool {
  @links.get(@test_worker) is some(link) and link.heard_at - run.first_at < aftermath
}

spec fn Board.is_due_release(self, machine: Name, now: MonotonicTime) -> Bool {
  @trials.get(machine) is some(trial)
    and trial.run is some(run)
    and @release_after == run.length
    and now - run.last_at > 1s
    and if @links.get(@test_worker) is some(link) { link.heard_at - run.first_at >= 1s }
}

// Releases the machines whose runs are complete. That waits a second, since the last message may
// yet crash the test worker.
fn Board.release_earned(edit self, edit tx: Tx, now: MonotonicTime) {
  claim every machine: Name {
    if (old self).is_due_release(machine, now) {
      not @quarantines.has(machine)
    } else {
      identical(@quarantines.get(machine), (old @quarantines).get(machine))
    }
  }

  goal = @release_after else return
  earned = @trials.keys_where((_, trial) => {
    trial.run is some(run)
      and run.length == goal
      and now - run.last_at > aftermath
      and not @may_have_hung(run)
  })

  prove every machine in earned { @is_due_release(machine, now) }
  prove every machine: Name { earned.has(machine) == @is_due_release(machine, now) }
  for i, machine in earned {
    invariant every other: Name {
      identical(
        @quarantines.get(other),
        if earned[..i].has(other) { none } else { (old @quarantines).get(other) },
      )
    }

    _ = @release(edit tx, machine)
    tx.log_after_commit("released {machine}, after {goal} test answers")
  }
}

fn Board.note_quarantine_edit(edit self, edit tx: Tx) {
  @quarantine_edits += 1
  tx.wake_all(quarantine_news)
}

pub fn Board.mark_saved(edit self, edit tx: Tx, edits: Int) {
  @saved_edits = edits
  tx.wake_all(quarantine_news)
}

pub fn Board.all_quarantines(self) -> Map<Name, Quarantine> {
  claim every machine: Name { identical(result.get(machine), @quarantines.get(machine)) }

  var all = Map<Name, Quarantine>()
  machines = @quarantines.keys()
  prove every machine: Name { machines.has(machine) == @quarantines.has(machine) }
  for machine in machines {
    invariant every done: Name {
      if all.has(done) { identical(all.get(done), @quarantines.get(done)) }
    }

    all[machine] = @quarantines.at(machine)
  }

  all
}
