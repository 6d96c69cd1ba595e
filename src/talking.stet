// Which machines are talking to which workers. A machine is talking to a worker while that holds
// its message, and after the answer until the worker has survived it or gone. A failure is held
// against just those machines.
part of board

// Whether a worker has been heard from a second or more after this answer of its.
fn is_survived(answer: WorkerAnswer, links: Table<Name, Link>) -> Bool {
  links.get(answer.worker) is some(link) and link.heard_at - answer.answered_at >= aftermath
}

// The machines whose jobs a worker holds, or has answered without being heard from a second later.
fn Board.talkers(self, worker: Name) -> Set<Name> {
  claim every machine: Name { result.has(machine) == @is_talking(machine, worker) }

  just_answered = @last_answers.keys_where((_, answer) => {
    answer.worker == worker and not is_survived(answer, @links)
  })

  held = @links.at(worker).held.map(ticket => ticket.machine)
  prove every machine in just_answered { @is_talking(machine, worker) }
  prove every machine in held { @holds(worker, machine) }
  prove every ticket in @links.at(worker).held { held.has(ticket.machine) }
  prove every machine: Name {
    if @last_answers.get(machine) is some(answer)
        and answer.worker == worker
        and not @has_outlived(answer) {
      just_answered.has(machine)
    }
  }

  Set.of(held + just_answered)
}

// Returns the worker that last answered a machine, until that's known to have survived. Its next
// message goes to no other, even if it has to wait. So it endangers one worker at a time, and is
// there to be blamed if that one fails. The test worker doesn't hold a machine back in this way.
fn Board.still_talking_to(self, machine: Name) -> Name? {
  answer = try @last_answers.get(machine)
  if answer.worker == @test_worker { none } else { answer.worker }
}

fn Board.forget_survived_answers(edit self) {
  claim identical(@links, old @links)

  // An answer is remembered until its worker has been heard from a second later.
  claim every machine: Name {
    identical(@last_answers.get(machine), (old @last_answers).get(machine))
      or (not @last_answers.has(machine)
        and (old @last_answers).get(machine) is some(answer)
        and @has_outlived(answer))
  }

  survived = @last_answers.keys_where((_, answer) => is_survived(answer, @links))
  prove every machine in survived {
    @last_answers.get(machine) is some(answer) and @has_outlived(answer)
  }

  for machine in survived {
    invariant every other: Name {
      identical(@last_answers.get(other), (old @last_answers).get(other))
        or (not @last_answers.has(other) and survived.has(other))
    }

    @last_answers.remove(machine)
  }
}

// Call this before a worker goes, too, since what was heard from it goes with it.
fn Board.clear_harmless(edit self) {
  @inquiry.clear_harmless(answer => is_survived(answer, @links))
}

// ## The same, in the words of the claims

spec fn Board.holds(self, worker: Name, machine: Name) -> Bool {
  @links.get(worker) is some(link) and any ticket in link.held { ticket.machine == machine }
}

spec fn Board.is_talking(self, machine: Name, worker: Name) -> Bool {
  @holds(worker, machine)
    or (@last_answers.get(machine) is some(answer)
      and answer.worker == worker
      and not @has_outlived(answer))
}

spec fn Board.has_outlived(self, answer: WorkerAnswer) -> Bool {
  @links.get(answer.worker) is some(link) and link.heard_at - answer.answered_at >= 1s
}

// The same as talking, except that it lasts until the next tick.
spec fn Board.may_be_talking(self, machine: Name, worker: Name) -> Bool {
  @holds(worker, machine) or @last_answers.get(machine)?.worker == worker
}

// Whether each worker that's still connected has all the talkers that it had.
spec fn Board.ends_no_talk(self, before: Board) -> Bool {
  every machine: Name, worker: Name {
    if before.may_be_talking(machine, worker) and worker != @test_worker and @links.has(worker) {
      @may_be_talking(machine, worker)
    }
  }
}
