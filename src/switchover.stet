// Putting a new roster into effect, in one step.
part of board

// This is woken whenever the roster has been replaced.
pub const roster_news = tasks.Notify.new()

// Fails if the roster in effect has withdrawn the caller's token.
pub fn check_token(caller: Caller) { shared_state.read(Live, live => live.roster.check(caller)) }

pub fn Board.switch_to(edit self, edit tx: Tx, next: Lineup) {
  require next.roster.test_worker == @test_worker
  claim identical(@roster, next.roster) and identical(@plan, next.plan)

  // **Nothing is forgotten,** no worker is dropped, and each keeps the jobs that it holds.
  claim @has_only_moved_calls(old self) and identical(@trials, old @trials)

  // **A machine whose token stays** keeps its seat, with any outcome, and its message.
  claim every machine: Name {
    if (old @seats).get(machine) is some(seat) and next.roster.gives(seat.token_hash, machine) {
      identical(@seats.get(machine), seat)
    } else {
      not @seats.has(machine)
    }
  }

  claim @keeps_calls(old self, next.roster)

  // **No message vanishes.** One that a reload drops is logged.
  claim @has_logged_ended_calls(old self)

  @unseat_withdrawn(edit tx, next.roster)
  @withdraw_calls(edit tx, next.roster)
  @dismiss_workers(edit tx, next.roster)
  @leave_stale_lines(next.plan)
  @roster = next.roster
  @plan = next.plan
  @line_up_unplaced(edit tx)
  tx.wake_all(roster_news)
}

// Whether each message whose token is in this roster is still there, and hasn't been withdrawn.
spec fn Board.keeps_calls(self, before: Board, next: Roster) -> Bool {
  every machine: Name {
    if before.calls.get(machine) is some(call) and next.gives(call.token_hash, machine) {
      @calls.get(machine)?.is_withdrawn == call.is_withdrawn
    }
  }
}

spec fn Board.has_logged_ended_calls(self, before: Board) -> Bool {
  every machine: Name {
    if before.calls.get(machine) is some(call) {
      @calls.has(machine) or @is_logged(machine, call.session)
    }
  }
}

spec fn Board.has_logged_only_ended_calls(self, before: Board) -> Bool {
  every machine: Name {
    @logged_drops.get(machine) == before.logged_drops.get(machine)
      or (before.calls.has(machine) and not @calls.has(machine))
  }
}

fn Board.unseat_withdrawn(edit self, edit tx: Tx, next: Roster) {
  claim every machine: Name {
    if (old @seats).get(machine) is some(seat) and next.gives(seat.token_hash, machine) {
      identical(@seats.get(machine), seat)
    } else {
      not @seats.has(machine)
    }
  }

  withdrawn = @seats.keys_where((machine, seat) => not next.gives(seat.token_hash, machine))
  prove every machine: Name {
    withdrawn.has(machine)
      == (@seats.get(machine) is some(seat) and not next.gives(seat.token_hash, machine))
  }

  for i, machine in withdrawn {
    invariant every other: Name {
      identical(
        @seats.get(other),
        if withdrawn[..i].has(other) { none } else { (old @seats).get(other) },
      )
    }

    @unseat(edit tx, machine)
    wake(edit tx, machine)
  }
}

fn Board.withdraw_calls(edit self, edit tx: Tx, next: Roster) {
  proved require every machine: Name {
    if @seats.get(machine) is some(seat) { next.gives(seat.token_hash, machine) }
  }

  claim @has_only_moved_calls(old self) and @keeps_calls(old self, next)
  claim @has_logged_ended_calls(old self) and @has_logged_only_ended_calls(old self)
  claim every machine: Name { identical(@seats.get(machine), (old @seats).get(machine)) }
  claim every machine: Name {
    if @calls.get(machine) is some(call) {
      call.is_withdrawn or next.gives(call.token_hash, machine)
    }
  }

  withdrawn = @calls.keys_where((machine, call) => not next.gives(call.token_hash, machine))
  prove every machine in withdrawn {
    @calls.get(machine) is some(call) and not next.gives(call.token_hash, machine)
  }

  prove every machine: Name {
    withdrawn.has(machine)
      == (@calls.get(machine) is some(call) and not next.gives(call.token_hash, machine))
  }

  for i, machine in withdrawn {
    invariant every other in withdrawn { @has_no_seated_sender(other) }
    invariant every other: Name {
      if withdrawn[..i].has(other) {
        @calls.get(other)?.is_withdrawn != false
      } else {
        identical(@calls.get(other), (old @calls).get(other))
      }
    }

    @withdraw_call(edit tx, machine)
  }
}

spec fn Board.has_no_seated_sender(self, machine: Name) -> Bool {
  if @calls.get(machine) is some(call) { @seats.get(machine)?.session != call.session }
}

// A message that a worker holds stays on the board, so that a failure still counts against it.
fn Board.withdraw_call(edit self, edit tx: Tx, machine: Name) {
  proved require @has_no_seated_sender(machine)
  claim @has_only_moved_calls(old self) and @calls.get(machine)?.is_withdrawn != false
  claim @has_logged_ended_calls(old self) and @has_logged_only_ended_calls(old self)
  claim every other: Name {
    other == machine or identical(@calls.get(other), (old @calls).get(other))
  }

  if @calls.at(machine).place is :held(_, _) {
    @calls.at_to_edit(machine).is_withdrawn = true
  } else {
    @abandon_call(edit tx, machine)
  }
}

// They leave as if they had said goodbye, except that they haven't been heard from.
fn Board.dismiss_workers(edit self, edit tx: Tx, next: Roster) {
  claim @has_only_moved_calls(old self)
  claim identical(@calls, old @calls) and identical(@seats, old @seats)
  claim every worker: Name {
    @links.get(worker)?.is_leaving == (old @links).get(worker)
        .map(link => link.is_leaving or not next.gives(link.token_hash, worker))
      and @links.get(worker)?.token_hash == (old @links).get(worker)?.token_hash
  }

  withdrawn = @links.keys_where((worker, link) => not next.gives(link.token_hash, worker))
  prove every worker: Name {
    withdrawn.has(worker)
      == (@links.get(worker) is some(link) and not next.gives(link.token_hash, worker))
  }

  for i, worker in withdrawn {
    invariant every other: Name {
      @links.get(other)?.is_leaving
          == (old @links).get(other).map(link => link.is_leaving or withdrawn[..i].has(other))
        and @links.get(other)?.token_hash == (old @links).get(other)?.token_hash
    }

    edit link = @links.at_to_edit(worker)
    link.is_leaving = true
    link.has_news = true
    wake(edit tx, worker)
  }
}

// A message keeps its place in line if that worker can still take it.
fn Board.leave_stale_lines(edit self, next: Plan) {
  claim @has_same_calls(old self) and @has_only_moved_calls(old self)
  claim every machine: Name, worker: Name {
    if @is_in_line(machine, worker) { @can_still_take(worker, machine, next) }
  }

  queued = @calls.keys_where((_, call) => call.place is :queued(_, _))
  prove every machine: Name, worker: Name {
    if @is_in_line(machine, worker) { queued.has(machine) }
  }

  for i, machine in queued {
    invariant every other: Name, worker: Name {
      if @is_in_line(other, worker) {
        queued.has(other) and (not queued[..i].has(other) or @can_still_take(worker, other, next))
      }
    }

    @leave_stale_lines_of(machine, next)
  }
}

fn Board.leave_stale_lines_of(edit self, machine: Name, next: Plan) {
  claim @has_same_calls(old self) and @has_only_moved_calls(old self)
  claim every other: Name {
    other == machine or identical(@calls.get(other), (old @calls).get(other))
  }

  claim every worker: Name {
    if @is_in_line(machine, worker) {
      (old self).is_in_line(machine, worker) and @can_still_take(worker, machine, next)
    }
  }

  place = @calls.at(machine).place.keep_lines(worker => @can_still_take(worker, machine, next))
  @calls.at_to_edit(machine).place = place
}

fn Board.can_still_take(self, worker: Name, machine: Name, next: Plan) -> Bool {
  @links.get(worker)?.is_leaving == false
    and (@quarantines.has(machine)
      or (next.handfuls.get(machine) is some(handful) and handful.has(worker)))
}
