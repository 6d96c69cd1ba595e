// Giving up on a message that no worker has had room for, after `--patience`.
part of board

fn Board.note_room(edit self, now: MonotonicTime) {
  claim @has_only_moved_calls(old self)

  for worker in @links.keys_where((worker, _) => @has_room(worker)) {
    edit link = @links.at_to_edit(worker)

    // One that owes an answer may have hung, so its room counts only up to when it came to owe it.
    link.had_room_at = if link.owes_answer() { link.timer_start } else { now }
  }
}

// A message that a worker has room for is only waiting on the relay's own rules.
fn Board.is_out_of_patience(self, machine: Name, now: MonotonicTime) -> Bool {
  claim if result { @has_no_idle_worker(machine) }

  now - @calls.at(machine).waiting_since >= @timeouts.patience and @route(machine).all(worker => {
    link = @links.get(worker) else return true
    link.is_leaving or (link.owes_answer() and now - link.had_room_at >= @timeouts.patience)
  })
}

fn Board.expire_calls(edit self, edit tx: Tx, now: MonotonicTime) {
  claim @has_only_moved_calls(old self)

  // **Patience.** No message is given up on while a worker that it may use is idle.
  claim every machine: Name {
    if (old @calls).has(machine) and not @calls.has(machine) { @has_no_idle_worker(machine) }
  }

  // Waiting for its last worker doesn't use up the machine's patience.
  still_talking = @calls.keys_where((machine, call) => {
    call.place is not :held(_, _) and @still_talking_to(machine) is not none
  })

  for machine in still_talking { @calls.at_to_edit(machine).waiting_since = now }

  expired = @calls.keys_where((machine, call) => {
    call.place is not :held(_, _) and @is_out_of_patience(machine, now)
  })

  prove every machine in expired { not @is_held(machine) }
  prove every machine in expired { @has_no_idle_worker(machine) }
  for machine in expired {
    invariant @has_only_moved_calls(old self) and identical(@links, old @links)
    invariant every other: Name {
      if (old @calls).has(other) and not @calls.has(other) { expired.has(other) }
    }

    @abandon_call(edit tx, machine)
  }
}

spec fn Board.has_no_idle_worker(self, machine: Name) -> Bool {
  every worker: Name {
    if @may_use(machine, worker) and @links.get(worker) is some(link) {
      link.is_leaving or link.held.size > 0 or link.ping is not none
    }
  }
}
