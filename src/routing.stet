// Which worker each message goes to.
part of board

spec fn Board.may_use(self, machine: Name, worker: Name) -> Bool {
  if @quarantines.has(machine) {
    worker == @test_worker
  } else {
    @plan.handfuls.get(machine) is some(handful) and handful.has(worker)
  }
}

// The workers that may see a machine's messages.
fn Board.route(self, machine: Name) -> List<Name> {
  claim if @quarantines.has(machine) {
    result == [@test_worker]
  } else {
    @plan.handfuls.get(machine) == result
  }

  if @quarantines.has(machine) { [@test_worker] } else { @plan.handfuls[machine] }
}

// Returns the next worker whose line a message should join. A suspect tries a worker that hasn't
// failed under it, since that's what tells suspects apart.
fn Board.choose_worker(self, machine: Name) -> Name? {
  claim if result is some(worker) and @last_answers.get(machine) is some(answer) {
    answer.worker == worker or answer.worker == @test_worker
  }

  claim if result is some(worker) {
    @may_use(machine, worker) and @calls.get(machine)?.is_withdrawn == false
  }

  call = @calls.at(machine)
  if call.is_withdrawn { return none }
  last_worker = @still_talking_to(machine)
  failures = @inquiry.failures_of(machine)
  tie = @turn_needed(machine)
  @route(machine)
    .filter(worker => not call.place.lines().has(worker))
    .filter(worker => last_worker is none or last_worker == worker)
    .filter(worker => @links.get(worker) is some(link) and not link.is_leaving)
    .filter(worker => @links.at(worker).is_open_to(tie, @stopwatch.now))
    .min_by(worker => (failures.has(worker), @links.at(worker).load()))
}

// Whether at most messages have moved: the evidence is the same, and so is who is talking to
// which worker.
spec fn Board.has_only_moved_calls(self, before: Board) -> Bool {
  identical(@inquiry, before.inquiry)
    and identical(@quarantines, before.quarantines)
    and identical(@last_answers, before.last_answers)
    and every machine: Name { @is_held(machine) == before.is_held(machine) }
    and every worker: Name {
      identical(@links.get(worker)?.held, before.links.get(worker)?.held)
    }
}

// Whether no message has begun or ended.
spec fn Board.has_same_calls(self, before: Board) -> Bool {
  identical(@seats, before.seats)
    and every machine: Name { @calls.has(machine) == before.calls.has(machine) }
}

// Puts a call in line for one more worker, if the machine has one that's up.
fn Board.join_line(edit self, edit tx: Tx, machine: Name) {
  proved require not @is_held(machine)
  claim @has_same_calls(old self)
  claim every other: Name {
    other == machine or identical(@calls.get(other), (old @calls).get(other))
  }

  claim @has_only_moved_calls(old self)

  worker = @choose_worker(machine) else return
  var workers = copy @calls.at(machine).place.lines()
  workers.push(worker)
  job = if @calls.at(machine).place is :queued(_, id) { id } else { @new_id() }
  @calls.at_to_edit(machine).place = :queued(workers, job)
  tie = @turn_needed(machine)
  edit link = @links.at_to_edit(worker)
  link.line.push_back(Ticket { machine, job })
  if tie is some(needed) { link.join_turn(needed, @stopwatch.now) }

  // Only this call and this link's line have changed.
  prove every other: Name {
    identical(@links.get(other)?.held, (old @links).get(other)?.held)
  }

  prove @is_in_line(machine, worker) and (old @calls).has(machine)
  prove every other: Name {
    other == machine or identical(@calls.get(other), (old @calls).get(other))
  }

  @alert(edit tx, worker)
}

// Call this before a machine's route changes. Its tickets stay in the lines, and will be skipped.
fn Board.leave_all_lines(edit self, machine: Name) {
  claim @calls.get(machine)?.place is not some(:queued(_, _))
  claim every other: Name {
    other == machine or identical(@calls.get(other), (old @calls).get(other))
  }

  claim @has_same_calls(old self) and @has_only_moved_calls(old self)

  if edit @calls.get_to_edit(machine) is some(call) and call.place is :queued(_, _) {
    call.place = :unplaced
  }
}

// Each of these calls joins one more line, and those that have waited longest go first.
fn Board.line_up(edit self, edit tx: Tx, machines: [Name]) {
  proved require every machine in machines { not @is_held(machine) }
  claim @has_same_calls(old self)
  claim @has_only_moved_calls(old self)

  for machine in machines.sorted_by(machine => (@calls.at(machine).waiting_since, machine)) {
    @join_line(edit tx, machine)
  }
}

fn Board.line_up_unplaced(edit self, edit tx: Tx) {
  claim @has_same_calls(old self)
  claim @has_only_moved_calls(old self)

  ready = @calls.keys_where((machine, call) => {
    call.place is :unplaced and @choose_worker(machine) is not none
  })

  @line_up(edit tx, ready)
}

// The worker that looked best may be slow or frozen, and a better one may have come since. So a
// message that's kept waiting joins another line at each tick.
fn Board.spread_calls(edit self, edit tx: Tx, now: MonotonicTime) {
  claim @has_same_calls(old self)
  claim @has_only_moved_calls(old self)

  kept_waiting = @calls.keys_where((machine, call) => {
    call.place is :queued(_, _)
      and @choose_worker(machine) is some(worker)
      and now - call.waiting_since >= @wait_before_spreading(machine, worker)
  })

  @line_up(edit tx, kept_waiting)
}

// A culprit that went straight back to the one worker that it has crashed would never be caught.
fn Board.wait_before_spreading(self, machine: Name, worker: Name) -> Duration {
  is_repeat = @inquiry.failures_of(machine).keys() == [worker]
  if is_repeat { @timeouts.patience / 2 } else { tick_interval }
}

// No call waits for this worker any more, though each keeps its place in any other lines. The
// tickets stay in the worker's line, and will be skipped.
fn Board.stop_waiting_for(edit self, worker: Name) {
  claim @has_same_calls(old self)
  claim @has_only_moved_calls(old self)

  for machine in @calls.keys_where((_, call) => call.place.lines().has(worker)) {
    edit call = @calls.at_to_edit(machine)
    call.place = call.place.keep_lines(other => other != worker)
  }
}

// How many more times a message may be handed out. It gets a try for each worker in its machine's
// handful, and one on the test worker, which is its last.
fn Board.tries_left(self, machine: Name) -> Int {
  call = @calls.at(machine)
  if call.is_withdrawn { return 0 }
  if @quarantines.has(machine) { 1 } else { @plan.handfuls[machine].size - call.tries }
}

// Whether a message ends if the worker that holds it doesn't answer.
fn Board.is_on_last_try(self, machine: Name, holder: Name) -> Bool {
  @tries_left(machine) <= 0 or holder == @test_worker
}

fn Board.retry(edit self, edit tx: Tx, machine: Name, failed_worker: Name) {
  proved require not @is_held(machine)
  claim @has_only_moved_calls(old self)

  now = @stopwatch.read()
  if @is_on_last_try(machine, failed_worker) {
    @finish(edit tx, machine, :crashed)
  } else {
    @calls.at_to_edit(machine).waiting_since = now
    @join_line(edit tx, machine)
  }
}
