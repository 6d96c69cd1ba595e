// Which worker each message goes to.
part of board

// The workers that may see a machine's messages.
fn Board.route(self, machine: Name) -> List<Name> {
  if @quarantines.has(machine) { [@test_worker] } else { @plan.handfuls[machine] }
}

// A machine stays with the worker that has just answered it, so that it endangers one at a time.
// Otherwise it tries a worker that hasn't failed under it, since that's what tells suspects apart.
fn Board.choose_worker(self, machine: Name) -> Name? {
  latest = @contacts.get(machine)?.worker
  failures = @inquiry.failures_of(machine)
  @route(machine)
    .filter(worker => @links.get(worker) is some(link) and not link.is_leaving)
    .filter(worker => not @has_rival_at(worker, machine))
    .min_by(worker => (latest != worker, failures.has(worker), @links.at(worker).load()))
}

// Tied suspects take turns at a worker, so that the next failure breaks the tie.
fn Board.has_rival_at(self, worker: Name, machine: Name) -> Bool {
  rival = @links.at(worker).on_trial else return false
  if rival == machine or not @inquiry.is_tied(machine) or not @inquiry.is_tied(rival) {
    return false
  }

  @contacts.get(rival)?.worker == worker
    or (@calls.get(rival)?.place is some(:queued(at, _) | :held(at)) and at == worker)
}

// Puts a call in line for a worker, if the machine has one that's up.
fn Board.place(edit self, edit tx: Tx, machine: Name) {
  @calls.at_to_edit(machine).place = :unplaced
  worker = @choose_worker(machine) else return
  job = @new_id()
  @calls.at_to_edit(machine).place = :queued(worker, job)
  edit link = @links.at_to_edit(worker)
  link.line.push_back(Ticket { machine, job })
  if @inquiry.is_tied(machine) { link.on_trial = machine }
  @alert(edit tx, worker)
}

// Those that have waited longest go first.
fn Board.place_all(edit self, edit tx: Tx, machines: [Name]) {
  for machine in machines.sorted_by(machine => (@calls.at(machine).waiting_since, machine)) {
    @place(edit tx, machine)
  }
}

fn Board.place_unplaced(edit self, edit tx: Tx) {
  ready = @calls.keys_where((machine, call) => {
    call.place is :unplaced and @choose_worker(machine) is not none
  })

  @place_all(edit tx, ready)
}

// Finds new places for the calls that are in line for a worker.
fn Board.empty_line(edit self, edit tx: Tx, worker: Name) {
  @place_all(edit tx, @calls.keys_where((_, call) => call.place is :queued(at, _) and at == worker))
}

// A message gets a try for each worker in its machine's handful, and one on the test worker.
fn Board.retry(edit self, edit tx: Tx, machine: Name, failed_worker: Name) {
  edit call = @calls.at_to_edit(machine)
  call.failed_tries += 1
  call.waiting_since = Clock.monotonic()
  has_tries_left = @quarantines.has(machine) or call.failed_tries < @plan.handfuls[machine].size
  if has_tries_left and failed_worker != @test_worker {
    @place(edit tx, machine)
  } else {
    @finish(edit tx, machine, :crashed)
  }
}
