// Putting a new roster into effect, in one step.
part of board

// This is woken whenever the roster has been replaced.
pub const roster_news = tasks.Notify.new()

// Fails if the roster in effect has withdrawn the caller's token.
pub fn check_token(caller: Caller) { shared_state.read(Live, live => live.roster.check(caller)) }

pub fn Board.switch_to(edit self, edit tx: Tx, next: Lineup) {
  require next.roster.test_worker == @test_worker

  @unseat_withdrawn(edit tx, next.roster)
  @withdraw_calls(edit tx, next.roster)
  @dismiss_workers(edit tx, next.roster)
  @leave_stale_lines(next.plan)
  @roster = next.roster
  @plan = next.plan
  @place_unplaced(edit tx)
  tx.wake_all(roster_news)
}

fn Board.unseat_withdrawn(edit self, edit tx: Tx, next: Roster) {
  for machine in @seats.keys_where((machine, seat) => not next.gives(seat.token_hash, machine)) {
    @seats.remove(machine)
    wake(edit tx, machine)
  }
}

// A message that a worker holds stays on the board, so that a failure still counts against it.
fn Board.withdraw_calls(edit self, edit tx: Tx, next: Roster) {
  for machine in @calls.keys_where((machine, call) => not next.gives(call.token_hash, machine)) {
    if @calls.at(machine).place is :held(_, _) {
      @calls.at_to_edit(machine).is_withdrawn = true
    } else {
      @finish(edit tx, machine, :no_worker)  // Its connection has no seat, so nobody is told.
    }
  }
}

// They leave as if they had said goodbye, except that they haven't been heard from.
fn Board.dismiss_workers(edit self, edit tx: Tx, next: Roster) {
  for worker in @links.keys_where((worker, link) => not next.gives(link.token_hash, worker)) {
    @links.at_to_edit(worker).is_leaving = true
    @alert(edit tx, worker)
  }
}

// A message keeps its place in line if that worker can still take it.
fn Board.leave_stale_lines(edit self, next: Plan) {
  stale = @calls.keys_where((machine, call) => {
    :queued(worker, _) = call.place else return false
    @links.at(worker).is_leaving
      or not (@quarantines.has(machine) or next.handfuls[machine].has(worker))
  })

  for machine in stale { @leave_line(machine) }
}
