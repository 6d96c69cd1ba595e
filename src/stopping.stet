// What the board does once the relay has been asked to stop.
part of board

// Tells the board of a stop as soon as one is asked for.
pub fn watch_for_stop() {
  if Signal.wait_for_term() is :stop {
    shared_state.change(Live, (live, tx) => live.begin_stopping(edit tx))
  }
}

fn Board.begin_stopping(edit self, edit tx: Tx) {
  @is_stopping = true
  for worker in @links.keys() { @alert(edit tx, worker) }
}

// Call this once the connections have ended. The messages that are left end with the relay.
pub fn Board.log_unanswered(edit self, edit tx: Tx) {
  claim every machine: Name {
    if (old @calls).get(machine) is some(call) { @is_logged(machine, call.session) }
  }

  machines = @calls.keys()
  prove every machine: Name { machines.has(machine) == @calls.has(machine) }
  for i, machine in machines {
    invariant every done: Name {
      if machines[..i].has(done) and @calls.get(done) is some(call) {
        @is_logged(done, call.session)
      }
    }

    @log_drop(edit tx, @sender(machine))
  }
}

// Whether the relay is stopping, and has no job of this worker's to wait for.
pub fn Board.is_done_with(self, session: Session) -> Bool {
  @is_stopping and @is_linked(session) and @links.at(session.name).held.is_empty()
}
