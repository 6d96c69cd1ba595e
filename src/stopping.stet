// What the board does once the relay has been asked to stop.
part of board

// Tells the board of a stop as soon as one is asked for.
pub fn watch_for_stop() {
  if Signal.wait_for_term() is :stop {
    shared_state.change(Live, (live, tx) => live.begin_stopping(edit tx))
  }
}

fn Board.begin_stopping(edit self, edit tx: Tx) {
  @is_stopping = true
  for worker in @links.keys() { @alert(edit tx, worker) }
}

// Whether the relay is stopping, and has no job of this worker's to wait for.
pub fn Board.is_done_with(self, session: Session) -> Bool {
  @is_stopping and @is_linked(session) and @links.at(session.name).held.is_empty()
}
