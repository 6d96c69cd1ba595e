// All that the board does because time has passed.
part of board

// Keeps the board's time until the task is canceled.
pub fn keep_time() {
  while tasks.sleep(tick_interval) is :woke {
    tasks.isolated(() => shared_state.change(Live, (live, tx) => live.tick(edit tx))) catch why {
      Log.line("a tick failed: {why}")
    }
  }
}

// Where the order of two steps matters, a comment says why.
fn Board.tick(edit self, edit tx: Tx) {
  claim @adds_only_dropped_workers(old self)

  // Deadlines go by the stopwatch alone, which leaves out the relay's pauses.
  claim never uses Clock.monotonic except [Stopwatch.read]

  now = @stopwatch.read()
  @time_workers(edit tx, now)

  // Patience goes by the room that has just been noted. It comes before any talk ends, so that a
  // message that was waiting for its last worker has all of its patience from this tick.
  @note_room(now)
  @expire_calls(edit tx, now)

  // A turn lasts while its suspects are talking, so it ends after their talks do.
  @forget_survived_answers()
  @clear_harmless()
  @end_turns()

  @release_earned(edit tx, now)

  // This takes every old answer that's left for one that its worker has yet to survive, so it has
  // to come after `forget_survived_answers` and `clear_harmless`.
  @doubt_silent_workers(edit tx, now)

  // These come last, since the steps above may have freed a message or brought a suspect's turn.
  // Spreading is first, or a message could join its first line and its second in the same tick.
  @spread_calls(edit tx, now)
  @line_up_unplaced(edit tx)
}

// Whether all the evidence that's new is of workers that are gone, against machines that may have
// been talking to them.
spec fn Board.adds_only_dropped_workers(self, before: Board) -> Bool {
  every machine: Name, failed: Name {
    if @has_evidence(machine, failed) and not before.has_evidence(machine, failed) {
      before.may_be_talking(machine, failed) and not @links.has(failed)
    }
  }
}
