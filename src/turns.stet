// Tied suspects take turns at a worker, a group at a time, so that the next failure narrows the
// tie.
part of board

// How long a turn takes in suspects. Without a limit, a trickle of latecomers could keep other ties
// waiting.
const turn_open_time = 1s

// `size` is how many have joined. It lasts until none of them is waiting for the worker or talking
// to it.
data Turn { tie: Tie, began_at: MonotonicTime, size: Int = 1 }

// Returns the kind of turn that a machine's message has to wait for, if any.
fn Board.turn_needed(self, machine: Name) -> Tie? {
  tie = try @inquiry.tie_of(machine)
  if @still_talking_to(machine) is not none { return none }  // It's having its turn.

  // A message goes alone on its last try, which a culprit in its group would take from it.
  if @tries_left(machine) <= 1 { Tie { ..tie, group_size: 1 } } else { tie }
}

// Whether a message that needs this kind of turn, or none, may join the worker's line.
fn Link.is_open_to(self, tie: Tie?, now: MonotonicTime) -> Bool {
  turn = @turn else return true
  tie is none
    or (tie == turn.tie
      and turn.size < turn.tie.group_size
      and now - turn.began_at < turn_open_time)
}

fn Link.join_turn(edit self, tie: Tie, now: MonotonicTime) {
  if edit @turn is some(turn) { turn.size += 1 } else { @turn = Turn { tie, began_at: now } }
}

fn Board.end_turns(edit self) {
  claim @has_only_moved_calls(old self)

  hosts = @links.keys_where((_, link) => link.turn is not none)
  if hosts.is_empty() { return }

  var occupied = Set<Name>()
  for machine in @inquiry.tied_suspects() {
    if @still_talking_to(machine) is some(worker) { occupied.add(worker) }
    if @calls.get(machine) is some(call) { occupied.extend(call.place.workers()) }
  }

  for worker in hosts {
    if not occupied.has(worker) { @links.at_to_edit(worker).turn = none }
  }
}
