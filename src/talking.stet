// Which machines are talking to which workers. A machine is talking to a worker while that holds
// its message, and after the answer until the worker has survived it or gone. A failure is held
// against just those machines.
part of board

// Whether a worker has been heard from a second or more after this answer of its.
fn is_survived(contact: Contact, links: Table<Name, Link>) -> Bool {
  links.get(contact.worker) is some(link) and link.heard_at - contact.answered_at >= aftermath
}

// The machines whose jobs a worker holds, or has answered without being heard from a second later.
fn Board.talkers(self, worker: Name) -> Set<Name> {
  claim every machine: Name { result.has(machine) == @is_talking(machine, worker) }

  just_answered = @contacts.keys_where((_, contact) => {
    contact.worker == worker and not is_survived(contact, @links)
  })

  held = @links.at(worker).held.map(ticket => ticket.machine)
  prove every machine in just_answered { @is_talking(machine, worker) }
  prove every machine in held { @holds(worker, machine) }
  prove every ticket in @links.at(worker).held { held.has(ticket.machine) }
  prove every machine: Name {
    if @contacts.get(machine) is some(contact)
        and contact.worker == worker
        and not @has_outlived(contact) {
      just_answered.has(machine)
    }
  }

  Set.of(held + just_answered)
}

// A machine stays with the worker that last answered it until that's known to have survived, even
// if it has to wait. So it endangers one worker at a time, and is there to be blamed if that one
// fails.
fn Board.bond(self, machine: Name) -> Contact? {
  contact = try @contacts.get(machine)
  if contact.worker == @test_worker { none } else { contact }
}

fn Board.expire_contacts(edit self) {
  claim identical(@links, old @links)

  // An answer is remembered until its worker has been heard from a second later.
  claim every machine: Name {
    identical(@contacts.get(machine), (old @contacts).get(machine))
      or (not @contacts.has(machine)
        and (old @contacts).get(machine) is some(contact)
        and @has_outlived(contact))
  }

  expired = @contacts.keys_where((_, contact) => is_survived(contact, @links))
  prove every machine in expired {
    @contacts.get(machine) is some(contact) and @has_outlived(contact)
  }

  for machine in expired {
    invariant every other: Name {
      identical(@contacts.get(other), (old @contacts).get(other))
        or (not @contacts.has(other) and expired.has(other))
    }

    @contacts.remove(machine)
  }
}

// Call this before a worker goes, too, since what was heard from it goes with it.
fn Board.clear_harmless(edit self) {
  @inquiry.clear_harmless(contact => is_survived(contact, @links))
}

// ## The same, in the words of the claims

spec fn Board.holds(self, worker: Name, machine: Name) -> Bool {
  @links.get(worker) is some(link) and any ticket in link.held { ticket.machine == machine }
}

spec fn Board.is_talking(self, machine: Name, worker: Name) -> Bool {
  @holds(worker, machine)
    or (@contacts.get(machine) is some(contact)
      and contact.worker == worker
      and not @has_outlived(contact))
}

spec fn Board.has_outlived(self, contact: Contact) -> Bool {
  @links.get(contact.worker) is some(link) and link.heard_at - contact.answered_at >= 1s
}

// The same as talking, except that it lasts until the next tick.
spec fn Board.is_with(self, machine: Name, worker: Name) -> Bool {
  @holds(worker, machine) or @contacts.get(machine)?.worker == worker
}

// Whether each worker that's still connected is with all the machines that it was with.
spec fn Board.keeps_company(self, before: Board) -> Bool {
  every machine: Name, worker: Name {
    if before.is_with(machine, worker) and worker != @test_worker and @links.has(worker) {
      @is_with(machine, worker)
    }
  }
}
