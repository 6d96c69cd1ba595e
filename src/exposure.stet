// Who else a machine could harm, which operators ask.
part of board

// Returns the other machines that share workers with this one, each with the workers that it
// shares. A handful still counts while its machine is in quarantine, since it may be released.
pub fn Board.exposed_to(self, machine: Name) -> Map<Name, List<Name>> {
  require @plan.handfuls.has(machine)

  // **Exposure.** If two machines' messages can reach the same worker, that's listed.
  claim every other: Name, worker: Name {
    if other != machine
        and @plan.handfuls.has(other)
        and @may_use(machine, worker)
        and @may_use(other, worker) {
      result.get(other) is some(shared) and shared.has(worker)
    }
  }

  // Apart from the test worker, the list is just what the handfuls share.
  claim every other: Name, worker: Name {
    (result.get(other) is some(shared) and shared.has(worker))
      == (other != machine
        and @plan.handfuls.get(other) is some(theirs)
        and if worker == @test_worker {
          @quarantines.has(machine) and @quarantines.has(other)
        } else {
          @plan.handfuls[machine].has(worker) and theirs.has(worker)
        })
  }

  claim every _, shared in result { not shared.is_empty() }

  by_handful = @plan.exposed_to(machine)
  if not @quarantines.has(machine) { return by_handful }

  var exposed = copy by_handful
  for other, _ in @plan.handfuls {
    invariant every done: Name, worker: Name {
      (exposed.get(done) is some(shared) and shared.has(worker))
        == ((by_handful.get(done) is some(shared) and shared.has(worker))
          or (worker == @test_worker
            and done != machine
            and @quarantines.has(done)
            and @plan.handfuls.has(done)
            and not _rest.has(done)))
    }

    if other != machine and @quarantines.has(other) {
      exposed.get_or_insert(other, []).push(@test_worker)
    }
  }

  exposed
}
