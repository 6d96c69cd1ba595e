// What outlasts a restart.
import shared_state
import tasks
import server/rules
import server/saved_state
import server/store
import ./board { Live, quarantine_news }
import ./inquiry { Quarantine }
import ./roster { Name }

data Handful { workers: List<Name> }

pub type Saved {
  handfuls: store.Table<Name, Handful> = store.Table(),
  quarantines: store.Table<Name, Quarantine> = store.Table(),
}

pub Saved is store.Tables

pub Saved is saved_state.Stored {
  fn rules(_before: Saved, _after: Saved, edit _tx: saved_state.Tx) {}
}

pub const database = saved_state.Database<Saved>.new()

fn Saved.all_handfuls(self) -> Map<Name, List<Name>> {
  claim every machine: Name { result.get(machine) == @handfuls.get(machine)?.workers }

  var all = Map<Name, List<Name>>()
  for machine, handful in @handfuls.all().to_map() { all[machine] = handful.workers }
  all
}

fn Saved.set_handfuls(edit self, wanted: Map<Name, List<Name>>) {
  claim every machine: Name { @handfuls.get(machine)?.workers == wanted.get(machine) }
  claim identical(@quarantines, old @quarantines)

  for machine in @handfuls.all().keys() {
    if not wanted.has(machine) { @handfuls.remove(machine) }
  }

  for machine, workers in wanted {
    if @handfuls.get(machine)?.workers != workers { @handfuls.put(machine, Handful { workers }) }
  }
}

fn Saved.all_quarantines(self) -> Map<Name, Quarantine> {
  claim every machine: Name { result.get(machine) == @quarantines.get(machine) }

  @quarantines.all().to_map()
}

fn Saved.set_quarantines(edit self, wanted: Map<Name, Quarantine>) {
  claim every machine: Name { @quarantines.get(machine) == wanted.get(machine) }
  claim identical(@handfuls, old @handfuls)

  for machine in @quarantines.all().keys() {
    if not wanted.has(machine) { @quarantines.remove(machine) }
  }

  for machine, quarantine in wanted {
    if @quarantines.get(machine) != quarantine { @quarantines.put(machine, quarantine) }
  }
}

pub fn handfuls() -> Map<Name, List<Name>> { database.state().all_handfuls() }

// Writes only what has changed, so that a restart with the same roster needs no room on the disk.
pub fn replace_handfuls(wanted: Map<Name, List<Name>>) {
  if handfuls() == wanted { return }
  database.change(rules.no_caller(), (saved, _) => saved.set_handfuls(wanted))
}

pub fn quarantines() -> Map<Name, Quarantine> { database.state().all_quarantines() }

// Keeps the saved quarantines up with the board's, until the task is canceled.
pub fn follow_quarantines() {
  while quarantine_news.wait_until(forever, has_unsaved_edits) {
    save_quarantines() catch e {
      Log.line("can't save the quarantines: {e}")
      if tasks.sleep(5s) is not :woke { return }
    }
  }
}

fn has_unsaved_edits() -> Bool {
  shared_state.read(Live, live => live.saved_edits < live.quarantine_edits)
}

// Only one task may call this at a time, or an older list could be saved over a newer one.
pub fn save_quarantines() {
  if not has_unsaved_edits() { return }

  (edits, wanted) = shared_state.read(Live, live => (live.quarantine_edits, live.all_quarantines()))
  database.change(rules.no_caller(), (saved, _) => saved.set_quarantines(wanted))
  shared_state.change(Live, (live, tx) => live.mark_saved(edit tx, edits))
}

// Returns false if the quarantines as they are now haven't been saved in time.
pub fn wait_until_saved(timeout: Duration) -> Bool {
  edits = shared_state.read(Live, live => live.quarantine_edits)
  quarantine_news.wait_until(
    timeout,
    () => shared_state.read(Live, live => live.saved_edits >= edits),
  )
}
