// What outlasts a restart.
import shared_state
import tasks
import server/rules
import server/saved_state
import server/store
import ./board { Live, quarantine_news }
import ./inquiry { Quarantine }
import ./roster { Name }

data Handful { workers: List<Name> }

pub type Saved {
  handfuls: store.Table<Name, Handful> = store.Table(),
  quarantines: store.Table<Name, Quarantine> = store.Table(),
}

pub Saved is store.Tables

pub Saved is saved_state.Stored {
  fn rules(_before: Saved, _after: Saved, edit _tx: saved_state.Tx) {}
}

pub const database = saved_state.Database<Saved>.new()

pub fn handfuls() -> Map<Name, List<Name>> {
  Map.of_pairs(database.state().handfuls.all().map(row => (row.key(), row.value().workers)))
}

// Writes only what has changed, so that a restart with the same roster needs no room on the disk.
pub fn replace_handfuls(wanted: Map<Name, List<Name>>) {
  earlier = handfuls()
  if earlier == wanted { return }

  database.change(rules.no_caller(), (saved, _) => {
    for machine, _ in earlier {
      if not wanted.has(machine) { saved.handfuls.remove(machine) }
    }

    for machine, workers in wanted {
      if earlier.get(machine) != workers { saved.handfuls.put(machine, Handful { workers }) }
    }
  })
}

pub fn quarantines() -> Map<Name, Quarantine> { database.state().quarantines.all().to_map() }

// Keeps the saved quarantines up with the board's, until the task is canceled.
pub fn follow_quarantines() {
  while quarantine_news.wait_until(forever, has_unsaved_edits) {
    save_quarantines() catch e {
      Log.line("can't save the quarantines: {e}")
      if tasks.sleep(5s) is not :woke { return }
    }
  }
}

fn has_unsaved_edits() -> Bool {
  shared_state.read(Live, live => live.saved_edits < live.quarantine_edits)
}

// Only one task may call this at a time, or an older list could be saved over a newer one.
pub fn save_quarantines() {
  if not has_unsaved_edits() { return }

  (edits, wanted) = shared_state.read(Live, live => (live.quarantine_edits, live.all_quarantines()))
  database.change(rules.no_caller(), (saved, _) => {
    for machine in saved.quarantines.all().keys() {
      if not wanted.has(machine) { saved.quarantines.remove(machine) }
    }

    for machine, quarantine in wanted {
      if saved.quarantines.get(machine) != quarantine { saved.quarantines.put(machine, quarantine) }
    }
  })

  shared_state.change(Live, (live, tx) => live.mark_saved(edit tx, edits))
}

// Returns false if the quarantines as they are now haven't been saved in time.
pub fn wait_until_saved(timeout: Duration) -> Bool {
  edits = shared_state.read(Live, live => live.quarantine_edits)
  quarantine_news.wait_until(
    timeout,
    () => shared_state.read(Live, live => live.saved_edits >= edits),
  )
}
