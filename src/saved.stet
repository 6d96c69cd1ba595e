// What outlasts a restart.
import server/rules
import server/saved_state
import server/store
import ./roster { Name }

data Handful { workers: List<Name> }

pub type Saved { handfuls: store.Table<Name, Handful> = store.Table() }

pub Saved is store.Tables

pub Saved is saved_state.Stored {
  fn rules(_before: Saved, _after: Saved, edit _tx: saved_state.Tx) {}
}

pub const database = saved_state.Database<Saved>.new()

pub fn handfuls() -> Map<Name, List<Name>> {
  Map.of_pairs(database.state().handfuls.all().map(row => (row.key(), row.value().workers)))
}

// Writes only what has changed, so that a restart with the same roster needs no room on the disk.
pub fn replace_handfuls(wanted: Map<Name, List<Name>>) {
  earlier = handfuls()
  if earlier == wanted { return }

  database.change(rules.no_caller(), (saved, _) => {
    for machine, _ in earlier {
      if not wanted.has(machine) { saved.handfuls.remove(machine) }
    }

    for machine, workers in wanted {
      if earlier.get(machine) != workers { saved.handfuls.put(machine, Handful { workers }) }
    }
  })
}
