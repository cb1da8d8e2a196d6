// The stored data, and the check at startup that it fits the bridge.
part state/rules, state/writes, state/reading, state/lemmas

import server/saved_state
import server/store
import ./bridge { Bridge }
import ./bridge_file { Mistake }
import ./entries { Damage, Entry, EntryKey, Severity }
import ./grid { Side }
import ./names { Name }
import ./protocol { Write }
import ./rejection { Rejection }
import ./resolution_reports { is_state_of, NearCracks, report_resolution, ResolutionReport }
import ./saved_baseline { SavedBaselines }
import ./sheet { Sheet }
import ./survey { Survey }

// Repairs stay on the sheet for good. This finds them without a search of every closed inspection.
data EntryIndexes { resolutions: store.Index<Int> }

EntryIndexes is store.Indexes<EntryKey, Entry> {
  fn add_keys(edit self, key: EntryKey, entry: Entry) {
    if entry.finding is :resolution(_, _) { @resolutions.add(key.0) }
  }
}

// Withdrawing an entry gives back its cost, but it's still counted, since its key is kept.
data Usage { entry_count: Int = 0, cost: Int = 0 }

data Withdrawn {}
data Drawing { width: Side, height: Side }

pub type State {
  pub readonly inspection: Int = 1,  // The one that's open.
  pub readonly revision: Int = 0,    // Counts the changes to the sheet.
  entries: store.Table<EntryKey, Entry, store.InMemory, EntryIndexes> = store.Table(),

  // These keys are kept so that a delayed retry can't bring an entry back.
  withdrawn: store.Table<EntryKey, Withdrawn> = store.Table(),
  usage: store.Table<(Int, Name), Usage> = store.Table(),
  baselines: SavedBaselines = SavedBaselines {},

  // What the entries were drawn on, since the bridge's file can be edited between runs.
  bridge_name: Name? = none,
  drawings: store.Table<Name, Drawing> = store.Table(),
}

// The baselines' tables are saved under their own names, which is how existing data has them.
pub State is store.Tables { baselines as store.flat }

pub fn State.new() -> State { State {} }

pub const database = saved_state.Database<State>.new()

// Refuses a bridge on which the saved inspections would be misread.
pub fn State.check_fits(self, bridge: Bridge) {
  if @bridge_name is some(name) and name != bridge.name {
    fail Mistake { reason: "the saved inspections are of {name}" }
  }

  for (name, drawing) in @drawings.all().to_list() {
    Drawing { width, height } = drawing
    if not (bridge.face_named(name) is some(face)
        and (face.width, face.height) == (width, height)) {
      fail Mistake { reason: "{name} has been drawn on, so it has to stay {width}x{height}" }
    }
  }

  @baselines.check_fits(bridge)
}
