// The stored data. Each method that writes edits a draft, which is discarded if it fails.
import server/saved_state
import server/store
import ./bridge { Bridge }
import ./bridge_file { Mistake }
import ./entries { Entry }
import ./grid { Side }
import ./names { Name }
import ./rejection { Rejection }

// Each inspector's quota for one inspection. It bounds the work of merging the entries, and leaves
// room to cover the largest bridge four times.
const max_entries = 10_000
const max_cost = 4 * bridge.max_cells

// The inspection, the inspector, and the label that the inspector's tablet chose for the entry.
pub type EntryKey = (Int, Name, Name)

data Usage { cost: Int }
data Drawing { width: Side, height: Side }

pub type State {
  pub readonly inspection: Int = 1,  // The one that's open.
  pub readonly revision: Int = 0,    // Counts the changes to the sheet.
  entries: store.Table<EntryKey, Entry> = store.Table(),
  usage: store.Table<(Int, Name), Usage> = store.Table(),

  // What the entries were drawn on, since the bridge's file can be edited between runs.
  bridge_name: Name? = none,
  drawings: store.Table<Name, Drawing> = store.Table(),
}

pub State is store.Tables

pub const database = saved_state.Database<State>.new()

pub State is saved_state.Stored {
  fn rules(_before: State, _after: State, edit _tx: saved_state.Tx) {}
}

// Refuses a bridge on which the saved entries would land in the wrong places.
pub fn State.check_fits(self, bridge: Bridge) {
  if @bridge_name is some(name) and name != bridge.name {
    fail Mistake { reason: "the saved inspections are of {name}" }
  }

  for (name, drawing) in @drawings.all().to_list() {
    Drawing { width, height } = drawing
    if not (bridge.face_named(name) is some(face)
        and (face.width, face.height) == (width, height)) {
      fail Mistake { reason: "{name} has been drawn on, so it has to stay {width}x{height}" }
    }
  }
}

// A tablet that was out of reach mustn't add its old findings to a later inspection.
fn State.check_is_open(self, inspection: Int) {
  if inspection != @inspection { fail Rejection.closed }
}

fn State.cost_so_far(self, inspection: Int, inspector: Name) -> Int {
  @usage.get((inspection, inspector))?.cost else 0
}

// Recording the same entry again changes nothing, so a tablet can safely retry.
pub fn State.record(edit self, bridge: Bridge, key: EntryKey, entry: Entry) {
  (inspection, inspector, _) = key
  @check_is_open(inspection)
  face = bridge.face_named(entry.face) else fail Rejection.face
  if not entry.finding.fits(face) { fail Rejection.outside }
  if @entries.get(key) is some(earlier) {
    if earlier != entry { fail Rejection.exists }
    return
  }

  cost = @cost_so_far(inspection, inspector) + entry.finding.cost()
  if cost > max_cost or @entries.count_under((inspection, inspector)) >= max_entries {
    fail Rejection.quota
  }

  @usage.put((inspection, inspector), Usage { cost })
  @entries.insert(key, entry)
  @bridge_name = bridge.name
  @drawings.put(face.name, Drawing { width: face.width, height: face.height })
  @revision += 1
}

// Returns each of an inspector's entries with its label, in the order of the labels.
pub fn State.entries_by(self, inspection: Int, inspector: Name) -> List<(Name, Entry)> {
  @entries.all().under((inspection, inspector)).to_list().map(((key, entry)) => (key.2, entry))
}
