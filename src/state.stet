// The stored data. Each method that writes edits a draft, which is discarded if it fails.
import server/saved_state
import server/store
import ./bridge { Bridge }
import ./bridge_file { Mistake }
import ./entries { Entry }
import ./grid { Side }
import ./names { Name }
import ./rejection { Rejection }

// The inspection, the inspector, and the label that the inspector's tablet chose for the entry.
pub type EntryKey = (Int, Name, Name)

data Drawing { width: Side, height: Side }

pub type State {
  pub readonly inspection: Int = 1,  // The one that's open.
  pub readonly revision: Int = 0,    // Counts the changes to the sheet.
  entries: store.Table<EntryKey, Entry> = store.Table(),

  // What the entries were drawn on, since the bridge's file can be edited between runs.
  bridge_name: Name? = none,
  drawings: store.Table<Name, Drawing> = store.Table(),
}

pub State is store.Tables

pub const database = saved_state.Database<State>.new()

pub State is saved_state.Stored {
  fn rules(_before: State, _after: State, edit _tx: saved_state.Tx) {}
}

// Refuses a bridge on which the saved entries would land in the wrong places.
pub fn State.check_fits(self, bridge: Bridge) {
  if @bridge_name is some(name) and name != bridge.name {
    fail Mistake { reason: "the saved inspections are of {name}" }
  }

  for (name, drawing) in @drawings.all().to_list() {
    Drawing { width, height } = drawing
    if not (bridge.face_named(name) is some(face)
        and (face.width, face.height) == (width, height)) {
      fail Mistake { reason: "{name} has been drawn on, so it has to stay {width}x{height}" }
    }
  }
}

// A tablet that was out of reach mustn't add its old findings to a later inspection.
fn State.check_is_open(self, inspection: Int) {
  if inspection != @inspection { fail Rejection.closed }
}

// Recording the same entry again changes nothing, so a tablet can safely retry.
pub fn State.record(edit self, bridge: Bridge, key: EntryKey, entry: Entry) {
  @check_is_open(key.0)
  face = bridge.face_named(entry.face) else fail Rejection.face
  if not entry.finding.fits(face) { fail Rejection.outside }
  if @entries.get(key) is some(earlier) {
    if earlier != entry { fail Rejection.exists }
    return
  }

  @entries.insert(key, entry)
  @bridge_name = bridge.name
  @drawings.put(face.name, Drawing { width: face.width, height: face.height })
  @revision += 1
}
