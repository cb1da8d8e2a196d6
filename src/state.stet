// The stored data. Each method that writes edits a draft, which is discarded if it fails.
import server/saved_state
import server/store
import ./entries { Entry }
import ./names { Name }
import ./rejection { Rejection }

// The inspection, the inspector, and the label that the inspector's tablet chose for the entry.
pub type EntryKey = (Int, Name, Name)

pub type State {
  pub readonly inspection: Int = 1,  // The one that's open.
  pub readonly revision: Int = 0,    // Counts the changes to the sheet.
  entries: store.Table<EntryKey, Entry> = store.Table(),
}

pub State is store.Tables

pub const database = saved_state.Database<State>.new()

pub State is saved_state.Stored {
  fn rules(_before: State, _after: State, edit _tx: saved_state.Tx) {}
}

// A tablet that was out of reach mustn't add its old findings to a later inspection.
fn State.check_is_open(self, inspection: Int) {
  if inspection != @inspection { fail Rejection.closed }
}

// Recording the same entry again changes nothing, so a tablet can safely retry.
pub fn State.record(edit self, inspection: Int, inspector: Name, label: Name, entry: Entry) {
  @check_is_open(inspection)
  key: EntryKey = (inspection, inspector, label)
  if @entries.get(key) is some(earlier) {
    if earlier != entry { fail Rejection.exists }
    return
  }

  @entries.insert(key, entry)
  @revision += 1
}
