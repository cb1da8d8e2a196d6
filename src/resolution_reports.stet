// What the sheet says about each repair and dismissal.
import ./bridge { Bridge }
import ./entries { Entry, EntryKey, Resolution }
import ./extent { bounds_of }
import ./grid { Area }
import ./names { Name }
import ./sheet { Sheet }

pub type ResolutionState = cracked | unchecked | clear

pub data ResolutionReport {
  key: EntryKey,
  kind: Resolution,
  face: Name,
  bounds: Area,
  state: ResolutionState,
}

// **States.** An entry has the first that applies. A repair also answers for the cells beside those
// that it covers, since it's likeliest to fail at the toe of its weld.
pub spec fn is_state_of(
  state: ResolutionState,
  bridge: Bridge,
  sheet: Sheet,
  entry: Entry,
  is_open: Bool,
) -> Bool {
  opaque
  is_repair = entry.finding is :resolution(:repair, _)
  is_cracked = any cell: Size {
    entry.covers(bridge, cell) and any other: Size {
      (if is_repair { bridge.touches(cell, other) } else { other == cell })
        and ((sheet.marked_cracks.get(other) else 0) > 0
          or (not is_open and (sheet.cracks.get(other) else 0) > 0))
    }
  }

  is_checked = every cell: Size {
    if entry.covers(bridge, cell) { sheet.is_checked.get(cell) == some(true) }
  }

  match state {
    :cracked => is_cracked
    :unchecked => not is_cracked and not is_checked
    :clear => not is_cracked and is_checked
  }
}

// `is_open` says whether the entry is from the open inspection.
pub fn report_resolution(
  bridge: Bridge,
  sheet: Sheet,
  key: EntryKey,
  entry: Entry,
  is_open: Bool,
) -> ResolutionReport {
  claim result.key == key
  claim if sheet.agrees_with_marks() { is_state_of(result.state, bridge, sheet, entry, is_open) }

  :resolution(kind, areas) = entry.finding else panic("only a repair or dismissal has a report")
  face = bridge.face_named(entry.face) else panic("a face can't be removed once it's drawn on")
  ResolutionReport {
    key,
    kind,
    face: entry.face,
    bounds: bounds_of(areas.flat_map(area => [area.first, area.last])),
    state: state_of(sheet, entry.finding.cells(face), is_open),
  }
}

fn state_of(sheet: Sheet, cells: [Size], is_open: Bool) -> ResolutionState {
  // The crack that a new repair is for still shows until it's checked, which isn't a fault in it.
  cracks = if is_open { sheet.marked_cracks } else { sheet.cracks }
  if cells.any(cell => cracks[cell] > 0) { return :cracked }
  if cells.all(cell => sheet.is_checked[cell]) { :clear } else { :unchecked }
}
