// What the sheet says about each repair and dismissal.
import ./bridge { Bridge }
import ./entries { Entry, EntryKey, Resolution }
import ./extent { bounds_of }
import ./grid { Area }
import ./names { Name }
import ./nearness { is_spread_from, on_or_beside_by_cell }
import ./sheet { Sheet }

pub type ResolutionState = cracked | unchecked | clear

pub data ResolutionReport {
  key: EntryKey,
  kind: Resolution,
  face: Name,
  bounds: Area,
  state: ResolutionState,
}

// **States.** An entry has the first that applies. A repair also answers for the cells beside those
// that it covers, since it's likeliest to fail at the toe of its weld.
pub spec fn is_state_of(
  state: ResolutionState,
  bridge: Bridge,
  sheet: Sheet,
  entry: Entry,
  is_open: Bool,
) -> Bool {
  opaque
  is_repair = entry.finding is :resolution(:repair, _)
  is_cracked = any cell: Size {
    entry.covers(bridge, cell) and any other: Size {
      (if is_repair { bridge.touches(cell, other) } else { other == cell })
        and ((sheet.marked_cracks.get(other) else 0) > 0
          or (not is_open and (sheet.cracks.get(other) else 0) > 0))
    }
  }

  is_checked = every cell: Size {
    if entry.covers(bridge, cell) { sheet.is_checked.get(cell) == some(true) }
  }

  match state {
    :cracked => is_cracked
    :unchecked => not is_cracked and not is_checked
    :clear => not is_cracked and is_checked
  }
}

// For each cell, whether a crack is marked on or beside it, and whether one shows there. Repairs
// pile up and can overlap, so this is worked out once for all of them.
pub data NearCracks { marked: List<Bool>, shown: List<Bool> }

pub spec fn NearCracks.is_of(self, bridge: Bridge, sheet: Sheet) -> Bool {
  is_spread_from(@marked, bridge, sheet.marked_cracks)
    and is_spread_from(@shown, bridge, sheet.cracks)
}

pub fn NearCracks.new(bridge: Bridge, sheet: Sheet) -> NearCracks {
  claim result.is_of(bridge, sheet)

  NearCracks {
    marked: on_or_beside_by_cell(bridge, sheet.marked_cracks),
    shown: on_or_beside_by_cell(bridge, sheet.cracks),
  }
}

// `is_open` says whether the entry is from the open inspection.
pub fn report_resolution(
  bridge: Bridge,
  sheet: Sheet,
  near: NearCracks,
  key: EntryKey,
  entry: Entry,
  is_open: Bool,
) -> ResolutionReport {
  proved require near.is_of(bridge, sheet)
  claim result.key == key
  claim if sheet.agrees_with_marks() { is_state_of(result.state, bridge, sheet, entry, is_open) }

  :resolution(kind, areas) = entry.finding else panic("only a repair or dismissal has a report")
  face = bridge.face_named(entry.face) else panic("a face can't be removed once it's drawn on")
  ResolutionReport {
    key,
    kind,
    face: entry.face,
    bounds: bounds_of(areas.flat_map(area => [area.first, area.last])),
    state: state_of(sheet, near, kind, entry.finding.cells(face), is_open),
  }
}

fn state_of(
  sheet: Sheet,
  near: NearCracks,
  kind: Resolution,
  cells: [Size],
  is_open: Bool,
) -> ResolutionState {
  // The crack that a new repair is for still shows until it's checked, which isn't a fault in it.
  cracks = if is_open { sheet.marked_cracks } else { sheet.cracks }
  is_near = if is_open { near.marked } else { near.shown }
  is_cracked = match kind {
    :repair => cells.any(cell => is_near[cell])
    :dismissal => cells.any(cell => cracks[cell] > 0)
  }

  if is_cracked { return :cracked }
  if cells.all(cell => sheet.is_checked[cell]) { :clear } else { :unchecked }
}
