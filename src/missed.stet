// Cracks don't heal, so a check that finds nothing where one was is taken to have overlooked it.
import ./bridge { Bridge }
import ./defect_reports { DefectReport, describe }
import ./extent { Part, parts_of }
import ./layer { Defect, Layer }
import ./survey { Level, Survey }

// `look` bounds the cells that make it missed.
pub data MissedCrack { crack: DefectReport, look: List<Part> }

// What the open inspection's entries say about each cell.
data Coverage { has_check: List<Bool>, is_accounted: List<Bool>, marked: [Level] }

// Returns whether each cell counts as checked, and the old cracks that are missed. `marked` has the
// survey's cracks.
pub fn find_missed(
  bridge: Bridge,
  old_cracks: Layer,
  survey: Survey,
  marked: [Level],
) -> (List<Bool>, List<MissedCrack>) {
  coverage = Coverage {
    has_check: survey.checked(bridge.cell_count),
    is_accounted: survey.accounted(bridge.cell_count),
    marked,
  }

  var is_checked = coverage.has_check, missed = List<MissedCrack>()
  for crack in old_cracks.defects {
    overlooked = crack.cells.filter(cell => coverage.overlooks(bridge, cell))
    if overlooked.is_empty() { continue }
    for cell in crack.cells {
      if not coverage.is_accounted[cell] { is_checked[cell] = false }
    }

    missed.push(MissedCrack {
      crack: describe(bridge, :crack, crack, is_checked),
      look: parts_of(bridge, overlooked),
    })
  }

  (is_checked, missed)
}

// Whether this cell of an old crack makes it missed.
fn Coverage.overlooks(self, bridge: Bridge, cell: Size) -> Bool {
  // A cell that's marked needs no list of neighbors, which is slow to make.
  @has_check[cell]
    and not @is_accounted[cell]
    and @marked[cell] == 0
    and bridge.neighbors(cell).all(neighbor => @marked[neighbor] == 0)
}
