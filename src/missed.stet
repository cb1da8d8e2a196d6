// Cracks don't heal, so a check that finds nothing where one was is taken to have overlooked it.
import ./bridge { Bridge }
import ./defect_reports { DefectReport, describe }
import ./extent { Part, parts_of }
import ./layer { Defect, Layer }
import ./nearness { is_on_or_beside }
import ./survey { Level, Survey }

// `look` bounds the cells that make it missed.
pub data MissedCrack { crack: DefectReport, look: List<Part> }

// Whether a check covers the cell, though it isn't accounted for and no crack is marked on or
// beside it.
spec fn is_overlooked(bridge: Bridge, survey: Survey, cell: Size) -> Bool {
  opaque
  survey.has_checked(cell)
    and not survey.has_accounted(cell)
    and every other in 0..bridge.cell_count {
      if bridge.touches(cell, other) { not survey.has_marked_crack(other) }
    }
}

spec fn is_missed(bridge: Bridge, survey: Survey, crack: Defect) -> Bool {
  opaque
  any cell in crack.cells { is_overlooked(bridge, survey, cell) }
}

// **Checks.** One counts everywhere but on the cells of a missed crack that aren't accounted for.
pub spec fn counts_as_checked(
  bridge: Bridge,
  survey: Survey,
  old_cracks: [Defect],
  cell: Int,
) -> Bool {
  opaque
  is_in_doubt = any crack in old_cracks {
    crack.cells.has(cell) and is_missed(bridge, survey, crack)
  }

  survey.has_checked(cell) and (survey.has_accounted(cell) or not is_in_doubt)
}

// **Missed cracks.** The list has each old crack that's missed, and nothing else.
pub spec fn lists_missed(
  bridge: Bridge,
  survey: Survey,
  old_cracks: [Defect],
  missed: [MissedCrack],
) -> Bool {
  opaque
  (every report in missed {
    any was in old_cracks {
      report.crack.describes(bridge, :crack, was) and is_missed(bridge, survey, was)
    }
  })
    and every was in old_cracks {
      not is_missed(bridge, survey, was)
        or any report in missed { report.crack.describes(bridge, :crack, was) }
    }
}

// What the open inspection's entries say about each cell.
data Coverage { has_check: List<Bool>, is_accounted: List<Bool>, marked: [Level] }

spec fn Coverage.is_of(self, bridge: Bridge, survey: Survey) -> Bool {
  @has_check.size == @is_accounted.size == @marked.size == bridge.cell_count
    and every cell in 0..bridge.cell_count {
      @has_check[cell] == survey.has_checked(cell)
        and @is_accounted[cell] == survey.has_accounted(cell)
        and (@marked[cell] > 0) == survey.has_marked_crack(cell)
    }
}

// Returns whether each cell counts as checked, and the old cracks that are missed. `marked` has the
// survey's cracks.
pub fn find_missed(
  bridge: Bridge,
  last_layer: Layer,
  survey: Survey,
  marked: [Level],
) -> (List<Bool>, List<MissedCrack>) {
  proved require last_layer.defect_at.size == marked.size == bridge.cell_count
  proved require every cell, level in marked { (level > 0) == survey.has_marked_crack(cell) }
  claim result.0.size == bridge.cell_count
  claim every cell in 0..bridge.cell_count {
    result.0[cell] == counts_as_checked(bridge, survey, last_layer.defects, cell)
  }

  claim lists_missed(bridge, survey, last_layer.defects, result.1)

  coverage = Coverage {
    has_check: survey.checked(bridge.cell_count),
    is_accounted: survey.accounted(bridge.cell_count),
    marked,
  }

  var is_checked = coverage.has_check, missed = List<MissedCrack>()
  for done, crack in last_layer.defects {
    invariant lists_missed(bridge, survey, last_layer.defects[..done], missed)
    invariant every cell in 0..bridge.cell_count {
      is_checked[cell] == counts_as_checked(bridge, survey, last_layer.defects[..done], cell)
    }

    overlooked = crack.cells.filter(cell => coverage.overlooks(bridge, cell))
    prove overlooked.is_empty() != is_missed(bridge, survey, crack)
    if overlooked.is_empty() { continue }
    spec was_checked = is_checked
    for count, cell in crack.cells {
      invariant every other in 0..bridge.cell_count {
        is_checked[other]
          == (was_checked[other]
            and (coverage.is_accounted[other] or not crack.cells[..count].has(other)))
      }

      if not coverage.is_accounted[cell] { is_checked[cell] = false }
    }

    missed.push(MissedCrack {
      crack: describe(bridge, :crack, crack, is_checked),
      look: parts_of(bridge, overlooked),
    })
  }

  (is_checked, missed)
}

// Whether this cell of an old crack makes it missed.
fn Coverage.overlooks(self, bridge: Bridge, cell: Size) -> Bool {
  proved require @marked.size == bridge.cell_count
  claim every survey: Survey {
    if @is_of(bridge, survey) { result == is_overlooked(bridge, survey, cell) }
  }

  @has_check[cell] and not @is_accounted[cell] and not is_on_or_beside(bridge, @marked, cell)
}

// ## Lemmas

pub proof fn same_are_missed(bridge: Bridge, survey: Survey, other: Survey) {
  require survey.differs_only_by_unchecked_repairs(other)
  claim every crack: Defect {
    is_missed(bridge, survey, crack) == is_missed(bridge, other, crack)
  }
}
