// The terms in which sheet.stet makes its claims. Each is about one kind of damage, where `shown`
// is the sheet's level for each cell, and `last` is the last inspection's.
import ./bridge { Bridge }
import ./defect_reports { DefectReport }
import ./entries { Damage }
import ./layer { is_ascending, is_one_piece, is_whole }
import ./survey { Level, Survey }

// **No damage is hidden.** Each cell is shown as at least as bad as any mark on it, and as it was
// last time unless someone has checked it.
pub spec fn shows_all(shown: [Level], damage: Damage, last: [Level], survey: Survey) -> Bool {
  every cell in 0..shown.size {
    (survey.has_checked(cell) or shown[cell] >= (last.get(cell) else 0))
      and every mark in survey.marks {
        if mark.puts(damage, cell) { shown[cell] >= mark.severity }
      }
  }
}

// Whether a mark gives the cell this severity, or it had that last time and nobody has checked it.
pub spec fn is_found(
  cell: Int,
  level: Level,
  damage: Damage,
  last: [Level],
  survey: Survey,
) -> Bool {
  (not survey.has_checked(cell) and last.get(cell) == some(level))
    or any mark in survey.marks { mark.puts(damage, cell) and mark.severity == level }
}

// **No damage is made up.** Some was found on each cell that shows any, and each defect's severity
// was found on one of its cells.
pub spec fn invents_nothing(
  shown: [Level],
  defects: [DefectReport],
  damage: Damage,
  last: [Level],
  survey: Survey,
) -> Bool {
  (every cell in 0..shown.size {
    shown[cell] == 0
      or any level: Level { level > 0 and is_found(cell, level, damage, last, survey) }
  })
    and every defect in defects {
      defect.damage != damage
        or any cell in defect.cells { is_found(cell, defect.severity, damage, last, survey) }
    }
}

// **Damage counts once.** Each damaged cell is in exactly one defect.
pub spec fn counts_once(
  bridge: Bridge,
  shown: [Level],
  defects: [DefectReport],
  damage: Damage,
) -> Bool {
  (every cell in 0..shown.size {
    shown[cell] == 0 or any defect in defects { defect.damage == damage and defect.cells.has(cell) }
  })
    and (every j, later in defects {
      every i in 0..j {
        if defects[i].damage == damage and later.damage == damage {
          every cell in later.cells { not defects[i].cells.has(cell) }
        }
      }
    })
    and every defect in defects {
      defect.damage != damage or is_drawn_as(bridge, shown, defect)
    }
}

// Whether the defect is one whole piece of the damage that's shown, all at its severity.
pub spec fn is_drawn_as(bridge: Bridge, shown: [Level], defect: DefectReport) -> Bool {
  opaque
  is_ascending(defect.cells)
    and is_one_piece(bridge, defect.cells)
    and is_whole(bridge, shown, defect.cells)
    and every cell in defect.cells { cell < shown.size and shown[cell] == defect.severity }
}
