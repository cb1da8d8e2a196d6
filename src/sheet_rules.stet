// The terms in which sheet.stet makes its claims about damage. Each is about one kind. `shown` is
// the sheet's level for each cell, `last` is the last inspection's, and `earlier` has its defects.
// `is_checked` says which cells count as checked, which missed.stet decides.
import ./bridge { Bridge, touching_is_mutual }
import ./defect_reports { all_checked, DefectReport, is_gone, reaches_new_steel, size_now }
import ./entries { Damage }
import ./extent { Extent }
import ./layer { Defect, Layer, is_ascending, is_one_piece, is_whole }
import ./missed { counts_as_checked }
import ./survey { Level, Survey }

// **No damage is hidden.** Each cell is shown as at least as bad as any mark on it, and as it was
// last time unless someone has checked it.
pub spec fn shows_all(
  shown: [Level],
  damage: Damage,
  last: [Level],
  survey: Survey,
  is_checked: [Bool],
) -> Bool {
  every cell in 0..shown.size {
    (is_checked.get(cell) == some(true) or shown[cell] >= (last.get(cell) else 0))
      and every mark in survey.marks {
        if mark.puts(damage, cell) { shown[cell] >= mark.severity }
      }
  }
}

// Whether a mark gives the cell this severity, or it had that last time and nobody has checked it.
pub spec fn is_found(
  cell: Int,
  level: Level,
  damage: Damage,
  last: [Level],
  survey: Survey,
  is_checked: [Bool],
) -> Bool {
  (is_checked.get(cell) != some(true) and last.get(cell) == some(level))
    or any mark in survey.marks { mark.puts(damage, cell) and mark.severity == level }
}

// **No damage is made up.** Some was found on each cell that shows any, and each defect's severity
// was found on one of its cells.
pub spec fn invents_nothing(
  shown: [Level],
  defects: [DefectReport],
  damage: Damage,
  last: [Level],
  survey: Survey,
  is_checked: [Bool],
) -> Bool {
  (every cell in 0..shown.size {
    shown[cell] == 0 or any level: Level {
      level > 0 and is_found(cell, level, damage, last, survey, is_checked)
    }
  })
    and every defect in defects {
      defect.damage != damage or any cell in defect.cells {
        is_found(cell, defect.severity, damage, last, survey, is_checked)
      }
    }
}

// **Damage counts once.** Each damaged cell is in exactly one defect.
pub spec fn counts_once(
  bridge: Bridge,
  shown: [Level],
  defects: [DefectReport],
  damage: Damage,
) -> Bool {
  (every cell in 0..shown.size {
    shown[cell] == 0 or any defect in defects { defect.damage == damage and defect.cells.has(cell) }
  })
    and (every j, later in defects {
      every i in 0..j {
        if defects[i].damage == damage and later.damage == damage {
          every cell in later.cells { not defects[i].cells.has(cell) }
        }
      }
    })
    and every defect in defects {
      defect.damage != damage or is_drawn_as(bridge, shown, defect)
    }
}

// Whether the defect is one whole piece of the damage that's shown, all at its severity.
pub spec fn is_drawn_as(bridge: Bridge, shown: [Level], defect: DefectReport) -> Bool {
  opaque
  is_ascending(defect.cells)
    and is_one_piece(bridge, defect.cells)
    and is_whole(bridge, shown, defect.cells)
    and every cell in defect.cells { cell < shown.size and shown[cell] == defect.severity }
}

// **No crack is forgotten.** Each cell of an old one shows a crack on or beside it, unless a check
// and a repair or dismissal both cover it.
pub spec fn keeps_cracks(bridge: Bridge, shown: [Level], last: [Level], survey: Survey) -> Bool {
  opaque
  every cell, level in last {
    if level > 0 and not (survey.has_checked(cell) and survey.has_accounted(cell)) {
      any other in 0..shown.size { bridge.touches(cell, other) and shown[other] > 0 }
    }
  }
}

// **Uninspected defects.** One is `same` or `improved` only if checks cover all of it, and all of
// each of the last inspection's defects that it overlaps or touches.
pub spec fn flatters_none(
  bridge: Bridge,
  defects: [DefectReport],
  damage: Damage,
  earlier: [Defect],
  is_checked: [Bool],
) -> Bool {
  every defect in defects {
    if defect.damage == damage and defect.trend() is :same | :improved {
      is_rechecked(bridge, defect, earlier, is_checked)
    }
  }
}

pub spec fn is_rechecked(
  bridge: Bridge,
  defect: DefectReport,
  earlier: [Defect],
  is_checked: [Bool],
) -> Bool {
  opaque
  all_checked(defect.cells, is_checked) and every was in earlier {
    if bridge.meet(was.cells, defect.cells) { all_checked(was.cells, is_checked) }
  }
}

pub spec fn only(damage: Damage, defects: [DefectReport]) -> [DefectReport] {
  opaque
  defects.filter(defect => defect.damage == damage)
}

// **No moving crack is hidden.** One that has reached new steel is never `same`, `improved` or
// `unchecked`, however it's measured.
pub spec fn hides_no_advance(bridge: Bridge, defects: [DefectReport], last: [Level]) -> Bool {
  every defect in defects {
    if defect.damage is :crack and reaches_new_steel(bridge, defect.cells, last) {
      defect.trend() is :new | :worse
    }
  }
}

// **Closing raises no alarm.** Until something is checked or marked, no defect is `worse`.
pub spec fn starts_calm(defects: [DefectReport], survey: Survey) -> Bool {
  not survey.is_blank() or every defect in defects { defect.trend() is not :worse }
}

// **Trends.** Each defect's is true of it and of the old defects that it overlaps or touches.
pub spec fn tells_trends(
  bridge: Bridge,
  of_kind: [DefectReport],
  last: [Level],
  earlier: [Defect],
  is_checked: [Bool],
) -> Bool {
  opaque
  every defect in of_kind {
    has_true_trend(bridge, defect, of_kind, last, earlier, is_checked)
  }
}

pub spec fn has_true_trend(
  bridge: Bridge,
  defect: DefectReport,
  of_kind: [DefectReport],
  last: [Level],
  earlier: [Defect],
  is_checked: [Bool],
) -> Bool {
  opaque
  is_old = any was in earlier { bridge.meet(was.cells, defect.cells) }
  has_advanced = defect.damage is :crack and reaches_new_steel(bridge, defect.cells, last)
  has_grown = any was in earlier {
    bridge.meet(was.cells, defect.cells)
      and (has_advanced
        or defect.severity > was.severity
        or size_now(bridge, was, of_kind) > Extent(bridge, defect.damage, was.cells).size)
  }

  is_unchanged = any was in earlier {
    bridge.meet(was.cells, defect.cells)
      and defect.severity == was.severity
      and size_now(bridge, was, of_kind) == Extent(bridge, defect.damage, was.cells).size
  }

  match defect.trend() {
    :new => not is_old
    :worse => has_grown
    :unchecked => is_old and not has_grown and not is_rechecked(bridge, defect, earlier, is_checked)
    :same => is_unchanged and not has_grown
    :improved => is_old and not is_unchanged and not has_grown
  }
}

// Whether checks cover all these cells, and no damage is shown on or beside them.
pub spec fn is_cleared(bridge: Bridge, shown: [Level], cells: [Size], is_checked: [Bool]) -> Bool {
  opaque
  all_checked(cells, is_checked) and every cell in cells {
    every other in 0..shown.size {
      if bridge.touches(cell, other) { shown[other] == 0 }
    }
  }
}

// **Gone defects.** They're just those of the last inspection that have been cleared.
pub spec fn lists_gone(
  bridge: Bridge,
  shown: [Level],
  gone: [DefectReport],
  damage: Damage,
  earlier: [Defect],
  is_checked: [Bool],
) -> Bool {
  (every report in gone {
    if report.damage == damage {
      is_cleared(bridge, shown, report.cells, is_checked)
        and any was in earlier { report.cells == was.cells }
    }
  })
    and every was in earlier {
      if is_cleared(bridge, shown, was.cells, is_checked) {
        any report in gone { report.damage == damage and report.cells == was.cells }
      }
    }
}

// ## Lemmas

pub proof fn kinds_come_apart(cracks: [DefectReport], rust: [DefectReport]) {
  require every defect in cracks { defect.damage == :crack }
  require every defect in rust { defect.damage == :rust }
  claim identical(only(:crack, cracks + rust), cracks)
    and identical(only(:rust, cracks + rust), rust)
}

pub proof fn trend_is_true(
  bridge: Bridge,
  defect: DefectReport,
  of_kind: [DefectReport],
  last: [Level],
  last_layer: Layer,
  is_checked: [Bool],
) {
  require last_layer.defect_at.size == is_checked.size
  require every cell in defect.cells { cell < is_checked.size }
  require defect.is_compared(bridge, last_layer.defects, of_kind, is_checked)
  require defect.has_advanced
    == (defect.damage is :crack and reaches_new_steel(bridge, defect.cells, last))
  claim defect.is_checked == is_rechecked(bridge, defect, last_layer.defects, is_checked)
  claim has_true_trend(bridge, defect, of_kind, last, last_layer.defects, is_checked)
}

// An old defect's unchecked cell would still be damaged, and so in a defect that overlaps it.
pub proof fn gone_is_cleared(
  bridge: Bridge,
  was: Defect,
  now: Layer,
  shown: [Level],
  is_checked: [Bool],
) {
  require now.defect_at.size == shown.size == bridge.cell_count
  require every cell in 0..shown.size { (shown[cell] > 0) == (now.defect_at[cell] is not none) }
  require every cell in was.cells {
    cell < shown.size and (is_checked.get(cell) == some(true) or shown[cell] > 0)
  }

  claim is_gone(bridge, was, now) == is_cleared(bridge, shown, was.cells, is_checked)

  touching_is_mutual(bridge)
}

pub proof fn cracks_are_kept(
  bridge: Bridge,
  shown: [Level],
  last: [Level],
  last_layer: Layer,
  survey: Survey,
  is_checked: [Bool],
) {
  require shown.size
    == last.size
    == last_layer.defect_at.size
    == is_checked.size
    == bridge.cell_count
  require every cell, level in last { (level > 0) == (last_layer.defect_at[cell] is not none) }
  require every cell in 0..bridge.cell_count {
    is_checked[cell] == counts_as_checked(bridge, survey, last_layer.defects, cell)
  }

  require shows_all(shown, :crack, last, survey, is_checked)
  claim keeps_cracks(bridge, shown, last, survey)

  touching_is_mutual(bridge)
}
