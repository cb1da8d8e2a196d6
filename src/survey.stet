// Merges everyone's entries, cell by cell. Nothing merged is saved during an inspection, so a
// withdrawn mark leaves no trace, and takes nobody else's with it.
import ./bridge { Bridge }
import ./entries { Damage, Entry, Severity }
import ./names { Name }

pub type Level = u8 where it <= 5  // A Severity, or 0 for no damage.

pub data Mark { inspector: Name, damage: Damage, severity: Severity, cells: List<Size> }

// An inspection's entries, as the cells that they cover.
pub data Survey {
  checks: List<List<Size>> = [],
  marks: List<Mark> = [],
  resolutions: List<List<Size>> = [],
}

pub fn Survey.add(edit self, bridge: Bridge, inspector: Name, entry: Entry) {
  claim every cell: Size {
    @has_checked(cell) == ((old self).has_checked(cell) or entry.checks(bridge, cell))
  }

  claim every cell: Size {
    @has_accounted(cell) == ((old self).has_accounted(cell) or entry.accounts_for(bridge, cell))
  }

  claim every cell: Size {
    every damage: Damage {
      every severity: Severity {
        @has_marked(cell, damage, severity)
          == ((old self).has_marked(cell, damage, severity)
            or entry.marks(bridge, cell, damage, severity))
      }
    }
  }

  face = bridge.face_named(entry.face) else panic("a face can't be removed once it's drawn on")
  cells = entry.finding.cells(face)
  match entry.finding {
    :check(_) => @checks.push(cells)
    :crack(severity, _) => @marks.push(Mark { inspector, damage: :crack, severity, cells })
    :rust(severity, _) => @marks.push(Mark { inspector, damage: :rust, severity, cells })
    :resolution(_, _) => @resolutions.push(cells)
  }
}

pub spec fn Survey.has_checked(self, cell: Int) -> Bool {
  any check in @checks { check.has(cell) }
}

pub spec fn Survey.has_accounted(self, cell: Int) -> Bool {
  any resolution in @resolutions { resolution.has(cell) }
}

pub spec fn Survey.has_marked_crack(self, cell: Int) -> Bool {
  any mark in @marks { mark.puts(:crack, cell) }
}

pub spec fn Survey.has_marked(self, cell: Int, damage: Damage, severity: Severity) -> Bool {
  any mark in @marks { mark.puts(damage, cell) and mark.severity == severity }
}

// Whether nothing is checked or marked, as when an inspection has just opened.
pub spec fn Survey.is_blank(self) -> Bool {
  every cell: Size {
    not @has_checked(cell) and every damage: Damage {
      every severity: Severity { not @has_marked(cell, damage, severity) }
    }
  }
}

pub spec fn Survey.differs_only_by_unchecked_repairs(self, other: Survey) -> Bool {
  identical(@checks, other.checks) and identical(@marks, other.marks) and every cell: Size {
    if @has_checked(cell) { @has_accounted(cell) == other.has_accounted(cell) }
  }
}

pub spec fn Mark.puts(self, damage: Damage, cell: Int) -> Bool {
  @damage == damage and @cells.has(cell)
}

// Says for each cell whether anyone has checked it.
pub fn Survey.checked(self, cell_count: Size) -> List<Bool> {
  claim result.size == cell_count
  claim every cell in 0..cell_count { result[cell] == @has_checked(cell) }

  covered_by(@checks, cell_count)
}

// Says for each cell whether a repair or dismissal covers it.
pub fn Survey.accounted(self, cell_count: Size) -> List<Bool> {
  claim result.size == cell_count
  claim every cell in 0..cell_count { result[cell] == @has_accounted(cell) }

  covered_by(@resolutions, cell_count)
}

fn covered_by(groups: [List<Size>], cell_count: Size) -> List<Bool> {
  claim result.size == cell_count
  claim every cell in 0..cell_count {
    result[cell] == any cells in groups { cells.has(cell) }
  }

  var is_covered = List.filled(cell_count, false)
  for cells in groups {
    for cell in cells { is_covered[cell] = true }
  }

  is_covered
}

// **Merging.** No mark on a cell is worse than its level, and its level is some mark's. So marks
// never add up, and their order doesn't matter.
pub spec fn Survey.merges_to(self, levels: [Level], damage: Damage) -> Bool {
  (every cell in 0..levels.size {
    every mark in @marks {
      if mark.puts(damage, cell) { levels[cell] >= mark.severity }
    }
  })
    and every cell in 0..levels.size {
      levels[cell] == 0
        or any mark in @marks { mark.puts(damage, cell) and mark.severity == levels[cell] }
    }
}

// Returns the worst severity that anyone has drawn on each cell.
pub fn Survey.drawn(self, cell_count: Size, damage: Damage) -> List<Level> {
  claim result.size == cell_count
  claim @merges_to(result, damage)

  var levels = List<Level>.filled(cell_count, 0)
  for mark in @marks {
    if mark.damage != damage { continue }
    for cell in mark.cells { levels[cell] = max(levels[cell], mark.severity) }
  }

  levels
}
