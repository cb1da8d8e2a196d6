// Reads the listings and the sheet out of what's stored.
part of state

// Returns each of an inspector's entries with its label, in the order of the labels.
pub fn State.entries_by(self, inspection: Int, inspector: Name) -> List<(Name, Entry)> {
  @entries.all().under((inspection, inspector)).to_list().map(((key, entry)) => (key.2, entry))
}

spec fn State.open_entry(self, key: EntryKey) -> Entry? {
  if key.0 == @inspection { @entries.row(key) } else { none }
}

// Whether a saved check of the open inspection covers the cell.
spec fn State.has_checked(self, bridge: Bridge, cell: Int) -> Bool {
  any key: EntryKey {
    @open_entry(key) is some(entry) and entry.checks(bridge, cell)
  }
}

// Whether a saved repair or dismissal of the open inspection covers the cell.
spec fn State.has_accounted(self, bridge: Bridge, cell: Int) -> Bool {
  any key: EntryKey {
    @open_entry(key) is some(entry) and entry.accounts_for(bridge, cell)
  }
}

// Whether a saved mark of the open inspection gives the cell this damage.
spec fn State.has_marked(
  self,
  bridge: Bridge,
  cell: Int,
  damage: Damage,
  severity: Severity,
) -> Bool {
  any key: EntryKey {
    @open_entry(key) is some(entry) and entry.marks(bridge, cell, damage, severity)
  }
}

pub fn State.sheet(self, bridge: Bridge) -> Sheet {
  // **Saved entries.** A cell is checked only if a saved check covers it, which is enough unless
  // it's on an old crack and isn't accounted for. Every saved mark shows.
  claim every cell in 0..bridge.cell_count {
    if result.is_checked[cell] != @has_checked(bridge, cell) {
      not result.is_checked[cell]
        and @baselines.last(bridge).cracks[cell] > 0
        and not @has_accounted(bridge, cell)
    }
  }

  claim every cell in 0..bridge.cell_count {
    every severity: Severity {
      (not @has_marked(bridge, cell, :crack, severity) or result.cracks[cell] >= severity)
        and (not @has_marked(bridge, cell, :rust, severity) or result.rust[cell] >= severity)
    }
  }

  // So the claims on `Sheet.new` are about what's saved.
  claim identical(result, Sheet(bridge, @baselines.last(bridge), @survey(bridge)))

  Sheet(bridge, @baselines.last(bridge), @survey(bridge))
}

spec fn State.is_listed(self, key: EntryKey) -> Bool {
  @entries.row(key) is some(entry)
    and entry.finding is :resolution(kind, _)
    and (kind is :repair or key.0 == @inspection)
}

// Reports on every repair and on the open inspection's dismissals, in the order of their keys.
pub fn State.resolutions(self, bridge: Bridge, sheet: Sheet) -> List<ResolutionReport> {
  proved require sheet.agrees_with_marks()
  claim every key: EntryKey {
    @is_listed(key) == any report in result { report.key == key }
  }

  claim every report in result {
    @entries.row(report.key) is some(entry)
      and is_state_of(report.state, bridge, sheet, entry, report.key.0 == @inspection)
  }

  // **Clear repairs.** All of one is checked, and none of it shows a crack.
  claim every report in result {
    if report.state is :clear and @entries.row(report.key) is some(entry) {
      every cell: Size {
        if entry.covers(bridge, cell) { sheet.is_checked[cell] and sheet.cracks[cell] == 0 }
      }
    }
  }

  // **Failed repairs.** No crack is marked on or beside one that's clear.
  claim every report in result {
    if report.state is :clear
        and @entries.row(report.key) is some(entry)
        and entry.finding is :resolution(:repair, _) {
      every cell: Size {
        every other, level in sheet.marked_cracks {
          if entry.covers(bridge, cell) and bridge.touches(cell, other) { level == 0 }
        }
      }
    }
  }

  // A bridge that has never been repaired needn't pay for looking around every crack.
  if @entries.all_by(it => it.resolutions).first() is none { return [] }

  near = NearCracks(bridge, sheet)
  var reports = List<ResolutionReport>()
  for row in @entries.all_by(it => it.resolutions) {
    invariant every key: EntryKey {
      if _rest.rows_left().get(key) is some(entry) { @entries.row(key) == some(entry) }
    }

    invariant every key: EntryKey {
      if @is_listed(key) and not _rest.rows_left().has(key) {
        any report in reports { report.key == key }
      }
    }

    invariant every report in reports { @is_listed(report.key) }

    (key, entry) = (row.key(), row.value())
    is_open = key.0 == @inspection
    if is_open or entry.finding is :resolution(:repair, _) {
      reports.push(report_resolution(bridge, sheet, near, key, entry, is_open))
    }
  }

  reports
}

fn State.survey(self, bridge: Bridge) -> Survey {
  // **Saved entries.** It has all of the open inspection's, and nothing else.
  claim every cell: Size { result.has_checked(cell) == @has_checked(bridge, cell) }
  claim every cell: Size { result.has_accounted(cell) == @has_accounted(bridge, cell) }
  claim every cell: Size {
    every damage: Damage {
      every severity: Severity {
        result.has_marked(cell, damage, severity) == @has_marked(bridge, cell, damage, severity)
      }
    }
  }

  var survey = Survey {}
  for row in @entries.all().under(@inspection) {
    invariant every key: EntryKey {
      if _rest.rows_left().get(key) is some(entry) {
        key.0 == @inspection and @entries.row(key) == some(entry)
      }
    }

    invariant every cell: Size {
      survey.has_checked(cell) == any key: EntryKey {
        not _rest.rows_left().has(key)
          and @open_entry(key) is some(entry)
          and entry.checks(bridge, cell)
      }
    }

    invariant every cell: Size {
      survey.has_accounted(cell) == any key: EntryKey {
        not _rest.rows_left().has(key)
          and @open_entry(key) is some(entry)
          and entry.accounts_for(bridge, cell)
      }
    }

    invariant every cell: Size {
      every damage: Damage {
        every severity: Severity {
          survey.has_marked(cell, damage, severity) == any key: EntryKey {
            not _rest.rows_left().has(key)
              and @open_entry(key) is some(entry)
              and entry.marks(bridge, cell, damage, severity)
          }
        }
      }
    }

    survey.add(bridge, row.key().1, row.value())
  }

  survey
}
