// What the sheet says about each defect, and how it compares with the last inspection.
import ./bridge { Bridge }
import ./condition { Trend }
import ./entries { Damage, Severity }
import ./extent { Extent }
import ./layer { Defect, Layer }
import ./names { Name }
import ./survey { Mark }

pub data Measure { severity: Severity, size: Int }

pub data DefectReport {
  damage: Damage,
  cells: ProofOnly<List<Size>>,  // Only claims need these, and a copy of them would be large.
  first_cell: Size,
  severity: Severity,
  extent: Extent,
  is_checked: Bool,  // Whether all of it has been checked, and all of each defect in `earlier`.
  inspectors: List<Name> = [],
  earlier: List<Measure> = [],  // The last inspection's defects that it overlaps or touches.
}

// `gone` has the last inspection's defects that nothing overlaps or touches now.
pub data Comparison { standing: List<DefectReport>, gone: List<DefectReport> = [] }

pub spec fn DefectReport.describes(self, bridge: Bridge, damage: Damage, defect: Defect) -> Bool {
  @damage == damage
    and @cells == defect.cells
    and @severity == defect.severity
    and @extent == Extent(bridge, damage, defect.cells)
    and @is_placed(bridge)
}

// Whether it's listed on just the faces that its cells are on, and each cell of rust counts once.
pub spec fn DefectReport.is_placed(self, bridge: Bridge) -> Bool {
  @extent.lies_on(bridge, @cells) and (@damage is :crack or @extent.size == @cells.size)
}

pub spec fn all_checked(cells: [Size], is_checked: [Bool]) -> Bool {
  opaque
  every cell in cells { is_checked.get(cell) == some(true) }
}

// The total size of the defects that overlap or touch an old one. They're all of its kind.
pub spec fn size_now(bridge: Bridge, was: Defect, now: [DefectReport]) -> Int {
  opaque
  now.sum(report => if bridge.meet(was.cells, report.cells) { report.extent.size } else { 0 })
}

pub spec fn Measure.is_of(self, bridge: Bridge, damage: Damage, defect: Defect) -> Bool {
  @severity == defect.severity and @size == Extent(bridge, damage, defect.cells).size
}

// Whether `earlier` and `is_checked` take account of each of these old defects that it overlaps or
// touches, and of no other.
pub spec fn DefectReport.is_compared(
  self,
  bridge: Bridge,
  last: [Defect],
  is_checked: [Bool],
) -> Bool {
  opaque
  (every was in last {
    if bridge.meet(was.cells, @cells) {
      any measure in @earlier { measure.is_of(bridge, @damage, was) }
    }
  })
    and (every measure in @earlier {
      any was in last {
        bridge.meet(was.cells, @cells) and measure.is_of(bridge, @damage, was)
      }
    })
    and @is_checked
      == (all_checked(@cells, is_checked) and every was in last {
        if bridge.meet(was.cells, @cells) { all_checked(was.cells, is_checked) }
      })
}

pub spec fn is_gone(bridge: Bridge, was: Defect, now: Layer) -> Bool {
  every defect in now.defects { not bridge.meet(was.cells, defect.cells) }
}

pub fn compare(
  bridge: Bridge,
  damage: Damage,
  last: Layer,
  now: Layer,
  is_checked: [Bool],
  marks: [Mark],
) -> Comparison {
  proved require last.defect_at.size == now.defect_at.size == bridge.cell_count
  claim result.standing.size == now.defects.size
  claim every number, report in result.standing {
    report.describes(bridge, damage, now.defects[number])
  }

  claim every report in result.standing { report.is_compared(bridge, last.defects, is_checked) }
  claim every report in result.gone {
    any was in last.defects {
      report.describes(bridge, damage, was) and is_gone(bridge, was, now)
    }
  }

  claim every was in last.defects {
    not is_gone(bridge, was, now)
      or any report in result.gone { report.describes(bridge, damage, was) }
  }

  var comparison = Comparison {
    standing: now.defects.map(defect => describe(bridge, damage, defect, is_checked)),
  }

  for mark in marks {
    invariant every report in comparison.standing {
      report.earlier.is_empty() and report.is_checked == all_checked(report.cells, is_checked)
    }

    if mark.damage != damage { continue }
    for cell in mark.cells {
      number = now.defect_at[cell] else panic("each marked cell is in a defect")
      comparison.standing[number].inspectors.push_unique(mark.inspector)
    }
  }

  for done, defect in last.defects {
    invariant every number, report in comparison.standing {
      report.describes(bridge, damage, now.defects[number])
    }

    invariant every report in comparison.standing {
      report.is_compared(bridge, last.defects[..done], is_checked)
    }

    invariant every report in comparison.gone {
      any was in last.defects {
        report.describes(bridge, damage, was) and is_gone(bridge, was, now)
      }
    }

    invariant every i in 0..done {
      not is_gone(bridge, last.defects[i], now)
        or any report in comparison.gone { report.describes(bridge, damage, last.defects[i]) }
    }

    before = describe(bridge, damage, defect, is_checked)
    successors = now.defects_near(bridge, defect.cells)
    for number in successors {
      invariant every n, report in comparison.standing {
        report.describes(bridge, damage, now.defects[n])
          and report.is_compared(
            bridge,
            last.defects[..if _rest.has(n) { done } else { done + 1 }],
            is_checked,
          )
      }

      edit successor = comparison.standing[number]
      successor.earlier.push(before.measure())
      successor.is_checked = successor.is_checked and before.is_checked
    }

    if successors.is_empty() { comparison.gone.push(before) }
  }

  comparison
}

fn describe(bridge: Bridge, damage: Damage, defect: Defect, is_checked: [Bool]) -> DefectReport {
  proved require every cell in defect.cells { cell < bridge.cell_count }
  claim result.describes(bridge, damage, defect) and result.earlier.is_empty()
  claim result.is_checked == all_checked(defect.cells, is_checked)

  DefectReport {
    damage,
    cells: proof_only(defect.cells),
    first_cell: defect.cells[0],
    severity: defect.severity,
    extent: Extent(bridge, damage, defect.cells),
    is_checked: defect.cells.all(cell => is_checked[cell]),
  }
}

pub fn DefectReport.measure(self) -> Measure { Measure { severity: @severity, size: @extent.size } }

// One that has grown out of several is worse if it's worse than any of them, in either way.
pub fn DefectReport.trend(self) -> Trend {
  // Good news needs a full check, and a defect that has grown in no way.
  claim if result is :same | :improved {
    @is_checked and every was in @earlier { @severity <= was.severity and @extent.size <= was.size }
  }

  now = @measure()
  if @earlier.is_empty() { return :new }
  if @earlier.any(was => now.severity > was.severity or now.size > was.size) { return :worse }
  if not @is_checked { return :unchecked }
  if @earlier.has(now) { :same } else { :improved }
}
