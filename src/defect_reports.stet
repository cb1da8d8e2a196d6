// What the sheet says about each defect, and how it compares with the last inspection.
import ./bridge { Bridge }
import ./condition { Trend }
import ./entries { Damage, Severity }
import ./extent { Extent }
import ./layer { Defect, Layer }
import ./names { Name }
import ./survey { Mark }

pub data Measure { severity: Severity, size: Int }

pub data DefectReport {
  damage: Damage,
  cells: ProofOnly<List<Size>>,
  first_cell: Size,
  severity: Severity,
  extent: Extent,
  is_checked: Bool,  // Whether all of it has been checked, and all of each defect in `earlier`.
  inspectors: List<Name> = [],
  earlier: List<Measure> = [],  // The last inspection's defects that it overlaps or touches.
}

// `gone` has the last inspection's defects that nothing overlaps or touches now.
pub data Comparison { standing: List<DefectReport>, gone: List<DefectReport> = [] }

pub spec fn DefectReport.describes(self, damage: Damage, defect: Defect) -> Bool {
  @damage == damage and @cells == defect.cells and @severity == defect.severity
}

pub fn compare(
  bridge: Bridge,
  damage: Damage,
  last: Layer,
  now: Layer,
  is_checked: [Bool],
  marks: [Mark],
) -> Comparison {
  claim result.standing.size == now.defects.size
  claim every number, report in result.standing { report.describes(damage, now.defects[number]) }

  var comparison = Comparison {
    standing: now.defects.map(defect => describe(bridge, damage, defect, is_checked)),
  }

  for mark in marks {
    if mark.damage != damage { continue }
    for cell in mark.cells {
      number = now.defect_at[cell] else panic("each marked cell is in a defect")
      comparison.standing[number].inspectors.push_unique(mark.inspector)
    }
  }

  for defect in last.defects {
    before = describe(bridge, damage, defect, is_checked)
    successors = now.defects_near(bridge, defect.cells)
    for number in successors {
      edit successor = comparison.standing[number]
      successor.earlier.push(before.measure())
      successor.is_checked = successor.is_checked and before.is_checked
    }

    if successors.is_empty() { comparison.gone.push(before) }
  }

  comparison
}

fn describe(bridge: Bridge, damage: Damage, defect: Defect, is_checked: [Bool]) -> DefectReport {
  DefectReport {
    damage,
    cells: proof_only(defect.cells),
    first_cell: defect.cells[0],
    severity: defect.severity,
    extent: Extent(bridge, damage, defect.cells),
    is_checked: defect.cells.all(cell => is_checked[cell]),
  }
}

pub fn DefectReport.measure(self) -> Measure { Measure { severity: @severity, size: @extent.size } }

// One that has grown out of several is worse if it's worse than any of them, in either way.
pub fn DefectReport.trend(self) -> Trend {
  // Good news needs a full check, and a defect that has grown in no way.
  claim if result is :same | :improved {
    @is_checked and every was in @earlier { @severity <= was.severity and @extent.size <= was.size }
  }

  now = @measure()
  if @earlier.is_empty() { return :new }
  if @earlier.any(was => now.severity > was.severity or now.size > was.size) { return :worse }
  if not @is_checked { return :unchecked }
  if @earlier.has(now) { :same } else { :improved }
}
