// Works out what's known about the bridge from what has been saved.
import ./bridge { Bridge }
import ./entries { Damage, Severity }
import ./extent { Extent }
import ./layer { Layer }
import ./names { Name }
import ./survey { Level, Survey }

pub data DefectReport {
  damage: Damage,
  first_cell: Size,
  severity: Severity,
  extent: Extent,
  inspectors: List<Name>,
}

pub data Sheet {
  is_checked: List<Bool>,
  cracks: List<Level>,
  rust: List<Level>,
  defects: List<DefectReport>,
}

pub fn Sheet.new(bridge: Bridge, survey: Survey) -> Sheet {
  cracks = Layer(bridge, survey.drawn(bridge.cell_count, :crack))
  rust = Layer(bridge, survey.drawn(bridge.cell_count, :rust))
  Sheet {
    is_checked: survey.checked(bridge.cell_count),
    cracks: cracks.levels(),
    rust: rust.levels(),
    defects: report_defects(bridge, survey, :crack, cracks)
      + report_defects(bridge, survey, :rust, rust),
  }
}

fn report_defects(
  bridge: Bridge,
  survey: Survey,
  damage: Damage,
  layer: Layer,
) -> List<DefectReport> {
  var reports = layer.defects.map(defect => DefectReport {
    damage,
    first_cell: defect.cells[0],
    severity: defect.severity,
    extent: Extent(bridge, damage, defect.cells),
    inspectors: [],
  })

  for mark in survey.marks {
    if mark.damage != damage { continue }
    for cell in mark.cells {
      number = layer.defect_at[cell] else panic("each marked cell is in a defect")
      reports[number].inspectors.push_unique(mark.inspector)
    }
  }

  reports
}
