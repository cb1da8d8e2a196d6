// Works out what's known about the bridge from what has been saved.
import ./baseline { Baseline, standing }
import ./bridge { Bridge }
import ./condition { MemberReport }
import ./entries { Damage, Severity }
import ./extent { Extent }
import ./grading { Flaw }
import ./layer { Layer }
import ./names { Name }
import ./survey { Level, Survey }

pub data DefectReport {
  damage: Damage,
  first_cell: Size,
  severity: Severity,
  extent: Extent,
  inspectors: List<Name>,
}

pub data Sheet {
  is_checked: List<Bool>,
  cracks: List<Level>,
  rust: List<Level>,
  defects: List<DefectReport>,
  members: List<MemberReport>,  // In the same order as the bridge's.
}

pub fn Sheet.new(bridge: Bridge, last: Baseline, survey: Survey) -> Sheet {
  cell_count = bridge.cell_count
  is_checked = survey.checked(cell_count)
  cracks = Layer(bridge, standing(last.cracks, survey.drawn(cell_count, :crack), is_checked))
  rust = Layer(bridge, standing(last.rust, survey.drawn(cell_count, :rust), is_checked))
  defects =
    report_defects(bridge, survey, :crack, cracks) + report_defects(bridge, survey, :rust, rust)
  members = report_members(bridge, last, is_checked, defects)
  Sheet { is_checked, cracks: cracks.levels(), rust: rust.levels(), defects, members }
}

fn report_defects(
  bridge: Bridge,
  survey: Survey,
  damage: Damage,
  layer: Layer,
) -> List<DefectReport> {
  var reports = layer.defects.map(defect => DefectReport {
    damage,
    first_cell: defect.cells[0],
    severity: defect.severity,
    extent: Extent(bridge, damage, defect.cells),
    inspectors: [],
  })

  for mark in survey.marks {
    if mark.damage != damage { continue }
    for cell in mark.cells {
      number = layer.defect_at[cell] else panic("each marked cell is in a defect")
      reports[number].inspectors.push_unique(mark.inspector)
    }
  }

  reports
}

fn report_members(
  bridge: Bridge,
  last: Baseline,
  is_checked: [Bool],
  defects: [DefectReport],
) -> List<MemberReport> {
  flaws = flaws_by_member(bridge, defects)
  List.filled_by(bridge.members.size, number => {
    member = bridge.members[number]
    condition.report_member(
      bridge.grading,
      member,
      is_checked[member.first_cell..member.end_cell],
      flaws[number],
      last.grades[number],
    )
  })
}

// A defect counts in full against each member that it reaches.
fn flaws_by_member(bridge: Bridge, defects: [DefectReport]) -> List<List<Flaw>> {
  var damaged_cells = Map<(Size, Damage), Int>()
  for defect in defects {
    for part in defect.extent.parts {
      damaged_cells.get_or_insert(
        (bridge.faces[part.face].member, defect.damage),
        0,
      ) += part.cell_count
    }
  }

  var flaws = List.filled(bridge.members.size, List<Flaw>())
  for defect in defects {
    for part in defect.extent.parts {
      number = bridge.faces[part.face].member
      damaged = damaged_cells.get((number, defect.damage)) else panic("each part was counted")
      flaws[number].push(Flaw {
        damage: defect.damage,
        severity: defect.severity,
        size: defect.extent.size,
        percent: 100 * damaged / bridge.members[number].cell_count(),
      })
    }
  }

  flaws
}
