// Grades each member on the defects that reach it.
import ./bridge { Bridge, Member }
import ./bridge_file { Percent }
import ./condition { MemberReport, report_member }
import ./defect_reports { DefectReport }
import ./grading { best_grade, Flaw, Grade, Grading, Rule }
import ./survey { Level }

// The rest of the sheet, on which the members are graded.
pub data Evidence { is_checked: [Bool], cracks: [Level], rust: [Level], defects: [DefectReport] }

spec fn reaches(defect: DefectReport, member: Member) -> Bool {
  opaque
  any cell in defect.cells { member.holds(cell) }
}

spec fn damaged_cells(member: Member, levels: [Level]) -> Int {
  range_list(member.first_cell, member.end_cell).count(cell => (levels.get(cell) else 0) > 0)
}

// Whether this row of the table applies to the member because of this defect.
spec fn is_cause(defect: DefectReport, rule: Rule, member: Member, evidence: Evidence) -> Bool {
  opaque
  levels = if defect.damage is :crack { evidence.cracks } else { evidence.rust }
  reaches(defect, member)
    and (rule.kind else member.kind) == member.kind
    and defect.damage == rule.least.damage
    and defect.severity >= rule.least.severity
    and defect.extent.size >= rule.least.size
    and 100 * damaged_cells(member, levels)
      >= rule.least.percent * (member.end_cell - member.first_cell)
}

spec fn is_all_checked(member: Member, is_checked: [Bool]) -> Bool {
  every cell in member.first_cell..member.end_cell { is_checked.get(cell) == some(true) }
}

// **Grades.** A member has the worst grade that the table gives for any defect on it. Until it's
// all checked, it may keep its last grade instead, if that's worse.
pub spec fn is_graded(
  report: MemberReport,
  grading: Grading,
  member: Member,
  last_grade: Grade?,
  evidence: Evidence,
) -> Bool {
  opaque
  grade = report.grade else best_grade
  is_bad_enough = every rule in grading.rules {
    every defect in evidence.defects {
      if is_cause(defect, rule, member, evidence) { grade >= rule.grade }
    }
  }

  is_from_table = grade == best_grade or any rule in grading.rules {
    rule.grade == grade
      and any defect in evidence.defects { is_cause(defect, rule, member, evidence) }
  }

  is_bad_enough
    and if is_all_checked(member, evidence.is_checked) {
      is_from_table and report.grade is not none
    } else {
      grade >= (last_grade else best_grade) and (is_from_table or report.grade == last_grade)
    }
}

// **Conditions.** A member is damaged if a defect reaches it, and otherwise sound once it's all
// checked.
pub spec fn is_labeled(report: MemberReport, member: Member, evidence: Evidence) -> Bool {
  opaque
  is_damaged = any defect in evidence.defects { reaches(defect, member) }
  match report.condition {
    :damaged => is_damaged
    :sound => not is_damaged and is_all_checked(member, evidence.is_checked)
    :unchecked => not is_damaged and not is_all_checked(member, evidence.is_checked)
  }
}

// **Trends.** A member is `worse` whenever its grade is. The others, but for `unchecked`, need all
// of it to be checked.
pub spec fn is_compared(
  report: MemberReport,
  member: Member,
  last_grade: Grade?,
  evidence: Evidence,
) -> Bool {
  opaque
  grade = report.grade else best_grade
  is_complete = is_all_checked(member, evidence.is_checked)
  report.last_grade == last_grade and report.is_complete == is_complete and match report.trend {
    :worse => last_grade is some(last) and grade > last
    :unchecked => not is_complete and grade == (last_grade else grade)
    :new => is_complete and last_grade is none
    :same => is_complete and last_grade == some(grade)
    :improved => is_complete and last_grade is some(last) and grade < last
  }
}

pub fn report_members(
  bridge: Bridge,
  last_grades: [Grade?],
  evidence: Evidence,
) -> List<MemberReport> {
  proved require every defect in evidence.defects { defect.extent.lies_on(bridge, defect.cells) }
  claim result.size == bridge.members.size <= last_grades.size
  claim every number, member in bridge.members {
    is_graded(result[number], bridge.grading, member, last_grades[number], evidence)
      and is_labeled(result[number], member, evidence)
      and is_compared(result[number], member, last_grades[number], evidence)
  }

  claim every number, member in bridge.members {
    is_all_checked(member, evidence.is_checked) or result[number].is_cautious(last_grades[number])
  }

  on_member = defects_by_member(bridge, evidence.defects)
  List.filled_by(
    bridge.members.size,
    number => report_on(
      bridge.grading,
      bridge.members[number],
      last_grades[number],
      evidence,
      on_member[number],
    ),
  )
}

spec fn lists_defects_on(member: Member, positions: [Size], defects: [DefectReport]) -> Bool {
  opaque
  every at: Size {
    positions.has(at) == (at < defects.size and reaches(defects[at], member))
  }
}

// Returns, for each member, the positions of the defects that reach it.
fn defects_by_member(bridge: Bridge, defects: [DefectReport]) -> List<List<Size>> {
  proved require every defect in defects { defect.extent.lies_on(bridge, defect.cells) }
  claim result.size == bridge.members.size
  claim every number, member in bridge.members { lists_defects_on(member, result[number], defects) }

  var positions = List.filled(bridge.members.size, List<Size>())
  for done, defect in defects {
    // Each member has just those of the first `done` defects that reach it.
    invariant every number, member in bridge.members {
      every at: Size {
        positions[number].has(at) == (at < done and reaches(defects[at], member))
      }
    }

    parts = defect.extent.parts
    prove every number, member in bridge.members {
      reaches(defect, member) == any part in parts { bridge.faces[part.face].member == number }
    } by {
      reaches_by_part(bridge, defect, number)
    }

    for count, part in parts {
      invariant every number, member in bridge.members {
        every at: Size {
          positions[number].has(at)
            == ((at < done and reaches(defects[at], member))
              or (at == done
                and any i in 0..count { bridge.faces[parts[i].face].member == number }))
        }
      }

      positions[bridge.faces[part.face].member].push(done)
    }
  }

  positions
}

proof fn reaches_by_part(bridge: Bridge, defect: DefectReport, number: Size) {
  require number < bridge.members.size and defect.extent.lies_on(bridge, defect.cells)
  claim every part in defect.extent.parts { part.face < bridge.faces.size }
  claim reaches(defect, bridge.members[number])
    == any part in defect.extent.parts { bridge.faces[part.face].member == number }
}

fn report_on(
  grading: Grading,
  member: Member,
  last_grade: Grade?,
  evidence: Evidence,
  positions: [Size],
) -> MemberReport {
  proved require lists_defects_on(member, positions, evidence.defects)
  claim is_graded(result, grading, member, last_grade, evidence)
  claim is_labeled(result, member, evidence)
  claim is_compared(result, member, last_grade, evidence)
  claim is_all_checked(member, evidence.is_checked) or result.is_cautious(last_grade)

  cracked = percent_damaged(member, evidence.cracks)
  rusty = percent_damaged(member, evidence.rust)

  // A defect counts in full against each member that it reaches.
  flaws = positions.map(at => {
    defect = evidence.defects[at]
    Flaw {
      damage: defect.damage,
      severity: defect.severity,
      size: defect.extent.size,
      percent: if defect.damage is :crack { cracked } else { rusty },
    }
  })

  prove every rule in grading.rules {
    every i, at in positions {
      rule.applies(member.kind, flaws[i]) == is_cause(evidence.defects[at], rule, member, evidence)
    }
  }

  is_checked = evidence.is_checked[member.first_cell..member.end_cell]
  prove is_all_checked(member, evidence.is_checked) == not is_checked.has(false)
  report_member(grading, member, is_checked, flaws, last_grade)
}

// Rounds down, so that a row applies only once its share is reached.
fn percent_damaged(member: Member, levels: [Level]) -> Percent {
  claim every least: Percent {
    (result >= least)
      == (100 * damaged_cells(member, levels) >= least * (member.end_cell - member.first_cell))
  }

  100 * levels[member.first_cell..member.end_cell].count(level => level > 0) / member.cell_count()
}
