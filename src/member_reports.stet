// What the sheet says about each member, which is graded on the defects that reach it.
import ./baseline { Trend }
import ./bridge { Bridge, Member }
import ./bridge_file { Percent }
import ./defect_reports { DefectReport }
import ./grading { best_grade, Flaw, Grade, Grading, Rule }
import ./member_rules {
  damaged_cells, is_all_checked, is_cause, is_cautious, is_compared, is_graded, is_labeled, reaches,
}
import ./survey { Level }

pub type Condition = sound | damaged | unchecked

pub data MemberReport {
  condition: Condition,
  checked_cells: Size,
  is_complete: Bool,

  // Until every cell is checked, this says only that the member is no better, and it's none if
  // nothing that's known rules out the best grade.
  grade: Grade?,
  last_grade: Grade?,
  trend: Trend,
}

// The rest of the sheet, on which the members are graded.
pub data Evidence { is_checked: [Bool], cracks: [Level], rust: [Level], defects: [DefectReport] }

pub fn report_members(
  bridge: Bridge,
  last_grades: [Grade?],
  evidence: Evidence,
) -> List<MemberReport> {
  proved require every defect in evidence.defects { defect.extent.lies_on(bridge, defect.cells) }
  claim result.size == bridge.members.size <= last_grades.size
  claim every number, member in bridge.members {
    is_graded(result[number], bridge.grading, member, last_grades[number], evidence)
      and is_labeled(result[number], member, evidence)
      and is_compared(result[number], member, last_grades[number], evidence)
  }

  claim every number, member in bridge.members {
    is_all_checked(member, evidence.is_checked) or is_cautious(result[number], last_grades[number])
  }

  on_member = defects_by_member(bridge, evidence.defects)
  List.filled_by(
    bridge.members.size,
    number => report_member(
      bridge.grading,
      bridge.members[number],
      last_grades[number],
      evidence,
      on_member[number],
    ),
  )
}

// `positions` says which of the sheet's defects reach it.
fn report_member(
  grading: Grading,
  member: Member,
  last_grade: Grade?,
  evidence: Evidence,
  positions: [Size],
) -> MemberReport {
  proved require lists_defects_on(member, positions, evidence.defects)
  claim is_graded(result, grading, member, last_grade, evidence)
  claim is_labeled(result, member, evidence)
  claim is_compared(result, member, last_grade, evidence)
  claim is_all_checked(member, evidence.is_checked) or is_cautious(result, last_grade)

  flaws = flaws_on(member, evidence, positions)
  is_checked = evidence.is_checked[member.first_cell..member.end_cell]
  prove is_all_checked(member, evidence.is_checked) == not is_checked.has(false)
  MemberReport(grading, member, is_checked, flaws, last_grade)
}

// Gives a member its condition, grade and trend. `is_checked` has an item for each of the member's
// cells.
fn MemberReport.new(
  grading: Grading,
  member: Member,
  is_checked: [Bool],
  flaws: [Flaw],
  last_grade: Grade?,
) -> MemberReport {
  // **Uninspected members.** One unchecked cell is enough to keep it from looking good.
  claim if is_checked.has(false) { is_cautious(result, last_grade) }
  claim (result.condition is :sound) == (flaws.is_empty() and not is_checked.has(false))

  // It's never graded better than the table says, and gets just that grade once it's all checked.
  claim (result.grade else best_grade) >= grading.grade(member.kind, flaws)
  claim is_checked.has(false) or result.grade == some(grading.grade(member.kind, flaws))

  // Until then, only its last grade can make it worse than the table says.
  claim (result.grade else best_grade) == grading.grade(member.kind, flaws)
    or result.grade == last_grade
  claim (result.condition is :damaged) == not flaws.is_empty()

  is_complete = is_checked.all(checked => checked)
  by_table = grading.grade(member.kind, flaws)
  grade = if is_complete { by_table } else { max(by_table, last_grade else best_grade) }
  MemberReport {
    condition: condition_of(not flaws.is_empty(), is_complete),
    checked_cells: is_checked.count(checked => checked),
    is_complete,
    grade: if is_complete or grade != best_grade { grade } else { none },
    last_grade,
    trend: grade_trend(grade, last_grade, is_complete),
  }
}

table condition_of(has_damage: Bool, is_complete: Bool) -> Condition {
  true  | _     => :damaged
  false | true  => :sound
  false | false => :unchecked
}

fn grade_trend(grade: Grade, last_grade: Grade?, is_complete: Bool) -> Trend {
  if last_grade is some(last) and grade > last { return :worse }
  if not is_complete { return :unchecked }
  if grade < (last_grade else return :new) { :improved } else { :same }
}

// ## The defects on a member

spec fn lists_defects_on(member: Member, positions: [Size], defects: [DefectReport]) -> Bool {
  opaque
  every at: Size {
    positions.has(at) == (at < defects.size and reaches(defects[at], member))
  }
}

// Returns, for each member, the positions of the defects that reach it.
fn defects_by_member(bridge: Bridge, defects: [DefectReport]) -> List<List<Size>> {
  proved require every defect in defects { defect.extent.lies_on(bridge, defect.cells) }
  claim result.size == bridge.members.size
  claim every number, member in bridge.members { lists_defects_on(member, result[number], defects) }

  var positions = List.filled(bridge.members.size, List<Size>())
  for done, defect in defects {
    // Each member has just those of the first `done` defects that reach it.
    invariant every number, member in bridge.members {
      every at: Size {
        positions[number].has(at) == (at < done and reaches(defects[at], member))
      }
    }

    parts = defect.extent.parts
    prove every number, member in bridge.members {
      reaches(defect, member) == any part in parts { bridge.faces[part.face].member == number }
    } by {
      reaches_by_part(bridge, defect, number)
    }

    for count, part in parts {
      invariant every number, member in bridge.members {
        every at: Size {
          positions[number].has(at)
            == ((at < done and reaches(defects[at], member))
              or (at == done
                and any i in 0..count { bridge.faces[parts[i].face].member == number }))
        }
      }

      positions[bridge.faces[part.face].member].push(done)
    }
  }

  positions
}

proof fn reaches_by_part(bridge: Bridge, defect: DefectReport, number: Size) {
  require number < bridge.members.size and defect.extent.lies_on(bridge, defect.cells)
  claim every part in defect.extent.parts { part.face < bridge.faces.size }
  claim reaches(defect, bridge.members[number])
    == any part in defect.extent.parts { bridge.faces[part.face].member == number }
}

// Puts these defects in the table's terms. Each counts in full against each member that it reaches.
fn flaws_on(member: Member, evidence: Evidence, positions: [Size]) -> List<Flaw> {
  proved require lists_defects_on(member, positions, evidence.defects)
  claim result.size == positions.size
  claim every rule: Rule {
    every i, at in positions {
      rule.applies(member.kind, result[i]) == is_cause(evidence.defects[at], rule, member, evidence)
    }
  }

  cracked = percent_damaged(member, evidence.cracks)
  rusty = percent_damaged(member, evidence.rust)
  positions.map(at => {
    defect = evidence.defects[at]
    Flaw {
      damage: defect.damage,
      severity: defect.severity,
      size: defect.extent.size,
      percent: if defect.damage is :crack { cracked } else { rusty },
    }
  })
}

// Rounds down, so that a row applies only once its share is reached.
fn percent_damaged(member: Member, levels: [Level]) -> Percent {
  claim every least: Percent {
    (result >= least)
      == (100 * damaged_cells(member, levels) >= least * (member.end_cell - member.first_cell))
  }

  100 * levels[member.first_cell..member.end_cell].count(level => level > 0) / member.cell_count()
}
