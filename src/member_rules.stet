// The terms in which sheet.stet and member_reports.stet make their claims about members.
import ./bridge { Member }
import ./defect_reports { DefectReport }
import ./grading { best_grade, Grade, Grading, Rule }
import ./member_reports { Evidence, MemberReport }
import ./survey { Level }

pub spec fn reaches(defect: DefectReport, member: Member) -> Bool {
  opaque
  any cell in defect.cells { member.holds(cell) }
}

pub spec fn damaged_cells(member: Member, levels: [Level]) -> Int {
  range_list(member.first_cell, member.end_cell).count(cell => (levels.get(cell) else 0) > 0)
}

// Whether this row of the table applies to the member because of this defect.
pub spec fn is_cause(defect: DefectReport, rule: Rule, member: Member, evidence: Evidence) -> Bool {
  opaque
  levels = if defect.damage is :crack { evidence.cracks } else { evidence.rust }
  reaches(defect, member)
    and (rule.kind else member.kind) == member.kind
    and defect.damage == rule.least.damage
    and defect.severity >= rule.least.severity
    and defect.extent.size >= rule.least.size
    and 100 * damaged_cells(member, levels)
      >= rule.least.percent * (member.end_cell - member.first_cell)
}

pub spec fn is_all_checked(member: Member, is_checked: [Bool]) -> Bool {
  every cell in member.first_cell..member.end_cell { is_checked.get(cell) == some(true) }
}

// **Grades.** A member has the worst grade that the table gives for any defect on it. Until it's
// all checked, it may keep its last grade instead, if that's worse.
pub spec fn is_graded(
  report: MemberReport,
  grading: Grading,
  member: Member,
  last_grade: Grade?,
  evidence: Evidence,
) -> Bool {
  opaque
  grade = report.grade else best_grade
  is_bad_enough = every rule in grading.rules {
    every defect in evidence.defects {
      if is_cause(defect, rule, member, evidence) { grade >= rule.grade }
    }
  }

  is_from_table = grade == best_grade or any rule in grading.rules {
    rule.grade == grade
      and any defect in evidence.defects { is_cause(defect, rule, member, evidence) }
  }

  is_bad_enough
    and if is_all_checked(member, evidence.is_checked) {
      is_from_table and report.grade is not none
    } else {
      grade >= (last_grade else best_grade) and (is_from_table or report.grade == last_grade)
    }
}

// **Conditions.** A member is damaged if a defect reaches it, and otherwise sound once it's all
// checked.
pub spec fn is_labeled(report: MemberReport, member: Member, evidence: Evidence) -> Bool {
  opaque
  is_damaged = any defect in evidence.defects { reaches(defect, member) }
  match report.condition {
    :damaged => is_damaged
    :sound => not is_damaged and is_all_checked(member, evidence.is_checked)
    :unchecked => not is_damaged and not is_all_checked(member, evidence.is_checked)
  }
}

// **Trends.** A member is `worse` whenever its grade is. The others, but for `unchecked`, need all
// of it to be checked.
pub spec fn is_compared(
  report: MemberReport,
  member: Member,
  last_grade: Grade?,
  evidence: Evidence,
) -> Bool {
  opaque
  grade = report.grade else best_grade
  is_complete = is_all_checked(member, evidence.is_checked)
  report.last_grade == last_grade and report.is_complete == is_complete and match report.trend {
    :worse => last_grade is some(last) and grade > last
    :unchecked => not is_complete and grade == (last_grade else grade)
    :new => is_complete and last_grade is none
    :same => is_complete and last_grade == some(grade)
    :improved => is_complete and last_grade is some(last) and grade < last
  }
}

// Whether nothing in the report could be read as good news.
pub spec fn is_cautious(report: MemberReport, last_grade: Grade?) -> Bool {
  not report.is_complete
    and report.condition is not :sound
    and report.trend is :unchecked | :worse
    and report.grade != some(best_grade)
    and (report.grade else best_grade) >= (last_grade else best_grade)
}
