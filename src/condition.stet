// What the sheet says about a member.
import ./bridge { Member }
import ./grading { best_grade, Flaw, Grade, Grading }

pub type Condition = sound | damaged | unchecked

// How a member's grade, or a defect, compares with the last inspection's.
pub type Trend = new | worse | unchecked | same | improved

pub data MemberReport {
  condition: Condition,
  checked_cells: Size,
  is_complete: Bool,

  // Until every cell is checked, this says only that the member is no better, and it's none if
  // nothing that's known rules out the best grade.
  grade: Grade?,
  last_grade: Grade?,
  trend: Trend,
}

// Whether nothing in the report could be read as good news.
pub spec fn MemberReport.is_cautious(self, last_grade: Grade?) -> Bool {
  not @is_complete
    and @condition is not :sound
    and @trend is :unchecked | :worse
    and @grade != some(best_grade)
    and (@grade else best_grade) >= (last_grade else best_grade)
}

// `is_checked` has an item for each of the member's cells.
pub fn report_member(
  grading: Grading,
  member: Member,
  is_checked: [Bool],
  flaws: [Flaw],
  last_grade: Grade?,
) -> MemberReport {
  // **Uninspected members.** One unchecked cell is enough to keep it from looking good.
  claim if is_checked.has(false) { result.is_cautious(last_grade) }
  claim (result.condition is :sound) == (flaws.is_empty() and not is_checked.has(false))

  // It's never graded better than the table says, and gets just that grade once it's all checked.
  claim (result.grade else best_grade) >= grading.grade(member.kind, flaws)
  claim is_checked.has(false) or result.grade == some(grading.grade(member.kind, flaws))

  // Until then, only its last grade can make it worse than the table says.
  claim (result.grade else best_grade) == grading.grade(member.kind, flaws)
    or result.grade == last_grade
  claim (result.condition is :damaged) == not flaws.is_empty()

  is_complete = is_checked.all(checked => checked)
  by_table = grading.grade(member.kind, flaws)
  grade = if is_complete { by_table } else { max(by_table, last_grade else best_grade) }
  MemberReport {
    condition: condition_of(not flaws.is_empty(), is_complete),
    checked_cells: is_checked.count(checked => checked),
    is_complete,
    grade: if is_complete or grade != best_grade { grade } else { none },
    last_grade,
    trend: grade_trend(grade, last_grade, is_complete),
  }
}

table condition_of(has_damage: Bool, is_complete: Bool) -> Condition {
  true  | _     => :damaged
  false | true  => :sound
  false | false => :unchecked
}

fn grade_trend(grade: Grade, last_grade: Grade?, is_complete: Bool) -> Trend {
  if last_grade is some(last) and grade > last { return :worse }
  if not is_complete { return :unchecked }
  if grade < (last_grade else return :new) { :improved } else { :same }
}
