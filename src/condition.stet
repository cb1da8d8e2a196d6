// What the sheet says about a member.
import ./bridge { Member }
import ./grading { best_grade, Flaw, Grade, Grading }

pub type Condition = sound | damaged | unchecked

pub data MemberReport {
  condition: Condition,
  checked_cells: Size,
  is_complete: Bool,

  // Until every cell is checked, this says only that the member is no better, and it's none if
  // nothing that's known rules out the best grade.
  grade: Grade?,
}

// `is_checked` has an item for each of the member's cells.
pub fn report_member(
  grading: Grading,
  member: Member,
  is_checked: [Bool],
  flaws: [Flaw],
) -> MemberReport {
  is_complete = is_checked.all(checked => checked)
  grade = grading.grade(member.kind, flaws)
  MemberReport {
    condition: if not flaws.is_empty() {
      :damaged
    } else if is_complete {
      :sound
    } else {
      :unchecked
    },
    checked_cells: is_checked.count(checked => checked),
    is_complete,
    grade: if is_complete or grade != best_grade { grade } else { none },
  }
}
