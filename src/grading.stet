// The railway's table, which gives a member its grade.
import ./bridge_file { BridgeFile, Mistake, Percent }
import ./entries { Damage, Severity }
import ./names { Name }

pub type Grade = Size  // A position in the railway's list of grades, so a larger one is worse.
pub const best_grade = 0

// A defect, as it bears on one member.
pub data Flaw {
  damage: Damage,
  severity: Severity,
  size: Int,
  percent: Percent,  // How much of the member's surface has this kind of damage, in any defect.
}

// A member of this kind gets this grade or a worse one if it has a flaw that's at least this bad.
pub data Rule { kind: Name?, least: Flaw, grade: Grade }

pub type Grading { pub readonly names: List<Name>, pub readonly rules: List<Rule> = [] }
  // Grades are saved by name, so no two share one.
  claim every j, later in @names {
    every i in 0..j { @names[i] != later }
  }

pub fn Grading.new(file: BridgeFile) -> Grading {
  if Set.of(file.grades).size != file.grades.size {
    fail Mistake { reason: "a grade is listed twice" }
  }

  var grading = Grading { names: file.grades }
  kinds = Set.of(file.members.map(member => member.kind))
  for row in file.table {
    // A misspelled kind would leave those members with too good a grade.
    if row.kind is some(kind) and not kinds.has(kind) {
      fail Mistake { reason: "the table has a row for {kind}, but no member is of that kind" }
    }

    grade = grading.grade_named(row.grade)
      else fail Mistake { reason: "the table gives {row.grade}, which isn't a grade" }
    least = Flaw {
      damage: row.damage,
      severity: row.severity,
      size: row.size,
      percent: row.percent,
    }

    grading.rules.push(Rule { kind: row.kind, least, grade })
  }

  for kind in kinds { grading.check_covers(kind) }
  grading
}

// Damage that the table overlooked would get the best grade, and nobody chose that.
fn Grading.check_covers(self, kind: Name) {
  for damage in Damage.all {
    slightest = Flaw { damage, severity: 1, size: 1, percent: 0 }
    if not @rules.any(rule => rule.applies(kind, slightest)) {
      fail Mistake {
        reason: "the table has no row for the slightest {damage.name} on a {kind} member",
      }
    }
  }
}

pub fn Grading.grade_named(self, name: Name) -> Grade? { @names.find(name) }

pub fn Rule.applies(self, kind: Name, flaw: Flaw) -> Bool {
  (@kind is none or @kind == some(kind))
    and flaw.damage == @least.damage
    and flaw.severity >= @least.severity
    and flaw.size >= @least.size
    and flaw.percent >= @least.percent
}

// The worst row that applies wins, whatever the order of the rows.
pub fn Grading.grade(self, kind: Name, flaws: [Flaw]) -> Grade {
  // **Grading.** The grade is no better than any row that applies, and is some such row's.
  claim every rule in @rules {
    every flaw in flaws {
      if rule.applies(kind, flaw) { result >= rule.grade }
    }
  }

  claim result == best_grade or any rule in @rules {
    rule.grade == result and any flaw in flaws { rule.applies(kind, flaw) }
  }

  var worst: Grade = best_grade
  for rule in @rules {
    if flaws.any(flaw => rule.applies(kind, flaw)) { worst = max(worst, rule.grade) }
  }

  worst
}

// Whatever the table says, a member is never graded better for having more or worse damage.
pub proof fn worse_damage_is_never_graded_better(
  grading: Grading,
  kind: Name,
  lesser: [Flaw],
  greater: [Flaw],
) {
  require every flaw in lesser {
    any other in greater {
      other.damage == flaw.damage
        and other.severity >= flaw.severity
        and other.size >= flaw.size
        and other.percent >= flaw.percent
    }
  }

  claim grading.grade(kind, greater) >= grading.grade(kind, lesser)
}
