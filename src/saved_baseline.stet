// Saves the baseline by the names of faces, members and grades, which stay the same when the
// bridge's file is rearranged.
import server/store
import ./baseline { Baseline }
import ./bridge { Bridge, has_face, Member }
import ./bridge_file { Mistake }
import ./face { Face }
import ./grading { Grade, Grading }
import ./member_reports { MemberReport }
import ./names { Name }
import ./sheet { Sheet }
import ./survey { Level }

pub data FaceDamage { cracks: List<Level>, rust: List<Level> }
pub data LastGrade { name: Name }

pub type LastDamage = store.Table<Name, FaceDamage>
pub type LastGrades = store.Table<Name, LastGrade>

// The last inspection's baseline, and the one that the latest close replaced. They can't be two
// records of one type, since the store would then save their tables under other names.
pub data SavedBaselines {
  last_damage: LastDamage = store.Table(),
  last_grades: LastGrades = store.Table(),
  replaced_damage: LastDamage = store.Table(),
  replaced_grades: LastGrades = store.Table(),
  can_undo_close: Bool = false,
}

pub SavedBaselines is store.Tables

pub fn SavedBaselines.last(self, bridge: Bridge) -> Baseline {
  (cracks, rust) = load_damage(@last_damage, bridge)
  Baseline { cracks, rust, grades: load_grades(@last_grades, bridge) }
}

// Makes this sheet the last baseline, and keeps the one that it replaces.
pub fn SavedBaselines.advance(edit self, bridge: Bridge, sheet: Sheet) {
  proved require sheet.cracks.size == sheet.rust.size == bridge.cell_count
  proved require sheet.members.size == bridge.members.size

  copy_rows(edit @replaced_damage, @last_damage)
  copy_rows(edit @replaced_grades, @last_grades)
  save_damage(edit @last_damage, bridge, sheet.cracks, sheet.rust)
  save_grades(edit @last_grades, bridge, sheet.members)
  @can_undo_close = true
}

// Undoes the latest `advance`.
pub fn SavedBaselines.go_back(edit self) {
  copy_rows(edit @last_damage, @replaced_damage)
  copy_rows(edit @last_grades, @replaced_grades)
  @can_undo_close = false
}

pub spec fn SavedBaselines.can_go_back_to(self, earlier: SavedBaselines) -> Bool {
  @can_undo_close
    and has_same_rows(@replaced_damage, earlier.last_damage)
    and has_same_rows(@replaced_grades, earlier.last_grades)
}

pub spec fn SavedBaselines.has_same_last(self, other: SavedBaselines) -> Bool {
  has_same_rows(@last_damage, other.last_damage) and has_same_rows(@last_grades, other.last_grades)
}

// `before` has to be from earlier in the same change to the store.
pub fn SavedBaselines.is_unchanged_from(self, before: SavedBaselines) -> Bool {
  is_unchanged(@last_damage, before.last_damage)
    and is_unchanged(@last_grades, before.last_grades)
    and is_unchanged(@replaced_damage, before.replaced_damage)
    and is_unchanged(@replaced_grades, before.replaced_grades)
    and @can_undo_close == before.can_undo_close
}

// Refuses a bridge that no longer has a grade which is saved here.
pub fn SavedBaselines.check_fits(self, bridge: Bridge) {
  check_listed(@last_grades, bridge.grading, why: "a member was last graded")

  // Once a close has been undone, these are the same as the last grades.
  check_listed(@replaced_grades, bridge.grading, why: "REOPEN would bring back")
}

pub spec fn SavedBaselines.was_cracked(self, face: Face, cell: Int) -> Bool {
  @last_damage.row(face.name) is some(damage)
    and (damage.cracks.get(cell - face.first_cell) else 0) > 0
}

// Whether the last inspection showed a crack on any of these cells of the face.
pub fn SavedBaselines.has_old_crack(self, face: Face, cells: [Size]) -> Bool {
  claim result == any cell in cells { @was_cracked(face, cell) }

  @last_damage.read(
    face.name,
    damage => cells.any(cell => damage.cracks[cell - face.first_cell] > 0),
  ) == some(true)
}

// ## Damage

// Whether the table gives this face the damage that these lists give its cells.
spec fn has_damage(saved: LastDamage, face: Face, cracks: [Level], rust: [Level]) -> Bool {
  opaque
  face.end_cell() <= cracks.size == rust.size and every cell in face.first_cell..face.end_cell() {
    at = cell - face.first_cell
    if saved.row(face.name) is some(damage) {
      damage.cracks.size == damage.rust.size == face.width * face.height
        and damage.cracks[at] == cracks[cell]
        and damage.rust[at] == rust[cell]
    } else {
      cracks[cell] == rust[cell] == 0
    }
  }
}

fn save_damage(edit saved: LastDamage, bridge: Bridge, cracks: [Level], rust: [Level]) {
  proved require cracks.size == rust.size == bridge.cell_count
  claim every face in bridge.faces { has_damage(saved, face, cracks, rust) }
  claim if load_damage(saved, bridge) returns loaded {
    loaded.0 == cracks and loaded.1 == rust
  } by {
    damage_reads_back(saved, bridge, cracks, rust)
  }

  for done, face in bridge.faces {
    invariant every i in 0..done { has_damage(saved, bridge.faces[i], cracks, rust) }

    (start, end) = (face.first_cell, face.end_cell())
    damage = FaceDamage { cracks: cracks[start..end], rust: rust[start..end] }

    // Nobody may have drawn on a face that has no damage, so the bridge's file may still resize it.
    if damage.cracks.all(level => level == 0) and damage.rust.all(level => level == 0) {
      saved.remove(face.name)
    } else {
      saved.put(face.name, damage)
    }
  }
}

// What's saved is what will be loaded.
proof fn damage_reads_back(saved: LastDamage, bridge: Bridge, cracks: [Level], rust: [Level]) {
  require cracks.size == rust.size == bridge.cell_count
  require every face in bridge.faces { has_damage(saved, face, cracks, rust) }
  claim if load_damage(saved, bridge) returns loaded { loaded.0 == cracks and loaded.1 == rust }

  prove every cell in 0..bridge.cell_count {
    any face in bridge.faces { face.holds(cell) }
  } by {
    has_face(bridge, cell, bridge.faces.size)
  }
}

fn load_damage(saved: LastDamage, bridge: Bridge) -> (List<Level>, List<Level>) {
  claim result.0.size == result.1.size == bridge.cell_count
  claim every face in bridge.faces { has_damage(saved, face, result.0, result.1) }

  var cracks = List<Level>(), rust = List<Level>()
  for done, face in bridge.faces {
    invariant cracks.size
      == rust.size
      == if done == 0 { 0 } else { bridge.faces[done - 1].end_cell() }
    invariant every i in 0..done { has_damage(saved, bridge.faces[i], cracks, rust) }

    size = face.width * face.height
    if saved.get(face.name) is some(damage) {
      if not (damage.cracks.size == damage.rust.size == size) {
        panic("a face can't be resized once it's drawn on")
      }

      cracks.extend(damage.cracks)
      rust.extend(damage.rust)
    } else {
      cracks.grow_by(size, 0)
      rust.grow_by(size, 0)
    }
  }

  (cracks, rust)
}

// ## Grades

// Whether the table gives the member this grade.
spec fn has_grade(saved: LastGrades, grading: Grading, member: Member, grade: Grade?) -> Bool {
  match (saved.row(member.name), grade) {
    (some(last), some(at)) => grading.names.get(at) == some(last.name)
    (none, none) => true
    else => false
  }
}

fn save_grades(edit saved: LastGrades, bridge: Bridge, reports: [MemberReport]) {
  proved require reports.size == bridge.members.size

  // What's saved is what will be loaded, and a member that has no grade keeps its last.
  claim if load_grades(old saved, bridge) returns earlier
      and load_grades(saved, bridge) returns next {
    every number, report in reports { next[number] == (report.grade else earlier[number]) }
  }

  for number, report in reports {
    invariant every i, member in bridge.members {
      if i < number and reports[i].grade is not none {
        has_grade(saved, bridge.grading, member, reports[i].grade)
      } else {
        saved.row(member.name) == (old saved).row(member.name)
      }
    }

    grade = report.grade else continue
    saved.put(bridge.members[number].name, LastGrade { name: bridge.grading.names[grade] })
  }
}

fn load_grades(saved: LastGrades, bridge: Bridge) -> List<Grade?> {
  claim result.size == bridge.members.size
  claim every number, member in bridge.members {
    has_grade(saved, bridge.grading, member, result[number])
  }

  bridge.members.map(member => {
    last = try saved.get(member.name)
    bridge.grading.grade_named(last.name) else panic("the grades were checked at startup")
  })
}

fn check_listed(saved: LastGrades, grading: Grading, why: Str) {
  for grade in saved.all().values() {
    if grading.grade_named(grade.name) is none {
      fail Mistake { reason: "{why} {grade.name}, so that has to stay a grade" }
    }
  }
}

// ## Whole tables

fn is_unchanged<V: Copy + Owned + Equal>(
  after: store.Table<Name, V>,
  before: store.Table<Name, V>,
) -> Bool {
  after.all_changes(before, (_, _, _) => false)
}

spec fn has_same_rows<V: Copy + Owned>(a: store.Table<Name, V>, b: store.Table<Name, V>) -> Bool {
  every name: Name { identical(a.row(name), b.row(name)) }
}

pub proof fn copied_damage_loads_alike(a: LastDamage, b: LastDamage, bridge: Bridge) {
  require has_same_rows(a, b)
  claim if load_damage(a, bridge) returns from_a and load_damage(b, bridge) returns from_b {
    from_a == from_b
  }

  if load_damage(a, bridge) returns loaded { damage_reads_back(b, bridge, loaded.0, loaded.1) }
}

// Leaves `target` with just the rows that `source` has. That includes any for a member that the
// bridge's file no longer names.
fn copy_rows<V: Copy + Owned>(edit target: store.Table<Name, V>, source: store.Table<Name, V>) {
  claim has_same_rows(target, source)

  target.clear()
  for row in source.all() {
    invariant every name: Name {
      if _rest.rows_left().has(name) {
        identical(_rest.rows_left().get(name), source.row(name))
      } else {
        identical(target.row(name), source.row(name))
      }
    }

    target.put(row.key(), row.value())
  }
}
