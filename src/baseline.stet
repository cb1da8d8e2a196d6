// What was known about the bridge when the last inspection was closed.
import ./grading { Grade }
import ./survey { Level }

pub data Baseline {
  cracks: List<Level>,  // For each cell.
  rust: List<Level>,
  grades: List<Grade?>,  // For each member, the last grade that it was given, if any.
}

// How a member's grade, or a defect, compares with the last inspection's.
pub type Trend = new | worse | unchecked | same | improved

// Returns the damage that stands on each cell. Only a check lets what's drawn now replace what was
// known before.
pub fn standing(earlier: [Level], drawn: [Level], is_checked: [Bool]) -> List<Level> {
  claim result.size == drawn.size
  claim every cell in 0..drawn.size { result[cell] >= drawn[cell] }

  // Damage never lessens where nobody has looked.
  claim every cell in 0..drawn.size { is_checked[cell] or result[cell] >= earlier[cell] }

  // A check clears the old damage, and the old and the new never add up.
  claim every cell in 0..drawn.size {
    result[cell] == drawn[cell] or (not is_checked[cell] and result[cell] == earlier[cell])
  }

  List.filled_by(drawn.size, cell => if is_checked[cell] {
    drawn[cell]
  } else {
    max(drawn[cell], earlier[cell])
  })
}
