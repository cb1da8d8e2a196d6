// Recognizes which damaged cells belong together. A layer holds one kind of damage.
import ./bridge { Bridge }
import ./entries { Severity }
import ./survey { Level }

// Damaged cells that touch one another, in order. Its severity is the worst of theirs.
pub data Defect { severity: Severity, cells: List<Size> }

pub type Layer {
  pub readonly defects: List<Defect> = [],
  pub readonly defect_at: List<Size?>,  // For each cell, its defect's position in `defects`.
}

// Whether the cells that are in defects are all damaged, and none is worse than its defect.
pub spec fn Layer.is_faithful(self, levels: [Level]) -> Bool {
  @defect_at.size == levels.size and every cell in 0..levels.size {
    if @defect_at[cell] is some(number) {
      number < @defects.size and 0 < levels[cell] <= @defects[number].severity
    }
  }
}

pub fn Layer.new(bridge: Bridge, levels: [Level]) -> Layer {
  claim result.is_faithful(levels)
  claim every cell in 0..levels.size { levels[cell] == 0 or result.defect_at[cell] is not none }

  // **Corners.** Two damaged cells that face each other across a join are in the same defect.
  claim every a in 0..levels.size {
    every b in 0..levels.size {
      if levels[a] > 0 and levels[b] > 0 and bridge.is_across(a, b) and bridge.is_across(b, a) {
        result.defect_at[a] == result.defect_at[b]
      }
    }
  }

  var layer = Layer { defect_at: List<Size?>.filled(levels.size, none) }
  for cell, level in levels {
    if level > 0 and layer.defect_at[cell] is none { layer.add_defect(bridge, levels, cell) }
  }

  layer
}

// Spreads from one damaged cell to all that can be reached through other damaged cells.
fn Layer.add_defect(edit self, bridge: Bridge, levels: [Level], start: Size) {
  proved require @is_faithful(levels)
    and start < levels.size
    and levels[start] > 0
    and @defect_at[start] is none
  claim @is_faithful(levels) and @defect_at[start] is not none
  claim every cell in 0..levels.size {
    (old @defect_at)[cell] is none or @defect_at[cell] == (old @defect_at)[cell]
  }

  // The cells that it takes are all in one new defect, and it never stops at a join.
  claim @defects.size == old @defects.size + 1
  claim every a in 0..levels.size {
    if (old @defect_at)[a] is none and @defect_at[a] is some(added) {
      added == old @defects.size and every b in 0..levels.size {
        if levels[b] > 0 and bridge.is_across(a, b) { @defect_at[b] is not none }
      }
    }
  }

  number = @defects.size
  var cells: List<Size> = [start], severity = levels[start], done = 0
  @defect_at[start] = number
  while done < cells.size {
    // `cells` is just what has been added, and the first `done` of them have been spread from.
    invariant every a in 0..levels.size {
      if cells.has(a) {
        @defect_at[a] == some(number) and (old @defect_at)[a] is none and 0 < levels[a] <= severity
      } else {
        @defect_at[a] == (old @defect_at)[a]
      }
    }

    invariant every i in 0..done {
      every b in 0..levels.size {
        if levels[b] > 0 and bridge.is_across(cells[i], b) { @defect_at[b] is not none }
      }
    }

    neighbors = bridge.neighbors(cells[done])
    for at, cell in neighbors {
      invariant every i in 0..at {
        neighbors[i] < levels.size
          and (levels[neighbors[i]] == 0 or @defect_at[neighbors[i]] is not none)
      }

      if levels[cell] == 0 or @defect_at[cell] is not none { continue }
      @defect_at[cell] = number
      severity = max(severity, levels[cell])
      cells.push(cell)
    }

    done += 1
  }

  cells.sort()
  @defects.push(Defect { severity, cells })
}

// Each cell has its defect's severity.
pub fn Layer.levels(self) -> List<Level> {
  claim result.size == @defect_at.size
  claim every cell in 0..result.size {
    result[cell] == if @defect_at[cell] is some(number) { @defects[number].severity } else { 0 }
  }

  @defect_at.map(at => if at is some(number) { Level(@defects[number].severity) } else { Level(0) })
}

// Returns the positions of the defects that overlap or touch these cells.
pub fn Layer.defects_near(self, bridge: Bridge, cells: [Size]) -> Set<Size> {
  var near = Set<Size>()
  for cell in cells {
    for neighbor in bridge.neighbors(cell) {
      if @defect_at[neighbor] is some(number) { near.add(number) }
    }
  }

  near
}
