// Recognizes which damaged cells belong together. A layer holds one kind of damage.
import ./bridge { Bridge }
import ./entries { Severity }
import ./survey { Level }

// Damaged cells that touch one another, in order. Its severity is the worst of theirs.
pub data Defect { severity: Severity, cells: List<Size> }

pub type Layer {
  pub readonly defects: List<Defect> = [],
  pub readonly defect_at: List<Size?>,  // For each cell, its defect's position in `defects`.
}

pub fn Layer.new(bridge: Bridge, levels: [Level]) -> Layer {
  var layer = Layer { defect_at: List<Size?>.filled(levels.size, none) }
  for cell, level in levels {
    if level > 0 and layer.defect_at[cell] is none { layer.add_defect(bridge, levels, cell) }
  }

  layer
}

// Spreads from one damaged cell to all that can be reached through other damaged cells.
fn Layer.add_defect(edit self, bridge: Bridge, levels: [Level], start: Size) {
  number = @defects.size
  var cells: List<Size> = [start], severity = levels[start], done = 0
  @defect_at[start] = number
  while done < cells.size {
    for cell in bridge.neighbors(cells[done]) {
      if levels[cell] == 0 or @defect_at[cell] is not none { continue }
      @defect_at[cell] = number
      severity = max(severity, levels[cell])
      cells.push(cell)
    }

    done += 1
  }

  cells.sort()
  @defects.push(Defect { severity, cells })
}

// Each cell has its defect's severity.
pub fn Layer.levels(self) -> List<Level> {
  @defect_at.map(at => if at is some(number) { Level(@defects[number].severity) } else { Level(0) })
}

// Returns the positions of the defects that overlap or touch these cells.
pub fn Layer.defects_near(self, bridge: Bridge, cells: [Size]) -> Set<Size> {
  var near = Set<Size>()
  for cell in cells {
    for neighbor in bridge.neighbors(cell) {
      if @defect_at[neighbor] is some(number) { near.add(number) }
    }
  }

  near
}
