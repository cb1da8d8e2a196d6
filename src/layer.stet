// Recognizes which damaged cells belong together. A layer holds one kind of damage.
import ./bridge { Bridge, touching_is_mutual }
import ./entries { Severity }
import ./survey { Level }

// Damaged cells that touch one another, in order. Its severity is the worst of theirs.
pub data Defect { severity: Severity, cells: List<Size> }

pub type Layer {
  pub readonly defects: List<Defect> = [],
  pub readonly defect_at: List<Size?>,  // For each cell, its defect's position in `defects`.
}
  // The two fields agree, which leaves no cell in two defects, or twice in one.
  claim every cell, at in @defect_at {
    if at is some(number) { number < @defects.size and @defects[number].cells.has(cell) }
  }
  claim every number, defect in @defects {
    every cell in defect.cells { cell < @defect_at.size and @defect_at[cell] == some(number) }
  }
  claim every defect in @defects { is_ascending(defect.cells) }

pub spec fn is_ascending(cells: [Size]) -> Bool {
  opaque
  every j in 0..cells.size {
    every i in 0..j { cells[i] < cells[j] }
  }
}

// Whether its cells are all damaged, and its severity is the worst of theirs.
pub spec fn Defect.is_faithful(self, levels: [Level]) -> Bool {
  (every cell in @cells { cell < levels.size and 0 < levels[cell] <= @severity })
    and any cell in @cells { levels[cell] == @severity }
}

// Whether every damaged cell that touches one of these is among them.
pub spec fn is_whole(bridge: Bridge, levels: [Level], cells: [Size]) -> Bool {
  every a in cells {
    every b in 0..levels.size {
      if levels[b] > 0 and bridge.touches(a, b) { cells.has(b) }
    }
  }
}

// Whether the cells can be listed so that each one after the first touches an earlier one.
pub spec fn is_one_piece(bridge: Bridge, cells: [Size]) -> Bool {
  opaque
  any order: List<Size> { is_permutation(order, cells) and spreads(bridge, order) }
}

spec fn spreads(bridge: Bridge, order: [Size]) -> Bool {
  every j in 1..order.size {
    any i in 0..j { bridge.touches(order[i], order[j]) }
  }
}

pub fn Layer.new(bridge: Bridge, levels: [Level]) -> Layer {
  require levels.size == bridge.cell_count
  claim result.defect_at.size == levels.size
  claim every cell in 0..levels.size { (levels[cell] > 0) == (result.defect_at[cell] is not none) }

  // **Defects.** Each is one whole piece of damage, even around a corner, at its worst severity.
  claim every defect in result.defects { defect.is_faithful(levels) }
  claim every defect in result.defects { is_whole(bridge, levels, defect.cells) }
  claim every defect in result.defects { is_one_piece(bridge, defect.cells) }

  var layer = Layer { defect_at: List<Size?>.filled(levels.size, none) }
  for cell, level in levels {
    invariant every defect in layer.defects { defect.is_faithful(levels) }
    invariant every a in 0..cell { levels[a] == 0 or layer.defect_at[a] is not none }

    if level > 0 and layer.defect_at[cell] is none {
      proof touching_is_mutual(bridge)
      defect = spread(bridge, levels, cell, layer.defects.size, edit layer.defect_at)
      layer.defects.push(defect)
    }
  }

  layer
}

// Spreads from one damaged cell to all that can be reached through other damaged cells, and gives
// them this number in `defect_at`.
fn spread(
  bridge: Bridge,
  levels: [Level],
  start: Size,
  number: Size,
  edit defect_at: List<Size?>,
) -> Defect {
  proved require defect_at.size == levels.size == bridge.cell_count
  proved require start < levels.size and levels[start] > 0 and defect_at[start] is none

  // The earlier defects are whole, so it won't run into one.
  proved require every a in 0..levels.size {
    every b in 0..levels.size {
      if levels[a] > 0 and defect_at[b] is not none and bridge.touches(a, b) {
        defect_at[a] is not none
      }
    }
  }

  claim result.cells.has(start) and is_ascending(result.cells)
  claim result.is_faithful(levels)
  claim is_whole(bridge, levels, result.cells)
  claim is_one_piece(bridge, result.cells)
  claim defect_at.size == levels.size
  claim every a in 0..levels.size {
    if result.cells.has(a) {
      (old defect_at)[a] is none and defect_at[a] == some(number)
    } else {
      defect_at[a] == (old defect_at)[a]
    }
  }

  var cells: List<Size> = [start], severity = levels[start], done = 0
  defect_at[start] = number
  while done < cells.size {
    // `cells` is just what has been added, and the first `done` of them have been spread from.
    invariant every a in 0..levels.size {
      if cells.has(a) {
        defect_at[a] == some(number) and (old defect_at)[a] is none and 0 < levels[a] <= severity
      } else {
        defect_at[a] == (old defect_at)[a]
      }
    }

    invariant cells.has(start) and every a in cells { a < levels.size }
    invariant any a in cells { levels[a] == severity }
    invariant every j in 0..cells.size {
      every i in 0..j { cells[i] != cells[j] }
    }

    invariant spreads(bridge, cells)

    invariant every i in 0..done {
      every b in 0..levels.size {
        if levels[b] > 0 and bridge.touches(cells[i], b) { defect_at[b] is not none }
      }
    }

    neighbors = bridge.neighbors(cells[done])
    for cell in neighbors {
      if levels[cell] == 0 or defect_at[cell] is not none { continue }
      defect_at[cell] = number
      severity = max(severity, levels[cell])
      cells.push(cell)
    }

    done += 1
  }

  spec order = cells
  cells.sort()
  prove is_permutation(order, cells) and spreads(bridge, order)
  Defect { severity, cells }
}

// Each cell has its defect's severity.
pub fn Layer.levels(self) -> List<Level> {
  claim result.size == @defect_at.size
  claim every cell in 0..result.size {
    result[cell] == if @defect_at[cell] is some(number) { @defects[number].severity } else { 0 }
  }

  @defect_at.map(at => if at is some(number) { Level(@defects[number].severity) } else { Level(0) })
}

// Returns the positions of the defects that overlap or touch these cells.
pub fn Layer.defects_near(self, bridge: Bridge, cells: [Size]) -> Set<Size> {
  claim every number: Size {
    result.has(number) == (number < @defects.size and bridge.meet(cells, @defects[number].cells))
  }

  var near = Set<Size>()
  for done, cell in cells {
    invariant every number in near {
      number < @defects.size and bridge.meet(cells, @defects[number].cells)
    }

    invariant every i in 0..done {
      every b in 0..@defect_at.size {
        if bridge.touches(cells[i], b) and @defect_at[b] is some(number) { near.has(number) }
      }
    }

    neighbors = bridge.neighbors(cell)
    for at, neighbor in neighbors {
      invariant every i in 0..at {
        neighbors[i] < @defect_at.size
          and (if @defect_at[neighbors[i]] is some(number) { near.has(number) })
      }

      if @defect_at[neighbor] is some(number) { near.add(number) }
    }
  }

  near
}
