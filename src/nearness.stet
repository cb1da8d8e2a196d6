// Says whether there's damage on or beside a cell. "Beside" includes corners and joins.
import ./bridge { Bridge, touching_is_mutual }
import ./survey { Level }

pub spec fn is_near_damage(bridge: Bridge, levels: [Level], cell: Size) -> Bool {
  any other in 0..levels.size { bridge.touches(cell, other) and levels[other] > 0 }
}

pub fn is_on_or_beside(bridge: Bridge, levels: [Level], cell: Size) -> Bool {
  proved require levels.size == bridge.cell_count
  claim result == is_near_damage(bridge, levels, cell)

  proof touching_is_mutual(bridge)

  // A cell that's damaged needs no list of neighbors, which is slow to make.
  levels[cell] > 0 or bridge.neighbors(cell).any(neighbor => levels[neighbor] > 0)
}

pub spec fn is_spread_from(is_near: [Bool], bridge: Bridge, levels: [Level]) -> Bool {
  opaque
  is_near.size == bridge.cell_count
    and every cell in 0..bridge.cell_count { is_near[cell] == is_near_damage(bridge, levels, cell) }
}

// Gives the same answer for every cell at once. It works outward from the damage, which is faster
// than asking about each cell of a large area, and slower than asking about a few.
pub fn on_or_beside_by_cell(bridge: Bridge, levels: [Level]) -> List<Bool> {
  claim is_spread_from(result, bridge, levels)

  proof touching_is_mutual(bridge)
  var is_near = List.filled(bridge.cell_count, false)
  for cell, level in levels {
    if level == 0 { continue }
    spec before = is_near
    neighbors = bridge.neighbors(cell)
    for done, neighbor in neighbors {
      invariant every other in 0..bridge.cell_count {
        is_near[other] == (before[other] or neighbors[..done].has(other))
      }

      is_near[neighbor] = true
    }
  }

  is_near
}
