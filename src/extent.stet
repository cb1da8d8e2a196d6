// Where a defect lies, and how large it is.
import ./bridge { Bridge }
import ./crack_length { crack_length }
import ./entries { Damage }
import ./grid { Area, Point }

// The piece of a defect that's on one face.
pub data Part { face: Size, bounds: Area }

// The size of rust is its area, and that of a crack is its length, both in cells.
pub data Extent { size: Size, parts: List<Part> }

pub spec fn Extent.lies_on(self, bridge: Bridge, cells: [Size]) -> Bool {
  lie_on(@parts, bridge, cells)
}

// Whether there's a part on each face that has one of these cells, and on no other.
spec fn lie_on(parts: [Part], bridge: Bridge, cells: [Size]) -> Bool {
  opaque
  (every cell in cells {
    any part in parts {
      part.face < bridge.faces.size and bridge.faces[part.face].holds(cell)
    }
  })
    and every part in parts {
      part.face < bridge.faces.size and any cell in cells { bridge.faces[part.face].holds(cell) }
    }
}

// The cells have to be in order, which keeps each face's together.
pub fn Extent.new(bridge: Bridge, damage: Damage, cells: [Size]) -> Extent {
  claim if every cell in cells { cell < bridge.cell_count } { result.lies_on(bridge, cells) }
  claim if damage is :rust { result.size == cells.size }

  size = match damage {
    :crack => crack_length(bridge, cells)
    :rust => cells.size
  }

  Extent { size, parts: parts_of(bridge, cells) }
}

// Returns the bounds of these cells on each face. They have to be in order.
pub fn parts_of(bridge: Bridge, cells: [Size]) -> List<Part> {
  claim if every cell in cells { cell < bridge.cell_count } { lie_on(result, bridge, cells) }

  var parts = List<Part>()
  runs = cells.chunks_by(cell => bridge.face_of(cell))
  for done, on_face in runs {
    invariant parts.size == done
      and every i in 0..done { parts[i].face == bridge.face_of(runs[i][0]) }

    face = bridge.face_of(on_face[0])
    points = on_face.map(cell => bridge.faces[face].point_at(cell))
    parts.push(Part { face, bounds: bounds_of(points) })
  }

  prove runs.flat_map(run => run) == cells
  prove every run in runs {
    every cell in run { bridge.face_of(cell) == bridge.face_of(run[0]) }
  }

  prove every cell in cells {
    any run in runs { run.has(cell) }
  }

  parts
}

pub fn bounds_of(points: [Point]) -> Area {
  var first = points[0], last = points[0]
  for point in points {
    first = Point { x: min(first.x, point.x), y: min(first.y, point.y) }
    last = Point { x: max(last.x, point.x), y: max(last.y, point.y) }
  }

  Area { first, last }
}
