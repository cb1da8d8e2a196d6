// Where a defect lies, and how large it is.
import ./bridge { Bridge }
import ./entries { Damage }
import ./grid { Area, Point }

// The piece of a defect that's on one face.
pub data Part { face: Size, bounds: Area }

// The size of rust is its area, and that of a crack is its length, both in cells.
pub data Extent { size: Int, parts: List<Part> }

// Whether it has a part on each face that has one of these cells, and on no other.
pub spec fn Extent.lies_on(self, bridge: Bridge, cells: [Size]) -> Bool {
  opaque
  (every cell in cells {
    any part in @parts {
      part.face < bridge.faces.size and bridge.faces[part.face].holds(cell)
    }
  })
    and every part in @parts {
      part.face < bridge.faces.size and any cell in cells { bridge.faces[part.face].holds(cell) }
    }
}

// The cells have to be in order, which keeps each face's together.
pub fn Extent.new(bridge: Bridge, damage: Damage, cells: [Size]) -> Extent {
  claim if every cell in cells { cell < bridge.cell_count } { result.lies_on(bridge, cells) }
  claim if damage is :rust { result.size == cells.size }

  var parts = List<Part>()
  runs = cells.chunks_by(cell => bridge.face_of(cell))
  for done, on_face in runs {
    invariant parts.size == done
      and every i in 0..done { parts[i].face == bridge.face_of(runs[i][0]) }

    face = bridge.face_of(on_face[0])
    points = on_face.map(cell => bridge.faces[face].point_at(cell))
    parts.push(Part { face, bounds: bounds_of(points) })
  }

  prove runs.flat_map(run => run) == cells
  prove every run in runs {
    every cell in run { bridge.face_of(cell) == bridge.face_of(run[0]) }
  }

  prove every cell in cells {
    any run in runs { run.has(cell) }
  }

  size = match damage {
    :crack => crack_length(bridge, cells)
    :rust => cells.size
  }

  Extent { size, parts }
}

fn bounds_of(points: [Point]) -> Area {
  var first = points[0], last = points[0]
  for point in points {
    first = Point { x: min(first.x, point.x), y: min(first.y, point.y) }
    last = Point { x: max(last.x, point.x), y: max(last.y, point.y) }
  }

  Area { first, last }
}

// Counting cells would double a crack that two people drew one cell apart, or on both sides of a
// corner. So this counts the columns and rows that it passes through, as if the faces were
// unfolded. A straight or L-shaped line passes through one more of those than it has cells.
fn crack_length(bridge: Bridge, cells: [Size]) -> Int {
  var unfolded = Set<Size>(), most_on_one_face = 0
  for on_face in cells.chunks_by(cell => bridge.face_of(cell)) {
    face = bridge.faces[bridge.face_of(on_face[0])]
    var lanes = Set<Size>()
    for cell in on_face {
      point = face.point_at(cell)
      lanes.extend([face.column_lane(point), face.row_lane(point)])
    }

    most_on_one_face = max(most_on_one_face, lanes.size)
    for lane in lanes { unfolded.add(bridge.joined_lane(lane)) }
  }

  // Joins can lead from one lane of a face to another, as around a truss. That mustn't shorten it.
  max(unfolded.size, most_on_one_face) - 1
}
