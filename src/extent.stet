// Where a defect lies, and how large it is.
import ./bridge { Bridge }
import ./entries { Damage }
import ./grid { Area, Point }

// The piece of a defect that's on one face.
pub data Part { face: Size, bounds: Area, cell_count: Size }

// The size of rust is its area, and that of a crack is its length, both in cells.
pub data Extent { size: Int, parts: List<Part> }

// The cells have to be in order, which keeps each face's together.
pub fn Extent.new(bridge: Bridge, damage: Damage, cells: [Size]) -> Extent {
  var parts = List<Part>(), length = 0
  for on_face in cells.chunks_by(cell => bridge.face_of(cell)) {
    face = bridge.face_of(on_face[0])
    points = on_face.map(cell => bridge.faces[face].point_at(cell))
    parts.push(Part { face, bounds: bounds_of(points), cell_count: points.size })
    if damage is :crack { length += crack_length(points) }
  }

  size = match damage {
    :crack => length
    :rust => cells.size
  }

  Extent { size, parts }
}

fn bounds_of(points: [Point]) -> Area {
  var first = points[0], last = points[0]
  for point in points {
    first = Point { x: min(first.x, point.x), y: min(first.y, point.y) }
    last = Point { x: max(last.x, point.x), y: max(last.y, point.y) }
  }

  Area { first, last }
}

// Counting cells would double a crack that two people drew one cell apart. So this counts the
// columns and rows that it passes through, which is the cells in a straight or L-shaped line,
// plus 1.
fn crack_length(points: [Point]) -> Int {
  Set.of(points.map(point => point.x)).size + Set.of(points.map(point => point.y)).size - 1
}
