// Measures a crack.
//
// Counting cells would double a crack that two people drew one cell apart, or on both sides of a
// corner. So this counts the columns and rows that it passes through, as if the faces were
// unfolded. A straight or L-shaped line passes through one more of those than it has cells.
import graph
import ./bridge { Bridge }
import ./grid { Point, steps_between }
import ./groups { Groups }
import ./unfolding { Crossing, Link, Strip }

// A crack's first and last cell on one lane.
data Span { first: Point, last: Point }

// The lanes that a crack passes through on one face.
data Lanes { columns: Map<Size, Span> = Map(), rows: Map<Size, Span> = Map() }

type Crack {
  cells: [Size],
  on_faces: Map<Size, Lanes> = Map(),
  contacts: List<Link> = [],  // Those that lead from one of its cells, to a cracked one or not.
}

// The cells have to be in order, and in one piece.
pub fn crack_length(bridge: Bridge, cells: [Size]) -> Int {
  crack = Crack(bridge, cells)
  if crack.contacts.is_empty() { return crack.most_on_a_face() - 1 }
  min(crack.most_lanes(bridge) - 1, crack.traced_length(bridge))
}

fn Crack.new(bridge: Bridge, cells: [Size]) -> Crack {
  var crack = Crack { cells }
  for on_face in cells.chunks_by(cell => bridge.face_of(cell)) {
    number = bridge.face_of(on_face[0])
    face = bridge.faces[number]
    var lanes = Lanes {}
    for cell in on_face {
      point = face.point_at(cell)
      span = Span { first: point, last: point }
      lanes.columns.get_or_insert(face.column_lane(point), span).last = point
      lanes.rows.get_or_insert(face.row_lane(point), span).last = point
      if bridge.unfolding.links.get(cell) is some(links) { crack.contacts.extend(links) }
    }

    crack.on_faces[number] = lanes
  }

  crack
}

fn Lanes.running(self, is_row: Bool) -> read Map<Size, Span> {
  if is_row { @rows } else { @columns }
}

fn Crack.position_of(self, cell: Size) -> Size? {
  at = @cells.partition_point(other => other < cell)
  if @cells.get(at) == some(cell) { at } else { none }
}

// ## Counting lanes

// Unfolding the whole bridge can lay one lane over another, as an end plate does with the rows of a
// box girder's two webs. So each face and each strip is also unfolded alone, and the longest
// counts. How they unfold doesn't depend on the crack, so it doesn't get shorter by growing.
fn Crack.most_lanes(self, bridge: Bridge) -> Int {
  var unfolded = Set<Size>(), strips = Set<Size>()
  for _, lanes in @on_faces {
    for lane in lanes.columns.keys() + lanes.rows.keys() {
      unfolded.add(bridge.unfolding.joined_lane(lane))
      if bridge.unfolding.strip_of(lane) is some(strip) { strips.add(strip) }
    }
  }

  doubles = @doubles(bridge)
  var most = max(@most_on_a_face(), unfolded.size)
  for strip in strips {
    most = max(most, @count_on_strip(bridge, bridge.unfolding.strips[strip], doubles))
  }

  most
}

fn Crack.most_on_a_face(self) -> Int {
  var most = 0
  for _, lanes in @on_faces { most = max(most, lanes.columns.size + lanes.rows.size) }
  most
}

// By lane, the far side of each join where the next lane shows the same bit of crack.
type Doubles = Map<Size, List<Crossing>>

// Two lanes that meet at a join show the same bit of crack if both keep to the join, or one strays
// by a single cell. Any more could be a crack that goes out on one face and back on the other.
fn Crack.doubles(self, bridge: Bridge) -> Doubles {
  var doubles = Doubles()
  for link in @contacts {
    near = @stray_from(bridge, link.near) else continue
    far = @stray_from(bridge, link.far) else continue
    if near + far <= 1 { doubles.get_or_insert(link.near.lane, []).push(link.far) }
  }

  doubles
}

// How far the crack gets from a join, on the lane that crosses it. It's none if it isn't on that
// lane.
fn Crack.stray_from(self, bridge: Bridge, crossing: Crossing) -> Int? {
  lanes = try @on_faces.get(crossing.face)
  span = try lanes.running(crossing.is_row).get(crossing.lane)
  point = bridge.faces[crossing.face].point_at(crossing.cell)
  max(steps_between(point, span.first), steps_between(point, span.last))
}

// The lanes that run along a strip continue from face to face. Each one across it is separate,
// unless two of its faces are also joined side by side, and the crack is drawn on both there.
fn Crack.count_on_strip(self, bridge: Bridge, strip: Strip, doubles: Doubles) -> Int {
  var along = Set<Size>(), across = 0, doubled = Groups()
  for face, lanes in @on_faces {
    is_along_rows = strip.get(face) else continue
    for lane, _ in lanes.running(is_along_rows) { along.add(bridge.unfolding.joined_lane(lane)) }
    for lane, _ in lanes.running(not is_along_rows) {
      across += 1
      for far in doubles.get(lane) else continue {
        if strip.get(far.face) == some(not far.is_row) and doubled.link(lane, far.lane) {
          across -= 1
        }
      }
    }
  }

  along.size + across
}

// ## Counting cells

// A crack is no longer than its cells, with one more for each diagonal step. Where it's drawn on
// both sides of a join, one side adds only a cell. Counting lanes can give more than that, if the
// crack crosses a join that wasn't unfolded.
fn Crack.traced_length(self, bridge: Bridge) -> Int {
  var pieces = graph.UnionFind.new(), diagonals = @cells.size - 1
  for at, cell in @cells {
    face = bridge.faces[bridge.face_of(cell)]
    Point { x, y } = face.point_at(cell)
    if x > 0 and @position_of(cell - 1) is some(left) and pieces.union(at, left) { diagonals -= 1 }
    if y > 0 and @position_of(cell - face.width) is some(above) and pieces.union(at, above) {
      diagonals -= 1
    }
  }

  var on_both_sides = Map<(Size, Size), Set<Size>>()
  for link in @contacts {
    Link { near, far } = link
    across = @position_of(far.cell) else continue
    at = @position_of(near.cell) else panic("a contact leads from one of its cells")
    if pieces.union(at, across) { diagonals -= 1 }

    // If a row is joined to itself, a crack along it is still only one drawing.
    if near.edge_lane == far.edge_lane { continue }
    on_both_sides.get_or_insert((near.edge_lane, far.edge_lane), Set()).add(near.cell)
  }

  // A cell can be on several joins, so taking off the repeats at all of them could leave too few.
  repeated = on_both_sides.map((_, cells) => cells.size - 1).max() else 0
  @cells.size + diagonals - repeated
}
