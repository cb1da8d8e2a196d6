// Measures a crack, in cells.
//
// Counting its cells would double a crack that two people drew one cell apart, or on both sides of
// a corner. Its cells can't tell a second drawing from a hook, so no count is right for every
// shape. Its length is the larger of the first two measures here, but no more than the third:
//
// 1. *Unfolded.* The columns and rows that it passes through, less one, as if the faces were laid
//    flat. A second drawing adds only those that are new. But a bridge can't be laid flat without
//    putting one lane over another. An end plate does that to the rows of a box girder's two webs,
//    and a skew beam to the columns of a single web. So several parts of the bridge are each
//    unfolded alone, and the longest counts. Unfolding just the faces that the crack is on would be
//    simpler, but then growing could make it shorter.
// 2. *Bent.* The most cells that it has on two lines which meet. That's the whole of a straight or
//    L-shaped crack, even where every part that's unfolded hides some of it.
// 3. *Traced.* Its cells, with one more for each diagonal step. Unfolding can give more than that,
//    if the crack crosses a join that the part leaves out.
//
// Each allows for a crack that's drawn on both sides of a join, the first by `redrawn_lanes` and
// the other two by `redrawn_cells`. README.md says which cracks still come out short or long.
//
// This file and unfolding.stet use these terms:
// - A *lane* is one column or row of one face.
// - A *link* leads across a join, from a cell to the one that it faces. The lane that crosses the
//   join there continues as a lane of the other face.
// - A *hinge* is all the joins between two faces that the same lanes cross, such as the columns of
//   one and the rows of the other.
// - A *strip* is the faces that a lane and its continuations run through, as around a girder.
// - A *line* is a lane, with those that continue it where the crack itself crosses a join.
import graph
import ./bridge { Bridge }
import ./grid { Point, steps_between }
import ./groups { Groups }
import ./unfolding { Crossing, Hinge, Link, Strip }

// The cells have to be in order, and in one piece.
pub fn crack_length(bridge: Bridge, cells: [Size]) -> Int {
  crack = Crack(bridge, cells)

  // Most cracks cross no join, and then the other two measures make no difference.
  if crack.on_faces.size == 1 and crack.crossed.is_empty() { return crack.most_on_a_face() - 1 }

  redrawn = crack.redrawn_cells()
  longest = max(crack.unfolded_length(bridge), crack.bent_length(bridge, redrawn))
  min(longest, crack.traced_length(bridge, redrawn))
}

// A crack's first and last cell on one lane.
data Span { first: Point, last: Point }

// The lanes that a crack passes through on one face.
data Lanes { columns: Map<Size, Span> = Map(), rows: Map<Size, Span> = Map() }

type Crack {
  cells: [Size],
  on_faces: Map<Size, Lanes> = Map(),
  links: List<Link> = [],    // Those that lead from one of its cells.
  crossed: List<Link> = [],  // Those that also lead to one.
}

fn Crack.new(bridge: Bridge, cells: [Size]) -> Crack {
  var crack = Crack { cells }
  for on_face in cells.chunks_by(cell => bridge.face_of(cell)) {
    number = bridge.face_of(on_face[0])
    face = bridge.faces[number]
    var lanes = Lanes {}
    for cell in on_face {
      point = face.point_at(cell)
      span = Span { first: point, last: point }
      lanes.columns.get_or_insert(face.column_lane(point), span).last = point
      lanes.rows.get_or_insert(face.row_lane(point), span).last = point
      crack.links.extend(bridge.unfolding.links_from(cell))
    }

    crack.on_faces[number] = lanes
  }

  crack.crossed = crack.links.filter(link => crack.position_of(link.far.cell) is not none)
  crack
}

fn Lanes.running(self, is_row: Bool) -> read Map<Size, Span> {
  if is_row { @rows } else { @columns }
}

fn Crack.position_of(self, cell: Size) -> Size? {
  at = @cells.partition_point(other => other < cell)
  if @cells.get(at) == some(cell) { at } else { none }
}

// ## Second drawings

// By lane, the far side of each join where the next lane shows the same bit of crack.
type RedrawnLanes = Map<Size, List<Crossing>>

// Two lanes that meet at a join show the same bit of crack if both keep to the join, or one strays
// by a single cell. Any more could be a crack that goes out on one face and back on the other.
fn Crack.redrawn_lanes(self, bridge: Bridge) -> RedrawnLanes {
  var redrawn = RedrawnLanes()
  for link in @links {
    near = @stray_from(bridge, link.near) else continue
    far = @stray_from(bridge, link.far) else continue
    if near + far <= 1 { redrawn.get_or_insert(link.near.lane, []).push(link.far) }
  }

  redrawn
}

// How far the crack gets from a join, on the lane that crosses it. It's none if it isn't on that
// lane.
fn Crack.stray_from(self, bridge: Bridge, crossing: Crossing) -> Int? {
  lanes = try @on_faces.get(crossing.face)
  span = try lanes.running(crossing.is_row).get(crossing.lane)
  point = bridge.faces[crossing.face].point_at(crossing.cell)
  max(steps_between(point, span.first), steps_between(point, span.last))
}

// By the two lanes that a join lies along, how many of the crack's cells there shouldn't count.
type RedrawnCells = Map<(Size, Size), Int>

// Where a crack is on both sides of a join, one side should add only a cell. This counts the rest
// of that side's cells.
fn Crack.redrawn_cells(self) -> RedrawnCells {
  var sides = Map<(Size, Size), Set<Size>>()
  for link in @crossed {
    // This also leaves out a row that's joined to itself, along which a crack is only one drawing.
    if link.near.edge_lane >= link.far.edge_lane { continue }
    sides.get_or_insert((link.near.edge_lane, link.far.edge_lane), Set()).add(link.near.cell)
  }

  Map.of_pairs(sides.map((lanes, cells) => (lanes, cells.size - 1)))
}

// ## The unfolded length

// The parts are each face, each hinge that it reaches, each strip, and the whole bridge.
fn Crack.unfolded_length(self, bridge: Bridge) -> Int {
  (redrawn, hinges) = (@redrawn_lanes(bridge), @hinges())
  var most = @most_on_a_face()
  for hinge in hinges { most = max(most, @count_on_hinge(bridge, hinge, redrawn)) }

  // The larger parts depend on members that it doesn't reach, so they're left out if they can be.
  if @on_faces.size == 1 or (@on_faces.size == 2 and not hinges.is_empty()) { return most - 1 }

  var on_bridge = Set<Size>(), strips = Set<Size>()
  for _, lanes in @on_faces {
    for lane in lanes.columns.keys() + lanes.rows.keys() {
      on_bridge.add(bridge.unfolding.joined_lane(lane))
      if bridge.unfolding.strip_of(lane) is some(strip) { strips.add(strip) }
    }
  }

  for strip in strips {
    most = max(most, @count_on_strip(bridge, bridge.unfolding.strips[strip], redrawn))
  }

  max(most, on_bridge.size) - 1
}

// Those between two of its faces, where it has a cell on one of the joins.
fn Crack.hinges(self) -> Set<Hinge> {
  var hinges = Set<Hinge>()
  for link in @links {
    if link.far.face != link.near.face and @on_faces.has(link.far.face) { hinges.add(link.hinge()) }
  }

  hinges
}

fn Crack.most_on_a_face(self) -> Int {
  var most = 0
  for _, lanes in @on_faces { most = max(most, lanes.columns.size + lanes.rows.size) }
  most
}

// Counts its lanes on a hinge's two faces, as if nothing else joined them.
fn Crack.count_on_hinge(self, bridge: Bridge, hinge: Hinge, redrawn: RedrawnLanes) -> Int {
  faces = [hinge.0, hinge.1]
  joined = bridge.unfolding.lanes_joined_by(hinge)
  @count_along(faces, lane => joined.get(lane) else lane)
    + @count_across(faces, Map.of_pairs(faces), redrawn)
}

// Counts its lanes on the faces of one strip.
fn Crack.count_on_strip(self, bridge: Bridge, strip: Strip, redrawn: RedrawnLanes) -> Int {
  faces = @on_faces.filter_map((face, _) => (face, try strip.get(face)))
  @count_along(faces, lane => bridge.unfolding.joined_lane(lane))
    + @count_across(faces, strip, redrawn)
}

// The lanes that run along a strip continue from face to face, and `joined` gives all the pieces of
// one the same number. `faces` has the strip's entries for those that the crack is on.
fn Crack.count_along(self, faces: [(Size, Bool)], joined: fn(Size) -> Size) -> Int {
  var along = Set<Size>()
  for (face, is_along_rows) in faces {
    for lane, _ in @on_faces[face].running(is_along_rows) { along.add(joined(lane)) }
  }

  along.size
}

// Each lane across a strip is separate, unless two of its faces are also joined side by side, and
// the crack is drawn on both there.
fn Crack.count_across(self, faces: [(Size, Bool)], strip: Strip, redrawn: RedrawnLanes) -> Int {
  var count = 0, same = Groups()
  for (face, is_along_rows) in faces {
    for lane, _ in @on_faces[face].running(not is_along_rows) {
      count += 1
      for far in redrawn.get(lane) else continue {
        if strip.get(far.face) == some(not far.is_row) and same.merge(lane, far.lane) { count -= 1 }
      }
    }
  }

  count
}

// ## The bent length

fn Crack.bent_length(self, bridge: Bridge, redrawn: RedrawnCells) -> Int {
  var groups = Groups()
  for link in @crossed { _ = groups.merge(link.near.lane, link.far.lane) }
  lines = groups.leaders()

  var on_line = Map<Size, Int>(), on_both = Map<(Size, Size), Int>()
  for cell in @cells {
    face = bridge.faces[bridge.face_of(cell)]
    point = face.point_at(cell)
    (a, b) = lines_through(lines, face.column_lane(point), face.row_lane(point))
    on_line.increment(a)
    if b != a { on_line.increment(b) }
    on_both.increment((a, b))
  }

  var extra = Map<(Size, Size), Int>()  // The redrawn cells, by the lines on the join's two sides.
  for (near, far), count in redrawn {
    extra.get_or_insert(lines_through(lines, near, far), 0) += count
  }

  var most = 0
  for (a, b), shared in on_both {
    var count = on_line[a] - (extra.get((a, a)) else 0)
    if b != a {
      count += on_line[b] - (extra.get((b, b)) else 0) - shared - (extra.get((a, b)) else 0)
    }

    most = max(most, count)
  }

  most
}

// The lines that two lanes are on, in order. A lane that isn't in the map is a line by itself.
fn lines_through(lines: Map<Size, Size>, a: Size, b: Size) -> (Size, Size) {
  (first, second) = (lines.get(a) else a, lines.get(b) else b)
  (min(first, second), max(first, second))
}

// ## The traced length

// Pieces that don't meet side by side or straight across a join are a diagonal step apart.
fn Crack.traced_length(self, bridge: Bridge, redrawn: RedrawnCells) -> Int {
  var pieces = graph.UnionFind.new(), diagonals = @cells.size - 1
  for at, cell in @cells {
    face = bridge.faces[bridge.face_of(cell)]
    Point { x, y } = face.point_at(cell)
    if x > 0 and @position_of(cell - 1) is some(left) and pieces.union(at, left) { diagonals -= 1 }
    if y > 0 and @position_of(cell - face.width) is some(above) and pieces.union(at, above) {
      diagonals -= 1
    }
  }

  for link in @crossed {
    (some(at), some(across)) =
      (@position_of(link.near.cell), @position_of(link.far.cell)) else panic("both are cracked")
    if pieces.union(at, across) { diagonals -= 1 }
  }

  // A cell can be on several joins, so taking off those redrawn at all of them could leave too few.
  @cells.size + diagonals - (redrawn.values().max() else 0)
}
