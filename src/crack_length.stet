// Measures a crack.
//
// Counting cells would double a crack that two people drew one cell apart, or on both sides of a
// corner. So this counts the columns and rows that it passes through, as if the faces were
// unfolded. A straight or L-shaped line passes through one more of those than it has cells.
//
// A bridge can't be unfolded flat without laying one lane over another. An end plate does that to
// the rows of a box girder's two webs, and a skew beam to the columns of a single web. So a crack
// is measured on several parts of the bridge, each unfolded alone, and the longest counts.
// Unfolding just the faces that it's on would be simpler, but then growing could make it shorter.
import graph
import ./bridge { Bridge }
import ./grid { Point, steps_between }
import ./groups { Groups }
import ./unfolding { Crossing, Hinge, Link, Strip }

// A crack's first and last cell on one lane.
data Span { first: Point, last: Point }

// The lanes that a crack passes through on one face.
data Lanes { columns: Map<Size, Span> = Map(), rows: Map<Size, Span> = Map() }

type Crack {
  cells: [Size],
  on_faces: Map<Size, Lanes> = Map(),
  contacts: List<Link> = [],  // Those that lead from one of its cells, to a cracked one or not.
  crossed: List<Link> = [],   // Those that lead to a cracked one.
}

// The cells have to be in order, and in one piece.
pub fn crack_length(bridge: Bridge, cells: [Size]) -> Int {
  crack = Crack(bridge, cells)
  if crack.on_faces.size == 1 and crack.crossed.is_empty() { return crack.most_on_a_face() - 1 }
  longest = max(crack.most_lanes(bridge) - 1, crack.longest_bend(bridge))
  min(longest, crack.traced_length(bridge))
}

fn Crack.new(bridge: Bridge, cells: [Size]) -> Crack {
  var crack = Crack { cells }
  for on_face in cells.chunks_by(cell => bridge.face_of(cell)) {
    number = bridge.face_of(on_face[0])
    face = bridge.faces[number]
    var lanes = Lanes {}
    for cell in on_face {
      point = face.point_at(cell)
      span = Span { first: point, last: point }
      lanes.columns.get_or_insert(face.column_lane(point), span).last = point
      lanes.rows.get_or_insert(face.row_lane(point), span).last = point
      crack.contacts.extend(bridge.unfolding.links_from(cell))
    }

    crack.on_faces[number] = lanes
  }

  crack.crossed = crack.contacts.filter(link => crack.position_of(link.far.cell) is not none)
  crack
}

fn Lanes.running(self, is_row: Bool) -> read Map<Size, Span> {
  if is_row { @rows } else { @columns }
}

fn Crack.position_of(self, cell: Size) -> Size? {
  at = @cells.partition_point(other => other < cell)
  if @cells.get(at) == some(cell) { at } else { none }
}

// ## Counting lanes

// The parts are each face, each hinge that it reaches, each strip, and the whole bridge.
fn Crack.most_lanes(self, bridge: Bridge) -> Int {
  (doubles, hinges) = (@doubles(bridge), @hinges())
  var most = @most_on_a_face()
  for hinge in hinges {
    strip = Map.of_pairs([hinge.0, hinge.1])
    most = max(most, @count_on_strip(bridge, strip, strip.keys(), doubles, hinge))
  }

  // The larger parts depend on members that it doesn't reach, so they're left out if they can be.
  if @on_faces.size == 1 or (@on_faces.size == 2 and not hinges.is_empty()) { return most }

  var unfolded = Set<Size>(), strips = Set<Size>()
  for _, lanes in @on_faces {
    for lane in lanes.columns.keys() + lanes.rows.keys() {
      unfolded.add(bridge.unfolding.joined_lane(lane))
      if bridge.unfolding.strip_of(lane) is some(strip) { strips.add(strip) }
    }
  }

  faces = @on_faces.keys()
  for strip in strips {
    most = max(most, @count_on_strip(bridge, bridge.unfolding.strips[strip], faces, doubles))
  }

  max(most, unfolded.size)
}

// Those between two of its faces, where it has a cell on one of the joins.
fn Crack.hinges(self) -> Set<Hinge> {
  var hinges = Set<Hinge>()
  for link in @contacts {
    if link.far.face != link.near.face and @on_faces.has(link.far.face) { hinges.add(link.hinge()) }
  }

  hinges
}

fn Crack.most_on_a_face(self) -> Int {
  var most = 0
  for _, lanes in @on_faces { most = max(most, lanes.columns.size + lanes.rows.size) }
  most
}

// By lane, the far side of each join where the next lane shows the same bit of crack.
type Doubles = Map<Size, List<Crossing>>

// Two lanes that meet at a join show the same bit of crack if both keep to the join, or one strays
// by a single cell. Any more could be a crack that goes out on one face and back on the other.
fn Crack.doubles(self, bridge: Bridge) -> Doubles {
  var doubles = Doubles()
  for link in @contacts {
    near = @stray_from(bridge, link.near) else continue
    far = @stray_from(bridge, link.far) else continue
    if near + far <= 1 { doubles.get_or_insert(link.near.lane, []).push(link.far) }
  }

  doubles
}

// How far the crack gets from a join, on the lane that crosses it. It's none if it isn't on that
// lane.
fn Crack.stray_from(self, bridge: Bridge, crossing: Crossing) -> Int? {
  lanes = try @on_faces.get(crossing.face)
  span = try lanes.running(crossing.is_row).get(crossing.lane)
  point = bridge.faces[crossing.face].point_at(crossing.cell)
  max(steps_between(point, span.first), steps_between(point, span.last))
}

// The lanes that run along a strip continue from face to face. Each one across it is separate,
// unless two of its faces are also joined side by side, and the crack is drawn on both there.
// `faces` has to include those of the strip's that it's on. If the strip is a hinge's two faces,
// only that hinge joins their lanes.
fn Crack.count_on_strip(
  self,
  bridge: Bridge,
  strip: Strip,
  faces: [Size],
  doubles: Doubles,
  hinge: Hinge? = none,
) -> Int {
  var along = Set<Size>(), across = 0, doubled = Groups()
  for face in faces {
    is_along_rows = strip.get(face) else continue
    lanes = @on_faces[face]
    for lane, _ in lanes.running(is_along_rows) {
      along.add(bridge.unfolding.joined_lane(lane, hinge))
    }

    for lane, _ in lanes.running(not is_along_rows) {
      across += 1
      for far in doubles.get(lane) else continue {
        if strip.get(far.face) == some(not far.is_row) and doubled.merge(lane, far.lane) {
          across -= 1
        }
      }
    }
  }

  along.size + across
}

// ## Counting cells

// Where a crack is drawn on both sides of a join, one side should add only a cell. This counts the
// rest of that side's cells, by the two lanes that the join lies along.
fn Crack.repeats(self) -> Map<(Size, Size), Int> {
  var sides = Map<(Size, Size), Set<Size>>()
  for link in @crossed {
    // This also leaves out a row that's joined to itself, along which a crack is only one drawing.
    if link.near.edge_lane >= link.far.edge_lane { continue }
    sides.get_or_insert((link.near.edge_lane, link.far.edge_lane), Set()).add(link.near.cell)
  }

  Map.of_pairs(sides.map((lanes, cells) => (lanes, cells.size - 1)))
}

// A *line* is a lane, and those that continue it where the crack itself crosses a join. This counts
// the most cells that are on two lines which meet at a cracked cell. That's the whole of a straight
// or L-shaped crack, however many faces it crosses and however they're joined elsewhere.
fn Crack.longest_bend(self, bridge: Bridge) -> Int {
  var groups = Groups()
  for link in @crossed { _ = groups.merge(link.near.lane, link.far.lane) }
  lines = groups.leaders()

  var on_line = Map<Size, Int>(), on_both = Map<(Size, Size), Int>()
  for cell in @cells {
    face = bridge.faces[bridge.face_of(cell)]
    point = face.point_at(cell)
    (a, b) = lines_through(lines, face.column_lane(point), face.row_lane(point))
    on_line.increment(a)
    if b != a { on_line.increment(b) }
    on_both.increment((a, b))
  }

  var repeated = Map<(Size, Size), Int>()
  for (near, far), count in @repeats() {
    repeated.get_or_insert(lines_through(lines, near, far), 0) += count
  }

  var most = 0
  for (a, b), shared in on_both {
    var count = on_line[a] - (repeated.get((a, a)) else 0)
    if b != a {
      count += on_line[b] - (repeated.get((b, b)) else 0) - shared - (repeated.get((a, b)) else 0)
    }

    most = max(most, count)
  }

  most
}

// The lines that two lanes are on, in order. A lane that isn't in the map is a line by itself.
fn lines_through(lines: Map<Size, Size>, a: Size, b: Size) -> (Size, Size) {
  (first, second) = (lines.get(a) else a, lines.get(b) else b)
  (min(first, second), max(first, second))
}

// A crack is no longer than its cells, less the repeats, with one more for each diagonal step.
// Counting lanes can give more than that, if the crack crosses a join that wasn't unfolded.
fn Crack.traced_length(self, bridge: Bridge) -> Int {
  var pieces = graph.UnionFind.new(), diagonals = @cells.size - 1
  for at, cell in @cells {
    face = bridge.faces[bridge.face_of(cell)]
    Point { x, y } = face.point_at(cell)
    if x > 0 and @position_of(cell - 1) is some(left) and pieces.union(at, left) { diagonals -= 1 }
    if y > 0 and @position_of(cell - face.width) is some(above) and pieces.union(at, above) {
      diagonals -= 1
    }
  }

  for link in @crossed {
    (some(at), some(across)) =
      (@position_of(link.near.cell), @position_of(link.far.cell)) else panic("both are cracked")
    if pieces.union(at, across) { diagonals -= 1 }
  }

  // A cell can be on several joins, so taking off the repeats at all of them could leave too few.
  @cells.size + diagonals - (@repeats().values().max() else 0)
}
