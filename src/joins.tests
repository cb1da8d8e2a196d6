// Draws cracks on bridges whose faces are joined at random: on any row or column, either way up, in
// loops that don't close square, and to themselves. What's expected here holds whatever the joins.
import random { Rng }
import ./bridge { Bridge }
import ./bridge_file { BridgeFile, Edge, Face, Member, Mistake }
import ./extent { Extent }
import ./samples { footbridge_file }

data Spot { face: Int, x: Int, y: Int }

// A cell, and whether something runs along its row or its column.
data Track { spot: Spot, is_row: Bool }

// For each pair of cells that meet at a join, the tracks that lead across it.
type Weld = List<(Track, Track)>

data Tangle { faces: List<Face>, welds: List<Weld> }

fn Track.turned(self) -> Track { Track { ..self, is_row: not @is_row } }

fn Track.moved(self, by: Int) -> Track {
  Spot { face, x, y } = @spot
  Track {
    ..self,
    spot: if @is_row { Spot { face, x: x + by, y } } else { Spot { face, x, y: y + by } },
  }
}

fn Tangle.has(self, spot: Spot) -> Bool {
  0 <= spot.x < @faces[spot.face].width and 0 <= spot.y < @faces[spot.face].height
}

fn Tangle.random_track(self, edit rng: Rng) -> Track {
  face = rng.below(@faces.size)
  spot = Spot { face, x: rng.below(@faces[face].width), y: rng.below(@faces[face].height) }
  Track { spot, is_row: rng.below(2) == 0 }
}

fn random_sign(edit rng: Rng) -> Int { 2 * rng.below(2) - 1 }

// Whether the track's face goes on in just one direction, which is along the track.
fn Tangle.is_narrow_end(self, track: Track) -> Bool {
  [-1, 1].count(by => @has(track.moved(by).spot)) == 1
    and [-1, 1].all(by => not @has(track.turned().moved(by).spot))
}

// One side of a join, which is most often at the edge of its face. It's none if it doesn't fit.
fn Tangle.random_side(self, edit rng: Rng, length: Int) -> List<Track>? {
  var first = @random_track(edit rng)
  if rng.below(3) > 0 {
    outward = random_sign(edit rng)
    while @has(first.moved(outward).spot) { first = first.moved(outward) }
  }

  if length == 1 and not @is_narrow_end(first) { return none }
  sign = random_sign(edit rng)
  side = List.filled_by(length, i => first.turned().moved(sign * i).turned())
  if side.all(track => @has(track.spot)) { side } else { none }
}

// A third of them are one cell high or wide.
fn random_face(edit rng: Rng, number: Int) -> Face {
  var sides = [2 + rng.below(6), 2 + rng.below(6)]
  if rng.below(3) == 0 { sides[rng.below(2)] = 1 }
  Face { name: "f{number}", width: sides[0], height: sides[1] }
}

fn random_tangle(edit rng: Rng) -> Tangle {
  faces = List.filled_by(2 + rng.below(4), i => random_face(edit rng, i))
  var tangle = Tangle { faces, welds: [] }
  weld_count = 2 + rng.below(8)
  while tangle.welds.size < weld_count {
    length = 1 + rng.below(6)
    near = tangle.random_side(edit rng, length) else continue
    far = tangle.random_side(edit rng, length) else continue
    if near[0].spot.face == far[0].spot.face and rng.below(5) > 0 { continue }
    tangle.welds.push(List.filled_by(length, i => (near[i], far[i])))
  }

  tangle
}

fn edge_between(from: Spot, to: Spot) -> Edge {
  Edge { face: "f{from.face}", from: (from.x, from.y), to: (to.x, to.y) }
}

fn Tangle.bridge(self) -> Bridge {
  Bridge(BridgeFile {
    ..footbridge_file(),
    members: @faces.map(face => Member { name: face.name, kind: "main", faces: [face] }),
    joins: @welds.map(weld => {
      (first, last) = (weld[0], weld[weld.size - 1])
      (edge_between(first.0.spot, last.0.spot), edge_between(first.1.spot, last.1.spot))
    }),
  })
}

fn Tangle.across(self, track: Track) -> List<Track> {
  pairs = @welds.flat_map(weld => weld)
  pairs.filter(pair => pair.0 == track).map(pair => pair.1)
    + pairs.filter(pair => pair.1 == track).map(pair => pair.0)
}

// Goes straight on from a cell, and over joins, until it stops at random or runs into itself.
fn Tangle.random_straight(self, edit rng: Rng, start: Track) -> List<Track> {
  var path: List<Track> = [start], sign = random_sign(edit rng), has_just_crossed = false
  while rng.below(12) > 0 {
    tip = path[path.size - 1]
    var next = tip.moved(sign)
    exits = if has_just_crossed { List<Track>() } else { @across(tip) }
    has_just_crossed = not exits.is_empty() and (not @has(next.spot) or rng.below(2) == 0)
    if has_just_crossed {
      next = exits[rng.below(exits.size)]
      sign = random_sign(edit rng)
      if not @has(next.moved(sign).spot) { sign = -sign }
    }

    if not @has(next.spot) or path.any(track => track.spot == next.spot) { break }
    path.push(next)
  }

  path
}

fn cell_at(bridge: Bridge, spot: Spot) -> Size {
  bridge.faces[spot.face].first_cell + spot.y * bridge.faces[spot.face].width + spot.x
}

fn length_of(bridge: Bridge, crack: [Track]) -> Int {
  Extent(
    bridge,
    :crack,
    Set.of(crack.map(track => cell_at(bridge, track.spot))).keys().sorted(),
  ).size
}

// The row or column that a track runs along.
fn Track.lane(self) -> (Int, Bool, Int) {
  (@spot.face, @is_row, if @is_row { @spot.y } else { @spot.x })
}

// The row or column that each side of a join lies along.
fn sides_of(pair: (Track, Track)) -> List<(Int, Bool, Int)> {
  [pair.0.turned().lane(), pair.1.turned().lane()].sorted()
}

// Whether a path could only be one drawing: it doesn't come back to a cell, or to the other side of
// a join from one, and it crosses no join twice.
fn Tangle.is_one_drawing(self, path: [Track], corner_count: Int) -> Bool {
  spots = Set.of(path.map(track => track.spot))
  facing =
    @welds.flat_map(weld => weld).filter(pair => spots.has(pair.0.spot) and spots.has(pair.1.spot))
  steps = List.filled_by(path.size - 1, i => (path[i], path[i + 1]))
  spots.size == path.size - corner_count
    and facing.all(pair => steps.has(pair) or steps.has((pair.1, pair.0)))
    and Set.of(facing.map(sides_of)).size == facing.size
}

test "a straight or L-shaped crack is as long as it has cells" (seed: u64) {
  var rng = random.new(seed)
  tangle = random_tangle(edit rng)
  bridge = tangle.bridge()
  for _ in 0..10 {
    corner = tangle.random_track(edit rng)
    straight = tangle.random_straight(edit rng, corner)
    if tangle.is_one_drawing(straight, corner_count: 0) {
      expect length_of(bridge, straight) == straight.size
    }

    bent = straight.reversed() + tangle.random_straight(edit rng, corner.turned())
    if tangle.is_one_drawing(bent, corner_count: 1) {
      expect length_of(bridge, bent) == bent.size - 1
    }
  }
}

test "a crack of any shape on two joined faces has the same length whatever else is joined" (
  seed: u64,
) {
  var rng = random.new(seed)
  tangle = random_tangle(edit rng)
  (near, far) = tangle.welds[0][0]
  faces = [near.spot.face, far.spot.face]
  own = tangle.welds.filter(
    weld => faces.has(weld[0].0.spot.face) and faces.has(weld[0].1.spot.face)
  )
  (whole, alone) = (tangle.bridge(), Tangle { ..tangle, welds: own }.bridge())
  var cells: List<Size> = [cell_at(alone, near.spot)]
  for _ in 0..30 {
    from = cells[if rng.below(8) == 0 { rng.below(cells.size) } else { cells.size - 1 }]
    cells.push(rng.choice(alone.neighbors(from).filter(cell => not cells.has(cell))) else continue)
    expect Extent(whole, :crack, cells.sorted()).size == Extent(alone, :crack, cells.sorted()).size
  }
}

test "drawing a straight crack again, across a join that it runs along, adds one cell at most" (
  seed: u64,
) {
  var rng = random.new(seed)
  tangle = random_tangle(edit rng)
  bridge = tangle.bridge()
  for weld in tangle.welds {
    // If a row is joined to itself, the two drawings are just a longer crack.
    sides = sides_of(weld[0])
    if sides[0] == sides[1] { continue }
    for pairs in [weld, weld.map(pair => (pair.1, pair.0))] {
      crack = tangle.random_straight(edit rng, pairs[rng.below(pairs.size)].0.turned())
      again = pairs.filter(pair => crack.has(pair.0.turned())).map(pair => pair.1)
      expect length_of(bridge, crack + again) <= crack.size + 1
    }
  }
}

test "a join of one cell is accepted exactly when each side is the end of a narrow face" {
  faces = List.filled_by(2, i => Face { name: "f{i}", width: each(1..=3), height: each(1..=3) })
  tangle = Tangle { faces, welds: [] }
  spots = List.filled_by(2, face => Spot {
    face,
    x: each(0..faces[face].width),
    y: each(0..faces[face].height),
  })

  weld: Weld = [(Track { spot: spots[0], is_row: true }, Track { spot: spots[1], is_row: true })]
  joined = Tangle { ..tangle, welds: [weld] }
  if spots.all(spot => [false, true].any(is_row => tangle.is_narrow_end(Track { spot, is_row }))) {
    bridge = joined.bridge()
    ends = spots.map(spot => cell_at(bridge, spot))
    for cell in 0..bridge.faces[1].first_cell {
      across = bridge.neighbors(cell).filter(other => other >= bridge.faces[1].first_cell)
      expect Set.of(across).keys() == if cell == ends[0] { ends[1..] } else { [] }
    }
  } else {
    expect joined.bridge() fails Mistake { .. }
  }
}
