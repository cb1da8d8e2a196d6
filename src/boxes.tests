// Draws cracks on random closed boxes, whose geometry says what the answers have to be. Each side
// of a box is cut into panels, and each panel is a face that's drawn any way up.
import random { Rng }
import ./bridge { Bridge }
import ./bridge_file { BridgeFile, Edge, Join }
import ./extent { Extent }
import ./samples { footbridge_file }

// A place in space, in half cells, so that the middles of cells and of their sides are whole.
type Place = [Int; 3]

// The drawing's top left is at `origin`, and the other two are a half cell along a row and a
// column.
data Panel { name: Text, width: Int, height: Int, origin: Place, across: Place, down: Place }

// `middles` has the middle of each cell, in the order of the cells' numbers.
data Solid { size: List<Int>, middles: List<Place>, bridge: Bridge }

fn moved(place: Place, step: Place, times: Int) -> Place {
  [place[0] + times * step[0], place[1] + times * step[1], place[2] + times * step[2]]
}

fn unit(axis: Int) -> Place { [[1, 0, 0], [0, 1, 0], [0, 0, 1]][axis] }

// x and y are in half cells.
fn Panel.place(self, x: Int, y: Int) -> Place { moved(moved(@origin, @across, x), @down, y) }

fn Panel.mirrored(self) -> Panel {
  Panel { ..self, origin: @place(2 * @width, 0), across: moved([0, 0, 0], @across, -1) }
}

fn Panel.transposed(self) -> Panel {
  Panel { ..self, width: @height, height: @width, across: @down, down: @across }
}

// Cuts 0..size into pieces. They're even, since most joins have to be at least two cells long.
fn random_pieces(edit rng: Rng, size: Int) -> List<(Int, Int)> {
  var pieces = List<(Int, Int)>(), start = 0
  for end in 2..=size by 2 {
    if end < size and rng.below(3) > 0 { continue }
    pieces.push((start, end - start))
    start = end
  }

  pieces
}

fn random_panels(edit rng: Rng, size: [Int]) -> List<Panel> {
  var panels = List<Panel>()
  for side in 0..6 {
    (normal, u, v) = (side % 3, (side + 1) % 3, (side + 2) % 3)
    corner = moved([0, 0, 0], unit(normal), 2 * size[normal] * (side / 3))
    for (x, width) in random_pieces(edit rng, size[u]) {
      for (y, height) in random_pieces(edit rng, size[v]) {
        origin = moved(moved(corner, unit(u), 2 * x), unit(v), 2 * y)
        var panel = Panel {
          name: "p{panels.size}",
          width,
          height,
          origin,
          across: unit(u),
          down: unit(v),
        }

        for _ in 0..rng.below(8) {
          panel = if rng.below(2) == 0 { panel.mirrored() } else { panel.transposed() }
        }

        panels.push(panel)
      }
    }
  }

  panels
}

// A cell at the edge of a panel, and the middle of its outer side.
data Rim { x: Int, y: Int, place: Place }

fn Panel.rims(self) -> List<List<Rim>> {
  (right, bottom) = (@width - 1, @height - 1)
  [
    List.filled_by(@width, x => Rim { x, y: 0, place: @place(2 * x + 1, 0) }),
    List.filled_by(@width, x => Rim { x, y: bottom, place: @place(2 * x + 1, 2 * @height) }),
    List.filled_by(@height, y => Rim { x: 0, y, place: @place(0, 2 * y + 1) }),
    List.filled_by(@height, y => Rim { x: right, y, place: @place(2 * @width, 2 * y + 1) }),
  ]
}

fn Panel.edge(self, rims: [Rim]) -> Edge {
  (first, last) = (rims[0], rims[rims.size - 1])
  Edge { face: @name, from: (first.x, first.y), to: (last.x, last.y) }
}

fn join_between(a: Panel, b: Panel) -> Join? {
  others = b.rims().flat_map(rims => rims)
  for rims in a.rims() {
    near = rims.filter(rim => others.any(other => other.place == rim.place))
    far = near.flat_map(rim => others.filter(other => other.place == rim.place))
    if not near.is_empty() { return (a.edge(near), b.edge(far)) }
  }

  none
}

fn random_solid(edit rng: Rng) -> Solid {
  size = List.filled_by(3, _ => 2 + 2 * rng.below(4))
  panels = random_panels(edit rng, size)
  faces = panels.map(panel => bridge_file.Face {
    name: panel.name,
    width: panel.width,
    height: panel.height,
  })

  var file = footbridge_file()
  file.members = [bridge_file.Member { name: "box", kind: "main", faces }]
  file.joins = []
  for i, a in panels {
    file.joins += panels[..i].filter_map(b => join_between(a, b))
  }

  middles = panels.flat_map(
    panel => List.filled_by(
      panel.width * panel.height,
      i => panel.place(2 * (i % panel.width) + 1, 2 * (i / panel.width) + 1),
    )
  )

  Solid { size, middles, bridge: Bridge(file) }
}

fn Solid.cell_at(self, middle: Place) -> Size {
  @middles.find(middle) else panic("it's on the box")
}

fn Solid.crack_length(self, cells: [Size]) -> Int { Extent(@bridge, :crack, cells.sorted()).size }

// The middles of the cells once around the box, at its near end.
fn Solid.girth(self) -> List<Place> {
  var middles = List<Place>(), corner: Place = [1, 0, 0]
  for (axis, sign) in [(1, 1), (2, 1), (1, -1), (2, -1)] {
    middles += List.filled_by(@size[axis], i => moved(corner, unit(axis), sign * (2 * i + 1)))
    corner = moved(corner, unit(axis), sign * 2 * @size[axis])
  }

  middles
}

// The face at each step around the box, this far along it.
fn Solid.faces_around(self, along: Int) -> List<Size> {
  @girth().map(place => @bridge.face_of(@cell_at(moved(place, unit(0), 2 * along))))
}

test "a crack that winds around a box is as long as it has cells" (seed: u64) {
  var rng = random.new(seed)
  solid = random_solid(edit rng)
  girth = solid.girth()
  (start, first) = (rng.below(girth.size), rng.below(solid.size[0]))
  ring = Set.of(solid.faces_around(first))
  var around = 0, along = first, cells = List<Size>()
  while around < girth.size {
    cells.push(solid.cell_at(moved(girth[(start + around) % girth.size], unit(0), 2 * along)))

    // One that leaves its ring of faces may count as having doubled back, as README.md says.
    if cells.all(cell => ring.has(solid.bridge.face_of(cell))) {
      expect solid.crack_length(cells) == cells.size
    } else {
      expect solid.crack_length(cells) <= cells.size
    }

    if along + 1 < solid.size[0] and rng.below(5) == 0 { along += 1 } else { around += 1 }
  }
}

test "a crack is never shorter for having grown" (seed: u64) {
  var rng = random.new(seed)
  solid = random_solid(edit rng)
  var cells: List<Size> = [rng.below(solid.bridge.cell_count)], length = 1
  for _ in 0..60 {
    // It mostly grows at its tip, and sometimes branches.
    from = cells[if rng.below(8) == 0 { rng.below(cells.size) } else { cells.size - 1 }]
    fresh = solid.bridge.neighbors(from).filter(cell => not cells.has(cell))
    cells.push(rng.choice(fresh) else continue)
    expect solid.crack_length(cells) >= length
    length = solid.crack_length(cells)
  }
}

// A cell's middle is odd along the two axes of its side, and even along the third.
fn corners_of(middle: Place) -> List<Place> {
  var corners: List<Place> = [middle]
  for axis in 0..3 {
    if middle[axis] % 2 == 0 { continue }
    corners = corners.flat_map(
      place => List<Place>() + [moved(place, unit(axis), -1), moved(place, unit(axis), 1)]
    )
  }

  corners
}

test "two cells touch exactly when they share a corner, however the box is cut into faces" (
  seed: u64,
) {
  var rng = random.new(seed)
  solid = random_solid(edit rng)
  var cells_at = Map<Place, List<Size>>()
  for cell, middle in solid.middles {
    for corner in corners_of(middle) { cells_at.get_or_insert(corner, []).push(cell) }
  }

  for cell, middle in solid.middles {
    sharing = corners_of(middle).flat_map(corner => cells_at[corner])
    expect Set.of(solid.bridge.neighbors(cell)).keys().sorted() == Set.of(sharing).keys().sorted()
  }
}
