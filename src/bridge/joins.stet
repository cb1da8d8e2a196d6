// Checks the joins in the bridge's file, and works out which cells touch across them.
part of bridge

// One side of a join, once it has been checked. `is_row` says whether its face's rows cross it, or
// its columns.
data Stretch { face: Size, from: Point, to: Point, is_row: Bool }

fn Stretch.reversed(self) -> Stretch { Stretch { ..self, from: @to, to: @from } }

fn Bridge.add_joins(edit self, joins: [Join]) {
  sides = joins.map(join => @check_join(join))
  var links = List<Link>()
  for (a, b) in sides { @connect_along(a, b, edit links) }

  // What's past the end of one join may be across another, so this needs all of them.
  unfolding = Unfolding(@lane_count, links)
  for (a, b) in sides {
    @connect_past_end(a, b, unfolding)
    @connect_past_end(a.reversed(), b.reversed(), unfolding)
  }

  @unfolding = unfolding
}

fn Bridge.check_join(self, join: Join) -> (Stretch, Stretch) {
  (a, b) = (@check_edge(join.0), @check_edge(join.1))
  if grid.steps_between(a.from, a.to) != grid.steps_between(b.from, b.to) {
    fail Mistake {
      reason: "{join.0.face} and {join.1.face} are joined by edges of different lengths",
    }
  }

  (a, b)
}

fn Bridge.check_edge(self, edge: Edge) -> Stretch {
  number = @face_numbers.get(edge.face)
    else fail Mistake { reason: "a join names {edge.face}, which isn't a face" }
  face = @faces[number]
  from = Point { x: edge.from.0, y: edge.from.1 }
  to = Point { x: edge.to.0, y: edge.to.1 }
  if not (face.has(from) and face.has(to)) {
    fail Mistake { reason: "a join runs off {face.name}" }
  }

  is_row = is_crossed_by_rows(face, from, to) else fail Mistake {
    reason: "a join on {face.name} isn't two or more cells of one row or column",
  }

  Stretch { face: number, from, to, is_row }
}

// Rows cross a stretch of a column, and columns cross a stretch of a row. A single cell is both, so
// it needs a face that continues only one way from there. Returns none for anything else.
fn is_crossed_by_rows(face: Face, from: Point, to: Point) -> Bool? {
  match (from.x == to.x, from.y == to.y) {
    (true, false) => true
    (false, true) => false
    (true, true) if face.is_narrow_end(from) => face.height == 1
    else => none
  }
}

fn Bridge.crossings(self, stretch: Stretch) -> List<Crossing> {
  claim every crossing in result { crossing.cell < @cell_count }

  face = @faces[stretch.face]
  grid.line_between(stretch.from, stretch.to).map(point => Crossing {
    face: stretch.face,
    cell: face.cell_at(point),
    lane: if stretch.is_row { face.row_lane(point) } else { face.column_lane(point) },
    is_row: stretch.is_row,
    edge_lane: if stretch.is_row { face.column_lane(point) } else { face.row_lane(point) },
  })
}

// Each cell touches the one that it faces, and diagonally the two beside that, as within a face.
fn Bridge.connect_along(edit self, a: Stretch, b: Stretch, edit links: List<Link>) {
  claim if are_within(old links, @cell_count) { are_within(links, @cell_count) }

  (near, far) = (@crossings(a), @crossings(b))
  for i in 0..near.size {
    links.push(Link { near: near[i], far: far[i] })
    for j in max(i - 1, 0)..min(i + 2, far.size) { @connect(near[i].cell, far[j].cell) }
  }
}

// The last cell on each side also touches, at a corner, what's just past the end of the other side.
fn Bridge.connect_past_end(edit self, a: Stretch, b: Stretch, unfolding: Unfolding) {
  proved require are_within(unfolding.links, @cell_count)

  for (near, far) in [(a, b), (b, a)] {
    last = @faces[near.face].cell_at(near.to)
    for cell in @cells_past(far, unfolding) { @connect(last, cell) }
  }
}

// The cells that are one more step along a stretch, on its own face or across a join. A stretch of
// one cell takes no steps, so it gives that cell, and leaves its corners to the joins beside it.
fn Bridge.cells_past(self, stretch: Stretch, unfolding: Unfolding) -> List<Size> {
  proved require are_within(unfolding.links, @cell_count)
  claim every cell in result { cell < @cell_count }

  Stretch { from, to, .. } = stretch
  face = @faces[stretch.face]
  (x, y) = (to.x + (to.x - from.x).sign(), to.y + (to.y - from.y).sign())
  if 0 <= x < face.width and 0 <= y < face.height { return [face.cell_at(Point { x, y })] }
  unfolding.links_along(face.cell_at(to), is_row: not stretch.is_row).map(link => link.far.cell)
}

// Makes two cells touch.
fn Bridge.connect(edit self, a: Size, b: Size) {
  proved require a < @cell_count and b < @cell_count
  claim @is_across(a, b)

  @across.get_or_insert(a, []).push(b)
  @across.get_or_insert(b, []).push(a)
}
