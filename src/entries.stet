// What an inspector records on a face.
import ./bridge { Bridge }
import ./face { Face }
import ./grid { Area, Point }
import ./names { Name }

pub type Damage = crack | rust
pub type Severity = u8 where 1 <= it <= 5  // 5 is the worst.

pub type Polyline = List<Point> where it.size > 0

// How a lead accounts for old cracks: they've been repaired, or they were drawn in error.
pub table Resolution | command: Str {
  repair             | "REPAIR"
  dismissal          | "DISMISS"
}

// A check says that the inspector examined those areas, and drew all the damage found there. Cracks
// and rust are marks. A resolution is neither a check nor a mark.
pub type Finding =
  | check(areas: List<Area>)
  | crack(severity: Severity, path: Polyline)
  | rust(severity: Severity, areas: List<Area>)
  | resolution(kind: Resolution, areas: List<Area>)

pub data Entry { face: Name, finding: Finding }

// The inspection, the inspector, and the label that the inspector's tablet chose for the entry.
pub type EntryKey = (Int, Name, Name)

pub spec fn Entry.covers(self, bridge: Bridge, cell: Int) -> Bool {
  opaque
  any face in bridge.faces { face.name == @face and @finding.covers(face, cell) }
}

pub spec fn Entry.checks(self, bridge: Bridge, cell: Int) -> Bool {
  @finding is :check(_) and @covers(bridge, cell)
}

pub spec fn Entry.accounts_for(self, bridge: Bridge, cell: Int) -> Bool {
  @finding is :resolution(_, _) and @covers(bridge, cell)
}

pub spec fn Entry.marks(
  self,
  bridge: Bridge,
  cell: Int,
  damage: Damage,
  severity: Severity,
) -> Bool {
  @covers(bridge, cell) and match @finding {
    :check(_) | :resolution(_, _) => false
    :crack(drawn, _) => damage is :crack and severity == drawn
    :rust(drawn, _) => damage is :rust and severity == drawn
  }
}

pub fn Finding.fits(self, face: Face) -> Bool {
  match self {
    :check(areas) | :rust(_, areas) | :resolution(_, areas) =>
      areas.all(area => face.has(area.last))
    :crack(_, path) => path.all(point => face.has(point))
  }
}

// Whether the cell is in one of its areas, or on one of its path's lines.
pub spec fn Finding.covers(self, face: Face, cell: Int) -> Bool {
  opaque
  match self {
    :check(areas) | :rust(_, areas) | :resolution(_, areas) => is_in_areas(areas, face, cell)
    :crack(_, path) => is_on_path(path, face, cell)
  }
}

spec fn is_in_areas(areas: [Area], face: Face, cell: Int) -> Bool {
  face.holds(cell) and any area in areas { area.has(face.column_of(cell), face.row_of(cell)) }
}

spec fn is_on_path(path: [Point], face: Face, cell: Int) -> Bool {
  (x, y) = (face.column_of(cell), face.row_of(cell))
  face.holds(cell)
    and ((path.size > 0 and path[0].x == x and path[0].y == y)
      or any i in 1..path.size { grid.is_on_line(path[i - 1], path[i], x, y) })
}

// The cells that it covers. One that's covered twice is listed twice.
pub fn Finding.cells(self, face: Face) -> List<Size> {
  claim every cell: Size { result.has(cell) == @covers(face, cell) }

  match self {
    :check(areas) | :rust(_, areas) | :resolution(_, areas) => cells_in(areas, face)
    :crack(_, path) => cells_along(path, face)
  }
}

fn cells_in(areas: [Area], face: Face) -> List<Size> {
  claim every cell: Size { result.has(cell) == is_in_areas(areas, face, cell) }

  var cells = List<Size>()
  for area in areas { face.add_cells(area, edit cells) }

  cells
}

fn cells_along(path: Polyline, face: Face) -> List<Size> {
  claim every cell: Size { result.has(cell) == is_on_path(path, face, cell) }

  var cells: List<Size> = [face.cell_at(path[0])]
  for i in 1..path.size {
    invariant every cell: Size { cells.has(cell) == is_on_path(path[..i], face, cell) }
    invariant face.has(path[i - 1]) and cells.has(face.cell_at(path[i - 1]))

    line = grid.line_between(path[i - 1], path[i])
    for j in 1..line.size {
      invariant face.has(line[j - 1]) and cells.has(face.cell_at(line[j - 1]))
      invariant every cell: Size {
        cells.has(cell)
          == (is_on_path(path[..i], face, cell)
            or (face.holds(cell) and any k in 0..j {
              line[k].x == face.column_of(cell) and line[k].y == face.row_of(cell)
            }))
      }

      cells.push(face.cell_at(line[j]))
    }
  }

  cells
}

// How many cells `cells` would list.
pub fn Finding.cost(self) -> Int {
  match self {
    :check(areas) | :rust(_, areas) | :resolution(_, areas) => areas.sum(area => area.cell_count())
    :crack(_, path) => {
      var cells = 1
      for i in 1..path.size { cells += grid.steps_between(path[i - 1], path[i]) }
      cells
    }
  }
}
