// What an inspector records on a face.
import ./bridge { Face }
import ./grid { Area, Point }
import ./names { Name }

pub type Damage = crack | rust
pub type Severity = u8 where 1 <= it <= 5  // 5 is the worst.

pub type Polyline = List<Point> where it.size > 0

// A check says that the inspector examined those areas, and drew all the damage found there. The
// other two are marks.
pub type Finding =
  | check(areas: List<Area>)
  | crack(severity: Severity, path: Polyline)
  | rust(severity: Severity, areas: List<Area>)

pub data Entry { face: Name, finding: Finding }

pub fn Finding.fits(self, face: Face) -> Bool {
  match self {
    :check(areas) | :rust(_, areas) => areas.all(area => face.has(area.last))
    :crack(_, path) => path.all(point => face.has(point))
  }
}

// The cells that it covers. One that's covered twice is listed twice.
pub fn Finding.cells(self, face: Face) -> List<Size> {
  var cells = List<Size>()
  match self {
    :check(areas) | :rust(_, areas) => for area in areas {
      for y in area.first.y..=area.last.y {
        for x in area.first.x..=area.last.x { cells.push(face.cell_at(Point { x, y })) }
      }
    }
    :crack(_, path) => {
      cells.push(face.cell_at(path[0]))
      for i in 1..path.size {
        for point in grid.line_between(path[i - 1], path[i])[1..] {
          cells.push(face.cell_at(point))
        }
      }
    }
  }

  cells
}

// How many cells `cells` would list.
pub fn Finding.cost(self) -> Int {
  match self {
    :check(areas) | :rust(_, areas) => areas.sum(area => area.cell_count())
    :crack(_, path) => {
      var cells = 1
      for i in 1..path.size { cells += grid.steps_between(path[i - 1], path[i]) }
      cells
    }
  }
}
