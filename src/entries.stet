// What an inspector records on a face.
import ./bridge { Face }
import ./grid { Area, Point }
import ./names { Name }

pub type Severity = Int where 1 <= it <= 5  // 5 is the worst.

pub type Polyline = List<Point> where it.size > 0

// A check says that the inspector examined those areas, and drew all the damage found there. The
// other two are marks.
pub type Finding =
  | check(areas: List<Area>)
  | crack(severity: Severity, path: Polyline)
  | rust(severity: Severity, areas: List<Area>)

pub data Entry { face: Name, finding: Finding }

pub fn Finding.fits(self, face: Face) -> Bool {
  match self {
    :check(areas) | :rust(_, areas) => areas.all(area => face.has(area.last))
    :crack(_, path) => path.all(point => face.has(point))
  }
}

// The number of cells that have to be painted, counting one again each time that it's covered.
pub fn Finding.cost(self) -> Int {
  match self {
    :check(areas) | :rust(_, areas) => areas.sum(area => area.cell_count())
    :crack(_, path) => {
      var cells = 1
      for i in 1..path.size { cells += grid.steps_between(path[i - 1], path[i]) }
      cells
    }
  }
}
