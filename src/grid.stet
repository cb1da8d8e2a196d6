// Places on the gridded drawing of one face. Column 0 is at the left, and row 0 is at the top.

pub const max_side = 10_000

pub type Side = Int where 1 <= it <= max_side
pub type Coordinate = Int where 0 <= it < max_side

pub data Point { x: Coordinate, y: Coordinate }

// A rectangle of cells, which includes both corners.
pub data Area { first: Point, last: Point } where first.x <= last.x and first.y <= last.y

// The area that has these two opposite corners.
pub fn Area.between(a: Point, b: Point) -> Area {
  Area {
    first: Point { x: min(a.x, b.x), y: min(a.y, b.y) },
    last: Point { x: max(a.x, b.x), y: max(a.y, b.y) },
  }
}

pub fn Area.cell_count(self) -> Int { (@last.x - @first.x + 1) * (@last.y - @first.y + 1) }

// The number of moves from one cell to another, if a move may be diagonal.
pub fn steps_between(a: Point, b: Point) -> Int { max((a.x - b.x).abs(), (a.y - b.y).abs()) }

// The cells of a straight line, including both ends. A half is always rounded the same way, so two
// people who draw it from opposite ends get the same cells.
pub fn line_between(a: Point, b: Point) -> List<Point> {
  steps = steps_between(a, b)
  if steps == 0 { return [a] }
  List.filled_by(steps + 1, step => Point {
    x: a.x + (2 * (b.x - a.x) * step + steps).floor_div(2 * steps),
    y: a.y + (2 * (b.y - a.y) * step + steps).floor_div(2 * steps),
  })
}
