// Places on the gridded drawing of one face. Column 0 is at the left, and row 0 is at the top.

pub const max_side = 10_000

pub type Side = Int where 1 <= it <= max_side
pub type Coordinate = Int where 0 <= it < max_side

pub data Point { x: Coordinate, y: Coordinate }

// A rectangle of cells, which includes both corners.
pub data Area { first: Point, last: Point } where first.x <= last.x and first.y <= last.y

// The area that has these two opposite corners.
pub fn Area.between(a: Point, b: Point) -> Area {
  Area {
    first: Point { x: min(a.x, b.x), y: min(a.y, b.y) },
    last: Point { x: max(a.x, b.x), y: max(a.y, b.y) },
  }
}

pub spec fn Area.has(self, x: Int, y: Int) -> Bool {
  @first.x <= x <= @last.x and @first.y <= y <= @last.y
}

pub fn Area.cell_count(self) -> Int { (@last.x - @first.x + 1) * (@last.y - @first.y + 1) }

// The number of moves from one cell to another, if a move may be diagonal.
pub fn steps_between(a: Point, b: Point) -> Int { max((a.x - b.x).abs(), (a.y - b.y).abs()) }

// Whether `at` is the nearest whole number to the place `step / steps` of the way from `from` to
// `to`.
spec fn is_nearest(at: Int, from: Int, to: Int, step: Int, steps: Int) -> Bool {
  opaque
  if steps == 0 {
    at == from
  } else {
    -steps < 2 * ((at - from) * steps - (to - from) * step) <= steps
  }
}

pub spec fn is_on_line(a: Point, b: Point, x: Int, y: Int) -> Bool {
  opaque
  steps = steps_between(a, b)
  any step in 0..steps + 1 {
    is_nearest(x, a.x, b.x, step, steps) and is_nearest(y, a.y, b.y, step, steps)
  }
}

// The cells of a straight line, including both ends. A half is always rounded the same way, so two
// people who draw it from opposite ends get the same cells.
pub fn line_between(a: Point, b: Point) -> List<Point> {
  claim result.size > 0 and result[0] == a and result[result.size - 1] == b
  claim every x: Coordinate {
    every y: Coordinate {
      is_on_line(a, b, x, y) == any point in result { point.x == x and point.y == y }
    }
  }

  steps = steps_between(a, b)
  List.filled_by(steps + 1, step => Point {
    x: nearest(a.x, b.x, step, steps),
    y: nearest(a.y, b.y, step, steps),
  })
}

fn nearest(from: Coordinate, to: Coordinate, step: Int, steps: Int) -> Coordinate {
  claim every at: Coordinate { is_nearest(at, from, to, step, steps) == (at == result) }
  claim if step == 0 { result == from }
  claim if step == steps > 0 { result == to }
  proved require 0 <= step <= steps

  if steps == 0 { return from }
  from + (2 * (to - from) * step + steps).floor_div(2 * steps)
}
