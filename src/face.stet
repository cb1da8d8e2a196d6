// One face's geometry: how the places on its drawing go with the bridge's numbers for its cells.
import ./grid { Area, Point, Side }
import ./names { Name }

// Its cells are numbered row by row. Its lanes, which are its columns and then its rows, have
// numbers too.
pub data Face {
  name: Name,
  width: Side,
  height: Side,
  member: Size,
  first_cell: Size,
  first_lane: Size,
}

pub fn Face.end_cell(self) -> Int { @first_cell + @width * @height }

pub spec fn Face.holds(self, cell: Int) -> Bool { @first_cell <= cell < @end_cell() }

pub spec fn Face.column_of(self, cell: Int) -> Int {
  opaque

  claim if @holds(cell) { 0 <= result < @width }

  (cell - @first_cell) % @width
}

pub spec fn Face.row_of(self, cell: Int) -> Int {
  opaque

  claim if @holds(cell) { 0 <= result < @height }

  (cell - @first_cell) / @width
}

pub fn Face.has(self, point: Point) -> Bool { point.x < @width and point.y < @height }

pub fn Face.cell_at(self, point: Point) -> Size {
  require @has(point)
  claim @holds(result) and @column_of(result) == point.x and @row_of(result) == point.y
  claim every cell: Size {
    if @holds(cell) and @column_of(cell) == point.x and @row_of(cell) == point.y { cell == result }
  }

  @first_cell + point.y * @width + point.x
}

pub fn Face.point_at(self, cell: Size) -> Point {
  claim if @holds(cell) { result.x == @column_of(cell) and result.y == @row_of(cell) }

  offset = cell - @first_cell
  Point { x: offset % @width, y: offset / @width }
}

pub fn Face.column_lane(self, point: Point) -> Size { @first_lane + point.x }

pub fn Face.row_lane(self, point: Point) -> Size { @first_lane + @width + point.y }

// Whether this is an end cell of a face that's one cell high or wide, and longer the other way.
// Only there does a join of one cell say which way the face continues.
pub fn Face.is_narrow_end(self, point: Point) -> Bool {
  (@height == 1 and @width > 1 and (point.x == 0 or point.x == @width - 1))
    or (@width == 1 and @height > 1 and (point.y == 0 or point.y == @height - 1))
}

pub spec fn Face.has_side_by_side(self, a: Int, b: Int) -> Bool {
  @holds(a)
    and @holds(b)
    and -1 <= @column_of(a) - @column_of(b) <= 1
    and -1 <= @row_of(a) - @row_of(b) <= 1
}

pub fn Face.cells_around(self, cell: Size) -> List<Size> {
  proved require @holds(cell)
  claim every other: Size { result.has(other) == @has_side_by_side(cell, other) }

  Point { x, y } = @point_at(cell)
  first = Point { x: max(x - 1, 0), y: max(y - 1, 0) }
  last = Point { x: min(x + 1, @width - 1), y: min(y + 1, @height - 1) }
  var cells = List<Size>()
  @add_cells(Area { first, last }, edit cells)
  cells
}

// Adds the area's cells to the list, row by row.
pub fn Face.add_cells(self, area: Area, edit cells: List<Size>) {
  claim every cell: Size {
    cells.has(cell)
      == ((old cells).has(cell) or (@holds(cell) and area.has(@column_of(cell), @row_of(cell))))
  }

  for y in area.first.y..area.last.y + 1 {
    for x in area.first.x..area.last.x + 1 {
      invariant every cell: Size {
        cells.has(cell)
          == ((old cells).has(cell)
            or (@holds(cell)
              and area.has(@column_of(cell), @row_of(cell))
              and (@row_of(cell), @column_of(cell)) < (y, x)))
      }

      cells.push(@cell_at(Point { x, y }))
    }
  }
}
