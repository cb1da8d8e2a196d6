type Near = Int where 0 <= it < 12

fn line(ax: Near, ay: Near, bx: Near, by: Near) -> List<(Int, Int)> {
  line_between(Point { x: ax, y: ay }, Point { x: bx, y: by })
    .map(point => (Int(point.x), Int(point.y)))
}

expect line(2, 2, 2, 2) == [(2, 2)]
expect line(0, 0, 4, 1) == [(0, 0), (1, 0), (2, 1), (3, 1), (4, 1)]

test "a line has no gaps, and is the same from either end" (
  ax: Near,
  ay: Near,
  bx: Near,
  by: Near,
) {
  cells = line(ax, ay, bx, by)
  expect cells.first() == (ax, ay) and cells.last() == (bx, by)
  expect cells == line(bx, by, ax, ay).reversed()
  for i in 1..cells.size {
    expect max((cells[i].0 - cells[i - 1].0).abs(), (cells[i].1 - cells[i - 1].1).abs()) == 1
  }
}
