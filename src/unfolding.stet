// How the lanes of the bridge's faces continue one another across its joins. The top of
// crack_length.stet says what this is for, and what a lane, a link, a hinge and a strip are.
import graph
import ./groups { Groups }

// One cell of an edge, and the lane that crosses the edge there. The edge lies along `edge_lane`.
pub data Crossing { face: Size, cell: Size, lane: Size, is_row: Bool, edge_lane: Size }

pub data Link { near: Crossing, far: Crossing }

pub spec fn are_within(links: [Link], cell_count: Int) -> Bool {
  every link in links { link.near.cell < cell_count and link.far.cell < cell_count }
}

// For each of its faces, whether it runs along that face's rows.
pub type Strip = Map<Size, Bool>

// Two faces, and for each whether its rows cross to the other.
pub type Hinge = ((Size, Bool), (Size, Bool))

pub fn Link.hinge(self) -> Hinge {
  first = (@near.face, @near.is_row)
  second = (@far.face, @far.is_row)
  if first < second { (first, second) } else { (second, first) }
}

pub type Unfolding {
  pub readonly strips: List<Strip> = [],
  pub readonly links: List<Link> = [],  // They lead both ways, and are in the order of `rank`.
  joined_lanes: List<Size> = [],
  hinged_lanes: Map<Hinge, Map<Size, Size>> = Map(),
  strip_numbers: Map<Size, Size> = Map(),  // By joined lane. Many lanes share a strip.
}

// `links` has one for each pair of cells that face each other, which may lead either way.
pub fn Unfolding.new(lane_count: Size, links: [Link]) -> Unfolding {
  claim every count: Size {
    if are_within(links, count) { are_within(result.links, count) }
  }

  var lanes = graph.UnionFind.new()
  for Link { near, far } in links { _ = lanes.union(near.lane, far.lane) }
  joined_lanes = lanes.labels(lane_count)

  var routes = Map<Size, List<(Size, Bool)>>()
  for Link { near, far } in links {
    routes.get_or_insert(joined_lanes[near.lane], [])
      .extend([(near.face, near.is_row), (far.face, far.is_row)])
  }

  var numbers = Map<List<(Size, Bool)>, Size>(), strip_numbers = Map<Size, Size>()
  for lane, route in routes {
    strip_numbers[lane] = numbers.get_or_insert(route.sorted(), numbers.size)
  }

  strips = numbers.map((route, _) => Map.of_pairs(route))
  Unfolding {
    strips,
    links: both_ways(links),
    joined_lanes,
    hinged_lanes: hinged_lanes_of(links),
    strip_numbers,
  }
}

fn hinged_lanes_of(links: [Link]) -> Map<Hinge, Map<Size, Size>> {
  var groups = Map<Hinge, Groups>()
  for link in links {
    _ = groups.get_or_insert(link.hinge(), Groups()).merge(link.near.lane, link.far.lane)
  }

  Map.of_pairs(groups.map((hinge, lanes) => (hinge, lanes.leaders())))
}

fn both_ways(links: [Link]) -> List<Link> {
  claim every count: Size {
    if are_within(links, count) { are_within(result, count) }
  }

  var all = List<Link>()
  for link in links { all.extend([link, Link { near: link.far, far: link.near }]) }
  all.sort_by_int(link => link.rank())
  all
}

// This keeps a cell's links together, with those along its column before those along its row.
fn rank(cell: Size, is_row: Bool) -> Int {
  2 * cell + if is_row { 1 } else { 0 }
}

fn Link.rank(self) -> Int { rank(@near.cell, @near.is_row) }

pub fn Unfolding.links_from(self, cell: Size) -> [Link] {
  start = @links.partition_point(link => link.near.cell < cell)
  var end = start
  while end < @links.size and @links[end].near.cell == cell { end += 1 }
  @links[start..end]
}

// Those that lead from a cell along just its row, or just its column.
pub fn Unfolding.links_along(self, cell: Size, is_row: Bool) -> [Link] {
  start = @links.partition_point(link => link.rank() < rank(cell, is_row))
  end = @links.partition_point(link => link.rank() <= rank(cell, is_row))
  @links[start..end]
}

// Lanes that continue one another, over any joins, all give the same number.
pub fn Unfolding.joined_lane(self, lane: Size) -> Size { @joined_lanes[lane] }

// Has each lane that crosses this hinge, and gives the same number to those that continue one
// another across it.
pub fn Unfolding.lanes_joined_by(self, hinge: Hinge) -> read Map<Size, Size> {
  @hinged_lanes[hinge]
}

// Returns the position of the lane's strip, or none if it crosses no join.
pub fn Unfolding.strip_of(self, lane: Size) -> Size? { @strip_numbers.get(@joined_lane(lane)) }
