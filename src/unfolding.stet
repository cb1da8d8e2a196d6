// How the lanes of the bridge's faces continue one another across its joins. bridge.stet says what
// a lane is.
import graph

// One cell of an edge, and the lane that crosses the edge there. The edge lies along `edge_lane`.
pub data Crossing { face: Size, cell: Size, lane: Size, is_row: Bool, edge_lane: Size }

// Leads across a join, from a cell to the one that it faces.
pub data Link { near: Crossing, far: Crossing }

// The faces that a lane and its continuations run through, such as those around a girder. It says
// for each whether they run along its rows.
pub type Strip = Map<Size, Bool>

pub type Unfolding {
  pub readonly strips: List<Strip> = [],
  pub readonly links: Map<Size, List<Link>> = Map(),  // By the cell that they lead from.
  joined_lanes: List<Size> = [],
  strip_numbers: Map<Size, Size> = Map(),  // By joined lane. Many lanes share a strip.
}

// The crossings in each pair face each other across a join.
pub fn Unfolding.new(lane_count: Size, pairs: [(Crossing, Crossing)]) -> Unfolding {
  var lanes = graph.UnionFind.new()
  for (near, far) in pairs { _ = lanes.union(near.lane, far.lane) }
  joined_lanes = lanes.labels(lane_count)

  var routes = Map<Size, List<(Size, Bool)>>()
  for (near, far) in pairs {
    routes.get_or_insert(joined_lanes[near.lane], [])
      .extend([(near.face, near.is_row), (far.face, far.is_row)])
  }

  var numbers = Map<List<(Size, Bool)>, Size>(), strip_numbers = Map<Size, Size>()
  for lane, route in routes {
    strip_numbers[lane] = numbers.get_or_insert(route.sorted(), numbers.size)
  }

  strips = numbers.map((route, _) => Map.of_pairs(route))
  Unfolding { strips, links: links_of(pairs), joined_lanes, strip_numbers }
}

fn links_of(pairs: [(Crossing, Crossing)]) -> Map<Size, List<Link>> {
  var links = Map<Size, List<Link>>()
  for (a, b) in pairs {
    links.get_or_insert(a.cell, []).push_unique(Link { near: a, far: b })
    links.get_or_insert(b.cell, []).push_unique(Link { near: b, far: a })
  }

  links
}

// Lanes that continue one another all give the same number.
pub fn Unfolding.joined_lane(self, lane: Size) -> Size { @joined_lanes[lane] }

// Returns the position of the lane's strip, or none if it crosses no join.
pub fn Unfolding.strip_of(self, lane: Size) -> Size? { @strip_numbers.get(@joined_lane(lane)) }
