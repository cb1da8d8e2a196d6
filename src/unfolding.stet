// How the lanes of the bridge's faces continue one another across its joins. bridge.stet says what
// a lane is.
import graph
import ./groups { Groups }

// One cell of an edge, and the lane that crosses the edge there. The edge lies along `edge_lane`.
pub data Crossing { face: Size, cell: Size, lane: Size, is_row: Bool, edge_lane: Size }

// Leads across a join, from a cell to the one that it faces.
pub data Link { near: Crossing, far: Crossing }

// The faces that a lane and its continuations run through, such as those around a girder. It says
// for each whether they run along its rows.
pub type Strip = Map<Size, Bool>

// Two faces, and for each whether its rows or its columns cross to the other. All the joins between
// them that run that way are one hinge.
pub type Hinge = ((Size, Bool), (Size, Bool))

pub fn hinge_between(a: Crossing, b: Crossing) -> Hinge {
  first = (a.face, a.is_row)
  second = (b.face, b.is_row)
  if first < second { (first, second) } else { (second, first) }
}

pub type Unfolding {
  pub readonly strips: List<Strip> = [],
  links: List<Link> = [],  // In the order of the cells that they lead from.
  joined_lanes: List<Size> = [],
  hinged_lanes: Map<Hinge, Map<Size, Size>> = Map(),
  strip_numbers: Map<Size, Size> = Map(),  // By joined lane. Many lanes share a strip.
}

// The crossings in each pair face each other across a join.
pub fn Unfolding.new(lane_count: Size, pairs: [(Crossing, Crossing)]) -> Unfolding {
  var lanes = graph.UnionFind.new()
  for (near, far) in pairs { _ = lanes.union(near.lane, far.lane) }
  joined_lanes = lanes.labels(lane_count)

  var routes = Map<Size, List<(Size, Bool)>>()
  for (near, far) in pairs {
    routes.get_or_insert(joined_lanes[near.lane], [])
      .extend([(near.face, near.is_row), (far.face, far.is_row)])
  }

  var numbers = Map<List<(Size, Bool)>, Size>(), strip_numbers = Map<Size, Size>()
  for lane, route in routes {
    strip_numbers[lane] = numbers.get_or_insert(route.sorted(), numbers.size)
  }

  strips = numbers.map((route, _) => Map.of_pairs(route))
  Unfolding {
    strips,
    links: links_of(pairs),
    joined_lanes,
    hinged_lanes: hinged_lanes_of(pairs),
    strip_numbers,
  }
}

fn hinged_lanes_of(pairs: [(Crossing, Crossing)]) -> Map<Hinge, Map<Size, Size>> {
  var groups = Map<Hinge, Groups>()
  for (a, b) in pairs {
    _ = groups.get_or_insert(hinge_between(a, b), Groups()).link(a.lane, b.lane)
  }

  Map.of_pairs(groups.map((hinge, lanes) => (hinge, lanes.leaders())))
}

fn links_of(pairs: [(Crossing, Crossing)]) -> List<Link> {
  var links = List<Link>()
  for (a, b) in pairs {
    links.extend([Link { near: a, far: b }, Link { near: b, far: a }])
  }

  links.sort_by_int(link => link.near.cell)
  links
}

pub fn Unfolding.links_from(self, cell: Size) -> [Link] {
  start = @links.partition_point(link => link.near.cell < cell)
  var end = start
  while end < @links.size and @links[end].near.cell == cell { end += 1 }
  @links[start..end]
}

// Lanes that continue one another all give the same number. If a hinge is given, no other join
// counts.
pub fn Unfolding.joined_lane(self, lane: Size, hinge: Hinge? = none) -> Size {
  only = hinge else return @joined_lanes[lane]
  @hinged_lanes[only].get(lane) else lane
}

// Returns the position of the lane's strip, or none if it crosses no join.
pub fn Unfolding.strip_of(self, lane: Size) -> Size? { @strip_numbers.get(@joined_lane(lane)) }
