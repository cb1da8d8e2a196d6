// Sorts a few large numbers into groups. A UnionFind alone needs room for every smaller number.
import graph

pub type Groups {
  positions: Map<Size, Size> = Map(),
  sets: graph.UnionFind = graph.UnionFind.new(),
}

pub fn Groups.new() -> Groups { Groups {} }

// Merges two numbers' groups, and returns whether they were separate.
pub fn Groups.merge(edit self, a: Size, b: Size) -> Bool {
  (first, second) = (@position_of(a), @position_of(b))
  @sets.union(first, second)
}

// Gives each number that has been merged the same one of its group's as the others get.
pub fn Groups.leaders(self) -> Map<Size, Size> {
  (numbers, roots) = (@positions.keys(), @sets.labels(@positions.size))
  Map.of_pairs(@positions.map((number, at) => (number, numbers[roots[at]])))
}

fn Groups.position_of(edit self, number: Size) -> Size {
  @positions.get_or_insert(number, @positions.size)
}
