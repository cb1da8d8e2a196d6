// The bridge's members and faces, and which of its cells touch. The cells are numbered face by
// face, so a face's are consecutive, and so are a member's.
part bridge/joins

import ./bridge_file { BridgeFile, Edge, Join, Mistake }
import ./face { Face }
import ./grading { Grading }
import ./grid { Point }
import ./names { Name }
import ./unfolding { are_within, Crossing, Link, Unfolding }

// These keep the sheet small enough to send to a tablet.
pub const max_cells = 1_000_000
const max_faces = 10_000

pub data Member { name: Name, kind: Name, first_cell: Size, end_cell: Size }

pub type Bridge {
  pub readonly name: Name,
  pub readonly leads: List<Name>,
  pub readonly grading: Grading,
  pub readonly members: List<Member> = [],
  pub readonly faces: List<Face> = [],
  pub readonly cell_count: Size = 0,
  face_numbers: Map<Name, Size> = Map(),
  across: Map<Size, List<Size>> = Map(),  // The cells that each one touches across a join.
  lane_count: Size = 0,
  pub readonly unfolding: Unfolding = Unfolding(0, []),
}
  // Each cell is on exactly one face.
  claim every i, face in @faces {
    face.first_cell == if i == 0 { 0 } else { @faces[i - 1].end_cell() }
  }
  claim @cell_count == if @faces.last() is some(face) { face.end_cell() } else { 0 }
  claim every j, later in @faces {
    later.end_cell() <= @cell_count and every i in 0..j { @faces[i].end_cell() <= later.first_cell }
  }
  // A face's cells are its member's, and no other's.
  claim every face in @faces {
    face.member < @members.size
      and @members[face.member].first_cell <= face.first_cell
      and face.end_cell() <= @members[face.member].end_cell
  }
  claim every j, later in @members {
    later.first_cell <= later.end_cell <= @cell_count
      and every i in 0..j { @members[i].end_cell <= later.first_cell }
  }
  // What's saved goes by name, so no two faces share one, and no two members.
  claim every i, face in @faces { @face_numbers.get(face.name) == some(i) }
  claim every name, i in @face_numbers { i < @faces.size and @faces[i].name == name }
  claim every j, later in @members {
    every i in 0..j { @members[i].name != later.name }
  }
  // A join leads both ways.
  claim every a: Size {
    every b: Size {
      if @is_across(a, b) { b < @cell_count and @is_across(b, a) }
    }
  }

pub fn Bridge.new(file: BridgeFile) -> Bridge {
  if file.members.is_empty() { fail Mistake { reason: "the bridge has no members" } }
  var bridge = Bridge { name: file.name, leads: file.leads, grading: Grading(file) }
  for member in file.members { bridge.add_member(member) }
  bridge.add_joins(file.joins)
  bridge
}

fn Bridge.add_member(edit self, member: bridge_file.Member) {
  if @members.any(other => other.name == member.name) {
    fail Mistake { reason: "two members are named {member.name}" }
  }

  // With nothing to check, it would count as sound.
  if member.faces.is_empty() { fail Mistake { reason: "{member.name} has no faces" } }

  first_cell = @cell_count
  @members.push(Member { name: member.name, kind: member.kind, first_cell, end_cell: first_cell })
  for face in member.faces { @add_face(face) }
}

// Adds a face to the last member.
fn Bridge.add_face(edit self, face: bridge_file.Face) {
  require not @members.is_empty()

  bridge_file.Face { name, width, height } = face
  if @face_numbers.has(name) { fail Mistake { reason: "two faces are named {name}" } }
  if @faces.size >= max_faces { fail Mistake { reason: "there are over {max_faces} faces" } }
  if width * height > max_cells - @cell_count {
    fail Mistake { reason: "there are over {max_cells} cells" }
  }

  @face_numbers[name] = @faces.size
  @faces.push(Face {
    name,
    width,
    height,
    member: @members.size - 1,
    first_cell: @cell_count,
    first_lane: @lane_count,
  })

  @cell_count += width * height
  @lane_count += width + height
  @members[@members.size - 1].end_cell = @cell_count
}

pub fn Bridge.face_named(self, name: Name) -> read Face? { @faces[try @face_numbers.get(name)] }

// Returns the position in `faces` of the one that has this cell.
pub fn Bridge.face_of(self, cell: Size) -> Size {
  claim if cell < @cell_count { result < @faces.size and @faces[result].holds(cell) }

  @faces.partition_point(face => face.first_cell <= cell) - 1
}

pub spec fn Bridge.is_across(self, cell: Size, other: Size) -> Bool {
  @across.get(cell) is some(others) and others.has(other)
}

// Whether two cells are the same, or meet on one face or across a join, if only at a corner.
pub spec fn Bridge.touches(self, a: Size, b: Size) -> Bool {
  opaque
  @is_across(a, b) or any face in @faces { face.has_side_by_side(a, b) }
}

// Whether two sets of cells overlap or touch.
pub spec fn Bridge.meet(self, these: [Size], those: [Size]) -> Bool {
  opaque
  any a in these {
    any b in those { @touches(a, b) }
  }
}

// A cell that comes before the end of the first `count` faces is on a face.
pub proof fn has_face(bridge: Bridge, cell: Int, count: Int) {
  require 0 < count <= bridge.faces.size and 0 <= cell < bridge.faces[count - 1].end_cell()
  claim any face in bridge.faces { face.holds(cell) }

  if cell < bridge.faces[count - 1].first_cell { has_face(bridge, cell, count - 1) }
}

pub proof fn touching_is_mutual(bridge: Bridge) {
  claim every a in 0..bridge.cell_count { bridge.touches(a, a) } by {
    has_face(bridge, a, bridge.faces.size)
  }

  claim every a: Size {
    every b: Size {
      if bridge.touches(a, b) { b < bridge.cell_count and bridge.touches(b, a) }
    }
  }
}

// The cells that touch this one, which include the cell itself.
pub fn Bridge.neighbors(self, cell: Size) -> List<Size> {
  require cell < @cell_count
  claim every other: Size { result.has(other) == @touches(cell, other) }

  var cells = @faces[@face_of(cell)].cells_around(cell)
  if @across.get(cell) is some(others) { cells.extend(others) }
  cells
}

pub fn Member.cell_count(self) -> Int { @end_cell - @first_cell }

pub spec fn Member.holds(self, cell: Int) -> Bool { @first_cell <= cell < @end_cell }
