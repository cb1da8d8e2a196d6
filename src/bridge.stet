// The bridge's members and faces. All of its cells are numbered, face by face and then row by row,
// so a face's cells are consecutive, and so are a member's.
import ./bridge_file { BridgeFile, Mistake }
import ./grid { Point, Side }
import ./names { Name }

// These keep the sheet small enough to send to a tablet.
pub const max_cells = 1_000_000
const max_faces = 10_000

pub data Face { name: Name, width: Side, height: Side, member: Size, first_cell: Size }

pub data Member { name: Name, kind: Name, first_cell: Size, end_cell: Size }

pub type Bridge {
  pub readonly name: Name,
  pub readonly members: List<Member> = [],
  pub readonly faces: List<Face> = [],
  pub readonly cell_count: Size = 0,
  face_numbers: Map<Name, Size> = Map(),
}

pub fn Bridge.new(file: BridgeFile) -> Bridge {
  if file.members.is_empty() { fail Mistake { reason: "the bridge has no members" } }
  var bridge = Bridge { name: file.name }
  for member in file.members { bridge.add_member(member) }
  bridge
}

fn Bridge.add_member(edit self, member: bridge_file.Member) {
  if @members.any(other => other.name == member.name) {
    fail Mistake { reason: "two members are named {member.name}" }
  }

  // With nothing to check, it would count as sound.
  if member.faces.is_empty() { fail Mistake { reason: "{member.name} has no faces" } }

  first_cell = @cell_count
  for face in member.faces { @add_face(face) }
  @members.push(Member { name: member.name, kind: member.kind, first_cell, end_cell: @cell_count })
}

fn Bridge.add_face(edit self, face: bridge_file.Face) {
  bridge_file.Face { name, width, height } = face
  if @face_numbers.has(name) { fail Mistake { reason: "two faces are named {name}" } }
  if @faces.size >= max_faces { fail Mistake { reason: "there are over {max_faces} faces" } }
  if width * height > max_cells - @cell_count {
    fail Mistake { reason: "there are over {max_cells} cells" }
  }

  @face_numbers[name] = @faces.size
  @faces.push(Face { name, width, height, member: @members.size, first_cell: @cell_count })
  @cell_count += width * height
}

pub fn Bridge.face_named(self, name: Name) -> read Face? { @faces[try @face_numbers.get(name)] }

// Returns the position in `faces` of the one that has this cell.
pub fn Bridge.face_of(self, cell: Size) -> Size {
  @faces.partition_point(face => face.first_cell <= cell) - 1
}

// The cells that touch this one, if only at a corner, and the cell itself.
pub fn Bridge.neighbors(self, cell: Size) -> List<Size> {
  face = @faces[@face_of(cell)]
  center = face.point_at(cell)
  var cells = List<Size>()
  for y in max(center.y - 1, 0)..min(center.y + 2, face.height) {
    for x in max(center.x - 1, 0)..min(center.x + 2, face.width) {
      cells.push(face.cell_at(Point { x, y }))
    }
  }

  cells
}

pub fn Face.has(self, point: Point) -> Bool { point.x < @width and point.y < @height }

pub fn Face.cell_at(self, point: Point) -> Size {
  require @has(point)

  @first_cell + point.y * @width + point.x
}

pub fn Face.point_at(self, cell: Size) -> Point {
  offset = cell - @first_cell
  Point { x: offset % @width, y: offset / @width }
}
