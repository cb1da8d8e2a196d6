// Compares the sheet with a slow model of README.md's rules, which shares no code with the server.
// It's a model of the footbridge in samples.tests, and knows the joins and the table by heart.
import sim
import ./bridge { Bridge }
import ./page { Page }
import ./protocol
import ./rejection { Rejection }
import ./samples { footbridge, Tablet }
import ./state { State }

table Face | width: Int | height: Int | member: Str {
  stem     | 8          | 4           | "truss"
  foot     | 8          | 2           | "truss"
  rib      | 5          | 3           | "brace"
}

type Kind = check | crack | rust | repair | dismiss
data Cell { face: Face, x: Int, y: Int }
data Drawn { inspector: Text, label: Text, kind: Kind, severity: Int, cells: List<Cell> }
data Blob { kind: Kind, severity: Int, cells: List<Cell> }

type Model {
  inspection: Int = 1,
  revision: Int = 0,
  drawn: List<Drawn> = [],
  checked: Set<Cell> = Set(),
  last: List<Blob> = [],
  last_grades: Map<Text, Int> = Map(),
  earlier_repairs: List<(Int, Drawn)> = [],  // Each has its inspection.
  before_close: Box<Model>? = none,
}

fn all_cells() -> List<Cell> {
  Face.all.flat_map(face => List.filled_by(face.width * face.height, i => Cell {
    face,
    x: i % face.width,
    y: i / face.width,
  }))
}

fn is_close(a: Int, b: Int) -> Bool { (a - b).abs() <= 1 }

fn crosses(a: Cell, b: Cell) -> Bool {
  match (a.face, b.face) {
    (:stem, :foot) => a.y == 3 and b.y == 0 and is_close(a.x, b.x)
    (:stem, :rib) => a.x == 5 and b.x == 4 and is_close(a.y, 2 - b.y)
    else => false
  }
}

fn touch(a: Cell, b: Cell) -> Bool {
  (a.face == b.face and is_close(a.x, b.x) and is_close(a.y, b.y)) or crosses(a, b) or crosses(b, a)
}

fn Blob.touches(self, other: Blob) -> Bool {
  @kind == other.kind and @cells.any(a => other.cells.any(b => touch(a, b)))
}

fn Blob.size(self) -> Int {
  if @kind is :rust { return @cells.size }
  lanes = @cells.flat_map(cell => match cell.face {
    :stem => List<Text>() + ["truss column {cell.x}", "stem row {cell.y}"]
    :foot => List<Text>() + ["truss column {cell.x}", "foot row {cell.y}"]
    :rib => List<Text>() + ["rib column {cell.x}", "stem row {2 - cell.y}"]
  })

  Set.of(lanes).size - 1
}

fn Model.has(self, kind: Kind, cell: Cell) -> Bool {
  @drawn.any(drawn => drawn.kind == kind and drawn.cells.has(cell))
}

fn Model.is_accounted(self, cell: Cell) -> Bool { @has(:repair, cell) or @has(:dismiss, cell) }

// The cells that make an old defect missed.
fn Model.overlooked(self, was: Blob) -> List<Cell> {
  was.cells.filter(
    cell => was.kind is :crack
      and @has(:check, cell)
      and not @is_accounted(cell)
      and not @drawn.any(drawn => drawn.kind is :crack and drawn.cells.any(at => touch(at, cell)))
  )
}

fn Model.is_missed(self, was: Blob) -> Bool { not @overlooked(was).is_empty() }

// This runs after each step, since it's too slow to work out for every question about a cell.
fn Model.count_checks(edit self) {
  missed = cracked_cells(@last.filter(was => @is_missed(was)))
  @checked = Set.of(
    all_cells().filter(cell => @has(:check, cell) and (@is_accounted(cell) or not missed.has(cell)))
  )
}

fn Model.is_checked(self, cell: Cell) -> Bool { @checked.has(cell) }

fn cracked_cells(blobs: [Blob]) -> List<Cell> {
  blobs.filter(blob => blob.kind is :crack).flat_map(blob => blob.cells)
}

fn Model.blobs(self) -> List<Blob> {
  var specks = List<Blob>()
  for drawn in @drawn.filter(drawn => drawn.kind is :crack | :rust) {
    for cell in drawn.cells {
      specks.push(Blob { kind: drawn.kind, severity: drawn.severity, cells: [cell] })
    }
  }

  for blob in @last {
    for cell in blob.cells.filter(cell => not @is_checked(cell)) {
      specks.push(Blob { ..blob, cells: [cell] })
    }
  }

  var blobs = List<Blob>()
  for speck in specks {
    var merged = speck
    for other in blobs.filter(blob => blob.touches(speck)) {
      merged.severity = max(merged.severity, other.severity)
      for cell in other.cells { merged.cells.push_unique(cell) }
    }

    blobs.retain(blob => not blob.touches(speck))
    blobs.push(merged)
  }

  blobs
}

fn cells_of(member: Str) -> List<Cell> { all_cells().filter(cell => cell.face.member == member) }

fn blobs_on(member: Str, blobs: [Blob]) -> List<Blob> {
  blobs.filter(blob => blob.cells.any(cell => cell.face.member == member))
}

// 0 is grade A.
fn Model.grade(self, member: Str, blobs: [Blob]) -> Int {
  cells = cells_of(member)
  cracks = blobs_on(member, blobs).filter(blob => blob.kind is :crack)
  rust = blobs_on(member, blobs).filter(blob => blob.kind is :rust)
  rusty = cells.count(cell => rust.any(blob => blob.cells.has(cell)))
  var grade = 0
  if rust.any(blob => blob.severity >= 2) { grade = 1 }
  if not cracks.is_empty() or rusty * 100 >= 40 * cells.size { grade = 2 }
  if member == "truss" and cracks.any(blob => blob.severity >= 3 and blob.size() >= 4) { grade = 3 }

  if cells.all(cell => @is_checked(cell)) {
    grade
  } else {
    max(grade, @last_grades.get(member) else 0)
  }
}

fn Model.close(edit self) {
  @before_close = Box.of(Model { ..self, before_close: none })
  blobs = @blobs()
  for member in ["truss", "brace"] {
    grade = @grade(member, blobs)
    if grade > 0 or cells_of(member).all(cell => @is_checked(cell)) { @last_grades[member] = grade }
  }

  for drawn in @drawn {
    if drawn.kind is :repair { @earlier_repairs.push((@inspection, drawn)) }
  }

  @inspection += 1
  @drawn = []
  @last = blobs
}

// ## The lines that the model expects

fn letter(grade: Int) -> Str { "ABCD"[grade..grade + 1] }

fn Model.member_line(self, member: Str, blobs: [Blob]) -> Text {
  cells = cells_of(member)
  checked = cells.count(cell => @is_checked(cell))
  (grade, last) = (@grade(member, blobs), @last_grades.get(member))
  var condition: Str = "unchecked", shown: Text = "?", trend: Str = "unchecked"
  if checked == cells.size {
    condition = "sound"
    shown = letter(grade)
    trend = if last is none { "new" } else if last == grade { "same" } else { "improved" }
  } else if grade > 0 {
    shown = "{letter(grade)}?"
  }

  if not blobs_on(member, blobs).is_empty() { condition = "damaged" }
  if grade > (last else 9) { trend = "worse" }
  "MEMBER {member} {condition} grade={shown} checked={checked}/{cells.size} trend={trend} was={last.map(letter) else "-"}"
}

fn Blob.first(self) -> (Int, Int, Int) {
  @cells.map(cell => (Int(cell.face), cell.y, cell.x)).min() else panic("it has cells")
}

fn bounds_on(face: Face, cells: [Cell]) -> Text? {
  on_face = cells.filter(cell => cell.face == face)
  (xs, ys) = (on_face.map(cell => cell.x), on_face.map(cell => cell.y))
  (first, last) = ("{try xs.min()},{try ys.min()}", "{try xs.max()},{try ys.max()}")
  if first == last { "{face.name}:{first}" } else { "{face.name}:{first}:{last}" }
}

fn bounds(cells: [Cell]) -> Text {
  Face.all.filter_map(face => bounds_on(face, cells)).join("+")
}

fn Blob.text(self) -> Text {
  (face, y, x) = @first()
  at = bounds(@cells)
  "{@kind.name}@{Face.all[face].name}:{x},{y} severity={@severity} size={@size()} at={at}"
}

fn listed(words: [Text]) -> Text {
  if words.is_empty() { "-" } else { words.join(",") }
}

fn Blob.size_now(self, blobs: [Blob]) -> Int {
  blobs.filter(blob => @touches(blob)).sum(blob => blob.size())
}

fn Model.is_new_steel(self, cell: Cell) -> Bool {
  not @last.any(was => was.kind is :crack and was.cells.any(other => touch(cell, other)))
}

fn Model.defect_line(self, blob: Blob, blobs: [Blob]) -> Text {
  earlier = @last.filter(other => other.touches(blob))
  trend = if earlier.is_empty() {
    "new"
  } else if earlier.any(
    other => other.severity < blob.severity or other.size() < other.size_now(blobs)
  ) {
    "worse"
  } else if blob.kind is :crack and blob.cells.any(cell => @is_new_steel(cell)) {
    "worse"
  } else if not (blob.cells + earlier.flat_map(other => other.cells)).all(
    cell => @is_checked(cell)
  ) {
    "unchecked"
  } else if earlier.all(
    other => other.severity > blob.severity or other.size() > other.size_now(blobs)
  ) {
    "improved"
  } else {
    "same"
  }

  marks = @drawn.filter(
    drawn => drawn.kind == blob.kind and drawn.cells.any(cell => blob.cells.has(cell))
  )
  by = Set.of(marks.map(mark => mark.inspector)).keys().sorted()
  was = earlier.sorted_by(other => other.first()).map(other => "{other.severity}/{other.size()}")
  "DEFECT {blob.text()} by={listed(by)} trend={trend} was={listed(was)}"
}

fn Model.repair_line(self, inspection: Int, drawn: Drawn, blobs: [Blob]) -> Text {
  watched = all_cells().filter(
    cell => drawn.cells.any(at => at == cell or (drawn.kind is :repair and touch(at, cell)))
  )
  state = if watched.any(cell => @has(:crack, cell)) {
    "cracked"
  } else if inspection < @inspection and cracked_cells(blobs).any(cell => watched.has(cell)) {
    "cracked"
  } else if drawn.cells.any(cell => not @is_checked(cell)) {
    "unchecked"
  } else {
    "clear"
  }

  id = "{inspection}/{drawn.inspector}/{drawn.label}"
  "{drawn.kind.name.upper_ascii()} {id} at={bounds(drawn.cells)} state={state}"
}

fn Model.symbols(self, blobs: [Blob], kind: Kind, face: Face, y: Int) -> Text {
  List
    .filled_by(face.width, x => {
      cell = Cell { face, x, y }
      severity =
        blobs.first_where(blob => blob.kind == kind and blob.cells.has(cell))?.severity else 0
      Text((if @is_checked(cell) { ".12345" } else { "?abcde" })[severity..severity + 1])
    })
    .join("")
}

fn Model.lines(self) -> List<Text> {
  blobs = @blobs()
  var lines = ["truss", "brace"].map(member => @member_line(member, blobs))
  lines.push("INSPECTION {@inspection} revision={@revision}")
  lines += blobs.map(blob => @defect_line(blob, blobs))
  lines += @last
    .filter(was => not blobs.any(blob => blob.touches(was)))
    .map(was => "GONE {was.text()}")
  lines += @last
    .filter(was => @is_missed(was))
    .map(was => "MISSED {was.text()} look={bounds(@overlooked(was))}")
  lines += @earlier_repairs.map(((inspection, drawn)) => @repair_line(inspection, drawn, blobs))
  lines += @drawn
    .filter(drawn => drawn.kind is :repair | :dismiss)
    .map(drawn => @repair_line(@inspection, drawn, blobs))
  for face in Face.all {
    for y in 0..face.height {
      lines.push(
        "ROW {face.name} {y} crack={@symbols(blobs, :crack, face, y)} rust={@symbols(blobs, :rust, face, y)}"
      )
    }
  }

  lines.sorted()
}

// ## The comparison

type Server { bridge: Bridge, state: State = State.new() }

fn Server.page(self) -> Page { Page(@bridge, @state) }

fn Server.send(edit self, inspector: Str, line: Str) {
  :write(write) = protocol.parse(line) else panic("that isn't a write")
  @state.apply(@bridge, inspector, write)
}

// Returns a random entry's cells, and the words that describe them. It begins at `start`, if that's
// given.
fn random_shape(kind: Kind, start: Cell? = none) -> (List<Cell>, Text) {
  face = start?.face else Face.all[Sim.below(3)]
  on_face = all_cells().filter(cell => cell.face == face)
  if kind is :check and Sim.below(3) > 0 {
    return (on_face, "0,0:{face.width - 1},{face.height - 1}")
  }

  a = start else on_face[Sim.below(on_face.size)]
  reach = 1 + Sim.below(4)
  ends = on_face.filter(cell => (cell.x - a.x).abs() <= reach)
  b = ends[Sim.below(ends.size)]
  if kind is not :crack {
    inside = on_face.filter(
      cell => (cell.x - a.x) * (cell.x - b.x) <= 0 and (cell.y - a.y) * (cell.y - b.y) <= 0
    )
    return (inside, "{a.x},{a.y}:{b.x},{b.y}")
  }

  steps = max(max((b.x - a.x).abs(), (b.y - a.y).abs()), 1)
  line = List.filled_by(steps + 1, i => Cell {
    face,
    x: nearest(a.x, b.x, i, steps),
    y: nearest(a.y, b.y, i, steps),
  })

  (line, "{a.x},{a.y} {b.x},{b.y}")
}

fn nearest(from: Int, to: Int, step: Int, steps: Int) -> Int {
  (F64(from) + F64((to - from) * step) / F64(steps)).round().to_int() else panic("it's small")
}

fn take_random_step(edit server: Server, edit model: Model, label: Str) {
  model.revision += 1
  cracked = cracked_cells(model.last)
  choice = Sim.below(if cracked.is_empty() { 10 } else { 13 })
  if choice == 0 {
    server.send("ann", "CLOSE {model.inspection}")
    model.close()
  } else if choice == 1 and not model.drawn.is_empty() {
    drawn = model.drawn.remove(Sim.below(model.drawn.size))
    server.send(drawn.inspector, "WITHDRAW {model.inspection} {drawn.label}")
  } else if choice >= 10 {
    kind = if choice < 12 { Kind.repair } else { Kind.dismiss }
    (cells, shape) = random_shape(kind, cracked[Sim.below(cracked.size)])
    place = "{model.inspection} {label} {cells[0].face.name}"
    server.send("ann", "{kind.name.upper_ascii()} {place} {shape}")
    model.drawn.push(Drawn { inspector: "ann", label, kind, severity: 0, cells })
  } else {
    kind = if choice < 6 { Kind.check } else if choice < 8 { Kind.crack } else { Kind.rust }
    (inspector, severity) = (["ann", "bob", "cy"][Sim.below(3)], 1 + Sim.below(5))
    (cells, shape) = random_shape(kind)
    place = "{model.inspection} {label} {cells[0].face.name}"
    server.send(
      inspector,
      if kind is :check {
        "CHECK {place} {shape}"
      } else {
        "{kind.name.upper_ascii()} {place} {severity} {shape}"
      },
    )
    model.drawn.push(Drawn { inspector, label, kind, severity, cells })
  }
}

// Unlike `take_random_step`, this often closes an inspection or tries to reopen the last.
fn step_back_and_forth(edit server: Server, edit model: Model, label: Str) {
  match Sim.below(5) {
    0 => {
      server.send("ann", "CLOSE {model.inspection}")
      model.revision += 1
      model.close()
    }
    1 => try_reopening(edit server, edit model)
    else => take_random_step(edit server, edit model, label)
  }
}

fn try_reopening(edit server: Server, edit model: Model) {
  request = "REOPEN {model.inspection - 1}"
  earlier = model.before_close else {
    expect server.send("ann", request) fails :closed
    return
  }

  if not model.drawn.is_empty() {
    expect server.send("ann", request) fails :started
    if Sim.below(2) == 0 { return }
  }

  for drawn in model.drawn {
    server.send(drawn.inspector, "WITHDRAW {model.inspection} {drawn.label}")
  }

  server.send("ann", request)
  model = Model { ..earlier, revision: model.revision + model.drawn.size + 1 }
}

test "the sheet, and a tablet's copy of it, agree with the model through several inspections" {
  set_time_limit(120s)
  compare_with_model(take_random_step)
}

test "they also agree with it when inspections are reopened" {
  set_time_limit(120s)
  compare_with_model(step_back_and_forth)
}

fn compare_with_model(take_step: fn(edit Server, edit Model, Str) fails Rejection) {
  simulate(() => {
    var server = Server { bridge: footbridge() }, model = Model {}
    var watched = server.page(), tablet = Tablet {}
    tablet.receive(watched.all_lines())
    for step in 0..40 {
      take_step(edit server, edit model, "e{step}")
      model.count_checks()
      (page, expected) = (server.page(), model.lines())
      expect page.all_lines().sorted() == expected

      // Whatever the model says, closing an inspection makes nothing worse by itself.
      if model.drawn.is_empty() {
        expect not page.all_lines().any(line => line.contains(" trend=worse "))
      }

      // This tablet is slow, and skips some revisions.
      if step % 3 == 1 { continue }
      tablet.receive(page.changes_since(watched))
      expect tablet.shown() == expected
      watched = page
    }
  })
}
