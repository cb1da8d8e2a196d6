// The sheet as tablets receive it. README.md explains each kind of line.
import ./bridge { Bridge, Member }
import ./defect_reports { DefectReport }
import ./extent { Part }
import ./face { Face }
import ./grading { Grade }
import ./listings { area_text, point_text }
import ./member_reports { MemberReport }
import ./resolution_reports { ResolutionReport }
import ./sheet { Sheet }
import ./state { State }
import ./survey { Level }

// Each line is a key, such as "ROW web 3", followed by what's known about that thing.
pub type Page {
  pub readonly revision: Int,
  pub readonly byte_count: Int = 0,
  lines: Map<Text, Text> = Map(),
}

pub fn Page.new(bridge: Bridge, state: State) -> Page {
  sheet = state.sheet(bridge)
  var page = Page { revision: state.revision }
  page.lines["INSPECTION"] = "{state.inspection} revision={state.revision}"
  for number, report in sheet.members { page.add_member(bridge, bridge.members[number], report) }
  for defect in sheet.defects { page.add_defect(bridge, defect) }
  for defect in sheet.gone {
    page.lines["GONE {defect_id(bridge, defect)}"] = defect_text(bridge, defect)
  }

  for missed in sheet.missed {
    page.lines["MISSED {defect_id(bridge, missed.crack)}"] =
      "{defect_text(bridge, missed.crack)} look={parts_text(bridge, missed.look)}"
  }

  for report in state.resolutions(bridge, sheet) { page.add_resolution(report) }
  for face in bridge.faces { page.add_rows(face, sheet) }
  for key, value in page.lines { page.byte_count += key.size + value.size + 2 }
  page
}

pub fn Page.all_lines(self) -> List<Text> { @lines.map((key, value) => "{key} {value}") }

// Returns the lines that turn a tablet's copy of an earlier page into this one.
pub fn Page.changes_since(self, earlier: Page) -> List<Text> {
  var changes = List<Text>()
  for key, value in @lines {
    if not (earlier.lines.get(key) is some(was) and was == value) { changes.push("{key} {value}") }
  }

  for key, _ in earlier.lines {
    if not @lines.has(key) { changes.push("DROP {key}") }
  }

  changes
}

fn Page.add_member(edit self, bridge: Bridge, member: Member, report: MemberReport) {
  doubt = if report.is_complete { "" } else { "?" }
  @lines["MEMBER {member.name}"] = "{report.condition.name}"
    + " grade={grade_text(bridge, report.grade)}{doubt}"
    + " checked={report.checked_cells}/{member.cell_count()}"
    + " trend={report.trend.name} was={or_dash(grade_text(bridge, report.last_grade))}"
}

fn grade_text(bridge: Bridge, grade: Grade?) -> Text { bridge.grading.names[grade else return ""] }

fn or_dash(text: Str) -> Str {
  if text.is_empty() { "-" } else { text }
}

fn Page.add_defect(edit self, bridge: Bridge, defect: DefectReport) {
  earlier = defect.earlier.map(was => "{was.severity}/{was.size}")
  @lines["DEFECT {defect_id(bridge, defect)}"] = defect_text(bridge, defect)
    + " by={or_dash(defect.inspectors.join(","))}"
    + " trend={defect.trend().name} was={or_dash(earlier.join(","))}"
}

fn defect_id(bridge: Bridge, defect: DefectReport) -> Text {
  face = bridge.faces[bridge.face_of(defect.first_cell)]
  "{defect.damage.name}@{face.name}:{point_text(face.point_at(defect.first_cell))}"
}

fn defect_text(bridge: Bridge, defect: DefectReport) -> Text {
  places = parts_text(bridge, defect.extent.parts)
  "severity={defect.severity} size={defect.extent.size} at={places}"
}

fn parts_text(bridge: Bridge, parts: [Part]) -> Text {
  parts.map(part => "{bridge.faces[part.face].name}:{area_text(part.bounds)}").join("+")
}

fn Page.add_resolution(edit self, report: ResolutionReport) {
  (inspection, inspector, label) = report.key
  @lines["{report.kind.command} {inspection}/{inspector}/{label}"] =
    "at={report.face}:{area_text(report.bounds)} state={report.state.name}"
}

fn Page.add_rows(edit self, face: Face, sheet: Sheet) {
  for y in 0..face.height {
    start = face.first_cell + y * face.width
    end = start + face.width
    cracks = symbols(sheet.cracks[start..end], sheet.is_checked[start..end])
    rust = symbols(sheet.rust[start..end], sheet.is_checked[start..end])
    @lines["ROW {face.name} {y}"] = "crack={cracks} rust={rust}"
  }
}

fn symbols(levels: [Level], is_checked: [Bool]) -> Text {
  var text = ""
  for x, level in levels { text.push(symbol(level, is_checked[x])) }
  text
}

fn symbol(level: Level, is_checked: Bool) -> u8 {
  claim (result == '.') == (is_checked and level == 0)

  if is_checked { ".12345"[level] } else { "?abcde"[level] }
}
