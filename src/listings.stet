// The replies that have several lines.
import ./bridge { Bridge }
import ./entries { Entry }
import ./grid { Area, Point }
import ./names { Name }

pub fn describe_bridge(bridge: Bridge) -> List<Text> {
  var lines: List<Text> = ["BRIDGE {bridge.name} grades={bridge.grading.names.join(",")}"]
  for face in bridge.faces {
    member = bridge.members[face.member]
    lines.push(
      "FACE {face.name} {face.width}x{face.height} member={member.name} kind={member.kind}"
    )
  }

  lines
}

// Returns the command that would record this entry.
pub fn describe_entry(inspection: Int, label: Name, entry: Entry) -> Text {
  place = "{inspection} {label} {entry.face}"
  match entry.finding {
    :check(areas) => "CHECK {place} {areas.map(area_text).join(" ")}"
    :crack(severity, path) => "CRACK {place} {severity} {path.map(point_text).join(" ")}"
    :rust(severity, areas) => "RUST {place} {severity} {areas.map(area_text).join(" ")}"
    :resolution(kind, areas) => "{kind.command} {place} {areas.map(area_text).join(" ")}"
  }
}

pub fn point_text(point: Point) -> Text { "{point.x},{point.y}" }

pub fn area_text(area: Area) -> Text {
  if area.first == area.last { return point_text(area.first) }
  "{point_text(area.first)}:{point_text(area.last)}"
}
