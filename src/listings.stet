// The replies that have several lines.
import ./bridge { Bridge }

pub fn describe_bridge(bridge: Bridge) -> List<Text> {
  var lines: List<Text> = ["BRIDGE {bridge.name}"]
  for face in bridge.faces {
    member = bridge.members[face.member]
    lines.push(
      "FACE {face.name} {face.width}x{face.height} member={member.name} kind={member.kind}"
    )
  }

  lines
}
