// Helpers for the tests that go from requests to the lines of the sheet, without a server.
import ./bridge { Bridge }
import ./names { Name }
import ./page { Page }
import ./protocol
import ./samples { checks_of_every_face }
import ./state { State }

// Among the requests, this stands for Ann's checks of every face in the inspection that's open.
pub const all_checked = "all checked"

// Returns the sheet's lines, but for the first. Each request begins with the inspector who sends
// it.
pub fn page_after(bridge: Bridge, requests: [Text]) -> List<Text> {
  var state = State.new()
  for request in requests {
    if request == all_checked {
      for check in checks_of_every_face(bridge, state.inspection) {
        send(edit state, bridge, "ann", check)
      }
    } else {
      (inspector, line) = request.cut(' ')
      send(edit state, bridge, inspector, line else "")
    }
  }

  Page(bridge, state).all_lines().filter(line => not line.starts_with("INSPECTION "))
}

fn send(edit state: State, bridge: Bridge, inspector: Name, line: Str) {
  :write(write) = protocol.parse(line) else panic("that isn't a write")
  state.apply(bridge, inspector, write)
}

// Returns the lines that begin with a prefix, without it.
pub fn lines_of(page: [Text], prefix: Str) -> List<Text> {
  page.filter_map(line => line.strip_prefix("{prefix} ").map(rest => Text(rest)))
}
