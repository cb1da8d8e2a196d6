import ./grid { Area, Point }
import ./samples { bridge_json, read_bridge, sample_bridge }

fn check_of_web(width: grid.Coordinate, height: grid.Coordinate) -> Entry {
  area = Area.between(Point { x: 0, y: 0 }, Point { x: width - 1, y: height - 1 })
  Entry { face: "web", finding: :check([area]) }
}

test "one inspector's entries are limited in number, and don't use up another's" {
  var state = State {}
  bridge = sample_bridge()
  for label in 0..max_entries {
    state.record(bridge, (1, "ann", "{label}"), check_of_web(1, 1))
  }

  expect state.record(bridge, (1, "ann", "more"), check_of_web(1, 1)) fails :quota
  state.record(bridge, (1, "ann", "0"), check_of_web(1, 1))
  state.record(bridge, (1, "bob", "more"), check_of_web(1, 1))
}

test "one inspector's entries are limited in area" {
  var state = State {}
  bridge = read_bridge(bridge_json.replace(`8, "height": 4`, `1000, "height": 800`))
  for label in 0..5 {
    state.record(bridge, (1, "ann", "{label}"), check_of_web(1_000, 800))
  }

  expect state.record(bridge, (1, "ann", "more"), check_of_web(1, 1)) fails :quota
}
