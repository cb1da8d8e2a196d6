import server/saved_state
import ./grid { Area, Point }
import ./samples { bridge_json, read_bridge, sample_bridge }

fn check_of_web(width: grid.Coordinate, height: grid.Coordinate) -> Entry {
  area = Area.between(Point { x: 0, y: 0 }, Point { x: width - 1, y: height - 1 })
  Entry { face: "web", finding: :check([area]) }
}

test "one inspector's entries are limited in number, and don't use up another's" {
  var state = State {}
  bridge = sample_bridge()
  for label in 0..max_entries {
    state.record(bridge, (1, "ann", "{label}"), check_of_web(1, 1))
  }

  expect state.record(bridge, (1, "ann", "more"), check_of_web(1, 1)) fails :quota
  state.record(bridge, (1, "ann", "0"), check_of_web(1, 1))
  state.record(bridge, (1, "bob", "more"), check_of_web(1, 1))
}

test "one inspector's entries are limited in area, and withdrawing one makes room" {
  var state = State {}
  bridge = read_bridge(bridge_json.replace(`8, "height": 4`, `1000, "height": 800`))
  for label in 0..5 {
    state.record(bridge, (1, "ann", "{label}"), check_of_web(1_000, 800))
  }

  expect state.record(bridge, (1, "ann", "more"), check_of_web(1, 1)) fails :quota
  state.withdraw((1, "ann", "0"))
  state.record(bridge, (1, "ann", "more"), check_of_web(1_000, 800))
}

// Returns whether the store's rules allow this edit, starting with one entry by Ann.
fn is_allowed(make_edit: fn(edit State) fails Rejection) -> Bool {
  var before = State {}
  before.record(sample_bridge(), (1, "ann", "a"), check_of_web(1, 1))

  var after = copy before, tx = saved_state.fake_tx("", Moment.epoch())
  make_edit(edit after)
  saved_state.run_rules(before, after, edit tx)
  tx.broken_rule is none
}

test "the store refuses to alter an entry, or to drop one that wasn't withdrawn" {
  expect is_allowed(state => state.withdraw((1, "ann", "a")))
  expect not is_allowed(state => state.entries.remove((1, "ann", "a")))
  expect not is_allowed(state => state.entries.put((1, "ann", "a"), check_of_web(2, 2)))
}

test "the store refuses an entry for an inspection that isn't open" {
  expect not is_allowed(state => state.entries.put((0, "ann", "a"), check_of_web(1, 1)))
}
