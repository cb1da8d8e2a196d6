import server/saved_state
import ./grid { Area, Point }
import ./samples { footbridge_json, read_bridge, footbridge }
import ./saved_baseline { FaceDamage, LastGrade }

fn check_of_stem(width: grid.Coordinate, height: grid.Coordinate) -> Entry {
  area = Area.between(Point { x: 0, y: 0 }, Point { x: width - 1, y: height - 1 })
  Entry { face: "stem", finding: :check([area]) }
}

test "one inspector's entries are limited in number, and don't use up another's" {
  var state = State {}
  bridge = footbridge()
  for label in 0..max_entries {
    state.record(bridge, (1, "ann", "{label}"), check_of_stem(1, 1))
  }

  expect state.record(bridge, (1, "ann", "more"), check_of_stem(1, 1)) fails :quota
  state.record(bridge, (1, "ann", "0"), check_of_stem(1, 1))
  state.record(bridge, (1, "bob", "more"), check_of_stem(1, 1))
}

test "one inspector's entries are limited in area, and withdrawing one makes room" {
  var state = State {}
  bridge = read_bridge(footbridge_json.replace(`8, "height": 4`, `1000, "height": 800`))
  for label in 0..5 {
    state.record(bridge, (1, "ann", "{label}"), check_of_stem(1_000, 800))
  }

  expect state.record(bridge, (1, "ann", "more"), check_of_stem(1, 1)) fails :quota
  state.withdraw((1, "ann", "0"))
  state.record(bridge, (1, "ann", "more"), check_of_stem(1_000, 800))
}

test "a reopened inspection's quota carries on from where it stood" {
  var state = State {}
  bridge = read_bridge(footbridge_json.replace(`8, "height": 4`, `1000, "height": 100`))
  for label in 0..40 {
    state.record(bridge, (1, "ann", "{label}"), check_of_stem(1_000, 100))
  }

  state.close(bridge, 1, "ann")
  state.reopen(bridge, 1, "ann")
  expect state.record(bridge, (1, "ann", "more"), check_of_stem(1, 1)) fails :quota
  state.withdraw((1, "ann", "0"))
  state.record(bridge, (1, "ann", "more"), check_of_stem(1_000, 100))
}

test "a repair or dismissal uses quota, and one that's over it is refused for that first" {
  var state = State {}
  bridge = read_bridge(footbridge_json.replace(`8, "height": 4`, `1000, "height": 800`))
  (first, last) = (Point { x: 0, y: 0 }, Point { x: 999, y: 799 })
  state.record(bridge, (1, "ann", "k"), Entry { face: "stem", finding: :crack(1, [last]) })
  state.close(bridge, 1, "ann")

  kind = each(entries.Resolution.all)
  whole = Entry { face: "stem", finding: :resolution(kind, [Area { first, last }]) }
  for label in 0..5 { state.record(bridge, (2, "ann", "{label}"), whole) }

  uncracked = Entry { face: "stem", finding: :resolution(kind, [Area { first, last: first }]) }
  expect state.record(bridge, (2, "ann", "more"), uncracked) fails :quota
}

// Returns the store's rule that this edit breaks, or "" if it's allowed. Ann has already made
// the entry "a", and withdrawn "b".
fn rule_broken_by(make_edit: fn(edit State) fails Rejection, new_revisions: Int = 1) -> Text {
  var before = State {}
  for label in ["a", "b"] {
    before.record(footbridge(), (1, "ann", label), check_of_stem(1, 1))
  }

  before.withdraw((1, "ann", "b"))
  rule_broken_from(before, make_edit, new_revisions)
}

fn rule_broken_from(
  before: State,
  make_edit: fn(edit State) fails Rejection,
  new_revisions: Int = 1,
) -> Text {
  var after = copy before, tx = saved_state.fake_tx("", Moment.epoch())
  make_edit(edit after)
  after.revision = before.revision + new_revisions
  saved_state.run_rules(before, after, edit tx)
  "{tx.broken_rule else return ""}"
}

test "the store refuses to alter an entry, or to drop one that wasn't withdrawn" {
  rule = "an entry stays as it was drawn until it's withdrawn"
  expect rule_broken_by(state => state.withdraw((1, "ann", "a"))) == ""
  expect rule_broken_by(state => state.entries.remove((1, "ann", "a"))) == rule
  expect rule_broken_by(state => state.entries.put((1, "ann", "a"), check_of_stem(2, 2))) == rule
}

test "the store refuses an entry for an inspection that isn't open" {
  expect rule_broken_by(state => state.entries.put((each(0, 2), "ann", "a"), check_of_stem(1, 1)))
    == "a closed inspection's entries never change"
}

test "the store refuses to bring back a withdrawn entry, or to forget that it was withdrawn" {
  rule = "a withdrawn entry never comes back"
  expect rule_broken_by(state => state.entries.put((1, "ann", "b"), check_of_stem(1, 1))) == rule
  expect rule_broken_by(state => state.withdrawn.remove((1, "ann", "b"))) == rule
}

fn damage_to_one_cell() -> FaceDamage { FaceDamage { cracks: [1], rust: [0] } }

test "the store refuses to change the baseline during an inspection, or to skip an inspection" {
  rule = "the last damage and grades change only by a close, or by undoing the latest"
  bridge = footbridge()
  expect rule_broken_by(state => state.close(bridge, 1, "ann")) == ""
  expect rule_broken_by(state => state.baselines.last_damage.put("stem", damage_to_one_cell()))
    == rule
  expect rule_broken_by(state => state.baselines.last_grades.put("brace", LastGrade { name: "A" }))
    == rule
  expect rule_broken_by(state => state.inspection = each(0, 3)) == rule
  expect rule_broken_by(state => state.baselines.replaced_damage.put("stem", damage_to_one_cell()))
    == rule
  expect rule_broken_by(state => state.baselines.replaced_grades.put("brace", LastGrade {
    name: "A",
  })) == rule

  expect rule_broken_by(state => state.baselines.can_undo_close = true) == rule
}

test "the store refuses to go back more than one close, or past an entry" {
  var before = State {}
  bridge = footbridge()
  for inspection in 1..=2 { before.close(bridge, inspection, "ann") }

  rule = "the last damage and grades change only by a close, or by undoing the latest"
  expect rule_broken_from(before, state => state.reopen(bridge, 2, "ann")) == ""
  expect rule_broken_from(before, state => state.inspection = 2) == rule
  expect rule_broken_from(before, state => state.force_back_to(1)) == rule

  before.record(bridge, (3, "bob", "a"), check_of_stem(1, 1))
  expect rule_broken_from(before, state => state.force_back_to(2))
    == "reopening takes no entry off the sheet"
}

fn State.force_back_to(edit self, inspection: Int) {
  @inspection = inspection
  @baselines.can_undo_close = false
}

test "the store refuses a change that tablets wouldn't be told of" {
  rule = "each change to the sheet has a later revision"
  expect rule_broken_by(_ => {}, new_revisions: 0) == ""
  expect rule_broken_by(_ => {}, new_revisions: -1) == rule
  expect rule_broken_by(state => state.withdraw((1, "ann", "a")), new_revisions: 0) == rule
  expect rule_broken_by(state => state.inspection = 2, new_revisions: 0) == rule
}

test "the store refuses an entry or damage on a face that the bridge's file could still resize" {
  rule = "a face that has an entry or damage keeps its size"
  on_rib = Entry { ..check_of_stem(1, 1), face: "rib" }
  expect rule_broken_by(state => state.entries.put((1, "ann", "c"), on_rib)) == rule
  expect rule_broken_by(state => state.drawings.remove("stem")) == rule
  expect rule_broken_by(state => {
    state.inspection = 2
    state.baselines.last_damage.put("rib", damage_to_one_cell())
  }) == rule
}
