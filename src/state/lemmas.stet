// These functions only carry claims about closing and reopening. They aren't writes, and the server
// never calls them. A claim can't make a call that edits, so each makes its calls in its body, and
// is `pub` only because it has no caller.
part of state

// **Reopening.** A lead can undo a close at once, which brings back the sheet, the labels and the
// quotas as they were.
pub fn reopening_undoes_close(edit state: State, bridge: Bridge, lead: Name) {
  proved require bridge.leads.has(lead) and state.entries.count_under(state.inspection + 1) == 0
  spec before = old state
  claim succeeds
  claim if state.sheet(bridge) returns now and before.sheet(bridge) returns was {
    identical(now, was)
  }

  claim identical(state.entries, before.entries)
  claim identical(state.withdrawn, before.withdrawn) and identical(state.usage, before.usage)

  inspection = state.inspection
  state.close(bridge, inspection, lead)
  state.reopen(bridge, inspection, lead)
  proof same_rows_give_same_sheet(state, before, bridge)
}

// **Closing again.** With nothing changed between, it gives the same old damage and last grades.
pub fn closing_again_is_the_same(edit state: State, bridge: Bridge, lead: Name) -> Bool {
  claim if succeeds { result }

  inspection = state.inspection
  state.close(bridge, inspection, lead)
  first = state.baselines.last(bridge)
  state.reopen(bridge, inspection, lead)
  proof same_rows_give_same_sheet(state, old state, bridge)
  state.close(bridge, inspection, lead)
  state.baselines.last(bridge) == first
}

proof fn same_rows_give_same_sheet(a: State, b: State, bridge: Bridge) {
  require a.inspection == b.inspection and identical(a.entries, b.entries)
  require a.baselines.has_same_last(b.baselines)
  claim if a.baselines.last(bridge) returns of_a and b.baselines.last(bridge) returns of_b {
    identical(of_a, of_b)
  }

  claim if a.sheet(bridge) returns of_a and b.sheet(bridge) returns of_b { identical(of_a, of_b) }

  saved_baseline.copied_damage_loads_alike(a.baselines.last_damage, b.baselines.last_damage, bridge)
}
