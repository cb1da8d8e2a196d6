// What the store requires of every change, whichever write made it.
part of state

pub State is saved_state.Stored {
  // This runs after every change, and nothing is saved if a rule is broken. It's also proved that
  // no request breaks one that uses `keeps_rule`.
  fn rules(before: State, after: State, edit tx: saved_state.Tx) {
    none_is_lost = after.entries.all_changes(
      before.entries,
      (key, earlier, later) => earlier is none or (later is none and after.withdrawn.has(key)),
    )
    kept_entries =
      tx.keeps_rule("an entry stays as it was drawn until it's withdrawn", none_is_lost)
    proved require kept_entries

    only_open = after.entries.all_changes(before.entries, (key, _, _) => key.0 == before.inspection)
    kept_closed = tx.keeps_rule("a closed inspection's entries never change", only_open)
    proved require kept_closed

    none_is_back = after.withdrawn.all_old_rows(before.withdrawn, _ => false)
      and after.entries.all_changes(
        before.entries,
        (key, _, later) => later is none or not after.withdrawn.has(key),
      )
    kept_withdrawn = tx.keeps_rule("a withdrawn entry never comes back", none_is_back)
    proved require kept_withdrawn

    is_same_inspection = after.inspection == before.inspection
    is_same_baseline = after.baselines.is_unchanged_from(before.baselines)
    is_close = after.inspection - 1 == before.inspection
    is_undo = after.inspection + 1 == before.inspection
      and before.baselines.can_undo_close
      and not after.baselines.can_undo_close
    kept_baseline = tx.keeps_rule(
      "the last damage and grades change only by a close, or by undoing the latest",
      if is_same_inspection { is_same_baseline } else { is_close or is_undo },
    )
    proved require kept_baseline

    none_is_hidden = not is_undo or after.entries.count_under(before.inspection) == 0
    kept_shown = tx.keeps_rule("reopening takes no entry off the sheet", none_is_hidden)
    proved require kept_shown

    // The page is only redrawn for a new revision.
    is_same_sheet =
      is_same_inspection and after.entries.all_changes(before.entries, (_, _, _) => false)
    kept_revision = tx.keeps_rule(
      "each change to the sheet has a later revision",
      after.revision > before.revision or (is_same_sheet and after.revision == before.revision),
    )
    proved require kept_revision

    // `check_fits` protects only the faces in `drawings`.
    are_on_drawings = after.drawings.all_old_rows(before.drawings, _ => false)
      and after.entries.all_new_values(
        before.entries,
        entry => entry.face,
        face => after.drawings.has(face),
      )
      and after.baselines.last_damage.all_changes(
        before.baselines.last_damage,
        (face, _, later) => later is none or after.drawings.has(face),
      )
    tx.guard_rule("a face that has an entry or damage keeps its size", are_on_drawings)
  }
}
