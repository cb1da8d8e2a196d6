// The four writes. Each edits a draft, which is discarded if it fails.
part of state

// Each inspector's quota for one inspection. It bounds the work of merging the entries, and leaves
// room to cover the largest bridge four times.
const max_entries = 10_000
const max_cost = 4 * bridge.max_cells

// The inspector is the one who signed in, so a request can't name anyone else's entry.
pub fn State.apply(edit self, bridge: Bridge, inspector: Name, write: Write) {
  // **Other people's entries.** Nothing that one inspector sends adds, alters or removes them.
  claim every key: EntryKey {
    key.1 == inspector or @entries.row(key) == (old @entries).row(key)
  }

  // **Closed inspections.** Only a lead's REOPEN goes back to one, and only to the one that it
  // names.
  claim if @inspection < old @inspection {
    bridge.leads.has(inspector) and write == :reopen(@inspection)
  }

  match write {
    :record(inspection, label, entry) => @record(bridge, (inspection, inspector, label), entry)
    :withdraw(inspection, label) => @withdraw((inspection, inspector, label))
    :close(inspection) => @close(bridge, inspection, inspector)
    :reopen(inspection) => @reopen(bridge, inspection, inspector)
  }
}

// A tablet that was out of reach mustn't add its old findings to a later inspection.
fn State.check_is_open(self, inspection: Int) {
  if inspection != @inspection { fail Rejection.closed }
}

fn State.add_usage(edit self, key: EntryKey, added: Usage) {
  (inspection, inspector, _) = key
  var usage = @usage.get((inspection, inspector)) else Usage {}
  usage.entry_count += added.entry_count
  usage.cost += added.cost
  if usage.entry_count > max_entries or usage.cost > max_cost { fail Rejection.quota }
  @usage.put((inspection, inspector), usage)
}

spec fn State.has_room_for(self, key: EntryKey, entry: Entry) -> Bool {
  usage = @usage.row((key.0, key.1)) else Usage {}
  key.0 == @inspection
    and @entries.row(key) is none
    and @withdrawn.row(key) is none
    and usage.entry_count < max_entries
    and usage.cost + entry.finding.cost() <= max_cost
}

// Recording the same entry again changes nothing, so a tablet can safely retry.
fn State.record(edit self, bridge: Bridge, key: EntryKey, entry: Entry) {
  // An entry is saved as it was sent, and no other is touched.
  claim if succeeds { @entries.row(key) == some(entry) }
  claim @entries.differs_only_at(old @entries, key)

  // A new entry that's on its face is accepted, while the inspection is open and there's quota
  // left. A repair or dismissal also has to be from a lead, and on an old crack.
  spec is_plain = entry.finding is not :resolution(_, _)
  claim every face in bridge.faces {
    if (old self).has_room_for(key, entry)
        and face.name == entry.face
        and entry.finding.fits(face) {
      succeeds
        == (is_plain
          or (bridge.leads.has(key.1) and any cell: Size {
            entry.finding.covers(face, cell) and (old @baselines).was_cracked(face, cell)
          }))
    }
  }

  claim if succeeds { is_plain or bridge.leads.has(key.1) }

  is_resolution = entry.finding is :resolution(_, _)
  if is_resolution and not bridge.leads.has(key.1) { fail Rejection.forbidden }
  @check_is_open(key.0)
  if @withdrawn.has(key) { fail Rejection.withdrawn }
  face = bridge.face_named(entry.face) else fail Rejection.face
  if not entry.finding.fits(face) { fail Rejection.outside }
  if @entries.get(key) is some(earlier) {
    if earlier != entry { fail Rejection.exists }
    return
  }

  @add_usage(key, Usage { entry_count: 1, cost: entry.finding.cost() })
  if is_resolution and not @baselines.has_old_crack(face, entry.finding.cells(face)) {
    fail Rejection.uncracked
  }

  @entries.insert(key, entry)
  @bridge_name = bridge.name
  @drawings.put(face.name, Drawing { width: face.width, height: face.height })
  @revision += 1
}

// Withdrawing the same entry again changes nothing, so a tablet can safely retry.
fn State.withdraw(edit self, key: EntryKey) {
  // **Withdrawing.** It removes that inspector's entry, and leaves every other as it was.
  claim if succeeds { @entries.row(key) is none }
  claim @entries.differs_only_at(old @entries, key)

  @check_is_open(key.0)
  entry = @entries.get(key) else {
    if not @withdrawn.has(key) { fail Rejection.missing }
    return
  }

  @add_usage(key, Usage { cost: -entry.finding.cost() })
  @entries.remove(key)
  @withdrawn.put(key, Withdrawn {})
  @revision += 1
}

// Makes the sheet the new baseline, and opens the next inspection.
fn State.close(edit self, bridge: Bridge, inspection: Int, inspector: Name) {
  claim succeeds == (bridge.leads.has(inspector) and inspection == old @inspection)

  // **Closing.** The next inspection starts from all the damage on the sheet, checked or not, and
  // from each member's grade. A member that has none keeps its last.
  claim if succeeds and @baselines.last(bridge) returns next {
    closed = (old self).sheet(bridge)
    earlier = (old self).baselines.last(bridge)
    next.cracks == closed.cracks
      and next.rust == closed.rust
      and every number, report in closed.members {
        next.grades[number] == (report.grade else earlier.grades[number])
      }
  }

  claim if succeeds { @inspection == inspection + 1 }
  claim if succeeds { @baselines.can_go_back_to(old @baselines) }

  if not bridge.leads.has(inspector) { fail Rejection.forbidden }
  @check_is_open(inspection)

  sheet = @sheet(bridge)
  @baselines.advance(bridge, sheet)
  @inspection += 1
  @revision += 1
}

// Undoes the latest close. Naming the open inspection changes nothing, so a tablet can safely
// retry.
fn State.reopen(edit self, bridge: Bridge, inspection: Int, inspector: Name) {
  spec is_open = inspection == old @inspection
  spec is_undoable = old @baselines.can_undo_close
    and inspection + 1 == old @inspection
    and (old @entries).count_under(old @inspection) == 0
  claim succeeds == (bridge.leads.has(inspector) and (is_open or is_undoable))
  claim if fails or is_open { identical(self, old self) }
  claim if succeeds { @inspection == inspection }

  if not bridge.leads.has(inspector) { fail Rejection.forbidden }
  if inspection == @inspection { return }
  if not @baselines.can_undo_close or inspection != @inspection - 1 { fail Rejection.closed }

  // Going back would take these confirmed entries off the sheet.
  if @entries.count_under(@inspection) > 0 { fail Rejection.started }

  @baselines.go_back()
  @inspection -= 1
  @revision += 1
}
