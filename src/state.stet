// The stored data. Each method that writes edits a draft, which is discarded if it fails.
import server/saved_state
import server/store
import ./baseline { Baseline }
import ./bridge { Bridge }
import ./bridge_file { Mistake }
import ./entries { Damage, Entry, EntryKey, Severity }
import ./grid { Side }
import ./names { Name }
import ./protocol { Write }
import ./rejection { Rejection }
import ./resolution_reports { is_state_of, NearCracks, report_resolution, ResolutionReport }
import ./saved_baseline {
  copy_rows, has_old_crack, has_same_rows, LastDamage, LastGrades, load_damage, load_grades,
  save_damage, save_grades, was_cracked,
}
import ./sheet { Sheet }
import ./survey { Survey }

// Each inspector's quota for one inspection. It bounds the work of merging the entries, and leaves
// room to cover the largest bridge four times.
const max_entries = 10_000
const max_cost = 4 * bridge.max_cells

// Repairs stay on the sheet for good. This finds them without a search of every closed inspection.
data EntryIndexes { resolutions: store.Index<Int> }

EntryIndexes is store.Indexes<EntryKey, Entry> {
  fn add_keys(edit self, key: EntryKey, entry: Entry) {
    if entry.finding is :resolution(_, _) { @resolutions.add(key.0) }
  }
}

// Withdrawing an entry gives back its cost, but it's still counted, since its key is kept.
data Usage { entry_count: Int = 0, cost: Int = 0 }

data Withdrawn {}
data Drawing { width: Side, height: Side }

pub type State {
  pub readonly inspection: Int = 1,  // The one that's open.
  pub readonly revision: Int = 0,    // Counts the changes to the sheet.
  entries: store.Table<EntryKey, Entry, store.InMemory, EntryIndexes> = store.Table(),

  // These keys are kept so that a delayed retry can't bring an entry back.
  withdrawn: store.Table<EntryKey, Withdrawn> = store.Table(),
  usage: store.Table<(Int, Name), Usage> = store.Table(),

  // The baseline, by the names of faces and members.
  last_damage: LastDamage = store.Table(),
  last_grades: LastGrades = store.Table(),

  // The baseline that the latest close replaced, and whether that close can still be undone.
  replaced_damage: LastDamage = store.Table(),
  replaced_grades: LastGrades = store.Table(),
  can_undo_close: Bool = false,

  // What the entries were drawn on, since the bridge's file can be edited between runs.
  bridge_name: Name? = none,
  drawings: store.Table<Name, Drawing> = store.Table(),
}

pub State is store.Tables

pub fn State.new() -> State { State {} }

pub const database = saved_state.Database<State>.new()

pub State is saved_state.Stored {
  // This runs after every change, and nothing is saved if a rule is broken. It's also proved that
  // no request breaks one that uses `keeps_rule`.
  fn rules(before: State, after: State, edit tx: saved_state.Tx) {
    none_is_lost = after.entries.all_changes(
      before.entries,
      (key, earlier, later) => earlier is none or (later is none and after.withdrawn.has(key)),
    )
    kept_entries =
      tx.keeps_rule("an entry stays as it was drawn until it's withdrawn", none_is_lost)
    proved require kept_entries

    only_open = after.entries.all_changes(before.entries, (key, _, _) => key.0 == before.inspection)
    kept_closed = tx.keeps_rule("a closed inspection's entries never change", only_open)
    proved require kept_closed

    none_is_back = after.withdrawn.all_old_rows(before.withdrawn, _ => false)
      and after.entries.all_changes(
        before.entries,
        (key, _, later) => later is none or not after.withdrawn.has(key),
      )
    kept_withdrawn = tx.keeps_rule("a withdrawn entry never comes back", none_is_back)
    proved require kept_withdrawn

    is_same_inspection = after.inspection == before.inspection
    is_same_baseline = after.last_damage.all_changes(before.last_damage, (_, _, _) => false)
      and after.last_grades.all_changes(before.last_grades, (_, _, _) => false)
      and after.replaced_damage.all_changes(before.replaced_damage, (_, _, _) => false)
      and after.replaced_grades.all_changes(before.replaced_grades, (_, _, _) => false)
      and after.can_undo_close == before.can_undo_close
    is_close = after.inspection - 1 == before.inspection
    is_undo = after.inspection + 1 == before.inspection
      and before.can_undo_close
      and not after.can_undo_close
    kept_baseline = tx.keeps_rule(
      "the last damage and grades change only by a close, or by undoing the latest",
      if is_same_inspection { is_same_baseline } else { is_close or is_undo },
    )
    proved require kept_baseline

    none_is_hidden = not is_undo or after.entries.count_under(before.inspection) == 0
    kept_shown = tx.keeps_rule("reopening takes no entry off the sheet", none_is_hidden)
    proved require kept_shown

    // The page is only redrawn for a new revision.
    is_same_sheet =
      is_same_inspection and after.entries.all_changes(before.entries, (_, _, _) => false)
    kept_revision = tx.keeps_rule(
      "each change to the sheet has a later revision",
      after.revision > before.revision or (is_same_sheet and after.revision == before.revision),
    )
    proved require kept_revision

    // `check_fits` protects only the faces in `drawings`.
    are_on_drawings = after.drawings.all_old_rows(before.drawings, _ => false)
      and after.entries.all_new_values(
        before.entries,
        entry => entry.face,
        face => after.drawings.has(face),
      )
      and after.last_damage.all_changes(
        before.last_damage,
        (face, _, later) => later is none or after.drawings.has(face),
      )
    tx.guard_rule("a face that has an entry or damage keeps its size", are_on_drawings)
  }
}

// Refuses a bridge on which the saved inspections would be misread.
pub fn State.check_fits(self, bridge: Bridge) {
  if @bridge_name is some(name) and name != bridge.name {
    fail Mistake { reason: "the saved inspections are of {name}" }
  }

  for (name, drawing) in @drawings.all().to_list() {
    Drawing { width, height } = drawing
    if not (bridge.face_named(name) is some(face)
        and (face.width, face.height) == (width, height)) {
      fail Mistake { reason: "{name} has been drawn on, so it has to stay {width}x{height}" }
    }
  }

  for grade in @last_grades.all().values() {
    if bridge.grading.grade_named(grade.name) is none {
      fail Mistake { reason: "a member was last graded {grade.name}, so that has to stay a grade" }
    }
  }

  // Once a close has been undone, these are the same as the last grades.
  for grade in @replaced_grades.all().values() {
    if bridge.grading.grade_named(grade.name) is none {
      fail Mistake { reason: "REOPEN would bring back {grade.name}, so that has to stay a grade" }
    }
  }
}

// The inspector is the one who signed in, so a request can't name anyone else's entry.
pub fn State.apply(edit self, bridge: Bridge, inspector: Name, write: Write) {
  // **Other people's entries.** Nothing that one inspector sends adds, alters or removes them.
  claim every key: EntryKey {
    key.1 == inspector or @entries.row(key) == (old @entries).row(key)
  }

  // **Closed inspections.** Only a lead's REOPEN goes back to one, and only to the one that it
  // names.
  claim if @inspection < old @inspection {
    bridge.leads.has(inspector) and write == :reopen(@inspection)
  }

  match write {
    :record(inspection, label, entry) => @record(bridge, (inspection, inspector, label), entry)
    :withdraw(inspection, label) => @withdraw((inspection, inspector, label))
    :close(inspection) => @close(bridge, inspection, inspector)
    :reopen(inspection) => @reopen(bridge, inspection, inspector)
  }
}

// A tablet that was out of reach mustn't add its old findings to a later inspection.
fn State.check_is_open(self, inspection: Int) {
  if inspection != @inspection { fail Rejection.closed }
}

fn State.add_usage(edit self, key: EntryKey, added: Usage) {
  (inspection, inspector, _) = key
  var usage = @usage.get((inspection, inspector)) else Usage {}
  usage.entry_count += added.entry_count
  usage.cost += added.cost
  if usage.entry_count > max_entries or usage.cost > max_cost { fail Rejection.quota }
  @usage.put((inspection, inspector), usage)
}

spec fn State.has_room_for(self, key: EntryKey, entry: Entry) -> Bool {
  usage = @usage.row((key.0, key.1)) else Usage {}
  key.0 == @inspection
    and @entries.row(key) is none
    and @withdrawn.row(key) is none
    and usage.entry_count < max_entries
    and usage.cost + entry.finding.cost() <= max_cost
}

// Recording the same entry again changes nothing, so a tablet can safely retry.
fn State.record(edit self, bridge: Bridge, key: EntryKey, entry: Entry) {
  // An entry is saved as it was sent, and no other is touched.
  claim if succeeds { @entries.row(key) == some(entry) }
  claim @entries.differs_only_at(old @entries, key)

  // A new entry that's on its face is accepted, while the inspection is open and there's quota
  // left. A repair or dismissal also has to be from a lead, and on an old crack.
  spec is_plain = entry.finding is not :resolution(_, _)
  claim every face in bridge.faces {
    if (old self).has_room_for(key, entry)
        and face.name == entry.face
        and entry.finding.fits(face) {
      succeeds
        == (is_plain
          or (bridge.leads.has(key.1) and any cell: Size {
            entry.finding.covers(face, cell) and was_cracked(old @last_damage, face, cell)
          }))
    }
  }

  claim if succeeds { is_plain or bridge.leads.has(key.1) }

  is_resolution = entry.finding is :resolution(_, _)
  if is_resolution and not bridge.leads.has(key.1) { fail Rejection.forbidden }
  @check_is_open(key.0)
  if @withdrawn.has(key) { fail Rejection.withdrawn }
  face = bridge.face_named(entry.face) else fail Rejection.face
  if not entry.finding.fits(face) { fail Rejection.outside }
  if @entries.get(key) is some(earlier) {
    if earlier != entry { fail Rejection.exists }
    return
  }

  @add_usage(key, Usage { entry_count: 1, cost: entry.finding.cost() })
  if is_resolution and not has_old_crack(@last_damage, face, entry.finding.cells(face)) {
    fail Rejection.uncracked
  }

  @entries.insert(key, entry)
  @bridge_name = bridge.name
  @drawings.put(face.name, Drawing { width: face.width, height: face.height })
  @revision += 1
}

// Withdrawing the same entry again changes nothing, so a tablet can safely retry.
fn State.withdraw(edit self, key: EntryKey) {
  // **Withdrawing.** It removes that inspector's entry, and leaves every other as it was.
  claim if succeeds { @entries.row(key) is none }
  claim @entries.differs_only_at(old @entries, key)

  @check_is_open(key.0)
  entry = @entries.get(key) else {
    if not @withdrawn.has(key) { fail Rejection.missing }
    return
  }

  @add_usage(key, Usage { cost: -entry.finding.cost() })
  @entries.remove(key)
  @withdrawn.put(key, Withdrawn {})
  @revision += 1
}

// Makes the sheet the new baseline, and opens the next inspection.
fn State.close(edit self, bridge: Bridge, inspection: Int, inspector: Name) {
  claim succeeds == (bridge.leads.has(inspector) and inspection == old @inspection)

  // **Closing.** The next inspection starts from all the damage on the sheet, checked or not, and
  // from each member's grade. A member that has none keeps its last.
  claim if succeeds and @baseline(bridge) returns next {
    closed = (old self).sheet(bridge)
    earlier = (old self).baseline(bridge)
    next.cracks == closed.cracks
      and next.rust == closed.rust
      and every number, report in closed.members {
        next.grades[number] == (report.grade else earlier.grades[number])
      }
  }

  claim if succeeds { @inspection == inspection + 1 }

  claim if succeeds {
    @can_undo_close
      and has_same_rows(@replaced_damage, old @last_damage)
      and has_same_rows(@replaced_grades, old @last_grades)
  }

  if not bridge.leads.has(inspector) { fail Rejection.forbidden }
  @check_is_open(inspection)

  sheet = @sheet(bridge)
  copy_rows(edit @replaced_damage, @last_damage)
  copy_rows(edit @replaced_grades, @last_grades)
  save_damage(edit @last_damage, bridge, sheet.cracks, sheet.rust)
  save_grades(edit @last_grades, bridge, sheet.members)
  @can_undo_close = true
  @inspection += 1
  @revision += 1
}

// Undoes the latest close. Naming the open inspection changes nothing, so a tablet can safely
// retry.
fn State.reopen(edit self, bridge: Bridge, inspection: Int, inspector: Name) {
  spec is_open = inspection == old @inspection
  spec is_undoable = old @can_undo_close
    and inspection + 1 == old @inspection
    and (old @entries).count_under(old @inspection) == 0
  claim succeeds == (bridge.leads.has(inspector) and (is_open or is_undoable))
  claim if fails or is_open { identical(self, old self) }
  claim if succeeds { @inspection == inspection }

  if not bridge.leads.has(inspector) { fail Rejection.forbidden }
  if inspection == @inspection { return }
  if not @can_undo_close or inspection != @inspection - 1 { fail Rejection.closed }

  // Going back would take these confirmed entries off the sheet.
  if @entries.count_under(@inspection) > 0 { fail Rejection.started }

  copy_rows(edit @last_damage, @replaced_damage)
  copy_rows(edit @last_grades, @replaced_grades)
  @can_undo_close = false
  @inspection -= 1
  @revision += 1
}

// **Reopening.** A lead can undo a close at once, which brings back the sheet, the labels and the
// quotas as they were.
pub fn reopening_undoes_close(edit state: State, bridge: Bridge, lead: Name) {
  proved require bridge.leads.has(lead) and state.entries.count_under(state.inspection + 1) == 0
  spec before = old state
  claim succeeds
  claim if state.sheet(bridge) returns now and before.sheet(bridge) returns was {
    identical(now, was)
  }

  claim identical(state.entries, before.entries)
  claim identical(state.withdrawn, before.withdrawn) and identical(state.usage, before.usage)

  inspection = state.inspection
  state.close(bridge, inspection, lead)
  state.reopen(bridge, inspection, lead)
  proof same_rows_give_same_sheet(state, before, bridge)
}

// **Closing again.** With nothing changed between, it gives the same old damage and last grades.
pub fn closing_again_is_the_same(edit state: State, bridge: Bridge, lead: Name) -> Bool {
  claim if succeeds { result }

  inspection = state.inspection
  state.close(bridge, inspection, lead)
  first = state.baseline(bridge)
  state.reopen(bridge, inspection, lead)
  proof same_rows_give_same_sheet(state, old state, bridge)
  state.close(bridge, inspection, lead)
  state.baseline(bridge) == first
}

proof fn same_rows_give_same_sheet(a: State, b: State, bridge: Bridge) {
  require a.inspection == b.inspection and identical(a.entries, b.entries)
  require has_same_rows(a.last_damage, b.last_damage)
    and has_same_rows(a.last_grades, b.last_grades)
  claim if a.baseline(bridge) returns of_a and b.baseline(bridge) returns of_b {
    identical(of_a, of_b)
  }

  claim if a.sheet(bridge) returns of_a and b.sheet(bridge) returns of_b { identical(of_a, of_b) }

  saved_baseline.copied_damage_loads_alike(a.last_damage, b.last_damage, bridge)
}

// Returns each of an inspector's entries with its label, in the order of the labels.
pub fn State.entries_by(self, inspection: Int, inspector: Name) -> List<(Name, Entry)> {
  @entries.all().under((inspection, inspector)).to_list().map(((key, entry)) => (key.2, entry))
}

spec fn State.open_entry(self, key: EntryKey) -> Entry? {
  if key.0 == @inspection { @entries.row(key) } else { none }
}

// Whether a saved check of the open inspection covers the cell.
spec fn State.has_checked(self, bridge: Bridge, cell: Int) -> Bool {
  any key: EntryKey {
    @open_entry(key) is some(entry) and entry.checks(bridge, cell)
  }
}

// Whether a saved repair or dismissal of the open inspection covers the cell.
spec fn State.has_accounted(self, bridge: Bridge, cell: Int) -> Bool {
  any key: EntryKey {
    @open_entry(key) is some(entry) and entry.accounts_for(bridge, cell)
  }
}

// Whether a saved mark of the open inspection gives the cell this damage.
spec fn State.has_marked(
  self,
  bridge: Bridge,
  cell: Int,
  damage: Damage,
  severity: Severity,
) -> Bool {
  any key: EntryKey {
    @open_entry(key) is some(entry) and entry.marks(bridge, cell, damage, severity)
  }
}

pub fn State.sheet(self, bridge: Bridge) -> Sheet {
  // **Saved entries.** A cell is checked only if a saved check covers it, which is enough unless
  // it's on an old crack and isn't accounted for. Every saved mark shows.
  claim every cell in 0..bridge.cell_count {
    if result.is_checked[cell] != @has_checked(bridge, cell) {
      not result.is_checked[cell]
        and @baseline(bridge).cracks[cell] > 0
        and not @has_accounted(bridge, cell)
    }
  }

  claim every cell in 0..bridge.cell_count {
    every severity: Severity {
      (not @has_marked(bridge, cell, :crack, severity) or result.cracks[cell] >= severity)
        and (not @has_marked(bridge, cell, :rust, severity) or result.rust[cell] >= severity)
    }
  }

  // So the claims on `Sheet.new` are about what's saved.
  claim identical(result, Sheet(bridge, @baseline(bridge), @survey(bridge)))

  Sheet(bridge, @baseline(bridge), @survey(bridge))
}

spec fn State.is_listed(self, key: EntryKey) -> Bool {
  @entries.row(key) is some(entry)
    and entry.finding is :resolution(kind, _)
    and (kind is :repair or key.0 == @inspection)
}

// Reports on every repair and on the open inspection's dismissals, in the order of their keys.
pub fn State.resolutions(self, bridge: Bridge, sheet: Sheet) -> List<ResolutionReport> {
  proved require sheet.agrees_with_marks()
  claim every key: EntryKey {
    @is_listed(key) == any report in result { report.key == key }
  }

  claim every report in result {
    @entries.row(report.key) is some(entry)
      and is_state_of(report.state, bridge, sheet, entry, report.key.0 == @inspection)
  }

  // **Clear repairs.** All of one is checked, and none of it shows a crack.
  claim every report in result {
    if report.state is :clear and @entries.row(report.key) is some(entry) {
      every cell: Size {
        if entry.covers(bridge, cell) { sheet.is_checked[cell] and sheet.cracks[cell] == 0 }
      }
    }
  }

  // **Failed repairs.** No crack is marked on or beside one that's clear.
  claim every report in result {
    if report.state is :clear
        and @entries.row(report.key) is some(entry)
        and entry.finding is :resolution(:repair, _) {
      every cell: Size {
        every other, level in sheet.marked_cracks {
          if entry.covers(bridge, cell) and bridge.touches(cell, other) { level == 0 }
        }
      }
    }
  }

  // A bridge that has never been repaired needn't pay for looking around every crack.
  if @entries.all_by(it => it.resolutions).first() is none { return [] }

  near = NearCracks(bridge, sheet)
  var reports = List<ResolutionReport>()
  for row in @entries.all_by(it => it.resolutions) {
    invariant every key: EntryKey {
      if _rest.rows_left().get(key) is some(entry) { @entries.row(key) == some(entry) }
    }

    invariant every key: EntryKey {
      if @is_listed(key) and not _rest.rows_left().has(key) {
        any report in reports { report.key == key }
      }
    }

    invariant every report in reports { @is_listed(report.key) }

    (key, entry) = (row.key(), row.value())
    is_open = key.0 == @inspection
    if is_open or entry.finding is :resolution(:repair, _) {
      reports.push(report_resolution(bridge, sheet, near, key, entry, is_open))
    }
  }

  reports
}

fn State.survey(self, bridge: Bridge) -> Survey {
  // **Saved entries.** It has all of the open inspection's, and nothing else.
  claim every cell: Size { result.has_checked(cell) == @has_checked(bridge, cell) }
  claim every cell: Size { result.has_accounted(cell) == @has_accounted(bridge, cell) }
  claim every cell: Size {
    every damage: Damage {
      every severity: Severity {
        result.has_marked(cell, damage, severity) == @has_marked(bridge, cell, damage, severity)
      }
    }
  }

  var survey = Survey {}
  for row in @entries.all().under(@inspection) {
    invariant every key: EntryKey {
      if _rest.rows_left().get(key) is some(entry) {
        key.0 == @inspection and @entries.row(key) == some(entry)
      }
    }

    invariant every cell: Size {
      survey.has_checked(cell) == any key: EntryKey {
        not _rest.rows_left().has(key)
          and @open_entry(key) is some(entry)
          and entry.checks(bridge, cell)
      }
    }

    invariant every cell: Size {
      survey.has_accounted(cell) == any key: EntryKey {
        not _rest.rows_left().has(key)
          and @open_entry(key) is some(entry)
          and entry.accounts_for(bridge, cell)
      }
    }

    invariant every cell: Size {
      every damage: Damage {
        every severity: Severity {
          survey.has_marked(cell, damage, severity) == any key: EntryKey {
            not _rest.rows_left().has(key)
              and @open_entry(key) is some(entry)
              and entry.marks(bridge, cell, damage, severity)
          }
        }
      }
    }

    survey.add(bridge, row.key().1, row.value())
  }

  survey
}

fn State.baseline(self, bridge: Bridge) -> Baseline {
  (cracks, rust) = load_damage(@last_damage, bridge)
  Baseline { cracks, rust, grades: load_grades(@last_grades, bridge) }
}
