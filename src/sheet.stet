// Works out what's known about the bridge from what has been saved.
import ./baseline { Baseline, standing }
import ./bridge { Bridge }
import ./defect_reports { Comparison, DefectReport }
import ./entries { Damage }
import ./layer { Layer }
import ./member_reports { Evidence, MemberReport, report_members }
import ./member_rules { is_cautious, is_compared, is_graded, is_labeled }
import ./missed { counts_as_checked, find_missed, lists_missed, MissedCrack }
import ./sheet_rules {
  counts_once, flatters_none, hides_no_advance, invents_nothing, keeps_cracks, lists_gone, only,
  shows_all, starts_calm, tells_trends,
}
import ./survey { Level, Survey }

pub data Sheet {
  // A check doesn't count on a missed crack, unless that cell is accounted for.
  is_checked: List<Bool>,
  cracks: List<Level>,
  rust: List<Level>,
  marked_cracks: List<Level>,  // Those that are drawn in the open inspection.
  defects: List<DefectReport>,
  gone: List<DefectReport>,
  missed: List<MissedCrack>,
  members: List<MemberReport>,  // In the same order as the bridge's.
}

// Whether each marked crack shows, and a checked cell shows no other.
pub spec fn Sheet.agrees_with_marks(self) -> Bool {
  opaque
  @is_checked.size == @cracks.size == @marked_cracks.size and every cell, level in @cracks {
    if @marked_cracks[cell] > 0 { level > 0 } else { level == 0 or not @is_checked[cell] }
  }
}

spec fn Sheet.evidence(self) -> Evidence {
  Evidence { is_checked: @is_checked, cracks: @cracks, rust: @rust, defects: @defects }
}

pub fn Sheet.new(bridge: Bridge, last: Baseline, survey: Survey) -> Sheet {
  spec old_cracks = Layer(bridge, last.cracks).defects
  spec old_rust = Layer(bridge, last.rust).defects
  claim every cell in 0..bridge.cell_count {
    result.is_checked[cell] == counts_as_checked(bridge, survey, old_cracks, cell)
  }

  claim every cell in 0..bridge.cell_count {
    (result.marked_cracks[cell] > 0) == survey.has_marked_crack(cell)
  }

  claim result.agrees_with_marks()
  claim lists_missed(bridge, survey, old_cracks, result.missed)
  claim keeps_cracks(bridge, result.cracks, last.cracks, survey)

  claim result.is_checked.size == result.cracks.size == result.rust.size == bridge.cell_count
  claim shows_all(result.cracks, :crack, last.cracks, survey, result.is_checked)
  claim shows_all(result.rust, :rust, last.rust, survey, result.is_checked)
  claim invents_nothing(
    result.cracks, result.defects, :crack, last.cracks, survey, result.is_checked,
  )
  claim invents_nothing(result.rust, result.defects, :rust, last.rust, survey, result.is_checked)
  claim counts_once(bridge, result.cracks, result.defects, :crack)
  claim counts_once(bridge, result.rust, result.defects, :rust)
  claim every defect in result.defects { defect.is_placed(bridge) }

  claim flatters_none(bridge, result.defects, :crack, old_cracks, result.is_checked)
  claim flatters_none(bridge, result.defects, :rust, old_rust, result.is_checked)
  claim hides_no_advance(bridge, result.defects, last.cracks)
  claim starts_calm(result.defects, survey)
  claim tells_trends(
    bridge,
    only(:crack, result.defects),
    last.cracks,
    old_cracks,
    result.is_checked,
  )
  claim tells_trends(bridge, only(:rust, result.defects), last.rust, old_rust, result.is_checked)
  claim lists_gone(bridge, result.cracks, result.gone, :crack, old_cracks, result.is_checked)
  claim lists_gone(bridge, result.rust, result.gone, :rust, old_rust, result.is_checked)

  // **Uninspected members.** If one of a member's cells isn't checked, it doesn't look good.
  claim every number, member in bridge.members {
    every cell in member.first_cell..member.end_cell {
      result.is_checked[cell] or is_cautious(result.members[number], last.grades[number])
    }
  }

  claim result.members.size == bridge.members.size
  claim every number, member in bridge.members {
    is_graded(
      result.members[number],
      bridge.grading,
      member,
      last.grades[number],
      result.evidence(),
    )
  }

  claim every number, member in bridge.members {
    is_labeled(result.members[number], member, result.evidence())
      and is_compared(result.members[number], member, last.grades[number], result.evidence())
  }

  last_layer = Layer(bridge, last.cracks)
  marked_cracks = survey.drawn(bridge.cell_count, :crack)
  (is_checked, missed) = find_missed(bridge, last_layer, survey, marked_cracks)
  (cracks, of_cracks) =
    merge(bridge, :crack, last.cracks, last_layer, marked_cracks, survey, is_checked)
  marked_rust = survey.drawn(bridge.cell_count, :rust)
  (rust, of_rust) =
    merge(bridge, :rust, last.rust, Layer(bridge, last.rust), marked_rust, survey, is_checked)
  proof sheet_rules.cracks_are_kept(
    bridge,
    cracks,
    last.cracks,
    Layer(bridge, last.cracks),
    survey,
    is_checked,
  )
  proof sheet_rules.kinds_come_apart(of_cracks.standing, of_rust.standing)
  defects = of_cracks.standing + of_rust.standing
  members = report_members(bridge, last.grades, Evidence { is_checked, cracks, rust, defects })
  Sheet {
    is_checked,
    cracks,
    rust,
    marked_cracks,
    defects,
    gone: of_cracks.gone + of_rust.gone,
    missed,
    members,
  }
}

// No member is called sound, or merely unchecked, while its own drawing shows damage.
pub proof fn shown_damage_is_reported(
  bridge: Bridge,
  last: Baseline,
  survey: Survey,
  number: Size,
  cell: Size,
) {
  require number < bridge.members.size and bridge.members[number].holds(cell)
  claim if Sheet(bridge, last, survey) returns sheet {
    sheet.members[number].condition is :damaged or sheet.cracks[cell] == sheet.rust[cell] == 0
  }
}

// **A repair clears nothing by itself.** Repairs and dismissals of cells that no check covers make
// no difference to which cells are checked or damaged, anywhere on the bridge.
pub proof fn unchecked_repairs_clear_nothing(
  bridge: Bridge,
  last: Baseline,
  survey: Survey,
  other: Survey,
  cell: Size,
) {
  require survey.differs_only_by_unchecked_repairs(other) and cell < bridge.cell_count
  require last.cracks.size == bridge.cell_count
  claim if Layer(bridge, last.cracks) returns _
      and Sheet(bridge, last, survey) returns a
      and Sheet(bridge, last, other) returns b {
    a.is_checked[cell] == b.is_checked[cell]
      and (a.cracks[cell] > 0) == (b.cracks[cell] > 0)
      and (a.rust[cell] > 0) == (b.rust[cell] > 0)
  }

  missed.same_are_missed(bridge, survey, other)
}

// Returns each cell's level of one kind of damage, and the defects of that kind. `last_layer` has
// the defects in `last`, and is taken so that its memory is freed before the other kind is merged.
fn merge(
  bridge: Bridge,
  damage: Damage,
  last: [Level],
  take last_layer: Layer,
  marked: [Level],
  survey: Survey,
  is_checked: [Bool],
) -> (List<Level>, Comparison) {
  proved require is_checked.size == marked.size == bridge.cell_count
  proved require survey.merges_to(marked, damage)
  proved require every cell in 0..is_checked.size {
    survey.has_checked(cell) or not is_checked[cell]
  }

  proved require if Layer(bridge, last) returns layer { identical(last_layer, layer) }
  proved require last_layer.defect_at.size == last.size == bridge.cell_count
  proved require every cell, level in last {
    (level > 0) == (last_layer.defect_at[cell] is not none)
  }

  claim result.0.size == last.size == bridge.cell_count
  claim every report in result.1.standing { report.damage == damage and report.is_placed(bridge) }

  claim shows_all(result.0, damage, last, survey, is_checked)
  claim invents_nothing(result.0, result.1.standing, damage, last, survey, is_checked)
  claim counts_once(bridge, result.0, result.1.standing, damage)
  claim every report in result.1.gone { report.damage == damage }
  spec earlier = (old last_layer).defects
  claim flatters_none(bridge, result.1.standing, damage, earlier, is_checked)
  claim hides_no_advance(bridge, result.1.standing, last)
  claim starts_calm(result.1.standing, survey)
  claim tells_trends(bridge, result.1.standing, last, earlier, is_checked)
  claim lists_gone(bridge, result.0, result.1.gone, damage, earlier, is_checked)

  levels = standing(last, marked, is_checked)
  now = Layer(bridge, levels)
  shown = now.levels()
  comparison =
    defect_reports.compare(bridge, damage, last, last_layer, now, is_checked, survey.marks)
  prove every defect in comparison.standing {
    defect.is_checked == sheet_rules.is_rechecked(bridge, defect, last_layer.defects, is_checked)
      and sheet_rules.has_true_trend(
        bridge, defect, comparison.standing, last, last_layer.defects, is_checked,
      )
  } by {
    sheet_rules.trend_is_true(bridge, defect, comparison.standing, last, last_layer, is_checked)
  }

  prove every was in last_layer.defects {
    defect_reports.is_gone(bridge, was, now)
      == sheet_rules.is_cleared(bridge, shown, was.cells, is_checked)
  } by {
    sheet_rules.gone_is_cleared(bridge, was, now, shown, is_checked)
  }

  prove if survey.is_blank() {
    every defect in comparison.standing { defect.trend() is not :worse }
  } by {
    prove identical(levels, last)
    prove identical(now, last_layer)
    defect_reports.unchanged_is_not_worse(
      bridge, damage, last, last_layer, comparison.standing, is_checked,
    )
  }

  (shown, comparison)
}
