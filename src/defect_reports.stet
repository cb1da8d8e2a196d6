// What the sheet says about each defect, and how it compares with the last inspection.
import ./baseline { Trend }
import ./bridge { Bridge, touching_is_mutual }
import ./entries { Damage, Severity }
import ./extent { Extent }
import ./layer { Defect, Layer, is_whole }
import ./names { Name }
import ./nearness { is_on_or_beside }
import ./survey { Level, Mark }

// One of the last inspection's defects. `size_now` is the total of those that overlap or touch it.
pub data Earlier { severity: Severity, size: Int, size_now: Int }

pub data DefectReport {
  damage: Damage,
  cells: ProofOnly<List<Size>>,  // Only claims need these, and a copy of them would be large.
  first_cell: Size,
  severity: Severity,
  extent: Extent,
  is_checked: Bool,  // Whether all of it has been checked, and all of each defect in `earlier`.
  has_advanced: Bool = false,  // Whether it's a crack that has reached new steel.
  inspectors: List<Name> = [],
  earlier: List<Earlier> = [],  // The last inspection's defects that it overlaps or touches.
}

// `gone` has the last inspection's defects that nothing overlaps or touches now.
pub data Comparison { standing: List<DefectReport>, gone: List<DefectReport> = [] }

pub spec fn DefectReport.describes(self, bridge: Bridge, damage: Damage, defect: Defect) -> Bool {
  @damage == damage
    and @cells == defect.cells
    and @severity == defect.severity
    and @extent == Extent(bridge, damage, defect.cells)
    and @is_placed(bridge)
}

// Whether it's listed on just the faces that its cells are on, and each cell of rust counts once.
pub spec fn DefectReport.is_placed(self, bridge: Bridge) -> Bool {
  @extent.lies_on(bridge, @cells) and (@damage is :crack or @extent.size == @cells.size)
}

pub spec fn all_checked(cells: [Size], is_checked: [Bool]) -> Bool {
  opaque
  every cell in cells { is_checked.get(cell) == some(true) }
}

// The total size of the defects that overlap or touch an old one. They're all of its kind.
pub spec fn size_now(bridge: Bridge, was: Defect, now: [DefectReport]) -> Int {
  opaque
  now.sum(report => if bridge.meet(was.cells, report.cells) { report.extent.size } else { 0 })
}

pub spec fn Earlier.is_of(
  self,
  bridge: Bridge,
  damage: Damage,
  was: Defect,
  now: [DefectReport],
) -> Bool {
  @severity == was.severity
    and @size == Extent(bridge, damage, was.cells).size
    and @size_now == size_now(bridge, was, now)
}

// Whether `earlier` and `is_checked` take account of each of these old defects that it overlaps or
// touches, and of no other.
pub spec fn DefectReport.is_compared(
  self,
  bridge: Bridge,
  last: [Defect],
  now: [DefectReport],
  is_checked: [Bool],
) -> Bool {
  opaque
  (every was in last {
    if bridge.meet(was.cells, @cells) {
      any earlier in @earlier { earlier.is_of(bridge, @damage, was, now) }
    }
  })
    and (every earlier in @earlier {
      any was in last {
        bridge.meet(was.cells, @cells) and earlier.is_of(bridge, @damage, was, now)
      }
    })
    and @is_checked
      == (all_checked(@cells, is_checked) and every was in last {
        if bridge.meet(was.cells, @cells) { all_checked(was.cells, is_checked) }
      })
}

pub spec fn is_gone(bridge: Bridge, was: Defect, now: Layer) -> Bool {
  every defect in now.defects { not bridge.meet(was.cells, defect.cells) }
}

// Whether one of these cells is neither on nor beside any that was damaged last time.
pub spec fn reaches_new_steel(bridge: Bridge, cells: [Size], last: [Level]) -> Bool {
  opaque
  any cell in cells {
    every other in 0..last.size {
      if bridge.touches(cell, other) { last[other] == 0 }
    }
  }
}

// `last` has each cell's level in the last inspection.
pub fn compare(
  bridge: Bridge,
  damage: Damage,
  last: [Level],
  last_layer: Layer,
  now: Layer,
  is_checked: [Bool],
  marks: [Mark],
) -> Comparison {
  proved require last.size == last_layer.defect_at.size == now.defect_at.size == bridge.cell_count
  claim result.standing.size == now.defects.size
  claim every number, report in result.standing {
    report.describes(bridge, damage, now.defects[number])
  }

  claim every report in result.standing {
    report.is_compared(bridge, last_layer.defects, result.standing, is_checked)
  }

  claim every report in result.standing {
    report.has_advanced == (damage is :crack and reaches_new_steel(bridge, report.cells, last))
  }

  claim every report in result.gone {
    any was in last_layer.defects {
      report.describes(bridge, damage, was) and is_gone(bridge, was, now)
    }
  }

  claim every was in last_layer.defects {
    not is_gone(bridge, was, now)
      or any report in result.gone { report.describes(bridge, damage, was) }
  }

  var comparison = Comparison {
    standing: now.defects.map(defect => DefectReport {
      ..describe(bridge, damage, defect, is_checked),
      has_advanced: damage is :crack and is_on_new_steel(bridge, defect.cells, last),
    }),
  }

  spec described = comparison.standing
  for mark in marks {
    invariant every report in comparison.standing {
      report.earlier.is_empty() and report.is_checked == all_checked(report.cells, is_checked)
    }

    if mark.damage != damage { continue }
    for cell in mark.cells {
      number = now.defect_at[cell] else panic("each marked cell is in a defect")
      comparison.standing[number].inspectors.push_unique(mark.inspector)
    }
  }

  for done, defect in last_layer.defects {
    invariant every number, report in comparison.standing {
      report.describes(bridge, damage, now.defects[number])
    }

    invariant every report in comparison.standing {
      report.is_compared(bridge, last_layer.defects[..done], described, is_checked)
    }

    invariant every report in comparison.gone {
      any was in last_layer.defects {
        report.describes(bridge, damage, was) and is_gone(bridge, was, now)
      }
    }

    invariant every i in 0..done {
      not is_gone(bridge, last_layer.defects[i], now)
        or any report in comparison.gone { report.describes(bridge, damage, last_layer.defects[i]) }
    }

    before = describe(bridge, damage, defect, is_checked)
    successors = now.defects_near(bridge, defect.cells)
    earlier = Earlier {
      severity: before.severity,
      size: before.extent.size,
      size_now: successors.keys().sum(number => comparison.standing[number].extent.size),
    }

    prove earlier.size_now == size_now(bridge, defect, described) by {
      total_is_size_now(bridge, defect, comparison.standing, successors.keys(), now.defects.size)
      same_size_now(bridge, defect, comparison.standing, described)
    }

    for number in successors {
      invariant every n, report in comparison.standing {
        report.describes(bridge, damage, now.defects[n])
          and report.is_compared(
            bridge,
            last_layer.defects[..if _rest.has(n) { done } else { done + 1 }],
            described,
            is_checked,
          )
      }

      edit successor = comparison.standing[number]
      successor.earlier.push(earlier)
      successor.is_checked = successor.is_checked and before.is_checked
    }

    if successors.is_empty() { comparison.gone.push(before) }
  }

  prove every was in last_layer.defects {
    size_now(bridge, was, comparison.standing) == size_now(bridge, was, described)
  } by {
    same_size_now(bridge, was, comparison.standing, described)
  }

  comparison
}

fn is_on_new_steel(bridge: Bridge, cells: [Size], last: [Level]) -> Bool {
  proved require last.size == bridge.cell_count
  claim result == reaches_new_steel(bridge, cells, last)

  cells.any(cell => not is_on_or_beside(bridge, last, cell))
}

pub fn describe(
  bridge: Bridge,
  damage: Damage,
  defect: Defect,
  is_checked: [Bool],
) -> DefectReport {
  proved require every cell in defect.cells { cell < bridge.cell_count }
  claim result.describes(bridge, damage, defect) and result.earlier.is_empty()
  claim result.is_checked == all_checked(defect.cells, is_checked)

  DefectReport {
    damage,
    cells: proof_only(defect.cells),
    first_cell: defect.cells[0],
    severity: defect.severity,
    extent: Extent(bridge, damage, defect.cells),
    is_checked: defect.cells.all(cell => is_checked[cell]),
  }
}

// One that has grown out of several is worse if it's worse than any of them, in either way. The
// pieces of one that has split are measured together. A crack can run on without measuring any
// longer, so it's also worse if it has advanced.
pub fn DefectReport.trend(self) -> Trend {
  // Good news needs a full check, and a defect that has grown in no way.
  claim if result is :same | :improved {
    @is_checked
      and not @has_advanced
      and every was in @earlier { @severity <= was.severity and was.size_now <= was.size }
  }

  if @earlier.is_empty() { return :new }
  if @has_advanced { return :worse }
  if @earlier.any(was => @severity > was.severity or was.size_now > was.size) { return :worse }
  if not @is_checked { return :unchecked }
  if @earlier.any(was => @severity == was.severity and was.size_now == was.size) {
    :same
  } else {
    :improved
  }
}

// ## Lemmas

proof fn same_size_now(bridge: Bridge, was: Defect, these: [DefectReport], those: [DefectReport]) {
  require these.size == those.size
  require every i, report in these {
    report.cells == those[i].cells and report.extent.size == those[i].extent.size
  }

  claim size_now(bridge, was, these) == size_now(bridge, was, those)

  if these.size > 0 {
    same_size_now(bridge, was, these[..these.size - 1], those[..those.size - 1])
  }
}

spec fn size_at(now: [DefectReport], number: Int) -> Int { now.get(number)?.extent.size else 0 }

// Adding up those of the first `count` defects that touch an old one, in any order, gives their
// share of its size now.
proof fn total_is_size_now(
  bridge: Bridge,
  was: Defect,
  now: [DefectReport],
  touching: [Size],
  count: Int,
) {
  require 0 <= count <= now.size and touching.all_distinct(number => number)
  require every number: Size {
    touching.has(number) == (number < count and bridge.meet(was.cells, now[number].cells))
  }

  claim touching.sum(number => size_at(now, number)) == size_now(bridge, was, now[..count])

  if count > 0 {
    if touching.find_where(number => number == count - 1) is some(at) {
      total_is_size_now(bridge, was, now, touching.without(at), count - 1)
    } else {
      total_is_size_now(bridge, was, now, touching, count - 1)
    }
  }
}

// If a layer is compared with itself, each defect touches no other, and so has just its old size.
pub proof fn unchanged_is_not_worse(
  bridge: Bridge,
  damage: Damage,
  levels: [Level],
  layer: Layer,
  now: [DefectReport],
  is_checked: [Bool],
) {
  require layer.defect_at.size == levels.size == bridge.cell_count
  require every defect in layer.defects {
    defect.is_faithful(levels) and is_whole(bridge, levels, defect.cells)
  }

  require now.size == layer.defects.size
  require every number, report in now {
    report.describes(bridge, damage, layer.defects[number])
      and report.is_compared(bridge, layer.defects, now, is_checked)
      and (not report.has_advanced or reaches_new_steel(bridge, report.cells, levels))
  }

  claim every report in now { report.trend() is not :worse }

  touching_is_mutual(bridge)
  prove every i, was in layer.defects {
    every j, report in now { bridge.meet(was.cells, report.cells) == (i == j) }
  }
}
