// Works out what's known about the bridge from what has been saved.
import ./bridge { Bridge }
import ./survey { Level, Survey }

pub data Sheet { is_checked: List<Bool>, cracks: List<Level>, rust: List<Level> }

pub fn Sheet.new(bridge: Bridge, survey: Survey) -> Sheet {
  Sheet {
    is_checked: survey.checked(bridge.cell_count),
    cracks: survey.drawn(bridge.cell_count, :crack),
    rust: survey.drawn(bridge.cell_count, :rust),
  }
}
