// The lane that is open, with its best plan and its warden's.
import ./building
import ./rules/plan { Layout }
import ./rules/progress { Record }
import ./saves

// If the chosen lane is deleted, here or in another tab, the first one opens.
var chosen = saves.last_lane
pub live lane_index: Int = saves.entries.find_where(it => it.key == @chosen) else 0
pub live lane = saves.entries[@lane_index]
pub live level = @lane.level

// Checking either plan walks both trips. So they don't follow the whole lane, whose layout is saved
// after each step.
live score = Record { ..@lane.record, layout: Layout {} }
live listed_warden_plan = @lane.warden_plan
pub live best_plan = @score.best_plan(@level)
pub live warden_plan = @listed_warden_plan.checked_on(@level)

pub fn open_lane(key: Text) {
  if key == @lane.key { return }
  @chosen = key
  saves.keep_last_lane(key)
  building.load_plan()
}
