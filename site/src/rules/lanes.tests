import ./migration { migrate }
import ./plan { Plan }

test "every lane can be won within its roll" {
  lane = all[each(0..all.size)]
  expect migrate(Plan.of(lane.level, lane.warden_plan)).stars() == 3
}

test "the warden's tunnels earn no star without the fences" {
  lane = all[each(0..all.size)]
  expect migrate(Plan.of(lane.level, Layout { tunnels: lane.warden_plan.tunnels })).stars() == 0
}
