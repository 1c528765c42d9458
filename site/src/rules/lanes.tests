import ./migration { migrate }
import ./plan { Plan }

test "every lane can be won within its roll" {
  lane = all[each(0..all.size)]
  expect migrate(Plan.of(lane.level, lane.answer)).stars() == 3
}

test "the answer's tunnels earn no star without its fences" {
  lane = all[each(0..all.size)]
  expect migrate(Plan.of(lane.level, Layout { tunnels: lane.answer.tunnels })).stars() == 0
}
