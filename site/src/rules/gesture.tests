import ./field { line, place }
import ./lanes
import ./level { Level, WaterMain }
import ./migration { migrate }
import ./samples { level_named, mill_level }

const site = Level { roll: 20_000, families: [], mains: [WaterMain { west: 30_000, east: 36_000 }] }

fn built(fences: List<Segment> = [], tunnels: List<Int> = []) -> Plan {
  Plan.of(site, Layout { fences, tunnels })
}

fn drag(plan: Plan, path: Segment, reach: Int = 600) -> Gesture {
  var gesture = Gesture(plan, path.from, reach)
  gesture.move_to(path.to)
  gesture
}

test "a drag on the grass draws a fence, on the grid" {
  expect drag(built(), line(2.1, 2.9, 5.3, 7)).draft.layout.fences == [line(2, 3, 5.5, 7)]
}

test "a fence stops at the lane, at the field's edge and at the end of the roll" {
  expect drag(built(), line(5, 10, 5, 25)).fence_in_hand() == line(5, 10, 5, 13.5)
  expect drag(built(), line(5, 30, -9, 40)).fence_in_hand() == line(5, 30, 0, 32)
  expect drag(built(), line(1, 5, 40, 5)).fence_in_hand() == line(1, 5, 21, 5)
  expect drag(built(fences: [line(1, 5, 21, 5)]), line(1, 9, 9, 9)).refusal == :roll_used_up
}

test "a fence to the middle of a mouth joins the corner on its own side" {
  plan = built(tunnels: [10_000])
  expect drag(plan, line(5, 9, 10.4, 13.8)).fence_in_hand() == line(5, 9, 9, 13.5)
  expect drag(plan, line(9.6, 13.2, 15, 9)).fence_in_hand() == line(11, 13.5, 15, 9)
}

test "a fence joins the corner that it's drawn to, though another tunnel's is half a meter off" {
  plan = built(tunnels: [10_000, 12_500])
  expect drag(plan, line(12, 9, 11, 13.5)).fence_in_hand() == line(12, 9, 11, 13.5)
  expect drag(plan, line(11.5, 18.5, 10, 23)).fence_in_hand() == line(11.5, 18.5, 10, 23)
}

test "a finger at a free corner starts a fence, though the other corner's post is in reach" {
  plan = built(fences: [line(5, 9, 9, 13.5)], tunnels: [10_000])
  expect drag(plan, line(10.3, 13.5, 15, 9), reach: 1500).draft.layout.fences.size == 2
}

test "either post of a fence can be moved, even when the roll is empty" {
  plan = built(fences: [line(1, 5, 21, 5)])
  expect drag(plan, line(1.2, 5, 9, 9)).draft.layout.fences == [line(21, 5, 9, 9)]
  expect drag(plan, line(21, 5, 9, 9)).draft.layout.fences == [line(1, 5, 9, 9)]
}

test "a fence that is dragged back to its start isn't built" {
  var gesture = drag(built(), line(5, 5, 9, 9))
  gesture.move_to(place(5, 5))
  expect gesture.draft.layout == Layout {}
}

test "a tunnel takes its fences along, and stops short of a main" {
  plan = built(fences: [line(5, 9, 9, 13.5), line(1, 1, 4, 1)], tunnels: [10_000])
  var gesture = drag(plan, line(10.5, 16, 20.5, 16))
  gesture.move_to(place(32, 16))
  expect gesture.refusal == :tunnel_on_main
  expect gesture.draft.layout
    == Layout { fences: [line(15, 9, 19, 13.5), line(1, 1, 4, 1)], tunnels: [20_000] }
}

test "a fence that joins both tunnels stretches when one is moved, until the roll runs out" {
  (joining, other) = (line(19, 13.5, 30, 13.5), line(2, 25, 23, 25))
  (level, tunnels) = (level_named("Crossways"), [18_000, 31_000])
  moved = drag(Plan.of(level, Layout { fences: [joining], tunnels }), line(31, 16, 33, 16)).draft
  expect moved.layout == Layout { fences: [line(19, 13.5, 32, 13.5)], tunnels: [18_000, 33_000] }
  expect moved.fencing_left() == 20_000

  var gesture =
    Gesture(Plan.of(level, Layout { fences: [joining, other], tunnels }), place(31, 16), 600)
  for x in 31_500..=35_000 by 500 { gesture.move_to(Point(x, 16_000)) }
  expect gesture.draft.layout
    == Layout { fences: [line(19, 13.5, 31, 13.5), other], tunnels: [18_000, 32_000] }
  expect gesture.draft.fencing_left() == 0 and gesture.refusal == :roll_used_up
}

test "a fence between the tunnels shrinks, but no further than half a meter" {
  plan = built(fences: [line(19, 18.5, 11, 18.5)], tunnels: [10_000, 20_000])
  var gesture = drag(plan, line(10, 16, 17.5, 16))
  gesture.move_to(place(18, 16))
  expect gesture.draft.layout.fences == [line(19, 18.5, 18.5, 18.5)]
  expect gesture.draft.fencing_left() == 19_500 and gesture.refusal == :fence_too_short
}

test "a post on the corner that two tunnels share goes with the one that's moved" {
  plan = built(fences: [line(11, 9, 11, 13.5), line(11, 18.5, 13, 18.5)], tunnels: [10_000, 12_000])
  expect drag(plan, line(10, 16, 8, 16)).draft.layout.fences
    == [line(9, 9, 9, 13.5), line(9, 18.5, 13, 18.5)]
  expect drag(plan, line(12, 16, 14, 16)).draft.layout.fences
    == [line(13, 9, 13, 13.5), line(13, 18.5, 15, 18.5)]
}

test "a click picks a piece and changes nothing" {
  plan = built(fences: [line(1, 1, 4, 1), line(5, 9, 9, 9)], tunnels: [10_000])
  click = drag(plan, line(7, 9.2, 7.1, 9.3))
  expect click.clicked() == :fence(1) and click.draft.layout == plan.layout
  expect drag(plan, line(10, 16, 10, 16)).clicked() == :tunnel(0)
  expect drag(plan, line(20, 5, 20, 5)).clicked() is none
}

test "every lane's warden's plan can be drawn by hand" {
  lane = lanes.all[each(0..lanes.all.size)]
  var plan = Plan.empty(lane.level)
  for x in lane.warden_plan.tunnels { plan = Gesture(plan, Point(x, field.lane_middle), 600).draft }
  for fence in lane.warden_plan.fences { plan = drag(plan, fence.reversed()).draft }
  expect plan.layout.fences.map(fence => fence.reversed()) == lane.warden_plan.fences
  expect migrate(plan).stars() == 3
}

type Across = Int where 0 <= it <= 48_000
type Down = Int where 0 <= it <= 13_500

test "cutting a fence to fit the roll never overshoots" (x: Across, y: Down) {
  expect drag(built(fences: [line(0, 30, 17.3, 30)]), Segment(place(24, 7), Point(x, y))).refusal
    != :roll_used_up
}

// One toad lives at (17, 4.28) on Mill Lane, and one is bound for (35.5, 28.076) on Crossways.
test "a fence can't be drawn over a toad's home or its place in the pond, but can be beside them" {
  (mill, crossways) = (Plan.empty(mill_level), Plan.empty(level_named("Crossways")))
  expect drag(mill, line(17, 2, 17, 6)).draft == mill
  expect drag(crossways, line(35.5, 26, 35.5, 30)).draft == crossways
  for fence in [line(17.5, 2, 17.5, 6), line(17, 5, 17, 8)] {
    expect drag(mill, fence).draft.layout.fences == [fence]
  }
}

test "a post that would put its fence on a toad stays where it last fitted" {
  plan = Plan.of(mill_level, Layout { fences: [line(17, 2, 15, 6)] })
  var gesture = drag(plan, line(15, 6, 16.5, 6))
  gesture.move_to(place(17, 6))
  expect gesture.draft.layout.fences == [line(17, 2, 16.5, 6)] and gesture.refusal == :fence_on_toad
}

test "a tunnel that would carry its fence onto a toad stays where it last fitted" {
  layout = Layout { fences: [line(14, 2, 14, 13.5)], tunnels: [15_000] }
  var gesture = drag(Plan.of(mill_level, layout), line(15, 16, 17.5, 16))
  gesture.move_to(place(18, 16))
  expect gesture.draft.layout == Layout { fences: [line(16.5, 2, 16.5, 13.5)], tunnels: [17_500] }
  expect gesture.refusal == :fence_on_toad
}
