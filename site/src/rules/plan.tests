import ./field { line }
import ./level { Family, WaterMain }
import ./samples { mill_level, mill_win, millers }

const site = Level { roll: 10_000, families: [], mains: [WaterMain { west: 20_000, east: 24_000 }] }

fn refusal(fences: List<Segment> = [], tunnels: List<Int> = []) -> Refusal? {
  _ = Plan.of(site, Layout { fences, tunnels }) catch reason { return reason }
  none
}

test "the whole roll can be used, and no more" {
  expect refusal(fences: [line(0, 0, 3, 4), line(0, 20, 5, 20)]) is none
  expect refusal(fences: [line(0, 0, 3, 4), line(0, 20, 5.001, 20)]) == :roll_used_up
  expect Plan.of(site, Layout { fences: [line(0, 0, 3.6, 4.8)] }).fencing_left() == 4000
}

test "a fence may reach the lane, but not enter or span it" {
  expect refusal(fences: [line(5, 10, 5, 13.5), line(5, 18.5, 5, 20)]) is none
  expect refusal(fences: [line(5, 10, 5, 13.6)]) == :fence_in_lane
  expect refusal(fences: [line(5, 13, 5, 19)]) == :fence_in_lane
}

test "a fence has to be in the field, and long enough to see" {
  expect refusal(fences: [line(47, 1, 49, 1)]) == :outside_field
  expect refusal(fences: [line(5, 1, 5.499, 1)]) == :fence_too_short
}

test "there are two tunnels, which keep clear of each other, the mains and the edges" {
  expect refusal(tunnels: [1000, 3000]) is none
  expect refusal(tunnels: [19_000, 25_000]) is none
  expect refusal(tunnels: [1000, 4000, 8000]) == :too_many_tunnels
  expect refusal(tunnels: [2999, 1000]) == :tunnels_overlap
  expect refusal(tunnels: [19_001]) == :tunnel_on_main
  expect refusal(tunnels: [47_001]) == :outside_field
}

test "a post can't stand on a toad either, but can a millimeter from it" {
  expect Plan.of(mill_level, Layout { fences: [line(15, 2, 17, 4.28)] }) fails Refusal.fence_on_toad
  expect Plan.of(mill_level, Layout {
    fences: [line(19.45, 28.503, 15, 30)],
  }) fails Refusal.fence_on_toad

  expect Plan.of(mill_level, Layout { fences: [line(17, 2, 17, 4.279)] }) succeeds
}

test "two layouts look alike if they have the same pieces, however they were drawn" {
  (slanting, upright) = (line(1, 1, 4, 5), line(8, 1, 8, 5))
  layout = Layout { fences: [slanting, upright], tunnels: [4000, 8000] }
  expect layout.looks_like(Layout {
    fences: [upright.reversed(), slanting.reversed()],
    tunnels: [8000, 4000],
  })

  expect not layout.looks_like(Layout { ..layout, tunnels: [4000, 8500] })
  expect not layout.looks_like(Layout { ..layout, fences: [line(1, 5, 4, 1), upright] })
  expect not layout.looks_like(Layout { ..layout, fences: [slanting, upright, upright] })
}

fn carried(level: Level, layout: Layout = mill_win()) -> Layout {
  Plan.of(mill_level, layout).carried_to(level).layout
}

test "a shorter roll costs the newest fences, even one that would fit without an older one" {
  northern = Layout { ..mill_win(), fences: mill_win().fences[..2] }
  expect carried(Level { ..mill_level, roll: 29_072 }) == mill_win()
  expect carried(Level { ..mill_level, roll: 20_000 }) == northern
  longer = mill_win(spare: [line(2, 5, 3, 5)])
  expect carried(Level { ..mill_level, roll: 20_000 }, layout: longer) == northern
}

test "a main costs only the tunnel that's on it" {
  expect carried(Level { ..mill_level, mains: [WaterMain { west: 25_000, east: 30_000 }] })
    == mill_win()
  expect carried(Level { ..mill_level, mains: [WaterMain { west: 24_500, east: 30_000 }] })
    == Layout { ..mill_win(), tunnels: [] }
}

test "a fence on a toad goes first, which leaves its share of the roll to the newer ones" {
  families = [Family { ..millers, west: 17_500 }]
  longer = Layout { ..mill_win(), fences: [line(17.5, 2, 17.5, 6)] + mill_win().fences }
  expect carried(Level { roll: 30_000, families }, layout: longer) == mill_win()
}
