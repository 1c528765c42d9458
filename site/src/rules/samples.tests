// The lanes and plans that the tests share.
import codec
import json
import ./design { Design, Ground }
import ./field { line }
import ./geometry { Segment }
import ./lanes
import ./level { Family, Level, WaterMain }
import ./plan { Layout }

pub const mill_lane = lanes.all[0]
pub const mill_level = mill_lane.level
pub const mill_ground = Ground.of(mill_level)
pub const millers = mill_ground.families[0]

// A copy of Mill Lane, as a player might have it.
pub fn mill_design(name: Str = "My lane", roll_meters: Int = 36) -> Design {
  Design.of(name, Ground { ..mill_ground, roll_meters })
}

// The warden's plan for Mill Lane, which is 29,072 mm, with any fences that are in no toad's way.
pub fn mill_win(spare: List<Segment> = []) -> Layout {
  Layout { ..mill_lane.warden_plan, fences: mill_lane.warden_plan.fences + spare }
}

pub fn level_named(name: Str) -> Level {
  lanes.all.first_where(it => it.name == name)?.level else panic("there's no such lane")
}

// The lane that the tests of links send, and a plan that wins it.
pub const church_corner = Ground {
  roll_meters: 32,
  families: [
    Family { west: 6000, east: 14_000, pond: 16_000, pond_meters: 8, toads: 10 },
    Family { west: 35_000, east: 42_000, pond: 30_000, pond_meters: 6, toads: 6 },
  ],
  walls: [line(42, 8, 36, 13.5)],
  mains: [WaterMain { west: 20_000, east: 26_000 }],
}

pub const church_win = Layout {
  tunnels: [13_000, 35_000],
  fences: [
    line(7, 9.5, 12, 13.5), line(16.5, 10, 14, 13.5), line(32, 11, 34, 13.5),
    line(10.5, 21.5, 12, 18.5), line(18, 23, 14, 18.5), line(29, 22, 34, 18.5),
  ],
}

// This checks nothing, as someone who made a link by hand wouldn't.
pub fn forged(
  name: Str = "Church Corner",
  ground: Ground = church_corner,
  layout: Layout = church_win,
) -> Text {
  codec.base64_url(json.fill(`{"name":?,"ground":?,"plan":?}`, name, ground, layout))
}
