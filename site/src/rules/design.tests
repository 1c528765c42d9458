import ./field { line }
import ./geometry { Point }
import ./lanes
import ./migration { migrate }
import ./plan { Layout, Plan }
import ./replay { Replay }
import ./samples { mill_ground, mill_level, millers }

fn flaw(ground: Ground, name: Str = "My lane") -> Flaw? {
  _ = Design.of(name, ground) catch found { return found }
  none
}

fn family_flaw(family: Family) -> Flaw? { flaw(Ground { ..mill_ground, families: [family] }) }
fn walls_flaw(walls: List<Segment>) -> Flaw? { flaw(Ground { ..mill_ground, walls }) }
fn mains_flaw(mains: List<WaterMain>) -> Flaw? { flaw(Ground { ..mill_ground, mains }) }

test "each of the eight lanes can be copied, and its toads walk the same on the copy" {
  lane = lanes.all[each(0..lanes.all.size)]
  copied = Design.of("My lane", Ground.of(lane.level)).level
  expect copied.roll == lane.level.roll and copied.mains == lane.level.mains
  layout = each(lane.warden_plan, Layout {})
  expect migrate(Plan.of(copied, layout)) == migrate(Plan.of(lane.level, layout))
}

test "a name has 1 to 30 characters, and no space at either end" {
  expect flaw(mill_ground, name: each("a", "🐸".repeat(30))) is none
  expect flaw(mill_ground, name: each("", "  ", " a", "a\u{3000}", "a".repeat(31))) == :name_length
}

test "the roll is 10 to 100 m" {
  expect flaw(Ground { ..mill_ground, roll_meters: each(10, 100) }) is none
  expect flaw(Ground { ..mill_ground, roll_meters: each(9, 101, Int.max_value()) }) == :roll_length
}

test "there are one to three families of 2 to 24 toads, which may overlap" {
  expect flaw(Ground { ..mill_ground, families: [] }) == :no_family
  expect flaw(Ground { ..mill_ground, families: List.filled(3, millers) }) is none
  expect flaw(Ground { ..mill_ground, families: List.filled(4, millers) }) == :too_many_families
  expect family_flaw(Family { ..millers, toads: each(2, 24) }) is none
  expect family_flaw(Family { ..millers, toads: each(1, 25, 1_000_000) }) == :family_size
}

test "a wood is at least 2 m long, on the map and on the grid" {
  expect family_flaw(Family { ..millers, west: 0, east: each(2000, 48_000) }) is none
  expect family_flaw(Family { ..millers, east: each(18_500, 10_000) }) == :wood_too_short
  expect family_flaw(Family { ..millers, west: each(-500, Int.min_value()) }) == :off_map
  expect family_flaw(Family { ..millers, east: 31_250 }) == :off_grid
}

test "a pond is 4 to 20 m wide, and wholly on the map" {
  expect family_flaw(Family { ..millers, pond_meters: each(4, 20) }) is none
  expect family_flaw(Family { ..millers, pond_meters: each(3, 21) }) == :pond_width
  expect family_flaw(Family { ..millers, pond: each(6500, 41_500) }) is none
  expect family_flaw(Family { ..millers, pond: each(6000, 42_000) }) == :off_map
}

test "up to eight walls stand wherever a fence may" {
  expect walls_flaw(List.filled(8, line(0, 13.5, 48, 13.5))) is none
  expect walls_flaw(List.filled(9, line(0, 0, 0.5, 0))) == :too_many_walls
  expect walls_flaw([each(line(5, 10, 5, 14), line(5, 10, 5, 20))]) == :wall_in_lane
  expect walls_flaw([line(5, 5, 5, 5)]) == :wall_too_short
  expect walls_flaw([line(5, 30, 5, 32.5)]) == :off_map
  expect walls_flaw([line(5, 5, 6, 5.25)]) == :off_grid
}

test "no toad is on a wall, whichever was put there last" {
  expect walls_flaw([line(17, 2, 17, 6)]) == :wall_on_toad
  walled = Ground { ..mill_ground, walls: [line(17.5, 2, 17.5, 6)] }
  expect flaw(walled) is none
  expect flaw(Ground { ..walled, families: [Family { ..millers, west: 17_500 }] }) == :wall_on_toad

  // Of three toads, the second goes to the pond's middle.
  trio = Family { ..millers, toads: 3 }
  expect flaw(Ground { ..mill_ground, families: [trio], walls: [line(24, 26, 24, 30)] })
    == :wall_on_toad
}

test "there are up to two mains of at least 1 m" {
  short = WaterMain { west: 47_000, east: 48_000 }
  expect mains_flaw([short, short]) is none
  expect mains_flaw([short, short, short]) == :too_many_mains
  expect mains_flaw([WaterMain { ..short, west: 47_500 }]) == :main_too_short
  expect mains_flaw([WaterMain { ..short, east: 48_500 }]) == :off_map
}

test "the same ground makes the same level, in whatever order it was laid" {
  other = each(
    Family { ..millers, west: 16_000 },
    Family { ..millers, east: 30_000 },
    Family { ..millers, pond: 25_000 },
    Family { ..millers, pond_meters: 12 },
    Family { ..millers, toads: 19 },
  )

  (slanting, upright) = (line(1, 1, 4, 5), line(1, 1, 1, 5))
  mains: List<WaterMain> = [WaterMain { west: 0, east: 2000 }, WaterMain { west: 0, east: 1000 }]
  laid = Ground { roll_meters: 30, families: [millers, other], walls: [slanting, upright], mains }
  relaid = Ground {
    roll_meters: 30,
    families: [other, millers],
    walls: [upright.reversed(), slanting.reversed()],
    mains: mains.reversed(),
  }

  expect Design.of("A", laid).level == Design.of("B", relaid).level
}

test "no numbers at all make the check panic" (
  name: Text,
  ground: Ground,
  family: Family,
  main: WaterMain,
) {
  _ = flaw(ground, name: name)
  expect family_flaw(family) != :roll_length and mains_flaw([main]) != :roll_length
}

// Places in half meters.
type Column = Int where 0 <= it <= 96
type Row = Int where 0 <= it <= 27
type Toads = Int where 2 <= it <= 24

fn family_at(wood: Column, pond: Column, toads: Toads) -> Family {
  west = min(wood * 500, 46_000)
  Family { west, east: west + 2000, pond: (pond * 500).clamp(2000, 46_000), pond_meters: 4, toads }
}

test "on any lane, toads start and end on the map, and none turns back where nothing stands" (
  wood: Column,
  pond: Column,
  toads: Toads,
) {
  level = Design.of("A", Ground { ..mill_ground, families: [family_at(wood, pond, toads)] }).level
  routes = level.routes()
  expect routes.all(route => field.is_in_field(route.from) and field.is_in_field(route.to))

  // This is about where the first toad reaches the lane.
  tunnel = (routes[0].from.x * 3 + routes[0].to.x * 2) / 5
  year = migrate(Plan.of(level, Layout { tunnels: [tunnel.clamp(1000, 47_000)] }))
  expect year.outward.tally().turned_back == 0 and year.homeward.tally().turned_back == 0
}

test "any plan can be carried to new ground, and played there among any walls" (
  wood: Column,
  pond: Column,
  ends: List<(Column, Row, Column, Row, Bool)>,
) {
  var ground = Ground { ..mill_ground, roll_meters: 10, families: [family_at(wood, pond, 3)] }
  var built = Plan.of(mill_level, Layout { tunnels: [24_000] })
  for i, (a, b, c, d, is_south) in ends {
    top = if is_south { field.lane_south } else { 0 }
    barrier = Segment(Point(a * 500, top + b * 500), Point(c * 500, top + d * 500))
    if i % 2 == 0 {
      ground.walls.push(barrier)
      if flaw(ground) is not none { _ = ground.walls.pop() }
    } else {
      more = Layout { ..built.layout, fences: built.layout.fences + [barrier] }
      built = Plan.of(built.level, more) catch _ { continue }
    }
  }

  left = built.carried_to(Design.of("A", ground).level)
  expect left.layout.fencing() <= 10_000 and Replay(left).trip(:homeward).walks.size == 3
}
