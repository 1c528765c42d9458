import ./field { line }
import ./geometry { Point, Segment }
import ./level { Family }
import ./samples { level_named, mill_win }
import ./trip { Tally }

// Three toads walk due south, at 16.5, 20 and 23.5 m. The tunnel is in the middle one's way.
fn migrate_past(fences: List<Segment>) -> Migration {
  family = Family { west: 16_500, east: 23_500, pond: 20_000, pond_meters: 10, toads: 3 }
  migrate(Plan.of(Level { roll: 40_000, families: [family] }, Layout { fences, tunnels: [20_000] }))
}

const north_funnel: List<Segment> = [line(15, 9, 19, 13.5), line(25, 9, 21, 13.5)]
const south_funnel: List<Segment> = [line(15, 23, 19, 18.5), line(25, 23, 21, 18.5)]

test "each of the three endings is counted in its own column" {
  year = migrate_past([line(12, 10, 19, 10)])
  expect year.outward.tally() == Tally { tunneled: 1, carried: 1, turned_back: 1 }
  expect year.homeward.tally() == Tally { tunneled: 1, carried: 2 }
}

test "a toad isn't counted until its walk is over" {
  trip = migrate_past([]).outward
  expect trip.tally_at(30) == Tally {}
  expect trip.tally_at(100) == Tally { carried: 2 }
  expect trip.tally_at(180) == Tally { tunneled: 1, carried: 2 }
}

test "a funnel on one side earns nothing, since it's no help on the way back" {
  year = migrate_past(north_funnel)
  expect year.outward.tally() == Tally { tunneled: 3 }
  expect year.homeward.tally() == Tally { tunneled: 1, carried: 2 }
  expect year.stars() == 0
}

test "a funnel on each side earns three stars" {
  expect migrate_past(north_funnel + south_funnel).stars() == 3
}

test "stars come at a half, three quarters and all" {
  expect [9, 10, 14, 15, 19, 20].map(n => stars_for(n, 20)) == [0, 1, 1, 2, 2, 3]
}

fn migrate_on(name: Str, tunnels: List<Int>, fences: List<Segment> = []) -> Migration {
  migrate(Plan.of(level_named(name), Layout { fences, tunnels }))
}

test "a wall turns the toads of both trips just as a fence in its place would" {
  walled = level_named("Abbey Walls")
  open = Level { ..walled, walls: [] }
  tunnels: List<Int> = [15_500, 31_500]
  by_walls = migrate(Plan.of(walled, Layout { tunnels }))
  expect by_walls == migrate(Plan.of(open, Layout { fences: walled.walls, tunnels }))

  unhindered = migrate(Plan.of(open, Layout { tunnels }))
  expect by_walls.outward != unhindered.outward and by_walls.homeward != unhindered.homeward
}

test "a toad that rounds a fence's end post into a mouth goes through" {
  fences = [
    line(25, 9, 18, 13.5), line(24.5, 23.5, 18, 18.5), line(33, 18.5, 24, 22.5),
    line(26, 6.5, 33, 13.5),
  ]
  year = migrate_on("Waterworks Road", [17_000, 34_000], fences: fences)
  expect year.outward.tally() == Tally { tunneled: 20 }
  expect year.homeward.tally() == Tally { tunneled: 20 }
  expect year.stars() == 3
}

test "a long fence loses no toad at the corner of its mouth" {
  year = migrate_on("Three Ponds", [14_500], fences: [line(3, 8, 13.5, 13.5)])
  expect year.outward.tally() == Tally { tunneled: 7, carried: 16, turned_back: 1 }
  expect year.homeward.tally() == Tally { carried: 24 }
}

// In the next three, a toad crosses the lane's edge at 24.44 m, in a step that ends beyond 24.5 m.
test "a toad that reaches the lane just inside a mouth goes through" {
  year = migrate_on("The Long Slant", [23_500])
  expect year.outward.tally() == Tally { tunneled: 3, carried: 17 }
  expect year.homeward.tally() == Tally { tunneled: 3, carried: 17 }
}

test "a toad that reaches the lane just outside a mouth is carried" {
  year = migrate_on("The Long Slant", [25_500])
  expect year.outward.tally() == Tally { tunneled: 2, carried: 18 }
  expect year.homeward.tally() == Tally { tunneled: 3, carried: 17 }
}

test "of two tunnels side by side, a toad takes the one whose mouth it reached" {
  year = migrate_on("The Long Slant", each([23_500, 25_500], [25_500, 23_500]))
  expect year.outward.tally() == Tally { tunneled: 5, carried: 15 }
  expect year.homeward.tally() == Tally { tunneled: 6, carried: 14 }

  passages = year.outward.walks.map(walk => walk.trail.filter(field.is_on_tarmac))
  expect passages.count(passage => passage.any(point => point.x < 24_500)) == 3
  expect passages.count(passage => passage.any(point => point.x > 24_500)) == 2
}

test "a toad that reaches the lane beside a mouth on its way home is carried" {
  year = migrate_on("Crossways", [31_000])
  expect year.outward.tally() == Tally { tunneled: 1, carried: 27 }
  expect year.homeward.tally() == Tally { tunneled: 1, carried: 27 }
}

test "a toad whose patience runs out as it steps into a mouth still goes through" {
  year = migrate_on("The Long Slant", [15_000], fences: [line(16, 7.5, 14.5, 13.5)])
  expect year.outward.walks[2].outcome == :tunneled
}

test "a toad doesn't follow its fence out through the side of a tunnel" {
  year = migrate_on("Crossways", [21_500], fences: [line(13.5, 6, 22.5, 13.5)])
  found = year.outward.walks[10]
  expect found.outcome == :tunneled
  passage = found.trail.filter(point => field.lane_north < point.y < field.lane_south - field.verge)
  expect passage.all(point => 20_500 <= point.x <= 22_500)
}

// Three toads enter this tunnel, and their pond is far to the east of it.
test "a fence along the far verge doesn't stop a toad that is coming out of the mouth beside it" {
  unfenced = migrate_on("The Long Slant", [15_000])
  fenced = migrate_on("The Long Slant", [15_000], fences: [line(16, 18.5, 30, 18.5)])
  expect unfenced.outward.tally() == Tally { tunneled: 3, carried: 17 }
  expect fenced.outward.tally() == Tally { tunneled: 3, carried: 17 }
}

test "a toad leaves a tunnel by its mouth, however far to one side its goal is" {
  verges: List<Segment> = [line(19, 13.5, 30, 13.5), line(19, 18.5, 30, 18.5)]
  year = migrate_on("Crossways", [18_000, 31_000], fences: verges)
  for found in year.trip(each(Leg.outward, Leg.homeward)).walks {
    expect not found.trail.any(point => field.is_in_lane(point) and 19_200 < point.x < 29_800)
  }
}

test "a wedge counts the same whichever of its arms was drawn first" {
  (long, short) = (line(31, 7, 21, 13.5), line(31, 7, 27, 9))
  expect migrate_on("The Big Night", [20_000, 29_000], fences: [long, short]).outward.tally()
    == migrate_on("The Big Night", [20_000, 29_000], fences: [short, long]).outward.tally()
}

test "two fences that share a post count the same whichever ends were drawn first" {
  fences: List<Segment> = [
    line(18, 10.5, 23, 13.5), line(20.5, 12, 18, 10.5), line(31, 10, 25, 13.5),
  ]
  turned = fences.map(fence => fence.reversed())
  expect migrate_on("Mill Lane", [24_000], fences: fences).outward.tally()
    == migrate_on("Mill Lane", [24_000], fences: turned).outward.tally()
}

// The first fence happens to send the first toad exactly along the line of the second.
test "a toad that meets a fence end on follows it" {
  fences = [line(22.5, 24.5, 28.5, 25.5), line(30, 26.5, 32, 28)]
  year = migrate_on("The Long Slant", [10_000, 13_500], fences: fences)
  expect year.outward.walks[0].outcome == :tunneled
}

// Where the trails end of the toads that were turned back.
fn stops(trip: Trip) -> List<Point> {
  trip.walks.filter(walk => walk.outcome == :turned_back).map(walk => walk.end())
}

test "a fence across the far mouth turns toads back inside their tunnel" {
  year = migrate_on("The Long Slant", [15_000], fences: [line(12, 18.5, 22, 18.5)])
  expect year.outward.tally() == Tally { carried: 17, turned_back: 3 }
  expect stops(year.outward).all(end => 14_000 <= end.x <= 16_000 and field.is_in_lane(end))
  expect year.homeward.tally() == Tally { carried: 20 }
}

test "toads get round a fence that ends inside the far mouth" {
  year = migrate_on("The Long Slant", [15_000], fences: [line(12, 18.5, 15.5, 18.5)])
  expect year.outward.tally() == Tally { tunneled: 3, carried: 17 }
}

test "a fence over half of the far mouth turns back the toads that it leads into the tunnel's side" {
  year = migrate_on("The Long Slant", [15_000], fences: [line(14.5, 18.5, 22, 18.5)])
  expect year.outward.tally() == Tally { carried: 17, turned_back: 3 }
  expect stops(year.outward).all(end => 15_800 <= end.x <= 16_000 and field.is_in_lane(end))
  expect year.homeward.tally() == Tally { tunneled: 4, carried: 16 }
}

test "a fence from corner to corner shuts a mouth from both sides" {
  year = migrate_on("Mill Lane", [24_000], fences: [line(23, 13.5, 25, 13.5)])
  expect year.outward.tally() == Tally { carried: 16, turned_back: 4 }
  expect year.homeward.tally() == Tally { carried: 16, turned_back: 4 }
}

// Each trip's counts, as the page's table has them.
fn counts(year: Migration) -> Text {
  tallies = Leg.all.map(leg => year.trip(leg).tally())
  tallies.map(it => "{it.tunneled} {it.carried} {it.turned_back}").join(", ")
}

// The second fence takes the place of the western one in Mill Lane's winning plan.
fn funnel_with_post_at(x: F64, is_drawn_first: Bool) -> Migration {
  pair: List<Segment> = [line(17, 5.5, 21, 12), line(23, 13.5, x, 10)]
  drawn = if is_drawn_first { pair.reversed() } else { pair }
  migrate_on("Mill Lane", [24_000], fences: drawn + mill_win().fences[1..])
}

test "a post that's drawn on another fence shuts the way, whichever was drawn first" {
  expect counts(funnel_with_post_at(20, each(false, true))) == "20 0 0, 20 0 0"
}

test "toads go through a plain gap beside a post" {
  expect counts(funnel_with_post_at(21, each(false, true))) == "14 6 0, 20 0 0"
}

test "a post that stands on a wall's stones shuts the way" {
  year = migrate_on("Abbey Walls", [27_500], fences: [line(28.5, 13.5, 32.5, 9)])
  expect year.outward.tally() == Tally { tunneled: 8, carried: 14, turned_back: 2 }
}

test "toads that pass a fence's end go round its post, though their homes are behind it" {
  fence = each(line(30, 7.5, 23, 13.5), line(18, 7.5, 25, 13.5))
  expect counts(migrate_on("Mill Lane", [24_000], fences: [fence])) == "0 20 0, 4 16 0"
}
