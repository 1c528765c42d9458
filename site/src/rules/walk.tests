import ./field { Bank, line, place }

const due_south = line(20, 1, 20, 30)

test "with nothing built, a toad walks straight to the lane and is carried" {
  found = walk(due_south, [], [])
  expect found.outcome == :carried and found.end() == place(20, 13.6)
  expect found.trail.all(point => point.x == 20_000)
}

test "a tunnel takes only the toads that reach its mouth" {
  expect walk(due_south, [], [21_000]).outcome == :tunneled
  expect walk(due_south, [], [21_001]).outcome == :carried
  expect walk(due_south, [], [5000, 19_000]).outcome == :tunneled
}

test "a fence at a shallow angle leads a toad to a tunnel, but only from its own side" {
  fences = [line(18, 6.5, 25, 13.5)]
  expect walk(due_south, fences, [26_000]).outcome == :tunneled
  expect walk(due_south.reversed(), fences, [26_000]).outcome == :carried
}

test "a toad gives up after twelve meters of a shallow fence" {
  found = walk(due_south, [line(19, 1, 31.5, 13.5)], [32_500])
  expect found.outcome == :turned_back
  expect 11_400 < found.end().distance_to(place(20, 1.6)) <= 12_000
}

test "a rest between two fences lets a toad follow more than twelve meters" {
  fences = [line(19.5, 1.5, 27, 6), line(26, 8.5, 32, 13.5)]
  expect walk(line(20, 1, 34, 31), fences, [33_000]).outcome == :tunneled
}

test "a toad gives up within about a meter at a steep fence" {
  found = walk(due_south, [line(10, 10, 30, 10)], [])
  expect found.outcome == :turned_back and found.end().x == 21_000
}

test "a toad gets round a steep fence whose end is near" {
  expect walk(due_south, [line(10, 10, 20.5, 10)], []).outcome == :carried
}

test "a toad that passes an end with the last of its patience still gets round the post" {
  expect walk(due_south, [line(10, 10, 20.79, 10)], []).outcome == :carried
  expect walk(due_south, [line(10, 10, 20.85, 10)], []).outcome == :turned_back
}

test "a toad goes round a post on the lane's edge, into a mouth or into the bucket" {
  (route, fence) = (line(4, 11, 14, 19), line(5, 13.5, 15, 13.5))
  expect walk(route, [fence], [16_000]).outcome == :tunneled
  found = walk(route, [fence], [])
  expect found.outcome == :carried and found.end().distance_to(fence.to) < 300
}

test "a toad is stuck in a funnel that has no opening" {
  fences = [line(17, 5, 22, 10), line(27, 5, 22, 10)]
  expect walk(due_south, fences, [22_000]).outcome == :turned_back
}

test "a toad that is stopped beyond the tunnel has turned back" {
  found = walk(due_south, [line(10, 18.5, 30, 18.5)], [20_000])
  expect found.outcome == :turned_back and found.end().y > 17_800
}

// The fence is shallow to this toad, which has most of its patience left at the tunnel's side.
test "a toad that a fence leads to its tunnel's side stops there, a step short" {
  found = walk(line(2, 12, 46, 21), [line(8, 18.5, 12, 18.5)], [9000])
  expect found.outcome == :turned_back
  expect 9800 < found.end().x <= 10_000 and 18_490 < found.end().y < 18_500
}

test "a toad that starts on a fence stays there" {
  found = walk(due_south, [line(15, 1, 25, 1)], [20_000])
  expect found.outcome == :turned_back and found.end() == due_south.from
}

type Column = Int where 12 <= it <= 28
type Row = Int where 2 <= it <= 13

// This solves for the crossing in floats, so it shares nothing with `is_clear_of`.
fn crosses(a: Segment, b: Segment) -> Bool {
  (u, v, gap) = (a.direction(), b.direction(), b.from.minus(a.from))
  determinant = F64(u.x * v.y - u.y * v.x)
  0.0 <= F64(gap.x * v.y - gap.y * v.x) / determinant <= 1.0
    and 0.0 <= F64(gap.x * u.y - gap.y * u.x) / determinant <= 1.0
}

test "in any tangle, a toad takes short steps and crosses nothing" (
  ends: List<(Column, Row, Column, Row)>,
) {
  fences = ends[..min(ends.size, 8)].map(((a, b, c, d)) => line(F64(a), F64(b), F64(c), F64(d)))
  trail = walk(due_south, fences, [20_000]).trail
  for i in 1..trail.size {
    step = Segment(trail[i - 1], trail[i])
    expect step.length() <= 203
    expect not fences.any(fence => crosses(step, fence))
  }
}

test "whichever side a tangle is on, no toad walks on the road" (
  ends: List<(Column, Row, Column, Row)>,
) {
  fences = ends[..min(ends.size, 8)].map(((a, b, c, d)) => line(F64(a), F64(b), F64(c), F64(d)))
  slanting = line(8, 2, 32, 30)
  found = walk(each(slanting, slanting.reversed()), fences, [19_000, 22_000])
  for point in found.trail {
    is_underground = 18_000 <= point.x <= 20_000 or 21_000 <= point.x <= 23_000
    expect not field.is_on_tarmac(point) or is_underground
  }
}

test "a fence that leads back toward the lane doesn't put a toad on the road" {
  found = walk(line(2, 13, 46, 21), [line(16, 20.5, 22, 18.5)], [5000])
  expect found.outcome == :tunneled
  expect found.trail.all(point => point.x <= 6000 or not field.is_on_tarmac(point))
}

test "a toad that is still walking at dawn turns back" {
  expect walk(line(20, 1, 20, 200), [], [20_000]).outcome == :turned_back
}

// Finds in floats where the toad crosses the lane's edge, and then tries mouths whose corners just
// reach that place, and mouths that miss it by a millimeter. The far bank has to be free of fences.
fn expect_crossing_to_decide(route: Segment, fences: [Segment]) {
  approach = walk(route, fences, [])
  if not field.is_in_lane(approach.end()) { return }
  (from, to) = (approach.trail[approach.last_tick() - 1], approach.end())
  bank = field.nearest_bank(route.from)
  crossing = F64(from.x) + F64((to.x - from.x) * (bank.edge() - from.y)) / F64(to.y - from.y)
  west = (crossing - 1000.0).ceil().to_int() else panic("the step doesn't cross")
  east = (crossing + 1000.0).floor().to_int() else panic("the step doesn't cross")

  expect walk(route, fences, [west - 1, east + 1]) == Walk { ..approach, outcome: :carried }
  for (tunnel, neighbor) in [(west, east + 1), (east, west - 1)] {
    found = walk(route, fences, [neighbor, tunnel])
    expect found.outcome == :tunneled
    expect found.trail[..approach.trail.size] == approach.trail
    expect found.trail.filter(field.is_on_tarmac).all(point => (point.x - tunnel).abs() <= 1000)

    // The step through the mouth may end beside the tunnel, but no later one leads out of it.
    for tick in approach.trail.size..found.trail.size {
      (before, after) = (found.trail[tick - 1], found.trail[tick])
      if field.nearest_bank(after) != bank { break }
      expect (after.x - tunnel).abs() <= max(1000, (before.x - tunnel).abs())
    }
  }
}

type Across = Int where 0 <= it <= field.width

test "at any slant, a toad takes the tunnel whose mouth it crosses, or else is carried" (
  home: Across,
  pond: Across,
) {
  route = Segment(Point(home, 4000), Point(pond, 28_000))
  expect_crossing_to_decide(each(route, route.reversed()), [])
}

// Each toad of the crowd meets the fence at a different place, so they reach the lane with all
// amounts of patience, and some are still following it.
test "whatever fence led a toad to the lane, only the place where it crosses counts" (
  far_post: (Column, Row),
  verge_post: Column,
  pond: Across,
  bank: Bank,
) {
  back = bank.edge(inset: -far_post.1 * field.meter)
  fence =
    Segment(Point(far_post.0 * field.meter, back), Point(verge_post * field.meter, bank.edge()))
  goal = Point(pond, bank.other().edge(inset: -6000))
  for home in 4000..=36_000 by 500 {
    expect_crossing_to_decide(Segment(Point(home, bank.edge(inset: -13_400)), goal), [fence])
  }
}

test "a toad at the corner that two mouths share goes through" {
  expect walk(due_south, [], each([19_000, 21_000], [21_000, 19_000])).outcome == :tunneled
}

type Offset = Int where -6 <= it <= 6
type Arms = List<(Offset, Offset)> where it.size <= 4

// Fences that share a post are often equally near to a toad, and the crowd passes on both sides of
// it. The middle toad heads for the corner that the two mouths share.
test "no walk depends on the order in which a plan was drawn" (arms: Arms) {
  post = place(20, 9)
  fences = arms
    .filter(arm => arm != (0, 0))
    .map(((x, y)) => Segment(post, post.plus(Point(500 * x, 500 * y))))
  (reordered, turned) = (fences.reversed(), fences.map(fence => fence.reversed()))
  for home in 19_500..=20_500 by 50 {
    route = Segment(Point(home, 4000), due_south.to)
    found = walk(route, fences, [19_000, 21_000])
    expect walk(route, reordered, [19_000, 21_000]) == found
    expect walk(route, turned, [19_000, 21_000]) == found
    expect walk(route, fences, [21_000, 19_000]) == found
  }
}

type Forward = Int where 1 <= it <= 6

// The toad walks straight at the fence's first post, or passes a millimeter to one side of it.
test "a short fence by itself never stops a toad that meets it at a shallow angle" (
  east: Offset,
  south: Forward,
  bend: Offset,
) {
  post = place(20, 8)
  fence = Segment(post, post.plus(Point(500 * east + 100 * bend, 500 * south)))
  home = post.minus(Point(500 * east + each(0, -1, 1), 500 * south))
  route = Segment(home, home.plus(Point(20_000 * east, 20_000 * south)))
  expect walk(route, [fence], []).outcome == :carried
}
