import random { Rng }
import ./field { line, place }
import ./level { Level }
import ./migration { Leg, migrate }
import ./plan { Layout }
import ./samples { mill_level }

// How far a post and a wall's stones are painted from their middles.
table Kind | radius: Int {
  fence    | 230
  wall     | 340
}

fn plan_of(pieces: [(Kind, Segment)]) -> Plan? {
  walls = pieces.filter(it => it.0 == :wall).map(it => it.1)
  fences = pieces.filter(it => it.0 == :fence).map(it => it.1)
  if walls.any(wall => wall.length() < 500) { return none }
  level = Level { ..mill_level, roll: 100_000, walls }
  Plan.of(level, Layout { fences, tunnels: [24_000] }) catch _ { none }
}

fn narrow_gaps(plan: Plan) -> List<Point> { Joinery.of(plan).gaps }

// A place near this one in the northern crowd's way, and clear of their homes. Most are on the
// grid, but a fence that the roll cut short can end anywhere.
fn place_near(middle: Point, spread: Int, edit rng: Rng) -> Point {
  grain = if rng.below(4) == 0 { 1 } else { 500 }
  x = middle.x + rng.between(-spread, spread) + grain / 2
  y = middle.y + rng.between(-spread, spread) + grain / 2
  Point(x.round_down(grain), y.round_down(grain).clamp(6000, field.lane_north))
}

// The second piece ends close to some part of the first.
fn close_pair(edit rng: Rng) -> (Segment, Segment) {
  start = place_near(Point(24_000, 10_000), 4000, edit rng)
  first = Segment(start, place_near(start, rng.between(500, 7000), edit rng))
  spot = start.toward(first.to, rng.between(-500, first.length() + 500).clamp(0, first.length()))
  end = place_near(spot, 500, edit rng)
  (first, Segment(place_near(end, rng.between(500, 7000), edit rng), end))
}

// This works in floats, so it shares nothing with the rules. It's the shortest way from the point
// to the piece, as its length and the place where it ends.
fn way_to(piece: Segment, point: Point) -> (F64, F64, F64) {
  (way, start) = (piece.direction(), piece.from.minus(point))
  share = (-F64(start.dot(way)) / F64(way.dot(way))).clamp(0.0, 1.0)
  (x, y) = (F64(start.x) + share * F64(way.x), F64(start.y) + share * F64(way.y))
  ((x * x + y * y).sqrt(), x, y)
}

// How often a trail goes between a point and the place that's this far east and south of it.
fn passes(trail: [Point], point: Point, east: F64, south: F64) -> Int {
  places = trail
    .map(it => it.minus(point))
    .map(it => (F64(it.x) * east + F64(it.y) * south, F64(it.y) * east - F64(it.x) * south))

  var count = 0
  for i in 1..places.size {
    ((along, side), (next_along, next_side)) = (places[i - 1], places[i])
    if (side < 0.0) == (next_side < 0.0) { continue }
    crossing = along + (next_along - along) * side / (side - next_side)
    if 0.0 <= crossing <= east * east + south * south { count += 1 }
  }

  count
}

// A toad may walk into the corner behind a post, but then it has to come out again or give up.
test "no toad gets between an end and a piece that it's drawn touching" (seed: Int) {
  var rng = random.new(seed)
  (first, second) = close_pair(edit rng)
  (one, other) = (Kind.all[rng.below(2)], Kind.all[rng.below(2)])
  plan = plan_of([(one, first), (other, second)]) else return
  (distance, east, south) = way_to(first, second.to)
  if distance >= F64(one.radius + other.radius) or not first.is_clear_of(second) { return }
  year = migrate(plan)
  for found in year.outward.walks + year.homeward.walks {
    expect found.outcome == :turned_back or passes(found.trail, second.to, east, south) % 2 == 0
  }
}

test "every end that touches is joined, and no other is, in whatever order they were drawn" (
  seed: Int,
) {
  var rng = random.new(seed)
  (first, second) = close_pair(edit rng)
  (one, other) = (Kind.all[rng.below(2)], Kind.all[rng.below(2)])
  plan = plan_of([(one, first), (other, second)]) else return
  tips = [(first, second.from), (first, second.to), (second, first.from), (second, first.to)]
  apart = tips.map(((piece, end)) => way_to(piece, end).0).min() else panic("there are four ends")
  limit = F64(500 + 100 * [one, other].count(kind => kind == :wall))

  // Floats can't tell which side of a limit they're on when they're right on it.
  if [limit, limit + 200.0].any(it => (apart - it).abs() < 0.000_001) { return }
  is_open = first.is_clear_of(second)
  expect all(plan).is_empty() == not (is_open and apart < limit)
  expect narrow_gaps(plan).is_empty() == not (is_open and limit < apart < limit + 200.0)

  redrawn = plan_of([(other, second.reversed()), (one, first.reversed())]) else panic("it fitted")
  expect Set.of(all(redrawn)) == Set.of(all(plan))
}

fn fences(lines: [Segment]) -> Plan {
  plan_of(lines.map(it => (Kind.fence, it))) else panic("those don't fit")
}

test "posts half a meter apart don't touch, and the gap between them is marked" {
  apart = fences([line(20, 8, 24, 8), line(24.3, 8.4, 28, 12)])
  expect all(apart).is_empty() and Set.of(narrow_gaps(apart)) == Set.of([place(24.15, 8.2)])
  closer = fences([line(20, 8, 24, 8), line(24.3, 8.399, 28, 12)])
  expect not all(closer).is_empty() and narrow_gaps(closer).is_empty()
}

test "a gap that a third fence fills isn't marked" {
  chain = fences([line(20, 8, 24, 8), line(24, 8, 24.5, 8), line(24.5, 8, 28, 12)])
  expect all(chain).is_empty() and narrow_gaps(chain).is_empty()
}

test "a post half a meter from a wall stands on its stones" {
  plan =
    plan_of([(:wall, line(20, 8, 28, 8)), (:fence, line(24, 12, 24, 8.5))]) else panic("those fit")
  expect all(plan) == [line(24, 8.5, 24, 8)]
}

test "a post between two fences is joined to both" {
  plan = fences([line(20, 8, 28, 8), line(20, 8.8, 28, 8.8), line(12, 8.4, 24, 8.4)])
  expect all(plan).has(line(24, 8.4, 25.5, 8)) and all(plan).has(line(24, 8.4, 25.5, 8.8))
}

// This joint is short and in line with its fence, so it has to start at the fence's other post.
test "a fence that stops just short of another, and off the grid, is joined" {
  plan = fences([line(22.846, 10.826, 24.5, 13.5), line(23, 13, 23.113, 11.68)])
  expect not all(plan).is_empty() and narrow_gaps(plan).is_empty()
}

// One toad lives at (17, 4.28), right in the crack.
test "a joint keeps off a toad's home, and still shuts the way" {
  plan = fences([line(17, 1, 17, 4), line(15, 4.4, 18, 4.4)])
  expect all(plan).size == 1 and not all(plan)[0].touches(place(17, 4.28))
  expect narrow_gaps(plan).is_empty()
}

test "a stack of fences needs only a few joints at each end" {
  stack = List.filled_by(100, i => Segment(Point(24_000 + i, 8000), Point(24_000 + i, 8500)))
  expect all(fences(stack)).size <= 400 and narrow_gaps(fences(stack)).is_empty()
}
