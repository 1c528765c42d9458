// Points and straight lines, in whole millimeters. Nothing is rounded when two lines are compared,
// so there is no crack for a toad to slip through.
import json { Json }

// A hundred kilometers is far beyond any field, and small enough that no product overflows.
pub type Coordinate = Int where -100_000_000 <= it <= 100_000_000

// A place, or the way from one place to another. x grows to the east, and y to the south.
pub data Point { x: Coordinate, y: Coordinate }
pub Point is Json

pub fn Point.new(x: Coordinate, y: Coordinate) -> Point { Point { x, y } }
pub fn Point.plus(self, other: Point) -> Point { Point(@x + other.x, @y + other.y) }
pub fn Point.minus(self, other: Point) -> Point { Point(@x - other.x, @y - other.y) }
pub fn Point.dot(self, other: Point) -> Int { @x * other.x + @y * other.y }
pub fn Point.length(self) -> Int { @dot(self).isqrt() }
pub fn Point.distance_to(self, other: Point) -> Int { other.minus(self).length() }

// The same direction at about this length. Zero has no direction, and stays zero.
pub fn Point.with_length(self, length: Int) -> Point {
  current = @length()
  if current == 0 { self } else { Point(@x * length / current, @y * length / current) }
}

// The place that is `distance` nearer to the target, or the target itself if that is closer.
pub fn Point.toward(self, target: Point, distance: Int) -> Point {
  claim if distance >= 0 { result.is_between(self, target) }
  claim if distance >= 0 { Segment(self, result).heads_for(target, distance) }

  if @distance_to(target) <= distance { return target }
  @plus(target.minus(self).with_length(distance))
}

pub spec fn Point.is_between(self, a: Point, b: Point) -> Bool {
  is_between(@x, a.x, b.x) and is_between(@y, a.y, b.y)
}

// The distance going east or west and then north or south, as in a city's blocks.
pub spec fn Point.blocks_to(self, other: Point) -> Int {
  (other.x - @x).abs() + (other.y - @y).abs()
}

spec fn is_between(n: Int, a: Int, b: Int) -> Bool { min(a, b) <= n <= max(a, b) }

// A straight line that includes both of its ends.
pub data Segment { from: Point, to: Point }
pub Segment is Json

pub fn Segment.new(from: Point, to: Point) -> Segment { Segment { from, to } }
pub fn Segment.direction(self) -> Point { @to.minus(@from) }
pub fn Segment.reversed(self) -> Segment { Segment(@to, @from) }

// The same line, whichever end was given first. One that runs north to south starts in the north.
pub fn Segment.west_first(self) -> Segment {
  if (@from.x, @from.y) <= (@to.x, @to.y) { self } else { @reversed() }
}

// Its ends count too.
pub spec fn Segment.passes_through(self, point: Point) -> Bool {
  point.is_between(@from, @to) and (point.x - @from.x) * @south() == (point.y - @from.y) * @east()
}

// How far it runs to the east, and to the south.
pub spec fn Segment.east(self) -> Int { @to.x - @from.x }
pub spec fn Segment.south(self) -> Int { @to.y - @from.y }
pub spec fn Segment.squared_length(self) -> Int { @dot(self) }

pub spec fn Segment.dot(self, other: Segment) -> Int {
  @east() * other.east() + @south() * other.south()
}

// The true length, rounded down.
pub fn Segment.length(self) -> Int {
  claim result >= 0 and result * result <= @squared_length() < (result + 1) * (result + 1)

  @direction().length()
}

pub spec fn Segment.whole_length(self) -> Int { @squared_length().isqrt() }

// Whether this step goes the distance in the same direction as `way`. It may be off by `slack` to
// the east or west, and by as much to the north or south.
pub spec fn Segment.goes_along(self, way: Segment, distance: Int, slack: Int) -> Bool {
  length = way.whole_length()
  if length == 0 { return @to == @from }
  (@east() * length - way.east() * distance).abs() <= slack * length
    and (@south() * length - way.south() * distance).abs() <= slack * length
}

// Whether this step goes the distance straight toward the target, or stops there if that's nearer.
pub spec fn Segment.heads_for(self, target: Point, distance: Int) -> Bool {
  way = Segment(@from, target)
  if way.whole_length() <= distance { @to == target } else { @goes_along(way, distance, 1) }
}

// This may be a millimeter or so off the line.
pub fn Segment.nearest_to(self, point: Point) -> Point {
  along = point.minus(@from).dot(@direction()) / max(@length(), 1)
  @from.toward(@to, max(along, 0))
}

pub fn Segment.distance_to(self, point: Point) -> Int { @nearest_to(point).distance_to(point) }

// A key that sorts the nearest first. Two that share a post are often equally near, and then it
// goes by where they stand, since a player can't see which fence or which end was drawn first.
pub fn Segment.nearness_to(self, point: Point) -> (Int, Int, Int, Int, Int) {
  line = @west_first()
  (line.distance_to(point), line.from.x, line.from.y, line.to.x, line.to.y)
}

// The point is less than `reach` from an end, or from a place between the ends.
pub spec fn Segment.passes_within(self, reach: Int, point: Point) -> Bool {
  (start, end) = (Segment(@from, point), Segment(@to, point))
  is_alongside = start.dot(self) > 0 and end.dot(self) < 0
  min(start.squared_length(), end.squared_length()) < reach * reach
    or (is_alongside and @side_of(point) * @side_of(point) < reach * reach * @squared_length())
}

pub fn Segment.is_within(self, reach: Int, point: Point) -> Bool {
  claim result == @passes_within(reach, point)

  (way, start, end) = (@direction(), point.minus(@from), point.minus(@to))
  if min(start.dot(start), end.dot(end)) < reach * reach { return true }
  if start.dot(way) <= 0 or end.dot(way) >= 0 { return false }
  side = @side_of(point)
  side * side < reach * reach * way.dot(way)
}

// This is positive to the right of the line, negative to its left, and zero on it.
pub fn Segment.side_of(self, point: Point) -> Int {
  (@to.x - @from.x) * (point.y - @from.y) - (@to.y - @from.y) * (point.x - @from.x)
}

// Whether the two have no point in common. Touching at an end isn't clear.
pub fn Segment.is_clear_of(self, other: Segment) -> Bool {
  are_apart(@from.x, @to.x, other.from.x, other.to.x)
    or are_apart(@from.y, @to.y, other.from.y, other.to.y)
    or @is_beside(other)
    or other.is_beside(self)
}

pub fn Segment.touches(self, point: Point) -> Bool {
  claim result == @passes_through(point)

  not @is_clear_of(Segment(point, point))
}

// Whether the numbers from a to b and those from c to d have none in common.
fn are_apart(a: Int, b: Int, c: Int, d: Int) -> Bool {
  max(a, b) < min(c, d) or max(c, d) < min(a, b)
}

fn Segment.is_beside(self, line: Segment) -> Bool {
  (first, second) = (line.side_of(@from), line.side_of(@to))
  (first > 0 and second > 0) or (first < 0 and second < 0)
}

// Whether the point that is s/n of the way along a is also t/n of the way along b.
pub spec fn meet_at(a: Segment, b: Segment, s: Int, t: Int, n: Int) -> Bool {
  n > 0
    and 0 <= s <= n
    and 0 <= t <= n
    and (n - s) * a.from.x + s * a.to.x == (n - t) * b.from.x + t * b.to.x
    and (n - s) * a.from.y + s * a.to.y == (n - t) * b.from.y + t * b.to.y
}

// This ties `is_clear_of` to what crossing means, so that a slip in it can't hide behind the claims
// that use it.
pub proof fn segments_that_meet_are_never_clear(a: Segment, b: Segment, s: Int, t: Int, n: Int) {
  require meet_at(a, b, s, t, n)
  claim not a.is_clear_of(b)

  ranges_overlap(a.from.x, a.to.x, b.from.x, b.to.x, s, t, n)
  ranges_overlap(a.from.y, a.to.y, b.from.y, b.to.y, s, t, n)
  is_not_beside(a, b, s, t, n)
  is_not_beside(b, a, t, s, n)
}

proof fn ranges_overlap(a: Int, b: Int, c: Int, d: Int, s: Int, t: Int, n: Int) {
  require n > 0 and 0 <= s <= n and 0 <= t <= n
  require (n - s) * a + s * b == (n - t) * c + t * d
  claim not are_apart(a, b, c, d)
}

proof fn is_not_beside(a: Segment, b: Segment, s: Int, t: Int, n: Int) {
  require meet_at(a, b, s, t, n)
  claim not a.is_beside(b)

  prove (n - s) * b.side_of(a.from) + s * b.side_of(a.to) == 0
}

// The other half: a check that called every fence a hit would stop toads at thin air.
pub proof fn segments_that_are_not_clear_meet(a: Segment, b: Segment) {
  require not a.is_clear_of(b)
  claim share_a_point(a, b) or share_a_point(b, a)

  n = (b.side_of(a.from) - b.side_of(a.to)).abs()
  if n > 0 {
    prove meet_at(a, b, b.side_of(a.from).abs(), a.side_of(b.from).abs(), n)
  } else {
    // They lie along one line, so an end of one is on the other.
    end_on_segment(a, b, 0)
    end_on_segment(a, b, 1)
    end_on_segment(b, a, 0)
  }
}

spec fn share_a_point(a: Segment, b: Segment) -> Bool {
  any n: Int {
    any s: Int {
      any t: Int { meet_at(a, b, s, t, n) }
    }
  }
}

proof fn end_on_segment(a: Segment, b: Segment, which: Int) {
  require 0 <= which <= 1

  spec end = if which == 0 { b.from } else { b.to }
  spec is_within =
    is_between(end.x, a.from.x, a.to.x) and (a.east() != 0 or is_between(end.y, a.from.y, a.to.y))
  claim if a.side_of(end) == 0 and is_within { share_a_point(a, b) }

  (s, n) = if a.east() != 0 {
    ((end.x - a.from.x).abs(), a.east().abs())
  } else {
    ((end.y - a.from.y).abs(), max(a.south().abs(), 1))
  }

  prove if a.side_of(end) == 0 and is_within { meet_at(a, b, s, which * n, n) }
}
