// Why a barrier can't lead a toad further than a verge's width to its north or south. The toad
// meets it within a nose, drifts by at most 3 mm with each step, and overshoots its end by a
// stride. From there it may go straight to a place that's closer to the post than that.
part of toad

// A toad turns no further than this from a barrier's line. That's the 450 mm that it looks ahead,
// and 5 more because the look and the barrier's length are both rounded.
const turning_gap = 455

// Each step along a barrier may be 2 mm off on each axis, which is under this much to one side.
const drift_per_step = 3

// Patience lasts for 60 steps along a barrier, so this is the furthest that a toad drifts.
const widest_gap = turning_gap + 60 * drift_per_step

spec fn gap_at(patience: Int) -> Int {
  turning_gap + drift_per_step * ((full_patience - patience) / stride)
}

spec fn Course.barrier(self) -> Segment? {
  match self {
    :straight => none
    :along(guide) => guide.barrier
    :round(barrier, _) => barrier
  }
}

// A toad stays close to the barrier that it follows, though rounding lets it drift as it tires.
pub spec fn Toad.hugs_barrier(self) -> Bool {
  @patience <= full_patience and match @course {
    :straight => true
    :along(guide) =>
      @is_close_to(guide.barrier) and is_alongside(guide.barrier, @at, gap_at(@patience))
    :round(barrier, bend) => @is_close_to(barrier) and is_within_a_verge(barrier, bend)
  }
}

spec fn Toad.is_close_to(self, barrier: Segment) -> Bool {
  field.is_sound_barrier(barrier) and (@has_given_up() or is_within_a_verge(barrier, @at))
}

// The point is within the gap of the barrier's line, and no further than that to the north or south
// behind its first post.
spec fn is_alongside(barrier: Segment, point: Point, gap: Int) -> Bool {
  barrier.side_of(point).abs() <= gap * barrier.whole_length()
    and (barrier.south() < 0 or point.y >= barrier.from.y - gap)
    and (barrier.south() > 0 or point.y <= barrier.from.y + gap)
}

spec fn is_within_a_verge(barrier: Segment, point: Point) -> Bool {
  (first, second) = (barrier.from.y, barrier.to.y)
  min(first, second) - field.verge <= point.y <= max(first, second) + field.verge
}

proof fn stays_by_its_barrier(before: Toad, after: Toad, target: Point, barriers: [Segment]) {
  require is_tick(before, after, target, barriers) and before.hugs_barrier()
  require if after.course is :round(_, bend) { after.at.is_between(before.at, bend) }
  require every barrier in barriers { field.is_sound_barrier(barrier) }
  claim after.hugs_barrier()
  claim if after.course.barrier() is some(barrier) and not before.has_given_up() {
    is_within_a_verge(barrier, after.at)
  }

  :along(guide) = after.course else return
  gap = gap_at(before.patience)
  next_gap = gap_at(after.patience)
  if walks_on(before, after, target) {
    step = Segment(before.at, after.at)
    drifts_slowly(guide.barrier, step, gap)
    mul_monotonic(gap + drift_per_step, next_gap, guide.barrier.whole_length())
    if not before.has_given_up() {
      mul_monotonic(gap, widest_gap, guide.barrier.whole_length())
      overshoots_little(guide.barrier, step)
    }
  } else {
    prove every barrier in barriers {
      every kept: Course {
        every path: Segment {
          every distance in [stride, nose] {
            if keeps_to(kept, before, target)
                and is_ahead(path, kept, target, distance)
                and not path.is_clear_of(barrier) {
              is_alongside(barrier, path.from, turning_gap)
                and is_alongside(barrier.reversed(), path.from, turning_gap)
            }
          }
        }
      }
    } by {
      meets_within_a_nose(barrier, path, kept, target, distance)
    }

    prove is_alongside(guide.barrier, after.at, turning_gap)
      and is_alongside(guide.barrier.reversed(), after.at, turning_gap)
    mul_monotonic(turning_gap, next_gap, guide.barrier.whole_length())
  }
}

proof fn meets_within_a_nose(
  barrier: Segment,
  path: Segment,
  course: Course,
  target: Point,
  distance: Int,
) {
  require 0 <= distance <= nose and is_ahead(path, course, target, distance)
  require if course is :along(guide) { guide.barrier.whole_length() >= 500 }
  require barrier.whole_length() >= 500
  claim if not path.is_clear_of(barrier) {
    is_alongside(barrier, path.from, turning_gap)
      and is_alongside(barrier.reversed(), path.from, turning_gap)
  }

  way = way_ahead(path.from, course, target)
  if way.whole_length() > distance { rounding_adds_little(path, way, distance) }

  // Rounding adds at most 4 mm to a nose of 450.
  prove path.squared_length() <= 454 * 454
  prove path.south().abs() <= 454
  length = barrier.whole_length()
  product_is_bounded(barrier.east(), -barrier.south(), length + 1, path.south(), path.east(), 454)

  // A path that meets the barrier has its ends on either side, so neither is further off than this.
  prove (barrier.side_of(path.to) - barrier.side_of(path.from)).abs() <= turning_gap * length
}

spec fn way_ahead(at: Point, course: Course, target: Point) -> Segment {
  match course {
    :straight => Segment(at, target)
    :along(guide) => guide.barrier
    :round(_, bend) => Segment(at, bend)
  }
}

proof fn rounding_adds_little(step: Segment, way: Segment, distance: Int) {
  require 0 <= distance < way.whole_length() and step.goes_along(way, distance, 2)
  claim step.squared_length() <= (distance + 4) * (distance + 4)

  length = way.whole_length()
  east = step.east() * length - way.east() * distance
  south = step.south() * length - way.south() * distance
  squares_keep_order(east, 2 * length)
  squares_keep_order(south, 2 * length)
  product_is_bounded(way.east(), way.south(), length + 1, east, south, 3 * length)
  mul_monotonic(way.squared_length(), (length + 1) * (length + 1), distance * distance)
  reach = distance * (length + 1) + 3 * length
  prove step.squared_length() * length * length <= reach * reach
}

proof fn drifts_slowly(barrier: Segment, step: Segment, gap: Int) {
  require barrier.whole_length() >= 500 and step.goes_along(barrier, stride, 2)
  require is_alongside(barrier, step.from, gap)
  claim is_alongside(barrier, step.to, gap + drift_per_step)

  length = barrier.whole_length()
  east = step.east() * length - barrier.east() * stride
  south = step.south() * length - barrier.south() * stride
  drift = barrier.side_of(step.to) - barrier.side_of(step.from)
  squares_keep_order(east, 2 * length)
  squares_keep_order(south, 2 * length)
  product_is_bounded(barrier.east(), -barrier.south(), length + 1, south, east, 3 * length - 3)
  prove drift * length == barrier.east() * south - barrier.south() * east
  prove drift.abs() <= 3 * length

  // Only rounding can take it back toward the first post.
  prove (barrier.south() < 0 or step.south() >= -2) and (barrier.south() > 0 or step.south() <= 2)
}

// A stride at right angles to the widest gap ends 666 mm from the post, and rounding adds 4.
proof fn overshoots_little(barrier: Segment, step: Segment) {
  require barrier.whole_length() >= 500 and step.goes_along(barrier, stride, 2)
  require is_alongside(barrier, step.from, widest_gap)
    and Segment(barrier.to, step.from).dot(barrier) <= 0
  claim is_within_a_verge(barrier, step.to)

  length = barrier.whole_length()
  beyond = Segment(barrier.to, step.from)
  (east, south) = (barrier.east().abs(), barrier.south().abs())
  ahead = if barrier.south() < 0 { -beyond.south() } else { beyond.south() }
  side = barrier.side_of(step.from)
  prove beyond.south() * barrier.squared_length()
    == beyond.dot(barrier) * barrier.south() + side * barrier.east()
  prove (side * barrier.east()).abs() <= widest_gap * length * east
  prove ahead * barrier.squared_length() <= widest_gap * length * east
  prove ahead * length * length <= widest_gap * length * east
  product_is_bounded(east, south, length + 1, widest_gap, stride, 666)
  rise = if barrier.south() < 0 { -step.south() } else { step.south() }
  prove (ahead + rise) * length <= 670 * length
  prove ahead + rise <= 670 and rise >= -2
}

// The Cauchy–Schwarz inequality: (a, b) is no longer than m, and (c, d) no longer than n.
proof fn product_is_bounded(a: Int, b: Int, m: Int, c: Int, d: Int, n: Int) {
  require m >= 0 and a * a + b * b <= m * m
  require n >= 0 and c * c + d * d <= n * n
  claim (a * c + b * d).abs() <= m * n

  (dot, cross) = (a * c + b * d, a * d - b * c)
  prove cross * cross >= 0
  mul_monotonic(a * a + b * b, m * m, c * c + d * d)
  squares_keep_order(dot, m * n)
}

proof fn squares_keep_order(n: Int, limit: Int) {
  require limit >= 0
  claim (n.abs() <= limit) == (n * n <= limit * limit)
}

proof fn never_leaps(before: Toad, after: Toad, target: Point, barriers: [Segment]) {
  require is_tick(before, after, target, barriers)
  claim (after.at.x - before.at.x).abs() <= longest_step
    and (after.at.y - before.at.y).abs() <= longest_step

  way = way_ahead(before.at, after.course, target)

  // Neither side of the way is longer than the way itself.
  squares_keep_order(way.whole_length() + 1, way.east().abs())
  squares_keep_order(way.whole_length() + 1, way.south().abs())
  prove way.east().abs() <= way.whole_length() and way.south().abs() <= way.whole_length()
  step = Segment(before.at, after.at)
  prove if step.goes_along(way, stride, 2) {
    step.east().abs() <= longest_step and step.south().abs() <= longest_step
  }
}

proof fn gains_ground(step: Segment, target: Point) {
  require step.heads_for(target, stride) and step.to != target
  claim step.from.blocks_to(step.to) >= least_gain

  way = Segment(step.from, target)
  length = way.whole_length()
  squares_keep_order(length, step.from.blocks_to(target))
  prove (step.east().abs() + step.south().abs()) * length >= least_gain * length
}

// A stride along a barrier goes further along it than rounding can take it to either side.
proof fn points_onward(barrier: Segment, x: Int, y: Int) {
  require barrier.whole_length() >= 500
  require x == barrier.east() * stride / barrier.whole_length()
  require y == barrier.south() * stride / barrier.whole_length()
  claim x.abs() <= stride and y.abs() <= stride
  claim (barrier.east() * y - barrier.south() * x).abs() < barrier.east() * x + barrier.south() * y

  length = barrier.whole_length()
  squares_keep_order(length + 1, barrier.east().abs())
  prove barrier.east().abs() <= length and barrier.south().abs() <= length
  (east, south) = (x * length - barrier.east() * stride, y * length - barrier.south() * stride)
  squares_keep_order(east, length)
  squares_keep_order(south, length)
  product_is_bounded(barrier.east(), barrier.south(), length + 1, east, south, 2 * length)
  product_is_bounded(barrier.east(), -barrier.south(), length + 1, south, east, 2 * length)
  (along, across) =
    (barrier.east() * x + barrier.south() * y, barrier.east() * y - barrier.south() * x)
  prove across.abs() <= 3 * length
  prove along * length >= 190 * length * length
}

// A player can't see which end of a barrier was drawn first, so that must never matter.
pub proof fn either_end_may_come_first(barrier: Segment, heading: Point) {
  require field.is_in_field(barrier.from) and field.is_in_field(barrier.to)
  claim meet(barrier, heading).barrier == meet(barrier.reversed(), heading).barrier
}
