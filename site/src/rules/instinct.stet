// The rules for one tick of a toad's night, in the words that the claims use. None of this runs,
// and it's written apart from `Toad.advance`, with its own numbers, so that a slip there can't
// change it too.
import ./geometry { Point, Segment }
import ./toad { Course, Toad }

// A step is 200 mm. On each axis, rounding can add a millimeter, and so can leaning away from a
// barrier.
pub const longest_step = 202

// A step in the open gains at least this much, counting east or west and north or south together.
// That's its 200 mm, less the millimeter that rounding can take from each axis.
pub const least_gain = 198

// The whole rule for one tick. A toad either walks on, or turns at a barrier that's in its way.
pub spec fn is_tick(before: Toad, after: Toad, target: Point, barriers: [Segment]) -> Bool {
  has_turned = any barrier in barriers {
    is_in_the_way(barrier, before, target) and turns_at(barrier, before, after, target)
  }

  (walks_on(before, after, target) or has_turned) and tires(before, after)
}

// It goes 20 cm along the barrier that it has turned to, or round its post, or with no barrier,
// straight for its target.
pub spec fn walks_on(before: Toad, after: Toad, target: Point) -> Bool {
  keeps_to(after.course, before, target)
    and is_ahead(Segment(before.at, after.at), after.course, target, 200)
}

// It keeps to a barrier until it's past the end. If that barrier would then be in its way again, it
// keeps to it until it's round the post.
pub spec fn keeps_to(kept: Course, toad: Toad, target: Point) -> Bool {
  match toad.course {
    :straight => kept == :straight
    :along(guide) if Segment(guide.barrier.to, toad.at).dot(guide.barrier) <= 0 =>
      kept == toad.course
    :along(guide) => passes_end(kept, guide.barrier, Segment(toad.at, target))
    :round(_, bend) => kept == if toad.at == bend { :straight } else { toad.course }
  }
}

spec fn passes_end(kept: Course, barrier: Segment, way: Segment) -> Bool {
  if way.is_clear_of(barrier) and not way.passes_within(10, barrier.to) { return kept == :straight }
  kept is :round(rounded, bend) and rounded == barrier and is_round_the_post(bend, barrier, way.to)
}

// The place is close to the post, beyond the barrier's end, and on the target's side of it.
pub spec fn is_round_the_post(bend: Point, barrier: Segment, target: Point) -> Bool {
  way = Segment(barrier.to, bend)
  if barrier.whole_length() >= 500 {
    way.east().abs() <= 400
      and way.south().abs() <= 400
      and way.dot(barrier) > 0
      and (barrier.side_of(target) <= 0 or barrier.side_of(bend) > 0)
      and (barrier.side_of(target) >= 0 or barrier.side_of(bend) < 0)
  }
}

pub spec fn is_ahead(step: Segment, course: Course, target: Point, distance: Int) -> Bool {
  match course {
    :straight => step.heads_for(target, distance)
    :along(guide) => step.goes_along(guide.barrier, distance, 2)
    :round(_, bend) => step.heads_for(bend, distance)
  }
}

// Its next step would touch the barrier, or else the next 45 cm would.
pub spec fn is_in_the_way(barrier: Segment, toad: Toad, target: Point) -> Bool {
  any kept: Course {
    keeps_to(kept, toad, target) and any path: Segment {
      path.from == toad.at
        and not path.is_clear_of(barrier)
        and (is_ahead(path, kept, target, 200) or is_ahead(path, kept, target, 450))
    }
  }
}

// It stays where it is, and faces whichever way along the barrier is closer to its heading. If
// neither is, it faces east, or else south.
pub spec fn turns_at(barrier: Segment, before: Toad, after: Toad, target: Point) -> Bool {
  :along(guide) = after.course else return false
  heading = Segment(before.at, target)
  after.at == before.at
    and (guide.barrier == barrier or guide.barrier == barrier.reversed())
    and guide.barrier.dot(heading) >= 0
    and (guide.barrier.dot(heading) > 0 or (guide.barrier.east(), guide.barrier.south()) >= (0, 0))
    and guide.is_shallow
      == (2 * guide.barrier.dot(heading) >= barrier.whole_length() * heading.whole_length())
}

// Its patience lasts for 12 m of a shallow barrier or a tenth of that of a steep one, and comes
// back in the open. Going round a post costs none, so a toad that gets past an end gets round it.
pub spec fn tires(before: Toad, after: Toad) -> Bool {
  after.patience == match after.course {
    :straight => min(before.patience + 200, 12_000)
    :along(guide) => before.patience - if guide.is_shallow { 200 } else { 2000 }
    :round(_, _) => before.patience
  }
}

// Of two moves of the same length, the one with more progress is at a smaller angle to the heading.
pub spec fn progress(from: Point, to: Point, heading: Point) -> Int {
  (to.x - from.x) * heading.x + (to.y - from.y) * heading.y
}
