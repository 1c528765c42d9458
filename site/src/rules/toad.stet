// How one toad behaves: it walks straight, follows the barriers that it meets, and may give up.
// A barrier is a fence, a stone wall or a joint, and a toad treats them all alike.
import ./field { meter }
import ./geometry { Point, Segment }

part proofs/toad

// A toad takes one step, or makes one turn, in each tick.
pub const stride = 200

// It notices a barrier this far ahead.
const nose = 450

// It follows this much barrier at a shallow angle. Each meter in the open wins a meter back.
pub const full_patience = 12 * meter

// A barrier that it meets steeply wears it out this many times as fast.
const steep_strain = 10

// A straight walk strays by a few millimeters, so one that would pass a post this close may hit it.
const graze = 10

// A barrier that a toad is following, which points the way that the toad is going. Once it's past
// the end, it may have to go round the post, and then `bend` is the place that it's making for.
pub data Guide { barrier: Segment, is_shallow: Bool, bend: Point? = none }

// Decides which way a toad turns at a barrier. If it's exactly square on, it goes east, or else
// south.
pub fn meet(barrier: Segment, heading: Point) -> Guide {
  claim result.barrier == barrier or result.barrier == barrier.reversed()
  claim result.bend is none
  claim progress(result.barrier.from, result.barrier.to, heading)
    >= progress(result.barrier.to, result.barrier.from, heading)

  spec gain = progress(result.barrier.from, result.barrier.to, heading)
  claim if gain == 0 {
    result.barrier.east() > 0 or (result.barrier.east() == 0 and result.barrier.south() >= 0)
  }

  claim result.is_shallow == (2 * gain >= barrier.whole_length() * heading.length())

  way = barrier.direction()
  is_forward = (way.dot(heading), way.x, way.y) >= (0, 0, 0)
  Guide {
    barrier: if is_forward { barrier } else { barrier.reversed() },
    // Shallow means 60° or less, where the cosine is at least a half.
    is_shallow: 2 * way.dot(heading).abs() >= way.length() * heading.length(),
  }
}

// Of two moves of the same length, the one with more progress is at a smaller angle to the heading.
spec fn progress(from: Point, to: Point, heading: Point) -> Int {
  (to.x - from.x) * heading.x + (to.y - from.y) * heading.y
}

// A player can't see which end of a barrier was drawn first, so that must never matter.
pub proof fn either_end_may_come_first(barrier: Segment, heading: Point) {
  require field.is_in_field(barrier.from) and field.is_in_field(barrier.to)
  claim meet(barrier, heading).barrier == meet(barrier.reversed(), heading).barrier
}

pub type Toad {
  pub readonly at: Point,
  pub readonly guide: Guide? = none,
  pub readonly patience: Int = full_patience,
}

pub fn Toad.new(at: Point) -> Toad { Toad { at } }

pub fn Toad.has_given_up(self) -> Bool { @patience <= 0 }

pub fn Toad.leave_barrier(edit self) { @guide = none }

// The whole rule for one tick. A toad either walks on, or turns at a barrier that's in its way.
pub spec fn is_tick(before: Toad, after: Toad, target: Point, barriers: [Segment]) -> Bool {
  has_turned = any barrier in barriers {
    is_in_the_way(barrier, before, target) and turns_at(barrier, before, after, target)
  }

  (walks_on(before, after, target) or has_turned) and tires(before, after)
}

// It goes 20 cm along the barrier that it has turned to, or round its post, or with no barrier,
// straight for its target.
spec fn walks_on(before: Toad, after: Toad, target: Point) -> Bool {
  keeps_to(after.guide, before, target)
    and is_ahead(Segment(before.at, after.at), after.guide, target, 200)
}

// It keeps to a barrier until it's past the end. If that barrier would then be in its way again, it
// keeps to it until it's round the post.
spec fn keeps_to(kept: Guide?, toad: Toad, target: Point) -> Bool {
  guide = toad.guide else return kept is none
  if guide.bend is some(bend) {
    return kept == if toad.at == bend { none } else { toad.guide }
  }

  if Segment(guide.barrier.to, toad.at).dot(guide.barrier) <= 0 { return kept == toad.guide }
  way = Segment(toad.at, target)
  if way.is_clear_of(guide.barrier) and not way.passes_within(10, guide.barrier.to) {
    return kept is none
  }

  kept is some(rounding)
    and rounding.barrier == guide.barrier
    and rounding.bend is some(bend)
    and is_round_the_post(bend, guide.barrier, target)
}

// The place is close to the post, beyond the barrier's end, and on the target's side of it.
spec fn is_round_the_post(bend: Point, barrier: Segment, target: Point) -> Bool {
  way = Segment(barrier.to, bend)
  if barrier.whole_length() >= 500 {
    way.east().abs() <= 400
      and way.south().abs() <= 400
      and way.dot(barrier) > 0
      and (barrier.side_of(target) <= 0 or barrier.side_of(bend) > 0)
      and (barrier.side_of(target) >= 0 or barrier.side_of(bend) < 0)
  }
}

spec fn is_ahead(step: Segment, guide: Guide?, target: Point, distance: Int) -> Bool {
  match guide {
    some(followed) if followed.bend is some(bend) => step.heads_for(bend, distance)
    some(followed) => step.goes_along(followed.barrier, distance, 2)
    none => step.heads_for(target, distance)
  }
}

// Its next step would touch the barrier, or else the next 45 cm would.
spec fn is_in_the_way(barrier: Segment, toad: Toad, target: Point) -> Bool {
  any kept: Guide? {
    keeps_to(kept, toad, target) and any path: Segment {
      path.from == toad.at
        and not path.is_clear_of(barrier)
        and (is_ahead(path, kept, target, 200) or is_ahead(path, kept, target, 450))
    }
  }
}

// It stays where it is, and faces whichever way along the barrier is closer to its heading. If
// neither is, it faces east, or else south.
spec fn turns_at(barrier: Segment, before: Toad, after: Toad, target: Point) -> Bool {
  guide = after.guide else return false
  heading = Segment(before.at, target)
  after.at == before.at
    and guide.bend is none
    and (guide.barrier == barrier or guide.barrier == barrier.reversed())
    and guide.barrier.dot(heading) >= 0
    and (guide.barrier.dot(heading) > 0 or (guide.barrier.east(), guide.barrier.south()) >= (0, 0))
    and guide.is_shallow
      == (2 * guide.barrier.dot(heading) >= barrier.whole_length() * heading.whole_length())
}

// Its patience lasts for 12 m of a shallow barrier or a tenth of that of a steep one, and comes
// back in the open. Going round a post costs none, so a toad that gets past an end gets round it.
pub spec fn tires(before: Toad, after: Toad) -> Bool {
  after.patience == match after.guide {
    some(guide) if guide.bend is not none => before.patience
    some(guide) => before.patience - if guide.is_shallow { 200 } else { 2000 }
    none => min(before.patience + 200, 12_000)
  }
}

// A toad stays close to the barrier that it follows, though rounding lets it drift as it tires.
pub spec fn Toad.hugs_barrier(self) -> Bool {
  gap = 455 + 3 * ((full_patience - @patience) / stride)
  @patience <= full_patience
    and if @guide is some(guide) {
      field.is_sound_barrier(guide.barrier)
        and (@has_given_up() or is_within_a_verge(guide.barrier, @at))
        and match guide.bend {
          some(bend) => is_within_a_verge(guide.barrier, bend)
          none => is_alongside(guide.barrier, @at, gap)
        }
    }
}

// The point is within the gap of the barrier's line, and no further than that to the north or south
// behind its first post.
spec fn is_alongside(barrier: Segment, point: Point, gap: Int) -> Bool {
  barrier.side_of(point).abs() <= gap * barrier.whole_length()
    and (barrier.south() < 0 or point.y >= barrier.from.y - gap)
    and (barrier.south() > 0 or point.y <= barrier.from.y + gap)
}

spec fn is_within_a_verge(barrier: Segment, point: Point) -> Bool {
  (first, second) = (barrier.from.y, barrier.to.y)
  min(first, second) - field.verge <= point.y <= max(first, second) + field.verge
}

// Spends one tick on the way to the target.
pub fn Toad.advance(edit self, target: Point, barriers: [Segment]) {
  claim @at == old @at or every barrier in barriers { Segment(old @at, @at).is_clear_of(barrier) }

  // No turn ever sends the toad away from where it wants to be.
  claim if @guide is some(turned) and turned.bend is none and @guide != old @guide {
    progress(turned.barrier.from, turned.barrier.to, target.minus(@at)) >= 0
  }

  claim is_tick(old self, self, target, barriers)

  // It never leaps, and it meets no barrier that is wholly north or south of its way.
  claim (@at.x - old @at.x).abs() <= 202 and (@at.y - old @at.y).abs() <= 202 by {
    never_leaps(old self, self, target, barriers)
  }

  claim if @guide is none { @at.is_between(old @at, target) }
  claim if @guide is none and @at != target {
    @at.blocks_to(target) <= (old @at).blocks_to(target) - 198
  } by {
    gains_ground(Segment(old @at, @at), target)
  }

  claim if old @guide is none and every barrier in barriers {
    max(barrier.from.y, barrier.to.y) < min(old @at.y, target.y)
      or min(barrier.from.y, barrier.to.y) > max(old @at.y, target.y)
  } {
    @guide is none
  }

  // This is why no barrier can lead a toad onto the road.
  claim if (old self).hugs_barrier()
      and every barrier in barriers { field.is_sound_barrier(barrier) } {
    @hugs_barrier()
      and if @guide is some(guide) and not (old self).has_given_up() {
        is_within_a_verge(guide.barrier, @at)
      }
  } by {
    stays_by_its_barrier(old self, self, target, barriers)
  }

  if @guide is some(guide) { @guide = guide.kept_at(@at, target) }
  prove keeps_to(@guide, old self, target)
  step = Segment(@at, @ahead(target, stride))
  glance = Segment(@at, @ahead(target, nose))
  in_the_way =
    barriers.filter(barrier => not (step.is_clear_of(barrier) and glance.is_clear_of(barrier)))
  match in_the_way.min_by(barrier => barrier.nearness_to(step.from)) {
    some(barrier) => {
      prove barriers.has(barrier) and is_in_the_way(barrier, old self, target)
      @guide = meet(barrier, target.minus(@at))
      prove turns_at(barrier, old self, self, target)
    }
    none => @at = step.to
  }

  @patience = match @guide {
    some(guide) if guide.bend is not none => @patience
    some(guide) => @patience - stride * (if guide.is_shallow { 1 } else { steep_strain })
    none => min(@patience + stride, full_patience)
  }
}

fn Toad.ahead(self, target: Point, distance: Int) -> Point {
  require distance >= 0
  claim is_ahead(Segment(@at, result), @guide, target, distance)
  claim if @guide is none { result.is_between(@at, target) }
  claim if @guide?.bend is some(bend) { result.is_between(@at, bend) }

  guide = @guide else return @at.toward(target, distance)
  if guide.bend is some(bend) { return @at.toward(bend, distance) }
  way = guide.barrier.direction()

  // Rounding could edge the toad into the barrier, so it leans a millimeter away with each step.
  // One that meets the barrier end on is on neither side, and passes to the right.
  side = if guide.barrier.side_of(@at) < 0 { -1 } else { 1 }
  lean = Point(-way.y.sign() * side, way.x.sign() * side)
  @at.plus(way.with_length(distance)).plus(lean)
}

fn Guide.kept_at(self, toad: Point, target: Point) -> Guide? {
  if @bend is some(bend) {
    return if toad == bend { none } else { self }
  }

  if toad.minus(@barrier.to).dot(@barrier.direction()) <= 0 { return self }
  way = Segment(toad, target)
  if way.is_clear_of(@barrier) and not way.is_within(graze, @barrier.to) { return none }
  Guide { ..self, bend: round_the_post(@barrier, target) }
}

// A stride beyond the post and a stride to the target's side, from where the barrier is in the way
// no more.
fn round_the_post(barrier: Segment, target: Point) -> Point {
  claim is_round_the_post(result, barrier, target)

  onward = barrier.direction().with_length(stride)
  proof if barrier.whole_length() >= 500 { points_onward(barrier, onward.x, onward.y) }
  side = barrier.side_of(target).sign()
  barrier.to.plus(onward).plus(Point(-onward.y * side, onward.x * side))
}
