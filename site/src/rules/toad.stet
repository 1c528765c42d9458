// How one toad behaves: it walks straight, follows the fences that it meets, and may give up.
import ./field { meter }
import ./geometry { Point, Segment }

part proofs/toad

// A toad takes one step, or makes one turn, in each tick.
pub const stride = 200

// It notices a fence this far ahead.
const nose = 450

// It follows this much fence at a shallow angle. Each meter in the open wins a meter back.
pub const full_patience = 12 * meter

// A fence that it meets steeply wears it out this many times as fast.
const steep_strain = 10

// A fence that a toad is following, which points the way that the toad is going.
pub data Guide { fence: Segment, is_shallow: Bool }

// Decides which way a toad turns at a fence. If it's exactly square on, it goes east, or else
// south.
pub fn meet(fence: Segment, heading: Point) -> Guide {
  claim result.fence == fence or result.fence == fence.reversed()
  claim progress(result.fence.from, result.fence.to, heading)
    >= progress(result.fence.to, result.fence.from, heading)

  spec gain = progress(result.fence.from, result.fence.to, heading)
  claim if gain == 0 {
    result.fence.east() > 0 or (result.fence.east() == 0 and result.fence.south() >= 0)
  }

  claim result.is_shallow == (2 * gain >= fence.whole_length() * heading.length())

  way = fence.direction()
  is_forward = (way.dot(heading), way.x, way.y) >= (0, 0, 0)
  Guide {
    fence: if is_forward { fence } else { fence.reversed() },
    // Shallow means 60° or less, where the cosine is at least a half.
    is_shallow: 2 * way.dot(heading).abs() >= way.length() * heading.length(),
  }
}

// Of two moves of the same length, the one with more progress is at a smaller angle to the heading.
spec fn progress(from: Point, to: Point, heading: Point) -> Int {
  (to.x - from.x) * heading.x + (to.y - from.y) * heading.y
}

// A player can't see which end of a fence was drawn first, so that must never matter.
pub proof fn either_end_may_come_first(fence: Segment, heading: Point) {
  require field.is_in_field(fence.from) and field.is_in_field(fence.to)
  claim meet(fence, heading).fence == meet(fence.reversed(), heading).fence
}

pub type Toad {
  pub readonly at: Point,
  pub readonly guide: Guide? = none,
  pub readonly patience: Int = full_patience,
}

pub fn Toad.new(at: Point) -> Toad { Toad { at } }

pub fn Toad.has_given_up(self) -> Bool { @patience <= 0 }

pub fn Toad.leave_fence(edit self) { @guide = none }

// The whole rule for one tick. A toad either walks on, or turns at a fence that's in its way.
pub spec fn is_tick(before: Toad, after: Toad, target: Point, fences: [Segment]) -> Bool {
  has_turned = any fence in fences {
    is_in_the_way(fence, before, target) and turns_at(fence, before, after, target)
  }

  (walks_on(before, after, target) or has_turned) and tires(before, after)
}

// It goes 20 cm along the fence that it has turned to, or with none, straight for its target.
spec fn walks_on(before: Toad, after: Toad, target: Point) -> Bool {
  after.guide == before.kept_guide()
    and is_ahead(Segment(before.at, after.at), after.guide, target, 200)
}

// It keeps to a fence until it's past the end.
spec fn Toad.kept_guide(self) -> Guide? {
  guide = @guide else return none
  if Segment(guide.fence.to, @at).dot(guide.fence) > 0 { none } else { @guide }
}

spec fn is_ahead(step: Segment, guide: Guide?, target: Point, distance: Int) -> Bool {
  match guide {
    some(followed) => step.goes_along(followed.fence, distance, 2)
    none => step.heads_for(target, distance)
  }
}

// Its next step would touch the fence, or else the next 45 cm would.
spec fn is_in_the_way(fence: Segment, toad: Toad, target: Point) -> Bool {
  any path: Segment {
    path.from == toad.at
      and not path.is_clear_of(fence)
      and (is_ahead(path, toad.kept_guide(), target, 200)
        or is_ahead(path, toad.kept_guide(), target, 450))
  }
}

// It stays where it is, and faces whichever way along the fence is closer to its heading. If
// neither is, it faces east, or else south.
spec fn turns_at(fence: Segment, before: Toad, after: Toad, target: Point) -> Bool {
  guide = after.guide else return false
  heading = Segment(before.at, target)
  after.at == before.at
    and (guide.fence == fence or guide.fence == fence.reversed())
    and guide.fence.dot(heading) >= 0
    and (guide.fence.dot(heading) > 0 or (guide.fence.east(), guide.fence.south()) >= (0, 0))
    and guide.is_shallow
      == (2 * guide.fence.dot(heading) >= fence.whole_length() * heading.whole_length())
}

// Its patience lasts for 12 m of a shallow fence or a tenth of that of a steep one, and comes back
// in the open.
pub spec fn tires(before: Toad, after: Toad) -> Bool {
  after.patience == match after.guide {
    some(guide) => before.patience - if guide.is_shallow { 200 } else { 2000 }
    none => min(before.patience + 200, 12_000)
  }
}

// A toad stays close to the fence that it follows, though rounding lets it drift as it tires.
pub spec fn Toad.hugs_fence(self) -> Bool {
  gap = 455 + 3 * ((full_patience - @patience) / stride)
  @patience <= full_patience
    and if @guide is some(guide) {
      field.is_sound_barrier(guide.fence) and is_alongside(guide.fence, @at, gap)
    }
}

// The point is within the gap of the fence's line, and no further than that to the north or south
// behind its first post.
spec fn is_alongside(fence: Segment, point: Point, gap: Int) -> Bool {
  fence.side_of(point).abs() <= gap * fence.whole_length()
    and (fence.south() < 0 or point.y >= fence.from.y - gap)
    and (fence.south() > 0 or point.y <= fence.from.y + gap)
}

spec fn is_within_a_verge(fence: Segment, point: Point) -> Bool {
  (first, second) = (fence.from.y, fence.to.y)
  min(first, second) - field.verge <= point.y <= max(first, second) + field.verge
}

// Spends one tick on the way to the target.
pub fn Toad.advance(edit self, target: Point, fences: [Segment]) {
  claim @at == old @at or every fence in fences { Segment(old @at, @at).is_clear_of(fence) }

  // No turn ever sends the toad away from where it wants to be.
  claim if @guide is some(turned) and @guide != old @guide {
    progress(turned.fence.from, turned.fence.to, target.minus(@at)) >= 0
  }

  claim is_tick(old self, self, target, fences)

  // It never leaps, and it meets no fence that is wholly north or south of its way.
  claim (@at.x - old @at.x).abs() <= 202 and (@at.y - old @at.y).abs() <= 202 by {
    never_leaps(old self, self, target, fences)
  }

  claim if @guide is none { @at.is_between(old @at, target) }
  claim if @guide is none and @at != target {
    @at.blocks_to(target) <= (old @at).blocks_to(target) - 198
  } by {
    gains_ground(Segment(old @at, @at), target)
  }

  claim if old @guide is none and every fence in fences {
    max(fence.from.y, fence.to.y) < min(old @at.y, target.y)
      or min(fence.from.y, fence.to.y) > max(old @at.y, target.y)
  } {
    @guide is none
  }

  // This is why no fence can lead a toad onto the road.
  claim if (old self).hugs_fence() and every fence in fences { field.is_sound_barrier(fence) } {
    @hugs_fence()
      and if @guide is some(guide) and not (old self).has_given_up() {
        is_within_a_verge(guide.fence, @at)
      }
  } by {
    stays_by_its_fence(old self, self, target, fences)
  }

  if @guide is some(guide) and guide.is_behind(@at) { @guide = none }
  prove @guide == (old self).kept_guide()
  step = Segment(@at, @ahead(target, stride))
  glance = Segment(@at, @ahead(target, nose))
  in_the_way = fences.filter(fence => not (step.is_clear_of(fence) and glance.is_clear_of(fence)))
  match in_the_way.min_by(fence => fence.nearness_to(step.from)) {
    some(fence) => {
      prove fences.has(fence) and is_in_the_way(fence, old self, target)
      @guide = meet(fence, target.minus(@at))
      prove turns_at(fence, old self, self, target)
    }
    none => @at = step.to
  }

  @patience = match @guide {
    some(guide) => @patience - stride * (if guide.is_shallow { 1 } else { steep_strain })
    none => min(@patience + stride, full_patience)
  }
}

fn Toad.ahead(self, target: Point, distance: Int) -> Point {
  require distance >= 0
  claim is_ahead(Segment(@at, result), @guide, target, distance)
  claim if @guide is none { result.is_between(@at, target) }

  guide = @guide else return @at.toward(target, distance)
  way = guide.fence.direction()

  // Rounding could edge the toad into the fence, so it leans a millimeter away with each step.
  // One that meets the fence end on is on neither side, and passes to the right.
  side = if guide.fence.side_of(@at) < 0 { -1 } else { 1 }
  lean = Point(-way.y.sign() * side, way.x.sign() * side)
  @at.plus(way.with_length(distance)).plus(lean)
}

fn Guide.is_behind(self, toad: Point) -> Bool { toad.minus(@fence.to).dot(@fence.direction()) > 0 }
