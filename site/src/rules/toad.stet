// How one toad behaves: it walks straight, follows the fences that it meets, and may give up.
import ./field { meter }
import ./geometry { Point, Segment }

// A toad takes one step, or makes one turn, in each tick.
pub const stride = 200

// It notices a fence this far ahead.
const nose = 450

// It follows this much fence at a shallow angle. Each meter in the open wins a meter back.
pub const full_patience = 12 * meter

// A fence that it meets steeply wears it out this many times as fast.
const steep_strain = 10

// A fence that a toad is following, which points the way that the toad is going.
pub data Guide { fence: Segment, is_shallow: Bool }

// Decides which way a toad turns at a fence. If it's exactly square on, it goes east, or else
// south.
pub fn meet(fence: Segment, heading: Point) -> Guide {
  claim result.fence == fence or result.fence == fence.reversed()
  claim progress(result.fence.from, result.fence.to, heading)
    >= progress(result.fence.to, result.fence.from, heading)

  way = fence.direction()
  is_forward = (way.dot(heading), way.x, way.y) >= (0, 0, 0)
  Guide {
    fence: if is_forward { fence } else { fence.reversed() },
    // Shallow means 60° or less, where the cosine is at least a half.
    is_shallow: 2 * way.dot(heading).abs() >= way.length() * heading.length(),
  }
}

// Of two moves of the same length, the one with more progress is at a smaller angle to the heading.
spec fn progress(from: Point, to: Point, heading: Point) -> Int {
  (to.x - from.x) * heading.x + (to.y - from.y) * heading.y
}

// A player can't see which end of a fence was drawn first, so that must never matter.
pub proof fn either_end_may_come_first(fence: Segment, heading: Point) {
  require field.is_in_field(fence.from) and field.is_in_field(fence.to)
  claim meet(fence, heading).fence == meet(fence.reversed(), heading).fence
}

pub type Toad {
  pub readonly at: Point,
  pub readonly guide: Guide? = none,
  patience: Int = full_patience,
}

pub fn Toad.new(at: Point) -> Toad { Toad { at } }

pub fn Toad.has_given_up(self) -> Bool { @patience <= 0 }

pub fn Toad.leave_fence(edit self) { @guide = none }

// Spends one tick on the way to the target.
pub fn Toad.advance(edit self, target: Point, fences: [Segment]) {
  claim @at == old @at or every fence in fences { Segment(old @at, @at).is_clear_of(fence) }

  // No turn ever sends the toad away from where it wants to be.
  claim if @guide is some(turned) and @guide != old @guide {
    progress(turned.fence.from, turned.fence.to, target.minus(@at)) >= 0
  }

  if @guide is some(guide) and guide.is_behind(@at) { @guide = none }
  step = Segment(@at, @ahead(target, stride))
  glance = Segment(@at, @ahead(target, nose))
  in_the_way = fences.filter(fence => not (step.is_clear_of(fence) and glance.is_clear_of(fence)))
  match in_the_way.min_by(fence => fence.distance_to(step.from)) {
    some(fence) => @guide = meet(fence, target.minus(@at))
    none => @at = step.to
  }

  @patience = match @guide {
    some(guide) => @patience - stride * (if guide.is_shallow { 1 } else { steep_strain })
    none => min(@patience + stride, full_patience)
  }
}

fn Toad.ahead(self, target: Point, distance: Int) -> Point {
  guide = @guide else return @at.toward(target, distance)
  way = guide.fence.direction()

  // Rounding could edge the toad into the fence, so it leans a millimeter away with each step.
  side = guide.fence.side_of(@at).sign()
  lean = Point(-way.y.sign() * side, way.x.sign() * side)
  @at.plus(way.with_length(distance)).plus(lean)
}

fn Guide.is_behind(self, toad: Point) -> Bool { toad.minus(@fence.to).dot(@fence.direction()) > 0 }
