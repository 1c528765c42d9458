// How one toad behaves: it walks straight, follows the barriers that it meets, and may give up.
// A barrier is a fence, a stone wall or a joint, and a toad treats them all alike.
// instinct.stet has the rules that each tick is proved to keep.
import ./field { meter }
import ./geometry { Point, Segment }
import ./instinct {
  is_ahead, is_in_the_way, is_round_the_post, is_tick, keeps_to, least_gain, longest_step, progress,
  turns_at, walks_on,
}

part proofs/toad

// A toad takes one step, or makes one turn, in each tick.
pub const stride = 200

// It notices a barrier this far ahead.
const nose = 450

// It follows this much barrier at a shallow angle. Each meter in the open wins a meter back.
pub const full_patience = 12 * meter

// A barrier that it meets steeply wears it out this many times as fast.
const steep_strain = 10

// A straight walk strays by a few millimeters, so one that would pass a post this close may hit it.
const graze = 10

// A barrier that a toad is following, which points the way that the toad is going.
pub data Guide { barrier: Segment, is_shallow: Bool }

pub type Course =
  // It's in the open, and heads for its target.
  | straight
  | along(Guide)
  // It has passed the barrier's end, and makes for the bend so as to get round the post.
  | round(barrier: Segment, bend: Point)

pub type Toad {
  pub readonly at: Point,
  pub readonly course: Course = :straight,
  pub readonly patience: Int = full_patience,
}

pub fn Toad.new(at: Point) -> Toad { Toad { at } }

pub fn Toad.has_given_up(self) -> Bool { @patience <= 0 }

pub fn Toad.leave_barrier(edit self) { @course = :straight }

// Spends one tick on the way to the target.
pub fn Toad.advance(edit self, target: Point, barriers: [Segment]) {
  claim @at == old @at or every barrier in barriers { Segment(old @at, @at).is_clear_of(barrier) }
  claim is_tick(old self, self, target, barriers)

  // It never leaps, and it meets no barrier that is wholly north or south of its way.
  claim (@at.x - old @at.x).abs() <= longest_step and (@at.y - old @at.y).abs() <= longest_step by {
    never_leaps(old self, self, target, barriers)
  }

  claim if @course == :straight { @at.is_between(old @at, target) }
  claim if @course == :straight and @at != target {
    @at.blocks_to(target) <= (old @at).blocks_to(target) - least_gain
  } by {
    gains_ground(Segment(old @at, @at), target)
  }

  claim if old @course == :straight and every barrier in barriers {
    max(barrier.from.y, barrier.to.y) < min(old @at.y, target.y)
      or min(barrier.from.y, barrier.to.y) > max(old @at.y, target.y)
  } {
    @course == :straight
  }

  // This is why no barrier can lead a toad onto the road.
  claim if (old self).hugs_barrier()
      and every barrier in barriers { field.is_sound_barrier(barrier) } {
    @hugs_barrier()
      and if @course.barrier() is some(barrier) and not (old self).has_given_up() {
        is_within_a_verge(barrier, @at)
      }
  } by {
    stays_by_its_barrier(old self, self, target, barriers)
  }

  @course = @next_course(target)
  prove keeps_to(@course, old self, target)
  step = Segment(@at, @ahead(target, stride))
  glance = Segment(@at, @ahead(target, nose))
  in_the_way =
    barriers.filter(barrier => not (step.is_clear_of(barrier) and glance.is_clear_of(barrier)))
  match in_the_way.min_by(barrier => barrier.nearness_to(step.from)) {
    some(barrier) => {
      prove barriers.has(barrier) and is_in_the_way(barrier, old self, target)
      @course = :along(meet(barrier, target.minus(@at)))
      prove turns_at(barrier, old self, self, target)
    }
    none => @at = step.to
  }

  match @course {
    :straight => @patience = min(@patience + stride, full_patience)
    :along(guide) => @patience -= stride * (if guide.is_shallow { 1 } else { steep_strain })
    :round(_, _) => {}
  }
}

// The course that it takes from here, unless something is in its way.
fn Toad.next_course(self, target: Point) -> Course {
  match @course {
    :along(guide) if @is_past(guide.barrier) => course_from_end(guide.barrier, Segment(@at, target))
    :round(_, bend) if @at == bend => :straight
    else => @course
  }
}

fn Toad.is_past(self, barrier: Segment) -> Bool {
  @at.minus(barrier.to).dot(barrier.direction()) > 0
}

fn course_from_end(barrier: Segment, way: Segment) -> Course {
  if way.is_clear_of(barrier) and not way.is_within(graze, barrier.to) { return :straight }
  :round(barrier, round_the_post(barrier, way.to))
}

// A stride beyond the post and a stride to the target's side, from where the barrier is in the way
// no more.
fn round_the_post(barrier: Segment, target: Point) -> Point {
  claim is_round_the_post(result, barrier, target)

  onward = barrier.direction().with_length(stride)
  proof if barrier.whole_length() >= 500 { points_onward(barrier, onward.x, onward.y) }
  side = barrier.side_of(target).sign()
  barrier.to.plus(onward).plus(Point(-onward.y * side, onward.x * side))
}

fn Toad.ahead(self, target: Point, distance: Int) -> Point {
  require distance >= 0
  claim is_ahead(Segment(@at, result), @course, target, distance)
  claim if @course == :straight { result.is_between(@at, target) }
  claim if @course is :round(_, bend) { result.is_between(@at, bend) }

  match @course {
    :straight => @at.toward(target, distance)
    :along(guide) => ahead_along(guide.barrier, @at, distance)
    :round(_, bend) => @at.toward(bend, distance)
  }
}

// Rounding could edge the toad into the barrier, so it leans a millimeter away with each step. One
// that meets the barrier end on is on neither side, and passes to the right.
fn ahead_along(barrier: Segment, from: Point, distance: Int) -> Point {
  way = barrier.direction()
  side = if barrier.side_of(from) < 0 { -1 } else { 1 }
  lean = Point(-way.y.sign() * side, way.x.sign() * side)
  from.plus(way.with_length(distance)).plus(lean)
}

// Decides which way a toad turns at a barrier. If it's exactly square on, it goes east, or else
// south.
pub fn meet(barrier: Segment, heading: Point) -> Guide {
  claim result.barrier == barrier or result.barrier == barrier.reversed()
  claim progress(result.barrier.from, result.barrier.to, heading)
    >= progress(result.barrier.to, result.barrier.from, heading)

  spec gain = progress(result.barrier.from, result.barrier.to, heading)
  claim if gain == 0 {
    result.barrier.east() > 0 or (result.barrier.east() == 0 and result.barrier.south() >= 0)
  }

  claim result.is_shallow == (2 * gain >= barrier.whole_length() * heading.length())

  way = barrier.direction()
  is_forward = (way.dot(heading), way.x, way.y) >= (0, 0, 0)
  Guide {
    barrier: if is_forward { barrier } else { barrier.reversed() },
    // Shallow means 60° or less, where the cosine is at least a half.
    is_shallow: 2 * way.dot(heading).abs() >= way.length() * heading.length(),
  }
}
