// A toad meets fences and walls as lines of no width, but they're drawn wider. So wherever one ends
// touching another, a joint shuts the crack between their lines. It's one more barrier, and is
// free.
import ./field
import ./geometry { Point, Segment }
import ./plan { Plan, is_on_a_toad, pins_a_toad, shortest_fence }

// These are just over what's painted to each side of a post's middle, and of a wall's.
const half_post = 250
const half_wall = 350

// A joint that ran square across the crack would trap the toads that follow either band. So it
// carries its own band straight on, or slants over to the other in about this distance.
const longest_run = 1500

// Less grass than this is hard to see between two bands, above all on a phone.
const plain_gap = 200

// A fence or a wall at the width that it's painted, as seen from the end that's at `line.to`.
data Band { line: Segment, half_width: Int }

fn bands(plan: Plan) -> List<Band> {
  plan.layout.fences.map(line => Band { line, half_width: half_post })
    + plan.level.walls.map(line => Band { line, half_width: half_wall })
}

fn ends(plan: Plan) -> List<Band> {
  bands(plan).flat_map(band => [band, Band { ..band, line: band.line.reversed() }])
}

// Two bands whose lines meet have no crack between them.
spec fn has_crack(end: Band, other: Band, grass: Int) -> Bool {
  opaque

  other.line.passes_within(end.half_width + grass + other.half_width, end.line.to)
    and end.line.is_clear_of(other.line)
}

fn Band.ends_near(self, other: Band, grass: Int = 0) -> Bool {
  claim result == has_crack(self, other, grass)

  other.line.is_within(@half_width + grass + other.half_width, @line.to)
    and @line.is_clear_of(other.line)
}

fn links(barrier: Segment, one: Segment, other: Segment) -> Bool {
  not barrier.is_clear_of(one) and not barrier.is_clear_of(other)
}

pub fn all(plan: Plan) -> List<Segment> {
  claim every joint in result {
    field.is_sound_barrier(joint) and not pins_a_toad(plan.level, joint)
  }

  // A joint stands only between an end and a band that it touches.
  claim every joint in result {
    any end in ends(plan) {
      any other in bands(plan) {
        has_crack(end, other, 0) and links(joint, end.line, other.line)
      }
    }
  }

  (standing, routes) = (bands(plan), plan.level.routes())
  ends(plan).flat_map(end => end.joints(standing, routes))
}

// The joint to the furthest band often crosses the nearer ones, which then need none.
fn Band.joints(self, standing: [Band], routes: [Segment]) -> List<Segment> {
  claim every joint in result {
    any other in standing {
      has_crack(self, other, 0) and may_join(joint, @line, other.line, routes)
    }
  }

  var touched = standing.filter(other => @ends_near(other))
  touched.sort_by(other => other.line.nearness_to(@line.to))
  prove every other in touched { standing.has(other) and has_crack(self, other, 0) }
  var found = List<Segment>()
  for other in reverse touched {
    invariant every joint in found {
      any band in standing {
        has_crack(self, band, 0) and may_join(joint, @line, band.line, routes)
      }
    }

    if found.any(joint => not joint.is_clear_of(other.line)) { continue }
    prove touched.has(other)
    if joint_between(@line, other.line, routes) is some(joint) { found.push(joint) }
  }

  found
}

// A joint has to meet both lines exactly, and whole millimeters seldom lie on them, so a few are
// tried. One that would be too short to follow starts further back.
fn joint_between(line: Segment, other: Segment, routes: [Segment]) -> Segment? {
  claim if result is some(joint) { may_join(joint, line, other, routes) }

  landing = other.west_first().nearest_to(aim(line, other))
  for from in [line.to] + around(line.to.toward(line.from, shortest_fence + 10)) + [line.from] {
    for to in around(landing) {
      if may_join(Segment(from, to), line, other, routes) { return Segment(from, to) }
    }
  }

  none
}

fn may_join(joint: Segment, line: Segment, other: Segment, routes: [Segment]) -> Bool {
  field.is_on_one_bank(joint)
    and joint.length() >= shortest_fence
    and links(joint, line, other)
    and not is_on_a_toad(joint, routes)
}

// Where the line would cross the other if it ran on, or else as far as it may run.
fn aim(line: Segment, other: Segment) -> Point {
  run = Segment(line.to, line.to.plus(line.direction().with_length(longest_run)))
  if run.is_clear_of(other) { return run.to }
  (before, beyond) = (other.side_of(run.from).abs(), other.side_of(run.to).abs())
  run.from.toward(run.to, longest_run * before / max(before + beyond, 1))
}

// The point itself comes first.
fn around(point: Point) -> List<Point> {
  [0, -1, 1].flat_map(x => [0, -1, 1].map(y => point.plus(Point(x, y))))
}

// What the map is painted from. `gaps` has the places where a way is open that may not look it.
pub data Joinery { barriers: List<Segment>, joints: List<Segment>, gaps: List<Point> }

pub fn Joinery.of(plan: Plan) -> Joinery {
  claim result.barriers == plan.barriers() and result.joints == all(plan)

  // No crack is left both open and unmarked.
  claim every end in ends(plan) {
    every other in bands(plan) {
      if has_crack(end, other, plain_gap) {
        result.gaps.has(halfway(end.line.to, other.line))
          or any barrier in plan.barriers() { links(barrier, end.line, other.line) }
      }
    }
  }

  (standing, barriers) = (bands(plan), plan.barriers())
  gaps = ends(plan).flat_map(end => end.gaps(standing, barriers))

  // `Plan.barriers` lists the fences and walls first, and then the joints. Taking them from there
  // saves finding them twice.
  Joinery { joints: barriers[standing.size..], barriers, gaps }
}

fn Band.gaps(self, standing: [Band], barriers: [Segment]) -> List<Point> {
  claim every other in standing {
    if has_crack(self, other, plain_gap) {
      result.has(halfway(@line.to, other.line))
        or any barrier in barriers { links(barrier, @line, other.line) }
    }
  }

  var found = List<Point>()
  attached = barriers.filter(barrier => not barrier.is_clear_of(@line))
  for other in standing {
    if @ends_near(other, grass: plain_gap) and attached.all(it => it.is_clear_of(other.line)) {
      found.push(halfway(@line.to, other.line))
    }
  }

  found
}

fn halfway(end: Point, other: Segment) -> Point {
  across = other.west_first().nearest_to(end)
  Point((end.x + across.x) / 2, (end.y + across.y) / 2)
}
