// One toad's whole trip, from where it starts to how it's counted.
import ./field
import ./geometry { Point, Segment }
import ./toad { Toad, is_tick, tires }

part proofs/walk

// A toad that is still walking after this many ticks is caught by the dawn, and turns back.
pub const night_ticks = 900

pub type Outcome = tunneled | carried | turned_back

// The trail has the toad's place at each tick.
pub data Walk { trail: List<Point>, outcome: Outcome } where trail.size > 0

pub fn Walk.last_tick(self) -> Int { @trail.size - 1 }
pub fn Walk.end(self) -> Point { @trail[@last_tick()] }

pub spec fn keeps_clear(trail: [Point], fences: [Segment]) -> Bool {
  every i in 1..trail.size {
    trail[i - 1] == trail[i]
      or every fence in fences { Segment(trail[i - 1], trail[i]).is_clear_of(fence) }
  }
}

spec fn first_reaches_lane(trail: [Point], tick: Int) -> Bool {
  0 < tick < trail.size
    and field.is_in_lane(trail[tick])
    and every earlier in 0..tick { not field.is_in_lane(trail[earlier]) }
}

// Whether a step into the lane crosses its edge within a meter of the tunnel's middle. The place is
// seldom a whole millimeter, so each x here is multiplied by the step's depth.
spec fn crosses_in_mouth(from: Point, to: Point, tunnel: Int) -> Bool {
  edge = if from.y < to.y { field.lane_north } else { field.lane_south }
  depth = (to.y - from.y).abs()
  crossing = from.x * depth + (to.x - from.x) * (edge - from.y).abs()
  (tunnel - field.meter) * depth <= crossing <= (tunnel + field.meter) * depth
}

// Every trip over a Plan is like this.
pub spec fn is_lane_crossing(route: Segment, fences: [Segment]) -> Bool {
  field.spans_lane(route) and every fence in fences { field.is_sound_barrier(fence) }
}

// No toad walks across the road. It's only ever under it, in the tunnel whose mouth it entered.
spec fn keeps_off_road(found: Walk, tunnels: [Int]) -> Bool {
  (any x in tunnels { takes_tunnel(found.trail, x) })
    or (found.outcome != :tunneled and stays_on_one_side(found.trail))
}

spec fn takes_tunnel(trail: [Point], x: Int) -> Bool {
  has_entered = any tick in 1..trail.size {
    first_reaches_lane(trail, tick) and crosses_in_mouth(trail[tick - 1], trail[tick], x)
  }

  has_entered and every i in 1..trail.size {
    is_beside_road(trail[i - 1], trail[i]) or is_in_tunnel(trail[i - 1], trail[i], x)
  }
}

spec fn stays_on_one_side(trail: [Point]) -> Bool {
  every i in 1..trail.size { is_beside_road(trail[i - 1], trail[i]) }
}

// These two are about the whole of a step, so that no toad can hop over the road or cut a corner.
spec fn is_beside_road(from: Point, to: Point) -> Bool {
  max(from.y, to.y) <= field.lane_north + field.verge
    or min(from.y, to.y) >= field.lane_south - field.verge
}

spec fn is_in_tunnel(from: Point, to: Point, x: Int) -> Bool {
  (from.x - x).abs() <= field.meter and (to.x - x).abs() <= field.meter
}

// The whole walk is accounted for, tick by tick, and so is its being turned back.
spec fn behaves(found: Walk, route: Segment, fences: [Segment]) -> Bool {
  any moments: List<Toad> {
    retraces(moments, found.trail)
      and follows_rules(moments, route, fences)
      and if found.outcome == :turned_back { has_cause_to_turn_back(moments, route) }
  }
}

// `moments` has the toad as it was at each tick, from when it woke.
spec fn retraces(moments: [Toad], trail: [Point]) -> Bool {
  asleep = trail.size - moments.size
  moments.size > 0
    and 0 <= asleep < 40
    and every i, point in trail { point == moments[max(i - asleep, 0)].at }
}

spec fn follows_rules(moments: [Toad], route: Segment, fences: [Segment]) -> Bool {
  0 < moments.size <= 901
    and moments[0].guide is none
    and moments[0].patience == 12_000
    and every i in 1..moments.size { may_follow(moments[i - 1], moments[i], route, fences) }
}

// Above ground, a toad heads for its goal for as long as its patience lasts. In a tunnel, it lets
// go of its fence, and never goes backward.
spec fn may_follow(before: Toad, after: Toad, route: Segment, fences: [Segment]) -> Bool {
  (before.patience > 0 and is_tick(before, after, route.to, fences))
    or walks_underground(before, after, route)
}

spec fn walks_underground(before: Toad, after: Toad, route: Segment) -> Bool {
  0 < depth_of(before.at, route) <= depth_of(after.at, route) <= 4500
    and after.at != before.at
    and after.guide is none
    and tires(before, after)
}

// It has run out of patience at a fence, outside any tunnel, or else it has walked all night. In
// the field, neither can happen to a toad that has met no fence.
spec fn has_cause_to_turn_back(moments: [Toad], route: Segment) -> Bool {
  last = moments.last() else return false
  has_given_up =
    last.guide is not none and last.patience <= 0 and not 0 < depth_of(last.at, route) < 4300
  (has_given_up or moments.size == 901) and not is_easy_walk(moments, route)
}

spec fn is_easy_walk(moments: [Toad], route: Segment) -> Bool {
  field.is_in_field(route.from)
    and field.is_in_field(route.to)
    and every moment in moments { moment.guide is none }
}

// How far a point is beyond the lane's near edge. The road is from 700 to 4300, and the far edge is
// at 5000.
spec fn depth_of(point: Point, route: Segment) -> Int {
  if route.from.y < route.to.y { point.y - field.lane_north } else { field.lane_south - point.y }
}

type Stage = approaching | in_tunnel(middle: Int, exit: Point) | across | finished(Outcome)

// A tunnel is given by the x of its middle.
pub fn walk(route: Segment, fences: [Segment], tunnels: [Int]) -> Walk {
  claim result.trail[0] == route.from
  claim keeps_clear(result.trail, fences)

  // Nobody is called safe who didn't get there, or who had no tunnel to take.
  claim if result.outcome == :tunneled { result.end() == route.to and not tunnels.is_empty() }
  claim if result.outcome == :carried { field.is_in_lane(result.end()) }

  // A toad that reaches the lane is carried exactly when it gets there outside every mouth.
  claim every tick in 1..result.trail.size {
    if first_reaches_lane(result.trail, tick) {
      (result.outcome == :carried) == every x in tunnels {
        not crosses_in_mouth(result.trail[tick - 1], result.trail[tick], x)
      }
    }
  }

  spec is_crossing = is_lane_crossing(route, fences)
  claim if is_crossing { keeps_off_road(result, tunnels) }
  claim if is_crossing { behaves(result, route, fences) }
  claim if is_crossing { (result.outcome == :tunneled) == result.trail.has(route.to) }

  var toad = Toad(route.from), stage = Stage.approaching
  var trail = List.filled(ticks_asleep(route), route.from)
  spec var moments: List<Toad> = [toad]
  for ticks in 0..night_ticks {
    invariant trail.size > 0 and trail[0] == route.from and trail[trail.size - 1] == toad.at

    // Each step is clear by `Toad.advance`'s claim, and so the whole trail is.
    invariant keeps_clear(trail, fences)
    invariant stage is not :finished(_) and (stage == :approaching or not tunnels.is_empty())

    // A toad first reaches the lane only once, and walks on only if that was in a mouth.
    invariant if stage == :approaching {
      every tick in 1..trail.size { not first_reaches_lane(trail, tick) }
    } else {
      any tick in 0..trail.size { field.is_in_lane(trail[tick]) }
    }

    invariant every tick in 1..trail.size {
      if first_reaches_lane(trail, tick) {
        any x in tunnels { crosses_in_mouth(trail[tick - 1], trail[tick], x) }
      }
    }

    invariant moments.size == ticks + 1 and retraces(moments, trail)
    invariant if is_crossing {
      stage.may_go_on(toad, route)
        and stage.fits_trail(trail, tunnels)
        and stage.fits_moments(toad, moments, route, fences)
        and not trail.has(route.to)
    }

    spec earlier = stage
    stage = stage.spend_tick(edit toad, route, fences, tunnels)
    prove if is_crossing { stage.fits_trail(trail + [toad.at], tunnels) } by {
      extend_trail(earlier, stage, trail, toad.at, tunnels)
    }

    trail.push(toad.at)
    spec moments = moments + [toad]
    prove retraces(moments, trail)
    prove if is_crossing { may_follow(moments[ticks], toad, route, fences) }
    prove if is_crossing { follows_rules(moments, route, fences) }
    if stage is :finished(outcome) { return Walk { trail, outcome } }

    // Once it's in a mouth, a toad goes through, however tired it is and wherever its fence leads.
    if stage is :in_tunnel(_, _) { toad.leave_fence() } else if toad.has_given_up() { break }
  }

  Walk { trail, outcome: :turned_back }
}

// Toads set off at slightly different times. They never meet each other, so that changes no
// outcome.
fn ticks_asleep(route: Segment) -> Size { 1 + route.from.y.floor_mod(40) }

// Moves the toad on, and returns the stage that it has come to.
fn Stage.spend_tick(
  self,
  edit toad: Toad,
  route: Segment,
  fences: [Segment],
  tunnels: [Int],
) -> Stage {
  spec is_on_course = is_lane_crossing(route, fences) and @may_go_on(old toad, route)
  claim if is_on_course { toad.hugs_fence() and result.fits_toad(toad, route) }
  claim if is_on_course { @allows_step(old toad.at, toad.at) }
  claim if is_on_course { @allows_tick(old toad, toad, route, fences) }
  claim if is_on_course { @may_become(result, Segment(old toad.at, toad.at), tunnels) }
  claim if is_on_course and toad.guide is none and result is not :finished(_) {
    result.way_left(toad.at, route) <= @way_left(old toad.at, route) - 198
  }

  from = toad.at
  toad.advance(@target(from, route), fences)
  @next(Segment(from, toad.at), route, tunnels)
}

fn Stage.target(self, at: Point, route: Segment) -> Point {
  :in_tunnel(middle, exit) = self else return route.to

  // A slanting step through a mouth can end just beside the tunnel. Going straight on from there
  // would cut across the road, so the toad steps back in first.
  if (at.x - middle).abs() > field.half_mouth { Point(middle, at.y) } else { exit }
}

fn Stage.next(self, step: Segment, route: Segment, tunnels: [Int]) -> Stage {
  claim if self != :approaching or not field.is_in_lane(step.from) {
    @may_become(result, step, tunnels)
  }

  match self {
    :approaching if field.is_in_lane(step.to) => reach_lane(step, tunnels)
    :in_tunnel(_, exit) if step.to == exit => :across
    :across if step.to == route.to => :finished(:tunneled)
    else => self
  }
}

fn reach_lane(step: Segment, tunnels: [Int]) -> Stage {
  claim if field.is_in_lane(step.to) and not field.is_in_lane(step.from) {
    (result is :in_tunnel(_, _)) == any x in tunnels { crosses_in_mouth(step.from, step.to, x) }
  }

  bank = field.nearest_bank(step.from)
  tunnel =
    tunnels.first_where(x => not step.is_clear_of(bank.mouth(x))) else return :finished(:carried)

  // The exit is further than a toad's nose from any fence, so none is met underground.
  :in_tunnel(tunnel, Point(tunnel + (step.to.x - tunnel) / 3, bank.other().edge(inset: 500)))
}
