// The rules for a whole walk, in the words that the claims use. None of this runs, and it's written
// apart from `walk` so that a slip there can't change it too.
import ./field
import ./geometry { Point, Segment }
import ./instinct { is_tick, tires }
import ./toad { Toad }
import ./walk { Walk }

// Every walk that the page counts is proved to be like this.
pub spec fn is_true_walk(found: Walk, route: Segment, barriers: [Segment], tunnels: [Int]) -> Bool {
  found.trail[0] == route.from
    and keeps_clear(found.trail, barriers)
    and behaves(found, route, barriers, tunnels)
    and is_judged_at_the_edge(found, tunnels)
    and keeps_off_road(found, route, tunnels)
    and ends_in_its_place(found, route)
}

// It's tunneled just when it reaches its goal, and is picked up where it first reaches the lane.
pub spec fn ends_in_its_place(found: Walk, route: Segment) -> Bool {
  (trail, last) = (found.trail, found.trail.size - 1)
  match found.outcome {
    :tunneled => trail[last] == route.to
    :carried => first_reaches_lane(trail, last) and not trail.has(route.to)
    :turned_back => not trail.has(route.to)
  }
}

pub spec fn keeps_clear(trail: [Point], barriers: [Segment]) -> Bool {
  every i in 1..trail.size {
    trail[i - 1] == trail[i]
      or every barrier in barriers { Segment(trail[i - 1], trail[i]).is_clear_of(barrier) }
  }
}

// A toad that reaches the lane is carried exactly when it gets there outside every mouth.
pub spec fn is_judged_at_the_edge(found: Walk, tunnels: [Int]) -> Bool {
  every tick in 1..found.trail.size {
    if first_reaches_lane(found.trail, tick) {
      (found.outcome == :carried) == every x in tunnels {
        not crosses_in_mouth(found.trail[tick - 1], found.trail[tick], x)
      }
    }
  }
}

pub spec fn first_reaches_lane(trail: [Point], tick: Int) -> Bool {
  0 < tick < trail.size
    and field.is_in_lane(trail[tick])
    and every earlier in 0..tick { not field.is_in_lane(trail[earlier]) }
}

// Whether a step into the lane crosses its edge within a meter of the tunnel's middle. The place is
// seldom a whole millimeter, so each x here is multiplied by the step's depth.
pub spec fn crosses_in_mouth(from: Point, to: Point, tunnel: Int) -> Bool {
  edge = if from.y < to.y { field.lane_north } else { field.lane_south }
  depth = (to.y - from.y).abs()
  crossing = from.x * depth + (to.x - from.x) * (edge - from.y).abs()
  (tunnel - field.meter) * depth <= crossing <= (tunnel + field.meter) * depth
}

// Every trip over a Plan is like this.
pub spec fn is_lane_crossing(route: Segment, barriers: [Segment]) -> Bool {
  field.spans_lane(route) and every barrier in barriers { field.is_sound_barrier(barrier) }
}

// No toad walks across the road. It's only ever under it, in the tunnel whose mouth it entered.
pub spec fn keeps_off_road(found: Walk, route: Segment, tunnels: [Int]) -> Bool {
  (any x in tunnels { takes_tunnel(found.trail, route, x) })
    or (found.outcome != :tunneled and stays_on_one_side(found.trail))
}

pub spec fn takes_tunnel(trail: [Point], route: Segment, x: Int) -> Bool {
  has_entered = any tick in 1..trail.size {
    first_reaches_lane(trail, tick) and crosses_in_mouth(trail[tick - 1], trail[tick], x)
  }

  has_entered and stays_between_sides(trail, route, x) and every i in 1..trail.size {
    is_beside_road(trail[i - 1], trail[i]) or is_in_tunnel(trail[i - 1], trail[i], x)
  }
}

// Once it's under the road, a toad's only way out is across the far edge, within the mouth.
spec fn stays_between_sides(trail: [Point], route: Segment, x: Int) -> Bool {
  every i, point in trail {
    depth_of(point, route) <= field.verge
      or (depth_of(point, route) < 5000 and (point.x - x).abs() <= field.meter)
      or any tick in 1..=i { comes_out(trail[tick - 1], trail[tick], route, x) }
  }
}

pub spec fn has_come_out(trail: [Point], route: Segment, x: Int) -> Bool {
  any tick in 1..trail.size { comes_out(trail[tick - 1], trail[tick], route, x) }
}

// A step out of a mouth is a step into it, taken backward.
pub spec fn comes_out(from: Point, to: Point, route: Segment, x: Int) -> Bool {
  depth_of(from, route) < 5000 <= depth_of(to, route) and crosses_in_mouth(to, from, x)
}

// A step from inside a tunnel ends beyond its side, and doesn't get there by way of the far mouth.
pub spec fn goes_through_side(from: Point, to: Point, route: Segment, x: Int) -> Bool {
  (to.x - x).abs() > field.meter and not comes_out(from, to, route, x)
}

// A barrier may stand on the lane's very edge, so a toad meets it from a millimeter before that.
pub spec fn has_reached_far_mouth(point: Point, route: Segment) -> Bool {
  depth_of(point, route) >= 4999
}

pub spec fn stays_on_one_side(trail: [Point]) -> Bool {
  every i in 1..trail.size { is_beside_road(trail[i - 1], trail[i]) }
}

// These two are about the whole of a step, so that no toad can hop over the road or cut a corner.
pub spec fn is_beside_road(from: Point, to: Point) -> Bool {
  max(from.y, to.y) <= field.lane_north + field.verge
    or min(from.y, to.y) >= field.lane_south - field.verge
}

pub spec fn is_in_tunnel(from: Point, to: Point, x: Int) -> Bool {
  (from.x - x).abs() <= field.meter and (to.x - x).abs() <= field.meter
}

// The whole walk is accounted for, tick by tick, and so is its being turned back.
pub spec fn behaves(found: Walk, route: Segment, barriers: [Segment], tunnels: [Int]) -> Bool {
  any moments: List<Toad> {
    retraces(moments, found.trail)
      and follows_rules(moments, route, barriers)
      and if found.outcome == :turned_back {
        has_cause_to_turn_back(moments, found.trail, route, barriers, tunnels)
      }
  }
}

// `moments` has the toad as it was at each tick, from when it woke.
pub spec fn retraces(moments: [Toad], trail: [Point]) -> Bool {
  asleep = trail.size - moments.size
  moments.size > 0
    and 0 <= asleep < 40
    and every i, point in trail { point == moments[max(i - asleep, 0)].at }
}

pub spec fn follows_rules(moments: [Toad], route: Segment, barriers: [Segment]) -> Bool {
  0 < moments.size <= 901
    and moments[0].course == :straight
    and moments[0].patience == 12_000
    and every i in 1..moments.size { may_follow(moments[i - 1], moments[i], route, barriers) }
}

// Above ground, a toad heads for its goal for as long as its patience lasts. In a tunnel, it lets
// go of its barrier, and never goes backward.
pub spec fn may_follow(before: Toad, after: Toad, route: Segment, barriers: [Segment]) -> Bool {
  (before.patience > 0 and is_tick(before, after, route.to, barriers))
    or walks_underground(before, after, route)
}

pub spec fn walks_underground(before: Toad, after: Toad, route: Segment) -> Bool {
  0 < depth_of(before.at, route) <= depth_of(after.at, route) < 5000
    and after.at != before.at
    and after.course == :straight
    and tires(before, after)
}

// It has run out of patience at a barrier, before it reached the lane or after it reached the far
// mouth, or the tunnel's side has stopped it there, or else it has walked all night. In the field,
// none of those can happen to a toad that has met no barrier.
spec fn has_cause_to_turn_back(
  moments: [Toad],
  trail: [Point],
  route: Segment,
  barriers: [Segment],
  tunnels: [Int],
) -> Bool {
  last = moments.last() else return false
  is_past_road = depth_of(last.at, route) >= 4300
    and any moment in moments { has_reached_far_mouth(moment.at, route) }
  may_give_up = is_past_road or every moment in moments { depth_of(moment.at, route) <= 0 }
  has_given_up = last.course != :straight and last.patience <= 0 and may_give_up
  is_hemmed_in = is_past_road
    and any x in tunnels { is_stopped_by_side(last, trail, route, barriers, x) }
  (has_given_up or is_hemmed_in or moments.size == 901) and not is_easy_walk(moments, route)
}

// It's still in the tunnel that it took, and the step that it would take next goes through a side.
pub spec fn is_stopped_by_side(
  toad: Toad,
  trail: [Point],
  route: Segment,
  barriers: [Segment],
  x: Int,
) -> Bool {
  takes_tunnel(trail, route, x) and not has_come_out(trail, route, x) and any next: Toad {
    is_tick(toad, next, route.to, barriers)
      and keeps_clear([toad.at, next.at], barriers)
      and goes_through_side(toad.at, next.at, route, x)
  }
}

pub spec fn is_easy_walk(moments: [Toad], route: Segment) -> Bool {
  field.is_in_field(route.from)
    and field.is_in_field(route.to)
    and field.is_set_back(route.to)
    and every moment in moments { moment.course == :straight }
}

// How far a point is beyond the lane's near edge. The road is from 700 to 4300, and the far edge is
// at 5000.
pub spec fn depth_of(point: Point, route: Segment) -> Int {
  if route.from.y < route.to.y { point.y - field.lane_north } else { field.lane_south - point.y }
}
