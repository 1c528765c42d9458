// What's true of a toad and its trail at each stage of a walk across the lane.
part of walk

spec fn Stage.fits_toad(self, toad: Toad, route: Segment) -> Bool {
  depth = depth_of(toad.at, route)
  is_tired_only_at_a_barrier = toad.patience > 0 or toad.course != :straight
  match self {
    :approaching => depth <= 0 and is_tired_only_at_a_barrier
    :in_tunnel(middle, exit) => is_on_its_way_through(toad, middle, exit, route)
    :at_far_mouth(middle) => 4300 <= depth < 5000
      and (toad.at.x - middle).abs() <= field.meter
      and is_tired_only_at_a_barrier
    :stopped_by_side => true
    :across => depth >= 4300 and toad.at != route.to and is_tired_only_at_a_barrier
    :finished(outcome) => (outcome == :tunneled) == (toad.at == route.to)
  }
}

spec fn is_on_its_way_through(toad: Toad, middle: Int, exit: Point, route: Segment) -> Bool {
  depth = depth_of(toad.at, route)

  // However tired it went in, it's rested by the time that it comes out.
  is_resting = toad.patience > min(depth * 9 / 10 - 3000, 0)
  0 < depth < 5000
    and depth_of(exit, route) == 4999
    and toad.at != exit
    and (exit.x - middle).abs() <= 500
    and ((toad.at.x - middle).abs() <= field.meter or depth <= field.verge)
    and is_resting
}

// Whether the toad is ready for another tick.
spec fn Stage.may_go_on(self, toad: Toad, route: Segment) -> Bool {
  is_ready = if self is :in_tunnel(_, _) { toad.course == :straight } else { toad.patience > 0 }
  is_ready
    and toad.hugs_barrier()
    and @fits_toad(toad, route)
    and self is not (:finished(_) | :stopped_by_side)
}

spec fn Stage.allows_step(self, from: Point, to: Point) -> Bool {
  match self {
    :in_tunnel(middle, _) => is_beside_road(from, to) or is_in_tunnel(from, to, middle)
    else => is_beside_road(from, to)
  }
}

spec fn Stage.allows_tick(
  self,
  before: Toad,
  after: Toad,
  route: Segment,
  barriers: [Segment],
) -> Bool {
  match self {
    :in_tunnel(_, _) => walks_underground(before, after, route)
    else => is_tick(before, after, route.to, barriers)
  }
}

spec fn Stage.may_start(self, step: Segment, route: Segment) -> Bool {
  match self {
    :approaching => not field.is_in_lane(step.from)
    :at_far_mouth(middle) => field.spans_lane(route)
      and field.is_in_lane(step.from)
      and (step.from.x - middle).abs() <= field.meter
    else => true
  }
}

spec fn Stage.may_become(self, next: Stage, step: Segment, route: Segment, tunnels: [Int]) -> Bool {
  match self {
    :approaching if field.is_in_lane(step.to) => next == :finished(:carried)
      or (next is :in_tunnel(x, _) and tunnels.has(x) and crosses_in_mouth(step.from, step.to, x))
    :in_tunnel(middle, exit) => next == self or (next == :at_far_mouth(middle) and step.to == exit)
    :at_far_mouth(middle) if comes_out(step.from, step.to, route, middle) =>
      next == :across or next == :finished(:tunneled)
    :at_far_mouth(middle) if goes_through_side(step.from, step.to, route, middle) =>
      next == :stopped_by_side
    :at_far_mouth(_) => next == self and depth_of(step.to, route) < 5000
    :across => next == self or next == :finished(:tunneled)
    else => next == self
  }
}

spec fn Stage.fits_trail(self, trail: [Point], route: Segment, tunnels: [Int]) -> Bool {
  match self {
    :approaching => stays_on_one_side(trail)
      and every point in trail { depth_of(point, route) <= 0 }
    :finished(:carried) => stays_on_one_side(trail)
    :in_tunnel(middle, _) | :at_far_mouth(middle) => tunnels.has(middle)
      and takes_tunnel(trail, route, middle)
      and not has_come_out(trail, route, middle)
    else => any x in tunnels {
      takes_tunnel(trail, route, x) and has_come_out(trail, route, x)
    }
  }
}

proof fn extend_trail(
  stage: Stage,
  next: Stage,
  trail: [Point],
  before: Toad,
  after: Toad,
  route: Segment,
  tunnels: [Int],
) {
  require trail.last() == before.at and stage.fits_trail(trail, route, tunnels)
  require stage.fits_toad(before, route) and next.fits_toad(after, route)
  require stage.allows_step(before.at, after.at)
  require stage.may_become(next, Segment(before.at, after.at), route, tunnels)
  require stage != :stopped_by_side and next != :stopped_by_side and stage is not :finished(_)
  claim next.fits_trail(trail + [after.at], route, tunnels)
}

spec fn Stage.fits_moments(
  self,
  toad: Toad,
  moments: [Toad],
  route: Segment,
  barriers: [Segment],
) -> Bool {
  last = moments.last() else return false
  follows_rules(moments, route, barriers)
    and (self != :approaching or every moment in moments { depth_of(moment.at, route) <= 0 })
    and (self is not (:at_far_mouth(_) | :across)
      or any moment in moments { has_reached_far_mouth(moment.at, route) })
    and (last == toad
      or (self is :in_tunnel(_, _) and last.at == toad.at and last.patience == toad.patience))
    // Each step in the open gains ground, so the way runs out long before the night does.
    and if is_easy_walk(moments, route) {
      least_gain * moments.size + @way_left(toad.at, route) <= 100_000 and @has_room(toad.at, route)
    }
}

// From a tunnel's exit, a toad's first step in the open takes it out, well short of either side.
spec fn Stage.has_room(self, at: Point, route: Segment) -> Bool {
  if self is :at_far_mouth(middle) { depth_of(at, route) == 4999 and (at.x - middle).abs() <= 500 }
}

// However slanting its way, the goal is far enough back that a step doesn't round to level.
proof fn gains_depth(step: Segment, route: Segment) {
  spec is_at_exit = depth_of(step.from, route) == 4999 and step.from.blocks_to(route.to) <= 100_000
  claim if is_at_exit and depth_of(route.to, route) >= 5500 and step.heads_for(route.to, 200) {
    depth_of(step.to, route) >= 5000
  }
}

// This allows for the detour through a tunnel, and for a short step at its exit.
spec fn Stage.way_left(self, at: Point, route: Segment) -> Int {
  match self {
    :approaching => at.blocks_to(route.to) + 15_000
    :in_tunnel(_, exit) => at.blocks_to(exit) + exit.blocks_to(route.to) + least_gain
    else => at.blocks_to(route.to)
  }
}
