// What's true of a toad and its trail at each stage of a walk across the lane.
part of walk

// How far a point is beyond the lane's near edge. The road is from 700 to 4300, and the far edge is
// at 5000.
spec fn depth_of(point: Point, route: Segment) -> Int {
  if route.from.y < route.to.y { point.y - field.lane_north } else { field.lane_south - point.y }
}

spec fn Stage.fits_toad(self, toad: Toad, route: Segment) -> Bool {
  depth = depth_of(toad.at, route)
  toad.hugs_fence() and match self {
    :approaching => depth <= 0 and toad.patience > 0
    :in_tunnel(middle, exit) => toad.guide is none
      and 0 < depth <= 4500
      and depth_of(exit, route) == 4500
      and (exit.x - middle).abs() <= field.meter
      and ((toad.at.x - middle).abs() <= field.meter or depth <= field.verge)
      // However tired it was, it's rested by the time that it comes out.
      and toad.patience > min(depth * 9 / 10 - 3000, 0)
    :across => depth >= 4300 and toad.patience > 0
    :finished(_) => false
  }
}

spec fn Stage.allows_step(self, from: Point, to: Point) -> Bool {
  match self {
    :in_tunnel(middle, _) => is_beside_road(from, to) or is_in_tunnel(from, to, middle)
    else => is_beside_road(from, to)
  }
}

spec fn Stage.may_become(self, next: Stage, step: Segment, tunnels: [Int]) -> Bool {
  match self {
    :approaching if field.is_in_lane(step.to) => next == :finished(:carried)
      or (next is :in_tunnel(x, _) and tunnels.has(x) and crosses_in_mouth(step.from, step.to, x))
    :in_tunnel(_, _) => next == self or next == :across
    :across => next == self or next == :finished(:tunneled)
    else => next == self
  }
}

spec fn Stage.fits_trail(self, trail: [Point], tunnels: [Int]) -> Bool {
  match self {
    :approaching => stays_on_one_side(trail)
      and every point in trail { not field.is_in_lane(point) }
    :finished(:carried) => stays_on_one_side(trail)
    :in_tunnel(middle, _) => tunnels.has(middle) and takes_tunnel(trail, middle)
    else => any x in tunnels { takes_tunnel(trail, x) }
  }
}

proof fn extend_trail(stage: Stage, next: Stage, trail: [Point], to: Point, tunnels: [Int]) {
  require trail.size > 0 and stage.fits_trail(trail, tunnels)
  require stage.allows_step(trail[trail.size - 1], to)
  require stage.may_become(next, Segment(trail[trail.size - 1], to), tunnels)
  claim next.fits_trail(trail + [to], tunnels)

  if stage == :approaching and field.is_in_lane(to) {
    prove first_reaches_lane(trail + [to], trail.size)
  }

  from = trail[trail.size - 1]
  prove every x in tunnels {
    if takes_tunnel(trail, x) and (is_beside_road(from, to) or is_in_tunnel(from, to, x)) {
      takes_tunnel(trail + [to], x)
    }
  }
}
