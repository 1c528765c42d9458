// One toad's whole trip, from where it starts to how it's counted.
import ./conduct {
  behaves, comes_out, crosses_in_mouth, depth_of, ends_in_its_place, first_reaches_lane,
  follows_rules, goes_through_side, has_come_out, has_reached_far_mouth, is_beside_road,
  is_easy_walk, is_in_tunnel, is_judged_at_the_edge, is_lane_crossing, is_stopped_by_side,
  keeps_clear, keeps_off_road, may_follow, retraces, stays_on_one_side, takes_tunnel,
  walks_underground,
}
import ./field
import ./geometry { Point, Segment }
import ./instinct { is_tick, least_gain }
import ./toad { Toad }

part proofs/walk

// A toad that is still walking after this many ticks is caught by the dawn, and turns back.
pub const night_ticks = 900

pub type Outcome = tunneled | carried | turned_back

// The trail has the toad's place at each tick.
pub data Walk { trail: List<Point>, outcome: Outcome } where trail.size > 0

pub fn Walk.last_tick(self) -> Int { @trail.size - 1 }
pub fn Walk.end(self) -> Point { @trail[@last_tick()] }

type Stage =
  | approaching
  | in_tunnel(middle: Int, exit: Point)
  // It heads for its goal again and can meet a barrier, but it's still between the tunnel's sides.
  | at_far_mouth(middle: Int)
  | stopped_by_side
  | across
  | finished(Outcome)

// A tunnel is given by the x of its middle.
pub fn walk(route: Segment, barriers: [Segment], tunnels: [Int]) -> Walk {
  claim result.trail[0] == route.from
  claim keeps_clear(result.trail, barriers)

  // Nobody is called safe who didn't get there, or who had no tunnel to take.
  claim if result.outcome == :tunneled { result.end() == route.to and not tunnels.is_empty() }
  claim if result.outcome == :carried { field.is_in_lane(result.end()) }
  claim is_judged_at_the_edge(result, tunnels)

  spec is_crossing = is_lane_crossing(route, barriers)
  claim if is_crossing { keeps_off_road(result, route, tunnels) }
  claim if is_crossing { behaves(result, route, barriers, tunnels) }
  claim if is_crossing { ends_in_its_place(result, route) }

  var toad = Toad(route.from), stage = Stage.approaching
  var trail = List.filled(ticks_asleep(route), route.from)
  spec var moments: List<Toad> = [toad]
  for ticks in 0..night_ticks {
    invariant trail.size > 0 and trail[0] == route.from and trail[trail.size - 1] == toad.at

    // Each step is clear by `Toad.advance`'s claim, and so the whole trail is.
    invariant keeps_clear(trail, barriers)
    invariant stage is not (:finished(_) | :stopped_by_side)
    invariant stage == :approaching or not tunnels.is_empty()

    // A toad first reaches the lane only once, and walks on only if that was in a mouth.
    invariant if stage == :approaching {
      every tick in 1..trail.size { not first_reaches_lane(trail, tick) }
    } else {
      any tick in 0..trail.size { field.is_in_lane(trail[tick]) }
    }

    invariant every tick in 1..trail.size {
      if first_reaches_lane(trail, tick) {
        any x in tunnels { crosses_in_mouth(trail[tick - 1], trail[tick], x) }
      }
    }

    // The rest is what each stage means for the toad, for its trail, and for its night so far.
    invariant moments.size == ticks + 1 and retraces(moments, trail)
    invariant if is_crossing {
      stage.may_go_on(toad, route)
        and stage.fits_trail(trail, route, tunnels)
        and stage.fits_moments(toad, moments, route, barriers)
        and not trail.has(route.to)
    }

    spec earlier = stage
    spec before = toad
    stage = stage.spend_tick(edit toad, route, barriers, tunnels)

    // That step would go through the tunnel's side, so it's left out of the trail.
    if stage == :stopped_by_side {
      prove if is_crossing {
        earlier is :at_far_mouth(middle)
          and is_stopped_by_side(before, trail, route, barriers, middle)
      }

      prove if is_crossing { not is_easy_walk(moments, route) }
      break
    }

    prove if is_crossing { stage.fits_trail(trail + [toad.at], route, tunnels) } by {
      extend_trail(earlier, stage, trail, before, toad, route, tunnels)
    }

    trail.push(toad.at)
    spec moments = moments + [toad]
    prove retraces(moments, trail)
    if stage is :finished(outcome) { return Walk { trail, outcome } }

    // Once it's in a mouth, a toad goes through, however tired it is and wherever its barrier
    // leads.
    if stage is :in_tunnel(_, _) { toad.leave_barrier() } else if toad.has_given_up() { break }
  }

  Walk { trail, outcome: :turned_back }
}

// Toads set off at slightly different times. They never meet each other, so that changes no
// outcome.
fn ticks_asleep(route: Segment) -> Size { 1 + route.from.y.floor_mod(40) }

// Moves the toad on, and returns the stage that it has come to.
fn Stage.spend_tick(
  self,
  edit toad: Toad,
  route: Segment,
  barriers: [Segment],
  tunnels: [Int],
) -> Stage {
  spec is_going_on = is_lane_crossing(route, barriers) and @may_go_on(old toad, route)
  claim if is_going_on { toad.hugs_barrier() and result.fits_toad(toad, route) }
  claim if is_going_on { @allows_step(old toad.at, toad.at) }
  claim if is_going_on { @allows_tick(old toad, toad, route, barriers) }
  claim if is_going_on {
    @may_become(result, Segment(old toad.at, toad.at), route, tunnels)
  }

  claim if is_going_on
      and toad.course == :straight
      and result is not (:finished(_) | :stopped_by_side) {
    result.way_left(toad.at, route) <= @way_left(old toad.at, route) - least_gain
  }

  // Only a barrier can lead a toad into a tunnel's side.
  claim if is_going_on and result == :stopped_by_side and (old toad).course == :straight {
    toad.course == :straight
  }

  spec is_easy = field.is_set_back(route.to) and @way_left(old toad.at, route) <= 100_000
  claim if is_going_on and is_easy and toad.course == :straight and @has_room(old toad.at, route) {
    result != :stopped_by_side and result.has_room(toad.at, route)
  }

  from = toad.at
  toad.advance(@target(from, route), barriers)
  proof gains_depth(Segment(from, toad.at), route)
  @next(Segment(from, toad.at), route, tunnels)
}

fn Stage.target(self, at: Point, route: Segment) -> Point {
  :in_tunnel(middle, exit) = self else return route.to

  // A slanting step through a mouth can end just beside the tunnel. Going straight on from there
  // would cut across the road, so the toad steps back in first.
  if (at.x - middle).abs() > field.half_mouth { Point(middle, at.y) } else { exit }
}

fn Stage.next(self, step: Segment, route: Segment, tunnels: [Int]) -> Stage {
  claim if @may_start(step, route) { @may_become(result, step, route, tunnels) }

  far_bank = field.nearest_bank(route.to)
  match self {
    :approaching if field.is_in_lane(step.to) => reach_lane(step, tunnels)
    :in_tunnel(middle, exit) if step.to == exit => :at_far_mouth(middle)
    :at_far_mouth(middle) if step.is_clear_of(far_bank.mouth(middle)) => {
      if (step.to.x - middle).abs() > field.half_mouth { :stopped_by_side } else { self }
    }
    :at_far_mouth(_) | :across => if step.to == route.to { :finished(:tunneled) } else { :across }
    else => self
  }
}

fn reach_lane(step: Segment, tunnels: [Int]) -> Stage {
  claim if field.is_in_lane(step.to) and not field.is_in_lane(step.from) {
    (result is :in_tunnel(_, _)) == any x in tunnels { crosses_in_mouth(step.from, step.to, x) }
  }

  bank = field.nearest_bank(step.from)
  entered = tunnels.filter(x => not step.is_clear_of(bank.mouth(x)))
  prove if field.is_in_lane(step.to) and not field.is_in_lane(step.from) {
    every x in tunnels {
      crosses_in_mouth(step.from, step.to, x) == not step.is_clear_of(bank.mouth(x))
    }
  }

  // On a corner that two mouths share, it takes the western one, whichever was dug first.
  tunnel = entered.min() else return :finished(:carried)

  // The exit is a millimeter short of the far bank, where no barrier can stand. A toad looks no
  // further than its target, so it meets none underground.
  :in_tunnel(tunnel, Point(tunnel + (step.to.x - tunnel) / 3, bank.other().edge(inset: 1)))
}
