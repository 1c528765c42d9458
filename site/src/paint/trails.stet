// Paints a trip as it stands at one moment: the trails so far, and the toads at the ends of them.
import ../rules/geometry { Point }
import ../rules/replay { Playhead }
import ../rules/walk { Outcome, Walk }
import ./brush { Pen, ring, stroke }
import ./toads { paint_cross, paint_toad }

// The table of counts has the same colors, in style.css.
table color_of(outcome: Outcome) -> Str {
  :tunneled    => "#8fe8c0"
  :carried     => "#ffc94d"
  :turned_back => "#ff8f9c"
}

// Where someone is, who has been at each point of the trail for one tick, and stays at its end.
pub fn place_on(trail: [Point], now: Playhead) -> Point {
  last = trail.size - 1
  (from, to) = (trail[min(now.tick(), last)], trail[min(now.tick() + 1, last)])
  step = from.distance_to(to)
  from.toward(to, (F64(step) * (now.time - now.time.floor())).to_int_clamped(0, step))
}

// The way that they've lately been going, if they have moved at all.
pub fn facing_on(trail: [Point], now: Playhead) -> Point? {
  here = place_on(trail, now)
  here.minus(
    try trail[..min(now.tick(), trail.size)].last_where(point => point.distance_to(here) > 450)
  )
}

// A trail takes its color when its toad is counted.
pub fn paint_trail(pen: Pen, walk: Walk, now: Playhead) {
  if now.tick() >= walk.last_tick() { return paint_whole_trail(pen, walk) }
  stroke(pen, walk.trail[..now.tick() + 1], 70, "rgb(240 240 215 / 0.45)")
}

pub fn paint_whole_trail(pen: Pen, walk: Walk) {
  color = color_of(walk.outcome)
  stroke(pen, walk.trail, 70, color)
  match walk.outcome {
    :tunneled => return
    :carried => ring(pen, walk.end(), 220, 110, color)
    :turned_back => paint_cross(pen, walk.end(), 220, color)
  }
}

pub fn paint_walker(pen: Pen, number: Int, walk: Walk, goal: Point, now: Playhead) {
  overtime = now.time - F64(walk.last_tick())
  if walk.outcome == :turned_back and overtime > 0.0 {
    // It turns round, and goes a little way back along its own trail.
    retreat = walk.trail.reversed()[..min(walk.trail.size, 18)]
    return paint_along(pen, number, retreat, goal, Playhead { ..now, time: overtime })
  }

  paint_along(pen, number, walk.trail, goal, now)
}

fn paint_along(pen: Pen, number: Int, trail: [Point], goal: Point, now: Playhead) {
  facing = facing_on(trail, now)
  is_walking = facing is not none and now.tick() < trail.size
  swing = if is_walking {
    (90.0 * (now.time + F64(number)).sin()).to_int_clamped(-90, 90)
  } else {
    0
  }

  paint_toad(pen, number, place_on(trail, now), facing else goal.minus(trail[0]), swing)
}
